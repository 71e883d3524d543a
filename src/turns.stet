// A report can't say which of several records with one id became which. This works that out from
// the amounts, so that a stage isn't blamed for changing amounts that it kept. Where the amounts
// don't settle it, it goes by the accounts, so that it isn't blamed for moves either.

import ./accounts { Spread }
import ./likeness { Likeness, Traits }
import ./tangles { best_pairs }
import ./totals { Record }

// The amounts that would make a claim balance, and the account that would spare it a move, as far
// as those are known.
internal data Wish { amounts: List<i128>? = none, account: Text? = none }

// Copies in the order that they're to be taken from the back, and whose turn it is each time.
internal data Queue { copies: List<Record>, turns: List<Size> }

// Orders the copies so that claims that take them from the back, one for each wish, get what they
// wished for where possible. The others keep their order. `changeable` has the positions of the
// measures that the stage may change. Accounts only play a part if it goes `by_account`.
internal fn in_turn(
  copies: [Record],
  wishes: [Wish],
  changeable: [Size],
  by_account: Bool,
) -> Queue {
  claim is_permutation(result.copies, copies)

  turns = assign_turns(copies, wishes, changeable, by_account)
  var queue = List.filled_by(copies.size, at => (turns[at] else wishes.size, copies[at]))
  queue.sort_by_int(((turn, _)) => -turn)
  Queue {
    copies: queue.map(((_, record)) => record),
    turns: turns.filter_map(turn => turn).sorted(),
  }
}

// Returns the number of the wish that takes each copy, if one does.
fn assign_turns(
  copies: [Record],
  wishes: [Wish],
  changeable: [Size],
  by_account: Bool,
) -> List<Size?> {
  var turns = List<Size?>.filled(copies.size, none)
  var unmet = List<Size>.filled_by(wishes.size, turn => turn)

  back = max(copies.size - wishes.size, 0)
  for likeness in Likeness.ranking(by_account) {
    if unmet.is_empty() { break }

    // The copies at the front have outputs of their own, so they're only taken as the last way to
    // match what has to be conserved.
    start = if likeness == :repriced_and_moved { 0 } else { back }
    grant(copies[start..], wishes, likeness, changeable, edit turns[start..], edit unmet)
  }

  unmet.reverse()
  for at in reverse 0..copies.size {
    if turns[at] is none { turns[at] = unmet.pop() }
  }

  turns
}

internal fn do_accounts_differ(copies: [Record], wishes: [Wish]) -> Bool {
  account = Spread.of(copies).only_account() else return true
  wishes.any(wish => wish.account is some(wished) and wished != account)
}

// Gives each unmet wish the last free copy that's like it.
fn grant(
  copies: [Record],
  wishes: [Wish],
  likeness: Likeness,
  changeable: [Size],
  edit turns: [Size?],
  edit unmet: List<Size>,
) {
  var by_traits = Map<Traits, List<Size>>()
  for at, record in copies {
    if turns[at] is none {
      by_traits.get_or_insert(likeness.traits_of(record, changeable), []).push(at)
    }
  }

  for turn in replace(edit unmet, []) {
    wish = wishes[turn]
    if likeness.traits_for(wish.amounts, wish.account, changeable) is some(traits)
        and edit by_traits.get(traits) is some(free)
        and free.pop() is some(at) {
      turns[at] = turn
    } else {
      unmet.push(turn)
    }
  }
}

// Puts inputs and outputs that are alike opposite each other, with the closest matches first. No
// input may be the same as an output, since those are already paired.
internal fn line_up(
  inputs: [Record],
  outputs: [Record],
  changeable: [Size],
) -> (List<Record>, List<Record>) {
  claim is_permutation(result.0, inputs) and is_permutation(result.1, outputs)

  var left_in = copy inputs, left_out = copy outputs
  var paired_in = List<Record>(), paired_out = List<Record>()
  by_account = Spread.of(inputs).plus(Spread.of(outputs)) is :several

  // The closest likeness would only find records that are the same.
  for likeness in Likeness.ranking(by_account)[1..] {
    // If nothing may change, a match in what's conserved is an exact one, which has been tried.
    if likeness.compared == :conserved_measures and changeable.is_empty() { continue }

    (alike_in, rest_in) = split_alike(left_in, left_out, likeness, changeable)
    (alike_out, rest_out) = split_alike(left_out, left_in, likeness, changeable)
    paired_in.append(alike_in)
    paired_out.append(alike_out)
    left_in = rest_in
    left_out = rest_out
  }

  paired_in.append(left_in)
  paired_out.append(left_out)

  // Those passes can't tell a change in one measure from changes in several.
  if changeable.size > 1 {
    best_pairs(paired_in, paired_out, changeable)
  } else {
    (paired_in, paired_out)
  }
}

// Returns the copies that each have one of the others that's like them, and then the rest. Doing
// that for both sides puts the first lists in matching order.
fn split_alike(
  copies: [Record],
  others: [Record],
  likeness: Likeness,
  changeable: [Size],
) -> (List<Record>, List<Record>) {
  claim is_permutation(result.0 + result.1, copies)

  var spare = Map<Traits, Int>()
  for record in others { spare.increment(likeness.traits_of(record, changeable)) }

  var alike = List<Record>(), rest = List<Record>()
  for at, record in copies {
    invariant is_permutation(alike + rest, copies[..at])

    if edit spare.get(likeness.traits_of(record, changeable)) is some(count) and count > 0 {
      count -= 1
      alike.push(record)
    } else {
      rest.push(record)
    }
  }

  alike.sort_by(record => likeness.traits_of(record, changeable))
  (alike, rest)
}
