// A first guess at which of several records with one id each claim took. A claim wishes for a copy
// that's like the records on its other side, and the closest matches are granted first.

import ./accounts { Spread }
import ./copies { Copies, Dealer, Side }
import ./likeness { Likeness, Traits }
import ./report { Transfer, is_claimed }
import ./totals { Record, Totals }

// The amounts that would make a claim balance, and the account that would spare it a move, as far
// as those are known.
internal data Wish { amounts: List<i128>? = none, account: Text? = none }

// For each id that has several copies on this side, returns a wish for each time a claim names it.
internal fn wishes_by_id(
  by_id: Map<Text, Copies>,
  transfers: [Transfer],
  side: Side,
) -> Map<Text, List<Wish>> {
  claim every id, _ in result { is_claimed(transfers, id) }

  var by_shared_id = Map<Text, List<Wish>>()
  if not by_id.any((_, copies) => copies.on(side).size > 1) { return by_shared_id }

  other_side = if side == :inputs { Side.outputs } else { Side.inputs }
  var dealer = Dealer(by_id)
  for transfer in transfers {
    (ids, other_ids) = if side == :inputs {
      (transfer.sources[..], transfer.results[..])
    } else {
      (transfer.results[..], transfer.sources[..])
    }

    // A record that's alone on its side of a claim has to have the other side's total.
    others = other_ids.filter_map(id => expected_copy(by_id, id, other_side, edit dealer))
    is_known = ids.size == 1 and others.size == other_ids.size
    account = Spread.of(others).only_account()
    for id in ids {
      copies = by_id.get(id) else continue
      if copies.on(side).size < 2 { continue }
      by_shared_id.get_or_insert(id, [])
        .push(Wish { amounts: if is_known { amounts_of(others) } else { none }, account })
    }
  }

  by_shared_id
}

// An id's only copy is expected by every claim that names it, even if an earlier one will take it.
fn expected_copy(by_id: Map<Text, Copies>, id: Str, side: Side, edit dealer: Dealer) -> Record? {
  records = (try by_id.get(id)).on(side)
  if records.size < 2 { return records.first() }
  records[try dealer.deal(id, side)]
}

fn amounts_of(records: [Record]) -> List<i128>? {
  Totals.of(records, (try records.first()).amounts.size).amounts
}

// Copies in the order that they're to be taken from the back, and whose turn it is each time.
internal data Queue { copies: List<Record>, turns: List<Size> }

// Orders the copies so that claims that take them from the back, one for each wish, get what they
// wished for where possible. The others keep their order. `changeable` has the positions of the
// measures that the stage may change. Accounts only play a part if it goes `by_account`.
internal fn in_turn(
  copies: [Record],
  wishes: [Wish],
  changeable: [Size],
  by_account: Bool,
) -> Queue {
  claim is_permutation(result.copies, copies)

  turns = assign_turns(copies, wishes, changeable, by_account)
  var queue = List.filled_by(copies.size, at => (turns[at] else wishes.size, copies[at]))
  queue.sort_by_int(((turn, _)) => -turn)
  Queue {
    copies: queue.map(((_, record)) => record),
    turns: turns.filter_map(turn => turn).sorted(),
  }
}

// Returns the number of the wish that takes each copy, if one does.
fn assign_turns(
  copies: [Record],
  wishes: [Wish],
  changeable: [Size],
  by_account: Bool,
) -> List<Size?> {
  var turns = List<Size?>.filled(copies.size, none)
  var unmet = List<Size>.filled_by(wishes.size, turn => turn)

  back = max(copies.size - wishes.size, 0)
  for likeness in Likeness.ranking(by_account) {
    if unmet.is_empty() { break }

    // The copies at the front have outputs of their own, so they're only taken as the last way to
    // match what has to be conserved.
    start = if likeness == :repriced_and_moved { 0 } else { back }
    grant(copies[start..], wishes, likeness, changeable, edit turns[start..], edit unmet)
  }

  unmet.reverse()
  for at in reverse 0..copies.size {
    if turns[at] is none { turns[at] = unmet.pop() }
  }

  turns
}

internal fn do_accounts_differ(copies: [Record], wishes: [Wish]) -> Bool {
  account = Spread.of(copies).only_account() else return true
  wishes.any(wish => wish.account is some(wished) and wished != account)
}

// Gives each unmet wish the last free copy that's like it.
fn grant(
  copies: [Record],
  wishes: [Wish],
  likeness: Likeness,
  changeable: [Size],
  edit turns: [Size?],
  edit unmet: List<Size>,
) {
  var by_traits = Map<Traits, List<Size>>()
  for at, record in copies {
    if turns[at] is none {
      by_traits.get_or_insert(likeness.traits_of(record, changeable), []).push(at)
    }
  }

  for turn in replace(edit unmet, []) {
    wish = wishes[turn]
    if likeness.traits_for(wish.amounts, wish.account, changeable) is some(traits)
        and edit by_traits.get(traits) is some(free)
        and free.pop() is some(at) {
      turns[at] = turn
    } else {
      unmet.push(turn)
    }
  }
}
