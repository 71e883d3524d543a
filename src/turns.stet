// A report can't say which of several records with one id became which. This works that out from
// the amounts, so that a stage isn't blamed for changing amounts that it kept.

import ./totals { Record }

// The amounts that would make a claim balance, if those are known.
internal type Wish = List<i128>?

// Copies in the order that they're to be taken from the back, and whose turn it is each time.
internal data Queue { copies: List<Record>, turns: List<Size> }

// Orders the copies so that claims that take them from the back, one for each wish, get what they
// wished for where possible. The others keep their order. `changeable` has the positions of the
// measures that the stage may change.
internal fn in_turn(copies: [Record], wishes: [Wish], changeable: [Size]) -> Queue {
  claim is_permutation(result.copies, copies)

  turns = assign_turns(copies, wishes, changeable)
  var queue = List.filled_by(copies.size, at => (turns[at] else wishes.size, copies[at]))
  queue.sort_by_int(((turn, _)) => -turn)
  Queue {
    copies: queue.map(((_, record)) => record),
    turns: turns.filter_map(turn => turn).sorted(),
  }
}

// Returns the number of the wish that takes each copy, if one does.
fn assign_turns(copies: [Record], wishes: [Wish], changeable: [Size]) -> List<Size?> {
  var turns = List<Size?>.filled(copies.size, none)
  var unmet = List<Size>.filled_by(wishes.size, turn => turn)

  // The copies at the front have outputs of their own, so only the back is searched for an exact
  // match. After that, it's enough to match in what has to be conserved.
  back = max(copies.size - wishes.size, 0)
  grant(copies[back..], wishes, [], edit turns[back..], edit unmet)
  if not unmet.is_empty() { grant(copies, wishes, changeable, edit turns, edit unmet) }

  unmet.reverse()
  for at in reverse 0..copies.size {
    if turns[at] is none { turns[at] = unmet.pop() }
  }

  turns
}

// Gives each unmet wish the last free copy that has its amounts, apart from the ignored ones.
fn grant(
  copies: [Record],
  wishes: [Wish],
  ignored: [Size],
  edit turns: [Size?],
  edit unmet: List<Size>,
) {
  var by_amounts = Map<List<i128>, List<Size>>()
  for at, record in copies {
    if turns[at] is none {
      by_amounts.get_or_insert(conserved(record, ignored), []).push(at)
    }
  }

  for turn in replace(edit unmet, []) {
    if wishes[turn] is some(amounts)
        and edit by_amounts.get(without(amounts, ignored)) is some(free)
        and free.pop() is some(at) {
      turns[at] = turn
    } else {
      unmet.push(turn)
    }
  }
}

// Moves to the front each copy that one of the others matches in all that has to be conserved.
// Doing that for both sides puts those copies opposite each other.
internal fn alike_first(copies: [Record], others: [Record], changeable: [Size]) -> List<Record> {
  claim is_permutation(result, copies)

  if changeable.is_empty() { return copies }

  var spare = Map<List<i128>, Int>()
  for record in others { spare.increment(conserved(record, changeable)) }

  var alike = List<Record>(), rest = List<Record>()
  for record in copies {
    if edit spare.get(conserved(record, changeable)) is some(count) and count > 0 {
      count -= 1
      alike.push(record)
    } else {
      rest.push(record)
    }
  }

  alike.sort_by(record => conserved(record, changeable))
  alike + rest
}

internal fn conserved(record: Record, changeable: [Size]) -> List<i128> {
  without(record.amounts.map(amount => i128(amount)), changeable)
}

internal fn without(take amounts: List<i128>, measures: [Size]) -> List<i128> {
  var rest = amounts
  for at in measures { rest[at] = 0 }
  rest
}
