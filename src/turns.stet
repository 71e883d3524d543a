// A claim can't say which of several records with one id it means. This works that out from the
// amounts, so that a stage isn't blamed for changing amounts that it kept.

import ./totals { Record }

// The amounts that would make a claim balance, if those are known.
internal type Wish = List<i128>?

// Orders the copies so that claims that take them from the back, one for each wish, get what they
// wished for where possible. The others keep their order.
internal fn in_turn(copies: [Record], wishes: [Wish]) -> List<Record> {
  claim is_permutation(result, copies)

  turns = assign_turns(copies, wishes)
  var queue = List.filled_by(copies.size, at => (turns[at] else wishes.size, copies[at]))
  queue.sort_by_int(((turn, _)) => -turn)
  queue.map(((_, record)) => record)
}

// Returns the number of the wish that takes each copy, if one does.
fn assign_turns(copies: [Record], wishes: [Wish]) -> List<Size?> {
  var by_amounts = Map<List<i128>, List<Size>>()
  for at, record in copies {
    by_amounts.get_or_insert(record.amounts.map(amount => i128(amount)), []).push(at)
  }

  var turns = List<Size?>.filled(copies.size, none), unmet = Deque<Size>()
  for turn, wish in wishes {
    if wish is some(amounts)
        and edit by_amounts.get(amounts) is some(free)
        and free.pop() is some(at) {
      turns[at] = turn
    } else {
      unmet.push_back(turn)
    }
  }

  for at in reverse 0..copies.size {
    if turns[at] is none { turns[at] = unmet.pop_front() }
  }

  turns
}
