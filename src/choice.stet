// A report can't say which of several records with one id a claim took, or which became which. This
// makes that choice, by putting each id's copies in order. matching.stet then lets the claims take
// them from the back, and pairs the rest from the front.
//
// README.md's rule is to conserve what has to be conserved, with the fewest changes of amount, and
// then with no move. That takes a search, which has limits. So a quick guess comes first, which is
// usually right, and stands wherever the search gives up. `arrange` runs the first four passes:
//
// 1. A guess at the pairs, as if there were no claims, by how alike they are (copies.stet).
// 2. The rule, for those pairs, if the stage may change several measures (tangles.stet).
// 3. A guess at each claim's copies, from the records on its other side (wishes.stet).
// 4. The rule, for the claims and for the pairs that they leave (tangles.stet).
// 5. The separate rule for claims that clash on a new id, which needs no search (clashes.stet).
//    matching.stet applies it once the claims have their inputs, since it goes by their totals.
//
// Both guesses and the rule for clashes go by the ranking in likeness.stet.

import ./copies { Copies, Side }
import ./report { Transfer, is_claimed }
import ./tangles { Pile, best_pairs, untangled }
import ./totals { Record, is_in_order, with_id }
import ./wishes { do_accounts_differ, in_turn, wishes_by_id }

// Returns each id's copies, in the order that they're to be linked. `changeable` has the positions
// of the measures that the stage may change.
internal fn arrange(
  inputs: [Record],
  outputs: [Record],
  transfers: [Transfer],
  changeable: [Size],
) -> Map<Text, Copies> {
  proved require is_in_order(inputs) and is_in_order(outputs)
  claim files(result, inputs, outputs)
  claim every id: Text { is_claimed(transfers, id) or under(result, id).is_aligned() }

  var by_id = file_by_id(inputs, outputs)
  spec filed = by_id
  guess_pairs(edit by_id, changeable)

  // That guess only falls short where it has to tell a change in one measure from changes in
  // several.
  if changeable.size > 1 { search_pairs(edit by_id, changeable) }

  // The outputs come second, so that they follow what the inputs were given.
  guess_claims(edit by_id, transfers, :inputs, changeable)
  guess_claims(edit by_id, transfers, :outputs, changeable)
  search_claims(edit by_id, transfers, changeable)
  proof still_filed(by_id, filed, inputs, outputs)
  by_id
}

fn file_by_id(inputs: [Record], outputs: [Record]) -> Map<Text, Copies> {
  proved require is_in_order(inputs) and is_in_order(outputs)
  claim files(result, inputs, outputs)
  claim every _, copies in result { is_in_order(copies.inputs) and is_in_order(copies.outputs) }

  var by_id = Map<Text, Copies>()
  by_id.reserve(max(inputs.size, outputs.size))
  for at, record in inputs {
    invariant every id: Text {
      under(by_id, id).inputs == with_id(inputs[..at], id) and under(by_id, id).outputs.is_empty()
    }

    by_id.get_or_insert(record.id, Copies {}).inputs.push(record)
  }

  for at, record in outputs {
    invariant every id: Text {
      under(by_id, id).inputs == with_id(inputs, id)
        and under(by_id, id).outputs == with_id(outputs[..at], id)
    }

    by_id.get_or_insert(record.id, Copies {}).outputs.push(record)
  }

  by_id
}

fn guess_pairs(edit by_id: Map<Text, Copies>, changeable: [Size]) {
  proved require every _, copies in by_id {
    is_in_order(copies.inputs) and is_in_order(copies.outputs)
  }

  claim reorders(by_id, old by_id) and every _, copies in by_id { copies.is_aligned() }

  for _, edit copies in by_id {
    invariant reorders(by_id, old by_id)
    invariant every id, each in by_id {
      if _rest.has(id) { each == under(old by_id, id) } else { each.is_aligned() }
    }

    copies.align(changeable)
  }
}

fn search_pairs(edit by_id: Map<Text, Copies>, changeable: [Size]) {
  proved require every _, copies in by_id { copies.is_aligned() }
  claim reorders(by_id, old by_id) and every _, copies in by_id { copies.is_aligned() }

  for _, edit copies in by_id {
    invariant reorders(by_id, old by_id) and every _, each in by_id { each.is_aligned() }

    if copies.are_several() { search_changed_pairs(edit copies, changeable) }
  }
}

// The copies that came through untouched stay paired with each other.
fn search_changed_pairs(edit copies: Copies, changeable: [Size]) {
  proved require copies.is_aligned()
  claim copies.reorders(old copies) and copies.is_aligned()

  same = copies.untouched()
  (inputs, outputs) =
    best_pairs(copies.inputs.split_off(same), copies.outputs.split_off(same), changeable)
  copies.inputs.append(inputs)
  copies.outputs.append(outputs)
}

fn guess_claims(
  edit by_id: Map<Text, Copies>,
  transfers: [Transfer],
  side: Side,
  changeable: [Size],
) {
  claim reorders_claimed(by_id, old by_id, transfers)

  for id, wishes in wishes_by_id(by_id, transfers, side) {
    invariant reorders_claimed(by_id, old by_id, transfers)

    edit copies = by_id.get(id) else panic("a wish is for a record")
    by_account = do_accounts_differ(copies.on(side), wishes)
    copies.set(side, in_turn(copies.on(side), wishes, changeable, by_account).copies)
  }
}

fn search_claims(edit by_id: Map<Text, Copies>, transfers: [Transfer], changeable: [Size]) {
  claim reorders_claimed(by_id, old by_id, transfers)

  for Pile { id, side, records } in take untangled(by_id, transfers, changeable) {
    invariant reorders_claimed(by_id, old by_id, transfers)

    edit copies = by_id.get(id) else panic("a pile has records")
    copies.set(side, records)
  }
}

// The claims above are written in terms of these definitions.

internal spec fn under(by_id: Map<Text, Copies>, id: Text) -> Copies {
  by_id.get(id) else Copies {}
}

// Each record is filed under its id, and nothing else is.
spec fn files(by_id: Map<Text, Copies>, inputs: [Record], outputs: [Record]) -> Bool {
  (every id, copies in by_id { copies.all_have(id) }) and every record: Record {
    under(by_id, record.id).inputs.count_of(record) == inputs.count_of(record)
      and under(by_id, record.id).outputs.count_of(record) == outputs.count_of(record)
  }
}

spec fn reorders(now: Map<Text, Copies>, before: Map<Text, Copies>) -> Bool {
  every id: Text { under(now, id).reorders(under(before, id)) }
}

// The ids that no claim names are just as they were.
spec fn reorders_claimed(
  now: Map<Text, Copies>,
  before: Map<Text, Copies>,
  transfers: [Transfer],
) -> Bool {
  reorders(now, before) and every id: Text {
    is_claimed(transfers, id) or under(now, id) == under(before, id)
  }
}

proof fn still_filed(
  now: Map<Text, Copies>,
  before: Map<Text, Copies>,
  inputs: [Record],
  outputs: [Record],
) {
  require files(before, inputs, outputs), reorders(now, before)
  claim files(now, inputs, outputs)
}
