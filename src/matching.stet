// Works out which of a stage's outputs came from which of its inputs. Each record ends up in
// exactly one link, so that an error in one can't be offset by an error in another.

import ./report { Transfer, is_claimed }
import ./totals { Figure, Record, Totals, rise, total }
import ./turns { Wish, alike_first, in_turn }

internal type Link =
  | claimed(Claimed)
  | kept(before: Record, after: Record)  // It kept its id, though maybe not its amounts.
  | lost(Record)
  | unexpected(Record)
  | duplicated(Record)  // An unexpected output whose id another output has too.

// A claim, with the records that were found for its ids, and the ids for which none was left.
internal data Claimed {
  transfer: Transfer,
  sources: List<Record> = [],
  results: List<Record> = [],
  unread: List<Text> = [],
  unwritten: List<Text> = [],
}

// The claims take their records first, and what's left is paired by id. `changeable` has the
// positions of the measures that the stage may change.
internal fn link_records(
  inputs: [Record],
  outputs: [Record],
  transfers: [Transfer],
  changeable: [Size] = [],
) -> List<Link> {
  claim every figure: Figure { net(result, figure) == rise(inputs, outputs, figure) }
  claim every record in inputs {
    outputs.has(record)
      or is_claimed(transfers, record.id)
      or any link in result { link.misses(record) }
  }

  claim every record in outputs {
    inputs.has(record)
      or is_claimed(transfers, record.id)
      or any link in result { link.adds(record) }
  }

  var pool = Pool.of(inputs, outputs, transfers, changeable), links = List<Link>()
  spec whole = pool
  for transfer in transfers {
    invariant every id: Text {
      is_claimed(transfers, id) or pool.by_id.get(id) == whole.by_id.get(id)
    }

    invariant every figure: Figure {
      net(links, figure) + pool.net(figure) == rise(inputs, outputs, figure)
    }

    links.push(:claimed(pool.take_claimed(transfer)))
  }

  for _, copies in pool.by_id {
    invariant every id, done in pool.by_id { _rest.has(id) or done.is_shown_by(id, links) }
    invariant every figure: Figure {
      net(links, figure) + _rest.entry_list().sum(entry => entry.value.net(figure))
        == rise(inputs, outputs, figure)
    }

    copies.pair_off(edit links)
  }

  links
}

// The records that aren't in a link yet.
type Pool { by_id: Map<Text, Copies> }

// The records that have one id. There's normally at most one on each side.
type Copies {
  inputs: List<Record> = [],
  outputs: List<Record> = [],
  has_claimed_output: Bool = false,
}

fn Pool.of(inputs: [Record], outputs: [Record], transfers: [Transfer], changeable: [Size]) -> Pool {
  claim files(result.by_id, inputs, outputs)
  claim every figure: Figure { result.net(figure) == rise(inputs, outputs, figure) }

  var by_id = Map<Text, Copies>()
  for at, record in inputs {
    invariant files(by_id, inputs[..at], [])
    invariant every figure: Figure { pooled(by_id, figure) == -total(inputs[..at], figure) }

    by_id.get_or_insert(record.id, Copies {}).inputs.push(record)
  }

  for at, record in outputs {
    invariant files(by_id, inputs, outputs[..at])
    invariant every figure: Figure { pooled(by_id, figure) == rise(inputs, outputs[..at], figure) }

    by_id.get_or_insert(record.id, Copies {}).outputs.push(record)
  }

  for _, edit copies in by_id {
    invariant files(by_id, inputs, outputs)
    invariant every figure: Figure { pooled(by_id, figure) == rise(inputs, outputs, figure) }

    copies.align(changeable)
  }

  // The outputs are put in turn after the inputs, so that they follow what the inputs were given.
  for side in Side.all {
    invariant files(by_id, inputs, outputs)
    invariant every figure: Figure { pooled(by_id, figure) == rise(inputs, outputs, figure) }

    for id, wished in wishes(by_id, transfers, side) {
      invariant files(by_id, inputs, outputs)
      invariant every figure: Figure { pooled(by_id, figure) == rise(inputs, outputs, figure) }

      edit copies = by_id.get(id) else panic("a wish is for a record")
      match side {
        :inputs => copies.inputs = in_turn(copies.inputs, wished, changeable)
        :outputs => copies.outputs = in_turn(copies.outputs, wished, changeable)
      }
    }
  }

  Pool { by_id }
}

type Side = inputs | outputs

fn Copies.on(self, side: Side) -> [Record] {
  if side == :inputs { @inputs } else { @outputs }
}

// For each id that has several copies on this side, returns a wish for each time a claim names it.
fn wishes(by_id: Map<Text, Copies>, transfers: [Transfer], side: Side) -> Map<Text, List<Wish>> {
  var by_shared_id = Map<Text, List<Wish>>()
  if not by_id.any((_, copies) => copies.on(side).size > 1) { return by_shared_id }

  other_side = if side == :inputs { Side.outputs } else { Side.inputs }
  var taken = Map<Text, Int>()
  for transfer in transfers {
    (ids, other_ids) = if side == :inputs {
      (transfer.sources[..], transfer.results[..])
    } else {
      (transfer.results[..], transfer.sources[..])
    }

    // A record that's alone on its side of a claim has to have the other side's total.
    others = other_ids.filter_map(id => next_copy(by_id, id, other_side, edit taken))
    is_known = ids.size == 1 and others.size == other_ids.size
    for id in ids {
      copies = by_id.get(id) else continue
      if copies.on(side).size < 2 { continue }
      by_shared_id.get_or_insert(id, []).push(if is_known { amounts_of(others) } else { none })
    }
  }

  by_shared_id
}

// The copy that the next claim to name this id will take. `taken` counts the claims so far.
fn next_copy(by_id: Map<Text, Copies>, id: Str, side: Side, edit taken: Map<Text, Int>) -> Record? {
  records = (try by_id.get(id)).on(side)
  if records.size < 2 { return records.last() }
  taken.increment(id)
  records.get(records.size - taken[id])
}

fn amounts_of(records: [Record]) -> Wish {
  Totals.of(records, (try records.first()).amounts.size).amounts
}

fn Pool.take_claimed(edit self, transfer: Transfer) -> Claimed {
  claim every id: Text {
    transfer.sources.has(id) or transfer.results.has(id) or @by_id.get(id) == (old @by_id).get(id)
  }

  claim every figure: Figure {
    @net(figure) + rise(result.sources, result.results, figure) == (old self).net(figure)
  }

  var claimed = Claimed { transfer }
  for id in transfer.sources {
    if @take_input(id) is some(record) {
      claimed.sources.push(record)
    } else {
      claimed.unread.push(id)
    }
  }

  // If all of a claim's sources are made up, it can't vouch for any output.
  if claimed.sources.is_empty() and not claimed.unread.is_empty() { return claimed }

  for id in transfer.results {
    if @take_output(id) is some(record) {
      claimed.results.push(record)
    } else {
      claimed.unwritten.push(id)
    }
  }

  claimed
}

fn Pool.take_input(edit self, id: Str) -> Record? {
  claim every other: Text { other == id or @by_id.get(other) == (old @by_id).get(other) }
  claim every figure: Figure {
    @net(figure)
      == (old self).net(figure) + if result is some(record) { record.figure(figure) } else { 0 }
  }

  edit copies = try @by_id.get(id)
  copies.inputs.pop()
}

fn Pool.take_output(edit self, id: Str) -> Record? {
  claim every other: Text { other == id or @by_id.get(other) == (old @by_id).get(other) }
  claim every figure: Figure {
    @net(figure)
      == (old self).net(figure) - if result is some(record) { record.figure(figure) } else { 0 }
  }

  edit copies = try @by_id.get(id)
  record = try copies.outputs.pop()
  copies.has_claimed_output = true
  record
}

// Moves the copies that are the same on both sides to the front, in the same order. Claims take
// from the back and the rest are paired from the front, so a copy that passed through untouched
// isn't mistaken for the one that was rejected or lost. Next come those that only differ in what
// may change. Both sides have to be sorted.
fn Copies.align(edit self, changeable: [Size]) {
  claim is_permutation(@inputs, old @inputs) and is_permutation(@outputs, old @outputs)
  claim every figure: Figure { @net(figure) == (old self).net(figure) }

  if @inputs.size <= 1 and @outputs.size <= 1 { return }

  var same = List<Record>(), only_in = List<Record>(), only_out = List<Record>()
  var at_in = 0, at_out = 0
  while at_in < @inputs.size and at_out < @outputs.size {
    invariant is_permutation(same + only_in, @inputs[..at_in])
    invariant is_permutation(same + only_out, @outputs[..at_out])

    if @inputs[at_in] == @outputs[at_out] {
      same.push(@inputs[at_in])
      at_in += 1
      at_out += 1
    } else if @inputs[at_in] < @outputs[at_out] {
      only_in.push(@inputs[at_in])
      at_in += 1
    } else {
      only_out.push(@outputs[at_out])
      at_out += 1
    }
  }

  only_in.extend(@inputs[at_in..])
  only_out.extend(@outputs[at_out..])
  @inputs = same + alike_first(only_in, only_out, changeable)
  @outputs = same + alike_first(only_out, only_in, changeable)
}

fn Copies.pair_off(self, edit links: List<Link>) {
  claim (old links).is_prefix_of(links)
  claim every id: Text { @is_shown_by(id, links) }
  claim every figure: Figure { net(links, figure) == net(old links, figure) + @net(figure) }

  pairs = min(@inputs.size, @outputs.size)
  for at in 0..pairs { links.push(:kept(@inputs[at], @outputs[at])) }
  for record in @inputs[pairs..] { links.push(:lost(record)) }
  for at in pairs..@outputs.size {
    is_first = at == 0 and not @has_claimed_output
    links.push(if is_first { :unexpected(@outputs[at]) } else { :duplicated(@outputs[at]) })
  }
}

// The claims above are written in terms of these definitions.

// How much a figure rises across the link.
internal spec fn Link.net(self, figure: Figure) -> Int {
  match self {
    :claimed(claimed) => rise(claimed.sources, claimed.results, figure)
    :kept(before, after) => after.figure(figure) - before.figure(figure)
    :lost(record) => -record.figure(figure)
    :unexpected(record) | :duplicated(record) => record.figure(figure)
  }
}

internal spec fn net(links: [Link], figure: Figure) -> Int { links.sum(link => link.net(figure)) }

// The link shows that this input didn't come out as it was.
internal spec fn Link.misses(self, record: Record) -> Bool {
  self == :lost(record)
    or (self is :kept(before, after)
      and before == record
      and after.id == record.id
      and after != record)
}

// The link shows that this output didn't go in as it is.
internal spec fn Link.adds(self, record: Record) -> Bool {
  self == :unexpected(record)
    or self == :duplicated(record)
    or (self is :kept(before, after)
      and after == record
      and before.id == record.id
      and before != record)
}

spec fn Copies.net(self, figure: Figure) -> Int { rise(@inputs, @outputs, figure) }
spec fn Pool.net(self, figure: Figure) -> Int { pooled(@by_id, figure) }

spec fn pooled(by_id: Map<Text, Copies>, figure: Figure) -> Int {
  by_id.entry_list().sum(entry => entry.value.net(figure))
}

// Each record is filed under its id, and nothing else is.
spec fn files(by_id: Map<Text, Copies>, inputs: [Record], outputs: [Record]) -> Bool {
  (every record in inputs {
    by_id.get(record.id) is some(copies) and copies.inputs.has(record)
  })
    and (every record in outputs {
      by_id.get(record.id) is some(copies) and copies.outputs.has(record)
    })
    and every id, copies in by_id {
      (every record in copies.inputs { record.id == id and inputs.has(record) })
        and every record in copies.outputs { record.id == id and outputs.has(record) }
    }
}

// Each copy that's only on one side has a link that shows it.
spec fn Copies.is_shown_by(self, id: Str, links: [Link]) -> Bool {
  if (every record in @inputs { record.id == id })
      and (every record in @outputs { record.id == id }) {
    (every record in @inputs {
      @outputs.has(record) or any link in links { link.misses(record) }
    })
      and every record in @outputs {
        @inputs.has(record) or any link in links { link.adds(record) }
      }
  } else {
    true
  }
}
