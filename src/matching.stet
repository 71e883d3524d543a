// Works out which of a stage's outputs came from which of its inputs. Each record ends up in
// exactly one link, so that an error in one can't be offset by an error in another.

import ./report { Transfer }
import ./totals { Figure, Record, rise, total }

internal type Link =
  | claimed(Claimed)
  | kept(before: Record, after: Record)  // It kept its id, though maybe not its amounts.
  | lost(Record)
  | unexpected(Record)
  | duplicated(Record)  // An unexpected output whose id another output has too.

// A claim, with the records that were found for its ids, and the ids for which none was left.
internal data Claimed {
  transfer: Transfer,
  sources: List<Record> = [],
  results: List<Record> = [],
  unread: List<Text> = [],
  unwritten: List<Text> = [],
}

internal spec fn Link.net(self, figure: Figure) -> Int {
  match self {
    :claimed(claimed) => rise(claimed.sources, claimed.results, figure)
    :kept(before, after) => after.figure(figure) - before.figure(figure)
    :lost(record) => -record.figure(figure)
    :unexpected(record) | :duplicated(record) => record.figure(figure)
  }
}

internal spec fn net(links: [Link], figure: Figure) -> Int { links.sum(link => link.net(figure)) }

// The claims take their records first, and what's left is paired by id.
internal fn link_records(inputs: [Record], outputs: [Record], transfers: [Transfer]) -> List<Link> {
  claim every figure: Figure { net(result, figure) == rise(inputs, outputs, figure) }

  var pool = Pool.of(inputs, outputs), links = List<Link>()
  for transfer in transfers {
    invariant every figure: Figure {
      net(links, figure) + pool.net(figure) == rise(inputs, outputs, figure)
    }

    links.push(:claimed(pool.take_claimed(transfer)))
  }

  for _, copies in pool.by_id {
    invariant every figure: Figure {
      net(links, figure) + _rest.entry_list().sum(entry => entry.value.net(figure))
        == rise(inputs, outputs, figure)
    }

    copies.pair_off(edit links)
  }

  links
}

// The records that aren't in a link yet.
type Pool { by_id: Map<Text, Copies> }

// The records that have one id. There's normally at most one on each side.
type Copies {
  inputs: List<Record> = [],
  outputs: List<Record> = [],
  has_claimed_output: Bool = false,
}

spec fn Copies.net(self, figure: Figure) -> Int { rise(@inputs, @outputs, figure) }
spec fn Pool.net(self, figure: Figure) -> Int { pooled(@by_id, figure) }

spec fn pooled(by_id: Map<Text, Copies>, figure: Figure) -> Int {
  by_id.entry_list().sum(entry => entry.value.net(figure))
}

fn Pool.of(inputs: [Record], outputs: [Record]) -> Pool {
  claim every figure: Figure { result.net(figure) == rise(inputs, outputs, figure) }

  var by_id = Map<Text, Copies>()
  for at, record in inputs {
    invariant every figure: Figure { pooled(by_id, figure) == -total(inputs[..at], figure) }

    by_id.get_or_insert(record.id, Copies {}).inputs.push(record)
  }

  for at, record in outputs {
    invariant every figure: Figure { pooled(by_id, figure) == rise(inputs, outputs[..at], figure) }

    by_id.get_or_insert(record.id, Copies {}).outputs.push(record)
  }

  for _, edit copies in by_id {
    invariant every figure: Figure { pooled(by_id, figure) == rise(inputs, outputs, figure) }

    copies.align()
  }

  Pool { by_id }
}

fn Pool.take_claimed(edit self, transfer: Transfer) -> Claimed {
  claim every figure: Figure {
    @net(figure) + rise(result.sources, result.results, figure) == (old self).net(figure)
  }

  var claimed = Claimed { transfer }
  for id in transfer.sources {
    if @take_input(id) is some(record) {
      claimed.sources.push(record)
    } else {
      claimed.unread.push(id)
    }
  }

  // If all of a claim's sources are made up, it can't vouch for any output.
  if claimed.sources.is_empty() and not claimed.unread.is_empty() { return claimed }

  for id in transfer.results {
    if @take_output(id) is some(record) {
      claimed.results.push(record)
    } else {
      claimed.unwritten.push(id)
    }
  }

  claimed
}

fn Pool.take_input(edit self, id: Str) -> Record? {
  claim every figure: Figure {
    @net(figure)
      == (old self).net(figure) + if result is some(record) { record.figure(figure) } else { 0 }
  }

  edit copies = try @by_id.get(id)
  copies.inputs.pop()
}

fn Pool.take_output(edit self, id: Str) -> Record? {
  claim every figure: Figure {
    @net(figure)
      == (old self).net(figure) - if result is some(record) { record.figure(figure) } else { 0 }
  }

  edit copies = try @by_id.get(id)
  record = try copies.outputs.pop()
  copies.has_claimed_output = true
  record
}

// Moves the copies that are the same on both sides to the front, in the same order. Claims take
// from the back and the rest are paired from the front, so a copy that passed through untouched
// isn't mistaken for the one that was rejected or lost. Both sides have to be sorted.
fn Copies.align(edit self) {
  claim is_permutation(@inputs, old @inputs) and is_permutation(@outputs, old @outputs)
  claim every figure: Figure { @net(figure) == (old self).net(figure) }

  if @inputs.size <= 1 and @outputs.size <= 1 { return }

  var same = List<Record>(), only_in = List<Record>(), only_out = List<Record>()
  var at_in = 0, at_out = 0
  while at_in < @inputs.size and at_out < @outputs.size {
    invariant is_permutation(same + only_in, @inputs[..at_in])
    invariant is_permutation(same + only_out, @outputs[..at_out])

    if @inputs[at_in] == @outputs[at_out] {
      same.push(@inputs[at_in])
      at_in += 1
      at_out += 1
    } else if @inputs[at_in] < @outputs[at_out] {
      only_in.push(@inputs[at_in])
      at_in += 1
    } else {
      only_out.push(@outputs[at_out])
      at_out += 1
    }
  }

  @inputs = same + only_in + @inputs[at_in..]
  @outputs = same + only_out + @outputs[at_out..]
}

fn Copies.pair_off(self, edit links: List<Link>) {
  claim every figure: Figure { net(links, figure) == net(old links, figure) + @net(figure) }

  pairs = min(@inputs.size, @outputs.size)
  for at in 0..pairs { links.push(:kept(@inputs[at], @outputs[at])) }
  for record in @inputs[pairs..] { links.push(:lost(record)) }
  for at in pairs..@outputs.size {
    is_first = at == 0 and not @has_claimed_output
    links.push(if is_first { :unexpected(@outputs[at]) } else { :duplicated(@outputs[at]) })
  }
}
