// The records that have one id, and how those that no claim takes are paired.

part proofs/copies

import ./accounts { Spread }
import ./likeness { Likeness, Traits }
import ./links { Link, Role, results_of, sources_of, tally, transfers_of }
import ./totals { Record, is_in_order }

// There's normally at most one on each side.
internal data Copies {
  inputs: List<Record> = [],
  outputs: List<Record> = [],
  has_claimed_output: Bool = false,
}

internal type Side = inputs | outputs

internal fn Copies.on(self, side: Side) -> [Record] {
  if side == :inputs { @inputs } else { @outputs }
}

internal fn Copies.set(edit self, side: Side, take records: List<Record>) {
  if side == :inputs { @inputs = records } else { @outputs = records }
}

internal fn Copies.are_several(self) -> Bool { @inputs.size > 1 or @outputs.size > 1 }

// Claims take their copies from the back. Returns the position of the one that goes next, once this
// many others have gone.
fn Copies.next_to_go(self, side: Side, gone: Int) -> Size? { Size.of(@on(side).size - 1 - gone) }

internal fn Copies.take_for_claim(edit self, side: Side) -> Record? {
  at = try @next_to_go(side, gone: 0)
  if side == :inputs { return @inputs.remove(at) }
  @has_claimed_output = true
  @outputs.remove(at)
}

// Tells which copies the claims are going to take, without taking any.
internal type Dealer { by_id: read Map<Text, Copies>, dealt: Map<(Text, Side), Int> }

internal fn Dealer.new(by_id: Map<Text, Copies>) -> Dealer { Dealer { by_id, dealt: Map() } }

// Returns the position of the copy for the next claim to name this id, if there's one left.
internal fn Dealer.deal(edit self, id: Str, side: Side) -> Size? {
  copies = try @by_id.get(id)
  edit gone = @dealt.get_or_insert((id, side), 0)
  at = try copies.next_to_go(side, gone)
  gone += 1
  at
}

// How many of the copies at the front haven't been dealt.
internal fn Dealer.left(self, id: Str, side: Side) -> Int {
  copies = @by_id.get(id) else return 0
  copies.on(side).size - (@dealt.get((id, side)) else 0)
}

// Moves the copies that are the same on both sides to the front, in the same order. Claims take
// from the back and the rest are paired from the front, so a copy that passed through untouched
// isn't mistaken for the one that was rejected or lost. Next come those that are most alike.
// Both sides have to be sorted.
internal fn Copies.align(edit self, changeable: [Size]) {
  proved require is_in_order(@inputs) and is_in_order(@outputs)
  claim @reorders(old self) and @is_aligned()

  if not @are_several() { return }

  var same = List<Record>(), only_in = List<Record>(), only_out = List<Record>()
  var at_in = 0, at_out = 0
  while at_in < @inputs.size and at_out < @outputs.size {
    invariant is_permutation(same + only_in, @inputs[..at_in])
    invariant is_permutation(same + only_out, @outputs[..at_out])
    invariant every record in only_in {
      not only_out.has(record) and every later in @outputs[at_out..] { record < later }
    }

    invariant every record in only_out {
      every later in @inputs[at_in..] { record < later }
    }

    if @inputs[at_in] == @outputs[at_out] {
      same.push(@inputs[at_in])
      at_in += 1
      at_out += 1
    } else if @inputs[at_in] < @outputs[at_out] {
      only_in.push(@inputs[at_in])
      at_in += 1
    } else {
      only_out.push(@outputs[at_out])
      at_out += 1
    }
  }

  only_in.extend(@inputs[at_in..])
  only_out.extend(@outputs[at_out..])
  prove every record in only_in { not only_out.has(record) }
  spec common = same.size
  (other_inputs, other_outputs) = line_up(only_in, only_out, changeable)
  @inputs = same + other_inputs
  @outputs = same + other_outputs
  prove is_permutation(@inputs[common..], only_in) and is_permutation(@outputs[common..], only_out)
}

// Puts inputs and outputs that are alike opposite each other, with the closest matches first. No
// input may be the same as an output, since those are already paired.
fn line_up(
  inputs: [Record],
  outputs: [Record],
  changeable: [Size],
) -> (List<Record>, List<Record>) {
  claim is_permutation(result.0, inputs) and is_permutation(result.1, outputs)

  var left_in = copy inputs, left_out = copy outputs
  var paired_in = List<Record>(), paired_out = List<Record>()
  by_account = Spread.of(inputs).plus(Spread.of(outputs)) is :several

  // The closest likeness would only find records that are the same.
  for likeness in Likeness.ranking(by_account)[1..] {
    // If nothing may change, a match in what's conserved is an exact one, which has been tried.
    if likeness.compared == :conserved_measures and changeable.is_empty() { continue }

    (alike_in, rest_in) = split_alike(left_in, left_out, likeness, changeable)
    (alike_out, rest_out) = split_alike(left_out, left_in, likeness, changeable)
    paired_in.append(alike_in)
    paired_out.append(alike_out)
    left_in = rest_in
    left_out = rest_out
  }

  paired_in.append(left_in)
  paired_out.append(left_out)
  (paired_in, paired_out)
}

// Returns the copies that each have one of the others that's like them, and then the rest. Doing
// that for both sides puts the first lists in matching order.
fn split_alike(
  copies: [Record],
  others: [Record],
  likeness: Likeness,
  changeable: [Size],
) -> (List<Record>, List<Record>) {
  claim is_permutation(result.0 + result.1, copies)

  var spare = Map<Traits, Int>()
  for record in others { spare.increment(likeness.traits_of(record, changeable)) }

  var alike = List<Record>(), rest = List<Record>()
  for at, record in copies {
    invariant is_permutation(alike + rest, copies[..at])

    if edit spare.get(likeness.traits_of(record, changeable)) is some(count) and count > 0 {
      count -= 1
      alike.push(record)
    } else {
      rest.push(record)
    }
  }

  alike.sort_by(record => likeness.traits_of(record, changeable))
  (alike, rest)
}

// How many of the aligned copies are the same on both sides.
internal fn Copies.untouched(self) -> Size {
  proved require @is_aligned()
  claim @is_aligned_at(result)

  var same = 0
  while same < min(@inputs.size, @outputs.size) and @inputs[same] == @outputs[same] { same += 1 }
  same
}

internal fn Copies.pair_off(take self, edit links: List<Link>) {
  claim (old links).is_prefix_of(links) and (old self).is_paired_by(links[old links.size..])

  // Nearly every id has one record on each side, and those needn't be copied.
  if @inputs.size == 1 and @outputs.size == 1 {
    var last = self
    links.push(:kept(last.inputs.remove(0), last.outputs.remove(0)))
    return
  }

  pairs = min(@inputs.size, @outputs.size)
  for at in 0..pairs { links.push(:kept(@inputs[at], @outputs[at])) }
  for record in @inputs[pairs..] { links.push(:lost(record)) }
  for at in pairs..@outputs.size {
    is_first = at == 0 and not @has_claimed_output
    links.push(if is_first { :unexpected(@outputs[at]) } else { :duplicated(@outputs[at]) })
  }
}

// The claims above are written in terms of these definitions.

internal spec fn Copies.all_have(self, id: Text) -> Bool {
  (every record in @inputs { record.id == id }) and every record in @outputs { record.id == id }
}

internal spec fn Copies.reorders(self, before: Copies) -> Bool {
  is_permutation(@inputs, before.inputs) and is_permutation(@outputs, before.outputs)
}

internal spec fn Copies.is_aligned(self) -> Bool {
  @inputs.is_empty() or any same in 0..=min(@inputs.size, @outputs.size) { @is_aligned_at(same) }
}

// The two sides start alike, and have nothing in common after that.
internal spec fn Copies.is_aligned_at(self, same: Int) -> Bool {
  0 <= same <= min(@inputs.size, @outputs.size)
    and @inputs[..same] == @outputs[..same]
    and every record in @inputs[same..] { not @outputs[same..].has(record) }
}

internal spec fn Copies.is_paired_by(self, links: [Link]) -> Bool {
  links.size == max(@inputs.size, @outputs.size) and every at, link in links {
    if at >= @outputs.size {
      link == :lost(@inputs[at])
    } else if at >= @inputs.size {
      link == :unexpected(@outputs[at]) or link == :duplicated(@outputs[at])
    } else {
      link == :kept(@inputs[at], @outputs[at])
    }
  }
}

// How many links in each role it takes to pair these off.
internal spec fn Copies.due(self, role: Role) -> Int {
  match role {
    :kept => min(@inputs.size, @outputs.size)
    :lost => max(@inputs.size - @outputs.size, 0)
    :extra => max(@outputs.size - @inputs.size, 0)
    :used | :made | :unread | :unwritten => 0
  }
}

internal spec fn Copies.in_common(self, record: Record) -> Int {
  min(@inputs.count_of(record), @outputs.count_of(record))
}

// The links have gained each copy of this record.
internal spec fn gains(before: [Link], after: [Link], copies: Copies, record: Record) -> Bool {
  untouched = Link.kept(record, record)
  sources_of(after).count_of(record)
      == sources_of(before).count_of(record) + copies.inputs.count_of(record)
    and results_of(after).count_of(record)
      == results_of(before).count_of(record) + copies.outputs.count_of(record)
    and (not copies.is_aligned()
      or after.count_of(untouched) == before.count_of(untouched) + copies.in_common(record))
}
