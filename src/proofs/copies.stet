// What pairing off one id's copies adds to the links.

part of copies

internal proof fn pairs_take_all(copies: Copies, links: [Link]) {
  require copies.is_paired_by(links)
  claim sources_of(links) == copies.inputs and results_of(links) == copies.outputs
  claim transfers_of(links).is_empty()

  prove every n in 0..=links.size {
    sources_of(links[..n]) == copies.inputs[..min(n, copies.inputs.size)]
  }

  prove every n in 0..=links.size {
    results_of(links[..n]) == copies.outputs[..min(n, copies.outputs.size)]
  }
}

internal proof fn pairs_by_role(copies: Copies, links: [Link], own: Text, role: Role, id: Text) {
  require copies.is_paired_by(links), copies.all_have(own)
  claim tally(links, role, id) == if id == own { copies.due(role) } else { 0 }

  spec pairs = min(copies.inputs.size, copies.outputs.size)
  prove tally(links[..pairs], role, id) == if id == own and role == :kept { pairs } else { 0 }
}

proof fn pairs_keep_the_same(copies: Copies, links: [Link], record: Record) {
  require copies.is_paired_by(links)
  claim copies.inputs.has(record) or links.count_of(:kept(record, record)) == 0
  claim if copies.is_aligned() {
    links.count_of(:kept(record, record)) == copies.in_common(record)
  }

  prove every same in 0..=min(copies.inputs.size, copies.outputs.size) {
    if copies.is_aligned_at(same) {
      links.count_of(:kept(record, record)) == copies.in_common(record)
    }
  } by {
    prove every n in 0..=same {
      links[..n].count_of(:kept(record, record)) == copies.inputs[..n].count_of(record)
    }

    prove not links[same..].has(:kept(record, record))
  }
}

internal proof fn pairs_gain(
  copies: Copies,
  before: [Link],
  added: [Link],
  own: Text,
  record: Record,
) {
  require copies.is_paired_by(added), copies.all_have(own)
  claim gains(before, before + added, if record.id == own { copies } else { Copies {} }, record)

  pairs_take_all(copies, added)
  pairs_keep_the_same(copies, added, record)
  prove sources_of(before + added) == sources_of(before) + copies.inputs
}
