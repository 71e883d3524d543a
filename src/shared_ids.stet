// Finds where different records come to share an id. No total changes when they do, but errors in
// such records could cancel unseen, since nothing tells them apart.

part proofs/shared_ids

import ./links { Link, Role, tally }
import ./totals { Record, count_id, is_in_order }

// Returns the ids that several of these records have. The records have to be sorted.
internal fn shared_among(records: [Record]) -> List<Text> {
  claim if is_in_order(records) {
    every id: Text { result.has(id) == (count_id(records, id) > 1) }
  }

  var shared_ids = List<Text>()
  for at in 1..records.size {
    if records[at].id == records[at - 1].id { shared_ids.push(records[at].id) }
  }

  shared_ids.dedup()
  shared_ids
}

// Returns the ids that a stage's claims newly gave to several outputs. Outputs that were made from
// the same ids don't count, and nor do those that all kept their id, since their inputs already
// shared one, and that has been reported.
internal fn newly_shared(links: [Link]) -> List<Text> {
  proved require every link in links { link.is_well_formed() }
  claim every id: Text {
    if result.has(id) {
      is_made_twice(links, id) and is_handed_out(links, id)
    } else {
      not is_made_twice(links, id) or shares_a_source(links)
    }
  }

  var makers = Makers {}
  for at, link in links {
    invariant makers.has_seen(links, at, 0)

    spec earlier = makers
    if link is :claimed(claimed) { makers.note(at, claimed.sources, claimed.results) }
    proof seen_a_claim(earlier, makers, links, at)
  }

  for at, link in links {
    invariant makers.has_seen(links, links.size, at)

    spec earlier = makers
    if link is :kept(before, after) and makers.by_output.has(after.id) {
      makers.note(at, [before], [after])
    }

    proof seen_a_pair(earlier, makers, links, at)
  }

  if makers.shared_ids.is_empty() { return [] }
  given = handed_out(links)
  prove every id: Text {
    given.has(id) or tally(links, :made, id) <= tally(links, :used, id)
  }

  makers.shared_ids.keys().filter(id => given.has(id))
}

// Returns the ids that a claim gave to records that didn't come in with them.
fn handed_out(links: [Link]) -> Set<Text> {
  claim every id: Text { result.has(id) == is_handed_out(links, id) }

  var ids = Set<Text>()
  for link in links {
    if link is :claimed(claimed) { ids.extend(gained_ids(claimed.sources, claimed.results)) }
  }

  ids
}

fn gained_ids(sources: [Record], results: [Record]) -> List<Text> {
  claim every id: Text {
    result.has(id) == (count_id(results, id) > count_id(sources, id))
  }

  (before, after) = (id_counts(sources), id_counts(results))
  after.keys().filter(id => after[id] > (before.get(id) else 0))
}

fn id_counts(records: [Record]) -> Map<Text, Int> {
  claim every id: Text { (result.get(id) else 0) == count_id(records, id) }

  var counts = Map<Text, Int>()
  for record in records { counts.increment(record.id) }
  counts
}

// The link that made an output, and a number that stands for the ids that it was made from.
data Maker { link: Size, origin: Size }

type Makers {
  origins: Map<List<Text>, Size> = Map(),
  by_output: Map<Text, Maker> = Map(),
  shared_ids: Set<Text> = Set(),
}
  claim every _, origin in @origins { origin < @origins.size }
  claim every _, maker in @by_output { maker.origin < @origins.size }

fn Makers.note(edit self, link: Size, sources: [Record], results: [Record]) {
  claim @has_noted(old self, sources, results)

  next_origin = @origins.size
  origin = @origins.get_or_insert(sources.map(record => record.id), next_origin)
  spec is_new = not (old self).has_any_source(sources)
  prove sources.is_empty() or not is_new or origin == next_origin
  for at, record in results {
    invariant every _, maker in @by_output { maker.origin < @origins.size }
    invariant every _, maker in @by_output { maker.origin < next_origin or maker.link == link }
    invariant every id: Text {
      @has_noted_id(old self, is_new, id, count_id(results[..at], id))
    }

    earlier = @by_output.put(record.id, Maker { link, origin }) else continue
    is_carried = earlier.origin == origin and earlier.link != link and not sources.is_empty()
    if not is_carried { @shared_ids.add(record.id) }
  }
}

// The claims above are written in terms of these definitions.

// A claim gave an output this id, and another output that's accounted for has it too.
internal spec fn is_made_twice(links: [Link], id: Text) -> Bool {
  tally(links, :made, id) > 0 and tally(links, :made, id) + tally(links, :kept, id) > 1
}

// A claim has more outputs than inputs with this id, so it gave the id to a record that lacked it.
internal spec fn is_handed_out(links: [Link], id: Text) -> Bool {
  any link in links { link.times(:made, id) > link.times(:used, id) }
}

internal spec fn shares_a_source(links: [Link]) -> Bool {
  any id: Text { tally(links, :used, id) + tally(links, :kept, id) > 1 }
}
