// Finds where different records come to share an id. No total changes when they do, but errors in
// such records could cancel unseen, since nothing tells them apart.

import ./links { Link }
import ./totals { Record }

// Returns the ids that several of these records have. The records have to be sorted.
internal fn shared_among(records: [Record]) -> List<Text> {
  var shared_ids = List<Text>()
  for at in 1..records.size {
    if records[at].id == records[at - 1].id { shared_ids.push(records[at].id) }
  }

  shared_ids.dedup()
  shared_ids
}

// Returns the ids that a stage's claims newly gave to several outputs. Outputs that were made from
// the same ids don't count, since their inputs already shared an id, and that has been reported.
internal fn newly_shared(links: [Link]) -> List<Text> {
  var makers = Makers {}
  for at, link in links {
    if link is :claimed(claimed) { makers.note(at, claimed.sources, claimed.results) }
  }

  for at, link in links {
    if link is :kept(before, after) and makers.by_output.has(after.id) {
      makers.note(at, [before], [after])
    }
  }

  makers.shared_ids.keys()
}

// The link that made an output, and a number that stands for the ids that it was made from.
data Maker { link: Size, origin: Size }

type Makers {
  origins: Map<List<Text>, Size> = Map(),
  by_output: Map<Text, Maker> = Map(),
  shared_ids: Set<Text> = Set(),
}

fn Makers.note(edit self, link: Size, sources: [Record], results: [Record]) {
  next_origin = @origins.size
  origin = @origins.get_or_insert(sources.map(record => record.id), next_origin)
  for record in results {
    earlier = @by_output.put(record.id, Maker { link, origin }) else continue
    is_carried = earlier.origin == origin and earlier.link != link and not sources.is_empty()
    if not is_carried { @shared_ids.add(record.id) }
  }
}
