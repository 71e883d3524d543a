// Follows records from one stage to the next. A record that no item mentions keeps its id, so the
// items are nearly all that this needs.

import ./items { Item }
import ./links { Link }

// An index of the items that were found at one checkpoint, by their positions in the bridge.
internal type Hop {
  by_source: Map<Text, List<Size>> = Map(),
  // Items in a row that have the same sources are all listed as the first of them. Otherwise each
  // of many copies would be followed back through the items of all the others.
  by_result: Map<Text, List<Size>> = Map(),
  // The items that have no sources, but are about whichever records have this id afterward.
  remarks: Map<Text, List<Size>> = Map(),
  // The ids that came through as they were, even though an item mentions them.
  carried: Set<Text> = Set(),
}

// Indexes the items from `first` on, which were found in these links.
internal fn Hop.of(items: [Item], first: Size, links: [Link]) -> Hop {
  var hop = Hop {}, run_start = first
  for at in first..items.size {
    item = items[at]
    if item.cause is :unexpected | :duplicated | :shared_id {
      for id in item.results { hop.remarks.get_or_insert(id, []).push(at) }
    }

    if item.cause is :shared_id { continue }  // It makes no record.
    for id in item.sources { hop.by_source.get_or_insert(id, []).push(at) }
    if is_side_effect(item) {
      // It may name only outputs, though its claim had inputs.
      if item.sources.is_empty() and not items[run_start].sources.is_empty() {
        for id in item.results { hop.remarks.get_or_insert(id, []).push(at) }
      }

      continue
    }

    if item.sources != items[run_start].sources { run_start = at }
    for id in item.results {
      edit positions = hop.by_result.get_or_insert(id, [])
      if positions.last() != run_start { positions.push(run_start) }
    }
  }

  for link in links {
    match link {
      :kept(_, record) => if hop.by_source.has(record.id) or hop.by_result.has(record.id) {
        hop.carried.add(record.id)
      }
      // A claim said that this record was gone, but it was written anyway.
      :unexpected(record) => if hop.by_source.has(record.id) { hop.carried.add(record.id) }
      :claimed(_) | :lost(_) | :duplicated(_) => {}
    }
  }

  hop
}

// A change or a move makes no record. Its records either kept their id, or are followed back
// through their claim's own item.
fn is_side_effect(item: Item) -> Bool {
  match item.cause {
    :permitted(action) | :forbidden(action) => action is :change(_) | :move(_, _)
    :lost | :unexpected | :duplicated | :shared_id | :unread(_) | :unwritten(_) => false
  }
}

// Returns the ids that these records had after the hop, and notes the items that touched them.
internal fn Hop.forward(self, items: [Item], ids: Set<Text>, edit touched: Set<Size>) -> Set<Text> {
  var next = Set<Text>()
  for id in ids {
    if @carried.has(id) or not @by_source.has(id) { next.add(id) }
    positions = @by_source.get(id) else continue
    for at in positions {
      if touched.add(at) { next.extend(items[at].results) }
    }
  }

  for id in next {
    if @remarks.get(id) is some(positions) { touched.extend(positions) }
  }

  next
}

// Returns the ids that these records, or the ones that they were made from, had before the hop.
internal fn Hop.backward(self, items: [Item], ids: Set<Text>) -> Set<Text> {
  var previous = Set<Text>(), seen = Set<Size>()
  for id in ids {
    positions = @by_result.get(id) else {
      previous.add(id)
      continue
    }

    if @carried.has(id) { previous.add(id) }
    for at in positions {
      if seen.add(at) { previous.extend(items[at].sources) }
    }
  }

  previous
}
