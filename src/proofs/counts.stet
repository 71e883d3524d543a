// Why each copy of a record is accounted for.

part of rules

// A sum over the items can be taken a link at a time.
proof fn sum_by_entries(entries: [Entry], of_item: fn(Item) -> Int, of_link: fn(Link) -> Int) {
  require every entry in entries { entry.items.sum(of_item) == of_link(entry.link) }
  claim items_of(entries).sum(of_item) == links_of(entries).sum(of_link)
}

proof fn count_by_entries(entries: [Entry], of_item: fn(Item) -> Bool, of_link: fn(Link) -> Bool) {
  require every entry in entries {
    not of_link(entry.link) or any item in entry.items { of_item(item) }
  }

  claim items_of(entries).count(of_item) >= links_of(entries).count(of_link)

  if entries.last() is some(last) {
    spec rest = entries[..entries.size - 1]
    count_by_entries(rest, of_item, of_link)
  }
}

proof fn ids_balance(crossing: Crossing, listing: Listing) {
  require crossing.is_shown_by(listing)
  claim crossing.balances_each_id()

  spec links = links_of(listing.entries)
  prove every id: Text {
    crossing.items.sum(item => if item.is_flow() { item.sources.count_of(id) } else { 0 })
        == count_id(crossing.inputs, id) - tally(links, :kept, id)
      and crossing.items.sum(item => if item.is_flow() { item.results.count_of(id) } else { 0 })
        == count_id(crossing.outputs, id) - tally(links, :kept, id)
  } by {
    roles_add_up(crossing, links, id)
    prove every entry in listing.entries {
      entry.items.sum(item => if item.is_flow() { item.sources.count_of(id) } else { 0 })
          == entry.link.times(:used, id) + entry.link.times(:lost, id)
        and entry.items.sum(item => if item.is_flow() { item.results.count_of(id) } else { 0 })
          == entry.link.times(:made, id) + entry.link.times(:extra, id)
    } by {
      one_flow(crossing.checkpoint, entry, id)
    }

    sum_by_entries(
      listing.entries,
      item => if item.is_flow() { item.sources.count_of(id) } else { 0 },
      link => link.times(:used, id) + link.times(:lost, id),
    )
    sum_by_entries(
      listing.entries,
      item => if item.is_flow() { item.results.count_of(id) } else { 0 },
      link => link.times(:made, id) + link.times(:extra, id),
    )
    prove every item in listing.shared_ids { not item.is_flow() }
  }
}

proof fn one_flow(checkpoint: Checkpoint, entry: Entry, id: Text) {
  require checkpoint.tells(entry.link, entry.items)
  claim entry.items.sum(item => if item.is_flow() { item.sources.count_of(id) } else { 0 })
    == entry.link.times(:used, id) + entry.link.times(:lost, id)
  claim entry.items.sum(item => if item.is_flow() { item.results.count_of(id) } else { 0 })
    == entry.link.times(:made, id) + entry.link.times(:extra, id)

  sum_of_flows(entry.items, item => item.sources.count_of(id), count_id(entry.link.sources(), id))
  sum_of_flows(entry.items, item => item.results.count_of(id), count_id(entry.link.results(), id))
}

proof fn sum_of_flows(items: [Item], weight: fn(Item) -> Int, each: Int) {
  require every item in items { not item.is_flow() or weight(item) == each }
  claim items.sum(item => if item.is_flow() { weight(item) } else { 0 })
    == each * items.count(item => item.is_flow())
}

proof fn copies_are_flagged(crossing: Crossing, listing: Listing) {
  require crossing.is_shown_by(listing)
  claim crossing.flags_each_copy()

  spec links = links_of(listing.entries)
  prove every record: Record {
    if not is_claimed(crossing.transfers, record.id) {
      surplus = crossing.inputs.count_of(record) - crossing.outputs.count_of(record)
      crossing.items.count(item => item.is_flag() and item.sources == [record.id]) >= surplus
        and crossing.items.count(item => item.is_flag() and item.results == [record.id]) >= -surplus
    }
  } by {
    matching_shows_each(links, crossing.inputs, crossing.outputs, crossing.transfers, record)
    prove every entry in listing.entries {
      (not entry.link.misses(record)
          or any item in entry.items { item.is_flag() and item.sources == [record.id] })
        and (not entry.link.adds(record)
          or any item in entry.items { item.is_flag() and item.results == [record.id] })
    } by {
      link_is_flagged(crossing.checkpoint, entry, record)
    }

    count_by_entries(
      listing.entries,
      item => item.is_flag() and item.sources == [record.id],
      link => link.misses(record),
    )
    count_by_entries(
      listing.entries,
      item => item.is_flag() and item.results == [record.id],
      link => link.adds(record),
    )
  }
}

proof fn link_is_flagged(checkpoint: Checkpoint, entry: Entry, record: Record) {
  require checkpoint.tells(entry.link, entry.items)
  claim not entry.link.misses(record)
    or any item in entry.items { item.is_flag() and item.sources == [record.id] }
  claim not entry.link.adds(record)
    or any item in entry.items { item.is_flag() and item.results == [record.id] }
}
