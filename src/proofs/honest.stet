// Why a stage is only blamed for what it did.

part of rules

// A link with a record that's carried along just keeps it as it is, and has no items.
proof fn carried_link(crossing: Crossing, listing: Listing, entry: Entry, record: Record) {
  require crossing.is_shown_by(listing), listing.entries.has(entry), crossing.carries(record.id)
  require entry.link.sources().has(record) or entry.link.results().has(record)
  claim entry.items.is_empty()

  spec links = links_of(listing.entries)
  entry_is_real(crossing, listing, entry)
  roles_add_up(crossing, links, record.id)
  unclaimed_id(crossing.transfers, record.id)
  part_of_tally(links, entry.link, :used, record.id)
  part_of_tally(links, entry.link, :made, record.id)
  matching_shows_each(links, crossing.inputs, crossing.outputs, crossing.transfers, record)
  prove entry.link is not :claimed(_)
  prove not entry.link.misses(record) and not entry.link.adds(record)
  prove entry.link == :kept(record, record)
  if entry.items.first() is some(item) { prove crossing.checkpoint.is_true_of(item, entry.link) }
}

proof fn names_only_its_link(checkpoint: Checkpoint, entry: Entry, item: Item, id: Text) {
  require checkpoint.tells(entry.link, entry.items), entry.items.has(item)
  claim not item.sources.has(id) or any record in entry.link.sources() { record.id == id }
  claim not item.results.has(id) or any record in entry.link.results() { record.id == id }

  prove checkpoint.is_true_of(item, entry.link)
}

proof fn carried_are_spared(crossing: Crossing, listing: Listing) {
  require crossing.is_shown_by(listing)
  claim crossing.spares_what_is_carried()

  prove every id: Text {
    if crossing.carries(id) {
      every item in crossing.items { not item.sources.has(id) and not item.results.has(id) }
    }
  } by {
    prove every entry in listing.entries {
      every item in entry.items { not item.sources.has(id) and not item.results.has(id) }
    } by {
      names_only_its_link(crossing.checkpoint, entry, item, id)
      if entry.link.sources().first_where(record => record.id == id) is some(record) {
        carried_link(crossing, listing, entry, record)
      }

      if entry.link.results().first_where(record => record.id == id) is some(record) {
        carried_link(crossing, listing, entry, record)
      }
    }

    prove every item in items_of(listing.entries) {
      not item.sources.has(id) and not item.results.has(id)
    }

    roles_add_up(crossing, links_of(listing.entries), id)
    unclaimed_id(crossing.transfers, id)
  }
}

proof fn honest_ids_are_plain(crossing: Crossing, transfer: Transfer) {
  require crossing.transfers.has(transfer)
  require every id: Text {
    not is_claimed(crossing.transfers, id) or crossing.explains(id)
  }

  claim crossing.names_one_each(transfer)
}

spec fn finds_all(link: Link) -> Bool {
  if link is :claimed(claimed) {
    claimed.unread.is_empty() and claimed.unwritten.is_empty()
  } else {
    true
  }
}

// If every claim finds its records, each mention of an id is one of those.
proof fn mentions_are_records(crossing: Crossing, links: [Link], id: Text) {
  require is_matching(links, crossing.inputs, crossing.outputs, crossing.transfers)
  require every link in links { finds_all(link) }
  claim times_used(crossing.transfers, id) == tally(links, :used, id)
  claim times_made(crossing.transfers, id) == tally(links, :made, id)

  found_by_role(links, id)
}

proof fn found_by_role(links: [Link], id: Text) {
  require every link in links { link.is_well_formed() and finds_all(link) }
  claim times_used(transfers_of(links), id) == tally(links, :used, id)
  claim times_made(transfers_of(links), id) == tally(links, :made, id)
}

proof fn honest_is_clean(crossing: Crossing, listing: Listing) {
  require crossing.is_shown_by(listing), crossing.is_honest()
  claim crossing.is_clean()

  spec links = links_of(listing.entries)
  prove every entry in listing.entries { finds_all(entry.link) } by {
    entry_is_real(crossing, listing, entry)
    if entry.link is :claimed(claimed) {
      honest_ids_are_plain(crossing, claimed.transfer)
      claim_finds_all(crossing, links, claimed)
    }
  }

  prove every entry in listing.entries {
    every item in entry.items { item.cause is :permitted(_) }
  } by {
    if entry.link is :claimed(claimed) {
      honest_claim(crossing, listing, entry, claimed, item)
    } else {
      honest_record(
        crossing,
        listing,
        entry,
        (entry.link.sources() + entry.link.results())[0],
        item,
      )
    }
  }

  if listing.shared_ids.first() is some(item) {
    spec id = item.results[0]
    roles_add_up(crossing, links, id)
  }
}

// If a link is faithful, then its changes and moves are permitted.
proof fn honest_change(crossing: Crossing, listing: Listing, entry: Entry, item: Item) {
  require crossing.is_shown_by(listing), listing.entries.has(entry), entry.items.has(item)
  require every id in ids_of(entry.link.sources()) { count_id(crossing.inputs, id) == 1 }
  require every id in ids_of(entry.link.results()) { count_id(crossing.outputs, id) == 1 }
  require crossing.is_faithful(ids_of(entry.link.sources()), ids_of(entry.link.results()))
  claim item.cause is not :forbidden(:change(_) | :move(_, _))
  claim not strays(entry.link.sources(), entry.link.results())

  link_is_named(crossing, listing, entry)
  faithful_link(crossing.checkpoint, entry.link, item)
}

proof fn faithful_link(checkpoint: Checkpoint, link: Link, item: Item) {
  require checkpoint.is_true_of(item, link), is_faithful(checkpoint, link.sources(), link.results())
  claim item.cause is not :forbidden(:change(_) | :move(_, _))
}

proof fn honest_claim(
  crossing: Crossing,
  listing: Listing,
  entry: Entry,
  claimed: Claimed,
  item: Item,
) {
  require crossing.is_shown_by(listing), crossing.is_honest(), listing.entries.has(entry)
  require entry.link == :claimed(claimed), entry.items.has(item)
  claim item.cause is :permitted(_)

  entry_is_real(crossing, listing, entry)
  honest_ids_are_plain(crossing, claimed.transfer)
  claim_finds_all(crossing, links_of(listing.entries), claimed)
  if claimed.transfer.action.conserves() { honest_change(crossing, listing, entry, item) }
}

proof fn honest_record(
  crossing: Crossing,
  listing: Listing,
  entry: Entry,
  record: Record,
  item: Item,
) {
  require crossing.is_shown_by(listing), crossing.explains(record.id), listing.entries.has(entry)
  require every link in links_of(listing.entries) { finds_all(link) }
  require entry.link is not :claimed(_), entry.items.has(item)
  require entry.link.sources().has(record) or entry.link.results().has(record)
  claim item.cause is :permitted(_)

  spec links = links_of(listing.entries)
  entry_is_real(crossing, listing, entry)
  roles_add_up(crossing, links, record.id)
  mentions_are_records(crossing, links, record.id)
  unclaimed_id(crossing.transfers, record.id)
  part_of_tally(links, entry.link, :kept, record.id)
  part_of_tally(links, entry.link, :lost, record.id)
  part_of_tally(links, entry.link, :extra, record.id)
  if crossing.carries(record.id) {
    carried_link(crossing, listing, entry, record)
  } else {
    honest_change(crossing, listing, entry, item)
  }
}
