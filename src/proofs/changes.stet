// Why each move, each change of an amount and each shortfall is listed by itself.

part of rules

// A record that has an id to itself is the one that the id names.
proof fn named_alone(records: [Record], some_of: [Record]) {
  require every record in some_of { records.has(record) and count_id(records, record.id) == 1 }
  claim named(records, ids_of(some_of)) == some_of

  prove every record in some_of { with_id(records, record.id) == [record] }
}

proof fn link_is_named(crossing: Crossing, listing: Listing, entry: Entry) {
  require crossing.is_shown_by(listing), listing.entries.has(entry)
  require every id in ids_of(entry.link.sources()) { count_id(crossing.inputs, id) == 1 }
  require every id in ids_of(entry.link.results()) { count_id(crossing.outputs, id) == 1 }
  claim named(crossing.inputs, ids_of(entry.link.sources())) == entry.link.sources()
  claim named(crossing.outputs, ids_of(entry.link.results())) == entry.link.results()

  entry_is_real(crossing, listing, entry)

  // The same reason holds for both sides.
  named_alone(crossing.inputs, entry.link.sources())
  named_alone(crossing.outputs, entry.link.results())
}

proof fn link_shows_changes(crossing: Crossing, listing: Listing, entry: Entry) {
  require crossing.is_shown_by(listing), listing.entries.has(entry), entry.link.must_conserve()
  require every id in ids_of(entry.link.sources()) { count_id(crossing.inputs, id) == 1 }
  require every id in ids_of(entry.link.results()) { count_id(crossing.outputs, id) == 1 }
  claim crossing.shows_differences(ids_of(entry.link.sources()), ids_of(entry.link.results()))

  link_is_named(crossing, listing, entry)
  still_shown(
    crossing.checkpoint,
    entry.link.sources(),
    entry.link.results(),
    entry.items,
    crossing.items,
  )
}

// A claim finds all of its records, if there are enough for every claim that names them.
proof fn claim_finds_all(crossing: Crossing, links: [Link], claimed: Claimed) {
  require is_matching(links, crossing.inputs, crossing.outputs, crossing.transfers)
  require links.has(:claimed(claimed)), crossing.names_one_each(claimed.transfer)
  claim claimed.unread.is_empty() and claimed.unwritten.is_empty()
  claim ids_of(claimed.sources) == claimed.transfer.sources
    and ids_of(claimed.results) == claimed.transfer.results

  prove claimed.is_well_formed()

  if claimed.unread.first() is some(id) {
    roles_add_up(crossing, links, id)
    part_of_tally(links, :claimed(claimed), :unread, id)
  }

  if claimed.unwritten.first() is some(id) {
    roles_add_up(crossing, links, id)
    part_of_tally(links, :claimed(claimed), :unwritten, id)
  }
}

proof fn changes_are_shown(crossing: Crossing, listing: Listing) {
  require crossing.is_shown_by(listing)
  claim crossing.shows_each_difference()

  spec links = links_of(listing.entries)
  prove every transfer in crossing.transfers {
    if transfer.action.conserves() and crossing.names_one_each(transfer) {
      crossing.shows_differences(transfer.sources, transfer.results)
    }
  } by {
    entry_of_claim(crossing, listing, transfer)
    if listing.entries.first_where(
      entry => entry.link is :claimed(claimed) and claimed.transfer == transfer
    ) is some(entry) and entry.link is :claimed(claimed) {
      claim_finds_all(crossing, links, claimed)
      link_shows_changes(crossing, listing, entry)
    }
  }

  prove every id: Text {
    if not is_claimed(crossing.transfers, id)
        and count_id(crossing.inputs, id) == 1
        and count_id(crossing.outputs, id) == 1 {
      crossing.shows_differences([id], [id])
    }
  } by {
    roles_add_up(crossing, links, id)
    unclaimed_id(crossing.transfers, id)
    entry_with_role(listing.entries, :kept, id)
    if listing.entries.first_where(entry => entry.link.times(:kept, id) > 0) is some(entry) {
      entry_is_real(crossing, listing, entry)
      prove ids_of(entry.link.sources()) == [id] and ids_of(entry.link.results()) == [id]
      link_shows_changes(crossing, listing, entry)
    }
  }
}

proof fn wrong_moves_are_flagged(crossing: Crossing) {
  require crossing.shows_each_difference()
  claim crossing.flags_each_wrong_move()

  prove every id: Text {
    named(crossing.inputs, [id]) == with_id(crossing.inputs, id)
      and named(crossing.outputs, [id]) == with_id(crossing.outputs, id)
  }
}

// Such a claim finds each of its inputs and no others, and can't find the output that's missing.
proof fn claim_falls_short(crossing: Crossing, listing: Listing, entry: Entry, claimed: Claimed) {
  require crossing.is_shown_by(listing), listing.entries.has(entry), entry.link == :claimed(claimed)
  require crossing.falls_short_in_place(claimed.transfer), not claimed.transfer.sources.is_empty()
  claim every record in crossing.inputs {
    not claimed.transfer.sources.has(record.id) or claimed.sources.has(record)
  }

  claim not claimed.unwritten.is_empty()
  claim every record in claimed.results { not held_in(claimed.sources, record.account).is_empty() }

  spec links = links_of(listing.entries)
  entry_is_real(crossing, listing, entry)
  if claimed.unread.first() is some(id) {
    roles_add_up(crossing, links, id)
    part_of_tally(links, :claimed(claimed), :unread, id)
  }

  prove claimed.unread.is_empty()
  prove every record in claimed.sources { with_id(crossing.inputs, record.id) == [record] }
  prove every record in crossing.inputs {
    not claimed.transfer.sources.has(record.id) or claimed.sources.has(record)
  } by {
    prove with_id(crossing.inputs, record.id).has(record)
  }

  prove every record in claimed.results {
    count_id(claimed.results, record.id) > 0 and claimed.transfer.results.has(record.id)
  }
}

proof fn shortfalls_are_flagged(crossing: Crossing, listing: Listing) {
  require crossing.is_shown_by(listing)
  claim crossing.flags_each_shortfall()

  prove every transfer in crossing.transfers {
    if crossing.falls_short_in_place(transfer) and not transfer.sources.is_empty() {
      every record in crossing.inputs {
        not transfer.sources.has(record.id) or tells_of_unwritten(crossing.items, record.account)
      }
    }
  } by {
    entry_of_claim(crossing, listing, transfer)
    if listing.entries.first_where(
      entry => entry.link is :claimed(claimed) and claimed.transfer == transfer
    ) is some(entry) and entry.link is :claimed(claimed) {
      entry_is_real(crossing, listing, entry)
      claim_falls_short(crossing, listing, entry, claimed)
      prove every record in claimed.sources { tells_of_unwritten(entry.items, record.account) }
    }
  }
}
