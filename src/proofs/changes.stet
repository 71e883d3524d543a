// Why each change of an amount is listed by itself.

part of rules

// A record that has an id to itself is the one that the id names.
proof fn named_alone(records: [Record], some_of: [Record], figure: Figure) {
  require every record in some_of { records.has(record) and count_id(records, record.id) == 1 }
  claim total_named(records, ids_of(some_of), figure) == total(some_of, figure)

  prove every record in some_of {
    total(with_id(records, record.id), figure) == record.figure(figure)
  }
}

proof fn rise_of_link(crossing: Crossing, listing: Listing, entry: Entry, figure: Figure) {
  require crossing.is_shown_by(listing), listing.entries.has(entry)
  require every id in ids_of(entry.link.sources()) { count_id(crossing.inputs, id) == 1 }
  require every id in ids_of(entry.link.results()) { count_id(crossing.outputs, id) == 1 }
  claim entry.link.net(figure)
    == crossing.rise(ids_of(entry.link.sources()), ids_of(entry.link.results()), figure)

  entry_is_real(crossing, listing, entry)
  named_alone(crossing.inputs, entry.link.sources(), figure)
  named_alone(crossing.outputs, entry.link.results(), figure)
}

proof fn link_shows_changes(crossing: Crossing, listing: Listing, entry: Entry) {
  require crossing.is_shown_by(listing), listing.entries.has(entry), entry.link.must_conserve()
  require every id in ids_of(entry.link.sources()) { count_id(crossing.inputs, id) == 1 }
  require every id in ids_of(entry.link.results()) { count_id(crossing.outputs, id) == 1 }
  claim crossing.shows_changes(ids_of(entry.link.sources()), ids_of(entry.link.results()))

  entry_is_real(crossing, listing, entry)
  spec sources = ids_of(entry.link.sources())
  spec results = ids_of(entry.link.results())
  prove every at in 0..crossing.checkpoint.measures.size {
    entry.link.net(:amount(at)) == crossing.rise(sources, results, :amount(at))
  } by {
    rise_of_link(crossing, listing, entry, :amount(at))
  }

  prove every item in entry.items { item.sources == sources and item.results == results }
}

// A claim finds all of its records, if there are enough for every claim that names them.
proof fn claim_finds_all(crossing: Crossing, links: [Link], claimed: Claimed) {
  require is_matching(links, crossing.inputs, crossing.outputs, crossing.transfers)
  require links.has(:claimed(claimed)), crossing.names_one_each(claimed.transfer)
  claim claimed.unread.is_empty() and claimed.unwritten.is_empty()
  claim ids_of(claimed.sources) == claimed.transfer.sources
    and ids_of(claimed.results) == claimed.transfer.results

  prove claimed.is_well_formed()

  if claimed.unread.first() is some(id) {
    roles_add_up(crossing, links, id)
    part_of_tally(links, :claimed(claimed), :unread, id)
  }

  if claimed.unwritten.first() is some(id) {
    roles_add_up(crossing, links, id)
    part_of_tally(links, :claimed(claimed), :unwritten, id)
  }
}

proof fn changes_are_shown(crossing: Crossing, listing: Listing) {
  require crossing.is_shown_by(listing)
  claim crossing.shows_each_change()

  spec links = links_of(listing.entries)
  prove every transfer in crossing.transfers {
    if transfer.action.conserves() and crossing.names_one_each(transfer) {
      crossing.shows_changes(transfer.sources, transfer.results)
    }
  } by {
    entry_of_claim(crossing, listing, transfer)
    if listing.entries.first_where(
      entry => entry.link is :claimed(claimed) and claimed.transfer == transfer
    ) is some(entry) and entry.link is :claimed(claimed) {
      claim_finds_all(crossing, links, claimed)
      link_shows_changes(crossing, listing, entry)
    }
  }

  prove every id: Text {
    if not is_claimed(crossing.transfers, id)
        and count_id(crossing.inputs, id) == 1
        and count_id(crossing.outputs, id) == 1 {
      crossing.shows_changes([id], [id])
    }
  } by {
    roles_add_up(crossing, links, id)
    unclaimed_id(crossing.transfers, id)
    entry_with_role(listing.entries, :kept, id)
    if listing.entries.first_where(entry => entry.link.times(:kept, id) > 0) is some(entry) {
      entry_is_real(crossing, listing, entry)
      prove ids_of(entry.link.sources()) == [id] and ids_of(entry.link.results()) == [id]
      link_shows_changes(crossing, listing, entry)
    }
  }
}
