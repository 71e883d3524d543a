// Why a permitted item is one that was claimed.

part of rules

proof fn only_claims_are_permitted(crossing: Crossing, listing: Listing) {
  require crossing.is_shown_by(listing)
  claim crossing.permits_only_claims()

  prove every entry in listing.entries {
    every item in entry.items { crossing.is_backed(item) }
  } by {
    item_is_backed(crossing, listing, entry, item)
  }

  prove every item in items_of(listing.entries) { crossing.is_backed(item) }
  prove every action: Action {
    if action is not :change(_) | :move(_, _) {
      crossing.items.count(item => item.cause == :permitted(action))
        <= crossing.transfers.count(transfer => transfer.action == action)
    }
  } by {
    prove every entry in listing.entries {
      entry.items.count(item => item.cause == :permitted(action))
        <= entry.link.transfers().count(transfer => transfer.action == action)
    } by {
      permitted_once(crossing.checkpoint, entry, action)
    }

    permitted_by_entries(listing.entries, action)
    prove transfers_of(links_of(listing.entries)).count(transfer => transfer.action == action)
        == crossing.transfers.count(transfer => transfer.action == action) by {
      permutation_sum(
        transfers_of(links_of(listing.entries)),
        crossing.transfers,
        transfer => Int(transfer.action == action),
      )
    }
  }
}

proof fn permitted_once(checkpoint: Checkpoint, entry: Entry, action: Action) {
  require checkpoint.tells(entry.link, entry.items), action is not :change(_) | :move(_, _)
  claim entry.items.count(item => item.cause == :permitted(action))
    <= entry.link.transfers().count(transfer => transfer.action == action)
}

proof fn permitted_by_entries(entries: [Entry], action: Action) {
  require every entry in entries {
    entry.items.count(item => item.cause == :permitted(action))
      <= entry.link.transfers().count(transfer => transfer.action == action)
  }

  claim items_of(entries).count(item => item.cause == :permitted(action))
    <= transfers_of(links_of(entries)).count(transfer => transfer.action == action)

  if entries.last() is some(last) {
    spec rest = entries[..entries.size - 1]
    permitted_by_entries(rest, action)
  }
}

proof fn item_is_backed(crossing: Crossing, listing: Listing, entry: Entry, item: Item) {
  require crossing.is_shown_by(listing), listing.entries.has(entry), entry.items.has(item)
  claim crossing.is_backed(item)

  entry_is_real(crossing, listing, entry)
  if item.cause is :permitted(action) {
    if action is :change(_) {
      prove item.change.figure(:count) == 0
    } else if action is not :move(_, _) and entry.link is :claimed(claimed) {
      ruling_follows(crossing, claimed, entry.items, item)
      ruling_has_true_amounts(crossing, claimed, item)
    }
  }
}

proof fn ruling_follows(crossing: Crossing, claimed: Claimed, own: [Item], item: Item) {
  require crossing.checkpoint.tells(:claimed(claimed), own),
    every other in own { crossing.items.has(other) }
  require crossing.checkpoint.is_ruling(item, claimed),
    claimed.is_well_formed(),
    Link.claimed(claimed).is_flow()
  require item.sources == ids_of(claimed.sources), item.results == ids_of(claimed.results)
  claim crossing.follows(item, claimed.transfer)

  prove every record in claimed.sources {
    count_id(claimed.sources, record.id) > 0 and claimed.transfer.sources.has(record.id)
  }
}

proof fn ruling_has_true_amounts(crossing: Crossing, claimed: Claimed, item: Item) {
  require crossing.checkpoint.is_ruling(item, claimed),
    claimed.is_well_formed(),
    Link.claimed(claimed).is_flow()
  require item.sources == ids_of(claimed.sources), item.results == ids_of(claimed.results)
  require every record in claimed.sources { crossing.inputs.has(record) }
  require every record in claimed.results { crossing.outputs.has(record) }
  claim crossing.has_true_amounts(item, claimed.transfer.action)

  // A rejection or a creation has just one record, and that's the one that its item moves.
  if claimed.transfer.action is :reject(_) {
    prove amounts_to(item, claimed.sources[0], -1)
  } else if claimed.transfer.action is :create(_) and not item.results.is_empty() {
    prove claimed.results.size == 1 and claimed.sources.is_empty() and claimed.unwritten.is_empty()
  }
}
