// Why the rules follow from a crossing's being reconciled.

part of rules

// The order of the records and claims doesn't matter.
internal proof fn reordered(sorted: Crossing, crossing: Crossing) {
  require sorted.is_reconciled(),
    sorted.checkpoint == crossing.checkpoint,
    sorted.items == crossing.items
  require is_permutation(sorted.inputs, crossing.inputs),
    is_permutation(sorted.outputs, crossing.outputs)
  require is_permutation(sorted.transfers, crossing.transfers)
  claim crossing.is_reconciled()

  prove every id: Text {
    is_claimed(sorted.transfers, id) == is_claimed(crossing.transfers, id)
  }
}

internal proof fn rules_follow(crossing: Crossing) {
  require crossing.is_reconciled()
  claim crossing.keeps_the_rules()

  prove every listing: Listing {
    if crossing.is_shown_by(listing) { crossing.spares_what_is_carried() }
  } by {
    carried_are_spared(crossing, listing)
  }

  prove every listing: Listing {
    if crossing.is_shown_by(listing) and crossing.is_honest() { crossing.is_clean() }
  } by {
    honest_is_clean(crossing, listing)
  }

  prove every listing: Listing {
    if crossing.is_shown_by(listing) { crossing.permits_only_claims() }
  } by {
    only_claims_are_permitted(crossing, listing)
  }

  prove every listing: Listing {
    if crossing.is_shown_by(listing) { crossing.shows_each_difference() }
  } by {
    changes_are_shown(crossing, listing)
  }

  prove every listing: Listing {
    if crossing.is_shown_by(listing) { crossing.balances_each_id() }
  } by {
    ids_balance(crossing, listing)
  }

  prove every listing: Listing {
    if crossing.is_shown_by(listing) { crossing.flags_each_copy() }
  } by {
    copies_are_flagged(crossing, listing)
  }

  prove every listing: Listing {
    if crossing.is_shown_by(listing) { crossing.flags_each_shortfall() }
  } by {
    shortfalls_are_flagged(crossing, listing)
  }

  wrong_moves_are_flagged(crossing)
}

// Each record with this id, and each mention of it in a claim, has one role.
proof fn roles_add_up(crossing: Crossing, links: [Link], id: Text) {
  require is_matching(links, crossing.inputs, crossing.outputs, crossing.transfers)
  claim count_id(crossing.inputs, id)
    == tally(links, :used, id) + tally(links, :kept, id) + tally(links, :lost, id)
  claim count_id(crossing.outputs, id)
    == tally(links, :made, id) + tally(links, :kept, id) + tally(links, :extra, id)
  claim times_used(crossing.transfers, id) == tally(links, :used, id) + tally(links, :unread, id)
  claim times_made(crossing.transfers, id) >= tally(links, :made, id) + tally(links, :unwritten, id)
  claim wastes_nothing(links, id)

  inputs_by_role(links, id)
  outputs_by_role(links, id)
  sources_by_role(links, id)
  results_by_role(links, id)
}

proof fn inputs_by_role(links: [Link], id: Text) {
  claim count_id(sources_of(links), id)
    == tally(links, :used, id) + tally(links, :kept, id) + tally(links, :lost, id)
}

proof fn outputs_by_role(links: [Link], id: Text) {
  require every link in links { link.is_well_formed() }
  claim count_id(results_of(links), id)
    == tally(links, :made, id) + tally(links, :kept, id) + tally(links, :extra, id)
}

proof fn sources_by_role(links: [Link], id: Text) {
  require every link in links { link.is_well_formed() }
  claim times_used(transfers_of(links), id) == tally(links, :used, id) + tally(links, :unread, id)
}

proof fn results_by_role(links: [Link], id: Text) {
  require every link in links { link.is_well_formed() }
  claim times_made(transfers_of(links), id)
    >= tally(links, :made, id) + tally(links, :unwritten, id)
}

// What's in a link was reported, and what's said of it is listed.
proof fn entry_is_real(crossing: Crossing, listing: Listing, entry: Entry) {
  require crossing.is_shown_by(listing), listing.entries.has(entry)
  claim links_of(listing.entries).has(entry.link) and entry.link.is_well_formed()
  claim crossing.checkpoint.tells(entry.link, entry.items)
  claim every record in entry.link.sources() { crossing.inputs.has(record) }
  claim every record in entry.link.results() { crossing.outputs.has(record) }
  claim if entry.link is :claimed(claimed) { crossing.transfers.has(claimed.transfer) }
  claim every item in entry.items { crossing.items.has(item) }

  spec links = links_of(listing.entries)
  prove every record in entry.link.sources() { sources_of(links).has(record) }
  prove every record in entry.link.results() { results_of(links).has(record) }
  prove every transfer in entry.link.transfers() { transfers_of(links).has(transfer) }
  prove every item in entry.items { items_of(listing.entries).has(item) }
}

proof fn part_of_tally(links: [Link], link: Link, role: Role, id: Text) {
  require links.has(link)
  claim link.times(role, id) <= tally(links, role, id)
}

proof fn unclaimed_id(transfers: [Transfer], id: Text) {
  claim is_claimed(transfers, id) == (times_used(transfers, id) + times_made(transfers, id) > 0)
  claim times_used(transfers, id) >= 0 and times_made(transfers, id) >= 0
}

proof fn entry_of_claim(crossing: Crossing, listing: Listing, transfer: Transfer) {
  require crossing.is_shown_by(listing), crossing.transfers.has(transfer)
  claim any entry in listing.entries {
    entry.link is :claimed(claimed) and claimed.transfer == transfer
  }
}

proof fn entry_with_role(entries: [Entry], role: Role, id: Text) {
  require tally(links_of(entries), role, id) > 0
  claim any entry in entries { entry.link.times(role, id) > 0 }
}
