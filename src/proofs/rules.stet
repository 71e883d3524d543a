// Why the rules follow from a crossing's being reconciled.

part of rules

// The order of the records and claims doesn't matter.
internal proof fn reordered(sorted: Crossing, crossing: Crossing) {
  require sorted.is_reconciled(),
    sorted.checkpoint == crossing.checkpoint,
    sorted.items == crossing.items
  require is_permutation(sorted.inputs, crossing.inputs),
    is_permutation(sorted.outputs, crossing.outputs)
  require is_permutation(sorted.transfers, crossing.transfers)
  claim crossing.is_reconciled()

  prove every id: Text {
    is_claimed(sorted.transfers, id) == is_claimed(crossing.transfers, id)
  }

  prove every account: Account {
    if sorted.is_shown_by(account) { crossing.is_shown_by(account) }
  }
}

internal proof fn rules_follow(crossing: Crossing) {
  require crossing.is_reconciled()
  claim crossing.keeps_the_rules()

  prove every account: Account {
    if crossing.is_shown_by(account) { crossing.spares_what_is_carried() }
  } by {
    carried_are_spared(crossing, account)
  }

  prove every account: Account {
    if crossing.is_shown_by(account) and crossing.is_honest() { crossing.is_clean() }
  } by {
    honest_is_clean(crossing, account)
  }

  prove every account: Account {
    if crossing.is_shown_by(account) { crossing.permits_only_claims() }
  } by {
    only_claims_are_permitted(crossing, account)
  }

  prove every account: Account {
    if crossing.is_shown_by(account) { crossing.shows_each_change() }
  } by {
    changes_are_shown(crossing, account)
  }

  prove every account: Account {
    if crossing.is_shown_by(account) { crossing.balances_each_id() }
  } by {
    ids_balance(crossing, account)
  }

  prove every account: Account {
    if crossing.is_shown_by(account) { crossing.flags_each_copy() }
  } by {
    copies_are_flagged(crossing, account)
  }
}

// Each record with this id, and each mention of it in a claim, has one role.
proof fn roles_add_up(crossing: Crossing, links: [Link], id: Text) {
  require is_matching(links, crossing.inputs, crossing.outputs, crossing.transfers)
  claim count_id(crossing.inputs, id)
    == tally(links, :used, id) + tally(links, :kept, id) + tally(links, :lost, id)
  claim count_id(crossing.outputs, id)
    == tally(links, :made, id) + tally(links, :kept, id) + tally(links, :extra, id)
  claim times_used(crossing.transfers, id) == tally(links, :used, id) + tally(links, :unread, id)
  claim times_made(crossing.transfers, id) >= tally(links, :made, id) + tally(links, :unwritten, id)
  claim wastes_nothing(links, id)

  inputs_by_role(links, id)
  outputs_by_role(links, id)
  sources_by_role(links, id)
  results_by_role(links, id)
}

proof fn inputs_by_role(links: [Link], id: Text) {
  claim count_id(sources_of(links), id)
    == tally(links, :used, id) + tally(links, :kept, id) + tally(links, :lost, id)
}

proof fn outputs_by_role(links: [Link], id: Text) {
  require every link in links { link.is_well_formed() }
  claim count_id(results_of(links), id)
    == tally(links, :made, id) + tally(links, :kept, id) + tally(links, :extra, id)
}

proof fn sources_by_role(links: [Link], id: Text) {
  require every link in links { link.is_well_formed() }
  claim times_used(transfers_of(links), id) == tally(links, :used, id) + tally(links, :unread, id)
}

proof fn results_by_role(links: [Link], id: Text) {
  require every link in links { link.is_well_formed() }
  claim times_made(transfers_of(links), id)
    >= tally(links, :made, id) + tally(links, :unwritten, id)
}

// A sum over the items can be taken a link at a time.
proof fn sum_by_entries(entries: [Entry], of_item: fn(Item) -> Int, of_link: fn(Link) -> Int) {
  require every entry in entries { entry.items.sum(of_item) == of_link(entry.link) }
  claim items_of(entries).sum(of_item) == links_of(entries).sum(of_link)
}

proof fn count_by_entries(entries: [Entry], of_item: fn(Item) -> Bool, of_link: fn(Link) -> Bool) {
  require every entry in entries {
    not of_link(entry.link) or any item in entry.items { of_item(item) }
  }

  claim items_of(entries).count(of_item) >= links_of(entries).count(of_link)

  if entries.last() is some(last) {
    spec rest = entries[..entries.size - 1]
    count_by_entries(rest, of_item, of_link)
    prove entries == rest + [last]
    prove items_of(entries) == items_of(rest) + last.items
    prove links_of(entries) == links_of(rest) + [last.link]
  }
}

proof fn ids_balance(crossing: Crossing, account: Account) {
  require crossing.is_shown_by(account)
  claim crossing.balances_each_id()

  spec links = links_of(account.entries)
  prove every id: Text {
    crossing.items.sum(item => if item.is_move() { item.sources.count_of(id) } else { 0 })
        == count_id(crossing.inputs, id) - tally(links, :kept, id)
      and crossing.items.sum(item => if item.is_move() { item.results.count_of(id) } else { 0 })
        == count_id(crossing.outputs, id) - tally(links, :kept, id)
  } by {
    roles_add_up(crossing, links, id)
    prove every entry in account.entries {
      entry.items.sum(item => if item.is_move() { item.sources.count_of(id) } else { 0 })
          == entry.link.times(:used, id) + entry.link.times(:lost, id)
        and entry.items.sum(item => if item.is_move() { item.results.count_of(id) } else { 0 })
          == entry.link.times(:made, id) + entry.link.times(:extra, id)
    } by {
      one_move(crossing.checkpoint, entry, id)
    }

    sum_by_entries(
      account.entries,
      item => if item.is_move() { item.sources.count_of(id) } else { 0 },
      link => link.times(:used, id) + link.times(:lost, id),
    )
    sum_by_entries(
      account.entries,
      item => if item.is_move() { item.results.count_of(id) } else { 0 },
      link => link.times(:made, id) + link.times(:extra, id),
    )
    prove every item in account.shared_ids { not item.is_move() }
  }
}

proof fn one_move(checkpoint: Checkpoint, entry: Entry, id: Text) {
  require checkpoint.tells(entry.link, entry.items)
  claim entry.items.sum(item => if item.is_move() { item.sources.count_of(id) } else { 0 })
    == entry.link.times(:used, id) + entry.link.times(:lost, id)
  claim entry.items.sum(item => if item.is_move() { item.results.count_of(id) } else { 0 })
    == entry.link.times(:made, id) + entry.link.times(:extra, id)

  ids_count(entry.link.sources(), id)
  ids_count(entry.link.results(), id)
  sum_of_moves(entry.items, item => item.sources.count_of(id), count_id(entry.link.sources(), id))
  sum_of_moves(entry.items, item => item.results.count_of(id), count_id(entry.link.results(), id))
}

proof fn ids_count(records: [Record], id: Text) {
  claim ids_of(records).count_of(id) == count_id(records, id)
}

proof fn sum_of_moves(items: [Item], weight: fn(Item) -> Int, each: Int) {
  require every item in items { weight(item) == each }
  claim items.sum(item => if item.is_move() { weight(item) } else { 0 })
    == each * items.count(item => item.is_move())
}

proof fn copies_are_flagged(crossing: Crossing, account: Account) {
  require crossing.is_shown_by(account)
  claim crossing.flags_each_copy()

  spec links = links_of(account.entries)
  prove every record: Record {
    if not is_claimed(crossing.transfers, record.id) {
      surplus = crossing.inputs.count_of(record) - crossing.outputs.count_of(record)
      crossing.items.count(item => item.is_flag() and item.sources == [record.id]) >= surplus
        and crossing.items.count(item => item.is_flag() and item.results == [record.id]) >= -surplus
    }
  } by {
    matching_shows_each(links, crossing.inputs, crossing.outputs, crossing.transfers, record)
    prove every entry in account.entries {
      (not entry.link.misses(record)
          or any item in entry.items { item.is_flag() and item.sources == [record.id] })
        and (not entry.link.adds(record)
          or any item in entry.items { item.is_flag() and item.results == [record.id] })
    } by {
      link_is_flagged(crossing.checkpoint, entry, record)
    }

    count_by_entries(
      account.entries,
      item => item.is_flag() and item.sources == [record.id],
      link => link.misses(record),
    )
    count_by_entries(
      account.entries,
      item => item.is_flag() and item.results == [record.id],
      link => link.adds(record),
    )
  }
}

proof fn link_is_flagged(checkpoint: Checkpoint, entry: Entry, record: Record) {
  require checkpoint.tells(entry.link, entry.items)
  claim not entry.link.misses(record)
    or any item in entry.items { item.is_flag() and item.sources == [record.id] }
  claim not entry.link.adds(record)
    or any item in entry.items { item.is_flag() and item.results == [record.id] }

  if entry.link.misses(record) or entry.link.adds(record) {
    prove entry.items.size > 0
    prove checkpoint.is_true_of(entry.items[0], entry.link)
  }
}

// What's in a link was reported, and what's said of it is listed.
proof fn entry_is_real(crossing: Crossing, account: Account, entry: Entry) {
  require crossing.is_shown_by(account), account.entries.has(entry)
  claim links_of(account.entries).has(entry.link) and entry.link.is_well_formed()
  claim crossing.checkpoint.tells(entry.link, entry.items)
  claim every record in entry.link.sources() { crossing.inputs.has(record) }
  claim every record in entry.link.results() { crossing.outputs.has(record) }
  claim if entry.link is :claimed(claimed) { crossing.transfers.has(claimed.transfer) }
  claim every item in entry.items { crossing.items.has(item) }

  spec links = links_of(account.entries)
  prove links.has(entry.link)
  prove every record in entry.link.sources() { sources_of(links).has(record) }
  prove every record in entry.link.results() { results_of(links).has(record) }
  prove every transfer in entry.link.transfers() { transfers_of(links).has(transfer) }
  prove every item in entry.items { items_of(account.entries).has(item) }
}

proof fn part_of_tally(links: [Link], link: Link, role: Role, id: Text) {
  require links.has(link)
  claim link.times(role, id) <= tally(links, role, id)
}

// A record that has an id to itself is the one that the id names.
proof fn named_alone(records: [Record], some_of: [Record], figure: Figure) {
  require every record in some_of { records.has(record) and count_id(records, record.id) == 1 }
  claim total_named(records, ids_of(some_of), figure) == total(some_of, figure)

  prove every record in some_of {
    total(with_id(records, record.id), figure) == record.figure(figure)
  } by {
    prove with_id(records, record.id) == [record]
  }
}

proof fn rise_of_link(crossing: Crossing, account: Account, entry: Entry, figure: Figure) {
  require crossing.is_shown_by(account), account.entries.has(entry)
  require every id in ids_of(entry.link.sources()) { count_id(crossing.inputs, id) == 1 }
  require every id in ids_of(entry.link.results()) { count_id(crossing.outputs, id) == 1 }
  claim entry.link.net(figure)
    == crossing.rise(ids_of(entry.link.sources()), ids_of(entry.link.results()), figure)

  entry_is_real(crossing, account, entry)
  named_alone(crossing.inputs, entry.link.sources(), figure)
  named_alone(crossing.outputs, entry.link.results(), figure)
}

proof fn link_shows_changes(crossing: Crossing, account: Account, entry: Entry) {
  require crossing.is_shown_by(account), account.entries.has(entry), entry.link.must_conserve()
  require every id in ids_of(entry.link.sources()) { count_id(crossing.inputs, id) == 1 }
  require every id in ids_of(entry.link.results()) { count_id(crossing.outputs, id) == 1 }
  claim crossing.shows_changes(ids_of(entry.link.sources()), ids_of(entry.link.results()))

  entry_is_real(crossing, account, entry)
  spec sources = ids_of(entry.link.sources())
  spec results = ids_of(entry.link.results())
  prove every at in 0..crossing.checkpoint.measures.size {
    entry.link.net(:amount(at)) == crossing.rise(sources, results, :amount(at))
  } by {
    rise_of_link(crossing, account, entry, :amount(at))
  }

  prove every item in entry.items { item.sources == sources and item.results == results }
  prove crossing.checkpoint.shows_changes(entry.link, entry.items)
}

// A claim finds all of its records, if there are enough for every claim that names them.
proof fn claim_finds_all(crossing: Crossing, links: [Link], claimed: Claimed) {
  require is_matching(links, crossing.inputs, crossing.outputs, crossing.transfers)
  require links.has(:claimed(claimed)), crossing.names_one_each(claimed.transfer)
  claim claimed.unread.is_empty() and claimed.unwritten.is_empty()
  claim ids_of(claimed.sources) == claimed.transfer.sources
    and ids_of(claimed.results) == claimed.transfer.results

  prove claimed.is_well_formed()

  if claimed.unread.first() is some(id) {
    prove claimed.unread.count_of(id) > 0
    prove claimed.transfer.sources.has(id)
    roles_add_up(crossing, links, id)
    part_of_tally(links, :claimed(claimed), :unread, id)
  }

  prove claimed.unread.is_empty()
  if claimed.unwritten.first() is some(id) {
    prove claimed.unwritten.count_of(id) > 0
    prove claimed.transfer.results.has(id)
    roles_add_up(crossing, links, id)
    part_of_tally(links, :claimed(claimed), :unwritten, id)
  }
}

proof fn unclaimed_id(transfers: [Transfer], id: Text) {
  claim is_claimed(transfers, id) == (times_used(transfers, id) + times_made(transfers, id) > 0)
  claim times_used(transfers, id) >= 0 and times_made(transfers, id) >= 0
}

proof fn entry_of_claim(crossing: Crossing, account: Account, transfer: Transfer) {
  require crossing.is_shown_by(account), crossing.transfers.has(transfer)
  claim any entry in account.entries {
    entry.link is :claimed(claimed) and claimed.transfer == transfer
  }

  prove transfers_of(links_of(account.entries)).has(transfer)
  prove any link in links_of(account.entries) { link.transfers().has(transfer) }
}

proof fn entry_with_role(entries: [Entry], role: Role, id: Text) {
  require tally(links_of(entries), role, id) > 0
  claim any entry in entries { entry.link.times(role, id) > 0 }
}

proof fn changes_are_shown(crossing: Crossing, account: Account) {
  require crossing.is_shown_by(account)
  claim crossing.shows_each_change()

  spec links = links_of(account.entries)
  prove every transfer in crossing.transfers {
    if transfer.action.conserves() and crossing.names_one_each(transfer) {
      crossing.shows_changes(transfer.sources, transfer.results)
    }
  } by {
    entry_of_claim(crossing, account, transfer)
    if account.entries.first_where(
      entry => entry.link is :claimed(claimed) and claimed.transfer == transfer
    ) is some(entry) and entry.link is :claimed(claimed) {
      prove links.has(entry.link)
      claim_finds_all(crossing, links, claimed)
      link_shows_changes(crossing, account, entry)
    }
  }

  prove every id: Text {
    if not is_claimed(crossing.transfers, id)
        and count_id(crossing.inputs, id) == 1
        and count_id(crossing.outputs, id) == 1 {
      crossing.shows_changes([id], [id])
    }
  } by {
    roles_add_up(crossing, links, id)
    unclaimed_id(crossing.transfers, id)
    entry_with_role(account.entries, :kept, id)
    if account.entries.first_where(entry => entry.link.times(:kept, id) > 0) is some(entry) {
      entry_is_real(crossing, account, entry)
      prove ids_of(entry.link.sources()) == [id] and ids_of(entry.link.results()) == [id]
      link_shows_changes(crossing, account, entry)
    }
  }
}

proof fn only_claims_are_permitted(crossing: Crossing, account: Account) {
  require crossing.is_shown_by(account)
  claim crossing.permits_only_claims()

  prove every entry in account.entries {
    every item in entry.items { crossing.is_backed(item) }
  } by {
    item_is_backed(crossing, account, entry, item)
  }

  prove every item in items_of(account.entries) { crossing.is_backed(item) }
  prove every item in account.shared_ids { item.cause == :shared_id }
  prove every action: Action {
    if action is not :change(_) {
      crossing.items.count(item => item.cause == :permitted(action))
        <= crossing.transfers.count(transfer => transfer.action == action)
    }
  } by {
    prove every entry in account.entries {
      entry.items.count(item => item.cause == :permitted(action))
        <= entry.link.transfers().count(transfer => transfer.action == action)
    } by {
      permitted_once(crossing.checkpoint, entry, action)
    }

    permitted_by_entries(account.entries, action)
    count_join(
      items_of(account.entries),
      account.shared_ids,
      item => item.cause == :permitted(action),
    )
    prove transfers_of(links_of(account.entries)).count(transfer => transfer.action == action)
        == crossing.transfers.count(transfer => transfer.action == action) by {
      permutation_sum(
        transfers_of(links_of(account.entries)),
        crossing.transfers,
        transfer => Int(transfer.action == action),
      )
    }

    prove account.shared_ids.count(item => item.cause == :permitted(action)) == 0
  }
}

proof fn permitted_once(checkpoint: Checkpoint, entry: Entry, action: Action) {
  require checkpoint.tells(entry.link, entry.items), action is not :change(_)
  claim entry.items.count(item => item.cause == :permitted(action))
    <= entry.link.transfers().count(transfer => transfer.action == action)

  prove entry.items.count(item => item.cause == :permitted(action))
    <= entry.items.count(item => item.is_move())

  if entry.items.first_where(item => item.cause == :permitted(action)) is some(item) {
    prove checkpoint.is_true_of(item, entry.link)
    prove entry.link is :claimed(claimed) and claimed.transfer.action == action
  }
}

proof fn permitted_by_entries(entries: [Entry], action: Action) {
  require every entry in entries {
    entry.items.count(item => item.cause == :permitted(action))
      <= entry.link.transfers().count(transfer => transfer.action == action)
  }

  claim items_of(entries).count(item => item.cause == :permitted(action))
    <= transfers_of(links_of(entries)).count(transfer => transfer.action == action)

  if entries.last() is some(last) {
    spec rest = entries[..entries.size - 1]
    permitted_by_entries(rest, action)
    prove entries == rest + [last]
    prove items_of(entries) == items_of(rest) + last.items
    prove links_of(entries) == links_of(rest) + [last.link]
    prove transfers_of(links_of(entries)) == transfers_of(links_of(rest)) + last.link.transfers()
  }
}

proof fn item_is_backed(crossing: Crossing, account: Account, entry: Entry, item: Item) {
  require crossing.is_shown_by(account), account.entries.has(entry), entry.items.has(item)
  claim crossing.is_backed(item)

  entry_is_real(crossing, account, entry)
  prove crossing.checkpoint.is_true_of(item, entry.link)
  if item.cause is :permitted(action) {
    if action is :change(_) {
      prove item.change.figure(:count) == 0
    } else if entry.link is :claimed(claimed) {
      prove item.is_move()
      prove entry.link.is_move()
      ruling_follows(crossing, claimed, entry.items, item)
      ruling_has_true_amounts(crossing, claimed, item)
    }
  }
}

proof fn ruling_follows(crossing: Crossing, claimed: Claimed, own: [Item], item: Item) {
  require crossing.checkpoint.tells(:claimed(claimed), own),
    every other in own { crossing.items.has(other) }
  require crossing.checkpoint.is_ruling(item, claimed),
    claimed.is_well_formed(),
    Link.claimed(claimed).is_move()
  require item.sources == ids_of(claimed.sources), item.results == ids_of(claimed.results)
  claim crossing.follows(item, claimed.transfer)

  prove every record in claimed.sources {
    count_id(claimed.sources, record.id) > 0 and claimed.transfer.sources.has(record.id)
  }

  prove every record in claimed.results {
    count_id(claimed.results, record.id) > 0 and claimed.transfer.results.has(record.id)
  }

  prove every other in own {
    other.sources == item.sources and other.results == item.results
  }
}

proof fn ruling_has_true_amounts(crossing: Crossing, claimed: Claimed, item: Item) {
  require crossing.checkpoint.is_ruling(item, claimed),
    claimed.is_well_formed(),
    Link.claimed(claimed).is_move()
  require item.sources == ids_of(claimed.sources), item.results == ids_of(claimed.results)
  require every record in claimed.sources { crossing.inputs.has(record) }
  require every record in claimed.results { crossing.outputs.has(record) }
  claim crossing.has_true_amounts(item, claimed.transfer.action)

  if claimed.transfer.action is :reject(_) {
    prove claimed.sources.size == 1 and claimed.results.is_empty() and claimed.unwritten.is_empty()
    prove moves(item, claimed.sources[0], -1)
  } else if claimed.transfer.action is :create(_) and not item.results.is_empty() {
    prove claimed.results.size == 1 and claimed.sources.is_empty() and claimed.unwritten.is_empty()
    prove moves(item, claimed.results[0], 1)
  }
}
