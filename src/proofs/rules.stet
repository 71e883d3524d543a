// Why the rules follow from a crossing's being reconciled.

part of rules

// The order of the records and claims doesn't matter.
internal proof fn reordered(sorted: Crossing, crossing: Crossing) {
  require sorted.is_reconciled(),
    sorted.checkpoint == crossing.checkpoint,
    sorted.items == crossing.items
  require is_permutation(sorted.inputs, crossing.inputs),
    is_permutation(sorted.outputs, crossing.outputs)
  require is_permutation(sorted.transfers, crossing.transfers)
  claim crossing.is_reconciled()

  prove every id: Text {
    is_claimed(sorted.transfers, id) == is_claimed(crossing.transfers, id)
  }

  prove every account: Account {
    if sorted.is_shown_by(account) { crossing.is_shown_by(account) }
  }
}

internal proof fn rules_follow(crossing: Crossing) {
  require crossing.is_reconciled()
  claim crossing.balances_each_id() and crossing.flags_each_copy()

  prove every account: Account {
    if crossing.is_shown_by(account) { crossing.balances_each_id() }
  } by {
    ids_balance(crossing, account)
  }

  prove every account: Account {
    if crossing.is_shown_by(account) { crossing.flags_each_copy() }
  } by {
    copies_are_flagged(crossing, account)
  }
}

// Each record with this id, and each mention of it in a claim, has one role.
proof fn roles_add_up(crossing: Crossing, links: [Link], id: Text) {
  require is_matching(links, crossing.inputs, crossing.outputs, crossing.transfers)
  claim count_id(crossing.inputs, id)
    == tally(links, :used, id) + tally(links, :kept, id) + tally(links, :lost, id)
  claim count_id(crossing.outputs, id)
    == tally(links, :made, id) + tally(links, :kept, id) + tally(links, :extra, id)
  claim times_used(crossing.transfers, id) == tally(links, :used, id) + tally(links, :unread, id)
  claim times_made(crossing.transfers, id) >= tally(links, :made, id) + tally(links, :unwritten, id)
  claim wastes_nothing(links, id)

  inputs_by_role(links, id)
  outputs_by_role(links, id)
  sources_by_role(links, id)
  results_by_role(links, id)
}

proof fn inputs_by_role(links: [Link], id: Text) {
  claim count_id(sources_of(links), id)
    == tally(links, :used, id) + tally(links, :kept, id) + tally(links, :lost, id)
}

proof fn outputs_by_role(links: [Link], id: Text) {
  require every link in links { link.is_well_formed() }
  claim count_id(results_of(links), id)
    == tally(links, :made, id) + tally(links, :kept, id) + tally(links, :extra, id)
}

proof fn sources_by_role(links: [Link], id: Text) {
  require every link in links { link.is_well_formed() }
  claim times_used(transfers_of(links), id) == tally(links, :used, id) + tally(links, :unread, id)
}

proof fn results_by_role(links: [Link], id: Text) {
  require every link in links { link.is_well_formed() }
  claim times_made(transfers_of(links), id)
    >= tally(links, :made, id) + tally(links, :unwritten, id)
}

// A sum over the items can be taken a link at a time.
proof fn sum_by_entries(entries: [Entry], of_item: fn(Item) -> Int, of_link: fn(Link) -> Int) {
  require every entry in entries { entry.items.sum(of_item) == of_link(entry.link) }
  claim items_of(entries).sum(of_item) == links_of(entries).sum(of_link)
}

proof fn count_by_entries(entries: [Entry], of_item: fn(Item) -> Bool, of_link: fn(Link) -> Bool) {
  require every entry in entries {
    not of_link(entry.link) or any item in entry.items { of_item(item) }
  }

  claim items_of(entries).count(of_item) >= links_of(entries).count(of_link)

  if entries.last() is some(last) {
    spec rest = entries[..entries.size - 1]
    count_by_entries(rest, of_item, of_link)
    prove entries == rest + [last]
    prove items_of(entries) == items_of(rest) + last.items
    prove links_of(entries) == links_of(rest) + [last.link]
  }
}

proof fn ids_balance(crossing: Crossing, account: Account) {
  require crossing.is_shown_by(account)
  claim crossing.balances_each_id()

  spec links = links_of(account.entries)
  prove every id: Text {
    crossing.items.sum(item => if item.is_move() { item.sources.count_of(id) } else { 0 })
        == count_id(crossing.inputs, id) - tally(links, :kept, id)
      and crossing.items.sum(item => if item.is_move() { item.results.count_of(id) } else { 0 })
        == count_id(crossing.outputs, id) - tally(links, :kept, id)
  } by {
    roles_add_up(crossing, links, id)
    prove every entry in account.entries {
      entry.items.sum(item => if item.is_move() { item.sources.count_of(id) } else { 0 })
          == entry.link.times(:used, id) + entry.link.times(:lost, id)
        and entry.items.sum(item => if item.is_move() { item.results.count_of(id) } else { 0 })
          == entry.link.times(:made, id) + entry.link.times(:extra, id)
    } by {
      one_move(crossing.checkpoint, entry, id)
    }

    sum_by_entries(
      account.entries,
      item => if item.is_move() { item.sources.count_of(id) } else { 0 },
      link => link.times(:used, id) + link.times(:lost, id),
    )
    sum_by_entries(
      account.entries,
      item => if item.is_move() { item.results.count_of(id) } else { 0 },
      link => link.times(:made, id) + link.times(:extra, id),
    )
    prove every item in account.shared_ids { not item.is_move() }
  }
}

proof fn one_move(checkpoint: Checkpoint, entry: Entry, id: Text) {
  require checkpoint.tells(entry.link, entry.items)
  claim entry.items.sum(item => if item.is_move() { item.sources.count_of(id) } else { 0 })
    == entry.link.times(:used, id) + entry.link.times(:lost, id)
  claim entry.items.sum(item => if item.is_move() { item.results.count_of(id) } else { 0 })
    == entry.link.times(:made, id) + entry.link.times(:extra, id)

  ids_count(entry.link.sources(), id)
  ids_count(entry.link.results(), id)
  sum_of_moves(entry.items, item => item.sources.count_of(id), count_id(entry.link.sources(), id))
  sum_of_moves(entry.items, item => item.results.count_of(id), count_id(entry.link.results(), id))
}

proof fn ids_count(records: [Record], id: Text) {
  claim ids_of(records).count_of(id) == count_id(records, id)
}

proof fn sum_of_moves(items: [Item], weight: fn(Item) -> Int, each: Int) {
  require every item in items { weight(item) == each }
  claim items.sum(item => if item.is_move() { weight(item) } else { 0 })
    == each * items.count(item => item.is_move())
}

proof fn copies_are_flagged(crossing: Crossing, account: Account) {
  require crossing.is_shown_by(account)
  claim crossing.flags_each_copy()

  spec links = links_of(account.entries)
  prove every record: Record {
    if not is_claimed(crossing.transfers, record.id) {
      surplus = crossing.inputs.count_of(record) - crossing.outputs.count_of(record)
      crossing.items.count(item => item.is_flag() and item.sources == [record.id]) >= surplus
        and crossing.items.count(item => item.is_flag() and item.results == [record.id]) >= -surplus
    }
  } by {
    matching_shows_each(links, crossing.inputs, crossing.outputs, crossing.transfers, record)
    prove every entry in account.entries {
      (not entry.link.misses(record)
          or any item in entry.items { item.is_flag() and item.sources == [record.id] })
        and (not entry.link.adds(record)
          or any item in entry.items { item.is_flag() and item.results == [record.id] })
    } by {
      link_is_flagged(crossing.checkpoint, entry, record)
    }

    count_by_entries(
      account.entries,
      item => item.is_flag() and item.sources == [record.id],
      link => link.misses(record),
    )
    count_by_entries(
      account.entries,
      item => item.is_flag() and item.results == [record.id],
      link => link.adds(record),
    )
  }
}

proof fn link_is_flagged(checkpoint: Checkpoint, entry: Entry, record: Record) {
  require checkpoint.tells(entry.link, entry.items)
  claim not entry.link.misses(record)
    or any item in entry.items { item.is_flag() and item.sources == [record.id] }
  claim not entry.link.adds(record)
    or any item in entry.items { item.is_flag() and item.results == [record.id] }

  if entry.link.misses(record) or entry.link.adds(record) {
    prove entry.items.size > 0
    prove checkpoint.is_true_of(entry.items[0], entry.link)
  }
}
