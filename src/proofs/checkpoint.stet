// Why a checkpoint's items are justified, and add up to its difference.

part of checkpoint

proof fn listed_items_balance(checkpoint: Checkpoint, listing: Listing, items: [Item]) {
  require checkpoint.lists(listing, items)
  claim every item in items {
    checkpoint.has_found(item) and item.is_justified(checkpoint.stage, checkpoint.measures)
  }

  claim every figure: Figure {
    adjustment(items, figure) == net(links_of(listing.entries), figure)
  }

  prove every entry in listing.entries {
    every item in entry.items {
      checkpoint.has_found(item) and item.is_justified(checkpoint.stage, checkpoint.measures)
    }
  }

  prove every figure: Figure {
    adjustment(items, figure) == net(links_of(listing.entries), figure)
  } by {
    entries_balance(listing.entries, figure)
  }
}

proof fn entries_balance(entries: [Entry], figure: Figure) {
  require every entry in entries { adjustment(entry.items, figure) == entry.link.net(figure) }
  claim adjustment(items_of(entries), figure) == net(links_of(entries), figure)
}

// Moves change no total, so a link's other items still add up with them on either side.
proof fn moves_add_nothing(
  checkpoint: Checkpoint,
  link: Link,
  before: [Item],
  own: [Item],
  after: [Item],
) {
  require checkpoint.adds_up(link, own)
  require every item in before + after {
    checkpoint.has_found(item) and checkpoint.is_move_of(item, link)
  }

  claim checkpoint.adds_up(link, before + own + after)

  prove every item in before + after {
    checkpoint.is_true_of(item, link)
      and not item.is_flow()
      and every figure: Figure { item.change.figure(figure) == 0 }
  }

  prove every figure: Figure {
    adjustment(before, figure) == 0 and adjustment(after, figure) == 0
  }
}

internal proof fn still_shown(
  checkpoint: Checkpoint,
  sources: [Record],
  results: [Record],
  few: [Item],
  items: [Item],
) {
  require every item in few { items.has(item) }
  claim not checkpoint.shows_differences(sources, results, few)
    or checkpoint.shows_differences(sources, results, items)
}

proof fn bridges_join(
  items: [Item],
  before: [Record],
  after: [Record],
  more: [Item],
  more_before: [Record],
  more_after: [Record],
) {
  require bridges_accounts(items, before, after), bridges_accounts(more, more_before, more_after)
  claim bridges_accounts(items + more, before + more_before, after + more_after)
}

proof fn remarks_bridge_nothing(items: [Item]) {
  require every item in items { item.changes_no_account() }
  claim bridges_accounts(items, [], [])
}

proof fn stay_in_account(items: [Item], account: Text) {
  require are_all_in(items, account)
  claim every other: Text {
    every figure: Figure {
      adjustment_to(items, other, figure)
        == if other == account { adjustment(items, figure) } else { 0 }
    }
  }
}

proof fn counts_are_shared(shares: [Share], parts: [Part]) {
  require shares.size == parts.size
  require every at, share in shares {
    share.account == parts[at].account and every figure: Figure {
      share.change.figure(figure) == if figure is :count { parts[at].rise(figure) } else { 0 }
    }
  }

  claim are_recounts(shares, parts)

  if shares.size > 0 {
    counts_are_shared(shares[..shares.size - 1], parts[..parts.size - 1])
  }
}
