// Why a checkpoint's items are justified, and add up to its difference.

part of items

proof fn listed_items_balance(checkpoint: Checkpoint, listing: Listing, items: [Item]) {
  require checkpoint.lists(listing, items)
  claim every item in items {
    checkpoint.has_found(item) and item.is_justified(checkpoint.stage, checkpoint.measures)
  }

  claim every figure: Figure {
    adjustment(items, figure) == net(links_of(listing.entries), figure)
  }

  prove every entry in listing.entries {
    every item in entry.items {
      checkpoint.has_found(item) and item.is_justified(checkpoint.stage, checkpoint.measures)
    }
  }

  prove every figure: Figure {
    adjustment(items, figure) == net(links_of(listing.entries), figure)
  } by {
    entries_balance(listing.entries, figure)
  }
}

proof fn entries_balance(entries: [Entry], figure: Figure) {
  require every entry in entries { adjustment(entry.items, figure) == entry.link.net(figure) }
  claim adjustment(items_of(entries), figure) == net(links_of(entries), figure)
}
