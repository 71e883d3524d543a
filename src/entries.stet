// What a checkpoint's items have to say about its links. This is only here for claims.

part of items

// A link, and the items that are about it alone.
internal spec data Entry { link: Link, items: List<Item> }

// All of a checkpoint's items, divided among its links. Those on shared ids belong to no one link.
internal spec data Listing { entries: List<Entry>, shared_ids: List<Item> }

internal spec fn links_of(entries: [Entry]) -> [Link] { entries.map(entry => entry.link) }
internal spec fn items_of(entries: [Entry]) -> [Item] { entries.flat_map(entry => entry.items) }

internal spec fn Checkpoint.lists(self, listing: Listing, items: [Item]) -> Bool {
  items == items_of(listing.entries) + listing.shared_ids
    and (every entry in listing.entries { @tells(entry.link, entry.items) })
    and @tells_shared(links_of(listing.entries), listing.shared_ids)
}

// An id that claims give to several outputs is listed, unless some inputs already shared an id.
// It's never listed if each record that has it came in with it.
internal spec fn Checkpoint.tells_shared(self, links: [Link], items: [Item]) -> Bool {
  (every item in items {
    @is_shared_id(item)
      and is_made_twice(links, item.results[0])
      and is_handed_out(links, item.results[0])
  })
    and every id: Text {
      not is_made_twice(links, id)
        or shares_a_source(links)
        or any item in items { item.results == [id] }
    }
}

// There's an item for each id that several of the records have, and for nothing else.
internal spec fn Checkpoint.tells_opening(self, records: [Record], items: [Item]) -> Bool {
  (every item in items {
    @is_shared_id(item) and count_id(records, item.results[0]) > 1
  })
    and every id: Text {
      count_id(records, id) <= 1 or any item in items { item.results == [id] }
    }
}

// Each link balances by itself, so nothing in one can offset an error in another.
internal spec fn Checkpoint.tells(self, link: Link, items: [Item]) -> Bool {
  (every item in items { @is_true_of(item, link) })
    and (every figure: Figure { adjustment(items, figure) == link.net(figure) })
    and items.count(item => item.is_flow()) == Int(link.is_flow())
    and (not link.must_conserve() or @shows_changes(link, items))
    and match link {
      :claimed(claimed) => (claimed.unread.is_empty()
          or any item in items { item.cause is :unread(_) })
        and (claimed.unwritten.is_empty() or any item in items { item.cause is :unwritten(_) })
      :kept(before, after) => before == after or not items.is_empty()
      :lost(_) | :unexpected(_) | :duplicated(_) => true
    }
}

internal spec fn Checkpoint.shows_changes(self, link: Link, items: [Item]) -> Bool {
  every at in 0..@measures.size {
    link.net(:amount(at)) == 0 or any item in items { @is_change(item, at, link.net(:amount(at))) }
  }
}

internal spec fn Checkpoint.is_true_of(self, item: Item, link: Link) -> Bool {
  @has_found(item)
    and item.sources == ids_of(link.sources())
    and item.results == ids_of(link.results())
    and match item.cause {
      :permitted(:change(_)) | :forbidden(:change(_)) => link.must_conserve()
        and any at in 0..@measures.size {
          link.net(:amount(at)) != 0 and @is_change(item, at, link.net(:amount(at)))
        }
      :permitted(_) | :forbidden(_) => link is :claimed(claimed) and @is_ruling(item, claimed)
      :lost => link is :lost(_)
      :unexpected => link is :unexpected(_)
      :duplicated => link is :duplicated(_)
      :unread(ids) => link is :claimed(claimed) and ids == claimed.unread and not ids.is_empty()
      :unwritten(ids) =>
        link is :claimed(claimed) and ids == claimed.unwritten and not ids.is_empty()
      :shared_id => false
    }
}

// The item shows that one measure rose by this much, and says whether that's permitted.
internal spec fn Checkpoint.is_change(self, item: Item, at: Int, rise: Int) -> Bool {
  @measures.get(at) is some(measure)
    and item.rules_on(:change(measure), @allows(:change(measure)))
    and every figure: Figure {
      item.change.figure(figure) == if figure is :amount(each) and each == at { rise } else { 0 }
    }
}

// The item shows what a claim said that it did, and says whether that's permitted.
internal spec fn Checkpoint.is_ruling(self, item: Item, claimed: Claimed) -> Bool {
  action = claimed.transfer.action
  item.rules_on(action, @allows(action) and claimed.transfer.has_both_sides())
    and item.change.records == claimed.results.size + claimed.unwritten.size - claimed.sources.size
    and every at: Size {
      item.change.figure(:amount(at))
        == if not action.conserves() and claimed.unwritten.is_empty() {
          Link.claimed(claimed).net(:amount(at))
        } else {
          0
        }
    }
}

internal spec fn Checkpoint.is_shared_id(self, item: Item) -> Bool {
  @has_found(item)
    and item.cause == :shared_id
    and item.sources.is_empty()
    and item.results.size == 1
    and every figure: Figure { item.change.figure(figure) == 0 }
}

internal spec fn Checkpoint.has_found(self, item: Item) -> Bool {
  item.stage == @stage.name and item.place == @place
}

internal spec fn Checkpoint.own(self, items: [Item]) -> [Item] {
  items.filter(item => @has_found(item))
}

internal spec fn Checkpoint.allows(self, action: Action) -> Bool {
  @place == :within and @stage.may.has(action)
}

internal spec fn Item.rules_on(self, action: Action, is_permitted: Bool) -> Bool {
  if is_permitted { @cause == :permitted(action) } else { @cause == :forbidden(action) }
}

// Whether the item stands for records that came or went. Others add remarks on the same records.
internal spec fn Item.is_flow(self) -> Bool {
  match @cause {
    :permitted(action) | :forbidden(action) => action is not :change(_)
    :lost | :unexpected | :duplicated => true
    :shared_id | :unread(_) | :unwritten(_) => false
  }
}
