// What a checkpoint's items have to say about its links. This is only here for claims.

part of checkpoint

// A link, and the items that are about it alone.
internal spec data Entry { link: Link, items: List<Item> }

// All of a checkpoint's items, divided among its links. Those on shared ids belong to no one link.
internal spec data Listing { entries: List<Entry>, shared_ids: List<Item> }

internal spec fn links_of(entries: [Entry]) -> [Link] { entries.map(entry => entry.link) }
internal spec fn items_of(entries: [Entry]) -> [Item] { entries.flat_map(entry => entry.items) }

internal spec fn Checkpoint.lists(self, listing: Listing, items: [Item]) -> Bool {
  items == items_of(listing.entries) + listing.shared_ids
    and (every entry in listing.entries { @tells(entry.link, entry.items) })
    and @tells_shared(links_of(listing.entries), listing.shared_ids)
}

// An id that claims give to several outputs is listed, unless some inputs already shared an id.
// It's never listed if each record that has it came in with it.
internal spec fn Checkpoint.tells_shared(self, links: [Link], items: [Item]) -> Bool {
  (every item in items {
    @is_shared_id(item)
      and is_made_twice(links, item.results[0])
      and is_handed_out(links, item.results[0])
  })
    and every id: Text {
      not is_made_twice(links, id)
        or shares_a_source(links)
        or any item in items { item.results == [id] }
    }
}

// There's an item for each id that several of the records have, and for nothing else.
internal spec fn Checkpoint.tells_opening(self, records: [Record], items: [Item]) -> Bool {
  (every item in items {
    @is_shared_id(item) and count_id(records, item.results[0]) > 1
  })
    and every id: Text {
      count_id(records, id) <= 1 or any item in items { item.results == [id] }
    }
}

// Each link balances by itself, so nothing in one can offset an error in another.
internal spec fn Checkpoint.tells(self, link: Link, items: [Item]) -> Bool {
  opaque

  @adds_up(link, items)
    and (not link.must_conserve() or @shows_differences(link.sources(), link.results(), items))
    and (if link is :claimed(claimed) { shows_shortfall(claimed, items) } else { true })
    and if link is :kept(before, after) { before == after or not items.is_empty() } else { true }
}

// Unless the claim wrote to another account, each of its inputs' is told of any missing outputs.
spec fn shows_shortfall(claimed: Claimed, items: [Item]) -> Bool {
  claimed.unwritten.is_empty()
    or (any record in claimed.results { held_in(claimed.sources, record.account).is_empty() })
    or every record in claimed.sources { tells_of_unwritten(items, record.account) }
}

internal spec fn tells_of_unwritten(items: [Item], account: Text) -> Bool {
  any item in items { item.cause is :unwritten(_) and item.belongs_to(account) }
}

// The items are true of the link, come to its difference, and say if any of its ids had no record.
internal spec fn Checkpoint.adds_up(self, link: Link, items: [Item]) -> Bool {
  (every item in items { @is_true_of(item, link) })
    and (every figure: Figure { adjustment(items, figure) == link.net(figure) })
    and items.count(item => item.is_flow()) == Int(link.is_flow())
    and if link is :claimed(claimed) {
      (claimed.unread.is_empty() or any item in items { item.cause is :unread(_) })
        and (claimed.unwritten.is_empty() or any item in items { item.cause is :unwritten(_) })
    } else {
      true
    }
}

// The items show each change of an amount and each move, as README.md's rules for moves find them.
internal spec fn Checkpoint.shows_differences(
  self,
  sources: [Record],
  results: [Record],
  items: [Item],
) -> Bool {
  if home_if_complete(sources, results) is some(account) {
    @shows_changes(sources, results, items)
      and (every record in sources {
        record.account == account or any item in items { @moves_input(item, record, account) }
      })
      and every record in results {
        record.account == account or any item in items { @moves_output(item, record, account) }
      }
  } else {
    (every account: Text {
      @shows_changes(held_in(sources, account), held_in(results, account), items)
    })
      and (not strays(sources, results)
        or any item in items { item.names(sources, results) and item.cause is :forbidden(_) })
  }
}

internal spec fn Checkpoint.shows_changes(
  self,
  sources: [Record],
  results: [Record],
  items: [Item],
) -> Bool {
  every at in 0..@measures.size {
    rise(sources, results, :amount(at)) == 0 or any item in items {
      item.names(sources, results) and @is_change(item, at, rise(sources, results, :amount(at)))
    }
  }
}

internal spec fn Checkpoint.is_true_of(self, item: Item, link: Link) -> Bool {
  (sources, results) = (link.sources(), link.results())
  @has_found(item) and match item.cause {
    :permitted(:move(_, _)) | :forbidden(:move(_, _)) => @is_move_of(item, link)
    :permitted(:change(_)) | :forbidden(:change(_)) => link.must_conserve()
      and if home_if_complete(sources, results) is none {
        any account: Text {
          @is_change_of(item, held_in(sources, account), held_in(results, account))
        }
      } else {
        @is_change_of(item, sources, results)
      }
    else => item.names(sources, results) and @has_cause_in(item, link)
  }
}

spec fn Checkpoint.has_cause_in(self, item: Item, link: Link) -> Bool {
  match item.cause {
    :permitted(_) | :forbidden(_) => link is :claimed(claimed) and @is_ruling(item, claimed)
    :lost => link is :lost(_)
    :unexpected => link is :unexpected(_)
    :duplicated => link is :duplicated(_)
    :unread(ids) => link is :claimed(claimed) and ids == claimed.unread and not ids.is_empty()
    :unwritten(ids) => link is :claimed(claimed) and ids == claimed.unwritten and not ids.is_empty()
    :shared_id => false
  }
}

internal spec fn Checkpoint.is_move_of(self, item: Item, link: Link) -> Bool {
  (sources, results) = (link.sources(), link.results())
  link.home() is some(account)
    and ((any record in sources { @moves_input(item, record, account) })
      or (item.sources == named_behind(sources, results)
        and any record in results { @moves_output(item, record, account) }))
}

// The inputs that the move of an output names.
spec fn named_behind(sources: [Record], results: [Record]) -> [Text] {
  if sources.size == 1 or results.size == 1 { ids_of(sources) } else { [] }
}

internal spec fn Checkpoint.moves_input(self, item: Item, record: Record, to: Text) -> Bool {
  item.sources == [record.id]
    and item.results.is_empty()
    and @is_move(item, record, record.account, to)
}

internal spec fn Checkpoint.moves_output(self, item: Item, record: Record, from: Text) -> Bool {
  item.results == [record.id] and @is_move(item, record, from, record.account)
}

// The item takes the record from one account and adds it to another, changes no overall total, and
// says whether that's permitted.
internal spec fn Checkpoint.is_move(
  self,
  item: Item,
  record: Record,
  from: Text,
  to: Text,
) -> Bool {
  from != to
    and item.rules_on(:move(from, to), @allows(:move(from, to)))
    and item.shares is [taken, added]
    and (taken.account, added.account) == (from, to)
    and every figure: Figure {
      item.change.figure(figure) == 0
        and taken.change.figure(figure) == -record.figure(figure)
        and added.change.figure(figure) == record.figure(figure)
    }
}

// The item names these records, and shows a measure that they don't conserve.
internal spec fn Checkpoint.is_change_of(
  self,
  item: Item,
  sources: [Record],
  results: [Record],
) -> Bool {
  item.names(sources, results) and any at in 0..@measures.size {
    rise(sources, results, :amount(at)) != 0
      and @is_change(item, at, rise(sources, results, :amount(at)))
  }
}

// The item shows that one measure rose by this much, and says whether that's permitted.
internal spec fn Checkpoint.is_change(self, item: Item, at: Int, amount: Int) -> Bool {
  @measures.get(at) is some(measure)
    and item.rules_on(:change(measure), @allows(:change(measure)))
    and every figure: Figure {
      item.change.figure(figure) == if figure is :amount(each) and each == at { amount } else { 0 }
    }
}

// The item shows what a claim said that it did, and says whether that's permitted.
internal spec fn Checkpoint.is_ruling(self, item: Item, claimed: Claimed) -> Bool {
  action = claimed.transfer.action
  item.rules_on(
    action,
    @allows(action)
      and claimed.transfer.has_both_sides()
      and not strays(claimed.sources, claimed.results),
  )
    and item.change.records == claimed.results.size + claimed.unwritten.size - claimed.sources.size
    and every at: Size {
      item.change.figure(:amount(at))
        == if not action.conserves() and claimed.unwritten.is_empty() {
          Link.claimed(claimed).net(:amount(at))
        } else {
          0
        }
    }
}

internal spec fn Checkpoint.is_shared_id(self, item: Item) -> Bool {
  @has_found(item)
    and item.cause == :shared_id
    and item.sources.is_empty()
    and item.results.size == 1
    and every figure: Figure { item.change.figure(figure) == 0 }
}

internal spec fn Checkpoint.has_found(self, item: Item) -> Bool {
  item.stage == @stage.name and item.place == @place
}

internal spec fn Checkpoint.own(self, items: [Item]) -> [Item] {
  items.filter(item => @has_found(item))
}

internal spec fn Checkpoint.allows(self, action: Action) -> Bool {
  @place == :within and @stage.may.has(action)
}
