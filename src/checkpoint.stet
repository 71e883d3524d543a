// Compares two lists of records, within a stage or between two, and lists an item for each
// difference.

part judge, moves, by_account, entries, proofs/checkpoint

import ./accounts {
  Part, Share, accounts_with, are_totals_divided, divide, has_new_account, held_in,
  home_if_complete, home_of, is_division, strays, total_in,
}
import ./items {
  Cause, Item, Place, adjustment, adjustment_to, are_all_in, bridges_accounts, share_of,
  share_total,
}
import ./links { Claimed, Link, net, results_of, sources_of }
import ./plan { Action, Stage }
import ./shared_ids { is_handed_out, is_made_twice, newly_shared, shared_among, shares_a_source }
import ./totals { Figure, Record, Totals, count_id, ids_of, is_in_order, rise, total }

// A place where two lists of records are compared.
internal data Checkpoint { stage: Stage, place: Place, measures: List<Text> }

// Lists every difference between the two sides of these links. `outputs` are the records on the
// second side, in order.
internal fn Checkpoint.compare(self, links: [Link], outputs: [Record]) -> List<Item> {
  proved require every link in links { link.is_well_formed() }
  claim any listing: Listing {
    links_of(listing.entries) == links and @lists(listing, result)
  }

  claim every item in result { @has_found(item) and item.is_justified(@stage, @measures) }
  claim every figure: Figure { adjustment(result, figure) == net(links, figure) }
  claim bridges_accounts(result, sources_of(links), results_of(links))

  judge = Judge(self)
  var items = List<Item>()
  spec var entries = List<Entry>()
  for at, link in links {
    invariant links_of(entries) == links[..at] and items_of(entries) == items

    // Each link balances every account by itself, so the links so far do too.
    invariant bridges_accounts(items, sources_of(links[..at]), results_of(links[..at]))

    // Each link is judged alone, which is why errors in two of them can't cancel.
    invariant every entry in entries { @tells(entry.link, entry.items) }

    own = judge.items_for(link)
    spec entries = entries + [Entry { link, items: own }]
    proof bridges_join(
      items,
      sources_of(links[..at]),
      results_of(links[..at]),
      own,
      link.sources(),
      link.results(),
    )
    items.append(own)
  }

  shared_ids = newly_shared(links).map(id => @shared_id(id, outputs))
  prove @tells_shared(links, shared_ids)
  spec listing = Listing { entries, shared_ids }
  proof remarks_bridge_nothing(shared_ids)
  proof bridges_join(items, sources_of(links), results_of(links), shared_ids, [], [])
  items.append(shared_ids)
  proof listed_items_balance(self, listing, items)
  items
}

// The opening records have nothing to be compared with, but they still need ids of their own.
internal fn Checkpoint.check_opening(self, records: [Record]) -> List<Item> {
  proved require is_in_order(records)
  claim @tells_opening(records, result)
  claim every figure: Figure { adjustment(result, figure) == 0 }
  claim bridges_accounts(result, [], [])

  items = shared_among(records).map(id => @shared_id(id, records))
  proof remarks_bridge_nothing(items)
  items
}

// The positions of the measures that may change here.
internal fn Checkpoint.changeable(self) -> List<Size> {
  judge = Judge(self)
  List<Size>
    .filled_by(@measures.size, at => at)
    .filter(at => judge.ruling(:change(@measures[at])) is :permitted(_))
}

fn Checkpoint.shared_id(self, id: Str, records: [Record]) -> Item {
  claim @is_shared_id(result) and result.results[0] == id and result.changes_no_account()

  change = Totals.zero(@measures.size)
  shares = accounts_with(records, id).map(account => Share { account, change })
  Item { ..@item(:shared_id, [], [], change), results: [id] }.with_shares(shares)
}

// Returns an item for the whole difference, in the count and in every amount.
fn Checkpoint.whole_item(self, cause: Cause, sources: [Record], results: [Record]) -> Item {
  @item(cause, sources, results, @difference(sources, results))
}

// A change in the count alone.
fn Checkpoint.recount(self, records: Int) -> Totals {
  Totals { ..Totals.zero(@measures.size), records }
}

fn Checkpoint.difference(self, sources: [Record], results: [Record]) -> Totals {
  claim every record in sources + results { record.amounts.size == @measures.size }
  claim result.amounts.size == @measures.size and result.records == results.size - sources.size
  claim every figure: Figure { result.figure(figure) == rise(sources, results, figure) }

  Totals.of(results, @measures.size).minus(Totals.of(sources, @measures.size))
}

fn Checkpoint.item(
  self,
  cause: Cause,
  sources: [Record],
  results: [Record],
  take change: Totals,
) -> Item {
  Item {
    stage: @stage.name,
    place: @place,
    cause,
    sources: sources.map(record => record.id),
    results: results.map(record => record.id),
    change,
  }
}
