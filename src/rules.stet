// What a bridge promises about the reports that it was built from. This is only here for claims.

part proofs/rules, proofs/counts, proofs/changes, proofs/permitted, proofs/honest, proofs/clean

import ./accounts { held_in, home_if_complete, strays }
import ./checkpoint {
  Checkpoint, Entry, Listing, items_of, links_of, still_shown, tells_of_unwritten,
}
import ./items { Item, Place }
import ./links {
  Claimed, Link, Role, is_matching, matching_shows_each, results_of, sources_of, tally,
  transfers_of, wastes_nothing,
}
import ./plan { Action, Plan, Stage }
import ./report {
  Report, Transfer, claimed_by, is_claimed, read_by, times_made, times_used, written_by,
}
import ./totals { Figure, Record, count_id, ids_of, rise, with_id }

// The way through a stage, or from one stage to the next: the records on each side, the claims
// that were made there, and the items that the bridge lists there.
internal spec data Crossing {
  checkpoint: Checkpoint,
  inputs: List<Record>,
  outputs: List<Record>,
  transfers: List<Transfer>,
  items: List<Item>,
}

internal spec fn crossings(plan: Plan, reports: [Report], items: [Item]) -> [Crossing] {
  range_list(0, plan.stages.size).map(at => within(plan, reports, items, at))
    + range_list(1, plan.stages.size).map(at => arrival(plan, reports, items, at))
}

internal spec fn within(plan: Plan, reports: [Report], items: [Item], at: Int) -> Crossing {
  checkpoint = checkpoint_at(plan, at, :within)
  Crossing {
    checkpoint,
    inputs: read_by(reports, checkpoint.stage.name),
    outputs: written_by(reports, checkpoint.stage.name),
    transfers: claimed_by(reports, checkpoint.stage.name),
    items: checkpoint.own(items),
  }
}

internal spec fn arrival(plan: Plan, reports: [Report], items: [Item], at: Int) -> Crossing {
  checkpoint = checkpoint_at(plan, at, :arrival)
  Crossing {
    checkpoint,
    inputs: written_by(reports, checkpoint_at(plan, at - 1, :within).stage.name),
    outputs: read_by(reports, checkpoint.stage.name),
    transfers: [],
    items: checkpoint.own(items),
  }
}

// What's listed on arrival at the first stage is each id that several opening records have.
internal spec fn checks_opening(plan: Plan, reports: [Report], items: [Item]) -> Bool {
  checkpoint = checkpoint_at(plan, 0, :arrival)
  checkpoint.tells_opening(read_by(reports, checkpoint.stage.name), checkpoint.own(items))
}

// The opening records have ids of their own, each stage reads just what the one before it wrote,
// and each does only what it may and says so. No items are needed to tell that.
internal spec fn is_honest_conversion(plan: Plan, reports: [Report]) -> Bool {
  has_own_ids(read_by(reports, checkpoint_at(plan, 0, :arrival).stage.name))
    and every crossing in crossings(plan, reports, []) { crossing.is_honest() }
}

spec fn has_own_ids(records: [Record]) -> Bool {
  every id: Text { count_id(records, id) <= 1 }
}

internal spec fn checkpoint_at(plan: Plan, at: Int, place: Place) -> Checkpoint {
  Checkpoint { stage: plan.stages.get(at) else Stage { name: "" }, place, measures: plan.measures }
}

internal spec fn Crossing.keeps_the_rules(self) -> Bool {
  opaque

  @is_reconciled()
    and @balances_each_id()
    and @flags_each_copy()
    and @shows_each_difference()
    and @flags_each_wrong_move()
    and @flags_each_shortfall()
    and @permits_only_claims()
    and @spares_what_is_carried()
    and (not @is_honest() or @is_clean())
}

// The records and claims can be divided into links, and the items among those links, so that each
// link's items tell the truth about it and add up to its own difference. The other rules follow.
internal spec fn Crossing.is_reconciled(self) -> Bool {
  opaque

  any listing: Listing { @is_shown_by(listing) }
}

internal spec fn Crossing.is_shown_by(self, listing: Listing) -> Bool {
  is_matching(links_of(listing.entries), @inputs, @outputs, @transfers)
    and @checkpoint.lists(listing, @items)
}

// The count balances for each id by itself, claimed or not. The records that no item takes away
// are as many as those that no item brings in.
internal spec fn Crossing.balances_each_id(self) -> Bool {
  every id: Text {
    gone = @items.sum(item => if item.is_flow() { item.sources.count_of(id) } else { 0 })
    come = @items.sum(item => if item.is_flow() { item.results.count_of(id) } else { 0 })
    0 <= count_id(@inputs, id) - gone == count_id(@outputs, id) - come
  }
}

// If no claim names a record's id, each copy of it that one side has over the other gets an item
// to itself. That's a discrepancy, or a permitted move or change of an amount.
internal spec fn Crossing.flags_each_copy(self) -> Bool {
  every record: Record {
    surplus = @inputs.count_of(record) - @outputs.count_of(record)
    is_claimed(@transfers, record.id)
      or (@items.count(item => item.is_flag() and item.sources == [record.id]) >= surplus
        and @items.count(item => item.is_flag() and item.results == [record.id]) >= -surplus)
  }
}

// If a rename, split, merge or regrouping doesn't conserve a measure, then an item names just its
// records and shows the exact difference, and each record that it moves has an item too. The same
// goes for a record that no claim names.
internal spec fn Crossing.shows_each_difference(self) -> Bool {
  (every transfer in @transfers {
    if transfer.action.conserves() and @names_one_each(transfer) {
      @shows_differences(transfer.sources, transfer.results)
    }
  })
    and every id: Text {
      if not is_claimed(@transfers, id)
          and count_id(@inputs, id) == 1
          and count_id(@outputs, id) == 1 {
        @shows_differences([id], [id])
      }
    }
}

spec fn Crossing.shows_differences(self, sources: [Text], results: [Text]) -> Bool {
  @checkpoint.shows_differences(named(@inputs, sources), named(@outputs, results), @items)
}

// A record that no claim names never ends up in an account that it may not be moved to, without a
// discrepancy in both accounts. No other record can make up for it.
internal spec fn Crossing.flags_each_wrong_move(self) -> Bool {
  every id: Text {
    if not is_claimed(@transfers, id)
        and with_id(@inputs, id) is [before]
        and with_id(@outputs, id) is [after]
        and not may_move(@checkpoint, before.account, after.account) {
      any item in @items {
        item.cause == :forbidden(:move(before.account, after.account))
          and item.results == [id]
          and item.belongs_to(before.account)
          and item.belongs_to(after.account)
      }
    }
  }
}

// If a claim lacks an output, and writes only to its inputs' accounts, then any of those may have
// lost the money. Each has a discrepancy that says so.
internal spec fn Crossing.flags_each_shortfall(self) -> Bool {
  every transfer in @transfers {
    if @falls_short_in_place(transfer) {
      every record in @inputs {
        not transfer.sources.has(record.id) or tells_of_unwritten(@items, record.account)
      }
    }
  }
}

// Each of the claim's inputs has an id to itself, which no other claim names.
spec fn Crossing.falls_short_in_place(self, transfer: Transfer) -> Bool {
  (every id in transfer.sources {
    count_id(@inputs, id) == 1 and times_used(@transfers, id) == 1
  })
    and (any id in transfer.results { count_id(@outputs, id) == 0 })
    and every output in @outputs {
      not transfer.results.has(output.id) or any input in @inputs {
        transfer.sources.has(input.id) and input.account == output.account
      }
    }
}

// Each permitted item is something that the stage claimed, and no more often than it claimed it.
// A move or a change of an amount needs no claim, and leaves the count alone.
internal spec fn Crossing.permits_only_claims(self) -> Bool {
  (every item in @items { @is_backed(item) }) and every action: Action {
    action is :change(_) | :move(_, _)
      or @items.count(item => item.cause == :permitted(action))
        <= @transfers.count(transfer => transfer.action == action)
  }
}

spec fn Crossing.is_backed(self, item: Item) -> Bool {
  match item.cause {
    :permitted(:change(_)) => item.change.records == 0
    :permitted(:move(from, to)) => (any record in @inputs {
      @checkpoint.moves_input(item, record, to)
    }) or any record in @outputs { @checkpoint.moves_output(item, record, from) }
    :permitted(action) => @has_true_amounts(item, action)
      and any transfer in @transfers { transfer.action == action and @follows(item, transfer) }
    else => true
  }
}

// The item takes away the inputs that it names, and brings in the outputs that were claimed. If it
// leaves out any of the claim's ids, then a discrepancy on the same records says so.
spec fn Crossing.follows(self, item: Item, transfer: Transfer) -> Bool {
  item.change.records == transfer.results.size - item.sources.size
    and (every id in item.sources { transfer.sources.has(id) })
    and (every id in item.results { transfer.results.has(id) })
    and ((item.sources == transfer.sources and item.results == transfer.results)
      or any other in @items {
        other.cause is :unread(_) | :unwritten(_)
          and other.sources == item.sources
          and other.results == item.results
      })
}

// A rejection or a creation moves exactly the record that it names. Nothing else moves an amount,
// and nor does the creation of a record that was never written.
spec fn Crossing.has_true_amounts(self, item: Item, action: Action) -> Bool {
  if action is :reject(_) {
    any record in @inputs { item.sources == [record.id] and amounts_to(item, record, -1) }
  } else if action is :create(_) and not item.results.is_empty() {
    any record in @outputs { item.results == [record.id] and amounts_to(item, record, 1) }
  } else {
    every at: Size { item.change.figure(:amount(at)) == 0 }
  }
}

spec fn amounts_to(item: Item, record: Record, sign: Int) -> Bool {
  every figure: Figure { item.change.figure(figure) == sign * record.figure(figure) }
}

// Records that only pass through are in no item, whatever went wrong with them earlier, and
// whatever goes wrong with others here.
internal spec fn Crossing.spares_what_is_carried(self) -> Bool {
  every id: Text {
    if @carries(id) {
      every item in @items { not item.sources.has(id) and not item.results.has(id) }
    }
  }
}

// No claim names this id, and the two sides have the same records under it.
spec fn Crossing.carries(self, id: Text) -> Bool {
  not is_claimed(@transfers, id) and every record: Record {
    record.id != id or @inputs.count_of(record) == @outputs.count_of(record)
  }
}

// The stage did only what it may, and said so. This looks at the reports alone, and not the items.
// Records that share an id may be carried along, but a claim that names one would be ambiguous.
internal spec fn Crossing.is_honest(self) -> Bool {
  (every transfer in @transfers { @may_claim(transfer) }) and every id: Text { @explains(id) }
}

spec fn Crossing.may_claim(self, transfer: Transfer) -> Bool {
  @checkpoint.allows(transfer.action)
    and transfer.has_both_sides()
    and (not transfer.action.conserves() or @is_faithful(transfer.sources, transfer.results))
}

spec fn Crossing.explains(self, id: Text) -> Bool {
  (read, written) = (count_id(@inputs, id), count_id(@outputs, id))
  if is_claimed(@transfers, id) {
    read == times_used(@transfers, id) <= 1 and written == times_made(@transfers, id) <= 1
  } else {
    @carries(id) or (read == 1 and written == 1 and @is_faithful([id], [id]))
  }
}

spec fn Crossing.is_faithful(self, sources: [Text], results: [Text]) -> Bool {
  is_faithful(@checkpoint, named(@inputs, sources), named(@outputs, results))
}

// The results have the sources' amounts and accounts, except as the stage may change or move them.
spec fn is_faithful(checkpoint: Checkpoint, sources: [Record], results: [Record]) -> Bool {
  opaque

  if home_if_complete(sources, results) is some(account) {
    conserves(checkpoint, sources, results)
      and (every record in sources { may_move(checkpoint, record.account, account) })
      and every record in results { may_move(checkpoint, account, record.account) }
  } else {
    not strays(sources, results) and every account: Text {
      conserves(checkpoint, held_in(sources, account), held_in(results, account))
    }
  }
}

spec fn conserves(checkpoint: Checkpoint, sources: [Record], results: [Record]) -> Bool {
  every at, measure in checkpoint.measures {
    checkpoint.allows(:change(measure)) or rise(sources, results, :amount(at)) == 0
  }
}

spec fn may_move(checkpoint: Checkpoint, from: Text, to: Text) -> Bool {
  from == to or checkpoint.allows(:move(from, to))
}

internal spec fn Crossing.is_clean(self) -> Bool {
  every item in @items { item.cause is :permitted(_) }
}

// Each of the claim's ids has exactly one record, which no other claim names.
spec fn Crossing.names_one_each(self, transfer: Transfer) -> Bool {
  (every id in transfer.sources {
    count_id(@inputs, id) == 1 and times_used(@transfers, id) == 1
  })
    and every id in transfer.results {
      count_id(@outputs, id) == 1 and times_made(@transfers, id) == 1
    }
}

// The records that have these ids.
spec fn named(records: [Record], ids: [Text]) -> [Record] {
  ids.flat_map(id => with_id(records, id))
}
