// What a bridge promises about the reports that it was built from. This is only here for claims.

part proofs/rules

import ./items { Account, Checkpoint, Entry, Item, Place, items_of, links_of }
import ./links {
  Claimed, Link, is_matching, results_of, sources_of, tally, transfers_of, wastes_nothing,
  matching_shows_each,
}
import ./plan { Action, Plan, Stage }
import ./report {
  Report, Transfer, claimed_by, is_claimed, read_by, times_made, times_used, written_by,
}
import ./totals { Figure, Record, count_id, ids_of, total, with_id }

// The way through a stage, or from one stage to the next: the records on each side, the claims
// that were made there, and the items that the bridge lists there.
internal spec data Crossing {
  checkpoint: Checkpoint,
  inputs: List<Record>,
  outputs: List<Record>,
  transfers: List<Transfer>,
  items: List<Item>,
}

internal spec fn crossings(plan: Plan, reports: [Report], items: [Item]) -> [Crossing] {
  range_list(0, plan.stages.size).map(at => within(plan, reports, items, at))
    + range_list(1, plan.stages.size).map(at => arrival(plan, reports, items, at))
}

internal spec fn within(plan: Plan, reports: [Report], items: [Item], at: Int) -> Crossing {
  checkpoint = checkpoint_at(plan, at, :within)
  Crossing {
    checkpoint,
    inputs: read_by(reports, checkpoint.stage.name),
    outputs: written_by(reports, checkpoint.stage.name),
    transfers: claimed_by(reports, checkpoint.stage.name),
    items: checkpoint.own(items),
  }
}

internal spec fn arrival(plan: Plan, reports: [Report], items: [Item], at: Int) -> Crossing {
  checkpoint = checkpoint_at(plan, at, :arrival)
  Crossing {
    checkpoint,
    inputs: written_by(reports, checkpoint_at(plan, at - 1, :within).stage.name),
    outputs: read_by(reports, checkpoint.stage.name),
    transfers: [],
    items: checkpoint.own(items),
  }
}

internal spec fn checkpoint_at(plan: Plan, at: Int, place: Place) -> Checkpoint {
  Checkpoint { stage: plan.stages.get(at) else Stage { name: "" }, place, measures: plan.measures }
}

// The records and claims can be divided into links, and the items among those links, so that each
// link's items tell the truth about it and add up to its own difference. The other rules follow.
internal spec fn Crossing.is_reconciled(self) -> Bool {
  opaque

  any account: Account { @is_shown_by(account) }
}

internal spec fn Crossing.is_shown_by(self, account: Account) -> Bool {
  is_matching(links_of(account.entries), @inputs, @outputs, @transfers)
    and @checkpoint.lists(account, @items)
}

// The count balances for each id by itself, claimed or not. The records that no item takes away
// are as many as those that no item brings in.
internal spec fn Crossing.balances_each_id(self) -> Bool {
  every id: Text {
    gone = @items.sum(item => if item.is_move() { item.sources.count_of(id) } else { 0 })
    come = @items.sum(item => if item.is_move() { item.results.count_of(id) } else { 0 })
    0 <= count_id(@inputs, id) - gone == count_id(@outputs, id) - come
  }
}

// If no claim names a record's id, each copy of it that one side has over the other gets an item
// to itself. That's a discrepancy or a permitted change of an amount.
internal spec fn Crossing.flags_each_copy(self) -> Bool {
  every record: Record {
    surplus = @inputs.count_of(record) - @outputs.count_of(record)
    is_claimed(@transfers, record.id)
      or (@items.count(item => item.is_flag() and item.sources == [record.id]) >= surplus
        and @items.count(item => item.is_flag() and item.results == [record.id]) >= -surplus)
  }
}
