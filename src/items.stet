// The items of a bridge, and each account's share of them. checkpoint.stet finds them.

part item_text

import json { Json }

import ./accounts { Share, account_label, rise_in }
import ./plan { Action, Stage }
import ./totals { Figure, Record, Totals, ids_of }

// Where in a stage something was found.
pub type Place =
  | arrival  // Between what the stage before wrote and what this one read.
  | within   // Between what this stage read and what it wrote.

// Why the totals changed. Every cause but the first is a discrepancy.
pub type Cause =
  | permitted(Action)
  | forbidden(Action)
  | lost
  | unexpected
  | duplicated
  | shared_id  // Different records have the same id. This changes no total.
  // A claim names inputs that the stage didn't read, or that another claim has accounted for.
  | unread(ids: List<Text>)
  // A claim names outputs that aren't there. The item takes the claim's missing amounts.
  | unwritten(ids: List<Text>)

// One adjustment on the way from the opening totals to the closing ones. `sources` are the ids of
// the records that went in, and `results` those of the records that came out. `shares` divides the
// change among accounts, and is left empty if the item only belongs to the empty account.
pub data Item {
  stage: Text,
  place: Place,
  cause: Cause,
  sources: List<Text>,
  results: List<Text>,
  change: Totals,
  shares: List<Share> = [],
}

Item is Json { omits_defaults = true }

// Each account that the item belongs to, with its change to that account.
pub fn Item.by_account(self) -> List<Share> {
  claim result == @listed_shares()

  if @shares.is_empty() { [Share { account: "", change: @change }] } else { @shares }
}

// Makes the item belong to one account alone.
internal fn Item.in_account(take self, account: Str) -> Item {
  proved require @shares.is_empty()
  claim result == Item { ..old self, shares: result.shares } and result.is_all_in(account)

  var item = self
  if account != "" { item.shares = [Share { account, change: item.change }] }
  item
}

// Makes the item belong to these accounts, whose shares have to add up to its change.
internal fn Item.with_shares(take self, take shares: List<Share>) -> Item {
  proved require @shares.is_empty()
  proved require every figure: Figure { share_total(shares, figure) == @change.figure(figure) }
  claim result == Item { ..old self, shares: result.shares } and result.is_shared_out()
  claim every share in old shares { result.belongs_to(share.account) }
  claim every account: Text {
    every figure: Figure {
      result.change_to(account, figure) == share_of(old shares, account, figure)
    }
  }

  var item = self
  if shares.any(share => share.account != "") { item.shares = shares }
  item
}

pub fn Item.is_discrepancy(self) -> Bool { @cause is not :permitted(_) }

// The claims above are written in terms of these definitions.

pub spec fn adjustment(items: [Item], figure: Figure) -> Int {
  items.sum(item => item.change.figure(figure))
}

// The item belongs to this stage. If it's shown as explained, then the stage may do that, and it
// moves no amount that has to be conserved, except by a rejection or a creation.
pub spec fn Item.is_justified(self, stage: Stage, measures: [Text]) -> Bool {
  @stage == stage.name
    and if @cause is :permitted(action) {
      @place == :within and stage.may.has(action) and every at, measure in measures {
        @change.figure(:amount(at)) == 0
          or action is :reject(_) | :create(_)
          or action == :change(measure)
      }
    } else {
      true
    }
}

// The item is a discrepancy, or a permitted move or change of an amount.
internal spec fn Item.is_flag(self) -> Bool {
  @cause is not :permitted(_) or @cause is :permitted(:change(_) | :move(_, _))
}

pub spec fn Item.listed_shares(self) -> [Share] {
  if @shares.is_empty() { [Share { account: "", change: @change }] } else { @shares }
}

// How much the item changes a figure of one account.
pub spec fn Item.change_to(self, account: Text, figure: Figure) -> Int {
  if @shares.is_empty() {
    if account == "" { @change.figure(figure) } else { 0 }
  } else {
    share_of(@shares, account, figure)
  }
}

internal spec fn share_of(shares: [Share], account: Text, figure: Figure) -> Int {
  shares.sum(share => if share.account == account { share.change.figure(figure) } else { 0 })
}

pub spec fn Item.belongs_to(self, account: Text) -> Bool {
  if @shares.is_empty() {
    account == ""
  } else {
    any share in @shares { share.account == account }
  }
}

pub spec fn adjustment_to(items: [Item], account: Text, figure: Figure) -> Int {
  items.sum(item => item.change_to(account, figure))
}

// The item's changes to its accounts add up to its whole change.
pub spec fn Item.is_shared_out(self) -> Bool {
  @shares.is_empty()
    or every figure: Figure { share_total(@shares, figure) == @change.figure(figure) }
}

internal spec fn share_total(shares: [Share], figure: Figure) -> Int {
  shares.sum(share => share.change.figure(figure))
}

// The items lead each account from its total in one list of records to its total in the other.
internal spec fn bridges_accounts(items: [Item], before: [Record], after: [Record]) -> Bool {
  (every item in items { item.is_shared_out() }) and every account: Text {
    every figure: Figure {
      adjustment_to(items, account, figure) == rise_in(before, after, account, figure)
    }
  }
}

// All that the items change is in this account.
internal spec fn are_all_in(items: [Item], account: Text) -> Bool {
  every item in items { item.is_all_in(account) }
}

internal spec fn Item.is_all_in(self, account: Text) -> Bool {
  @is_shared_out() and @belongs_to(account) and every other: Text {
    every figure: Figure {
      @change_to(other, figure) == if other == account { @change.figure(figure) } else { 0 }
    }
  }
}

internal spec fn Item.changes_no_account(self) -> Bool {
  @is_shared_out() and every account: Text {
    every figure: Figure { @change_to(account, figure) == 0 }
  }
}

internal spec fn Item.names(self, sources: [Record], results: [Record]) -> Bool {
  @sources == ids_of(sources) and @results == ids_of(results)
}

internal spec fn Item.rules_on(self, action: Action, is_permitted: Bool) -> Bool {
  if is_permitted { @cause == :permitted(action) } else { @cause == :forbidden(action) }
}

// Whether the item stands for records that came or went. Others add remarks on the same records.
internal spec fn Item.is_flow(self) -> Bool {
  match @cause {
    :permitted(action) | :forbidden(action) => action is not :change(_) | :move(_, _)
    :lost | :unexpected | :duplicated => true
    :shared_id | :unread(_) | :unwritten(_) => false
  }
}
