// The items of a bridge, and the rules that decide which of them are discrepancies.

part entries, moves, proofs/items

import json { Json }

import ./accounts {
  Part, Share, account_label, accounts_with, are_totals_divided, divide, has_new_account, held_in,
  home_if_complete, home_of, is_division, rise_in, strays, total_in,
}
import ./links { Claimed, Link, net, results_of, sources_of }
import ./plan { Action, Stage }
import ./shared_ids { is_handed_out, is_made_twice, newly_shared, shared_among, shares_a_source }
import ./totals { Figure, Record, Totals, count_id, ids_of, is_in_order, rise, total }

// Where in a stage something was found.
pub type Place =
  | arrival  // Between what the stage before wrote and what this one read.
  | within   // Between what this stage read and what it wrote.

// What follows a stage's name, in text.
internal fn Place.suffix(self) -> Str {
  if self == :arrival { ", on arrival" } else { "" }
}

// Why the totals changed. Every cause but the first is a discrepancy.
pub type Cause =
  | permitted(Action)
  | forbidden(Action)
  | lost
  | unexpected
  | duplicated
  | shared_id  // Different records have the same id. This changes no total.
  // A claim names inputs that the stage didn't read, or that another claim has accounted for.
  | unread(ids: List<Text>)
  // A claim names outputs that aren't there. The item takes the claim's missing amounts.
  | unwritten(ids: List<Text>)

// One adjustment on the way from the opening totals to the closing ones. `sources` are the ids of
// the records that went in, and `results` those of the records that came out. `shares` divides the
// change among accounts, and is left empty if the item only belongs to the empty account.
pub data Item {
  stage: Text,
  place: Place,
  cause: Cause,
  sources: List<Text>,
  results: List<Text>,
  change: Totals,
  shares: List<Share> = [],
}

Item is Json { omits_defaults = true }

// Each account that the item belongs to, with its change to that account.
pub fn Item.by_account(self) -> List<Share> {
  claim result == @listed_shares()

  if @shares.is_empty() { [Share { account: "", change: @change }] } else { @shares }
}

// Makes the item belong to one account alone.
internal fn Item.in_account(take self, account: Str) -> Item {
  proved require @shares.is_empty()
  claim result == Item { ..old self, shares: result.shares } and result.is_all_in(account)

  var item = self
  if account != "" { item.shares = [Share { account, change: item.change }] }
  item
}

// Makes the item belong to these accounts, whose shares have to add up to its change.
fn Item.with_shares(take self, take shares: List<Share>) -> Item {
  proved require @shares.is_empty()
  proved require every figure: Figure { share_total(shares, figure) == @change.figure(figure) }
  claim result == Item { ..old self, shares: result.shares } and result.is_shared_out()
  claim every share in old shares { result.belongs_to(share.account) }
  claim every account: Text {
    every figure: Figure {
      result.change_to(account, figure) == share_of(old shares, account, figure)
    }
  }

  var item = self
  if shares.any(share => share.account != "") { item.shares = shares }
  item
}

pub fn Item.is_discrepancy(self) -> Bool { @cause is not :permitted(_) }

Item is Shown {
  fn text(self) -> Text {
    (sources, results) = (listed(@sources), listed(@results))
    moved = if @results.is_empty() { sources } else { results }
    what = match @cause {
      :permitted(:move(from, to)) => move_text(moved, from, to)
      :forbidden(:move(from, to)) => "{move_text(moved, from, to)} without permission"
      :permitted(action) => "{@action_text(action)}, {sources} -> {results}"
      :forbidden(action) => "{@action_text(action)} without permission, {sources} -> {results}"
      :lost => "lost {sources}"
      :unexpected => "{results} came from nowhere"
      :duplicated => "an extra copy of {results}"
      :shared_id => "several records have the id {results}"
      :unread(ids) => "claims {listed(ids)}, which it didn't read or has already accounted for"
      :unwritten(ids) => "never wrote {listed(ids)}, which it claims to have made from {sources}"
    }

    "{@stage}{@place.suffix()}: {what}"
  }
}

// A change says which account it's in, since its claim may balance overall.
fn Item.action_text(self, action: Action) -> Text {
  if action is :change(_) and @shares is [share] {
    "{action} in {share.account}"
  } else {
    "{action}"
  }
}

fn move_text(id: Str, from: Str, to: Str) -> Text {
  "moved {id} from {account_label(from)} to {account_label(to)}"
}

fn listed(ids: [Text]) -> Text {
  if ids.is_empty() { "nothing" } else { ids.join(" + ") }
}

// A place where two lists of records are compared.
internal data Checkpoint { stage: Stage, place: Place, measures: List<Text> }

// Rules on what was done at a checkpoint. A stage may be permitted thousands of moves, so what's
// allowed there is kept as a set.
type Judge { here: Checkpoint, allowed: Set<Action> }
  claim every action: Action { @allowed.has(action) == @here.allows(action) }

// A stage's permissions start once it has read its records.
fn Judge.new(here: Checkpoint) -> Judge {
  Judge { here, allowed: if here.place == :within { Set.of(here.stage.may) } else { Set() } }
}

// Lists every difference between the two sides of these links. `outputs` are the records on the
// second side, in order.
internal fn Checkpoint.compare(self, links: [Link], outputs: [Record]) -> List<Item> {
  proved require every link in links { link.is_well_formed() }
  claim any listing: Listing {
    links_of(listing.entries) == links and @lists(listing, result)
  }

  claim every item in result { @has_found(item) and item.is_justified(@stage, @measures) }
  claim every figure: Figure { adjustment(result, figure) == net(links, figure) }
  claim bridges_accounts(result, sources_of(links), results_of(links))

  judge = Judge(self)
  var items = List<Item>()
  spec var entries = List<Entry>()
  for at, link in links {
    invariant links_of(entries) == links[..at] and items_of(entries) == items

    // Each link balances every account by itself, so the links so far do too.
    invariant bridges_accounts(items, sources_of(links[..at]), results_of(links[..at]))

    // Each link is judged alone, which is why errors in two of them can't cancel.
    invariant every entry in entries { @tells(entry.link, entry.items) }

    own = judge.items_for(link)
    spec entries = entries + [Entry { link, items: own }]
    proof bridges_join(
      items,
      sources_of(links[..at]),
      results_of(links[..at]),
      own,
      link.sources(),
      link.results(),
    )
    items.append(own)
  }

  shared_ids = newly_shared(links).map(id => @shared_id(id, outputs))
  prove @tells_shared(links, shared_ids)
  spec listing = Listing { entries, shared_ids }
  proof remarks_bridge_nothing(shared_ids)
  proof bridges_join(items, sources_of(links), results_of(links), shared_ids, [], [])
  items.append(shared_ids)
  proof listed_items_balance(self, listing, items)
  items
}

// The opening records have nothing to be compared with, but they still need ids of their own.
internal fn Checkpoint.check_opening(self, records: [Record]) -> List<Item> {
  proved require is_in_order(records)
  claim @tells_opening(records, result)
  claim every figure: Figure { adjustment(result, figure) == 0 }
  claim bridges_accounts(result, [], [])

  items = shared_among(records).map(id => @shared_id(id, records))
  proof remarks_bridge_nothing(items)
  items
}

fn Checkpoint.shared_id(self, id: Str, records: [Record]) -> Item {
  claim @is_shared_id(result) and result.results[0] == id and result.changes_no_account()

  change = Totals.zero(@measures.size)
  shares = accounts_with(records, id).map(account => Share { account, change })
  Item { ..@item(:shared_id, [], [], change), results: [id] }.with_shares(shares)
}

fn Judge.items_for(self, link: Link) -> List<Item> {
  proved require link.is_well_formed()
  claim @here.tells(link, result)
  claim bridges_accounts(result, link.sources(), link.results())

  match link {
    :claimed(claimed) => @judge_claim(claimed)
    :kept(before, after) => @judge_kept(before, after)
    :lost(record) => [@here.whole_item(:lost, [record], []).in_account(record.account)]
    :unexpected(record) => [@here.whole_item(:unexpected, [], [record]).in_account(record.account)]
    :duplicated(record) => [@here.whole_item(:duplicated, [], [record]).in_account(record.account)]
  }
}

fn Judge.judge_kept(self, before: Record, after: Record) -> List<Item> {
  proved require before.id == after.id
  claim @here.tells(:kept(before, after), result)
  claim bridges_accounts(result, [before], [after])

  if before == after { return [] }
  var items = @changed_amounts([before], [after], before.account)
  proof stay_in_account(items, before.account)
  items.append(@moves_out([before], [after], before.account))
  items
}

fn Judge.judge_claim(self, claimed: Claimed) -> List<Item> {
  proved require claimed.is_well_formed()
  claim @here.tells(:claimed(claimed), result)
  claim bridges_accounts(result, claimed.sources, claimed.results)

  Claimed { sources, results, unwritten, .. } = claimed
  account = home_of(sources, results, lacks_output: not unwritten.is_empty())
    else return @judge_by_account(claimed)
  var items = @moves_in(sources, account)
  spec before = items
  own = @judge_at_home(claimed, account)
  after = @moves_out(sources, results, account)
  proof moves_add_nothing(@here, :claimed(claimed), before, own, after)
  proof stay_in_account(own, account)
  items.append(own)
  items.append(after)
  items
}

// Judges a claim as if all its records were in one account.
fn Judge.judge_at_home(self, claimed: Claimed, account: Str) -> List<Item> {
  proved require claimed.is_well_formed() and Link.claimed(claimed).home() is not none
  claim @here.adds_up(:claimed(claimed), result) and are_all_in(result, account)
  claim not Link.claimed(claimed).must_conserve()
    or @here.shows_changes(claimed.sources, claimed.results, result)

  Claimed { sources, results, unread, .. } = claimed
  if unread.is_empty() { return @judge_found(claimed, account) }

  no_change = Totals.zero(@here.measures.size)
  var items: List<Item> = [
    @here.item(:unread(unread), sources, results, no_change).in_account(account),
  ]
  if sources.size + results.size > 0 { items.append(@judge_found(claimed, account)) }
  items
}

// Judges a claim by the inputs that were found for it.
fn Judge.judge_found(self, claimed: Claimed, account: Str) -> List<Item> {
  proved require Link.claimed(claimed).home() is not none
  claim @here.judges(claimed, result) and are_all_in(result, account)
  claim not Link.claimed(claimed).must_conserve()
    or @here.shows_changes(claimed.sources, claimed.results, result)

  Claimed { transfer, sources, results, unwritten, .. } = claimed

  // No stage may make a hollow claim, which would get round the need for a permitted reason.
  cause = if transfer.is_hollow() {
    Cause.forbidden(transfer.action)
  } else {
    @ruling(transfer.action)
  }

  // Only a rejection or a creation explains amounts. Other claims explain just the count.
  if transfer.action is :reject(_) | :create(_) and unwritten.is_empty() {
    return [@here.whole_item(cause, sources, results).in_account(account)]
  }

  claimed_change = @here.recount(results.size + unwritten.size - sources.size)
  var items: List<Item> = [@here.item(cause, sources, results, claimed_change).in_account(account)]
  if unwritten.is_empty() {
    items.append(@changed_amounts(sources, results, account))
  } else {
    shortfall = @here.difference(sources, results).minus(claimed_change)
    items.push(@here.item(:unwritten(unwritten), sources, results, shortfall).in_account(account))
  }

  items
}

fn Judge.ruling(self, action: Action) -> Cause {
  if @allowed.has(action) { :permitted(action) } else { :forbidden(action) }
}

// The positions of the measures that may change here.
internal fn Checkpoint.changeable(self) -> List<Size> {
  judge = Judge(self)
  List<Size>
    .filled_by(@measures.size, at => at)
    .filter(at => judge.ruling(:change(@measures[at])) is :permitted(_))
}

// Returns an item for each measure whose total differs.
fn Judge.changed_amounts(self, sources: [Record], results: [Record], account: Str) -> List<Item> {
  claim @here.shows_changes(sources, results, result) and are_all_in(result, account)
  claim every item in result {
    @here.has_found(item) and @here.is_change_of(item, sources, results)
  }

  claim every record in sources + results { record.amounts.size == @here.measures.size }
  claim every figure: Figure {
    adjustment(result, figure) == if figure is :count { 0 } else { rise(sources, results, figure) }
  }

  difference = @here.difference(sources, results)
  var items = List<Item>()
  for measure, amount in difference.amounts {
    invariant every figure: Figure {
      adjustment(items, figure)
        == if figure is :amount(done) and done < measure { difference.figure(figure) } else { 0 }
    }

    if amount == 0 { continue }
    var change = Totals.zero(@here.measures.size)
    change.amounts[measure] = amount
    item = @here.item(@ruling(:change(@here.measures[measure])), sources, results, change)
    items.push(item.in_account(account))
  }

  items
}

// Returns an item for the whole difference, in the count and in every amount.
fn Checkpoint.whole_item(self, cause: Cause, sources: [Record], results: [Record]) -> Item {
  @item(cause, sources, results, @difference(sources, results))
}

// A change in the count alone.
fn Checkpoint.recount(self, records: Int) -> Totals {
  Totals { ..Totals.zero(@measures.size), records }
}

fn Checkpoint.difference(self, sources: [Record], results: [Record]) -> Totals {
  claim every record in sources + results { record.amounts.size == @measures.size }
  claim result.amounts.size == @measures.size and result.records == results.size - sources.size
  claim every figure: Figure { result.figure(figure) == rise(sources, results, figure) }

  Totals.of(results, @measures.size).minus(Totals.of(sources, @measures.size))
}

fn Checkpoint.item(
  self,
  cause: Cause,
  sources: [Record],
  results: [Record],
  take change: Totals,
) -> Item {
  Item {
    stage: @stage.name,
    place: @place,
    cause,
    sources: sources.map(record => record.id),
    results: results.map(record => record.id),
    change,
  }
}

// The claims above are written in terms of these definitions.

pub spec fn adjustment(items: [Item], figure: Figure) -> Int {
  items.sum(item => item.change.figure(figure))
}

// The item belongs to this stage. If it's shown as explained, then the stage may do that, and it
// moves no amount that has to be conserved, except by a rejection or a creation.
pub spec fn Item.is_justified(self, stage: Stage, measures: [Text]) -> Bool {
  @stage == stage.name
    and if @cause is :permitted(action) {
      @place == :within and stage.may.has(action) and every at, measure in measures {
        @change.figure(:amount(at)) == 0
          or action is :reject(_) | :create(_)
          or action == :change(measure)
      }
    } else {
      true
    }
}

// The item is a discrepancy, or a permitted move or change of an amount.
internal spec fn Item.is_flag(self) -> Bool {
  @cause is not :permitted(_) or @cause is :permitted(:change(_) | :move(_, _))
}

pub spec fn Item.listed_shares(self) -> [Share] {
  if @shares.is_empty() { [Share { account: "", change: @change }] } else { @shares }
}

// How much the item changes a figure of one account.
pub spec fn Item.change_to(self, account: Text, figure: Figure) -> Int {
  if @shares.is_empty() {
    if account == "" { @change.figure(figure) } else { 0 }
  } else {
    share_of(@shares, account, figure)
  }
}

internal spec fn share_of(shares: [Share], account: Text, figure: Figure) -> Int {
  shares.sum(share => if share.account == account { share.change.figure(figure) } else { 0 })
}

pub spec fn Item.belongs_to(self, account: Text) -> Bool {
  if @shares.is_empty() {
    account == ""
  } else {
    any share in @shares { share.account == account }
  }
}

pub spec fn adjustment_to(items: [Item], account: Text, figure: Figure) -> Int {
  items.sum(item => item.change_to(account, figure))
}

// The item's changes to its accounts add up to its whole change.
pub spec fn Item.is_shared_out(self) -> Bool {
  @shares.is_empty()
    or every figure: Figure { share_total(@shares, figure) == @change.figure(figure) }
}

spec fn share_total(shares: [Share], figure: Figure) -> Int {
  shares.sum(share => share.change.figure(figure))
}

// The items lead each account from its total in one list of records to its total in the other.
internal spec fn bridges_accounts(items: [Item], before: [Record], after: [Record]) -> Bool {
  (every item in items { item.is_shared_out() }) and every account: Text {
    every figure: Figure {
      adjustment_to(items, account, figure) == rise_in(before, after, account, figure)
    }
  }
}

// All that the items change is in this account.
spec fn are_all_in(items: [Item], account: Text) -> Bool {
  every item in items { item.is_all_in(account) }
}

internal spec fn Item.is_all_in(self, account: Text) -> Bool {
  @is_shared_out() and @belongs_to(account) and every other: Text {
    every figure: Figure {
      @change_to(other, figure) == if other == account { @change.figure(figure) } else { 0 }
    }
  }
}

spec fn Item.changes_no_account(self) -> Bool {
  @is_shared_out() and every account: Text {
    every figure: Figure { @change_to(account, figure) == 0 }
  }
}
