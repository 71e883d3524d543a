// The items of a bridge, and the rules that decide which of them are discrepancies.

part entries, proofs/items

import json { Json }

import ./accounts { Share, account_label, accounts_with, divide, has_new_account, home_of }
import ./links { Claimed, Link, net }
import ./plan { Action, Stage }
import ./shared_ids { is_handed_out, is_made_twice, newly_shared, shared_among, shares_a_source }
import ./totals { Figure, Record, Totals, count_id, ids_of, is_in_order, rise }

// Where in a stage something was found.
pub type Place =
  | arrival  // Between what the stage before wrote and what this one read.
  | within   // Between what this stage read and what it wrote.

// Why the totals changed. Every cause but the first is a discrepancy.
pub type Cause =
  | permitted(Action)
  | forbidden(Action)
  | lost
  | unexpected
  | duplicated
  | shared_id  // Different records have the same id. This changes no total.
  // A claim names inputs that the stage didn't read, or that another claim has accounted for.
  | unread(ids: List<Text>)
  // A claim names outputs that aren't there. The item takes the claim's missing amounts.
  | unwritten(ids: List<Text>)

// One adjustment on the way from the opening totals to the closing ones. `sources` are the ids of
// the records that went in, and `results` those of the records that came out. `shares` divides the
// change among accounts, and is left empty if the item only belongs to the empty account.
pub data Item {
  stage: Text,
  place: Place,
  cause: Cause,
  sources: List<Text>,
  results: List<Text>,
  change: Totals,
  shares: List<Share> = [],
}

Item is Json { omits_defaults = true }

// Each account that the item belongs to, with its change to that account.
pub fn Item.by_account(self) -> List<Share> {
  if @shares.is_empty() { [Share { account: "", change: @change }] } else { @shares }
}

// Makes the item belong to one account alone.
internal fn Item.in_account(take self, account: Str) -> Item {
  var item = self
  if account != "" { item.shares = [Share { account, change: item.change }] }
  item
}

// Makes the item belong to these accounts, whose shares have to add up to its change.
fn Item.with_shares(take self, take shares: List<Share>) -> Item {
  var item = self
  if shares.any(share => share.account != "") { item.shares = shares }
  item
}

pub fn Item.is_discrepancy(self) -> Bool { @cause is not :permitted(_) }

Item is Shown {
  fn text(self) -> Text {
    (sources, results) = (listed(@sources), listed(@results))
    moved = if @results.is_empty() { sources } else { results }
    what = match @cause {
      :permitted(:move(from, to)) => move_text(moved, from, to)
      :forbidden(:move(from, to)) => "{move_text(moved, from, to)} without permission"
      :permitted(action) => "{@action_text(action)}, {sources} -> {results}"
      :forbidden(action) => "{@action_text(action)} without permission, {sources} -> {results}"
      :lost => "lost {sources}"
      :unexpected => "{results} came from nowhere"
      :duplicated => "an extra copy of {results}"
      :shared_id => "several records have the id {results}"
      :unread(ids) => "claims {listed(ids)}, which it didn't read or has already accounted for"
      :unwritten(ids) => "never wrote {listed(ids)}, which it claims to have made from {sources}"
    }

    if @place == :arrival { "{@stage}, on arrival: {what}" } else { "{@stage}: {what}" }
  }
}

// A change says which account it's in, since its claim may balance overall.
fn Item.action_text(self, action: Action) -> Text {
  if action is :change(_) and @shares is [share] {
    "{action} in {share.account}"
  } else {
    "{action}"
  }
}

fn move_text(id: Str, from: Str, to: Str) -> Text {
  "moved {id} from {account_label(from)} to {account_label(to)}"
}

fn listed(ids: [Text]) -> Text {
  if ids.is_empty() { "nothing" } else { ids.join(" + ") }
}

// A place where two lists of records are compared. A stage may be permitted thousands of moves, so
// what's allowed here is kept as a set.
internal type Checkpoint {
  pub readonly stage: Stage,
  pub readonly place: Place,
  pub readonly measures: List<Text>,
  allowed: Set<Action>,
}
  claim every action: Action { @allowed.has(action) == @allows(action) }

// A stage's permissions start once it has read its records.
internal fn Checkpoint.new(stage: Stage, place: Place, measures: [Text]) -> Checkpoint {
  allowed = if place == :within { Set.of(stage.may) } else { Set<Action>() }
  Checkpoint { stage, place, measures, allowed }
}

// Lists every difference between the two sides of these links. `outputs` are the records on the
// second side, in order.
internal fn Checkpoint.compare(self, links: [Link], outputs: [Record]) -> List<Item> {
  proved require every link in links { link.is_well_formed() }
  claim any listing: Listing {
    links_of(listing.entries) == links and @lists(listing, result)
  }

  claim every item in result { @has_found(item) and item.is_justified(@stage, @measures) }
  claim every figure: Figure { adjustment(result, figure) == net(links, figure) }

  var items = List<Item>()
  spec var entries = List<Entry>()
  for at, link in links {
    invariant links_of(entries) == links[..at] and items_of(entries) == items

    // Each link is judged alone, which is why errors in two of them can't cancel.
    invariant every entry in entries { @tells(entry.link, entry.items) }

    own = @judge(link)
    spec entries = entries + [Entry { link, items: own }]
    items.append(own)
  }

  shared_ids = newly_shared(links).map(id => @shared_id(id, outputs))
  prove @tells_shared(links, shared_ids)
  spec listing = Listing { entries, shared_ids }
  items.append(shared_ids)
  proof listed_items_balance(self, listing, items)
  items
}

// The opening records have nothing to be compared with, but they still need ids of their own.
internal fn Checkpoint.check_opening(self, records: [Record]) -> List<Item> {
  proved require is_in_order(records)
  claim @tells_opening(records, result)
  claim every figure: Figure { adjustment(result, figure) == 0 }

  shared_among(records).map(id => @shared_id(id, records))
}

fn Checkpoint.shared_id(self, id: Str, records: [Record]) -> Item {
  claim @is_shared_id(result) and result.results[0] == id

  change = Totals.zero(@measures.size)
  shares = accounts_with(records, id).map(account => Share { account, change })
  Item { ..@item(:shared_id, [], [], change), results: [id] }.with_shares(shares)
}

fn Checkpoint.judge(self, link: Link) -> List<Item> {
  proved require link.is_well_formed()
  claim @tells(link, result)

  match link {
    :claimed(claimed) => @judge_claim(claimed)
    :kept(before, after) => @judge_kept(before, after)
    :lost(record) => [@whole_item(:lost, [record], []).in_account(record.account)]
    :unexpected(record) => [@whole_item(:unexpected, [], [record]).in_account(record.account)]
    :duplicated(record) => [@whole_item(:duplicated, [], [record]).in_account(record.account)]
  }
}

fn Checkpoint.judge_kept(self, before: Record, after: Record) -> List<Item> {
  proved require before.id == after.id
  claim @tells(:kept(before, after), result)

  if before == after { return [] }
  var items = @changed_amounts([before], [after], before.account)
  items.append(@moves_out([before], [after], before.account))
  items
}

fn Checkpoint.judge_claim(self, claimed: Claimed) -> List<Item> {
  proved require claimed.is_well_formed()
  claim @tells(:claimed(claimed), result)

  Claimed { sources, results, .. } = claimed
  home = home_of(sources, results) else return @judge_by_account(claimed)
  var items = @moves_in(sources, home)
  items.append(@judge_at_home(claimed, home))
  items.append(@moves_out(sources, results, home))
  items
}

// The inputs that are in other accounts move to the claim's before it acts on them.
fn Checkpoint.moves_in(self, sources: [Record], home: Str) -> List<Item> {
  var items = List<Item>()
  for record in sources {
    if record.account == home { continue }
    items.push(Item { ..@move_item(record, record.account, home), sources: [record.id] })
  }

  items
}

// The outputs that are in other accounts move there afterward.
fn Checkpoint.moves_out(self, sources: [Record], results: [Record], home: Str) -> List<Item> {
  // If each of many outputs named each of many inputs, the items would grow as the square of the
  // records. The claim's own item is enough to follow those back.
  behind = if sources.size == 1 or results.size == 1 { sources } else { sources[..0] }
  var items = List<Item>()
  for record in results {
    if record.account == home { continue }
    items.push(Item {
      ..@move_item(record, home, record.account),
      sources: behind.map(source => source.id),
      results: [record.id],
    })
  }

  items
}

// The caller fills in the ids.
fn Checkpoint.move_item(self, record: Record, from: Str, to: Str) -> Item {
  Item {
    ..@item(@ruling(:move(from, to)), [], [], Totals.zero(@measures.size)),
    shares: [
      Share { account: from, change: @difference([record], []) },
      Share { account: to, change: @difference([], [record]) },
    ],
  }
}

// Nothing shows which of this claim's records went where, so each account has to balance by itself.
fn Checkpoint.judge_by_account(self, claimed: Claimed) -> List<Item> {
  Claimed { transfer, sources, results, unread, unwritten } = claimed
  parts = divide(sources, results)
  no_change = Totals.zero(@measures.size)

  // The outputs that were never written are counted in the first account that has an input.
  first = parts.find_where(part => not part.sources.is_empty()) else 0
  claimed_shares = List.filled_by(parts.size, at => Share {
    account: parts[at].account,
    change: Totals {
      ..no_change,
      records: parts[at].results.size
        - parts[at].sources.size
        + if at == first { unwritten.size } else { 0 },
    },
  })

  var items = List<Item>()
  if not unread.is_empty() {
    shares = parts.map(part => Share { account: part.account, change: no_change })
    items.push(@item(:unread(unread), sources, results, no_change).with_shares(shares))
  }

  cause = if transfer.is_hollow() or has_new_account(parts) {
    Cause.forbidden(transfer.action)
  } else {
    @ruling(transfer.action)
  }

  claimed_change = Totals { ..no_change, records: results.size + unwritten.size - sources.size }
  items.push(@item(cause, sources, results, claimed_change).with_shares(claimed_shares))
  if unwritten.is_empty() {
    for part in parts {
      items.append(@changed_amounts(part.sources, part.results, part.account))
    }
  } else {
    shortfall = @difference(sources, results).minus(claimed_change)
    shares = List.filled_by(parts.size, at => Share {
      account: parts[at].account,
      change: @difference(parts[at].sources, parts[at].results).minus(claimed_shares[at].change),
    })

    items.push(@item(:unwritten(unwritten), sources, results, shortfall).with_shares(shares))
  }

  items
}

// Judges a claim as if all its records were in one account.
fn Checkpoint.judge_at_home(self, claimed: Claimed, home: Str) -> List<Item> {
  Claimed { sources, results, unread, .. } = claimed
  if unread.is_empty() { return @judge_found(claimed, home) }

  no_change = Totals.zero(@measures.size)
  var items: List<Item> = [@item(:unread(unread), sources, results, no_change).in_account(home)]
  if sources.size + results.size > 0 { items.append(@judge_found(claimed, home)) }
  items
}

// Judges a claim by the inputs that were found for it.
fn Checkpoint.judge_found(self, claimed: Claimed, home: Str) -> List<Item> {
  spec link = Link.claimed(claimed)

  claim every item in result { @is_true_of(item, link) }
  claim result.count(item => item.is_flow()) == 1
  claim not link.must_conserve() or @shows_changes(link, result)
  claim claimed.unwritten.is_empty() or any item in result { item.cause is :unwritten(_) }
  claim every figure: Figure {
    adjustment(result, figure) == rise(claimed.sources, claimed.results, figure)
  }

  Claimed { transfer, sources, results, unwritten, .. } = claimed

  // No stage may make a hollow claim, which would get round the need for a permitted reason.
  cause = if transfer.is_hollow() {
    Cause.forbidden(transfer.action)
  } else {
    @ruling(transfer.action)
  }

  // Only a rejection or a creation explains amounts. Other claims explain just the count.
  if transfer.action is :reject(_) | :create(_) and unwritten.is_empty() {
    return [@whole_item(cause, sources, results).in_account(home)]
  }

  claimed_change = Totals {
    ..Totals.zero(@measures.size),
    records: results.size + unwritten.size - sources.size,
  }

  var items: List<Item> = [@item(cause, sources, results, claimed_change).in_account(home)]
  if unwritten.is_empty() {
    items.append(@changed_amounts(sources, results, home))
  } else {
    shortfall = @difference(sources, results).minus(claimed_change)
    items.push(@item(:unwritten(unwritten), sources, results, shortfall).in_account(home))
  }

  items
}

fn Checkpoint.ruling(self, action: Action) -> Cause {
  if @allowed.has(action) { :permitted(action) } else { :forbidden(action) }
}

// The positions of the measures that may change here.
internal fn Checkpoint.changeable(self) -> List<Size> {
  List<Size>
    .filled_by(@measures.size, at => at)
    .filter(at => @ruling(:change(@measures[at])) is :permitted(_))
}

// Returns an item for each measure whose total differs.
fn Checkpoint.changed_amounts(
  self,
  sources: [Record],
  results: [Record],
  account: Str,
) -> List<Item> {
  claim every at in 0..@measures.size {
    rise(sources, results, :amount(at)) == 0
      or any item in result { @is_change(item, at, rise(sources, results, :amount(at))) }
  }

  claim every item in result {
    any at in 0..@measures.size {
      rise(sources, results, :amount(at)) != 0
        and @is_change(item, at, rise(sources, results, :amount(at)))
    }
  }

  claim every item in result {
    @has_found(item)
      and item.sources == sources.map(record => record.id)
      and item.results == results.map(record => record.id)
  }

  claim every record in sources + results { record.amounts.size == @measures.size }
  claim every figure: Figure {
    adjustment(result, figure) == if figure is :count { 0 } else { rise(sources, results, figure) }
  }

  difference = @difference(sources, results)
  var items = List<Item>()
  for measure, amount in difference.amounts {
    invariant every figure: Figure {
      adjustment(items, figure)
        == if figure is :amount(done) and done < measure { difference.figure(figure) } else { 0 }
    }

    if amount == 0 { continue }
    var change = Totals.zero(@measures.size)
    change.amounts[measure] = amount
    item = @item(@ruling(:change(@measures[measure])), sources, results, change)
    items.push(item.in_account(account))
  }

  items
}

// Returns an item for the whole difference, in the count and in every amount.
fn Checkpoint.whole_item(self, cause: Cause, sources: [Record], results: [Record]) -> Item {
  @item(cause, sources, results, @difference(sources, results))
}

fn Checkpoint.difference(self, sources: [Record], results: [Record]) -> Totals {
  claim every record in sources + results { record.amounts.size == @measures.size }
  claim result.amounts.size == @measures.size and result.records == results.size - sources.size
  claim every figure: Figure { result.figure(figure) == rise(sources, results, figure) }

  Totals.of(results, @measures.size).minus(Totals.of(sources, @measures.size))
}

fn Checkpoint.item(
  self,
  cause: Cause,
  sources: [Record],
  results: [Record],
  take change: Totals,
) -> Item {
  Item {
    stage: @stage.name,
    place: @place,
    cause,
    sources: sources.map(record => record.id),
    results: results.map(record => record.id),
    change,
  }
}

// The claims above are written in terms of these definitions.

pub spec fn adjustment(items: [Item], figure: Figure) -> Int {
  items.sum(item => item.change.figure(figure))
}

// The item belongs to this stage. If it's shown as explained, then the stage may do that, and it
// moves no amount that has to be conserved, except by a rejection or a creation.
pub spec fn Item.is_justified(self, stage: Stage, measures: [Text]) -> Bool {
  @stage == stage.name
    and if @cause is :permitted(action) {
      @place == :within and stage.may.has(action) and every at, measure in measures {
        @change.figure(:amount(at)) == 0
          or action is :reject(_) | :create(_)
          or action == :change(measure)
      }
    } else {
      true
    }
}

// The item is a discrepancy, or a permitted change of an amount.
internal spec fn Item.is_flag(self) -> Bool {
  @cause is not :permitted(_) or @cause is :permitted(:change(_))
}
