// The result: a bridge from a conversion's opening totals to its closing ones.

part proofs/bridge

import ./accounts { total_in }
import ./books {
  AccountBridge, Book, Posting, are_postings_of, book_of, books_of, closing_total, has_item,
  opening_total,
}
import ./checkpoint { Checkpoint }
import ./items { Item, adjustment, adjustment_to, bridges_accounts }
import ./lineage { Hop }
import ./links { matching_balances, net, results_of, sources_of }
import ./matching { link_records }
import ./plan { Plan }
import ./report { Report, Transfer, Work, read_by }
import ./rules { Crossing, checkpoint_at, checks_opening, crossings, reordered }
import ./statement { is_staged }
import ./summary { Summary }
import ./totals { Figure, Record, Totals, count_id, is_in_order, rise, total }

// `opening` totals what the first stage read, and `closing` what the last one wrote. The items are
// in the order of their stages.
pub type Bridge {
  pub readonly plan: Plan,
  pub readonly opening: Totals,
  pub readonly items: List<Item>,
  pub readonly closing: Totals,
  opening_ids: Set<Text>,
  hops: List<Hop>,  // Each stage has two: one for its arrival, and one for what it did.
  books: Map<Text, Book>,
}
  // The opening count and amounts, adjusted by every item, equal the closing ones.
  claim every figure: Figure {
    @opening.figure(figure) + adjustment(@items, figure) == @closing.figure(figure)
  }
  // So do each account's, and the accounts add up to the whole.
  claim every account: Text {
    every figure: Figure {
      @opening_in(account, figure) + adjustment_to(@items, account, figure)
        == @closing_in(account, figure)
    }
  }
  claim every item in @items { item.is_shared_out() }
  claim every figure: Figure {
    opening_total(@books, figure) == @opening.figure(figure)
      and closing_total(@books, figure) == @closing.figure(figure)
  }
  claim every account: Text {
    book = book_of(@books, account)
    @books.has(account) == book.is_used() and are_postings_of(book.postings, @items, account)
  }
  // Nothing is shown as explained unless its stage is permitted to do it.
  claim every item in @items {
    any stage in @plan.stages { item.is_justified(stage, @plan.measures) }
  }
  claim is_staged(@items, @plan.stages)

// Each stage is compared with what it really got, and not with what it should have got, so that a
// discrepancy is only listed where it first appears.
internal fn Bridge.of(plan: Plan, works: [Work]) -> Bridge {
  require works.size == plan.stages.size and works.size > 0
  proved require every work in works { work.is_in_order() }
  proved require plan.stages.all_distinct(stage => stage.name)
  claim result.plan == plan
  claim every at in 0..works.size { reconciles(plan, works, result.items, at) }
  claim every figure: Figure {
    result.opening.figure(figure) == total(works[0].inputs, figure)
      and result.closing.figure(figure) == total(works[works.size - 1].outputs, figure)
  }

  claim result.spans(works[0].inputs, works[works.size - 1].outputs)

  var items = List<Item>(), hops = List<Hop>()
  for at, work in works {
    // A stage's items carry its name, so later stages add nothing to what's listed under it.
    invariant every done in 0..at { reconciles(plan, works, items, done) }
    invariant every item in items {
      any done in 0..at { item.is_justified(plan.stages[done], plan.measures) }
    }

    invariant every figure: Figure {
      adjustment(items, figure)
        == if at == 0 {
          0
        } else {
          total(works[at - 1].outputs, figure) - total(works[0].inputs, figure)
        }
    }

    invariant bridges_accounts(
      items,
      works[0].inputs,
      if at == 0 { works[0].inputs } else { works[at - 1].outputs },
    )

    within = Checkpoint { stage: plan.stages[at], place: :within, measures: copy plan.measures }
    arrival = Checkpoint { ..within, place: :arrival }
    spec earlier = items
    if at == 0 {
      items.append(arrival.check_opening(work.inputs))
      hops.push(Hop.of(items, 0, []))
    } else {
      hops.push(cross(arrival, works[at - 1].outputs, work.inputs, [], edit items))
    }

    spec arrived = items[earlier.size..]
    spec so_far = items
    hops.push(cross(within, work.inputs, work.outputs, work.transfers, edit items))
    spec inside = items[so_far.size..]

    proof bridges_chain(
      earlier,
      arrived,
      inside,
      works[0].inputs,
      if at == 0 { works[0].inputs } else { works[at - 1].outputs },
      work.inputs,
      work.outputs,
    )
    proof own_items(arrival, earlier, arrived, inside)
    proof own_items(within, earlier + arrived, inside, [])
    prove every done in 0..at { reconciles(plan, works, items, done) } by {
      still_reconciles(plan, works, earlier, arrived + inside, done)
    }
  }

  (opening, closing) = (works[0].inputs[..], works[works.size - 1].outputs[..])
  books = books_of(opening, items, closing, plan.measures.size)
  Bridge {
    plan,
    opening: Totals.of(opening, plan.measures.size),
    items,
    closing: Totals.of(closing, plan.measures.size),
    opening_ids: Set.of(opening.map(record => record.id)),
    hops,
    books,
  }
}

// Adds a checkpoint's items, and returns their index.
fn cross(
  checkpoint: Checkpoint,
  inputs: [Record],
  outputs: [Record],
  transfers: [Transfer],
  edit items: List<Item>,
) -> Hop {
  proved require is_in_order(inputs) and is_in_order(outputs)
  claim (old items).is_prefix_of(items)
  claim Crossing {
    checkpoint,
    inputs,
    outputs,
    transfers,
    items: items[old items.size..],
  }.is_reconciled()

  claim every item in items[old items.size..] {
    checkpoint.has_found(item) and item.is_justified(checkpoint.stage, checkpoint.measures)
  }

  claim every figure: Figure {
    adjustment(items, figure) == adjustment(old items, figure) + rise(inputs, outputs, figure)
  }

  claim bridges_accounts(items[old items.size..], inputs, outputs)

  links = link_records(inputs, outputs, transfers, checkpoint.changeable())
  prove every figure: Figure { net(links, figure) == rise(inputs, outputs, figure) } by {
    matching_balances(links, inputs, outputs, transfers, figure)
  }

  first = items.size
  items.append(checkpoint.compare(links, outputs))
  proof bridges_reordered(items[first..], sources_of(links), results_of(links), inputs, outputs)
  Hop.of(items, first, links)
}

// The items that no permitted action explains, each under the first stage where it appears.
pub fn Bridge.discrepancies(self) -> List<Item> {
  claim result == @items.filter(item => item.cause is not :permitted(_))

  @items.filter(item => item.is_discrepancy())
}

// Whether there are no discrepancies. Equal totals don't show that, since errors can cancel.
pub fn Bridge.is_clean(self) -> Bool {
  claim result == every item in @items { item.cause is :permitted(_) }

  not @items.any(item => item.is_discrepancy())
}

// Shows the opening totals, and then each stage's items and the totals after it. A permitted action
// gets one line for the whole stage, and so do all its permitted moves. Discrepancies get a line
// each, so that they can't cancel.
pub fn Bridge.statement(self) -> Text {
  statement.format(@plan, @items, @opening, @postings(), @closing, :together, :full)
}

// Like `statement`, except that discrepancies of one kind, at the same stage and place, share a
// line, and a permitted line whose figures are all zero is left out. A line of discrepancies always
// stays, so errors that cancel are still shown.
pub fn Bridge.short_statement(self) -> Text {
  statement.format(@plan, @items, @opening, @postings(), @closing, :together, :short)
}

fn Bridge.postings(self) -> List<Posting> {
  claim result.size == @items.size
    and every at, posting in result { posting.at == at and posting.change == @items[at].change }

  List.filled_by(@items.size, at => Posting { at, change: @items[at].change })
}

// Returns none if no standing report or item has this account, so that a name that's misspelled
// can't pass as a clean account.
pub fn Bridge.account(self, name: Str) -> AccountBridge? {
  from self
  claim (result is not none) == @has_account(name)
  claim if result is some(account) {
    account.name == name and account.whole() == @items and every figure: Figure {
      account.opening.figure(figure) == @opening_in(name, figure)
        and account.closing.figure(figure) == @closing_in(name, figure)
    }
  }

  proof has_book(self, name)
  AccountBridge.of(name, try @books.get(name), @plan, @items)
}

// Has a row for each account that `account` gives a bridge for.
pub fn Bridge.summary(self) -> Summary {
  claim every account: Text {
    @has_account(account) == any row in result.rows { row.account == account }
  }

  claim every row in result.rows {
    row.is_balanced() and every figure: Figure {
      row.opening.figure(figure) == @opening_in(row.account, figure)
        and row.closing.figure(figure) == @closing_in(row.account, figure)
    }
  }

  // The accounts add up to the whole bridge.
  claim every figure: Figure {
    result.rows.sum(row => row.opening.figure(figure)) == @opening.figure(figure)
      and result.rows.sum(row => row.closing.figure(figure)) == @closing.figure(figure)
  }

  prove every account: Text { @books.has(account) == @has_account(account) } by {
    has_book(self, account)
  }

  Summary.of(@plan.measures, @books, @items)
}

// The items that touched an opening record or anything made from it, in the bridge's order, and
// the ids of the closing records that it ended up in.
pub data Trail { items: List<Item>, closing_ids: List<Text> }

// Follows an opening record to the end. Returns none if no opening record has this id.
pub fn Bridge.trail(self, id: Str) -> Trail? {
  if not @opening_ids.has(id) { return none }

  var ids = Set<Text>(), touched = Set<Size>()
  ids.add(id)
  for hop in @hops { ids = hop.forward(@items, ids, edit touched) }
  Trail { items: touched.keys().sorted().map(at => @items[at]), closing_ids: ids.keys().sorted() }
}

// Follows one of this bridge's items back, and returns the ids of the opening records that its
// records came from, in order.
pub fn Bridge.origins(self, item: Item) -> List<Text> {
  stage = @plan.stages.find_where(stage => stage.name == item.stage)
    else panic("the item is from another bridge")
  own_hop = 2 * stage + if item.place == :within { 1 } else { 0 }

  var ids = Set.of(item.sources)
  if ids.is_empty() { ids = @hops[own_hop].backward(@items, Set.of(item.results)) }
  for hop in reverse @hops[..own_hop] { ids = hop.backward(@items, ids) }
  ids.keys().sorted()
}

// The claims above are written in terms of these definitions.

pub spec fn Bridge.opening_in(self, account: Text, figure: Figure) -> Int {
  book_of(@books, account).opening.figure(figure)
}

pub spec fn Bridge.closing_in(self, account: Text, figure: Figure) -> Int {
  book_of(@books, account).closing.figure(figure)
}

// An opening record, a closing record or an item has the account.
pub spec fn Bridge.has_account(self, account: Text) -> Bool {
  @opening_in(account, :count) > 0
    or @closing_in(account, :count) > 0
    or any item in @items { item.belongs_to(account) }
}

// Each account opens and closes with its records in these lists.
pub spec fn Bridge.spans(self, opening: [Record], closing: [Record]) -> Bool {
  every account: Text {
    every figure: Figure {
      @opening_in(account, figure) == total_in(opening, account, figure)
        and @closing_in(account, figure) == total_in(closing, account, figure)
    }
  }
}
