// Searches for the copies that claims mean, where one amount isn't enough to tell. Two splits of
// one id into parts that also share their ids are an example: each choice depends on the others.

part referee, seating, search

import graph { UnionFind }

import ./accounts { Spread, choose_home }
import ./copies { Copies, Dealer, Side }
import ./likeness { Traits, without }
import ./report { Transfer, is_claimed }
import ./totals { Record }

// In general this is the subset sum problem, so there has to be a limit. A tangle that has more
// seats is left as it was, and a search that needs more tries gives up. README.md gives both.
const max_seats = 100
const max_tries = 10_000

// The records that have one id, on one side.
internal data Pile { id: Text, side: Side }

// A position in a pile. Which seats a claim or a pair gets is fixed, so it's the records that move.
data Seat { pile: Pile, at: Size }

// A claim or a pair that may be listed with changes or moves. `seats` are those in which there's a
// choice, and `fixed` totals its other records by account.
data Balance { seats: List<Seat>, fixed: List<Lot> = [], lacks_output: Bool = false }

// Returns the copies of each shared id that a claim names, in the order that README.md's rule gives
// them, as far as a search can find it. A tangle is a group of balances that draw on the same
// piles. `changeable` has the positions of the measures that the stage may change.
internal fn untangled(
  by_id: Map<Text, Copies>,
  transfers: [Transfer],
  changeable: [Size],
) -> Map<Pile, List<Record>> {
  claim every pile, records in result {
    is_claimed(transfers, pile.id)
      and by_id.get(pile.id) is some(copies)
      and is_permutation(records, copies.on(pile.side))
  }

  var piles = shared_piles(by_id, transfers)
  if piles.is_empty() { return piles }

  // A claim that lacks an output has no amounts to balance. It joins in last, so that it can't tie
  // a tangle that has an answer to one that has none.
  found = balances(by_id, transfers, piles)
  for tangle in tangles(found.filter(balance => not balance.lacks_output)) {
    untangle(edit piles, tangle, changeable)
  }

  if found.any(balance => balance.lacks_output) {
    for tangle in tangles(found) {
      if tangle.any(balance => balance.lacks_output) { untangle(edit piles, tangle, changeable) }
    }
  }

  piles
}

// Does the same for the copies of one id that are paired with each other, from the front.
internal fn best_pairs(
  take inputs: List<Record>,
  take outputs: List<Record>,
  changeable: [Size],
) -> (List<Record>, List<Record>) {
  claim is_permutation(result.0, old inputs) and is_permutation(result.1, old outputs)

  count = min(inputs.size, outputs.size)
  if count == 0 or max(inputs.size, outputs.size) == 1 { return (inputs, outputs) }

  (before, after) = (Pile { id: "", side: :inputs }, Pile { id: "", side: :outputs })
  var piles = Map<Pile, List<Record>>()
  piles[before] = inputs
  piles[after] = outputs
  pairs = List.filled_by(count, at => Balance {
    seats: [Seat { pile: before, at }, Seat { pile: after, at }],
  })

  untangle(edit piles, pairs, changeable)
  (piles[before], piles[after])
}

fn untangle(edit piles: Map<Pile, List<Record>>, tangle: [Balance], changeable: [Size]) {
  claim is_reordering(piles, old piles)

  if tangle.sum(balance => balance.seats.size) > max_seats { return }
  var seating = Seating(piles, tangle, changeable)
  seating.settle()
  for pile, span in seating.spans {
    seated = seating.seated[span.start..span.end]
    if not seated.is_sorted() { piles[pile] = reordered(piles[pile], seated) }
  }
}

// `numbers` has the records' numbers in their new order. The lowest stands for the first record.
fn reordered(records: [Record], numbers: [Size]) -> List<Record> {
  claim is_permutation(result, records)

  places = List<Size>.filled_by(numbers.size, at => at).sorted_by(at => numbers[at])
  var placed = List.filled_by(records.size, at => (places[at], records[at]))
  placed.sort_by_int(((place, _)) => place)
  placed.map(((_, record)) => record)
}

fn shared_piles(by_id: Map<Text, Copies>, transfers: [Transfer]) -> Map<Pile, List<Record>> {
  claim every pile, records in result {
    is_claimed(transfers, pile.id)
      and by_id.get(pile.id) is some(copies)
      and records == copies.on(pile.side)
  }

  var piles = Map<Pile, List<Record>>()
  if not by_id.any((_, copies) => copies.are_several()) { return piles }

  for transfer in transfers {
    for id in transfer.sources + transfer.results {
      copies = by_id.get(id) else continue
      for side in Side.all {
        if copies.on(side).size > 1 and not piles.has(Pile { id, side }) {
          piles[Pile { id, side }] = copies.on(side)
        }
      }
    }
  }

  piles
}

// Deals out the seats as matching.stet will: each claim takes from the back, and the rest are
// paired from the front. Returns the balances that have a choice in one of the `shared` piles.
fn balances(
  by_id: Map<Text, Copies>,
  transfers: [Transfer],
  shared: Map<Pile, List<Record>>,
) -> List<Balance> {
  var dealer = Dealer(by_id), found = List<Balance>()
  for transfer in transfers {
    sources = transfer.sources.filter_map(id => next_seat(edit dealer, id, :inputs))
    if sources.is_empty() and not transfer.sources.is_empty() { continue }
    results = transfer.results.filter_map(id => next_seat(edit dealer, id, :outputs))
    lacks_output = results.size < transfer.results.size
    if transfer.action is :reject(_) | :create(_) or (lacks_output and results.is_empty()) {
      continue
    }

    if balance_of(by_id, sources + results) is some(balance) {
      found.push(Balance { ..balance, lacks_output })
    }
  }

  for id in Set.of(shared.map((pile, _) => pile.id)) {
    (inputs, outputs) = (Pile { id, side: :inputs }, Pile { id, side: :outputs })
    for at in 0..min(dealer.left(id, :inputs), dealer.left(id, :outputs)) {
      pair: List<Seat> = [Seat { pile: inputs, at }, Seat { pile: outputs, at }]
      if balance_of(by_id, pair) is some(balance) { found.push(balance) }
    }
  }

  found
}

fn next_seat(edit dealer: Dealer, id: Str, side: Side) -> Seat? {
  Seat { pile: Pile { id, side }, at: try dealer.deal(id, side) }
}

// There's no choice in a pile that's taken whole, since the order of a claim's records makes no
// difference. Returns none if that's true of them all. Each pile's seats have to be together.
fn balance_of(by_id: Map<Text, Copies>, seats: [Seat]) -> Balance? {
  var open = List<Seat>(), fixed = List<Lot>()
  for run in seats.chunks_by(seat => (seat.pile.id[..], seat.pile.side)) {
    pile = run[0].pile
    records = by_id[pile.id].on(pile.side)
    if run.size < records.size {
      open.extend(run)
    } else {
      for record in records { fixed.push(Lot.of(record, pile.side)) }
    }
  }

  if open.is_empty() { none } else { Balance { seats: open, fixed: totals_by_account(fixed) } }
}

// Groups the balances that draw on the same piles, directly or through others.
fn tangles(balances: [Balance]) -> List<List<Balance>> {
  var groups = UnionFind(), first_user = Map<Pile, Size>()
  for at, balance in balances {
    for seat in balance.seats {
      _ = groups.union(at, first_user.get_or_insert(seat.pile, at))
    }
  }

  var by_group = Map<Size, List<Balance>>()
  for at, balance in balances { by_group.get_or_insert(groups.find(at), []).push(balance) }
  by_group.values()
}

// The claims above are written in terms of this definition.

spec fn is_reordering(now: Map<Pile, List<Record>>, before: Map<Pile, List<Record>>) -> Bool {
  (every pile, _ in before { now.has(pile) }) and every pile, records in now {
    before.get(pile) is some(was) and is_permutation(records, was)
  }
}
