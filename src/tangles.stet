// Carries out README.md's rule for records that share an id, as far as a search can. One choice can
// depend on another, as when two splits of one id have parts that also share their ids, so the
// claims and pairs that draw on the same records are solved together, as a tangle.
//
// This file finds the tangles. For each, seating.stet decides which goals to search for,
// search.stet does the searching, and referee.stet scores each choice.

part referee, seating, search

import graph { UnionFind }

import ./accounts { Spread, choose_home }
import ./copies { Copies, Dealer, Side }
import ./likeness { Traits, without }
import ./report { Transfer, is_claimed }
import ./totals { Record }

// In general this is the subset sum problem, so there has to be a limit. A tangle that has more
// seats is left as it was, and a search that needs more tries gives up. README.md gives both.
const max_seats = 100
const max_tries = 10_000

// The records that have one id, on one side. Each position in it is a seat.
internal data Pile { id: Text, side: Side, records: List<Record> }

// A claim or a pair that has a choice of records. Which seats it gets is fixed, so it's the records
// that move. `piles` and `seats` give the pile and the position of each seat in which there's a
// choice, and `fixed` totals its other records by account.
data Party {
  piles: List<Size> = [],
  seats: List<Size> = [],
  fixed: List<Lot> = [],
  lacks_output: Bool = false,
}

// Returns the copies of each shared id that a claim names, in the order that the rule gives them.
// `changeable` has the positions of the measures that the stage may change.
internal fn untangled(
  by_id: Map<Text, Copies>,
  transfers: [Transfer],
  changeable: [Size],
) -> List<Pile> {
  claim every pile in result {
    is_claimed(transfers, pile.id)
      and by_id.get(pile.id) is some(copies)
      and is_permutation(pile.records, copies.on(pile.side))
  }

  var piles = shared_piles(by_id, transfers)
  if piles.is_empty() { return piles }

  // A claim that lacks an output has no amounts to balance. It joins in last, so that it can't tie
  // a tangle that has an answer to one that has none.
  parties = parties_of(by_id, transfers, piles)
  for tangle in tangles(parties.filter(party => not party.lacks_output)) {
    untangle(edit piles, tangle, changeable)
  }

  if parties.any(party => party.lacks_output) {
    for tangle in tangles(parties) {
      if tangle.any(party => party.lacks_output) { untangle(edit piles, tangle, changeable) }
    }
  }

  piles
}

// Does the same for the copies of one id that are paired with each other, from the front.
internal fn best_pairs(
  take inputs: List<Record>,
  take outputs: List<Record>,
  changeable: [Size],
) -> (List<Record>, List<Record>) {
  claim is_permutation(result.0, old inputs) and is_permutation(result.1, old outputs)

  count = min(inputs.size, outputs.size)
  if count == 0 or max(inputs.size, outputs.size) == 1 { return (inputs, outputs) }

  id = copy inputs[0].id
  var piles: List<Pile> = [
    Pile { id, side: :inputs, records: inputs },
    Pile { id, side: :outputs, records: outputs },
  ]
  pairs = List.filled_by(count, at => Party { piles: [0, 1], seats: [at, at] })
  untangle(edit piles, pairs, changeable)
  (piles[0].records, piles[1].records)
}

fn untangle(edit piles: List<Pile>, tangle: [Party], changeable: [Size]) {
  claim is_reordering(piles, old piles)

  if tangle.sum(party => party.seats.size) > max_seats { return }
  var seating = Seating(piles, tangle, changeable)
  seating.settle()
  for at, seated in seating.seated {
    edit pile = piles[seating.piles[at]]
    if not seated.is_sorted() { pile.records = reordered(pile.records, seated) }
  }
}

// `numbers` has the records' present positions, in their new order.
fn reordered(records: [Record], numbers: [Size]) -> List<Record> {
  claim is_permutation(result, records)

  places = List<Size>.filled_by(numbers.size, at => at).sorted_by(at => numbers[at])
  var placed = List.filled_by(records.size, at => (places[at], records[at]))
  placed.sort_by_int(((place, _)) => place)
  placed.map(((_, record)) => record)
}

fn shared_piles(by_id: Map<Text, Copies>, transfers: [Transfer]) -> List<Pile> {
  claim every pile in result {
    is_claimed(transfers, pile.id)
      and by_id.get(pile.id) is some(copies)
      and pile.records == copies.on(pile.side)
  }

  var piles = List<Pile>(), seen = Set<Text>()
  if not by_id.any((_, copies) => copies.are_several()) { return piles }

  for transfer in transfers {
    for id in transfer.sources + transfer.results {
      copies = by_id.get(id) else continue
      if not copies.are_several() or not seen.add(id) { continue }
      for side in Side.all {
        if copies.on(side).size > 1 { piles.push(Pile { id, side, records: copies.on(side) }) }
      }
    }
  }

  piles
}

// Deals out the seats as matching.stet will, and returns the claims and pairs that have a choice.
fn parties_of(by_id: Map<Text, Copies>, transfers: [Transfer], piles: [Pile]) -> List<Party> {
  var numbers = Map<(Str, Side), Size>()
  for number, pile in piles { numbers[(pile.id[..], pile.side)] = number }

  var dealer = Dealer(by_id), parties = List<Party>()
  for transfer in transfers {
    sources = deal_each(edit dealer, transfer.sources, :inputs)
    if sources.is_empty() and not transfer.sources.is_empty() { continue }
    results = deal_each(edit dealer, transfer.results, :outputs)
    lacks_output = results.size < transfer.results.size
    if transfer.action is :reject(_) | :create(_) or (lacks_output and results.is_empty()) {
      continue
    }

    if Party.of(sources + results, by_id, numbers, lacks_output) is some(party) {
      parties.push(party)
    }
  }

  for id in Set.of(piles.map(pile => pile.id[..])) {
    for at in 0..min(dealer.left(id, :inputs), dealer.left(id, :outputs)) {
      pair = [Seat { id, side: :inputs, at }, Seat { id, side: :outputs, at }]
      if Party.of(pair, by_id, numbers) is some(party) { parties.push(party) }
    }
  }

  parties
}

data Seat { id: Str, side: Side, at: Size }

fn deal_each(edit dealer: Dealer, ids: [Text], side: Side) -> List<Seat> {
  from ids

  var seats = List<Seat>()
  for id in ids {
    if dealer.deal(id, side) is some(at) { seats.push(Seat { id, side, at }) }
  }

  seats
}

// There's no choice in a pile that's taken whole, since the order of a claim's records makes no
// difference. Returns none if that's true of them all. Each pile's seats have to be together.
fn Party.of(
  seats: [Seat],
  by_id: Map<Text, Copies>,
  pile_numbers: Map<(Str, Side), Size>,
  lacks_output: Bool = false,
) -> Party? {
  var party = Party { lacks_output }, fixed = List<Lot>()
  for run in seats.chunks_by(seat => (seat.id, seat.side)) {
    Seat { id, side, .. } = run[0]
    records = by_id[id].on(side)
    if run.size < records.size {
      party.piles.grow_by(run.size, pile_numbers[(id, side)])
      for seat in run { party.seats.push(seat.at) }
    } else {
      for record in records { fixed.push(Lot.of(record, side)) }
    }
  }

  if party.seats.is_empty() { return none }
  party.fixed = totals_by_account(fixed)
  party
}

// Groups the parties that draw on the same piles, directly or through others.
fn tangles(parties: [Party]) -> List<List<Party>> {
  var groups = UnionFind(), first_user = Map<Size, Size>()
  for at, party in parties {
    for pile in party.piles { _ = groups.union(at, first_user.get_or_insert(pile, at)) }
  }

  var by_group = Map<Size, List<Party>>()
  for at, party in parties { by_group.get_or_insert(groups.find(at), []).push(party) }
  by_group.values()
}

// The claims above are written in terms of this definition.

spec fn is_reordering(now: [Pile], before: [Pile]) -> Bool {
  now.size == before.size and every at, pile in now {
    (pile.id, pile.side) == (before[at].id, before[at].side)
      and is_permutation(pile.records, before[at].records)
  }
}
