// Searches for the copies that claims mean, where one amount isn't enough to tell. Two splits of
// one id into parts that also share their ids are an example: each choice depends on the others.

part needless_moves

import graph { UnionFind }

import ./accounts { divide, has_new_account, home_of }
import ./copies { Copies, Side }
import ./report { Transfer, is_claimed }
import ./totals { Record }
import ./turns { conserved, without }

// In general this is the subset sum problem, so there has to be a limit. A tangle that has more
// seats, or that needs more tries, is left as it was. README.md gives both numbers.
const max_seats = 100
const max_tries = 10_000

// The records that have one id, on one side.
internal data Pile { id: Text, side: Side }

// A position in a pile. Which seats a claim or a pair gets is fixed, so it's the records that move.
data Seat { pile: Pile, at: Size }

// A claim or a pair that has to conserve amounts. `seats` are those in which there's a choice, and
// `rise` is how much the amounts rise over its other records. `all_seats` has those too, and
// `tolerance` is the most that a search with a referee may leave wrong with it.
data Balance {
  seats: List<Seat> = [],
  rise: List<i128> = [],
  all_seats: List<Seat> = [],
  tolerance: Flaws = Flaws {},
}

// Returns the copies of each shared id that a claim names, in an order that makes everything
// balance, if it finds one. A tangle is a group of balances that draw on the same piles, and it's
// only reordered if that leaves nothing wrong in it, or if it has several accounts and a referee
// finds a better order. `changeable` has the positions of the measures that the stage may change.
internal fn untangled(
  by_id: Map<Text, Copies>,
  transfers: [Transfer],
  changeable: [Size],
) -> Map<Pile, List<Record>> {
  claim every pile, records in result {
    is_claimed(transfers, pile.id)
      and by_id.get(pile.id) is some(copies)
      and is_permutation(records, copies.on(pile.side))
  }

  var piles = shared_piles(by_id, transfers)
  if piles.is_empty() { return piles }

  referee = Referee { by_id, changeable }
  for tangle in tangles(balances(by_id, transfers, piles)) {
    if tangle.sum(balance => balance.seats.size) > max_seats { continue }
    var search = Search { changeable }
    _ = search.fill(edit piles, tangle, 0)
    referee.settle(edit piles, tangle)
  }

  piles
}

fn shared_piles(by_id: Map<Text, Copies>, transfers: [Transfer]) -> Map<Pile, List<Record>> {
  claim every pile, records in result {
    is_claimed(transfers, pile.id)
      and by_id.get(pile.id) is some(copies)
      and records == copies.on(pile.side)
  }

  var piles = Map<Pile, List<Record>>()
  if not by_id.any((_, copies) => copies.inputs.size > 1 or copies.outputs.size > 1) {
    return piles
  }

  for transfer in transfers {
    for id in transfer.sources + transfer.results {
      copies = by_id.get(id) else continue
      for side in Side.all {
        if copies.on(side).size > 1 and not piles.has(Pile { id, side }) {
          piles[Pile { id, side }] = copies.on(side)
        }
      }
    }
  }

  piles
}

// Deals out the seats as matching.stet will: each claim takes from the back, and the rest are
// paired from the front. Returns the balances that have a seat in one of the `shared` piles.
fn balances(
  by_id: Map<Text, Copies>,
  transfers: [Transfer],
  shared: Map<Pile, List<Record>>,
) -> List<Balance> {
  var dealer = Dealer { by_id }, found = List<Balance>()
  for transfer in transfers {
    sources = transfer.sources.filter_map(id => dealer.deal(Pile { id, side: :inputs }))
    if sources.is_empty() and not transfer.sources.is_empty() { continue }
    results = transfer.results.filter_map(id => dealer.deal(Pile { id, side: :outputs }))
    if transfer.action is :reject(_) | :create(_) or results.size < transfer.results.size {
      continue
    }

    if dealer.balance(sources + results) is some(balance) { found.push(balance) }
  }

  for id in Set.of(shared.map((pile, _) => pile.id)) {
    (inputs, outputs) = (Pile { id, side: :inputs }, Pile { id, side: :outputs })
    for at in 0..min(dealer.left(inputs), dealer.left(outputs)) {
      pair: List<Seat> = [Seat { pile: inputs, at }, Seat { pile: outputs, at }]
      if dealer.balance(pair) is some(balance) { found.push(balance) }
    }
  }

  found
}

type Dealer { by_id: read Map<Text, Copies>, dealt: Map<Pile, Int> = Map() }

fn Dealer.left(self, pile: Pile) -> Int {
  copies = @by_id.get(pile.id) else return 0
  copies.on(pile.side).size - (@dealt.get(pile) else 0)
}

fn Dealer.deal(edit self, pile: Pile) -> Seat? {
  at = try Size.of(@left(pile) - 1)
  @dealt.increment(pile)
  Seat { pile, at }
}

// There's no choice in a pile that's taken whole, since the order of a claim's records makes no
// difference. Returns none if that's true of them all. Each pile's seats have to be together.
fn Dealer.balance(self, take seats: List<Seat>) -> Balance? {
  var balance = Balance {}
  for run in seats.chunks_by(seat => (seat.pile.id[..], seat.pile.side)) {
    pile = run[0].pile
    records = @by_id[pile.id].on(pile.side)
    if run.size < records.size {
      balance.seats.extend(run)
    } else {
      for record in records { add_to(edit balance.rise, record, pile.side) }
    }
  }

  if balance.seats.is_empty() { none } else { Balance { ..balance, all_seats: seats } }
}

fn add_to(edit rise: List<i128>, record: Record, side: Side) {
  rise.grow_to(record.amounts.size, 0)
  for at, amount in record.amounts {
    if side == :inputs { rise[at] -= amount } else { rise[at] += amount }
  }
}

// Groups the balances that draw on the same piles, directly or through others.
fn tangles(balances: [Balance]) -> List<List<Balance>> {
  var groups = UnionFind(), first_user = Map<Pile, Size>()
  for at, balance in balances {
    for seat in balance.seats {
      _ = groups.union(at, first_user.get_or_insert(seat.pile, at))
    }
  }

  var by_group = Map<Size, List<Balance>>()
  for at, balance in balances { by_group.get_or_insert(groups.find(at), []).push(balance) }
  by_group.values()
}

// Without a referee, it only looks at the amounts that have to be conserved.
type Search {
  changeable: [Size],
  referee: Referee? = none,
  filled: Set<Seat> = Set(),
  tries_left: Size = max_tries,
}

// Tries each free copy in the first balance's `next` seat, and goes on to the seats after it. The
// copy that's already there is tried first, and one that's like an earlier one is skipped.
// allow(may-not-terminate): it goes one call deeper for each seat and each balance, and a tangle
// has at most `max_seats` of either.
fn Search.fill(
  edit self,
  edit piles: Map<Pile, List<Record>>,
  tangle: [Balance],
  next: Size,
) -> Bool {
  claim is_reordering(piles, old piles)
  claim result or piles == old piles

  balance = tangle.first() else return true
  seat = balance.seats.get(next)
    else return @is_met(piles, balance) and @fill(edit piles, tangle[1..], 0)

  @filled.add(seat)
  size = piles[seat.pile].size
  var tried = Set<(List<i128>, Text)>()
  for step in 0..size {
    invariant piles == old piles

    other = (seat.at + step) % size
    if step > 0 and @filled.has(Seat { ..seat, at: other }) { continue }
    if @tries_left == 0 { break }
    @tries_left -= 1
    if not tried.add(@traits(piles[seat.pile][other])) { continue }
    piles[seat.pile].swap(seat.at, other)
    if @fill(edit piles, tangle, next + 1) { return true }
    piles[seat.pile].swap(seat.at, other)
  }

  @filled.swap_remove(seat)
  false
}

// All that this search can tell copies apart by.
fn Search.traits(self, record: Record) -> (List<i128>, Text) {
  if @referee is none {
    (conserved(record, @changeable), "")
  } else {
    (conserved(record, []), record.account)
  }
}

fn Search.is_met(self, piles: Map<Pile, List<Record>>, balance: Balance) -> Bool {
  if @referee is some(referee) {
    return referee.flaws(piles, balance).is_within(balance.tolerance)
  }

  var rise = balance.rise
  for seat in balance.seats { add_to(edit rise, piles[seat.pile][seat.at], seat.pile.side) }
  without(rise, @changeable).all(amount => amount == 0)
}

// The claims above are written in terms of this definition.

spec fn is_reordering(now: Map<Pile, List<Record>>, before: Map<Pile, List<Record>>) -> Bool {
  every pile, records in now {
    before.get(pile) is some(was) and is_permutation(records, was)
  }
}
