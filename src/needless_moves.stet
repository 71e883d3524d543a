// Once the amounts have been settled, a tangle may still have records in the wrong seats, which
// would be listed as moves that never happened. This puts those right where it can.

part of tangles

// What a choice of records leaves to be listed, with what matters most first. `unbalanced` counts
// the claims and pairs that would be blamed whatever moves are permitted, and `inexact` those that
// change any amount.
data Flaws { unbalanced: Int = 0, inexact: Int = 0, moves: Int = 0 }

Flaws is Ordered

fn Flaws.plus(self, other: Flaws) -> Flaws {
  Flaws {
    unbalanced: @unbalanced + other.unbalanced,
    inexact: @inexact + other.inexact,
    moves: @moves + other.moves,
  }
}

fn Flaws.is_within(self, most: Flaws) -> Bool {
  @unbalanced <= most.unbalanced and @inexact <= most.inexact and @moves <= most.moves
}

// `by_id` is only there for the records that have an id to themselves, and so aren't in a pile.
type Referee { by_id: read Map<Text, Copies>, changeable: [Size] }

fn Referee.on(self, piles: Map<Pile, List<Record>>, pile: Pile) -> [Record] {
  if piles.get(pile) is some(records) { records } else { @by_id[pile.id].on(pile.side) }
}

// Whether the tangle is small enough to work on, and has more than one account.
fn Referee.has_say(self, piles: Map<Pile, List<Record>>, tangle: [Balance]) -> Bool {
  if tangle.sum(balance => balance.all_seats.size) > max_seats { return false }

  first = tangle[0].seats[0].pile
  account = piles[first][0].account
  tangle.any(
    balance => balance.all_seats.any(
      seat => @on(piles, seat.pile).any(record => record.account != account)
    )
  )
}

fn Referee.flaws(self, piles: Map<Pile, List<Record>>, balance: Balance) -> Flaws {
  var sources = List<Record>(), results = List<Record>()
  for seat in balance.all_seats {
    edit side = if seat.pile.side == :inputs { sources } else { results }
    side.push(@on(piles, seat.pile)[seat.at])
  }

  if home_of(sources, results, lacks_output: false) is some(home) {
    moves = sources.count(record => record.account != home)
      + results.count(record => record.account != home)
    return Flaws { ..@in_amounts(sources, results), moves }
  }

  parts = divide(sources, results)
  worst =
    parts.map(part => @in_amounts(part.sources, part.results)).max() else panic("it has records")
  if has_new_account(parts) { Flaws { ..worst, unbalanced: 1 } } else { worst }
}

fn Referee.in_amounts(self, sources: [Record], results: [Record]) -> Flaws {
  var rise = List<i128>()
  for record in sources { add_to(edit rise, record, :inputs) }
  for record in results { add_to(edit rise, record, :outputs) }
  inexact = Int(rise.any(amount => amount != 0))
  Flaws { unbalanced: Int(without(rise, @changeable).any(amount => amount != 0)), inexact }
}

// Reorders the tangle's piles to need fewer moves, but never at the cost of the amounts.
fn Referee.settle(self, edit piles: Map<Pile, List<Record>>, tangle: [Balance]) {
  claim is_reordering(piles, old piles)

  if not @has_say(piles, tangle) { return }
  flaws = @exchange(edit piles, tangle)

  // A split or a merge may only come right if several of its records change at once.
  if tangle.all(balance => balance.all_seats.size <= 2) { return }
  is_unbalanced = flaws.any(each => each.unbalanced > 0)
  if not is_unbalanced and flaws.all(each => each.moves == 0) { return }

  if @search(edit piles, tangle, flaws, 0) { return }
  if is_unbalanced and @search(edit piles, tangle, flaws, max_seats) {
    _ = @exchange(edit piles, tangle)
  }
}

// Looks for an order in which everything balances, and what was exact still is. Each claim or pair
// may need up to `moves` moves.
fn Referee.search(
  self,
  edit piles: Map<Pile, List<Record>>,
  tangle: [Balance],
  flaws: [Flaws],
  moves: Int,
) -> Bool {
  claim is_reordering(piles, old piles)

  goals = List.filled_by(tangle.size, at => Balance {
    ..tangle[at],
    tolerance: Flaws { inexact: flaws[at].inexact, moves },
  })

  var search = Search { changeable: @changeable, referee: self }
  search.fill(edit piles, goals, 0)
}

// Exchanges two records of a pile whenever that leaves fewer flaws, until no exchange does.
// Returns the flaws that are left in each balance.
fn Referee.exchange(self, edit piles: Map<Pile, List<Record>>, tangle: [Balance]) -> List<Flaws> {
  claim is_reordering(piles, old piles)

  var owners = Map<Seat, Size>()
  for at, balance in tangle {
    for seat in balance.seats { owners[seat] = at }
  }

  var flaws = tangle.map(balance => @flaws(piles, balance))
  var tries_left = max_tries, has_improved = true
  while has_improved {
    has_improved = false
    for seat, own in owners {
      for other in 0..piles[seat.pile].size {
        if flaws[own] == Flaws {} { break }
        if tries_left == 0 { return flaws }
        tries_left -= 1

        piles[seat.pile].swap(seat.at, other)
        mine = @flaws(piles, tangle[own])
        if mine < flaws[own] {
          // The other record may have had no claim or pair, or the same one.
          rival = owners.get(Seat { ..seat, at: other }) else own
          theirs = @flaws(piles, tangle[rival])
          if mine.plus(theirs) < flaws[own].plus(flaws[rival]) {
            flaws[own] = mine
            flaws[rival] = theirs
            has_improved = true
            continue
          }
        }

        piles[seat.pile].swap(seat.at, other)
      }
    }
  }

  flaws
}
