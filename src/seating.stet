// Which copy is in each of a tangle's seats, and the steps that lead to README.md's rule for that.

part of tangles

// The seats and the copies are numbered, pile by pile, so that a try looks nothing up by its id.
type Seating {
  referee: Referee,
  spans: Map<Pile, Span>,
  copies: List<Lot>,
  seated: List<Size>,  // The number of the copy in each seat.
  parties: List<Party>,
  missed: List<Goal> = [],  // The goals that a search has already failed to reach.
}

// The numbers of one pile's seats, and of its copies.
data Span { start: Size, end: Size }

// A balance, with its seats numbered. Two that have the same shape are interchangeable.
data Party { shape: Shape, seats: List<Size> }

// `piles` has the pile of each seat. The order puts the shapes that are easiest to fill first.
data Shape { lacks_output: Bool, size: Size, piles: List<Span>, fixed: List<Lot> }

Span is Ordered
Shape is Ordered

fn Seating.new(piles: Map<Pile, List<Record>>, tangle: [Balance], changeable: [Size]) -> Seating {
  from changeable

  var spans = Map<Pile, Span>(), copies = List<Lot>(), parties = List<Party>()
  for balance in tangle {
    for seat in balance.seats {
      if spans.has(seat.pile) { continue }
      start = copies.size
      for record in piles[seat.pile] { copies.push(Lot.of(record, seat.pile.side)) }
      spans[seat.pile] = Span { start, end: copies.size }
    }
  }

  // Each try would take too long if it had to look at thousands of accounts.
  account = copies[0].account
  by_account = tangle.all(balance => balance.fixed.size <= max_seats)
    and (copies.any(lot => lot.account != account)
      or tangle.any(balance => balance.fixed.any(lot => lot.account != account)))

  for balance in tangle {
    shape = Shape {
      lacks_output: balance.lacks_output,
      size: balance.seats.size,
      piles: balance.seats.map(seat => spans[seat.pile]),
      fixed: if by_account or balance.fixed.is_empty() {
        balance.fixed
      } else {
        [total_of(balance.fixed)]
      },
    }

    seats = List<Size>.filled_by(shape.size, at => shape.piles[at].start + balance.seats[at].at)
    parties.push(Party { shape, seats })
  }

  parties.sort_with((a, b) => a.shape < b.shape)
  seated = List<Size>.filled_by(copies.size, at => at)
  Seating { referee: Referee { changeable, by_account }, spans, copies, seated, parties }
}

fn Seating.lots_of(self, party: Party) -> List<read Lot> {
  var lots = List<read Lot>()
  lots.reserve(party.seats.size + party.shape.fixed.size)
  for seat in party.seats { lots.push(@copies[@seated[seat]]) }
  for lot in party.shape.fixed { lots.push(lot) }
  lots
}

fn Seating.flaws_of(self, party: Party) -> Flaws {
  @referee.flaws(@lots_of(party), party.shape.lacks_output)
}

fn Seating.flaws(self) -> Flaws {
  var flaws = Flaws {}
  for party in @parties { flaws = flaws.plus(@flaws_of(party)) }
  flaws
}

fn Seating.settle(edit self) {
  if @flaws() == Flaws {} { return }

  // These steps are the cheapest, and all that can be done beside a real error.
  if @reach(Goal { changes: none, accounts: :ignored }) or @referee.by_account { @exchange() }

  // A search may pick copies that need more moves than they have to.
  guess = @seated
  @follow_rule()
  if @seated != guess { @exchange() }
}

// Of the choices that conserve what they must, takes one with the fewest changes, and of those one
// that needs no move. A search that gives up leaves the best that has been found.
fn Seating.follow_rule(edit self) {
  // The strictest goal rules out the most choices, so it can be reached where the others can't.
  least = @least_changes()
  if @reach(Goal { changes: least, accounts: :no_moves }) { return }
  if not @reach(Goal { changes: none, accounts: :any }) { return }

  _ = @reach(Goal { changes: least, accounts: :any })
  while @flaws().changes > least {
    if not @reach(Goal { changes: @flaws().changes - 1, accounts: :any }) { break }
  }

  changes = @flaws().changes
  if not @reach(Goal { changes, accounts: :no_moves }) {
    _ = @reach(Goal { changes, accounts: :no_strays })
  }
}

// No seating has fewer changes than this. A party of one input and one output changes a measure
// unless they have the same amount of it, and there are only so many such matches to go round.
fn Seating.least_changes(self) -> Size {
  if @flaws().changes == 0 { return 0 }

  var lots = List<read Lot>(), pairs = 0
  for lot in @copies { lots.push(lot) }
  for party in @parties {
    if not party.shape.lacks_output and @lots_of(party) is [a, b] and a.is_input != b.is_input {
      pairs += 1
      for lot in party.shape.fixed { lots.push(lot) }
    }
  }

  @referee.changeable.sum(measure => max(pairs - matches(lots, measure), 0))
}

// How many of the inputs can each be given an output with the same amount of this measure.
fn matches(lots: [read Lot], measure: Size) -> Int {
  var spare = Map<i128, Int>(), found = 0
  for lot in lots {
    if lot.is_input { spare.increment(-lot.rise[measure]) }
  }

  for lot in lots {
    if not lot.is_input and edit spare.get(lot.rise[measure]) is some(count) and count > 0 {
      count -= 1
      found += 1
    }
  }

  found
}

// Returns whether the seating meets the goal, after a search if it needed one.
fn Seating.reach(edit self, wanted: Goal) -> Bool {
  goal = wanted.simplified(@referee)
  if goal.is_met_by(@flaws()) { return true }
  if @missed.has(goal) { return false }
  @seated = search(self, goal) else {
    @missed.push(goal)
    return false
  }

  true
}

// Exchanges two records of a pile whenever that leaves fewer flaws, until no exchange does.
fn Seating.exchange(edit self) {
  var owners = List<Size?>.filled(@seated.size, none)
  for at, party in @parties {
    for seat in party.seats { owners[seat] = at }
  }

  var flaws = @parties.map(party => @flaws_of(party))
  var tries_left = max_tries, has_improved = true
  while has_improved {
    has_improved = false
    for own, party in @parties {
      for at, seat in party.seats {
        pile = party.shape.piles[at]
        for other in pile.start..pile.end {
          if flaws[own] == Flaws {} { break }
          if owners[other] == own { continue }
          if tries_left == 0 { return }
          tries_left -= 1

          @seated.swap(seat, other)
          mine = @flaws_of(party)
          if mine < flaws[own] {
            // The other record may have had no claim or pair.
            rival = owners[other] else own
            theirs = @flaws_of(@parties[rival])
            if mine.plus(theirs) < flaws[own].plus(flaws[rival]) {
              flaws[own] = mine
              flaws[rival] = theirs
              has_improved = true
              continue
            }
          }

          @seated.swap(seat, other)
        }
      }
    }
  }
}
