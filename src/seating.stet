// Which copy is in each of a tangle's seats, and the steps that lead to README.md's rule for that.

part of tangles

// It numbers the tangle's piles from zero, in the order that the parties first use them.
type Seating {
  referee: Referee,
  piles: List<Size>,         // The number that each pile has outside the tangle.
  copies: List<List<Lot>>,   // Each pile's, in the order that it had them.
  seated: List<List<Size>>,  // Which of those is in each of the pile's seats.
  parties: List<Party>,
  missed: List<Goal> = [],  // The goals that a search has already failed to reach.
}

fn Seating.new(all_piles: [Pile], tangle: [Party], changeable: [Size]) -> Seating {
  from changeable

  var piles = List<Size>(), parties = copy tangle
  for edit party in parties {
    for edit pile in party.piles {
      number = piles.find(pile) else piles.size
      if number == piles.size { piles.push(pile) }
      pile = number
    }
  }

  copies = piles.map(number => {
    Pile { side, records, .. } = all_piles[number]
    records.map(record => Lot.of(record, side))
  })

  // Each try would take too long if it had to look at thousands of accounts.
  account = copies[0][0].account
  by_account = tangle.all(party => party.fixed.size <= max_seats)
    and (copies.any(lots => lots.any(lot => lot.account != account))
      or tangle.any(party => party.fixed.any(lot => lot.account != account)))

  for edit party in parties {
    if not by_account and party.fixed.size > 1 { party.fixed = [total_of(party.fixed)] }
  }

  parties.sort_with((a, b) => a.needs() < b.needs())
  seated = copies.map(lots => List<Size>.filled_by(lots.size, at => at))
  Seating { referee: Referee { changeable, by_account }, piles, copies, seated, parties }
}

// Two parties with the same needs are interchangeable. Those that are easiest to fill sort first.
fn Party.needs(self) -> (Bool, Size, [Size], [Lot]) {
  (@lacks_output, @piles.size, @piles[..], @fixed[..])
}

// The party that has each of each pile's seats, if one does.
fn Seating.owners(self) -> List<List<Size?>> {
  var owners = @seated.map(seats => List<Size?>.filled(seats.size, none))
  for number, party in @parties {
    for at, pile in party.piles { owners[pile][party.seats[at]] = number }
  }

  owners
}

fn Seating.lots_of(self, party: Party) -> List<read Lot> {
  var lots = List<read Lot>()
  lots.reserve(party.seats.size + party.fixed.size)
  for at, pile in party.piles { lots.push(@copies[pile][@seated[pile][party.seats[at]]]) }
  for lot in party.fixed { lots.push(lot) }
  lots
}

fn Seating.flaws_of(self, party: Party) -> Flaws {
  @referee.flaws(@lots_of(party), party.lacks_output)
}

fn Seating.flaws(self) -> Flaws {
  var flaws = Flaws {}
  for party in @parties { flaws = flaws.plus(@flaws_of(party)) }
  flaws
}

// Moves the copies from the seats that were guessed to the best that can be found.
fn Seating.settle(edit self) {
  if @flaws() == Flaws {} { return }

  // Improve the guess first. These steps are the cheapest, and all that can be done beside a real
  // error, where an exchange can still spare a move.
  totals_balance = @search_for(Goal { changes: none, accounts: :ignored })
  if totals_balance or @referee.by_account { @exchange() }

  guess = @seated
  @follow_rule()

  // A search may pick copies that need more moves than they have to.
  if @seated != guess { @exchange() }
}

// Of the choices that conserve what they must, takes one with the fewest changes, and of those one
// that needs no move. A search that gives up leaves the best that has been found.
fn Seating.follow_rule(edit self) {
  // The strictest goal rules out the most choices, so it can be reached where the others can't.
  least = @least_changes()
  is_best = @search_for(Goal { changes: least, accounts: :no_moves })
  if is_best { return }

  conserves = @search_for(Goal { changes: none, accounts: :any })
  if not conserves { return }

  _ = @search_for(Goal { changes: least, accounts: :any })
  while @flaws().changes > least {
    has_fewer = @search_for(Goal { changes: @flaws().changes - 1, accounts: :any })
    if not has_fewer { break }
  }

  changes = @flaws().changes
  needs_no_move = @search_for(Goal { changes, accounts: :no_moves })
  if not needs_no_move { _ = @search_for(Goal { changes, accounts: :no_strays }) }
}

// No seating has fewer changes than this. A party of one input and one output changes a measure
// unless they have the same amount of it, and there are only so many such matches to go round.
fn Seating.least_changes(self) -> Size {
  if @flaws().changes == 0 { return 0 }

  var lots = List<read Lot>(), pairs = 0
  for pile in @copies {
    for lot in pile { lots.push(lot) }
  }

  for party in @parties {
    if not party.lacks_output and @lots_of(party) is [a, b] and a.is_input != b.is_input {
      pairs += 1
      for lot in party.fixed { lots.push(lot) }
    }
  }

  @referee.changeable.sum(measure => max(pairs - matches(lots, measure), 0))
}

// How many of the inputs can each be given an output with the same amount of this measure.
fn matches(lots: [read Lot], measure: Size) -> Int {
  var spare = Map<i128, Int>(), found = 0
  for lot in lots {
    if lot.is_input { spare.increment(-lot.rise[measure]) }
  }

  for lot in lots {
    if not lot.is_input and edit spare.get(lot.rise[measure]) is some(count) and count > 0 {
      count -= 1
      found += 1
    }
  }

  found
}

// Reseats the copies to meet the goal, unless they already do. Returns false if it finds no way.
fn Seating.search_for(edit self, wanted: Goal) -> Bool {
  goal = wanted.simplified(@referee)
  if goal.is_met_by(@flaws()) { return true }
  if @missed.has(goal) { return false }
  @seated = search(self, goal) else {
    @missed.push(goal)
    return false
  }

  true
}

// Exchanges two records of a pile whenever that leaves fewer flaws, until no exchange does.
fn Seating.exchange(edit self) {
  owners = @owners()
  var flaws = @parties.map(party => @flaws_of(party))
  var tries_left = max_tries, has_improved = true
  while has_improved {
    has_improved = false
    for own, party in @parties {
      for at, seat in party.seats {
        pile = party.piles[at]
        for other in 0..owners[pile].size {
          if flaws[own] == Flaws {} { break }
          if owners[pile][other] == own { continue }
          if tries_left == 0 { return }
          tries_left -= 1

          @seated[pile].swap(seat, other)
          mine = @flaws_of(party)
          if mine < flaws[own] {
            // The other record may have had no claim or pair.
            rival = owners[pile][other] else own
            theirs = @flaws_of(@parties[rival])
            if mine.plus(theirs) < flaws[own].plus(flaws[rival]) {
              flaws[own] = mine
              flaws[rival] = theirs
              has_improved = true
              continue
            }
          }

          @seated[pile].swap(seat, other)
        }
      }
    }
  }
}
