// Looks for a seating that meets a goal.

part of tangles

type Goal =
  | totals               // Each party conserves what it must overall, whatever its accounts.
  | within(List<Flaws>)  // The most that may be left wrong with each party.

type Search {
  seating: read Seating,
  goal: Goal,
  seated: List<Size>,
  filled: Set<Size> = Set(),
  tries_left: Size = max_tries,
}

// Returns the number of the copy for each seat.
fn search(seating: Seating, goal: Goal) -> List<Size>? {
  var state = Search { seating, goal, seated: seating.seated }
  if state.fill(0, 0) { state.seated } else { none }
}

// Tries each free copy in one of a party's seats, and goes on to the seats after it. The copy
// that's already there is tried first, and one that's like an earlier one is skipped.
// allow(may-not-terminate): it goes one call deeper for each seat and each party, and a tangle has
// at most `max_seats` of either.
fn Search.fill(edit self, number: Size, next: Size) -> Bool {
  party = @seating.parties.get(number) else return true
  seat = party.seats.get(next) else return @fits(number) and @fill(number + 1, 0)

  @filled.add(seat)
  Span { start, end } = party.shape.piles[next]
  var tried = Set<(List<i128>, Text)>()
  for step in 0..end - start {
    other = start + (seat - start + step) % (end - start)
    if step > 0 and @filled.has(other) { continue }
    if @tries_left == 0 { break }
    @tries_left -= 1
    if not tried.add(@traits(@seating.copies[@seated[other]])) { continue }
    @seated.swap(seat, other)
    if @fill(number, next + 1) { return true }
    @seated.swap(seat, other)
  }

  @filled.swap_remove(seat)
  false
}

// All that this search can tell copies apart by.
fn Search.traits(self, lot: Lot) -> (List<i128>, Text) {
  if @goal is :totals {
    (without(lot.rise, @seating.referee.changeable), "")
  } else {
    (lot.rise, lot.account)
  }
}

fn Search.fits(self, number: Size) -> Bool {
  party = @seating.parties[number]
  var lots = List<read Lot>()
  for seat in party.seats { lots.push(@seating.copies[@seated[seat]]) }
  for lot in party.shape.fixed { lots.push(lot) }
  match @goal {
    :totals => @seating.referee.in_amounts(lots).unbalanced == 0
    :within(most) => @seating.referee.flaws(lots).is_within(most[number])
  }
}
