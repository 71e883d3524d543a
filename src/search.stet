// Looks for a seating that meets a goal. It never tries two that differ only in the order of a
// party's records, or of copies that are alike.

part of tangles

type Goal =
  | totals               // Each party conserves what it must overall, whatever its accounts.
  | within(List<Flaws>)  // The most that may be left wrong with each party.

// Copies of one pile that the goal can't tell apart. `left` counts those that haven't been picked.
data Kind { copy: Size, left: Size = 0 }

type Search {
  seating: read Seating,
  goal: Goal,
  kinds: List<List<Kind>>,     // Each pile's, under the number of its first seat.
  picks: List<List<Size>>,     // The kind in each of each party's seats.
  lots: List<List<read Lot>>,  // Each party's lots, with those picks.
  tries_left: Size = max_tries,
}

// Returns the number of the copy for each seat.
fn search(seating: Seating, goal: Goal) -> List<Size>? {
  (kinds, kind_of) = sort_into_kinds(seating, goal)
  var state = Search {
    seating,
    goal,
    kinds,
    picks: seating.parties.map(party => party.seats),
    lots: seating.parties.map(party => seating.lots_of(party)),
  }

  if state.fill(0, 0, 0) { reseated(seating, state.picks, kind_of) } else { none }
}

// Returns each pile's kinds, and each copy's place among those. They're in the order that the
// parties have them now, so that the search starts from the present seating.
fn sort_into_kinds(seating: Seating, goal: Goal) -> (List<List<Kind>>, List<Size>) {
  ignored = if goal is :totals {
    seating.referee.changeable
  } else {
    seating.referee.changeable[..0]
  }

  var kinds = List.filled(seating.copies.size, List<Kind>())
  var kind_of = List<Size>.filled(seating.copies.size, 0)
  var ranks = List.filled(seating.copies.size, seating.parties.size)
  for at, party in seating.parties {
    for seat in party.seats { ranks[seating.seated[seat]] = at }
  }

  for _, pile in seating.spans {
    var by_traits = Map<(List<i128>, Str), Size>()
    edit own = kinds[pile.start]
    for number in seating.seated[pile.start..pile.end].sorted_by(number => ranks[number]) {
      lot = seating.copies[number]
      account = if goal is :totals { "" } else { lot.account[..] }
      kind = by_traits.get_or_insert((without(lot.rise, ignored), account), own.size)
      if kind == own.size { own.push(Kind { copy: number }) }
      own[kind].left += 1
      kind_of[number] = kind
    }
  }

  (kinds, kind_of)
}

// Tries each kind from `lowest` on in one of a party's seats, and goes on to the seats after it.
// The kinds never fall within a party's seats in one pile.
// allow(may-not-terminate): each call that goes deeper uses up a try.
fn Search.fill(edit self, party: Size, seat: Size, lowest: Size) -> Bool {
  if party == @seating.parties.size { return true }
  piles = @seating.parties[party].shape.piles[..]
  pile = piles.get(seat) else return @fits(party) and @fill(party + 1, 0, 0)

  same_pile = piles[seat..].count(each => each == pile)
  for kind in lowest..leaving(@kinds[pile.start], same_pile) {
    if @kinds[pile.start][kind].left == 0 { continue }
    if @tries_left == 0 { break }
    @tries_left -= 1

    @kinds[pile.start][kind].left -= 1
    @picks[party][seat] = kind
    @lots[party][seat] = @seating.copies[@kinds[pile.start][kind].copy]
    if @fill(party, seat + 1, if same_pile > 1 { kind } else { 0 }) { return true }
    @kinds[pile.start][kind].left += 1
  }

  false
}

// Returns how many kinds have at least `needed` copies left, counting those of the later kinds.
fn leaving(kinds: [Kind], needed: Int) -> Size {
  var found = 0
  for at, kind in reverse kinds {
    found += kind.left
    if found >= needed { return at + 1 }
  }

  0
}

fn Search.fits(self, party: Size) -> Bool {
  // The totals rule out most choices, and are much quicker to check than each account.
  if @seating.referee.in_amounts(@lots[party]).unbalanced > 0 { return false }
  :within(most) = @goal else return true
  @seating.referee.flaws(@lots[party]).is_within(most[party])
}

// Gives each seat a copy of the kind that was picked for it, and leaves the others where it can.
fn reseated(seating: Seating, picks: [List<Size>], kind_of: [Size]) -> List<Size> {
  var seated = seating.seated, wanted = List<Size?>.filled(seated.size, none)
  for number, party in seating.parties {
    for at, seat in party.seats { wanted[seat] = picks[number][at] }
  }

  for _, pile in seating.spans {
    for seat in pile.start..pile.end {
      for other in pile.start..pile.end {
        if wanted[seat] is none or wanted[seat] == kind_of[seated[seat]] { break }
        kind = kind_of[seated[other]]
        if wanted[seat] == kind and wanted[other] != kind { seated.swap(seat, other) }
      }
    }
  }

  seated
}
