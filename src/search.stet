// Looks for a seating that meets a goal. It never tries two that differ only in the order of a
// party's records, of parties that have the same needs, or of copies that are alike.

part of tangles

// Each party has to conserve what it must. `changes` is the most that they may have in all.
data Goal { changes: Size?, accounts: AccountRule }

type AccountRule =
  | ignored  // Only a claim's totals have to balance, whatever its accounts.
  | any
  | no_strays
  | no_moves  // Nor any strays.

// Leaves out what can make no difference, so that the same search isn't run twice.
fn Goal.simplified(self, referee: Referee) -> Goal {
  Goal {
    changes: if referee.changeable.is_empty() { none } else { @changes },
    accounts: if referee.by_account { @accounts } else { :ignored },
  }
}

fn Goal.is_met_by(self, flaws: Flaws) -> Bool {
  flaws.unbalanced == 0 and flaws.changes <= (@changes else flaws.changes) and match @accounts {
    :ignored | :any => true
    :no_strays => flaws.strays == 0
    :no_moves => flaws.strays == 0 and flaws.moves == 0
  }
}

// Copies of one pile that the goal can't tell apart. `left` counts those that haven't been picked.
data Kind { copy: Size, left: Size = 0 }

// The search fills the parties in rounds. Those from `next` up to `end` have the same needs, and
// are to have exactly this many changes.
data Round { next: Size, end: Size, changes: Size = 0 }

type Search {
  seating: read Seating,
  goal: Goal,
  referee: Referee,
  kinds: List<List<Kind>>,     // Each pile's.
  picks: List<List<Size>>,     // The kind in each of each party's seats.
  lots: List<List<read Lot>>,  // Each party's lots, with those picks.
  rounds: List<Round>,
  spare_changes: Size,
  tries_left: Size = max_tries,
}

// Returns the copy for each of each pile's seats.
fn search(seating: Seating, goal: Goal) -> List<List<Size>>? {
  (kinds, kind_of) = sort_into_kinds(seating, goal)
  var rounds = List<Round>()
  for at, party in seating.parties {
    if at == 0 or party.needs() != seating.parties[at - 1].needs() {
      rounds.push(Round { next: at, end: at })
    }

    rounds[rounds.size - 1].end += 1
  }

  var state = Search {
    seating,
    goal,
    referee: Referee { ..seating.referee, by_account: goal.accounts != :ignored },
    kinds,
    picks: seating.parties.map(party => party.seats),
    lots: seating.parties.map(party => seating.lots_of(party)),
    rounds,
    spare_changes: goal.changes else 0,
  }

  if state.start_round(0) { reseated(seating, state.picks, kind_of) } else { none }
}

// Returns each pile's kinds, and each copy's place among those. They're in the order that the
// parties have them now, so that the search starts from the present seating.
fn sort_into_kinds(seating: Seating, goal: Goal) -> (List<List<Kind>>, List<List<Size>>) {
  ignored = if goal.changes is none {
    seating.referee.changeable
  } else {
    seating.referee.changeable[..0]
  }

  var kinds = List.filled(seating.piles.size, List<Kind>())
  var kind_of = seating.copies.map(lots => List<Size>.filled(lots.size, 0))
  for pile, owners in seating.owners() {
    var by_traits = Map<Traits, Size>()
    edit own = kinds[pile]
    var seats = List<Size>.filled_by(owners.size, seat => seat)
    seats.sort_by(seat => owners[seat] else seating.parties.size)
    for seat in seats {
      number = seating.seated[pile][seat]
      lot = seating.copies[pile][number]
      account = if goal.accounts == :ignored { "" } else { lot.account[..] }
      kind = by_traits.get_or_insert((without(lot.rise, ignored), account), own.size)
      if kind == own.size { own.push(Kind { copy: number }) }
      own[kind].left += 1
      kind_of[pile][number] = kind
    }
  }

  (kinds, kind_of)
}

// In these methods, `at` is the round's position in `rounds`.
fn Search.start_round(edit self, at: Size) -> Bool {
  round = @rounds.get(at) else return true
  @serve(round, at, 0)
}

// Fills the round's next party, or else puts off all that remain until a later round, in which each
// has one more change. Few choices leave an amount as it was, so those are cheapest to try first.
// allow(may-not-terminate): each call that goes deeper uses up a try or a spare change.
fn Search.serve(edit self, round: Round, at: Size, lowest: Size) -> Bool {
  if round.next == round.end { return @start_round(at + 1) }
  if @fill(round, at, 0, lowest) { return true }

  waiting = round.end - round.next
  if waiting > @spare_changes or round.changes == @most_changes(round.next) or @tries_left == 0 {
    return false
  }

  @spare_changes -= waiting
  @rounds.push(Round { ..round, changes: round.changes + 1 })
  if @start_round(at + 1) { return true }
  _ = @rounds.pop()
  @spare_changes += waiting
  false
}

// If a party has no home, each of its accounts has changes of its own.
fn Search.most_changes(self, party: Size) -> Int {
  lots = @lots[party]
  inputs = lots.count(lot => lot.is_input)
  has_home = not @referee.by_account or inputs == 1 or lots.size - inputs == 1
  @referee.changeable.size * if has_home { 1 } else { lots.size }
}

// Tries each kind from `lowest` on in one of the next party's seats, and goes on to the seats after
// it. The kinds never fall within a party's seats in one pile, or from one party of a round to the
// next in their first seats.
// allow(may-not-terminate): each call that goes deeper uses up a try.
fn Search.fill(edit self, round: Round, at: Size, seat: Size, lowest: Size) -> Bool {
  piles = @seating.parties[round.next].piles[..]
  if seat == piles.size {
    rest = Round { ..round, next: round.next + 1 }
    return @fits(round) and @serve(rest, at, @picks[round.next][0])
  }

  // There have to be enough copies for its other seats, and for the parties that can't be put off.
  pile = piles[seat]
  same_pile = piles[seat..].count(each => each == pile)
  parties = if seat == 0 { max(round.end - round.next - @spare_changes, 1) } else { 1 }
  for kind in lowest..leaving(@kinds[pile], same_pile * parties) {
    if @kinds[pile][kind].left == 0 { continue }
    if @tries_left == 0 { break }
    @tries_left -= 1

    @kinds[pile][kind].left -= 1
    @picks[round.next][seat] = kind
    @lots[round.next][seat] = @seating.copies[pile][@kinds[pile][kind].copy]
    if @fill(round, at, seat + 1, if same_pile > 1 { kind } else { 0 }) { return true }
    @kinds[pile][kind].left += 1
  }

  false
}

// Returns how many kinds have at least `needed` copies left, counting those of the later kinds.
fn leaving(kinds: [Kind], needed: Int) -> Size {
  var found = 0
  for at, kind in reverse kinds {
    found += kind.left
    if found >= needed { return at + 1 }
  }

  0
}

fn Search.fits(self, round: Round) -> Bool {
  (lots, lacks_output) = (@lots[round.next][..], @seating.parties[round.next].lacks_output)

  // The totals rule out most choices, and are much quicker to check than each account.
  totals = @referee.in_amounts(lots, lacks_output)
  if totals.unbalanced > 0 or (@goal.changes is not none and totals.changes > round.changes) {
    return false
  }

  flaws = @referee.flaws(lots, lacks_output)
  @goal.is_met_by(flaws) and (@goal.changes is none or flaws.changes == round.changes)
}

// Gives each seat a copy of the kind that was picked for it, and leaves the others where it can.
fn reseated(seating: Seating, picks: [List<Size>], kind_of: [List<Size>]) -> List<List<Size>> {
  var wanted = seating.seated.map(seats => List<Size?>.filled(seats.size, none))
  for number, party in seating.parties {
    for at, pile in party.piles { wanted[pile][party.seats[at]] = picks[number][at] }
  }

  var seated = seating.seated
  for pile, edit seats in seated { fetch_wanted(edit seats, wanted[pile], kind_of[pile]) }
  seated
}

fn fetch_wanted(edit seated: [Size], wanted: [Size?], kind_of: [Size]) {
  for seat in 0..seated.size {
    for other in 0..seated.size {
      if wanted[seat] is none or wanted[seat] == kind_of[seated[seat]] { break }
      kind = kind_of[seated[other]]
      if wanted[seat] == kind and wanted[other] != kind { seated.swap(seat, other) }
    }
  }
}
