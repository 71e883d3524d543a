// Counts what judge.stet would list for a choice of records, without making the items.

part of tangles

// A record, or the total of several that are in one account and on one side of a claim. `rise` is
// what it adds to the claim's amounts, so it's negative for an input.
data Lot { is_input: Bool, account: Text, records: Int, rise: List<i128> }

Lot is Ordered

fn Lot.of(record: Record, side: Side) -> Lot {
  is_input = side == :inputs
  rise = record.amounts.map(amount => if is_input { -i128(amount) } else { i128(amount) })
  Lot { is_input, account: record.account, records: 1, rise }
}

fn totals_by_account(take lots: List<Lot>) -> List<Lot> {
  var totals = lots
  if totals.size < 2 { return totals }
  totals.sort()
  totals.chunks_by(lot => (lot.is_input, lot.account[..])).map(total_of)
}

// The total is on the first lot's side, and in its account.
fn total_of(lots: [Lot]) -> Lot {
  Lot {
    ..lots[0],
    records: lots.sum(lot => lot.records),
    rise: List.filled_by(lots[0].rise.size, measure => lots.sum(lot => lot.rise[measure])),
  }
}

// What a choice of records leaves to be listed, with what matters most first. `unbalanced` counts
// the claims and pairs that change a measure that they may not, and `changes` each change of an
// amount. `strays` counts those that are forbidden for writing to a new account.
data Flaws { unbalanced: Int = 0, changes: Int = 0, strays: Int = 0, moves: Int = 0 }

Flaws is Ordered

fn Flaws.plus(self, other: Flaws) -> Flaws {
  Flaws {
    unbalanced: @unbalanced + other.unbalanced,
    changes: @changes + other.changes,
    strays: @strays + other.strays,
    moves: @moves + other.moves,
  }
}

// Unless it goes `by_account`, it only looks at the totals of a claim or a pair.
data Referee { changeable: [Size], by_account: Bool }

// The lots are those of one claim or pair.
fn Referee.flaws(self, lots: [read Lot], lacks_output: Bool) -> Flaws {
  if not @by_account { return @in_amounts(lots, lacks_output) }
  if home_among(lots, lacks_output) is some(home) {
    moves = lots.sum(lot => if lot.account == home { 0 } else { lot.records })
    return Flaws { ..@in_amounts(lots, lacks_output), moves }
  }

  var flaws = Flaws {}
  sorted = lots.sorted_by(lot => lot.account[..])
  for part in sorted.chunks_by(lot => lot.account[..]) {
    own = @in_amounts(part, lacks_output)
    flaws.unbalanced = max(flaws.unbalanced, own.unbalanced)
    flaws.changes += own.changes
    if not part.any(lot => lot.is_input) { flaws.strays = 1 }
  }

  flaws
}

// A claim that lacks an output is listed with no change, since that output takes the difference.
fn Referee.in_amounts(self, lots: [read Lot], lacks_output: Bool) -> Flaws {
  var flaws = Flaws {}
  if lacks_output { return flaws }
  for measure in 0..lots[0].rise.size {
    if lots.sum(lot => lot.rise[measure]) == 0 { continue }
    flaws.changes += 1
    if not @changeable.has(measure) { flaws.unbalanced = 1 }
  }

  flaws
}

fn home_among(lots: [read Lot], lacks_output: Bool) -> Str? {
  choose_home(
    spread_of(lots, is_input: true),
    () => spread_of(lots, is_input: false),
    lacks_output,
    account => lots.any(lot => lot.is_input and lot.account == account),
  )
}

fn spread_of(lots: [read Lot], is_input: Bool) -> Spread {
  var spread = Spread.nowhere
  for lot in lots {
    if lot.is_input == is_input { spread = spread.plus(:one(lot.account)) }
  }

  spread
}
