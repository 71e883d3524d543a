// Shortens a statement that has a discrepancy for every row. It takes the number of rows as an
// optional argument.

import reconcile { Ledger, Plan, Record, Report, Stage }
import ./harness { WrongAnswer, check_time, row_count }

fn rows(count: Size, cents: Int) -> List<Record> {
  List.filled_by(count, at => Record { id: "a{at}", amounts: [cents] })
}

// The best of several runs, since the machine may be busy.
fn time_of(write: fn() -> Text) -> Duration {
  var best = 1h
  for _ in 0..5 {
    start = Clock.monotonic()
    _ = write()
    best = min(best, Clock.monotonic() - start)
  }

  best
}

fn main() {
  count = row_count(usual: 200_000)
  var ledger = Ledger(Plan { measures: ["cents"], stages: [Stage { name: "load" }] })
  _ = ledger.submit(Report { stage: "load", inputs: rows(count, 1), outputs: rows(count, 2) })
  bridge = ledger.bridge()

  statement = bridge.short_statement()
  expected: List<Text> = [
    "records cents",
    "{count} {count} Opening",
    "0 +{count} ! load: changed cents without permission, {count.with_commas()} times",
    "{count} {2 * count} After load",
    "{count} {2 * count} Closing",
    "{count.with_commas()} discrepancies",
  ]
  if statement.lines().map(line => line.words().list().join(" ")) != expected {
    fail WrongAnswer { case: statement }
  }

  (short, full) = (time_of(() => bridge.short_statement()), time_of(() => bridge.statement()))
  check_time("the short statement", short, limit: full)
  Console.print("short: {short}, full: {full}")
}
