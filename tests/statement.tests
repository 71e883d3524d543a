// The full statement.

import reconcile { Bridge, Item, Ledger, Plan, Record, Report, Stage, Totals }
import ../src/samples { rows }
import ./conversions { bridge_of, load }
import ./jumbles { Jumble, all_but_change }
import ./statement_reader { check_sums }

test "a statement totals what's permitted, and lists each discrepancy" {
  var ledger = Ledger(Plan {
    measures: ["cents"],
    stages: [Stage { name: "clean", may: [:reject("test"), :split] }, Stage { name: "load" }],
  })

  _ = ledger.submit(Report {
    stage: "clean",
    inputs: rows("a=10 b=20 c=30 s=1 t=2"),
    outputs: rows("a=15 b=15 c1=12"),
    claims: [
      :rejected("s", "test"),
      :rejected("t", "test"),
      :rejected("u", "test"),
      :split("c", ["c1", "c2"]),
    ],
  })

  _ = ledger.submit(Report {
    stage: "load",
    inputs: rows("a=15 b=15"),
    outputs: rows("b=15 b=15 b=15 z=3"),
    claims: [:renamed("a", "b")],
  })

  expect ledger.bridge().statement() == """
    records  cents
          5     63  Opening
         +1      0    clean: split, 1 time
         -2     -3    clean: rejected (test), 2 times
         -1    -18  ! clean: never wrote c2, which it claims to have made from c
          0      0  ! clean: claims u, which it didn't read or has already accounted for
          0     +5  ! clean: changed cents without permission, a -> a
          0     -5  ! clean: changed cents without permission, b -> b
          3     42  After clean
         -1    -12  ! load, on arrival: lost c1
          0      0  ! load: renamed without permission, a -> b
         +1    +15  ! load: an extra copy of b
         +1     +3  ! load: z came from nowhere
          0      0  ! load: several records have the id b
          4     48  After load
          4     48  Closing
    9 discrepancies

    """
}

test "records need no amounts, and an id can't forge a line" {
  var ledger = Ledger(Plan { stages: [Stage { name: "load" }] })
  _ = ledger.submit(Report { stage: "load", inputs: [Record { id: "a\nb" }], outputs: [] })
  expect ledger.bridge().statement() == """
    records
          1  Opening
         -1  ! load: lost a\u{fffd}b
          0  After load
          0  Closing
    1 discrepancy

    """
}

test "a statement shows totals and changes beyond the range of one amount" {
  (most, least) = (Int.max_value(), Int.min_value())
  expect bridge_of([load("a={most} b={most}", "a={most} b={least}")]).statement() == """
    records                  cents
          2   18446744073709551614  Opening
          0  -18446744073709551615  ! load: changed cents without permission, b -> b
          2                     -1  After load
          2                     -1  Closing
    1 discrepancy

    """
}

fn remapped() -> Bridge {
  report = load("a=1@A b=2@A c=4@B d=8@C e=16@B f=32@B", "a=1@B b=2@B c=4@A d=8@B e=17@D", [
    :rejected("f", "test"),
  ])
  bridge_of([report], [:move("A", "B"), :move("B", "A"), :move("C", "B"), :reject("test")])
}

test "in the whole statement, a stage's permitted moves share a line" {
  expect remapped().statement() == """
    records  cents
          6     63  Opening
         -1    -32    load: rejected (test), 1 time
          0      0    load: moved between accounts, 4 times
          0     +1  ! load: changed cents in B without permission, e -> e
          0      0  ! load: moved e from B to D without permission
          5     32  After load
          5     32  Closing
    2 discrepancies

    """
}

test "in an account's statement, permitted moves have a line for each pair of accounts" {
  expect remapped().account("B")?.statement() == """
    records  cents
          3     52  Opening
         -1    -32    load: rejected (test), 1 time
         +2     +3    load: moved from A to B, 2 times
         -1     -4    load: moved from B to A, 1 time
         +1     +8    load: moved from C to B, 1 time
          0     +1  ! load: changed cents in B without permission, e -> e
         -1    -17  ! load: moved e from B to D without permission
          3     11  After load
          3     11  Closing
    2 discrepancies

    """
}

test "without accounts, the empty account's statement is the whole one" {
  bridge = bridge_of([load("a=1 b=2 t=3", "a=2 z=1", [:rejected("t", "test")])], [:reject("test")])
  expect bridge.account("")?.statement() == bridge.statement()
  expect bridge.account("")?.items() == bridge.items
}

test "a statement has a line for each discrepancy, and its lines add up" (
  first: Jumble,
  second: Jumble,
) {
  bridge = bridge_of([first.report("1"), second.report("2")], all_but_change)
  check_statement(bridge.statement(), bridge.discrepancies(), bridge.closing)
  for row in bridge.summary().rows {
    account = try bridge.account(row.account)
    check_statement(account.statement(), account.discrepancies(), account.closing)
  }
}

fn check_statement(statement: Str, discrepancies: [Item], closing: Totals) {
  expect statement.lines().filter_map(line => line.cut_text("! ").1).map(label => "{label}")
    == discrepancies.map(item => "{item}")
  check_sums(statement, closing)
}
