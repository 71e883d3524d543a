// The statement that fits on a page.

import reconcile { Item, Ledger, Plan, Record, Report, Stage }
import ./conversions { bridge_of, load, passed, sum }
import ./jumbles { Jumble, all_but_change }
import ./statement_reader { Printed, check_sums, rows_of }

test "discrepancies of one kind share a line, but not in the full statement" {
  bridge = bridge_of([load("a=100 b=20 c=3 d=7", "d=7")])
  expect bridge.statement().count("! load: lost") == 3
  expect bridge.short_statement() == """
    records  cents
          4    130  Opening
         -3   -123  ! load: lost, 3 times
          1      7  After load
          1      7  Closing
    3 discrepancies

    """
}

test "losses on arrival and within a stage have separate lines" {
  reports = [passed("extract", "a=1 b=2 c=4 d=8 e=16"), load("c=4 d=8 e=16", "e=16")]
  expect bridge_of(reports).short_statement() == """
    records  cents
          5     31  Opening
          5     31  After extract
         -2     -3  ! load, on arrival: lost, 2 times
         -2    -12  ! load: lost, 2 times
          1     16  After load
          1     16  Closing
    4 discrepancies

    """
}

test "each measure has its own line, and a kind that occurs once keeps its ids" {
  var ledger = Ledger(Plan { measures: ["cents", "kg"], stages: [Stage { name: "load" }] })
  _ = ledger.submit(Report {
    stage: "load",
    inputs: [Record { id: "a", amounts: [100, 1] }, Record { id: "b", amounts: [20, 2] }],
    outputs: [Record { id: "a", amounts: [105, 1] }, Record { id: "b", amounts: [22, 4] }],
  })

  expect ledger.bridge().short_statement() == """
    records  cents  kg
          2    120   3  Opening
          0     +7   0  ! load: changed cents without permission, 2 times
          0      0  +2  ! load: changed kg without permission, b -> b
          2    127   5  After load
          2    127   5  Closing
    3 discrepancies

    """
}

test "each reason has its own line, where its first item would be" {
  report = load("a=1 b=2 c=4 d=8", "", [
    :rejected("a", "old"),
    :rejected("b", "bad"),
    :rejected("c", "old"),
    :rejected("d", "bad"),
  ])

  expect bridge_of([report]).short_statement() == """
    records  cents
          4     15  Opening
         -2     -5  ! load: rejected (old) without permission, 2 times
         -2    -10  ! load: rejected (bad) without permission, 2 times
          0      0  After load
          0      0  Closing
    4 discrepancies

    """
}

test "records that appear are told apart from extra copies" {
  expect bridge_of([load("a=1 b=2", "a=1 a=1 b=2 b=2 y=4 z=8")]).short_statement() == """
    records  cents
          2      3  Opening
         +2     +3  ! load: an extra copy, 2 times
         +2    +12  ! load: came from nowhere, 2 times
          6     18  After load
          6     18  Closing
    4 discrepancies

    """
}

test "in an account, wrong moves have a line for each direction of each pair" {
  bridge = bridge_of([load("a=1@A b=2@A c=4@B d=8@B e=16@A", "a=1@B b=2@B c=4@A d=8@A e=16@C")])
  expect bridge.account("A")?.short_statement() == """
    records  cents
          3     19  Opening
         -2     -3  ! load: moved from A to B without permission, 2 times
         +2    +12  ! load: moved from B to A without permission, 2 times
         -1    -16  ! load: moved e from A to C without permission
          2     12  After load
          2     12  Closing
    5 discrepancies

    """
}

test "changes in different accounts are of one kind" {
  bridge = bridge_of([load("a=1@A b=2@B", "a=2@A b=4@B")])
  expect bridge.short_statement().contains("+3  ! load: changed cents without permission, 2 times")
  account = try bridge.account("B")
  expect account.short_statement() == account.statement()
}

test "a permitted line that adjusts nothing is left out" {
  report = load("a=100 b=20 t=1", "x=100 y=20", [
    :renamed("a", "x"),
    :renamed("b", "y"),
    :rejected("t", "test"),
  ])

  expect bridge_of([report], [:rename, :reject("test")]).short_statement() == """
    records  cents
          3    121  Opening
         -1     -1    load: rejected (test), 1 time
          2    120  After load
          2    120  Closing
    0 discrepancies

    """
}

test "outputs that were never written are of one kind, whatever their ids" {
  report = load("a=10 b=20 c=5", "c=5", [:renamed("a", "x"), :renamed("b", "y")])
  expect bridge_of([report], [:rename]).short_statement() == """
    records  cents
          3     35  Opening
         -2    -30  ! load: never wrote what it claims to have made, 2 times
          1      5  After load
          1      5  Closing
    2 discrepancies

    """
}

test "a permitted move only has a line in its accounts" {
  bridge = bridge_of([load("a=100@A b=20@A c=3@A d=5@B", "a=100@B")], [:move("A", "B")])
  expect bridge.short_statement() == """
    records  cents
          4    128  Opening
         -3    -28  ! load: lost, 3 times
          1    100  After load
          1    100  Closing
    3 discrepancies

    """
  expect bridge.account("A")?.short_statement() == """
    records  cents
          3    123  Opening
         -1   -100    load: moved from A to B, 1 time
         -2    -23  ! load: lost, 2 times
          0      0  After load
          0      0  Closing
    2 discrepancies

    """
  expect bridge.account("B")?.short_statement() == """
    records  cents
          1      5  Opening
         +1   +100    load: moved from A to B, 1 time
         -1     -5  ! load: lost d
          1    100  After load
          1    100  Closing
    1 discrepancy

    """
}

test "a permitted line stays if any one of its figures isn't zero" {
  var ledger = Ledger(Plan {
    measures: ["cents", "kg"],
    stages: [Stage { name: "load", may: [:split, :change("cents"), :change("kg")] }],
  })

  _ = ledger.submit(Report {
    stage: "load",
    inputs: [Record { id: "a", amounts: [10, 1] }, Record { id: "b", amounts: [20, 2] }],
    outputs: [
      Record { id: "b", amounts: [15, 5] },
      Record { id: "x", amounts: [15, 1] },
      Record { id: "y", amounts: [0, 0] },
    ],
    claims: [:split("a", ["x", "y"])],
  })

  // The permitted changes of cents cancel.
  expect ledger.bridge().short_statement() == """
    records  cents  kg
          2     30   3  Opening
         +1      0   0    load: split, 1 time
          0      0  +3    load: changed kg, 1 time
          3     30   6  After load
          3     30   6  Closing
    0 discrepancies

    """
}

test "two errors that cancel are still reported" {
  expect bridge_of([load("a=10 b=20", "a=15 b=15")]).short_statement() == """
    records  cents
          2     30  Opening
          0      0  ! load: changed cents without permission, 2 times
          2     30  After load
          2     30  Closing
    2 discrepancies

    """
}

test "two wrong moves that cancel are still reported, in the whole bridge and in both accounts" {
  bridge = bridge_of([load("a=5@A b=5@B", "a=5@B b=5@A")])
  expect bridge.short_statement() == """
    records  cents
          2     10  Opening
          0      0  ! load: moved between accounts without permission, 2 times
          2     10  After load
          2     10  Closing
    2 discrepancies

    """
  account = try bridge.account(each("A", "B"))
  expect account.short_statement().count("! load: moved") == 2
}

test "a discrepancy that adjusts nothing is still listed at its stage" {
  report = load("a=1 j=2 j=4 k=8 k=16", "x=1 j=2 j=4 k=8 k=16", [
    :renamed("a", "x"),
    :rejected("u", "test"),
    :rejected("v", "test"),
  ])

  expect bridge_of([report], [:reject("test")]).short_statement() == """
    records  cents
          5     31  Opening
          0      0  ! load, on arrival: several records have one id, 2 times
          0      0  ! load: renamed without permission, a -> x
          0      0  ! load: claims what it didn't read or has already accounted for, 2 times
          5     31  After load
          5     31  Closing
    5 discrepancies

    """
}

test "a short statement is the full one, with discrepancies gathered and padding left out" (
  first: Jumble,
  second: Jumble,
) {
  may = each(all_but_change, [:change("cents"), :move("north", "south"), :move("south", "north")])
  bridge = bridge_of([first.report("1"), second.report("2")], may)
  check_short(bridge.short_statement(), bridge.statement(), bridge.discrepancies(), false)
  check_sums(bridge.short_statement(), bridge.closing)
  for row in bridge.summary().rows {
    account = try bridge.account(row.account)
    check_short(account.short_statement(), account.statement(), account.discrepancies(), true)
    check_sums(account.short_statement(), account.closing)
  }
}

fn check_short(short: Str, full: Str, discrepancies: [Item], is_account: Bool) {
  var expected = List<Printed>(), seen = 0
  for row in rows_of(full) {
    if not row.label.starts_with("!") {
      is_total = row.label.starts_with("After") or row.label is "Opening" | "Closing"
      if is_total or row.records != 0 or row.cents != 0 { expected.push(row) }
      continue
    }

    label = shared_label(discrepancies[seen], is_account)
    alike = discrepancies.filter(item => shared_label(item, is_account) == label)
    if alike.size == 1 {
      expected.push(row)
    } else if discrepancies[..seen].all(item => shared_label(item, is_account) != label) {
      change = sum(alike.map(item => item.change))
      expected.push(Printed {
        records: change.records,
        cents: change.amounts[0],
        label: "{label}, {alike.size.with_commas()} times",
      })
    }

    seen += 1
  }

  expect rows_of(short) == expected
  expect short.lines().last() == full.lines().last()
}

fn shared_label(item: Item, is_account: Bool) -> Text {
  kind: Text = match item.cause {
    :permitted(_) => panic("it's a discrepancy")
    :forbidden(:move(_, _)) if not is_account => "moved between accounts without permission"
    :forbidden(action) => "{action} without permission"
    :lost => "lost"
    :unexpected => "came from nowhere"
    :duplicated => "an extra copy"
    :shared_id => "several records have one id"
    :unread(_) => "claims what it didn't read or has already accounted for"
    :unwritten(_) => "never wrote what it claims to have made"
  }

  if item.place == :arrival {
    "! {item.stage}, on arrival: {kind}"
  } else {
    "! {item.stage}: {kind}"
  }
}
