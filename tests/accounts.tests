// The bridge for one account.

import reconcile { Bridge, Disputed, Ledger, Plan, Report, Stage }
import ./conversions { bridge_of, lines, load, pair, passed }

// The account's opening, the change of each item and its closing. Discrepancies are marked.
fn shown(bridge: Bridge, name: Str) -> Text {
  account = bridge.account(name) else return "nothing"
  changes =
    account.items().map(item => (if item.is_discrepancy() { "!" } else { "" }) + pair(item.change))
  ([pair(account.opening)] + changes + [pair(account.closing)]).join(" ")
}

test "both accounts list two wrong moves that cancel" {
  swapped = "a=100@B b=100@A"
  bridge = bridge_of([load("a=100@A b=100@B", swapped), passed("check", swapped)])
  expect shown(bridge, "A") == "(1, 100) !(-1, -100) !(1, 100) (1, 100)"
  expect shown(bridge, "B") == "(1, 100) !(1, 100) !(-1, -100) (1, 100)"

  account = try bridge.account("B")
  expect not account.is_clean() and bridge.account("A")?.is_clean() == false
  expect lines(account.discrepancies()) == [
    "load: moved a from A to B without permission | B (1, 100)",
    "load: moved b from B to A without permission | B (-1, -100)",
  ]
  expect account.items().map(item => bridge.origins(item)) == [["a"], ["b"]]
}

test "an account that no report or item has gives nothing, even if the plan names it" {
  bridge = bridge_of([passed("load", "a=100@A")], [:move("A", "Z")])
  expect bridge.account(each("Z", "a", "")) is none
  expect shown(bridge, "A") == "(1, 100) (1, 100)"
  expect bridge_of([passed("load", "")]).account("") is none
}

test "an account is there if only an item or a stage in between has it" {
  second = Report { ..load("a=1@T", "a=1@A", [:rejected("b", "late")]), stage: "second" }
  bridge = bridge_of([load("a=1@A", "a=1@T"), second], [:move("A", "T"), :move("T", "A")])
  expect shown(bridge, "T") == "(0, 0) (1, 1) (-1, -1) (0, 0)"
  expect shown(bridge, "") == "(0, 0) !(0, 0) (0, 0)"
}

test "a change before a permitted move leaves the new account clean" {
  bridge = bridge_of([load("a=100@A", "a=105@B")], [:move("A", "B")])
  expect shown(bridge, "A") == "(1, 100) !(0, 5) (-1, -105) (0, 0)"
  expect shown(bridge, "B") == "(0, 0) (1, 105) (1, 105)"
  expect bridge.account("B")?.is_clean() == true and bridge.account("A")?.is_clean() == false
  expect bridge.account("A")?.discrepancies() == bridge.discrepancies()
}

test "a split and a merge are each in one account, and their moves in both" {
  report = load("a=100@A c=7@A d=5@B", "p=60@A q=40@B m=12@B", [
    :split("a", ["p", "q"]),
    :merged(["c", "d"], "m"),
  ])

  bridge = bridge_of([report], [:split, :merge, :move("A", "B")])
  expect shown(bridge, "A") == "(2, 107) (1, 0) (-1, -40) (-1, -7) (1, 60)"
  expect shown(bridge, "B") == "(1, 5) (1, 40) (1, 7) (-1, 0) (2, 52)"
}

test "each account gets its own share of an output that was never written" {
  bridge = bridge_of([load("a=1@A b=2@B", "", [:merged(["a", "b"], "x")])], [:merge])
  expect bridge.discrepancies().map(item => pair(item.change)) == ["(-1, -3)"]
  expect shown(bridge, "A") == "(1, 1) (0, 0) !(-1, -1) (0, 0)"
  expect shown(bridge, "B") == "(1, 2) (-1, 0) !(0, -2) (0, 0)"
}

test "an account that only a replaced report had is gone" {
  var ledger = Ledger(Plan { measures: ["cents"], stages: [Stage { name: "load" }] })
  (first, second) = each(("a=100@A", "a=100@B"), ("a=100@B", "a=100@A"))
  expect ledger.submit(load("a=100@A", first)) == :accepted
  expect ledger.submit(load("a=100@A", second)) fails :conflict("load", "", 1)
  expect ledger.bridge() fails Disputed { stage: "load", batch: "", attempt: 1 }

  retry = Report { ..passed("load", "a=100@A"), attempt: 2 }
  expect ledger.submit(retry) == :replaced and ledger.submit(retry) == :repeated
  bridge = ledger.bridge()
  expect bridge.is_clean() and bridge.account("B") is none
  expect bridge.summary().rows.map(row => row.account) == ["A"]
  expect shown(bridge, "A") == "(1, 100) (1, 100)"
  kept = try ledger.bridge().account("A")
  expect kept.is_clean()
}

test "a record that's rejected twice is a discrepancy in the empty account, and not its own" {
  bridge =
    bridge_of([load("a=100@A", "", [:rejected("a", "x"), :rejected("a", "x")])], [:reject("x")])
  expect bridge.items.map(item => item.cause) == [:permitted(:reject("x")), :unread(["a"])]
  expect bridge.account("A")?.is_clean() == true
  expect shown(bridge, "A") == "(1, 100) (-1, -100) (0, 0)"
  expect shown(bridge, "") == "(0, 0) !(0, 0) (0, 0)"
}
