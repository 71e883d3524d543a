// Amounts decide which record is which, and where they don't, a choice that needs no move is
// preferred.

import reconcile { Action, Claim, Ledger, Plan, Record, Report, Stage }
import ./conversions { bridge_of, lines, load }

const claims_only: List<Action> = [:rename, :split, :merge, :regroup, :reject("copy")]

// The discrepancies within the stage.
fn blame(inputs: Str, outputs: Str, claims: [Claim] = []) -> List<Text> {
  found = bridge_of([load(inputs, outputs, claims)], claims_only).discrepancies()
  lines(found.filter(item => item.place == :within))
}

test "of two equal copies, the one that's rejected is the one that wasn't written" {
  (stays, goes) = each(("A", "B"), ("B", "A"))
  report = load("k=5@A k=5@B", "k=5@{stays}", [:rejected("k", "copy")])
  expect lines(bridge_of([report], claims_only).items) == [
    "load, on arrival: several records have the id k | A (0, 0) | B (0, 0)",
    "load: rejected (copy), k -> nothing | {goes} (-1, -5)",
  ]
}

test "copies that keep their id are paired by amounts, even if that takes moves" {
  expect blame("k=5@A k=7@B", "k=5@B k=7@A") == [
    "load: moved k from A to B without permission | A (-1, -5) | B (1, 5)",
    "load: moved k from B to A without permission | B (-1, -7) | A (1, 7)",
  ]
  expect blame("k=5@A k=7@B", "k=7@A") == [
    "load: moved k from B to A without permission | B (-1, -7) | A (1, 7)",
    "load: lost k | A (-1, -5)",
  ]
}

test "copies that match in no amount are paired by account" {
  expect blame("k=5@A k=7@B", "k=6@B k=8@A") == [
    "load: changed cents in A without permission, k -> k | A (0, 3)",
    "load: changed cents in B without permission, k -> k | B (0, -1)",
  ]
}

// The stage may change cents, but has to conserve kg.
fn repriced(inputs: [Record], outputs: [Record], claims: [Claim] = []) -> List<Text> {
  stage = Stage { name: "load", may: [:rename, :change("cents")] }
  var ledger = Ledger(Plan { measures: ["cents", "kg"], stages: [stage] })
  _ = ledger.submit(Report { stage: "load", inputs, outputs, claims })
  ledger.bridge().discrepancies().filter(item => item.place == :within).map(item => "{item}")
}

fn row(id: Str, cents: Int, kg: Int, account: Str) -> Record {
  Record { id, amounts: [cents, kg], account }
}

test "repriced copies are paired by what's conserved, and then by account" {
  before = [row("k", 1, 5, "A"), row("k", 2, 5, "B")]
  expect repriced(before, [row("k", 3, 5, "B"), row("k", 4, 5, "A")]) == []
  expect repriced(
    [row("k", 1, 5, "A"), row("k", 2, 6, "B")],
    [row("k", 3, 5, "B"), row("k", 4, 6, "A")],
  )
    == [
      "load: moved k from A to B without permission",
      "load: moved k from B to A without permission",
    ]
}
