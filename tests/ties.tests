// Amounts decide which record is which, and where they don't, a choice that needs no move is
// preferred.

import reconcile { Claim, Record, Report }
import ./conversions { blame, bridge_of, cents_and_kg, claims_only, lines, load, may_reprice, pair }

test "of two equal copies, the one that's rejected is the one that wasn't written" {
  (stays, goes) = each(("A", "B"), ("B", "A"))
  report = load("k=5@A k=5@B", "k=5@{stays}", [:rejected("k", "copy")])
  expect lines(bridge_of([report], claims_only).items) == [
    "load, on arrival: several records have the id k | A (0, 0) | B (0, 0)",
    "load: rejected (copy), k -> nothing | {goes} (-1, -5)",
  ]
}

test "copies that keep their id are paired by amounts, even if that takes moves" {
  expect blame(load("k=5@A k=7@B", "k=5@B k=7@A")) == [
    "load: moved k from A to B without permission | A (-1, -5) | B (1, 5)",
    "load: moved k from B to A without permission | B (-1, -7) | A (1, 7)",
  ]
  expect blame(load("k=5@A k=7@B", "k=7@A")) == [
    "load: moved k from B to A without permission | B (-1, -7) | A (1, 7)",
    "load: lost k | A (-1, -5)",
  ]
}

test "copies that match in no amount are paired by account" {
  expect blame(load("k=5@A k=7@B", "k=6@B k=8@A")) == [
    "load: changed cents in A without permission, k -> k | A (0, 3)",
    "load: changed cents in B without permission, k -> k | B (0, -1)",
  ]
}

fn row(id: Str, cents: Int, kg: Int, account: Str) -> Record {
  Record { id, amounts: [cents, kg], account }
}

test "repriced copies are paired by what's conserved, and then by account" {
  before = [row("k", 1, 5, "A"), row("k", 2, 5, "B")]
  expect blame(
    Report { stage: "load", inputs: before, outputs: [row("k", 3, 5, "B"), row("k", 4, 5, "A")] },
    may_reprice,
    cents_and_kg,
  ) == []
  expect blame(
    Report {
      stage: "load",
      inputs: [row("k", 1, 5, "A"), row("k", 2, 6, "B")],
      outputs: [row("k", 3, 5, "B"), row("k", 4, 6, "A")],
    },
    may_reprice,
    cents_and_kg,
  )
    == [
      "load: moved k from A to B without permission | A (-1, -3) | B (1, 3)",
      "load: moved k from B to A without permission | B (-1, -4) | A (1, 4)",
    ]
}

fn renames_to_x(ids: Str) -> List<Claim> { ids.words().map(id => Claim.renamed(id, "x")) }

test "of clashing claims with equal amounts, the one that needs no move gets the record" {
  bridge = bridge_of([load("a=100@A b=100@B", "x=100@B", renames_to_x("a b"))], [:rename])
  expect lines(bridge.discrepancies())
    == ["load: never wrote x, which it claims to have made from a | A (-1, -100)"]
  expect bridge.account("B")?.is_clean() == true
}

test "so it does if its rival's inputs are in several accounts" {
  claims: List<Claim> = [:merged(["a", "b"], "x"), :renamed("c", "x")]
  bridge = bridge_of([load("a=60@B b=40@C c=100@A", "x=100@A", claims)], [:merge, :rename])
  expect lines(bridge.items) == [
    "load: merged, a + b -> nothing | B (0, 0) | C (-1, 0)",
    "load: never wrote x, which it claims to have made from a + b | B (-1, -60) | C (0, -40)",
    "load: renamed, c -> x | A (0, 0)",
  ]
  expect bridge.discrepancies().map(item => pair(item.change)) == ["(-1, -100)"]
  expect bridge.account("A")?.is_clean() == true and bridge.trail("c")?.closing_ids == ["x"]
}

test "amounts come first in a clash, and accounts before the order of the ids" {
  expect blame(load("a=100@A b=250@B", "x=100@B", renames_to_x("a b"))) == [
    "load: moved x from A to B without permission | A (-1, -100) | B (1, 100)",
    "load: never wrote x, which it claims to have made from b | B (-1, -250)",
  ]
  expect blame(load("a=100@A b=250@B", "x=251@B", renames_to_x("a b"))) == [
    "load: never wrote x, which it claims to have made from a | A (-1, -100)",
    "load: changed cents in B without permission, b -> x | B (0, 1)",
  ]
  expect blame(load("a=100@A b=100@B", "x=100@C", renames_to_x("a b"))) == [
    "load: moved x from A to C without permission | A (-1, -100) | C (1, 100)",
    "load: never wrote x, which it claims to have made from b | B (-1, -100)",
  ]
}

test "a clash goes by an exact match, then by what's conserved, and then by account" {
  inputs = [row("a", 1, 5, "A"), row("b", 2, 5, "B"), row("c", 3, 6, "C")]
  (written, chosen) =
    each((row("x", 1, 5, "B"), "a"), (row("x", 9, 5, "B"), "b"), (row("x", 3, 5, "C"), "a"))
  expect not blame(
    Report { stage: "load", inputs, outputs: [written], claims: renames_to_x("a b c") },
    may_reprice,
    cents_and_kg,
  ).any(line => line.contains("from {chosen} |"))
}

test "claims take the copies in their own accounts, however many there are" {
  var report = load("", "")
  for at in 0..300 {
    account = "{at * 7 % 300}"
    report.inputs.push(Record { id: "k", amounts: [5], account })
    match at % 3 {
      0 => report.claims.push(:rejected("k", "copy"))
      1 => {
        report.claims.push(:renamed("k", "x{at}"))
        report.outputs.push(Record { id: "x{at}", amounts: [5], account })
      }
      else => {
        report.inputs.push(Record { id: "b{at}", amounts: [at], account })
        report.claims.push(:merged(["k", "b{at}"], "m{at}"))
        report.outputs.push(Record { id: "m{at}", amounts: [at + 5], account })
      }
    }
  }

  expect bridge_of([report], claims_only).discrepancies().map(item => item.cause) == [:shared_id]
}

test "a claim takes the equal copy that needs no move, whatever became of the other" {
  (own, other) = each(("A", "B"), ("B", "A"))
  rename = renames_to_x("k")
  expect blame(load("k=5@A k=5@B", "x=5@{own}", rename)) == ["load: lost k | {other} (-1, -5)"]
  expect blame(load("k=5@A k=5@B", "x=5@{own} k=5@C", rename))
    == ["load: moved k from {other} to C without permission | {other} (-1, -5) | C (1, 5)"]
  expect blame(load("k=5@{own}", "x=5@A x=5@B", rename))
    == ["load: an extra copy of x | {other} (1, 5)"]
}

test "a claim takes the copy that balances it, even if another would need no move" {
  claims: List<Claim> = [:merged(["b", "k"], "x"), :rejected("k", "copy")]
  expect blame(load("b=1@A k=5@A k=7@B", "x=8@A", claims))
    == ["load: moved k from B to A without permission | B (-1, -7) | A (1, 7)"]
  expect blame(load("b=1@A k=5@A k=7@B", "x=9@A", claims))
    == ["load: changed cents in A without permission, b + k -> x | A (0, 3)"]
}

test "an exact match still comes first where the stage may change the amount" {
  before = [row("k", 5, 0, "A"), row("k", 7, 0, "B")]
  expect blame(
    Report {
      stage: "load",
      inputs: before,
      outputs: [row("k", 6, 0, "B"), row("x", 7, 0, "A")],
      claims: renames_to_x("k"),
    },
    may_reprice,
    cents_and_kg,
  )
    == [
      "load: moved x from B to A without permission | B (-1, -7) | A (1, 7)",
      "load: moved k from A to B without permission | A (-1, -6) | B (1, 6)",
    ]
}

test "two parts can both be in the wrong split" {
  splits = List.filled(2, Claim.split("k", ["x", "y"]))
  expect blame(
    load("k=5@A k=5@B k=9@C", "x=1@B y=4@B x=2@A y=3@A", splits + [Claim.rejected("k", "copy")])
  ) == []
  expect blame(load("k=5@A k=5@B", "x=2@B y=3@B x=1@A y=4@A", splits)) == []
}

test "a regrouping across accounts takes the copies that balance each account" {
  (own, other) = each(("A", "C"), ("C", "A"))
  claims: List<Claim> = [:regrouped(["b", "k"], ["x", "y"]), :rejected("k", "copy")]
  expect blame(load("b=1@B k=5@{own} k=5@{other}", "x=1@B y=5@{own}", claims)) == []
}

test "if every choice needs a move, the guess doesn't go by what's permitted" {
  bridge = bridge_of([load("k=5@A k=5@B", "k=5@C k=5@D")], [:move("A", "D"), :move("B", "C")])
  expect bridge.items.map(item => item.cause)
    == [:shared_id, :forbidden(:move("A", "C")), :forbidden(:move("B", "D"))]
}
