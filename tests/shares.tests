// Which accounts each item belongs to.

import reconcile { Action, Bridge }
import ./conversions { bridge_of, lines, load, pair }

test "a claim's items belong to the account of its records" {
  report = load("a=10@A b=5@B c=3@C", "x=4@A y=5@A n=2@N z=3@C", [
    :split("a", ["x", "y"]),
    :rejected("b", "late"),
    :created("n", "fee"),
    :regrouped(["c", "d"], ["w", "z"]),
  ])

  expect lines(bridge_of([report], [:split, :regroup, :create("fee")]).items) == [
    "load: created (fee), nothing -> n | N (1, 2)",
    "load: split, a -> x + y | A (1, 0)",
    "load: changed cents in A without permission, a -> x + y | A (0, -1)",
    "load: rejected (late) without permission, b -> nothing | B (-1, -5)",
    "load: claims d, which it didn't read or has already accounted for | C (0, 0)",
    "load: regrouped, c -> z | C (1, 0)",
    "load: never wrote w, which it claims to have made from c | C (-1, 0)",
  ]
}

test "an item that no claim explains belongs to the account of its record" {
  expect lines(bridge_of([load("a=1@A b=2@B", "b=2@B b=2@D c=3@C")]).items) == [
    "load: lost a | A (-1, -1)",
    "load: an extra copy of b | D (1, 2)",
    "load: c came from nowhere | C (1, 3)",
  ]
}

test "an item with no record belongs to the empty account" {
  report = load("", "x=1@A", [:renamed("a", "x"), :created("n", "fee")])
  expect lines(bridge_of([report], [:rename, :create("fee")]).items) == [
    "load: created (fee), nothing -> nothing |  (1, 0)",
    "load: never wrote n, which it claims to have made from nothing |  (-1, 0)",
    "load: claims a, which it didn't read or has already accounted for |  (0, 0)",
    "load: x came from nowhere | A (1, 1)",
  ]
}

test "a shared id belongs to each account that has it, once" {
  copies = "j=1@J k=1@B k=2 k=3@B k=4@A l=1@L"
  expect lines(bridge_of([load(copies, copies)]).items)
    == ["load, on arrival: several records have the id k |  (0, 0) | A (0, 0) | B (0, 0)"]
  expect lines(
    bridge_of([load("a=1@A b=2@B", "b=1@A b=2@B", [:renamed("a", "b")])], [:rename]).discrepancies()
  ) == ["load: several records have the id b | A (0, 0) | B (0, 0)"]
}

// Neither its inputs nor its outputs are all in one account.
fn regrouping(
  outputs: Str,
  may: [Action] = [:regroup, :move("A", "B"), :move("A", "C")],
) -> Bridge {
  bridge_of([load("a=100@A b=50@B", outputs, [:regrouped(["a", "b"], ["c", "d", "e"])])], may)
}

test "a regrouping across accounts is clean if each account balances" {
  bridge = regrouping("c=70@A d=30@A e=50@B")
  expect bridge.is_clean()
  expect lines(bridge.items) == ["load: regrouped, a + b -> c + d + e | A (1, 0) | B (0, 0)"]
}

test "a regrouping across accounts lists each account's change by itself, and no move" {
  bridge = regrouping("c=70@A d=20@A e=60@B")
  expect lines(bridge.items) == [
    "load: regrouped, a + b -> c + d + e | A (1, 0) | B (0, 0)",
    "load: changed cents in A without permission, a -> c + d | A (0, -10)",
    "load: changed cents in B without permission, b -> e | B (0, 10)",
  ]
  expect bridge.discrepancies().map(item => bridge.origins(item)) == [["a"], ["b"]]
  expect regrouping("c=70@A d=20@A e=60@B", [:regroup, :change("cents")]).is_clean()
}

test "a regrouping across accounts may not write to one that none of its inputs has" {
  bridge = regrouping("c=70@A d=30@C e=50@B")
  expect lines(bridge.items) == [
    "load: regrouped without permission, a + b -> c + d + e | A (0, 0) | B (0, 0) | C (1, 0)",
    "load: changed cents in A without permission, a -> c | A (0, -30)",
    "load: changed cents in C without permission, nothing -> d | C (0, 30)",
  ]
  expect bridge.origins(bridge.items[2]) == ["a", "b"]
  expect bridge.trail("b")?.items == [bridge.items[0], bridge.items[2]]
  expect regrouping("c=100@A d=0@C e=50@B").items.map(item => item.cause) == [:forbidden(:regroup)]
}

test "outputs that were never written are counted in the inputs' account that sorts first" {
  inputs = each("a=1@A b=2@B", "a=2@B b=1@A")
  expect lines(bridge_of([load(inputs, "", [:merged(["a", "b"], "x")])], [:merge]).items) == [
    "load: merged, a + b -> nothing | A (0, 0) | B (-1, 0)",
    "load: never wrote x, which it claims to have made from a + b | A (-1, -1) | B (0, -2)",
  ]
}

test "unwritten outputs are only counted in an output's account if the claim has no inputs" {
  report = load("b=1@B c=2@C", "x=4@A y=2@C", [:regrouped(["b", "c", "d"], ["x", "y", "z"])])
  expect lines(bridge_of([report], [:regroup]).items) == [
    "load: claims d, which it didn't read or has already accounted for | A (0, 0) | B (0, 0) | C (0, 0)",
    "load: regrouped without permission, b + c -> x + y | A (1, 0) | B (0, 0) | C (0, 0)",
    "load: never wrote z, which it claims to have made from b + c | A (0, 4) | B (-1, -1) | C (0, 0)",
  ]

  hollow = load("", "x=1@B y=2@A", [:regrouped([], ["x", "y", "z"])])
  expect lines(bridge_of([hollow], [:regroup]).items) == [
    "load: regrouped without permission, nothing -> x + y | A (2, 0) | B (1, 0)",
    "load: never wrote z, which it claims to have made from nothing | A (-1, 2) | B (0, 1)",
  ]
}

// It regroups a=100@A and b=20@B into x and y, and only writes x.
fn without_y(output: Str, moves: [Action]) -> Bridge {
  report = load("a=100@A b=20@B", output, [:regrouped(["a", "b"], ["x", "y"])])
  bridge_of([report], [Action.regroup] + moves)
}

test "a claim that lacks an output, and stays in its inputs' accounts, moves nothing" {
  moves: List<Action> = each([], [:move("B", "A")])
  bridge = without_y("x=100@A", moves)
  expect lines(bridge.items) == [
    "load: regrouped, a + b -> x | A (1, 0) | B (-1, 0)",
    "load: never wrote y, which it claims to have made from a + b | A (-1, 0) | B (0, -20)",
  ]
  expect bridge.discrepancies().map(item => pair(item.change)) == ["(-1, -20)"]
  expect bridge.account("A")?.is_clean() == false and bridge.account("B")?.is_clean() == false
}

test "a claim that lacks an output, and only writes to another account, moves its inputs there" {
  expect lines(without_y("x=100@C", [:move("A", "C"), :move("B", "C")]).items) == [
    "load: moved a from A to C | A (-1, -100) | C (1, 100)",
    "load: moved b from B to C | B (-1, -20) | C (1, 20)",
    "load: regrouped, a + b -> x | C (0, 0)",
    "load: never wrote y, which it claims to have made from a + b | C (-1, -20)",
  ]
}
