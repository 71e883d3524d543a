// Which of several records with one id a claim takes, and which became which.

import reconcile { Claim }
import ../conversions { blame, bridge_of, claims_only, lines, load }
import ./helpers { both_ways, renames_to_x }

// The amounts that have to be conserved come first.

test "a merge takes the copy that makes it balance" {
  expect blame(load("a=1 a=2 b=10", "x=12", [:merged(["a", "b"], "x"), :rejected("a", "copy")]))
    == []
  claims: List<Claim> = [:merged(["a", "b"], "a"), :merged(["a", "c"], "a")]
  expect blame(load("a=1 a=2 b=10 c=20", "a=11 a=22", claims)) == []
}

test "copies may be split in different ways, into parts that share their ids" {
  (inputs, outputs) = each(("a=10 a=10", "x=3 y=7 x=6 y=4"), ("a=10 a=20", "x=3 y=7 x=15 y=5"))
  expect blame(load(inputs, outputs, List.filled(2, Claim.split("a", ["x", "y"])))) == []
}

test "a creation, or a claim that lacks its records, doesn't spoil the choice for the others" {
  splits = List.filled(2, Claim.split("b", ["x", "y"]))
  expect blame(load("b=10 b=20", "x=3 y=7 x=15 y=5", splits + [Claim.renamed("a", "x")]))
    == ["load: claims a, which it didn't read or has already accounted for |  (0, 0)"]
  expect blame(load("b=10 b=20 b=40", "x=3 y=7 x=15 y=5", splits + [Claim.renamed("b", "z")]))
    == ["load: never wrote z, which it claims to have made from b |  (-1, -40)"]
  expect blame(load("b=10 b=20", "x=3 y=7 x=15 y=5 x=4", splits + [Claim.created("x", "fee")])) == [
    "load: created (fee) without permission, nothing -> x |  (1, 4)",
    "load: several records have the id x |  (0, 0)",
  ]
}

test "errors that cancel are both reported, if no choice of copies explains them" {
  claims: List<Claim> = [:merged(["a", "b"], "x"), :merged(["a", "c"], "y")]
  expect blame(load("a=1 a=2 b=10 c=20", "x=16 y=17", claims)) == [
    "load: changed cents without permission, a + b -> x |  (0, 4)",
    "load: changed cents without permission, a + c -> y |  (0, -4)",
  ]
}

test "copies that keep their id are paired by amounts, even if that takes moves" {
  expect blame(load("k=5@A k=7@B", "k=5@B k=7@A")) == [
    "load: moved k from A to B without permission | A (-1, -5) | B (1, 5)",
    "load: moved k from B to A without permission | B (-1, -7) | A (1, 7)",
  ]
  expect blame(load("k=5@A k=7@B", "k=7@A")) == [
    "load: moved k from B to A without permission | B (-1, -7) | A (1, 7)",
    "load: lost k | A (-1, -5)",
  ]
}

test "a claim takes the copy that balances it, even if another would need no move" {
  claims: List<Claim> = [:merged(["b", "k"], "x"), :rejected("k", "copy")]
  expect blame(load("b=1@A k=5@A k=7@B", "x=8@A", claims))
    == ["load: moved k from B to A without permission | B (-1, -7) | A (1, 7)"]
  expect blame(load("b=1@A k=5@A k=7@B", "x=9@A", claims))
    == ["load: changed cents in A without permission, b + k -> x | A (0, 3)"]
}

// Then comes the number of changes, even if they are permitted.

test "a permission to change cents that isn't used makes no difference to a rejection" {
  expect both_ways(load("k=10 k=400 b=5", "m=15", [:merged(["k", "b"], "m"), :rejected("k", "x")]))
    == [
      "load, on arrival: several records have the id k |  (0, 0)",
      "load: merged, b + k -> m |  (-1, 0)",
      "load: rejected (x), k -> nothing |  (-1, -400)",
    ]
}

test "a permission to change cents that isn't used makes no difference to two merges" {
  claims: List<Claim> = [:merged(["k", "a"], "x"), :merged(["k", "b"], "y")]
  expect both_ways(load("k=10 k=400 a=1 b=2", "x=11 y=402", claims)) == [
    "load, on arrival: several records have the id k |  (0, 0)",
    "load: merged, a + k -> x |  (-1, 0)",
    "load: merged, b + k -> y |  (-1, 0)",
  ]
}

test "a permission to change cents that isn't used doesn't get a stage charged with a move" {
  claims: List<Claim> = [:rejected("d", "x"), :renamed("a", "d")]
  expect both_ways(load("a=1@B d=1@B d=321@A", "d=1@B d=321@A", claims)) == [
    "load, on arrival: several records have the id d | A (0, 0) | B (0, 0)",
    "load: renamed, a -> d | B (0, 0)",
    "load: rejected (x), d -> nothing | B (-1, -1)",
    "load: several records have the id d | A (0, 0) | B (0, 0)",
  ]
}

test "a lost copy's amount doesn't pass as a permitted change" {
  expect both_ways(load("k=10 k=400", "n=10", [:renamed("k", "n")])) == [
    "load, on arrival: several records have the id k |  (0, 0)",
    "load: renamed, k -> n |  (0, 0)",
    "load: lost k |  (-1, -400)",
  ]
}

// Last, a choice that needs no move is preferred.

test "of two equal copies, the one that's rejected is the one that wasn't written" {
  (stays, goes) = each(("A", "B"), ("B", "A"))
  report = load("k=5@A k=5@B", "k=5@{stays}", [:rejected("k", "copy")])
  expect lines(bridge_of([report], claims_only).items) == [
    "load, on arrival: several records have the id k | A (0, 0) | B (0, 0)",
    "load: rejected (copy), k -> nothing | {goes} (-1, -5)",
  ]
}

test "copies that match in no amount are paired by account" {
  expect blame(load("k=5@A k=7@B", "k=6@B k=8@A")) == [
    "load: changed cents in A without permission, k -> k | A (0, 3)",
    "load: changed cents in B without permission, k -> k | B (0, -1)",
  ]
}

test "a claim takes the equal copy that needs no move, whatever became of the other" {
  (own, other) = each(("A", "B"), ("B", "A"))
  rename = renames_to_x("k")
  expect blame(load("k=5@A k=5@B", "x=5@{own}", rename)) == ["load: lost k | {other} (-1, -5)"]
  expect blame(load("k=5@A k=5@B", "x=5@{own} k=5@C", rename))
    == ["load: moved k from {other} to C without permission | {other} (-1, -5) | C (1, 5)"]
  expect blame(load("k=5@{own}", "x=5@A x=5@B", rename))
    == ["load: an extra copy of x | {other} (1, 5)"]
}

test "of the choices with one change, the one that needs no move is taken" {
  report = load("k=10@A k=10@B k=20@B", "n=10@B k=21@B", [:renamed("k", "n"), :rejected("k", "x")])
  expect lines(bridge_of([report], [:rename, :reject("x"), :change("cents")]).items) == [
    "load, on arrival: several records have the id k | A (0, 0) | B (0, 0)",
    "load: rejected (x), k -> nothing | A (-1, -10)",
    "load: renamed, k -> n | B (0, 0)",
    "load: changed cents in B, k -> k | B (0, 1)",
  ]
}

test "a creation is whichever copy spares the others a move" {
  expect both_ways(load("a=1@A a=1@B", "n=1@A a=1@A a=1@B", [
    :renamed("a", "n"),
    :created("a", "x"),
  ]))
    == [
      "load, on arrival: several records have the id a | A (0, 0) | B (0, 0)",
      "load: created (x), nothing -> a | A (1, 1)",
      "load: renamed, a -> n | A (0, 0)",
      "load: several records have the id a | A (0, 0) | B (0, 0)",
    ]

  claims: List<Claim> = [:rejected("a", "x"), :renamed("a", "b"), :created("b", "x")]
  expect both_ways(load("a=2@A a=3@A", "b=2@B b=3@A", claims)) == [
    "load, on arrival: several records have the id a | A (0, 0)",
    "load: created (x), nothing -> b | B (1, 2)",
    "load: rejected (x), a -> nothing | A (-1, -2)",
    "load: renamed, a -> b | A (0, 0)",
    "load: several records have the id b | A (0, 0) | B (0, 0)",
  ]
}

test "a claim that lacks an output takes the copy that needs no move" {
  expect both_ways(load("k=3@B k=4@A", "x=1@B", [:split("k", ["x", "y"])])) == [
    "load, on arrival: several records have the id k | A (0, 0) | B (0, 0)",
    "load: split, k -> x | B (1, 0)",
    "load: never wrote y, which it claims to have made from k | B (-1, -2)",
    "load: lost k | A (-1, -4)",
  ]
}

test "each split takes the parts in its own account, even if both have to change places" {
  splits = List.filled(2, Claim.split("k", ["x", "y"]))
  expect blame(
    load("k=5@A k=5@B k=9@C", "x=1@B y=4@B x=2@A y=3@A", splits + [Claim.rejected("k", "copy")])
  ) == []
  expect blame(load("k=5@A k=5@B", "x=2@B y=3@B x=1@A y=4@A", splits)) == []
}

test "a regrouping across accounts takes the copies that balance each account" {
  (own, other) = each(("A", "C"), ("C", "A"))
  claims: List<Claim> = [:regrouped(["b", "k"], ["x", "y"]), :rejected("k", "copy")]
  expect blame(load("b=1@B k=5@{own} k=5@{other}", "x=1@B y=5@{own}", claims)) == []
}

test "if every choice needs a move, the guess doesn't go by what's permitted" {
  bridge = bridge_of([load("k=5@A k=5@B", "k=5@C k=5@D")], [:move("A", "D"), :move("B", "C")])
  expect bridge.items.map(item => item.cause)
    == [:shared_id, :forbidden(:move("A", "C")), :forbidden(:move("B", "D"))]
}
