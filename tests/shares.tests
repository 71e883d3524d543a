// Which accounts each item belongs to.

import ./conversions { bridge_of, lines, load }

test "a claim's items belong to the account of its records" {
  report = load("a=10@A b=5@B c=3@C", "x=4@A y=5@A n=2@N z=3@C", [
    :split("a", ["x", "y"]),
    :rejected("b", "late"),
    :created("n", "fee"),
    :regrouped(["c", "d"], ["w", "z"]),
  ])

  expect lines(bridge_of([report], [:split, :regroup, :create("fee")]).items) == [
    "load: created (fee), nothing -> n | N (1, 2)",
    "load: split, a -> x + y | A (1, 0)",
    "load: changed cents without permission, a -> x + y | A (0, -1)",
    "load: rejected (late) without permission, b -> nothing | B (-1, -5)",
    "load: claims d, which it didn't read or has already accounted for | C (0, 0)",
    "load: regrouped, c -> z | C (1, 0)",
    "load: never wrote w, which it claims to have made from c | C (-1, 0)",
  ]
}

test "so does an item that no claim explains" {
  expect lines(bridge_of([load("a=1@A b=2@B", "b=2@B b=2@D c=3@C")]).items) == [
    "load: lost a | A (-1, -1)",
    "load: an extra copy of b | D (1, 2)",
    "load: c came from nowhere | C (1, 3)",
  ]
}

test "an item with no record belongs to the empty account" {
  report = load("", "x=1@A", [:renamed("a", "x"), :created("n", "fee")])
  expect lines(bridge_of([report], [:rename, :create("fee")]).items) == [
    "load: created (fee), nothing -> nothing |  (1, 0)",
    "load: never wrote n, which it claims to have made from nothing |  (-1, 0)",
    "load: claims a, which it didn't read or has already accounted for |  (0, 0)",
    "load: x came from nowhere | A (1, 1)",
  ]
}

test "a shared id belongs to each account that has it, once" {
  copies = "j=1@J k=1@B k=2 k=3@B k=4@A l=1@L"
  expect lines(bridge_of([load(copies, copies)]).items)
    == ["load, on arrival: several records have the id k |  (0, 0) | A (0, 0) | B (0, 0)"]
  expect lines(
    bridge_of([load("a=1@A b=2@B", "b=1@A b=2@B", [:renamed("a", "b")])], [:rename]).discrepancies()
  ) == ["load: several records have the id b | A (0, 0) | B (0, 0)"]
}
