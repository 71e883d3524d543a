// Among records that share an id, a choice that conserves what it must is taken, with the fewest
// changes of amount, and with no move if that can be done.

import reconcile { Action, Claim, Record, Report }
import ../src/samples { rows }
import ./conversions { bridge_of, lines, load }

const may_claim: List<Action> = [:rename, :split, :merge, :regroup, :reject("x"), :create("x")]

// The items have to be the same whether or not the stage may change cents.
fn both_ways(report: Report) -> List<Text> {
  items = bridge_of([report], may_claim + [Action.change("cents")]).items
  expect lines(bridge_of([report], may_claim).items) == lines(items)
  lines(items)
}

test "a permission to change cents that isn't used makes no difference to a rejection" {
  expect both_ways(load("k=10 k=400 b=5", "m=15", [:merged(["k", "b"], "m"), :rejected("k", "x")]))
    == [
      "load, on arrival: several records have the id k |  (0, 0)",
      "load: merged, b + k -> m |  (-1, 0)",
      "load: rejected (x), k -> nothing |  (-1, -400)",
    ]
}

test "nor to two merges" {
  claims: List<Claim> = [:merged(["k", "a"], "x"), :merged(["k", "b"], "y")]
  expect both_ways(load("k=10 k=400 a=1 b=2", "x=11 y=402", claims)) == [
    "load, on arrival: several records have the id k |  (0, 0)",
    "load: merged, a + k -> x |  (-1, 0)",
    "load: merged, b + k -> y |  (-1, 0)",
  ]
}

test "nor does it get a stage charged with a move" {
  claims: List<Claim> = [:rejected("d", "x"), :renamed("a", "d")]
  expect both_ways(load("a=1@B d=1@B d=321@A", "d=1@B d=321@A", claims)) == [
    "load, on arrival: several records have the id d | A (0, 0) | B (0, 0)",
    "load: renamed, a -> d | B (0, 0)",
    "load: rejected (x), d -> nothing | B (-1, -1)",
    "load: several records have the id d | A (0, 0) | B (0, 0)",
  ]
}

test "of the choices with one change, the one that needs no move is taken" {
  report = load("k=10@A k=10@B k=20@B", "n=10@B k=21@B", [:renamed("k", "n"), :rejected("k", "x")])
  expect lines(bridge_of([report], [:rename, :reject("x"), :change("cents")]).items) == [
    "load, on arrival: several records have the id k | A (0, 0) | B (0, 0)",
    "load: rejected (x), k -> nothing | A (-1, -10)",
    "load: renamed, k -> n | B (0, 0)",
    "load: changed cents in B, k -> k | B (0, 1)",
  ]
}

test "a creation is whichever copy spares the others a move" {
  expect both_ways(load("a=1@A a=1@B", "n=1@A a=1@A a=1@B", [
    :renamed("a", "n"),
    :created("a", "x"),
  ]))
    == [
      "load, on arrival: several records have the id a | A (0, 0) | B (0, 0)",
      "load: created (x), nothing -> a | A (1, 1)",
      "load: renamed, a -> n | A (0, 0)",
      "load: several records have the id a | A (0, 0) | B (0, 0)",
    ]

  claims: List<Claim> = [:rejected("a", "x"), :renamed("a", "b"), :created("b", "x")]
  expect both_ways(load("a=2@A a=3@A", "b=2@B b=3@A", claims)) == [
    "load, on arrival: several records have the id a | A (0, 0)",
    "load: created (x), nothing -> b | B (1, 2)",
    "load: rejected (x), a -> nothing | A (-1, -2)",
    "load: renamed, a -> b | A (0, 0)",
    "load: several records have the id b | A (0, 0) | B (0, 0)",
  ]
}

test "a lost copy's amount doesn't pass as a permitted change" {
  expect both_ways(load("k=10 k=400", "n=10", [:renamed("k", "n")])) == [
    "load, on arrival: several records have the id k |  (0, 0)",
    "load: renamed, k -> n |  (0, 0)",
    "load: lost k |  (-1, -400)",
  ]
}

test "a claim that lacks an output takes the copy that needs no move, too" {
  expect both_ways(load("k=3@B k=4@A", "x=1@B", [:split("k", ["x", "y"])])) == [
    "load, on arrival: several records have the id k | A (0, 0) | B (0, 0)",
    "load: split, k -> x | B (1, 0)",
    "load: never wrote y, which it claims to have made from k | B (-1, -2)",
    "load: lost k | A (-1, -4)",
  ]
}

// The rest check the limits that README.md gives.

fn is_shown_nothing(report: Report) -> Bool {
  both_ways(report).all(line => not line.contains("changed") and not line.contains("moved"))
}

test "fourteen lines with one id can be divided between two merges" {
  amounts = List.filled_by(14, line => 100 << line)
  total = amounts[each(0..=7)..][..7].sum()
  seven = List<Text>.filled(7, "k")
  expect is_shown_nothing(
    load(amounts.map(amount => "k={amount}").join(" "), "x={total} y={amounts.sum() - total}", [
      :merged(seven, "x"),
      :merged(seven, "y"),
    ])
  )
}

test "a hundred merges can each take one of the copies, and those that are rejected don't count" {
  var report = load("", "")
  for at in 0..150 {
    cents = at * 37 % 150
    report.inputs.extend(rows("k={cents}"))
    if at < 100 {
      report.inputs.extend(rows("b{at}=1"))
      report.outputs.extend(rows("m{at}={cents + 1}"))
    }

    report.claims.push(
      if at < 100 { :merged(["k", "b{at}"], "m{at}") } else { :rejected("k", "x") }
    )
  }

  expect is_shown_nothing(report)
}

test "a claim's other records don't count either, however many accounts they're in" {
  accounts = each(1, 200)
  others =
    List.filled_by(200, at => Record { id: "b{at}", amounts: [1], account: "{at % accounts}" })
  var report = load("k=10@0 k=400@0", "m=210@0", [
    :merged(others.map(record => record.id) + ["k"], "m"),
    :rejected("k", "x"),
  ])

  report.inputs.extend(others)
  expect both_ways(report).has("load: rejected (x), k -> nothing | 0 (-1, -400)")
}

test "a real error elsewhere doesn't spread through a claim that lacks an output" {
  claims: List<Claim> = [
    :merged(["k", "b"], "m"),
    :regrouped(["j", "k"], ["x", "y"]),
    :renamed("j", "n"),
  ]

  report = load("k=10 k=400 b=5 j=1 j=2", "m={each(15, 405)} x=3 n=9", claims)
  expect lines(bridge_of([report], may_claim).items).filter(line => line.contains("changed")).size
    == 1
}
