// Records that come out in another account than they went in with.

import reconcile { Action, Claim, Report, Trail }
import ./conversions { bridge_of, lines, load, passed }

const a_to_b: List<Action> = [:move("A", "B")]

test "two wrong moves that cancel are both reported, and the next stage isn't blamed" {
  bridge =
    bridge_of([load("a=100@A b=100@B", "a=100@B b=100@A"), passed("check", "a=100@B b=100@A")])
  expect lines(bridge.items) == [
    "load: moved a from A to B without permission | A (-1, -100) | B (1, 100)",
    "load: moved b from B to A without permission | B (-1, -100) | A (1, 100)",
  ]
  expect bridge.discrepancies() == bridge.items
  expect bridge.items.all(item => item.change.records == 0 and item.change.amounts == [0])
}

test "a permission covers one pair, in one direction, with no chaining" {
  report = load("a=100@A b=20@A c=3@B", "a=100@B b=20@C c=3@A")
  expect bridge_of([report], [:move("A", "B"), :move("B", "C")]).items.map(item => item.cause)
    == [:permitted(:move("A", "B")), :forbidden(:move("A", "C")), :forbidden(:move("B", "A"))]
}

test "the empty account is like any other" {
  expect lines(bridge_of([load("a=1 b=2@B", "a=1@B b=2")], [:move("", "B")]).items) == [
    "load: moved a from (no account) to B |  (-1, -1) | B (1, 1)",
    "load: moved b from B to (no account) without permission | B (-1, -2) |  (1, 2)",
  ]
}

test "a change belongs to the input's account, and the move carries what was written" {
  expect lines(bridge_of([load("a=100@A", "a=105@B")], a_to_b).items) == [
    "load: changed cents in A without permission, a -> a | A (0, 5)",
    "load: moved a from A to B | A (-1, -105) | B (1, 105)",
  ]
}

test "no move is permitted on arrival" {
  expect lines(bridge_of([passed("extract", "a=100@A"), passed("load", "a=100@B")], a_to_b).items)
    == ["load, on arrival: moved a from A to B without permission | A (-1, -100) | B (1, 100)"]
}

fn split_and_merge() -> Report {
  load("a=100@A c=7@A d=5@B", "p=60@A q=40@B m=12@B", [
    :split("a", ["p", "q"]),
    :merged(["c", "d"], "m"),
  ])
}

test "a split's outputs move after it, and a merge's inputs before it" {
  bridge = bridge_of([split_and_merge()], a_to_b + [Action.split, Action.merge])
  expect bridge.is_clean()
  expect lines(bridge.items) == [
    "load: split, a -> p + q | A (1, 0)",
    "load: moved q from A to B | A (-1, -40) | B (1, 40)",
    "load: moved c from A to B | A (-1, -7) | B (1, 7)",
    "load: merged, c + d -> m | B (-1, 0)",
  ]
}

test "a move and its claim each need their own permission" {
  expect bridge_of([split_and_merge()], a_to_b).discrepancies().map(item => item.cause)
    == [:forbidden(:split), :forbidden(:merge)]
  expect bridge_of([split_and_merge()], [:split, :merge]).discrepancies().map(item => item.cause)
    == [:forbidden(:move("A", "B")), :forbidden(:move("A", "B"))]
}

test "a merge of one account's inputs moves its output, and one of several moves what was read" {
  report = load("a=1@A b=2@A c=4@A d=8@C", "x=3@B y=13@B", [
    :merged(["a", "b"], "x"),
    :merged(["c", "d"], "y"),
  ])

  expect lines(bridge_of([report], a_to_b + [Action.merge]).items) == [
    "load: merged, a + b -> x | A (-1, 0)",
    "load: moved x from A to B | A (-1, -3) | B (1, 3)",
    "load: moved c from A to B | A (-1, -4) | B (1, 4)",
    "load: moved d from C to B without permission | C (-1, -8) | B (1, 8)",
    "load: merged, c + d -> y | B (-1, 0)",
    "load: changed cents in B without permission, c + d -> y | B (0, 1)",
  ]
}

test "a claim is judged by the records that were found for it" {
  may = a_to_b + [Action.merge, Action.regroup]
  merge = load("a=1@A b=2@B", "x=3@B", [:merged(["a", "b", "c"], "x")])
  expect lines(bridge_of([merge], may).items) == [
    "load: moved a from A to B | A (-1, -1) | B (1, 1)",
    "load: claims c, which it didn't read or has already accounted for | B (0, 0)",
    "load: merged, a + b -> x | B (-1, 0)",
  ]

  regrouping = load("a=1@A b=2@B", "x=1@B", [:regrouped(["a", "b", "c"], ["x", "y"])])
  expect lines(bridge_of([regrouping], may).items) == [
    "load: claims c, which it didn't read or has already accounted for | A (0, 0) | B (0, 0)",
    "load: regrouped, a + b -> x | A (0, 0) | B (0, 0)",
    "load: never wrote y, which it claims to have made from a + b | A (-1, -1) | B (0, -1)",
  ]
}

test "a move comes from just the records behind it, and is only in their trails" {
  bridge = bridge_of([split_and_merge()])
  [split, move_q, move_c, merge] = bridge.items else panic("there are four items")
  expect bridge.origins(move_q) == ["a"] and bridge.origins(move_c) == ["c"]
  expect bridge.trail("a") == Trail { items: [split, move_q], closing_ids: ["p", "q"] }
  expect bridge.trail("c") == Trail { items: [move_c, merge], closing_ids: ["m"] }
  expect bridge.trail("d") == Trail { items: [merge], closing_ids: ["m"] }
}

test "moves are followed through a regrouping, an arrival and a rename" {
  bridge = bridge_of(
    [
      load("a=1@A b=2@A k=5@A", "x=2@A y=1@B k=5@B", [:regrouped(["a", "b"], ["x", "y"])]),
      Report {
        ..load("x=2@A y=1@C k=5@B", "x=2@A k=1@D y=5@B", [:renamed("y", "k"), :renamed("k", "y")]),
        stage: "swap",
      },
    ],
    [:regroup, :rename],
  )

  expect bridge.discrepancies().map(item => ("{item}", bridge.origins(item))) == [
    ("load: moved y from A to B without permission", ["a", "b"]),
    ("load: moved k from A to B without permission", ["k"]),
    ("swap, on arrival: moved y from B to C without permission", ["a", "b"]),
    ("swap: moved k from C to D without permission", ["a", "b"]),
  ]
  for (id, closing_ids) in [("a", "k x"), ("b", "k x"), ("k", "y")] {
    expect bridge.trail(id)?.items == bridge.items.filter(item => bridge.origins(item).has(id))
    expect bridge.trail(id)?.closing_ids.join(" ") == closing_ids
  }
}

test "of two records that were given one id, only the one that moved is behind the move" {
  claims: List<Claim> = [:renamed("a", "x"), :renamed("b", "x")]
  bridge = bridge_of([load("a=1@A b=2@A", "x=1@B x=2@A", claims)], [:rename])
  expect bridge.discrepancies().map(item => bridge.origins(item)) == [["a"], ["a", "b"]]
}
