// A shared id is one discrepancy, at the stage that gave it to several records.

import ../conversions { blame, load }

test "a copy that keeps its id through a merge or a regrouping doesn't share it anew" {
  expect blame(load("a=1 a=1 b=10", "a=1 a=11", [:merged(["a", "b"], "a")])) == []
  expect blame(load("a=1 a=1 b=10 c=20", "a=11 a=21", [
    :merged(["a", "b"], "a"),
    :merged(["a", "c"], "a"),
  ])) == []
  expect blame(load("a=1 a=1 b=10", "a=1 a=1 c=10", [:regrouped(["a", "a", "b"], ["a", "a", "c"])]))
    == []
}

test "a stage is blamed for giving an id that's already shared to another record" {
  again: List<Text> = ["load: several records have the id a |  (0, 0)"]
  expect blame(load("a=1 a=1 b=10", "a=1 a=10", [:rejected("a", "copy"), :renamed("b", "a")]))
    == again
  expect blame(load("a=2 a=2", "a=2 a=1 a=1", [:split("a", ["a", "a"])])) == again
}

test "a stage that repeats an id is blamed for that, and not for amounts that it kept" {
  expect blame(load("a=10", "x=3 x=4 y=7", [:split("a", ["x", "y"])]))
    == ["load: an extra copy of x |  (1, 4)"]
  expect blame(load("a=10 b=20", "x=3 y=7 x=15 z=5", [
    :split("a", ["x", "y"]),
    :split("b", ["x", "z"]),
  ])) == ["load: several records have the id x |  (0, 0)"]
  expect blame(load("a=1 a=2 c=1", "a=1 a=2", [:rejected("a", "copy"), :renamed("c", "a")]))
    == ["load: several records have the id a |  (0, 0)"]
}
