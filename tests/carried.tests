// Records that share an id are one discrepancy, and an honest stage that gets them adds no other.

import reconcile { Claim, Record, Report }
import ./conversions { blame, cents_and_kg, load, may_reprice }

type Amount = Int where 0 <= it <= 3
type Fate = kept | renamed_to_x | renamed_to_y | rejected

// A record with the id "a", and what the stage does to it.
data Row { cents: Amount, kg: Amount, fate: Fate = :kept, new_cents: Amount? = none }

test "a copy that keeps its id through a merge or a regrouping doesn't share it anew" {
  expect blame(load("a=1 a=1 b=10", "a=1 a=11", [:merged(["a", "b"], "a")])) == []
  expect blame(load("a=1 a=1 b=10 c=20", "a=11 a=21", [
    :merged(["a", "b"], "a"),
    :merged(["a", "c"], "a"),
  ])) == []
  expect blame(load("a=1 a=1 b=10", "a=1 a=1 c=10", [:regrouped(["a", "a", "b"], ["a", "a", "c"])]))
    == []
}

test "a stage is still blamed for giving a shared id to another record" {
  again: List<Text> = ["load: several records have the id a |  (0, 0)"]
  expect blame(load("a=1 a=1 b=10", "a=1 a=10", [:rejected("a", "copy"), :renamed("b", "a")]))
    == again
  expect blame(load("a=2 a=2", "a=2 a=1 a=1", [:split("a", ["a", "a"])])) == again
}

test "a merge takes the copy that makes it balance" {
  expect blame(load("a=1 a=2 b=10", "x=12", [:merged(["a", "b"], "x"), :rejected("a", "copy")]))
    == []
  claims: List<Claim> = [:merged(["a", "b"], "a"), :merged(["a", "c"], "a")]
  expect blame(load("a=1 a=2 b=10 c=20", "a=11 a=22", claims)) == []
}

test "copies may be split in different ways, into parts that share their ids" {
  (inputs, outputs) = each(("a=10 a=10", "x=3 y=7 x=6 y=4"), ("a=10 a=20", "x=3 y=7 x=15 y=5"))
  expect blame(load(inputs, outputs, List.filled(2, Claim.split("a", ["x", "y"])))) == []
}

test "a stage that repeats an id is blamed for that, and not for amounts that it kept" {
  expect blame(load("a=10", "x=3 x=4 y=7", [:split("a", ["x", "y"])]))
    == ["load: an extra copy of x |  (1, 4)"]
  expect blame(load("a=10 b=20", "x=3 y=7 x=15 z=5", [
    :split("a", ["x", "y"]),
    :split("b", ["x", "z"]),
  ])) == ["load: several records have the id x |  (0, 0)"]
  expect blame(load("a=1 a=2 c=1", "a=1 a=2", [:rejected("a", "copy"), :renamed("c", "a")]))
    == ["load: several records have the id a |  (0, 0)"]
}

test "a creation, or a claim that lacks its records, doesn't spoil the choice for the others" {
  splits = List.filled(2, Claim.split("b", ["x", "y"]))
  expect blame(load("b=10 b=20", "x=3 y=7 x=15 y=5", splits + [Claim.renamed("a", "x")]))
    == ["load: claims a, which it didn't read or has already accounted for |  (0, 0)"]
  expect blame(load("b=10 b=20 b=40", "x=3 y=7 x=15 y=5", splits + [Claim.renamed("b", "z")]))
    == ["load: never wrote z, which it claims to have made from b |  (-1, -40)"]
  expect blame(load("b=10 b=20", "x=3 y=7 x=15 y=5 x=4", splits + [Claim.created("x", "fee")])) == [
    "load: created (fee) without permission, nothing -> x |  (1, 4)",
    "load: several records have the id x |  (0, 0)",
  ]
}

test "errors that cancel are both reported, if no choice of copies explains them" {
  claims: List<Claim> = [:merged(["a", "b"], "x"), :merged(["a", "c"], "y")]
  expect blame(load("a=1 a=2 b=10 c=20", "x=16 y=17", claims)) == [
    "load: changed cents without permission, a + b -> x |  (0, 4)",
    "load: changed cents without permission, a + c -> y |  (0, -4)",
  ]
}

fn pricing(copies: [Row]) -> Report {
  var report = Report { stage: "price", inputs: [], outputs: [] }
  for each in copies {
    report.inputs.push(Record { id: "a", amounts: [each.cents, each.kg] })
    id = match each.fate {
      :kept => "a"
      :renamed_to_x => "x"
      :renamed_to_y => "y"
      :rejected => {
        report.claims.push(Claim.rejected("a", "copy"))
        continue
      }
    }

    if id != "a" { report.claims.push(Claim.renamed("a", id)) }
    report.outputs.push(Record { id, amounts: [each.new_cents else each.cents, each.kg] })
  }

  report
}

test "new prices that put the copies in another order aren't taken for new weights" {
  fate = each(Fate.kept, Fate.renamed_to_x)
  expect blame(
    pricing([Row { cents: 1, kg: 1, fate, new_cents: 3 }, Row { cents: 2, kg: 2, fate }]),
    may_reprice,
    cents_and_kg,
  ) == []
  expect blame(
    pricing([
      Row { cents: 1, kg: 1, fate, new_cents: 3 },
      Row { cents: 2, kg: 2, fate, new_cents: 0 },
    ]),
    may_reprice,
    cents_and_kg,
  ) == []
}

test "a rejection doesn't take the copy that was repriced" {
  expect blame(
    pricing([Row { cents: 1, kg: 1, fate: :rejected }, Row { cents: 2, kg: 2, new_cents: 3 }]),
    may_reprice,
    cents_and_kg,
  ) == []
}

test "copies may be renamed to ids that they still share" {
  fates: List<Fate> = [:renamed_to_x, :renamed_to_x, :renamed_to_y, :renamed_to_y]
  expect blame(
    pricing([0, 1, 2, 3].map(kg => Row { cents: 0, kg, fate: fates[kg] })),
    may_reprice,
    cents_and_kg,
  ) == []
}

test "an honest stage isn't blamed for keeping, repricing, renaming or rejecting copies" (
  copies: List<Row>,
) {
  expect blame(pricing(copies), may_reprice, cents_and_kg) == []
}

// Trying each order of a merge's lines used up the search, and 21 of these were blamed.
test "ten lines with one id can be merged five each in any way" {
  amounts = List.filled_by(10, line => 100 << line)
  inputs = amounts.map(amount => "k={amount}").join(" ")
  five = List<Text>.filled(5, "k")
  for chosen in 0..1024 {
    lines = List.filled_by(10, line => line).filter(line => (chosen >> line) % 2 == 1)
    if lines.size != 5 { continue }
    total = lines.sum(line => amounts[line])
    outputs = "x={total} y={amounts.sum() - total}"
    expect blame(load(inputs, outputs, [:merged(five, "x"), :merged(five, "y")])) == []
  }
}
