// Records that share an id, in a stage that may change one measure but has to conserve another.

import reconcile { Claim, Record, Report }
import ../conversions { blame, cents_and_kg, load, may_reprice }
import ./helpers { renames_to_x, row }

test "repriced copies are paired by what's conserved, and then by account" {
  before = [row("k", 1, 5, "A"), row("k", 2, 5, "B")]
  expect blame(
    Report { stage: "load", inputs: before, outputs: [row("k", 3, 5, "B"), row("k", 4, 5, "A")] },
    may_reprice,
    cents_and_kg,
  ) == []
  expect blame(
    Report {
      stage: "load",
      inputs: [row("k", 1, 5, "A"), row("k", 2, 6, "B")],
      outputs: [row("k", 3, 5, "B"), row("k", 4, 6, "A")],
    },
    may_reprice,
    cents_and_kg,
  )
    == [
      "load: moved k from A to B without permission | A (-1, -3) | B (1, 3)",
      "load: moved k from B to A without permission | B (-1, -4) | A (1, 4)",
    ]
}

test "an exact match still comes first where the stage may change the amount" {
  before = [row("k", 5, 0, "A"), row("k", 7, 0, "B")]
  expect blame(
    Report {
      stage: "load",
      inputs: before,
      outputs: [row("k", 6, 0, "B"), row("x", 7, 0, "A")],
      claims: renames_to_x("k"),
    },
    may_reprice,
    cents_and_kg,
  )
    == [
      "load: moved x from B to A without permission | B (-1, -7) | A (1, 7)",
      "load: moved k from A to B without permission | A (-1, -6) | B (1, 6)",
    ]
}

type Amount = Int where 0 <= it <= 3
type Fate = kept | renamed_to_x | renamed_to_y | rejected

// A record with the id "a", and what the stage does to it.
data Row { cents: Amount, kg: Amount, fate: Fate = :kept, new_cents: Amount? = none }

fn pricing(copies: [Row]) -> Report {
  var report = Report { stage: "price", inputs: [], outputs: [] }
  for each in copies {
    report.inputs.push(Record { id: "a", amounts: [each.cents, each.kg] })
    id = match each.fate {
      :kept => "a"
      :renamed_to_x => "x"
      :renamed_to_y => "y"
      :rejected => {
        report.claims.push(Claim.rejected("a", "copy"))
        continue
      }
    }

    if id != "a" { report.claims.push(Claim.renamed("a", id)) }
    report.outputs.push(Record { id, amounts: [each.new_cents else each.cents, each.kg] })
  }

  report
}

test "new prices that put the copies in another order aren't taken for new weights" {
  fate = each(Fate.kept, Fate.renamed_to_x)
  expect blame(
    pricing([Row { cents: 1, kg: 1, fate, new_cents: 3 }, Row { cents: 2, kg: 2, fate }]),
    may_reprice,
    cents_and_kg,
  ) == []
  expect blame(
    pricing([
      Row { cents: 1, kg: 1, fate, new_cents: 3 },
      Row { cents: 2, kg: 2, fate, new_cents: 0 },
    ]),
    may_reprice,
    cents_and_kg,
  ) == []
}

test "a rejection doesn't take the copy that was repriced" {
  expect blame(
    pricing([Row { cents: 1, kg: 1, fate: :rejected }, Row { cents: 2, kg: 2, new_cents: 3 }]),
    may_reprice,
    cents_and_kg,
  ) == []
}

test "copies may be renamed to ids that they still share" {
  fates: List<Fate> = [:renamed_to_x, :renamed_to_x, :renamed_to_y, :renamed_to_y]
  expect blame(
    pricing([0, 1, 2, 3].map(kg => Row { cents: 0, kg, fate: fates[kg] })),
    may_reprice,
    cents_and_kg,
  ) == []
}

test "an honest stage isn't blamed for keeping, repricing, renaming or rejecting copies" (
  copies: List<Row>,
) {
  expect blame(pricing(copies), may_reprice, cents_and_kg) == []
}
