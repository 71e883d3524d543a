// Records that share an id are one discrepancy, and an honest stage that gets them adds no other.

import reconcile { Claim, Ledger, Plan, Record, Report, Stage }
import ../src/samples { rows }

type Amount = Int where 0 <= it <= 3
type Fate = kept | renamed_to_x | renamed_to_y | rejected

// A record with the id "a", and what the stage does to it.
data Row { cents: Amount, kg: Amount, fate: Fate = :kept, new_cents: Amount? = none }

// The discrepancies within a stage that may do anything but change cents.
fn blame(inputs: Str, outputs: Str, claims: [Claim]) -> List<Text> {
  stage = Stage { name: "s", may: [:rename, :split, :merge, :regroup, :reject("copy")] }
  var ledger = Ledger(Plan { measures: ["cents"], stages: [stage] })
  _ = ledger.submit(Report { stage: "s", inputs: rows(inputs), outputs: rows(outputs), claims })
  ledger.bridge().discrepancies().filter(item => item.place == :within).map(item => "{item}")
}

test "a copy that keeps its id through a merge or a regrouping doesn't share it anew" {
  expect blame("a=1 a=1 b=10", "a=1 a=11", [:merged(["a", "b"], "a")]) == []
  expect blame("a=1 a=1 b=10 c=20", "a=11 a=21", [
    :merged(["a", "b"], "a"),
    :merged(["a", "c"], "a"),
  ]) == []
  expect blame("a=1 a=1 b=10", "a=1 a=1 c=10", [:regrouped(["a", "a", "b"], ["a", "a", "c"])]) == []
}

test "a stage is still blamed for giving a shared id to another record" {
  again: List<Text> = ["s: several records have the id a"]
  expect blame("a=1 a=1 b=10", "a=1 a=10", [:rejected("a", "copy"), :renamed("b", "a")]) == again
  expect blame("a=2 a=2", "a=2 a=1 a=1", [:split("a", ["a", "a"])]) == again
}

// The stage may change cents, but has to conserve kg.
fn blame_for(copies: [Row]) -> List<Text> {
  var report = Report { stage: "price", inputs: [], outputs: [] }
  for each in copies {
    report.inputs.push(Record { id: "a", amounts: [each.cents, each.kg] })
    id = match each.fate {
      :kept => "a"
      :renamed_to_x => "x"
      :renamed_to_y => "y"
      :rejected => {
        report.claims.push(Claim.rejected("a", "copy"))
        continue
      }
    }

    if id != "a" { report.claims.push(Claim.renamed("a", id)) }
    report.outputs.push(Record { id, amounts: [each.new_cents else each.cents, each.kg] })
  }

  stage = Stage { name: "price", may: [:rename, :reject("copy"), :change("cents")] }
  var ledger = Ledger(Plan { measures: ["cents", "kg"], stages: [stage] })
  _ = ledger.submit(report)
  ledger.bridge().discrepancies().filter(item => item.place == :within).map(item => "{item}")
}

test "new prices that put the copies in another order aren't taken for new weights" {
  fate = each(Fate.kept, Fate.renamed_to_x)
  expect blame_for([Row { cents: 1, kg: 1, fate, new_cents: 3 }, Row { cents: 2, kg: 2, fate }])
    == []
  expect blame_for([
    Row { cents: 1, kg: 1, fate, new_cents: 3 },
    Row { cents: 2, kg: 2, fate, new_cents: 0 },
  ]) == []
}

test "a rejection doesn't take the copy that was repriced" {
  expect blame_for([
    Row { cents: 1, kg: 1, fate: :rejected },
    Row { cents: 2, kg: 2, new_cents: 3 },
  ]) == []
}

test "copies may be renamed to ids that they still share" {
  fates: List<Fate> = [:renamed_to_x, :renamed_to_x, :renamed_to_y, :renamed_to_y]
  expect blame_for([0, 1, 2, 3].map(kg => Row { cents: 0, kg, fate: fates[kg] })) == []
}

test "an honest stage isn't blamed for keeping, repricing, renaming or rejecting copies" (
  copies: List<Row>,
) {
  expect blame_for(copies) == []
}
