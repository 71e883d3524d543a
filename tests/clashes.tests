// Several renames or merges name one new id, and fewer records were written with it.

import reconcile { Action, Bridge, Claim, Item, Ledger, Plan, Report, Stage }
import ../src/samples { rows }

fn bridge_of(report: Report, measures: [Text], changes: [Text]) -> Bridge {
  may = [Action.rename, Action.merge] + changes.map(measure => Action.change(measure))
  var ledger = Ledger(Plan { measures, stages: [Stage { name: "load", may }] })
  _ = ledger.submit(report)
  ledger.bridge()
}

// The stage claims to have renamed each of its inputs to x.
fn renames(inputs: Str, outputs: Str) -> Report {
  claims = rows(inputs).map(record => Claim.renamed(record.id, "x"))
  Report { stage: "load", inputs: rows(inputs), outputs: rows(outputs), claims }
}

fn line(item: Item) -> Text { "{item}: {item.change.records} {item.change.amounts}" }

test "the record that was overwritten is the one that's called missing" {
  changes: List<Text> = each([], ["cents"])
  bridge = bridge_of(renames("a=100 b=250", "x=250"), ["cents"], changes)
  expect bridge.items.map(line) == [
    "load: renamed, a -> nothing: 0 [0]",
    "load: never wrote x, which it claims to have made from a: -1 [-100]",
    "load: renamed, b -> x: 0 [0]",
  ]
  expect bridge.discrepancies().map(item => bridge.origins(item)) == [["a"]]
  expect bridge.trail("a")?.closing_ids == [] and bridge.trail("b")?.closing_ids == ["x"]
}
