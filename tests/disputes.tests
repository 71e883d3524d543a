// Two reports of one attempt that disagree leave no bridge, until a higher attempt settles it.

import reconcile { Ledger, Plan, Report, Stage }
import ../src/samples { rows }

fn new_ledger(stages: [Text] = ["load"]) -> Ledger {
  Ledger(Plan { measures: ["cents"], stages: stages.map(name => Stage { name }) })
}

fn good() -> Report {
  Report { ..Report.extract("load", rows("a=100 b=250")), batch: "b1" }
}

fn bad() -> Report { Report { ..good(), outputs: rows("a=100") } }

test "there's no bridge after a conflict, whichever report came first" {
  (first, second) = each((good(), bad()), (bad(), good()))
  var ledger = new_ledger()
  expect ledger.submit(first) == :accepted
  expect ledger.submit(second) fails :conflict("load", "b1", 1)
  expect ledger.submit(first) == :repeated
  expect ledger.bridge() fails _
}
