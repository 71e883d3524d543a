// Which attempt at a batch counts.

import reconcile { Ledger, Plan, Record, Report, Stage }
import ./conversions { lines, load, pair, passed }

fn new_ledger() -> Ledger {
  Ledger(Plan { measures: ["cents"], stages: [Stage { name: "load" }] })
}

test "a retry that's refused for its amounts leaves the old attempt standing" {
  var ledger = new_ledger()
  _ = ledger.submit(passed("load", "a=100"))
  retry = Report { ..load("a=100 b=20", ""), attempt: 2, outputs: [Record { id: "a" }] }
  expect ledger.submit(retry) fails :wrong_amounts("a", 0, 1)

  bridge = ledger.bridge()
  expect bridge.is_clean() and pair(bridge.opening) == "(1, 100)"
  expect bridge.closing == bridge.opening
}

test "an empty higher attempt withdraws a batch for good" {
  var ledger = new_ledger()
  lossy = Report { ..load("b=20", ""), batch: "2" }
  _ = ledger.submit(Report { ..passed("load", "a=100"), batch: "1" })
  _ = ledger.submit(lossy)
  expect pair(ledger.bridge().opening) == "(2, 120)"
  expect lines(ledger.bridge().items) == ["load: lost b |  (-1, -20)"]

  expect ledger.submit(Report { ..load("", ""), batch: "2", attempt: 2 }) == :replaced
  expect ledger.submit(lossy) == :outdated
  bridge = ledger.bridge()
  expect bridge.is_clean() and pair(bridge.opening) == "(1, 100)"
  expect bridge.closing == bridge.opening
}
