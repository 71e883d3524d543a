// Helpers for writing small conversions whose records have accounts.

import reconcile { Action, Bridge, Claim, Item, Ledger, Plan, Report, Stage, Totals }
import ../src/samples { rows }

pub fn load(inputs: Str, outputs: Str, claims: [Claim] = []) -> Report {
  Report { stage: "load", inputs: rows(inputs), outputs: rows(outputs), claims }
}

pub fn passed(stage: Str, records: Str) -> Report { Report.extract(stage, rows(records)) }

// Each report is a stage of its own, and each stage may do these things.
pub fn bridge_of(reports: [Report], may: [Action] = []) -> Bridge {
  stages = reports.map(report => Stage { name: report.stage, may })
  var ledger = Ledger(Plan { measures: ["cents"], stages })
  for report in reports { _ = ledger.submit(report) }
  ledger.bridge()
}

pub fn pair(totals: Totals) -> Text { "({totals.records}, {totals.amounts[0]})" }

// Shows each item with its share in each account, as in "load: lost a | A (-1, -5)".
pub fn lines(items: [Item]) -> List<Text> {
  items.map(
    item => "{item}"
      + item.by_account().map(share => " | {share.account} {pair(share.change)}").join("")
  )
}
