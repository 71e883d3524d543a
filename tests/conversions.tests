// Helpers for writing small conversions, and for reading their bridges.

import reconcile { Action, Bridge, Claim, Item, Ledger, Plan, Report, Stage, Totals }
import ../src/samples { rows }

pub const claims_only: List<Action> = [:rename, :split, :merge, :regroup, :reject("copy")]

// With these two, a stage may change cents, but has to conserve kg.
pub const may_reprice: List<Action> = [:rename, :reject("copy"), :change("cents")]
pub const cents_and_kg: List<Text> = ["cents", "kg"]

pub fn report_by(stage: Str, inputs: Str, outputs: Str, claims: [Claim] = []) -> Report {
  Report { stage, inputs: rows(inputs), outputs: rows(outputs), claims }
}

pub fn load(inputs: Str, outputs: Str, claims: [Claim] = []) -> Report {
  report_by("load", inputs, outputs, claims)
}

pub fn passed(stage: Str, records: Str) -> Report { Report.extract(stage, rows(records)) }

pub fn bridge_under(plan: Plan, reports: [Report]) -> Bridge {
  var ledger = Ledger(plan)
  for report in reports { _ = ledger.submit(report) }
  ledger.bridge()
}

// Each report is a stage of its own, and each stage may do these things.
pub fn bridge_of(reports: [Report], may: [Action] = [], measures: [Text] = ["cents"]) -> Bridge {
  stages = reports.map(report => Stage { name: report.stage, may })
  bridge_under(Plan { measures, stages }, reports)
}

// The discrepancies within the report's stage. That leaves out the shared ids that it was given.
pub fn blame(
  report: Report,
  may: [Action] = claims_only,
  measures: [Text] = ["cents"],
) -> List<Text> {
  lines(bridge_of([report], may, measures).discrepancies().filter(item => item.place == :within))
}

// Adds up totals that have one measure.
pub fn sum(list: [Totals]) -> Totals {
  Totals { records: list.sum(each => each.records), amounts: [list.sum(each => each.amounts[0])] }
}

// Shows the count and the first amount.
pub fn pair(totals: Totals) -> Text { "({totals.records}, {totals.amounts[0]})" }

// Shows each item with its share in each account, as in "load: lost a | A (-1, -5)".
pub fn lines(items: [Item]) -> List<Text> {
  items.map(
    item => "{item}"
      + item.by_account().map(share => " | {share.account} {pair(share.change)}").join("")
  )
}
