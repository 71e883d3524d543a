// Reconciles what enters and leaves each stage of a conversion, and finds where records or amounts
// went missing.

pub module

import ./src/accounts
import ./src/books
import ./src/bridge
import ./src/items
import ./src/ledger
import ./src/plan
import ./src/report
import ./src/summary
import ./src/totals

// Say what each stage may do.
pub type Plan = plan.Plan
pub type Stage = plan.Stage
pub type Action = plan.Action
pub type PlanError = plan.PlanError

// Submit what each stage did.
pub type Ledger = ledger.Ledger
pub type Report = report.Report
pub type Record = totals.Record
pub type Claim = report.Claim
pub type Receipt = ledger.Receipt
pub type ReportError = ledger.ReportError

// Read the result.
pub type Bridge = bridge.Bridge
pub type AccountBridge = books.AccountBridge
pub type Summary = summary.Summary
pub type SummaryRow = summary.SummaryRow
pub type Item = items.Item
pub type Share = accounts.Share
pub type Cause = items.Cause
pub type Place = items.Place
pub type Trail = bridge.Trail
pub type Totals = totals.Totals
pub type Figure = totals.Figure
pub type Unreported = ledger.Unreported
pub type Disputed = ledger.Disputed
