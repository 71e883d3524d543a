// Reconciles what enters and leaves each stage of a conversion, and finds where records or amounts
// went missing.

pub module

import ./src/plan
import ./src/totals

pub type Figure = totals.Figure

pub type Record = totals.Record
pub type Totals = totals.Totals

pub type Plan = plan.Plan
pub type Stage = plan.Stage
pub type Action = plan.Action
pub type PlanError = plan.PlanError
