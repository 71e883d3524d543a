// Reconciles what enters and leaves each stage of a conversion, and finds where records or amounts
// went missing.

pub module

import ./src/totals

pub type Figure = totals.Figure

pub type Record = totals.Record
pub type Totals = totals.Totals
