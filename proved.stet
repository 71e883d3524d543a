// Laws about several calls. This file is only here for its proofs, and users can't import it.

import ./src/bridge { Bridge }
import ./src/ledger { Ledger }
import ./src/report { Report }

// Once a report has been taken, sending it again changes nothing, whatever was sent in between.
pub fn resubmit(edit ledger: Ledger, report: Report, others: [Report]) -> ProofOnly<Bool> {
  claim if succeeds { result }

  _ = ledger.submit(report)
  for other in others {
    invariant ledger.has_reached(report)

    _ = ledger.submit(other) catch _ { continue }
  }

  spec before = ledger
  _ = ledger.submit(report) catch _ { return proof_only(identical(ledger, before)) }
  proof_only(identical(ledger, before))
}

// Submits the reports to an empty ledger, as a collector does that logs a conflict and goes on.
pub fn collect(empty: Ledger, reports: [Report]) -> Bridge {
  proved require empty.reports().is_empty() and every report in reports { empty.fits(report) }

  // There's never a bridge while two accounts of a batch's latest attempt disagree.
  claim if succeeds {
    every report in reports { not is_contested(report, reports) }
  }

  var ledger = empty
  for report in reports {
    _ = ledger.submit(report) catch _ { continue }
  }

  ledger.bridge()
}

// No attempt at this report's batch is higher, and another account of its own attempt differs.
spec fn is_contested(report: Report, reports: [Report]) -> Bool {
  (every other in reports {
    not is_same_batch(other, report) or other.attempt <= report.attempt
  })
    and any other in reports {
      is_same_batch(other, report)
        and other.attempt == report.attempt
        and not other.agrees_with(report)
    }
}

spec fn is_same_batch(a: Report, b: Report) -> Bool { a.stage == b.stage and a.batch == b.batch }
