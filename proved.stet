// Laws about several calls. This file is only here for its proofs, and users can't import it.

import ./src/bridge { Bridge }
import ./src/ledger { Disputed, Ledger }
import ./src/report { Report }

// Once a report has been taken, sending it again changes nothing, whatever was sent in between.
pub fn resubmit(edit ledger: Ledger, report: Report, others: [Report]) -> ProofOnly<Bool> {
  claim if succeeds { result }

  _ = ledger.submit(report)
  for other in others {
    invariant ledger.standing(report.stage, report.batch) is some(held)
      and (held.attempt > report.attempt
        or (held.attempt == report.attempt and report.agrees_with(held)))

    _ = ledger.submit(other) catch _ { continue }
  }

  spec before = ledger
  _ = ledger.submit(report) catch _ { return proof_only(identical(ledger, before)) }
  proof_only(identical(ledger, before))
}

// Submits the reports to an empty ledger, as a collector does that logs a conflict and goes on.
pub fn collect(empty: Ledger, reports: [Report]) -> Bridge {
  proved require empty.reports().is_empty() and every report in reports { empty.fits(report) }

  // There's never a bridge while two reports of a batch's latest attempt disagree.
  claim if succeeds {
    every report in reports { not is_contested(report, reports) }
  }

  // Only such a disagreement is called a dispute.
  claim if fails Disputed(dispute) {
    any report in reports {
      (report.stage, report.batch, report.attempt)
          == (dispute.stage, dispute.batch, dispute.attempt)
        and is_contested(report, reports)
    }
  }

  var ledger = empty
  for at, report in reports {
    invariant every each in reports { ledger.fits(each) }
    invariant every stage: Text {
      every batch: Text { sums_up(ledger, reports[..at], stage, batch) }
    }

    _ = ledger.submit(report) catch _ { continue }
  }

  prove every stage: Text {
    every batch: Text { sums_up(ledger, reports, stage, batch) }
  }

  prove every report in reports {
    not is_contested(report, reports) or ledger.is_disputed(report.stage, report.batch)
  } by {
    prove sums_up(ledger, reports, report.stage, report.batch)
  }

  ledger.bridge()
}

// No attempt at this report's batch is higher, and another report of its own attempt differs.
spec fn is_contested(report: Report, reports: [Report]) -> Bool {
  (every other in reports {
    not is_same_batch(other, report) or other.attempt <= report.attempt
  })
    and any other in reports {
      is_same_batch(other, report)
        and other.attempt == report.attempt
        and not other.agrees_with(report)
    }
}

// The ledger has the batch's latest attempt, and it's in dispute if any report of that differs.
spec fn sums_up(ledger: Ledger, reports: [Report], stage: Text, batch: Text) -> Bool {
  if ledger.standing(stage, batch) is some(held) {
    reports.has(held)
      and (held.stage, held.batch) == (stage, batch)
      and (every other in reports {
        not is_same_batch(other, held) or other.attempt <= held.attempt
      })
      and ledger.is_disputed(stage, batch) == is_contested(held, reports)
  } else {
    every report in reports { (report.stage, report.batch) != (stage, batch) }
  }
}

spec fn is_same_batch(a: Report, b: Report) -> Bool { a.stage == b.stage and a.batch == b.batch }
