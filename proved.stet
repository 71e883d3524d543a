// Laws about several calls. This file is only here for its proofs, and users can't import it.

import ./src/ledger { Ledger }
import ./src/report { Report }

// Once a report has been taken, sending it again changes nothing, whatever was sent in between.
pub fn resubmit(edit ledger: Ledger, report: Report, others: [Report]) -> ProofOnly<Bool> {
  claim if succeeds { result }

  _ = ledger.submit(report)
  for other in others {
    invariant ledger.has_reached(report)

    _ = ledger.submit(other) catch _ { continue }
  }

  spec before = ledger
  _ = ledger.submit(report) catch _ { return proof_only(identical(ledger, before)) }
  proof_only(identical(ledger, before))
}
