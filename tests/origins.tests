// Following every discrepancy back mustn't take time that grows as the square of the rows. If it
// does, these tests run out of steps or time.

import reconcile { Ledger, Plan, Record, Report, Stage }

const count = 30_000

test "rows that all came out with one id are followed back" {
  var ledger = Ledger(Plan { stages: [Stage { name: "load" }] })
  _ = ledger.submit(Report {
    stage: "load",
    inputs: List.filled_by(count, at => Record { id: "{at}" }),
    outputs: List.filled(count, Record { id: "NULL" }),
  })

  bridge = ledger.bridge()
  expect bridge.items.size == 2 * count
  expect bridge.items.all(item => bridge.origins(item) == item.sources)
}
