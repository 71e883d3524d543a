// Following every discrepancy back mustn't take time that grows as the square of the rows. If it
// does, these tests run out of steps or time.

import reconcile { Claim, Ledger, Plan, Record, Report, Stage }

const count = 30_000

test "rows that all came out with one id are followed back" {
  var ledger = Ledger(Plan { stages: [Stage { name: "load" }] })
  _ = ledger.submit(Report {
    stage: "load",
    inputs: List.filled_by(count, at => Record { id: "{at}" }),
    outputs: List.filled(count, Record { id: "NULL" }),
  })

  bridge = ledger.bridge()
  expect bridge.items.size == 2 * count
  expect bridge.items.all(item => bridge.origins(item) == item.sources)
}

type Making = changed | repeated | renamed | split | merged | created

// The first stage makes every copy of x in the same way, and the second loses them all.
test "copies are followed back, however they were made, and whether or not they moved" {
  account = each("", "B")
  (inputs, outputs, stated, origins): (List<Text>, List<Text>, Claim?, List<Text>) = match each(
    Making.all
  ) {
    :changed => (["x"], ["x"], none, ["x"])
    :repeated => (["x"], ["x", "x"], none, ["x"])
    :renamed => (["a"], ["x"], Claim.renamed("a", "x"), ["a"])
    :split => (["a"], ["x", "y"], Claim.split("a", ["x", "y"]), ["a"])
    :merged => (["a", "b"], ["x"], Claim.merged(["a", "b"], "x"), ["a", "b"])
    :created => ([], ["x"], Claim.created("x", "fee"), [])
  }

  stages = ["make", "lose"].map(name => Stage { name })
  var ledger = Ledger(Plan { measures: ["cents"], stages })
  made = copies_of(outputs, 2).map(record => Record { ..record, account })
  claims: List<Claim> = if stated is some(one) { List.filled(count, one) } else { [] }
  _ = ledger.submit(Report { stage: "make", inputs: copies_of(inputs, 1), outputs: made, claims })
  _ = ledger.submit(Report { stage: "lose", inputs: made, outputs: [] })

  bridge = ledger.bridge()
  lost = bridge.items.filter(item => item.stage == "lose")
  expect lost.size == made.size and lost.all(item => bridge.origins(item) == origins)
}

fn copies_of(ids: [Text], cents: Int) -> List<Record> {
  ids.flat_map(id => List.filled(count, Record { id, amounts: [cents] }))
}
