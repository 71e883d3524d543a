// Migrates 10,000 invoices through three stages, two of which have bugs, and explains why 9,000
// rows come out.

import reconcile { Claim, Ledger, Plan, Record, Report, Stage }

const plan = Plan {
  measures: ["cents"],
  stages: [
    Stage { name: "clean", may: [:reject("test account"), :merge] },
    Stage { name: "schedule", may: [:split] },
    Stage { name: "load" },
  ],
}

fn row(id: Str, cents: Int) -> Record { Record { id, amounts: [cents] } }

// In each twenty invoices, one is from a test account and two are halves of one order.
fn clean(inputs: [Record]) -> Report {
  var outputs = List<Record>(), claims = List<Claim>()
  for group in inputs.chunks(20) {
    [fake, first, second, ..] = group else panic("the invoices come in twenties")
    claims.push(:rejected(fake.id, "test account"))
    merged = row("{first.id}-all", first.amounts[0] + second.amounts[0])
    claims.push(:merged([first.id, second.id], merged.id))
    outputs.push(merged)
    outputs.extend(group[3..])
  }

  Report { stage: "clean", inputs, outputs, claims }
}

// One order is paid in two installments. The bug: halving it drops the odd cent.
fn schedule(inputs: [Record]) -> Report {
  var outputs = List<Record>(), claims = List<Claim>()
  for order in inputs {
    if order.id == "inv41-all" {
      parts = ["{order.id}/1", "{order.id}/2"]
      claims.push(:split(order.id, parts))
      for id in parts { outputs.push(row(id, order.amounts[0] / 2)) }
    } else {
      outputs.push(order)
    }
  }

  Report { stage: "schedule", inputs, outputs, claims }
}

// The bugs: a row is skipped, and two others get each other's amounts, which no total would show.
fn load(inputs: [Record]) -> Report {
  var outputs = inputs.filter(record => record.id != "inv41-all/2")
  outputs[1].amounts = inputs[2].amounts
  outputs[2].amounts = inputs[1].amounts
  Report { stage: "load", inputs, outputs }
}

fn main() {
  cleaned = clean(List.filled_by(10_000, at => row("inv{at}", 1000 + at % 500)))
  scheduled = schedule(cleaned.outputs)
  loaded = load(scheduled.outputs)

  // The first report is delivered twice, as it might be after a timeout.
  var ledger = Ledger(plan)
  for report in [cleaned, scheduled, cleaned, loaded] {
    Console.print("Report from {report.stage}: {ledger.submit(report)}")
  }

  bridge = ledger.bridge()
  Console.print("\n{bridge.statement()}")
  for item in bridge.discrepancies() {
    Console.print("Check {bridge.origins(item).join(" and ")} in the source ({item})")
  }
}
