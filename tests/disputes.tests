// Two reports of one attempt that disagree leave no bridge, until a higher attempt settles it.

import random
import reconcile { Disputed, Ledger, Plan, Record, Report, Stage, Totals, Unreported }
import ../src/samples { rows }

fn new_ledger(stages: [Text] = ["load"]) -> Ledger {
  Ledger(Plan { measures: ["cents"], stages: stages.map(name => Stage { name }) })
}

fn good() -> Report {
  Report { ..Report.extract("load", rows("a=100 b=250")), batch: "b1" }
}

fn bad() -> Report { Report { ..good(), outputs: rows("a=100") } }

fn malformed() -> Report { Report { ..good(), outputs: [Record { id: "a" }] } }

test "there's no bridge after a conflict, whichever report came first" {
  (first, second) = each((good(), bad()), (bad(), good()))
  var ledger = new_ledger()
  expect ledger.submit(first) == :accepted
  expect ledger.submit(second) fails :conflict("load", "b1", 1)
  expect ledger.submit(first) == :repeated
  expect ledger.bridge() fails Disputed { stage: "load", batch: "b1", attempt: 1 }
}

test "a higher attempt settles a dispute, or keeps it from starting" {
  retry = Report { ..good(), attempt: 2 }
  var late = new_ledger(), early = new_ledger()
  _ = late.submit(good())
  expect late.submit(bad()) fails :conflict("load", "b1", 1)
  expect late.submit(retry) == :replaced
  expect [retry, good(), bad()].map(report => early.submit(report))
    == [:accepted, :outdated, :outdated]

  for bridge in [late.bridge(), early.bridge()] {
    expect bridge.items.is_empty() and bridge.closing == bridge.opening
    expect bridge.opening == Totals { records: 2, amounts: [350] }
  }
}

test "nothing but a higher attempt at its batch settles a dispute" {
  var ledger = new_ledger()
  _ = ledger.submit(good())
  expect ledger.submit(bad()) fails :conflict("load", "b1", 1)
  expect ledger.submit(bad()) fails :conflict("load", "b1", 1)
  expect ledger.submit(Report { ..good(), attempt: 0 }) == :outdated
  expect ledger.submit(Report { ..good(), batch: "b2", attempt: 2 }) == :accepted
  expect ledger.submit(Report { ..malformed(), attempt: 2 }) fails :wrong_amounts("a", 0, 1)
  expect ledger.bridge() fails Disputed { stage: "load", batch: "b1", attempt: 1 }
}

test "a report that doesn't fit the plan starts no dispute" {
  var ledger = new_ledger()
  _ = ledger.submit(good())
  expect ledger.submit(malformed()) fails :wrong_amounts("a", 0, 1)
  expect ledger.submit(Report { ..good(), stage: "lode" }) fails :unknown_stage("lode")
  expect ledger.submit(Report { ..bad(), stage: "lode" }) fails :unknown_stage("lode")
  expect ledger.bridge().is_clean()
}

test "a silent stage is named first, and then disputes by the plan's order and the batch's name" {
  var ledger = new_ledger(["load", "check"])
  for batch in ["b2", "b1"] { start_dispute(edit ledger, "load", batch) }
  expect ledger.bridge() fails Unreported { stage: "check" }
  _ = ledger.submit(Report { ..good(), stage: "check" })
  expect ledger.bridge() fails Disputed { stage: "load", batch: "b1", attempt: 1 }
  start_dispute(edit ledger, "check", "a")
  _ = ledger.submit(Report { ..good(), attempt: 2 })
  expect ledger.bridge() fails Disputed { stage: "load", batch: "b2", attempt: 1 }
  _ = ledger.submit(Report { ..good(), batch: "b2", attempt: 2 })
  expect ledger.bridge() fails Disputed { stage: "check", batch: "a", attempt: 1 }
}

fn start_dispute(edit ledger: Ledger, stage: Str, batch: Str) {
  _ = ledger.submit(Report { ..good(), stage, batch })
  _ = ledger.submit(Report { ..bad(), stage, batch }) catch :conflict(_, _, _) {}
}

// With so few choices, reports are often repeated, outdated or in conflict.
type Step = load | check | unplanned
type Batch = b1 | b2
type Attempt = Int where 1 <= it <= 3
type Contents = whole | short | malformed

data Mail { stage: Step, batch: Batch, attempt: Attempt, contents: Contents }

fn Mail.report(self) -> Report {
  inputs = rows("{@batch}/a=100 {@batch}/b={@attempt}")
  outputs: List<Record> = match @contents {
    :whole => inputs
    :short => inputs[..1]
    :malformed => [Record { id: "a", amounts: [] }]
  }

  Report { stage: @stage.name, batch: @batch.name, attempt: @attempt, inputs, outputs }
}

// The bridge's statement, or else the text of its failure.
fn outcome(mail: [Mail]) -> Text {
  var ledger = new_ledger(["load", "check"])
  for each in mail {
    _ = ledger.submit(each.report()) catch _ { continue }
  }

  ledger.bridge().statement() catch e { "{e}" }
}

test "the same reports have the same outcome, in any order and however often they're sent" (
  mail: [Mail; 12],
  seed: u32,
) {
  var rng = random.new(seed)
  var again = mail.flat_map(each => List.filled(1 + rng.below(3), each))
  rng.shuffle(edit again)
  expect outcome(again) == outcome(mail)
}
