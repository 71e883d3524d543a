// Two reports of one attempt that disagree leave no bridge, until a higher attempt settles it.

import random
import reconcile { Ledger, Plan, Record, Report, Stage }
import ../src/samples { rows }

fn new_ledger(stages: [Text] = ["load"]) -> Ledger {
  Ledger(Plan { measures: ["cents"], stages: stages.map(name => Stage { name }) })
}

fn good() -> Report {
  Report { ..Report.extract("load", rows("a=100 b=250")), batch: "b1" }
}

fn bad() -> Report { Report { ..good(), outputs: rows("a=100") } }

test "there's no bridge after a conflict, whichever report came first" {
  (first, second) = each((good(), bad()), (bad(), good()))
  var ledger = new_ledger()
  expect ledger.submit(first) == :accepted
  expect ledger.submit(second) fails :conflict("load", "b1", 1)
  expect ledger.submit(first) == :repeated
  expect ledger.bridge() fails _
}

// With so few choices, reports are often repeated, outdated or in conflict.
type Step = load | check | unplanned
type Batch = b1 | b2
type Attempt = Int where 1 <= it <= 3
type Contents = whole | short | malformed

data Mail { stage: Step, batch: Batch, attempt: Attempt, contents: Contents }

fn Mail.report(self) -> Report {
  inputs = rows("{@batch}/a=100 {@batch}/b={@attempt}")
  outputs: List<Record> = match @contents {
    :whole => inputs
    :short => inputs[..1]
    :malformed => [Record { id: "a", amounts: [] }]
  }

  Report { stage: @stage.name, batch: @batch.name, attempt: @attempt, inputs, outputs }
}

// The bridge's statement, or else the text of its failure.
fn outcome(mail: [Mail]) -> Text {
  var ledger = new_ledger(["load", "check"])
  for each in mail {
    _ = ledger.submit(each.report()) catch _ { continue }
  }

  ledger.bridge().statement() catch e { "{e}" }
}

test "the same reports have the same outcome, in any order and however often they're sent" (
  mail: [Mail; 12],
  seed: u32,
) {
  var rng = random.new(seed)
  var again = mail.flat_map(each => List.filled(1 + rng.below(3), each))
  rng.shuffle(edit again)
  expect outcome(again) == outcome(mail)
}
