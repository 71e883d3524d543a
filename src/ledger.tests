import ./plan { Stage }
import ./samples { rows }

fn new_ledger() -> Ledger {
  Ledger(Plan { measures: ["cents"], stages: [Stage { name: "load" }] })
}

fn loaded(text: Str) -> Report { Report.extract("load", rows(text)) }

test "a ledger needs a sound plan" { expect Ledger(Plan { stages: [] }) fails :no_stages }

test "a report is accepted once" {
  var ledger = new_ledger()
  expect ledger.submit(loaded("a=1")) == :accepted
  expect ledger.submit(loaded("a=1")) == :repeated
  expect ledger.submit(Report { ..loaded("b=2"), batch: "second" }) == :accepted
}

test "a report in another order is the same report" {
  var ledger = new_ledger()
  _ = ledger.submit(Report {
    ..loaded("a=1 a=2 b=3"),
    claims: [:merged(["a", "b"], "c"), :rejected("d", "late"), :rejected("d", "blank")],
  })

  shuffled = Report {
    ..loaded("b=3 a=2 a=1"),
    claims: [:rejected("d", "blank"), :rejected("d", "late"), :merged(["b", "a"], "c")],
  }

  expect ledger.submit(shuffled) == :repeated
}

test "records that only differ in their accounts may come in any order too" {
  var ledger = new_ledger()
  _ = ledger.submit(loaded("a=1@A a=1@B"))
  expect ledger.submit(loaded("a=1@B a=1@A")) == :repeated
}

test "the highest attempt stands, whenever it arrives" {
  var ledger = new_ledger()
  expect ledger.submit(loaded("a=1")) == :accepted
  expect ledger.submit(Report { ..loaded("a=3"), attempt: 3 }) == :replaced
  expect ledger.submit(Report { ..loaded("a=2"), attempt: 2 }) == :outdated
  expect ledger.submit(Report { ..loaded("a=3"), attempt: 3 }) == :repeated
}

test "a different report of the same attempt is refused, and the first is still a repeat" {
  var ledger = new_ledger()
  first = loaded("a=1")
  _ = ledger.submit(first)
  second = each(
    Report { ..first, inputs: rows("a=2") },
    Report { ..first, inputs: rows("a=1 a=1") },
    Report { ..first, inputs: rows("a=1@A") },
    Report { ..first, outputs: rows("a=1@A") },
    Report { ..first, outputs: [] },
    Report { ..first, claims: [:rejected("a", "late")] },
  )

  expect ledger.submit(second) fails :conflict("load", "", 1)
  expect ledger.submit(first) == :repeated
}

test "a report that doesn't fit the plan is refused" {
  var ledger = new_ledger()
  bare: List<Record> = [Record { id: "a" }]
  wide: List<Record> = [Record { id: "b", amounts: [1, 2] }]
  expect ledger.submit(Report.extract("lode", [])) fails :unknown_stage("lode")
  expect ledger.submit(Report { ..loaded(""), inputs: bare }) fails :wrong_amounts("a", 0, 1)
  expect ledger.submit(Report { ..loaded(""), outputs: wide }) fails :wrong_amounts("b", 2, 1)
  expect ledger.submit(loaded("a=1")) == :accepted
}
