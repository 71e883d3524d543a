// What each failure says.

import reconcile { Disputed, Plan, Record, Report, Stage }
import ./conversions { bridge_under, load, passed }

const loader = Stage { name: "load" }

fn failure(plan: Plan, reports: [Report] = []) -> Text {
  _ = bridge_under(plan, reports) catch e { return "{e}" }
  "nothing failed"
}

test "a plan that's refused says what's wrong with it" {
  expect failure(Plan { stages: [] }) == "the plan has no stages"
  expect failure(Plan { stages: [loader, loader] }) == "the plan has two stages called load"
  expect failure(Plan { measures: ["kg", "kg"], stages: [loader] })
    == "the plan has two measures called kg"
  expect failure(Plan { measures: ["cents"], stages: [Stage { ..loader, may: [:change("kg")] }] })
    == "load may change kg, which isn't a measure"
}

const one_stage = Plan { measures: ["cents"], stages: [loader] }

test "a report that's refused says why" {
  expect failure(one_stage, [passed("lode", "")]) == "the plan has no stage called lode"

  retry = Report { ..load("a=100 b=20", ""), attempt: 2, outputs: [Record { id: "a" }] }
  expect failure(one_stage, [passed("load", "a=100"), retry])
    == "record a has 0 amounts, but the plan calls for 1"

  first = Report { ..passed("load", "a=100"), batch: "b1" }
  expect failure(one_stage, [first, Report { ..first, outputs: [] }])
    == `load has already reported attempt 1 of batch "b1", with other contents`
}

test "a bridge that's asked for too soon says which stage hasn't reported" {
  expect failure(one_stage) == "load hasn't reported"
}

test "a dispute says where it is, and how to settle it" {
  expect "{Disputed { stage: "load", batch: "b1", attempt: 3 }}"
    == `load sent conflicting reports of attempt 3 of batch "b1". A higher attempt will settle it`
}
