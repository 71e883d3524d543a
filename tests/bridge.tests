// Whole conversions, as a user of the package sees them.

import reconcile { Bridge, Cause, Place, Plan, Report, Stage, Totals, Trail, Unreported }
import ./conversions { bridge_of, bridge_under, lines, load, pair, passed, report_by }

const plan = Plan {
  measures: ["cents"],
  stages: [
    Stage { name: "clean", may: [:reject("test"), :merge] },
    Stage { name: "shape", may: [:split, :rename, :create("fee")] },
    Stage { name: "load" },
  ],
}

fn found(bridge: Bridge) -> List<(Text, Place, Cause, Int, i128)> {
  bridge.discrepancies()
    .map(item => (item.stage, item.place, item.cause, item.change.records, item.change.amounts[0]))
}

test "a conversion that explains itself is clean" {
  bridge = bridge_under(plan, [
    report_by("clean", "a=1 b=2 c=4 t=8", "ab=3 c=4", [
      :merged(["a", "b"], "ab"),
      :rejected("t", "test"),
    ]),
    report_by("shape", "ab=3 c=4", "ab=3 c1=1 c2=3", [:split("c", ["c1", "c2"])]),
    passed("load", "ab=3 c1=1 c2=3"),
  ])

  expect bridge.is_clean() and bridge.discrepancies().is_empty()
  expect bridge.opening == Totals { records: 4, amounts: [15] }
  expect bridge.closing == Totals { records: 3, amounts: [7] }
  expect bridge.items.map(item => (item.stage, item.cause, item.sources, item.results)) == [
    ("clean", :permitted(:merge), ["a", "b"], ["ab"]),
    ("clean", :permitted(:reject("test")), ["t"], []),
    ("shape", :permitted(:split), ["c"], ["c1", "c2"]),
  ]
}

test "later stages aren't blamed for a discrepancy that they carry along" {
  rest = "a=2 c=4 c=4"
  bridge = bridge_under(plan, [
    report_by("clean", "a=1 b=2 c=4", rest),
    passed("shape", rest),
    passed("load", rest),
  ])
  expect found(bridge) == [
    ("clean", :within, :forbidden(:change("cents")), 0, 1),
    ("clean", :within, :lost, -1, -2),
    ("clean", :within, :duplicated, 1, 4),
  ]
}

test "what goes wrong between two stages is found on arrival at the second" {
  bridge = bridge_under(plan, [
    passed("clean", "a=1 b=2"),
    passed("shape", "a=1 b=2"),
    passed("load", "a=3"),
  ])
  expect found(bridge)
    == [("load", :arrival, :forbidden(:change("cents")), 0, 2), ("load", :arrival, :lost, -1, -2)]
}

test "an error that a later stage undoes is reported at both" {
  bridge = bridge_under(plan, [
    report_by("clean", "a=1", "a=6"),
    passed("shape", "a=6"),
    report_by("load", "a=6", "a=1"),
  ])
  expect bridge.opening == bridge.closing and not bridge.is_clean()
  expect found(bridge) == [
    ("clean", :within, :forbidden(:change("cents")), 0, 5),
    ("load", :within, :forbidden(:change("cents")), 0, -5),
  ]
}

test "two merges or two splits that are out by opposite amounts are both reported" {
  bridge = bridge_under(plan, [
    report_by("clean", "a=1 b=2 c=4 d=8", "ab=8 cd=7", [
      :merged(["a", "b"], "ab"),
      :merged(["c", "d"], "cd"),
    ]),
    report_by("shape", "ab=8 cd=7", "w=1 x=2 y=4 z=8", [
      :split("ab", ["w", "x"]),
      :split("cd", ["y", "z"]),
    ]),
    passed("load", "w=1 x=2 y=4 z=8"),
  ])

  expect bridge.opening == bridge.closing
  expect found(bridge) == [
    ("clean", :within, :forbidden(:change("cents")), 0, 5),
    ("clean", :within, :forbidden(:change("cents")), 0, -5),
    ("shape", :within, :forbidden(:change("cents")), 0, -5),
    ("shape", :within, :forbidden(:change("cents")), 0, 5),
  ]
}

test "only the total of a split is checked" {
  bridge = bridge_of([load("a=100", "x=1000 y=-900", [:split("a", ["x", "y"])])], [:split])
  expect bridge.is_clean() and pair(bridge.closing) == "(2, 100)"
  expect lines(bridge.items) == ["load: split, a -> x + y |  (1, 0)"]
}

test "an extra copy doesn't make up for the loss of one of two equal copies" {
  (before, after) = ("a=1 a=1 b=1", "a=1 b=1 b=1")
  bridge = bridge_under(plan, [
    passed("clean", before),
    report_by("shape", before, after),
    passed("load", after),
  ])
  expect found(bridge) == [
    ("clean", :arrival, :shared_id, 0, 0),
    ("shape", :within, :lost, -1, -1),
    ("shape", :within, :duplicated, 1, 1),
  ]
}

test "only the latest attempt at a batch is counted, and only once" {
  first = report_by("clean", "a=1 b=2", "a=1")
  retry = Report { ..passed("clean", "a=1 b=2"), attempt: 2 }
  shape = passed("shape", "a=1 b=2")
  bridge = bridge_under(plan, [passed("load", "a=1 b=2"), first, shape, retry, shape, retry, first])
  expect bridge.items.is_empty()
  expect bridge.opening == Totals { records: 2, amounts: [3] }
}

test "a record is only followed through the claim that got it" {
  bridge = bridge_under(plan, [
    report_by("clean", "a=1", "", [:rejected("a", "test"), :rejected("a", "test")]),
    passed("shape", ""),
    passed("load", ""),
  ])

  expect bridge.items.map(item => (item.cause, bridge.origins(item)))
    == [(:permitted(:reject("test")), ["a"]), (:unread(["a"]), [])]
  expect bridge.trail("a")?.items == bridge.items[..1]
}

test "a claim can name records from another batch of its stage" {
  bridge = bridge_under(plan, [
    Report { ..report_by("clean", "a=1", ""), batch: "1" },
    Report { ..report_by("clean", "b=2", "ab=3", [:merged(["a", "b"], "ab")]), batch: "2" },
    passed("shape", "ab=3"),
    passed("load", "ab=3"),
  ])

  expect bridge.is_clean() and bridge.opening == Totals { records: 2, amounts: [3] }
}

test "batches that overlap can't pass as a larger opening" {
  bridge = bridge_under(plan, [
    Report { ..passed("clean", "a=1"), batch: "1" },
    Report { ..passed("clean", "a=1"), batch: "2" },
    passed("shape", "a=1 a=1"),
    passed("load", "a=1 a=1"),
  ])

  expect found(bridge) == [("clean", :arrival, :shared_id, 0, 0)]
}

test "a stage that gives two records one id is the only one blamed" {
  bridge = bridge_under(plan, [
    passed("clean", "a=1 b=2"),
    report_by("shape", "a=1 b=2", "b=1 b=2", [:renamed("a", "b")]),
    passed("load", "b=1 b=2"),
  ])

  expect found(bridge) == [("shape", :within, :shared_id, 0, 0)]
}

test "there's no bridge until every stage has reported" {
  expect bridge_under(plan, [passed("clean", ""), passed("load", "")]) fails Unreported {
    stage: "shape",
  }

  expect bridge_under(plan, [passed("clean", ""), passed("shape", ""), passed("load", "")])
    .is_clean()
}

test "a lost part is followed back through a split and a merge" {
  bridge = bridge_under(plan, [
    report_by("clean", "a=1 b=2 c=4", "ab=3 c=4", [:merged(["a", "b"], "ab")]),
    report_by("shape", "ab=3 c=4", "x=1 y=2 c=4", [:split("ab", ["x", "y"])]),
    report_by("load", "x=1 y=2 c=4", "x=1 c=4"),
  ])

  expect bridge.discrepancies().map(item => bridge.origins(item)) == [["a", "b"]]
  expect bridge.trail("a") == Trail { items: bridge.items, closing_ids: ["x"] }
  expect bridge.trail("c") == Trail { items: [], closing_ids: ["c"] }
  expect bridge.trail("ab") is none
}

test "a trail follows the record, and not an id that's used again" {
  bridge = bridge_under(plan, [
    passed("clean", "1=1 2=2"),
    report_by("shape", "1=1 2=2", "1=9 2=1 3=2", [
      :renamed("1", "2"),
      :renamed("2", "3"),
      :created("1", "fee"),
    ]),
    report_by("load", "1=9 2=1 3=2", "3=2"),
  ])

  expect bridge.discrepancies().map(item => bridge.origins(item)) == [[], ["1"]]
  expect bridge.trail("1")?.items.map(item => item.cause) == [:permitted(:rename), :lost]
  expect bridge.trail("2")?.closing_ids == ["3"]
}

test "a trail goes on if a rejected record was written anyway, or only one copy was rejected" {
  inputs = each("a=1", "a=1 a=1")
  bridge = bridge_under(plan, [
    report_by("clean", inputs, "a=1", [:rejected("a", "test")]),
    passed("shape", "a=1"),
    report_by("load", "a=1", "a=2"),
  ])

  expect bridge.trail("a") == Trail { items: bridge.items, closing_ids: ["a"] }
  expect bridge.items.map(item => bridge.origins(item)) == [["a"], ["a"], ["a"]]
}
