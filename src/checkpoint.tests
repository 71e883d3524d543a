import ./matching { link_records }
import ./report { Claim, Report }
import ./samples { rows }

// Returns each item's cause, and its change in the count and in cents.
fn judged(
  may: [Action],
  inputs: Str,
  outputs: Str,
  claims: [Claim] = [],
) -> List<(Cause, Int, i128)> {
  checkpoint = Checkpoint { stage: Stage { name: "s", may }, place: :within, measures: ["cents"] }
  work = Report { stage: "s", inputs: rows(inputs), outputs: rows(outputs), claims }.work()
  links = link_records(work.inputs, work.outputs, work.transfers, checkpoint.changeable())
  checkpoint.compare(links, work.outputs)
    .map(item => (item.cause, item.change.records, item.change.amounts[0]))
}

test "records that pass through unchanged aren't listed" {
  expect judged([], "a=1 b=2", "b=2 a=1").is_empty()
}

test "each action needs its own permission" {
  (action, stated, inputs, outputs, records, cents) = each(
    (Action.rename, Claim.renamed("a", "x"), "a=5", "x=5", 0, 0),
    (Action.split, Claim.split("a", ["x", "y"]), "a=5", "x=2 y=3", 1, 0),
    (Action.merge, Claim.merged(["a", "b"], "x"), "a=2 b=3", "x=5", -1, 0),
    (Action.regroup, Claim.regrouped(["a", "b"], ["x", "y"]), "a=2 b=3", "x=1 y=4", 0, 0),
    (Action.reject("late"), Claim.rejected("a", "late"), "a=5", "", -1, -5),
    (Action.create("late"), Claim.created("x", "late"), "", "x=5", 1, 5),
  )

  all: List<Action> = [
    :rename,
    :split,
    :merge,
    :regroup,
    :reject("late"),
    :create("late"),
    :reject("other"),
    :create("other"),
  ]
  others = all.filter(other => other != action)
  expect judged([action], inputs, outputs, [stated]) == [(:permitted(action), records, cents)]
  expect judged(others, inputs, outputs, [stated]) == [(:forbidden(action), records, cents)]
}

test "amounts that cancel are both reported" {
  expect judged([], "a=10 b=20", "a=15 b=15")
    == [(:forbidden(:change("cents")), 0, 5), (:forbidden(:change("cents")), 0, -5)]
}

test "records that cancel are both reported" {
  expect judged([], "a=10", "b=10") == [(:lost, -1, -10), (:unexpected, 1, 10)]
  expect judged([], "a=10 b=10", "b=10 b=10") == [(:lost, -1, -10), (:duplicated, 1, 10)]
}

test "a permitted split or merge still has to conserve amounts" {
  expect judged([:split], "a=10", "x=3 y=6", [:split("a", ["x", "y"])])
    == [(:permitted(:split), 1, 0), (:forbidden(:change("cents")), 0, -1)]
  expect judged([:merge], "a=1 b=2", "x=4", [:merged(["a", "b"], "x")])
    == [(:permitted(:merge), -1, 0), (:forbidden(:change("cents")), 0, 1)]
}

test "permission to change one measure covers no other, and nothing on arrival" {
  stage = Stage { name: "price", may: [:change("cents")] }
  before = [Record { id: "a", amounts: [10, 7] }]
  after = [Record { id: "a", amounts: [11, 6] }]
  links = link_records(before, after, [], changeable: [0])
  inside = Checkpoint { stage, place: :within, measures: ["cents", "kg"] }
  expect inside.compare(links, after).map(item => (item.cause, item.change.amounts))
    == [(:permitted(:change("cents")), [1, 0]), (:forbidden(:change("kg")), [0, -1])]
  expect Checkpoint { ..inside, place: :arrival }.compare(links, after).map(item => item.cause)
    == [:forbidden(:change("cents")), :forbidden(:change("kg"))]
}

test "an output that was claimed but not written takes the missing amount, even if that may change" {
  expect judged([:split, :change("cents")], "a=10", "x=3", [:split("a", ["x", "y"])])
    == [(:permitted(:split), 1, 0), (:unwritten(["y"]), -1, -7)]
  expect judged([:create("fee")], "", "", [:created("x", "fee")])
    == [(:permitted(:create("fee")), 1, 0), (:unwritten(["x"]), -1, 0)]
}

test "an input that was claimed but not read explains nothing" {
  expect judged([:reject("late")], "", "", [:rejected("a", "late")]) == [(:unread(["a"]), 0, 0)]
  expect judged([:merge], "a=1", "x=3", [:merged(["a", "b"], "x")])
    == [(:unread(["b"]), 0, 0), (:permitted(:merge), 0, 0), (:forbidden(:change("cents")), 0, 2)]
}

test "a rejected record that was written anyway is reported" {
  expect judged([:reject("late")], "a=4", "a=4", [:rejected("a", "late")])
    == [(:permitted(:reject("late")), -1, -4), (:unexpected, 1, 4)]
}

test "no stage may split a record into nothing, or merge one from nothing" {
  expect judged([:split], "a=0", "", [:split("a", [])]) == [(:forbidden(:split), -1, 0)]
  expect judged([:merge], "", "x=0", [:merged([], "x")]) == [(:forbidden(:merge), 1, 0)]
}
