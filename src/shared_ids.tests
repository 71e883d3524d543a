import ./matching { link_records }
import ./report { Claim, Report }
import ./samples { rows }

fn shared_by(inputs: Str, outputs: Str, claims: [Claim]) -> List<Text> {
  work = Report { stage: "", inputs: rows(inputs), outputs: rows(outputs), claims }.work()
  newly_shared(link_records(work.inputs, work.outputs, work.transfers, changeable: []))
}

expect shared_among(rows("a=1 a=2 a=2 b=1 c=1 c=1")) == ["a", "c"]
expect shared_among([]).is_empty()

test "a claim can't give an output the id of another" {
  expect shared_by("a=1 b=2", "x=1 x=2", [:renamed("a", "x"), :renamed("b", "x")]) == ["x"]
  expect shared_by("a=1 x=2", "x=1 x=2", [:renamed("a", "x")]) == ["x"]
  expect shared_by("a=2", "x=1 x=1", [:split("a", ["x", "x"])]) == ["x"]
  expect shared_by("", "x=1 x=1", [:created("x", "fee"), :created("x", "fee")]) == ["x"]
}

test "an id may be used again once its record has gone" {
  expect shared_by("a=1 x=2", "x=1", [:renamed("a", "x"), :rejected("x", "old")]).is_empty()
}

test "records that already shared an id aren't reported again" {
  expect shared_by("a=1 a=2", "a=1 a=2", []).is_empty()
  expect shared_by("a=1 a=2", "x=1 x=2", [:renamed("a", "x"), :renamed("a", "x")]).is_empty()
}
