import ./report { Claim, Report }
import ./samples { rows }

fn links(inputs: Str, outputs: Str, claims: [Claim] = []) -> List<Text> {
  work = Report { stage: "", inputs: rows(inputs), outputs: rows(outputs), claims }.work()
  link_records(work.inputs, work.outputs, work.transfers, changeable: []).map(link => match link {
    :claimed(each) => "{listed(each.sources)} -> {listed(each.results)}"
      + each.unread.map(id => ", unread {id}").join("")
      + each.unwritten.map(id => ", unwritten {id}").join("")
    :kept(before, after) => "kept {listed([before, after])}"
    :lost(record) => "lost {listed([record])}"
    :unexpected(record) => "unexpected {listed([record])}"
    :duplicated(record) => "duplicated {listed([record])}"
  })
}

fn listed(records: [Record]) -> Text {
  "[{records.map(record => "{record.id}={record.amounts[0]}").join(" ")}]"
}

test "records that no claim names are paired by id" {
  expect links("a=1 b=2", "c=2 a=3") == ["kept [a=1 a=3]", "lost [b=2]", "unexpected [c=2]"]
  expect links("", "").is_empty()
}

test "a claim takes its records before their ids are paired" {
  expect links("a=1 b=2", "a=2 b=1", [:renamed("a", "b"), :renamed("b", "a")])
    == ["[a=1] -> [b=1]", "[b=2] -> [a=2]"]
  expect links("a=3", "a=1 b=2", [:split("a", ["a", "b"])]) == ["[a=3] -> [a=1 b=2]"]
}

test "a claim keeps the ids that it found no record for" {
  expect links("a=1", "x=1", [:regrouped(["a", "b"], ["x", "y"])])
    == ["[a=1] -> [x=1], unread b, unwritten y"]
}

test "two claims can't take the same record" {
  expect links("a=1", "", [:rejected("a", "late"), :rejected("a", "late")])
    == ["[a=1] -> []", "[] -> [], unread a"]
}

test "a claim with no real source doesn't account for an output" {
  expect links("", "x=1", [:renamed("a", "x")]) == ["[] -> [], unread a", "unexpected [x=1]"]
}

test "each extra copy of an output is a duplicate" {
  expect links("a=2", "a=1 a=2") == ["kept [a=2 a=2]", "duplicated [a=1]"]
  expect links("", "a=1 a=1") == ["unexpected [a=1]", "duplicated [a=1]"]
  expect links("a=1", "x=1 x=1", [:renamed("a", "x")]) == ["[a=1] -> [x=1]", "duplicated [x=1]"]
}

test "of two records with one id, the one that didn't come through is the one that's gone" {
  (stays, goes) = each(("a=1", "a=2"), ("a=2", "a=1"))
  expect links("a=1 a=2", stays) == ["kept [{stays} {stays}]", "lost [{goes}]"]
  expect links("a=1 a=2", stays, [:rejected("a", "copy")])
    == ["[{goes}] -> []", "kept [{stays} {stays}]"]
}

test "of two inputs with one id, a claim takes the one whose amounts it carries on" {
  (first, second) = each((1, 2), (2, 1))
  expect links("a=1 a=2", "x={first} y={second}", [:renamed("a", "x"), :renamed("a", "y")])
    == ["[a={first}] -> [x={first}]", "[a={second}] -> [y={second}]"]
  expect links("a=1 a=2", "x={first} y=0", [:rejected("a", "copy"), :split("a", ["x", "y"])])
    == ["[a={second}] -> []", "[a={first}] -> [x={first} y=0]"]
  expect links("a=1 a=2 a=3", "a=3 x={first}", [:renamed("a", "x")])
    == ["[a={first}] -> [x={first}]", "kept [a=3 a=3]", "lost [a={second}]"]
}

test "of two outputs with one id, a claim takes the one that has its amounts" {
  (first, second) = each((1, 2), (2, 1))
  expect links("a={first} b={second}", "x=1 x=2", [:renamed("a", "x"), :renamed("b", "x")])
    == ["[a={first}] -> [x={first}]", "[b={second}] -> [x={second}]"]
}
