// Tries reports that make no particular sense, against plain statements of the rules.

import reconcile { Action, Bridge, Claim, Ledger, Place, Plan, Record, Report, Stage }

fn bridge_of(reports: [Report], may: [Action]) -> Bridge {
  stages = reports.map(report => Stage { name: report.stage, may })
  var ledger = Ledger(Plan { measures: ["cents"], stages })
  for report in reports { _ = ledger.submit(report) }
  ledger.bridge()
}

fn parts(stated: Claim) -> (Action, List<Text>, List<Text>) {
  match stated {
    :renamed(from, to) => (:rename, [from], [to])
    :split(from, into) => (:split, [from], into)
    :merged(from, into) => (:merge, from, [into])
    :regrouped(from, into) => (:regroup, from, into)
    :rejected(id, reason) => (:reject(reason), [id], [])
    :created(id, reason) => (:create(reason), [], [id])
  }
}

fn cents(records: [Record]) -> i128 { records.sum(record => i128(record.amounts[0])) }

fn named(records: [Record], ids: [Text]) -> List<Record> {
  records.filter(record => ids.has(record.id))
}

// Whether a stage that conserves cents did only what it may, and said so.
fn is_sound(report: Report, may: [Action]) -> Bool {
  var claims = report.claims.map(parts)
  claimed = claims.flat_map(each => each.1)
  for record in report.inputs {
    if not claimed.has(record.id) { claims.push((:rename, [record.id], [record.id])) }
  }

  (input_ids, output_ids) = (report.inputs.map(r => r.id), report.outputs.map(r => r.id))
  Set.of(input_ids).size == input_ids.size
    and Set.of(output_ids).size == output_ids.size
    and claims.flat_map(each => each.1).sorted() == input_ids.sorted()
    and claims.flat_map(each => each.2).sorted() == output_ids.sorted()
    and report.claims.all(stated => may.has(parts(stated).0))
    and claims.all(
      ((action, from, to)) => action is :reject(_) | :create(_)
        or (from.size > 0
          and to.size > 0
          and cents(named(report.inputs, from)) == cents(named(report.outputs, to)))
    )
}

fn up_to_two<T: Owned + Copy>(choices: [T]) -> List<List<T>> {
  var lists: List<List<T>> = [[]]
  for at, first in choices {
    lists.push([first])
    for second in choices[at..] { lists.push([first, second]) }
  }

  lists
}

const all_but_change: List<Action> = [
  :rename,
  :split,
  :merge,
  :regroup,
  :reject("ok"),
  :create("ok"),
]

test "a small report is clean exactly when it's sound" {
  set_time_limit(120s)
  records = ["a", "b"].flat_map(id => [1, 2].map(amount => Record { id, amounts: [amount] }))
  claims: List<Claim> = [
    :renamed("a", "a"),
    :renamed("a", "b"),
    :renamed("b", "a"),
    :split("a", []),
    :split("a", ["a", "b"]),
    :split("a", ["b", "b"]),
    :merged([], "a"),
    :merged(["a", "b"], "a"),
    :merged(["a", "a"], "b"),
    :regrouped([], []),
    :regrouped(["a", "b"], ["a", "b"]),
    :rejected("a", "ok"),
    :rejected("b", "bad"),
    :created("a", "ok"),
    :created("b", "bad"),
  ]

  may = each(all_but_change, [:merge, :reject("bad")])
  var clean_count = 0
  for inputs in up_to_two(records) {
    for outputs in up_to_two(records) {
      for stated in up_to_two(claims) {
        report = Report { stage: "s", inputs, outputs, claims: stated }
        expect (report, bridge_of([report], may).is_clean()) == (report, is_sound(report, may))
        if is_sound(report, may) { clean_count += 1 }
      }
    }
  }

  expect clean_count > 10
}

// With so few ids, they're often repeated, and claims often overlap.
type Id = a | b | c | d
type Said = renamed(Id, Id) | regrouped(List<Id>, List<Id>) | rejected(Id) | created(Id)
data Jumble { inputs: List<(Id, Int)>, outputs: List<(Id, Int)>, claims: List<Said> }

fn Jumble.report(self, stage: Str) -> Report {
  Report {
    stage,
    inputs: @inputs.map(((id, amount)) => Record { id: id.name, amounts: [amount] }),
    outputs: @outputs.map(((id, amount)) => Record { id: id.name, amounts: [amount] }),
    claims: @claims.map(said => match said {
      :renamed(from, to) => Claim.renamed(from.name, to.name)
      :regrouped(from, into) => Claim.regrouped(from.map(id => "{id}"), into.map(id => "{id}"))
      :rejected(id) => Claim.rejected(id.name, "ok")
      :created(id) => Claim.created(id.name, "ok")
    }),
  }
}

test "the items lead from the opening to each list that was reported" (
  first: Jumble,
  second: Jumble,
) {
  reports = [first.report("1"), second.report("2")]
  bridge = bridge_of(reports, all_but_change)
  var running = bridge.opening
  for report in reports {
    for (place, records) in [(Place.arrival, report.inputs), (Place.within, report.outputs)] {
      for item in bridge.items {
        if item.stage == report.stage and item.place == place {
          running = running.plus(item.change)
        }
      }

      expect running.records == records.size and running.amounts == [cents(records)]
    }
  }

  expect running == bridge.closing
}

// One shared id among the inputs mustn't excuse every other that the stage goes on to share.
test "outputs that share an id are reported, unless they come from inputs that shared one" (
  jumble: Jumble,
) {
  plain = jumble.report("s")
  copies = List.filled(2, Record { id: "copy", amounts: [0] })
  report = Report { ..plain, inputs: plain.inputs + copies, outputs: plain.outputs + copies }
  items = bridge_of([report], all_but_change).items.filter(item => item.place == :within)
  for output in plain.outputs {
    behind = report.claims.map(parts).filter(each => each.2.has(output.id)).flat_map(each => each.1)
    expect named(report.outputs, [output.id]).size == 1
      or (behind + [output.id]).any(id => named(report.inputs, [id]).size > 1)
      or items.any(item => item.cause is :shared_id | :duplicated and item.results == [output.id])
  }
}

test "the order within a report makes no difference" (jumble: Jumble) {
  backward = Jumble {
    inputs: jumble.inputs.reversed(),
    outputs: jumble.outputs.reversed(),
    claims: jumble.claims.reversed(),
  }

  expect bridge_of([jumble.report("s")], all_but_change).items
    == bridge_of([backward.report("s")], all_but_change).items
}

test "a statement has a line for each discrepancy, and its lines add up" (
  first: Jumble,
  second: Jumble,
) {
  bridge = bridge_of([first.report("1"), second.report("2")], all_but_change)
  lines = bridge.statement().lines()
  expect lines.filter_map(line => line.cut_text("! ").1).map(label => "{label}")
    == bridge.discrepancies().map(item => "{item}")

  var records = i128(0), amount = i128(0)
  for line in lines[1..lines.size - 1] {
    [count_cell, amount_cell, label, ..] = line.words().list() else panic("a row has three cells")
    row = (figure_in(count_cell), figure_in(amount_cell))
    if label is "After" | "Closing" {
      expect row == (records, amount)
    } else {
      records += row.0
      amount += row.1
    }
  }

  expect records == bridge.closing.records and [amount] == bridge.closing.amounts
}

fn figure_in(cell: Str) -> i128 {
  var size = i128(0)
  for digit in cell.trim_chars(ascii_set("+-")).bytes { size = size * 10 + (digit - '0') }
  if cell.starts_with("-") { -size } else { size }
}
