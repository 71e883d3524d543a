// Tries reports that make no particular sense, against plain statements of the rules.

import reconcile { Action, Claim, Item, Place, Record, Report, Totals }
import ../src/samples { rows }
import ./conversions { bridge_of, sum }
import ./jumbles { Jumble, all_but_change }

fn parts(stated: Claim) -> (Action, List<Text>, List<Text>) {
  match stated {
    :renamed(from, to) => (:rename, [from], [to])
    :split(from, into) => (:split, [from], into)
    :merged(from, into) => (:merge, from, [into])
    :regrouped(from, into) => (:regroup, from, into)
    :rejected(id, reason) => (:reject(reason), [id], [])
    :created(id, reason) => (:create(reason), [], [id])
  }
}

fn cents(records: [Record]) -> i128 { records.sum(record => i128(record.amounts[0])) }

fn named(records: [Record], ids: [Text]) -> List<Record> {
  records.filter(record => ids.has(record.id))
}

// Whether a stage that conserves cents did only what it may, and said so.
fn is_sound(report: Report, may: [Action]) -> Bool {
  var claims = report.claims.map(parts)
  claimed = claims.flat_map(each => each.1)
  for record in report.inputs {
    if not claimed.has(record.id) { claims.push((:rename, [record.id], [record.id])) }
  }

  (input_ids, output_ids) = (report.inputs.map(r => r.id), report.outputs.map(r => r.id))
  Set.of(input_ids).size == input_ids.size
    and Set.of(output_ids).size == output_ids.size
    and claims.flat_map(each => each.1).sorted() == input_ids.sorted()
    and claims.flat_map(each => each.2).sorted() == output_ids.sorted()
    and report.claims.all(stated => may.has(parts(stated).0))
    and claims.all(
      ((action, from, to)) => action is :reject(_) | :create(_)
        or (from.size > 0
          and to.size > 0
          and is_kept(named(report.inputs, from), named(report.outputs, to), may))
    )
}

fn within(records: [Record], account: Str) -> List<Record> {
  records.filter(record => record.account == account)
}

// Whether the outputs have the inputs' cents, and only got to other accounts by permitted moves.
fn is_kept(inputs: [Record], outputs: [Record], may: [Action]) -> Bool {
  if [inputs, outputs].any(side => within(side, side[0].account).size == side.size) {
    return cents(inputs) == cents(outputs)
      and inputs.all(
        input => outputs.all(
          output => input.account == output.account or may.has(:move(input.account, output.account))
        )
      )
  }

  (inputs + outputs).all(record => {
    own = within(inputs, record.account)
    not own.is_empty() and cents(own) == cents(within(outputs, record.account))
  })
}

fn up_to_two<T: Owned + Copy>(choices: [T]) -> List<List<T>> {
  var lists: List<List<T>> = [[]]
  for at, first in choices {
    lists.push([first])
    for second in choices[at..] { lists.push([first, second]) }
  }

  lists
}

test "a small report is clean exactly when it's sound" {
  set_time_limit(120s)
  records = ["a", "b"].flat_map(id => [1, 2].map(amount => Record { id, amounts: [amount] }))
  claims: List<Claim> = [
    :renamed("a", "a"),
    :renamed("a", "b"),
    :renamed("b", "a"),
    :split("a", []),
    :split("a", ["a", "b"]),
    :split("a", ["b", "b"]),
    :merged([], "a"),
    :merged(["a", "b"], "a"),
    :merged(["a", "a"], "b"),
    :regrouped([], []),
    :regrouped(["a", "b"], ["a", "b"]),
    :rejected("a", "ok"),
    :rejected("b", "bad"),
    :created("a", "ok"),
    :created("b", "bad"),
  ]

  may = each(all_but_change, [:merge, :reject("bad")])
  var clean_count = 0
  for inputs in up_to_two(records) {
    for outputs in up_to_two(records) {
      for stated in up_to_two(claims) {
        report = Report { stage: "s", inputs, outputs, claims: stated }
        expect (report, bridge_of([report], may).is_clean()) == (report, is_sound(report, may))
        if is_sound(report, may) { clean_count += 1 }
      }
    }
  }

  expect clean_count > 10
}

test "a small report whose records have accounts is clean exactly when it's sound" {
  set_time_limit(120s)
  records = ["a", "b"].flat_map(id => rows("{id}=0@A {id}=1@A {id}=0@B {id}=1@B {id}=0@C"))
  stated: List<Claim> = each(
    [],
    [:renamed("a", "b")],
    [:split("a", ["a", "b"])],
    [:merged(["a", "b"], "a")],
    [:regrouped(["a", "b"], ["a", "b"])],
  )

  may = all_but_change + [Action.move("A", "B"), Action.move("B", "C")]
  var clean_count = 0
  for inputs in up_to_two(records) {
    for outputs in up_to_two(records) {
      report = Report { stage: "s", inputs, outputs, claims: stated }
      expect (report, bridge_of([report], may).is_clean()) == (report, is_sound(report, may))
      if is_sound(report, may) { clean_count += 1 }
    }
  }

  expect clean_count > 5
}

test "the items lead from the opening to each list that was reported" (
  first: Jumble,
  second: Jumble,
) {
  reports = [first.report("1"), second.report("2")]
  bridge = bridge_of(reports, all_but_change)
  var running = bridge.opening
  for report in reports {
    for (place, records) in [(Place.arrival, report.inputs), (Place.within, report.outputs)] {
      for item in bridge.items {
        if item.stage == report.stage and item.place == place {
          running = running.plus(item.change)
        }
      }

      expect running.records == records.size and running.amounts == [cents(records)]
    }
  }

  expect running == bridge.closing
}

fn totals_of(records: [Record]) -> Totals {
  Totals { records: records.size, amounts: [cents(records)] }
}

test "each account's items lead from its opening to its part of each list that was reported" (
  first: Jumble,
  second: Jumble,
) {
  reports = [first.report("1"), second.report("2")]
  bridge = bridge_of(reports, all_but_change + [Action.move("north", "south")])
  for name in ["", "north", "south", "west"] {
    is_known = reports.any(report => not within(report.inputs + report.outputs, name).is_empty())
      or bridge.items.any(item => item.by_account().any(share => share.account == name))
    expect (bridge.account(name) is not none) == is_known
    expect bridge.summary().rows.any(row => row.account == name) == is_known

    account = bridge.account(name) else continue
    expect account.opening == totals_of(within(reports[0].inputs, name))
    var running = account.opening
    for report in reports {
      for (place, records) in [(Place.arrival, report.inputs), (Place.within, report.outputs)] {
        own = account.items().filter(item => item.stage == report.stage and item.place == place)
        running = running.plus(sum(own.map(item => item.change)))
        expect running == totals_of(within(records, name))
      }
    }

    expect running == account.closing
  }
}

test "the accounts add up to the whole bridge, and the summary agrees with each" (
  first: Jumble,
  second: Jumble,
) {
  bridge = bridge_of(
    [first.report("1"), second.report("2")],
    all_but_change + [Action.move("north", "south")],
  )
  summary = bridge.summary().rows
  expect sum(summary.map(row => row.opening)) == bridge.opening
  expect sum(summary.map(row => row.closing)) == bridge.closing
  expect sum(summary.map(row => row.discrepancies))
    == sum(bridge.discrepancies().map(item => item.change))
  expect bridge.items.all(item => sum(item.by_account().map(share => share.change)) == item.change)
  expect summary.all(row => row.discrepancy_count == 0) == bridge.is_clean()
  for row in summary {
    account = try bridge.account(row.account)
    expect (row.opening, row.closing) == (account.opening, account.closing)
    expect sum([row.opening, row.permitted, row.discrepancies]) == row.closing
    expect row.discrepancies == sum(account.discrepancies().map(item => item.change))
    expect row.discrepancy_count == account.discrepancies().size
    expect account.is_clean() == (row.discrepancy_count == 0)
  }
}

test "putting every record in one account only changes where the items belong" (jumble: Jumble) {
  named_items = bridge_of([jumble.all_in(:north).report("s")], all_but_change).items
  expect named_items.map(item => Item { ..item, shares: [] })
    == bridge_of([jumble.all_in(none).report("s")], all_but_change).items
}

test "a stage that only carries records along lists nothing, whatever came before" (
  jumble: Jumble,
) {
  first = jumble.report("1")
  expect bridge_of([first, Report.extract("2", first.outputs)], []).items
    .all(item => item.stage == "1")
}

// One shared id among the inputs mustn't excuse every other that the stage goes on to share.
test "outputs that share an id are reported, unless they come from inputs that shared one" (
  jumble: Jumble,
) {
  plain = jumble.report("s")
  copies = List.filled(2, Record { id: "copy", amounts: [0] })
  report = Report { ..plain, inputs: plain.inputs + copies, outputs: plain.outputs + copies }
  items = bridge_of([report], all_but_change).items.filter(item => item.place == :within)
  for output in plain.outputs {
    behind = report.claims.map(parts).filter(each => each.2.has(output.id)).flat_map(each => each.1)
    expect named(report.outputs, [output.id]).size == 1
      or (behind + [output.id]).any(id => named(report.inputs, [id]).size > 1)
      or items.any(item => item.cause is :shared_id | :duplicated and item.results == [output.id])
  }
}

test "the order within a report makes no difference" (jumble: Jumble) {
  backward = Jumble {
    inputs: jumble.inputs.reversed(),
    outputs: jumble.outputs.reversed(),
    claims: jumble.claims.reversed(),
  }

  expect bridge_of([jumble.report("s")], all_but_change).items
    == bridge_of([backward.report("s")], all_but_change).items
}
