// Tries reports that make no particular sense, against plain statements of the rules.

import reconcile { Action, Claim, Item, Place, Record, Report, Totals }
import ../src/samples { rows }
import ./conversions { bridge_of }

fn parts(stated: Claim) -> (Action, List<Text>, List<Text>) {
  match stated {
    :renamed(from, to) => (:rename, [from], [to])
    :split(from, into) => (:split, [from], into)
    :merged(from, into) => (:merge, from, [into])
    :regrouped(from, into) => (:regroup, from, into)
    :rejected(id, reason) => (:reject(reason), [id], [])
    :created(id, reason) => (:create(reason), [], [id])
  }
}

fn cents(records: [Record]) -> i128 { records.sum(record => i128(record.amounts[0])) }

fn named(records: [Record], ids: [Text]) -> List<Record> {
  records.filter(record => ids.has(record.id))
}

// Whether a stage that conserves cents did only what it may, and said so.
fn is_sound(report: Report, may: [Action]) -> Bool {
  var claims = report.claims.map(parts)
  claimed = claims.flat_map(each => each.1)
  for record in report.inputs {
    if not claimed.has(record.id) { claims.push((:rename, [record.id], [record.id])) }
  }

  (input_ids, output_ids) = (report.inputs.map(r => r.id), report.outputs.map(r => r.id))
  Set.of(input_ids).size == input_ids.size
    and Set.of(output_ids).size == output_ids.size
    and claims.flat_map(each => each.1).sorted() == input_ids.sorted()
    and claims.flat_map(each => each.2).sorted() == output_ids.sorted()
    and report.claims.all(stated => may.has(parts(stated).0))
    and claims.all(
      ((action, from, to)) => action is :reject(_) | :create(_)
        or (from.size > 0
          and to.size > 0
          and is_kept(named(report.inputs, from), named(report.outputs, to), may))
    )
}

fn within(records: [Record], account: Str) -> List<Record> {
  records.filter(record => record.account == account)
}

// Whether the outputs have the inputs' cents, and only got to other accounts by permitted moves.
fn is_kept(inputs: [Record], outputs: [Record], may: [Action]) -> Bool {
  if [inputs, outputs].any(side => within(side, side[0].account).size == side.size) {
    return cents(inputs) == cents(outputs)
      and inputs.all(
        input => outputs.all(
          output => input.account == output.account or may.has(:move(input.account, output.account))
        )
      )
  }

  (inputs + outputs).all(record => {
    own = within(inputs, record.account)
    not own.is_empty() and cents(own) == cents(within(outputs, record.account))
  })
}

fn up_to_two<T: Owned + Copy>(choices: [T]) -> List<List<T>> {
  var lists: List<List<T>> = [[]]
  for at, first in choices {
    lists.push([first])
    for second in choices[at..] { lists.push([first, second]) }
  }

  lists
}

const all_but_change: List<Action> = [
  :rename,
  :split,
  :merge,
  :regroup,
  :reject("ok"),
  :create("ok"),
]

test "a small report is clean exactly when it's sound" {
  set_time_limit(120s)
  records = ["a", "b"].flat_map(id => [1, 2].map(amount => Record { id, amounts: [amount] }))
  claims: List<Claim> = [
    :renamed("a", "a"),
    :renamed("a", "b"),
    :renamed("b", "a"),
    :split("a", []),
    :split("a", ["a", "b"]),
    :split("a", ["b", "b"]),
    :merged([], "a"),
    :merged(["a", "b"], "a"),
    :merged(["a", "a"], "b"),
    :regrouped([], []),
    :regrouped(["a", "b"], ["a", "b"]),
    :rejected("a", "ok"),
    :rejected("b", "bad"),
    :created("a", "ok"),
    :created("b", "bad"),
  ]

  may = each(all_but_change, [:merge, :reject("bad")])
  var clean_count = 0
  for inputs in up_to_two(records) {
    for outputs in up_to_two(records) {
      for stated in up_to_two(claims) {
        report = Report { stage: "s", inputs, outputs, claims: stated }
        expect (report, bridge_of([report], may).is_clean()) == (report, is_sound(report, may))
        if is_sound(report, may) { clean_count += 1 }
      }
    }
  }

  expect clean_count > 10
}

test "so is one whose records have accounts" {
  set_time_limit(120s)
  records = ["a", "b"].flat_map(id => rows("{id}=0@A {id}=1@A {id}=0@B {id}=1@B {id}=0@C"))
  stated: List<Claim> = each(
    [],
    [:renamed("a", "b")],
    [:split("a", ["a", "b"])],
    [:merged(["a", "b"], "a")],
    [:regrouped(["a", "b"], ["a", "b"])],
  )

  may = all_but_change + [Action.move("A", "B"), Action.move("B", "C")]
  var clean_count = 0
  for inputs in up_to_two(records) {
    for outputs in up_to_two(records) {
      report = Report { stage: "s", inputs, outputs, claims: stated }
      expect (report, bridge_of([report], may).is_clean()) == (report, is_sound(report, may))
      if is_sound(report, may) { clean_count += 1 }
    }
  }

  expect clean_count > 5
}

// With so few ids, they're often repeated, and claims often overlap.
type Id = a | b | c | d
type Said = renamed(Id, Id) | regrouped(List<Id>, List<Id>) | rejected(Id) | created(Id)
type Account = north | south | west

data Row { id: Id, cents: Int, account: Account? }
data Jumble { inputs: List<Row>, outputs: List<Row>, claims: List<Said> }

fn Row.record(self) -> Record {
  Record { id: @id.name, amounts: [@cents], account: @account?.name else "" }
}

// Puts every record in one account.
fn Jumble.all_in(self, account: Account?) -> Jumble {
  Jumble {
    ..self,
    inputs: @inputs.map(row => Row { ..row, account }),
    outputs: @outputs.map(row => Row { ..row, account }),
  }
}

fn Jumble.report(self, stage: Str) -> Report {
  Report {
    stage,
    inputs: @inputs.map(row => row.record()),
    outputs: @outputs.map(row => row.record()),
    claims: @claims.map(said => match said {
      :renamed(from, to) => Claim.renamed(from.name, to.name)
      :regrouped(from, into) => Claim.regrouped(from.map(id => "{id}"), into.map(id => "{id}"))
      :rejected(id) => Claim.rejected(id.name, "ok")
      :created(id) => Claim.created(id.name, "ok")
    }),
  }
}

test "the items lead from the opening to each list that was reported" (
  first: Jumble,
  second: Jumble,
) {
  reports = [first.report("1"), second.report("2")]
  bridge = bridge_of(reports, all_but_change)
  var running = bridge.opening
  for report in reports {
    for (place, records) in [(Place.arrival, report.inputs), (Place.within, report.outputs)] {
      for item in bridge.items {
        if item.stage == report.stage and item.place == place {
          running = running.plus(item.change)
        }
      }

      expect running.records == records.size and running.amounts == [cents(records)]
    }
  }

  expect running == bridge.closing
}

fn totals_of(records: [Record]) -> Totals {
  Totals { records: records.size, amounts: [cents(records)] }
}

fn sum(list: [Totals]) -> Totals {
  Totals { records: list.sum(each => each.records), amounts: [list.sum(each => each.amounts[0])] }
}

test "and each account's lead to its part of each list" (first: Jumble, second: Jumble) {
  reports = [first.report("1"), second.report("2")]
  bridge = bridge_of(reports, all_but_change + [Action.move("north", "south")])
  for name in ["", "north", "south", "west"] {
    is_known = reports.any(report => not within(report.inputs + report.outputs, name).is_empty())
      or bridge.items.any(item => item.by_account().any(share => share.account == name))
    expect (bridge.account(name) is not none) == is_known
    expect bridge.summary().rows.any(row => row.account == name) == is_known

    account = bridge.account(name) else continue
    expect account.opening == totals_of(within(reports[0].inputs, name))
    var running = account.opening
    for report in reports {
      for (place, records) in [(Place.arrival, report.inputs), (Place.within, report.outputs)] {
        own = account.items().filter(item => item.stage == report.stage and item.place == place)
        running = running.plus(sum(own.map(item => item.change)))
        expect running == totals_of(within(records, name))
      }
    }

    expect running == account.closing
  }
}

test "the accounts add up to the whole bridge, and the summary agrees with each" (
  first: Jumble,
  second: Jumble,
) {
  bridge = bridge_of(
    [first.report("1"), second.report("2")],
    all_but_change + [Action.move("north", "south")],
  )
  summary = bridge.summary().rows
  expect sum(summary.map(row => row.opening)) == bridge.opening
  expect sum(summary.map(row => row.closing)) == bridge.closing
  expect sum(summary.map(row => row.discrepancies))
    == sum(bridge.discrepancies().map(item => item.change))
  expect bridge.items.all(item => sum(item.by_account().map(share => share.change)) == item.change)
  expect summary.all(row => row.discrepancy_count == 0) == bridge.is_clean()
  for row in summary {
    account = try bridge.account(row.account)
    expect (row.opening, row.closing) == (account.opening, account.closing)
    expect sum([row.opening, row.permitted, row.discrepancies]) == row.closing
    expect row.discrepancies == sum(account.discrepancies().map(item => item.change))
    expect row.discrepancy_count == account.discrepancies().size
    expect account.is_clean() == (row.discrepancy_count == 0)
  }
}

test "putting every record in one account only changes where the items belong" (jumble: Jumble) {
  named_items = bridge_of([jumble.all_in(:north).report("s")], all_but_change).items
  expect named_items.map(item => Item { ..item, shares: [] })
    == bridge_of([jumble.all_in(none).report("s")], all_but_change).items
}

test "a stage that only carries records along lists nothing, whatever came before" (
  jumble: Jumble,
) {
  first = jumble.report("1")
  expect bridge_of([first, Report.extract("2", first.outputs)], []).items
    .all(item => item.stage == "1")
}

// One shared id among the inputs mustn't excuse every other that the stage goes on to share.
test "outputs that share an id are reported, unless they come from inputs that shared one" (
  jumble: Jumble,
) {
  plain = jumble.report("s")
  copies = List.filled(2, Record { id: "copy", amounts: [0] })
  report = Report { ..plain, inputs: plain.inputs + copies, outputs: plain.outputs + copies }
  items = bridge_of([report], all_but_change).items.filter(item => item.place == :within)
  for output in plain.outputs {
    behind = report.claims.map(parts).filter(each => each.2.has(output.id)).flat_map(each => each.1)
    expect named(report.outputs, [output.id]).size == 1
      or (behind + [output.id]).any(id => named(report.inputs, [id]).size > 1)
      or items.any(item => item.cause is :shared_id | :duplicated and item.results == [output.id])
  }
}

test "the order within a report makes no difference" (jumble: Jumble) {
  backward = Jumble {
    inputs: jumble.inputs.reversed(),
    outputs: jumble.outputs.reversed(),
    claims: jumble.claims.reversed(),
  }

  expect bridge_of([jumble.report("s")], all_but_change).items
    == bridge_of([backward.report("s")], all_but_change).items
}

test "a statement has a line for each discrepancy, and its lines add up" (
  first: Jumble,
  second: Jumble,
) {
  bridge = bridge_of([first.report("1"), second.report("2")], all_but_change)
  check_statement(bridge.statement(), bridge.discrepancies(), bridge.closing)
  for row in bridge.summary().rows {
    account = try bridge.account(row.account)
    check_statement(account.statement(), account.discrepancies(), account.closing)
  }
}

fn check_statement(statement: Str, discrepancies: [Item], closing: Totals) {
  expect statement.lines().filter_map(line => line.cut_text("! ").1).map(label => "{label}")
    == discrepancies.map(item => "{item}")
  check_sums(statement, closing)
}

fn check_sums(statement: Str, closing: Totals) {
  var records = i128(0), amount = i128(0)
  for row in rows_of(statement) {
    if row.label.starts_with("After") or row.label == "Closing" {
      expect (row.records, row.cents) == (records, amount)
    } else {
      records += row.records
      amount += row.cents
    }
  }

  expect records == closing.records and [amount] == closing.amounts
}

data Printed { records: i128, cents: i128, label: Text }

// The rows between a statement's heading and its foot.
fn rows_of(statement: Str) -> List<Printed> {
  lines = statement.lines()
  lines[1..lines.size - 1].map(line => {
    cells = line.words().list()
    Printed {
      records: figure_in(cells[0]),
      cents: figure_in(cells[1]),
      label: cells[2..].join(" "),
    }
  })
}

fn figure_in(cell: Str) -> i128 {
  var size = i128(0)
  for digit in cell.trim_chars(ascii_set("+-")).bytes { size = size * 10 + (digit - '0') }
  if cell.starts_with("-") { -size } else { size }
}

test "a short statement is the full one, with discrepancies gathered and padding left out" (
  first: Jumble,
  second: Jumble,
) {
  may = each(all_but_change, [:change("cents"), :move("north", "south"), :move("south", "north")])
  bridge = bridge_of([first.report("1"), second.report("2")], may)
  check_short(bridge.short_statement(), bridge.statement(), bridge.discrepancies(), false)
  check_sums(bridge.short_statement(), bridge.closing)
  for row in bridge.summary().rows {
    account = try bridge.account(row.account)
    check_short(account.short_statement(), account.statement(), account.discrepancies(), true)
    check_sums(account.short_statement(), account.closing)
  }
}

fn check_short(short: Str, full: Str, discrepancies: [Item], is_account: Bool) {
  var expected = List<Printed>(), seen = 0
  for row in rows_of(full) {
    if not row.label.starts_with("!") {
      is_total = row.label.starts_with("After") or row.label is "Opening" | "Closing"
      if is_total or row.records != 0 or row.cents != 0 { expected.push(row) }
      continue
    }

    label = shared_label(discrepancies[seen], is_account)
    alike = discrepancies.filter(item => shared_label(item, is_account) == label)
    if alike.size == 1 {
      expected.push(row)
    } else if discrepancies[..seen].all(item => shared_label(item, is_account) != label) {
      change = sum(alike.map(item => item.change))
      expected.push(Printed {
        records: change.records,
        cents: change.amounts[0],
        label: "{label}, {alike.size.with_commas()} times",
      })
    }

    seen += 1
  }

  expect rows_of(short) == expected
  expect short.lines().last() == full.lines().last()
}

fn shared_label(item: Item, is_account: Bool) -> Text {
  kind: Text = match item.cause {
    :permitted(_) => panic("it's a discrepancy")
    :forbidden(:move(_, _)) if not is_account => "moved between accounts without permission"
    :forbidden(action) => "{action} without permission"
    :lost => "lost"
    :unexpected => "came from nowhere"
    :duplicated => "an extra copy"
    :shared_id => "several records have one id"
    :unread(_) => "claims what it didn't read or has already accounted for"
    :unwritten(_) => "never wrote what it claims to have made"
  }

  if item.place == :arrival {
    "! {item.stage}, on arrival: {kind}"
  } else {
    "! {item.stage}: {kind}"
  }
}
