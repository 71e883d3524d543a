// Several renames or merges name one new id, and fewer records were written with it.

import reconcile { Action, Bridge, Claim, Item, Ledger, Plan, Record, Report, Stage }
import ../src/samples { rows }

fn bridge_of(report: Report, measures: [Text], changes: [Text]) -> Bridge {
  may = [Action.rename, Action.merge] + changes.map(measure => Action.change(measure))
  var ledger = Ledger(Plan { measures, stages: [Stage { name: "load", may }] })
  _ = ledger.submit(report)
  ledger.bridge()
}

// The stage claims to have renamed each of its inputs to x.
fn renames(inputs: Str, outputs: Str) -> Report {
  claims = rows(inputs).map(record => Claim.renamed(record.id, "x"))
  Report { stage: "load", inputs: rows(inputs), outputs: rows(outputs), claims }
}

fn line(item: Item) -> Text { "{item}: {item.change.records} {item.change.amounts}" }

test "the record that was overwritten is the one that's called missing" {
  changes: List<Text> = each([], ["cents"])
  bridge = bridge_of(renames("a=100 b=250", "x=250"), ["cents"], changes)
  expect bridge.items.map(line) == [
    "load: renamed, a -> nothing: 0 [0]",
    "load: never wrote x, which it claims to have made from a: -1 [-100]",
    "load: renamed, b -> x: 0 [0]",
  ]
  expect bridge.discrepancies().map(item => bridge.origins(item)) == [["a"]]
  expect bridge.trail("a")?.closing_ids == [] and bridge.trail("b")?.closing_ids == ["x"]
}

// With so few amounts, ties are common, and so are matches in cents alone.
type Amount = Int where 0 <= it <= 2
type Target = x | y

data Row { cents: Amount, fee: Amount }

// An input that's none is named by the claim, but was never read.
type Move = rename(Row?, Target) | merge(Row?, Row?, Target) | merge_nothing(Target)

fn Row.record(self, id: Str) -> Record { Record { id, amounts: [@cents, @fee] } }

// A claim, with the inputs that were read for it.
data Rival { ids: List<Text>, inputs: List<Record>, target: Text }

fn Rival.amounts(self) -> List<Int> {
  [0, 1].map(measure => @inputs.sum(record => record.amounts[measure]))
}

// Adds the move's claim and inputs to the report. Its ids sort after those of earlier moves.
fn make(edit report: Report, move: Move) -> Rival {
  (slots, target): (List<Row?>, Target) = match move {
    :rename(row, target) => ([row], target)
    :merge(first, second, target) => ([first, second], target)
    :merge_nothing(target) => ([], target)
  }

  var rival = Rival { ids: [], inputs: [], target: target.name }
  for at, slot in slots {
    rival.ids.push("{report.claims.size.zero_pad(3)}/{at}")
    if slot is some(row) { rival.inputs.push(row.record(rival.ids[at])) }
  }

  report.inputs.extend(rival.inputs)
  report.claims.push(
    if move is :rename(_, _) {
      Claim.renamed(rival.ids[0], rival.target)
    } else {
      Claim.merged(rival.ids, rival.target)
    }
  )

  rival
}

test "a stage that overwrites records is charged with just those, and with no change" (
  moves: List<(Row, Row?, Target, Bool)>,
  may_change_fee: Bool,
) {
  var report = Report { stage: "load", inputs: [], outputs: [] }, gone = List<List<i128>>()
  for (row, other, target, survives) in moves {
    rival = make(
      edit report,
      if other is none { :rename(row, target) } else { :merge(row, other, target) },
    )
    if survives {
      report.outputs.push(Record { id: rival.target, amounts: rival.amounts() })
    } else {
      gone.push(rival.amounts().map(amount => -i128(amount)))
    }
  }

  changes: List<Text> = if may_change_fee { ["fee"] } else { [] }
  items = bridge_of(report, ["cents", "fee"], changes).items
  expect not items.any(item => item.cause is :permitted(:change(_)) | :forbidden(:change(_)))
  expect items.filter(item => item.cause is :unwritten(_)).map(item => item.change.amounts).sorted()
    == gone.sorted()
}

// What a claim's output is like, in the order that outputs are handed out.
type Fit = same | same_where_conserved | different | missing

// The rule, as plainly as it can be put. The rivals are in the order of their ids.
fn fits_by_rule(rivals: [Rival], written: [Record], may_change_fee: Bool) -> List<Fit> {
  var fits = List.filled(rivals.size, Fit.missing), left = copy written
  for fit in [Fit.same, Fit.same_where_conserved, Fit.different] {
    compared = match fit {
      :same => 2
      :same_where_conserved => if may_change_fee { 1 } else { 2 }
      else => 0
    }

    for at, rival in rivals {
      if fits[at] != :missing { continue }
      found = left.find_where(record => record.amounts[..compared] == rival.amounts()[..compared])
        else continue
      _ = left.remove(found)
      fits[at] = fit
    }
  }

  fits
}

// The items are one claim's.
fn fit_shown(items: [Item]) -> Fit {
  if items.any(item => item.cause is :unwritten(_)) { return :missing }
  if items.any(item => item.cause is :forbidden(:change(_))) { return :different }
  if items.any(item => item.cause is :permitted(:change(_))) {
    :same_where_conserved
  } else {
    :same
  }
}

test "each written record goes to the claim that the rule gives it to" (
  moves: [Move; 6],
  written: [Row; 5],
  may_change_fee: Bool,
) {
  var report = Report { stage: "load", inputs: [], outputs: [] }, all = List<Rival>()
  for move in moves {
    // Two merges of nothing couldn't be told apart in the items.
    if move is :merge_nothing(_) and all.any(rival => rival.ids.is_empty()) { continue }
    all.push(make(edit report, move))
  }

  // A claim none of whose inputs were read counts toward the clash, but gets no output.
  named = all.filter(rival => rival.target == "x").sorted_by(rival => rival.ids)
  rivals = named.filter(rival => rival.ids.is_empty() or not rival.inputs.is_empty())
  changes: List<Text> = if may_change_fee { ["fee"] } else { [] }
  for count in 0..named.size {
    report.outputs = written[..count].map(row => row.record("x"))
    items = bridge_of(report, ["cents", "fee"], changes).items
    expect rivals.map(
      rival => fit_shown(
        items.filter(item => item.sources == rival.inputs.map(record => record.id))
      )
    ) == fits_by_rule(rivals, report.outputs, may_change_fee)
  }
}
