// Several renames or merges name one new id, and fewer records were written with it.

import reconcile { Action, Claim, Item, Record, Report, Totals }
import ../../src/samples { rows }
import ../conversions { blame, bridge_of, cents_and_kg, lines, load, may_reprice, pair }
import ./helpers { renames_to_x, row }

const may_clash: List<Action> = [:rename, :merge]
const cents_and_fee: List<Text> = ["cents", "fee"]

fn may_change(measures: [Text]) -> List<Action> {
  may_clash + measures.map(measure => Action.change(measure))
}

// The stage claims to have renamed each of its inputs to x.
fn renames(inputs: Str, outputs: Str) -> Report {
  claims = rows(inputs).map(record => Claim.renamed(record.id, "x"))
  Report { stage: "load", inputs: rows(inputs), outputs: rows(outputs), claims }
}

fn line(item: Item) -> Text { "{item}: {item.change.records} {item.change.amounts}" }

fn discrepancies(report: Report) -> List<Text> {
  bridge_of([report], may_clash).discrepancies().map(line)
}

test "the record that was overwritten is the one that's called missing" {
  changes: List<Text> = each([], ["cents"])
  bridge = bridge_of([renames("a=100 b=250", "x=250")], may_change(changes))
  expect bridge.items.map(line) == [
    "load: renamed, a -> nothing: 0 [0]",
    "load: never wrote x, which it claims to have made from a: -1 [-100]",
    "load: renamed, b -> x: 0 [0]",
  ]
  expect bridge.discrepancies().map(item => bridge.origins(item)) == [["a"]]
  expect bridge.trail("a")?.closing_ids == [] and bridge.trail("b")?.closing_ids == ["x"]
}

test "ties, and records that match no claim, go to the claims whose ids sort first" {
  expect discrepancies(renames("a=100 b=250", "x=350")) == [
    "load: changed cents without permission, a -> x: 0 [250]",
    "load: never wrote x, which it claims to have made from b: -1 [-250]",
  ]
  expect discrepancies(renames("a=100 b=100", "x=100"))
    == ["load: never wrote x, which it claims to have made from b: -1 [-100]"]
  expect discrepancies(renames("a=1 b=2 c=3 d=4", "x=1 x=50 x=60")) == [
    "load: changed cents without permission, b -> x: 0 [58]",
    "load: changed cents without permission, c -> x: 0 [47]",
    "load: never wrote x, which it claims to have made from d: -1 [-4]",
    "load: several records have the id x: 0 [0]",
  ]
}

test "each of several records goes to its own claim" {
  report = renames("a=100 b=250 c=40", "x=40 x=250")
  expect discrepancies(report) == [
    "load: never wrote x, which it claims to have made from a: -1 [-100]",
    "load: several records have the id x: 0 [0]",
  ]

  bridge = bridge_of([report], may_clash)
  expect bridge.closing == Totals { records: 2, amounts: [290] }
  expect bridge.discrepancies().map(item => bridge.origins(item)) == [["a"], ["b", "c"]]
}

test "a merge is matched by the total of its inputs" {
  claims: List<Claim> = [:merged(["a", "b"], "x"), :merged(["c", "d"], "x")]
  report = Report { ..renames("a=1 b=2 c=10 d=20", "x=30"), claims }
  expect bridge_of([report], may_clash).items.map(line) == [
    "load: merged, a + b -> nothing: -1 [0]",
    "load: never wrote x, which it claims to have made from a + b: -1 [-3]",
    "load: merged, c + d -> x: -1 [0]",
  ]
}

test "a clash with no exact match goes by the measures that may not change" {
  report = Report {
    ..renames("a=0 b=0", ""),
    inputs: [Record { id: "a", amounts: [100, 1] }, Record { id: "b", amounts: [250, 2] }],
    outputs: [Record { id: "x", amounts: [250, 9] }],
  }

  expect bridge_of([report], may_change(["fee"]), cents_and_fee).items.map(line) == [
    "load: renamed, a -> nothing: 0 [0, 0]",
    "load: never wrote x, which it claims to have made from a: -1 [-100, -1]",
    "load: renamed, b -> x: 0 [0, 0]",
    "load: changed fee, b -> x: 0 [0, 7]",
  ]
}

test "a record that already had the new id is part of the clash, if a claim names it" {
  (written, gone, kept) = each(("x=1", "x", "a"), ("x=2", "a", "x"))
  bridge = bridge_of([renames("a=1 x=2", written)], may_clash)
  expect bridge.discrepancies().map(item => bridge.origins(item)) == [[gone]]
  expect bridge.trail(gone)?.closing_ids == [] and bridge.trail(kept)?.closing_ids == ["x"]
}

test "a clash doesn't take a split's output, or change who gets an input that's claimed twice" {
  clash = renames("b=1 c=2", "x=2")
  split = Report {
    ..clash,
    inputs: rows("a=2 b=1 c=2"),
    claims: clash.claims + [Claim.split("a", ["x"])],
  }

  expect discrepancies(split) == [
    "load: split without permission, a -> x: 0 [0]",
    "load: never wrote x, which it claims to have made from b: -1 [-1]",
    "load: never wrote x, which it claims to have made from c: -1 [-2]",
  ]
  expect discrepancies(Report { ..clash, claims: clash.claims + [Claim.renamed("b", "y")] }) == [
    "load: never wrote x, which it claims to have made from b: -1 [-1]",
    "load: claims b, which it didn't read or has already accounted for: 0 [0]",
  ]
}

test "a rename onto the id of a record that no claim names isn't a clash, and takes the output" {
  bridge = bridge_of([load("a=100 b=20", "a=100", [:renamed("b", "a")])], [:rename])
  expect bridge.items.map(line) == [
    "load: renamed, b -> a: 0 [0]",
    "load: changed cents without permission, b -> a: 0 [80]",
    "load: lost a: -1 [-100]",
  ]
}

test "of clashing claims with equal amounts, the one that needs no move gets the record" {
  bridge = bridge_of([load("a=100@A b=100@B", "x=100@B", renames_to_x("a b"))], [:rename])
  expect lines(bridge.discrepancies())
    == ["load: never wrote x, which it claims to have made from a | A (-1, -100)"]
  expect bridge.account("B")?.is_clean() == true
}

test "a clashing claim that needs no move beats one whose inputs are in several accounts" {
  claims: List<Claim> = [:merged(["a", "b"], "x"), :renamed("c", "x")]
  bridge = bridge_of([load("a=60@B b=40@C c=100@A", "x=100@A", claims)], [:merge, :rename])
  expect lines(bridge.items) == [
    "load: merged, a + b -> nothing | B (0, 0) | C (-1, 0)",
    "load: never wrote x, which it claims to have made from a + b | B (-1, -60) | C (0, -40)",
    "load: renamed, c -> x | A (0, 0)",
  ]
  expect bridge.discrepancies().map(item => pair(item.change)) == ["(-1, -100)"]
  expect bridge.account("A")?.is_clean() == true and bridge.trail("c")?.closing_ids == ["x"]
}

test "amounts come first in a clash, and accounts before the order of the ids" {
  expect blame(load("a=100@A b=250@B", "x=100@B", renames_to_x("a b"))) == [
    "load: moved x from A to B without permission | A (-1, -100) | B (1, 100)",
    "load: never wrote x, which it claims to have made from b | B (-1, -250)",
  ]
  expect blame(load("a=100@A b=250@B", "x=251@B", renames_to_x("a b"))) == [
    "load: never wrote x, which it claims to have made from a | A (-1, -100)",
    "load: changed cents in B without permission, b -> x | B (0, 1)",
  ]
  expect blame(load("a=100@A b=100@B", "x=100@C", renames_to_x("a b"))) == [
    "load: moved x from A to C without permission | A (-1, -100) | C (1, 100)",
    "load: never wrote x, which it claims to have made from b | B (-1, -100)",
  ]
}

test "a clash goes by an exact match, then by what's conserved, and then by account" {
  inputs = [row("a", 1, 5, "A"), row("b", 2, 5, "B"), row("c", 3, 6, "C")]
  (written, chosen) =
    each((row("x", 1, 5, "B"), "a"), (row("x", 9, 5, "B"), "b"), (row("x", 3, 5, "C"), "a"))
  expect not blame(
    Report { stage: "load", inputs, outputs: [written], claims: renames_to_x("a b c") },
    may_reprice,
    cents_and_kg,
  ).any(line => line.contains("from {chosen} |"))
}

// With so few amounts, ties are common, and so are matches in cents alone.
type Amount = Int where 0 <= it <= 2
type Target = x | y

data Row { cents: Amount, fee: Amount }

// An input that's none is named by the claim, but was never read.
type Move = rename(Row?, Target) | merge(Row?, Row?, Target) | merge_nothing(Target)

fn Row.record(self, id: Str) -> Record { Record { id, amounts: [@cents, @fee] } }

// A claim, with the inputs that were read for it.
data Rival { ids: List<Text>, inputs: List<Record>, target: Text }

fn Rival.amounts(self) -> List<Int> {
  [0, 1].map(measure => @inputs.sum(record => record.amounts[measure]))
}

// Adds the move's claim and inputs to the report. Its ids sort after those of earlier moves.
fn make(edit report: Report, move: Move) -> Rival {
  (slots, target): (List<Row?>, Target) = match move {
    :rename(row, target) => ([row], target)
    :merge(first, second, target) => ([first, second], target)
    :merge_nothing(target) => ([], target)
  }

  var rival = Rival { ids: [], inputs: [], target: target.name }
  for at, slot in slots {
    rival.ids.push("{report.claims.size.zero_pad(3)}/{at}")
    if slot is some(row) { rival.inputs.push(row.record(rival.ids[at])) }
  }

  report.inputs.extend(rival.inputs)
  report.claims.push(
    if move is :rename(_, _) {
      Claim.renamed(rival.ids[0], rival.target)
    } else {
      Claim.merged(rival.ids, rival.target)
    }
  )

  rival
}

test "a stage that overwrites records is charged with just those, and with no change" (
  moves: List<(Row, Row?, Target, Bool)>,
  may_change_fee: Bool,
) {
  var report = Report { stage: "load", inputs: [], outputs: [] }, gone = List<List<i128>>()
  for (row, other, target, survives) in moves {
    rival = make(
      edit report,
      if other is none { :rename(row, target) } else { :merge(row, other, target) },
    )
    if survives {
      report.outputs.push(Record { id: rival.target, amounts: rival.amounts() })
    } else {
      gone.push(rival.amounts().map(amount => -i128(amount)))
    }
  }

  changes: List<Text> = if may_change_fee { ["fee"] } else { [] }
  items = bridge_of([report], may_change(changes), cents_and_fee).items
  expect not items.any(item => item.cause is :permitted(:change(_)) | :forbidden(:change(_)))
  expect items.filter(item => item.cause is :unwritten(_)).map(item => item.change.amounts).sorted()
    == gone.sorted()
}

// What a claim's output is like, in the order that outputs are handed out.
type Fit = same | same_where_conserved | different | missing

// The rule, as plainly as it can be put. The rivals are in the order of their ids.
fn fits_by_rule(rivals: [Rival], written: [Record], may_change_fee: Bool) -> List<Fit> {
  var fits = List.filled(rivals.size, Fit.missing), left = copy written
  for fit in [Fit.same, Fit.same_where_conserved, Fit.different] {
    compared = match fit {
      :same => 2
      :same_where_conserved => if may_change_fee { 1 } else { 2 }
      else => 0
    }

    for at, rival in rivals {
      if fits[at] != :missing { continue }
      found = left.find_where(record => record.amounts[..compared] == rival.amounts()[..compared])
        else continue
      _ = left.remove(found)
      fits[at] = fit
    }
  }

  fits
}

// The items are one claim's.
fn fit_shown(items: [Item]) -> Fit {
  if items.any(item => item.cause is :unwritten(_)) { return :missing }
  if items.any(item => item.cause is :forbidden(:change(_))) { return :different }
  if items.any(item => item.cause is :permitted(:change(_))) {
    :same_where_conserved
  } else {
    :same
  }
}

test "each written record goes to the claim that the rule gives it to" (
  moves: [Move; 6],
  written: [Row; 5],
  may_change_fee: Bool,
) {
  var report = Report { stage: "load", inputs: [], outputs: [] }, all = List<Rival>()
  for move in moves {
    // Two merges of nothing couldn't be told apart in the items.
    if move is :merge_nothing(_) and all.any(rival => rival.ids.is_empty()) { continue }
    all.push(make(edit report, move))
  }

  // A claim none of whose inputs were read counts toward the clash, but gets no output.
  named = all.filter(rival => rival.target == "x").sorted_by(rival => rival.ids)
  rivals = named.filter(rival => rival.ids.is_empty() or not rival.inputs.is_empty())
  changes: List<Text> = if may_change_fee { ["fee"] } else { [] }
  for count in 0..named.size {
    report.outputs = written[..count].map(row => row.record("x"))
    items = bridge_of([report], may_change(changes), cents_and_fee).items
    expect rivals.map(
      rival => fit_shown(
        items.filter(item => item.sources == rival.inputs.map(record => record.id))
      )
    ) == fits_by_rule(rivals, report.outputs, may_change_fee)
  }
}

type Account = north | south | west

test "claims that fit a record equally well get it by their accounts, and then by their ids" (
  merges: [(Row, Account, (Row, Account)?); 4],
  written: Row,
  home: Account,
  may_change_fee: Bool,
) {
  var report = Report { stage: "load", inputs: [], outputs: [] }, rivals = List<Rival>()
  for at, (row, account, other) in merges {
    var inputs: List<Record> = [Record { ..row.record("{at}/0"), account: account.name }]
    if other is some((second, elsewhere)) {
      inputs.push(Record { ..second.record("{at}/1"), account: elsewhere.name })
    }

    rival = Rival { ids: inputs.map(record => record.id), inputs, target: "x" }
    report.inputs.extend(inputs)
    report.claims.push(Claim.merged(rival.ids, "x"))
    rivals.push(rival)
  }

  record = Record { ..written.record("x"), account: home.name }
  ranked = rivals.sorted_by(
    rival => (
      Int(fits_by_rule([rival], [record], may_change_fee)[0]),
      rival.inputs.any(input => input.account != home.name),
    )
  )

  changes: List<Text> = if may_change_fee { ["fee"] } else { [] }
  for count in 1..rivals.size {
    report.outputs = List.filled(count, record)
    items = bridge_of([report], may_change(changes), cents_and_fee).items
    expect items.filter(item => item.cause is :unwritten(_)).map(item => item.sources)
      == ranked[count..].map(rival => rival.ids).sorted()
  }
}
