// Reconciles large conversions, in the shapes that could make the work grow faster than the rows.
// It takes the number of rows as an optional argument.

import reconcile { Action, Bridge, Claim, Ledger, Plan, Record, Report, Stage }
import ./harness { check, ids, row_count }

fn rows(prefix: Str, count: Size) -> List<Record> {
  List.filled_by(count, at => Record { id: "{prefix}{at}", amounts: [at] })
}

fn bridge_of(
  reports: [Report],
  may: [Action] = [:split, :merge, :rename],
  measures: [Text] = ["cents"],
) -> Bridge {
  stages = ["first", "second"].map(name => Stage { name, may })
  var ledger = Ledger(Plan { measures, stages })
  for report in reports {
    _ = ledger.submit(report)
    _ = ledger.submit(report)
  }

  ledger.bridge()
}

// Every row is renamed in a batch of ten, and then a tenth are lost and have to be followed back.
fn renames_and_losses(count: Size) -> Bool {
  (before, after) = (rows("a", count), rows("b", count))
  var reports = List<Report>()
  for start in 0..count by 10 {
    end = min(start + 10, count)
    reports.push(Report {
      stage: "first",
      batch: "{start}",
      inputs: before[start..end],
      outputs: after[start..end],
      claims: List.filled_by(end - start, at => Claim.renamed("a{start + at}", "b{start + at}")),
    })
  }

  reports.push(Report { stage: "second", inputs: after, outputs: after[count / 10..] })
  bridge = bridge_of(reports)
  origins = bridge.discrepancies().flat_map(item => bridge.origins(item))
  origins.sorted() == ids(before[..count / 10]).sorted()
    and bridge.statement().ends_with("{(count / 10).with_commas()} discrepancies\n")
}

fn one_merge_and_one_split(count: Size) -> Bool {
  parts = rows("a", count)
  whole: List<Record> = [Record { id: "all", amounts: [parts.sum(part => part.amounts[0])] }]
  bridge = bridge_of([
    Report { stage: "first", inputs: parts, outputs: whole, claims: [:merged(ids(parts), "all")] },
    Report { stage: "second", inputs: whole, outputs: parts, claims: [:split("all", ids(parts))] },
  ])

  bridge.is_clean() and bridge.trail("a0")?.closing_ids.size == count
}

fn one_id_for_every_row(count: Size) -> Bool {
  copies = List.filled_by(count, at => Record { id: "a", amounts: [at] })
  bridge = bridge_of([
    Report.extract("first", copies),
    Report { stage: "second", inputs: copies, outputs: copies[1..] },
  ])

  bridge.items.map(item => item.cause) == [:shared_id, :lost]
    and bridge.items[1].change.amounts == [0]
}

fn one_id_renamed_to_many(count: Size) -> Bool {
  copies = List.filled_by(count, at => Record { id: "a", amounts: [at] })
  renamed = rows("b", count)
  claims = renamed.map(record => Claim.renamed("a", record.id))
  bridge = bridge_of([
    Report.extract("first", copies),
    Report { stage: "second", inputs: copies, outputs: renamed, claims },
  ])

  bridge.discrepancies().map(item => item.cause) == [:shared_id]
}

// Every row is renamed to one id, and only the last few are written.
fn renames_that_clash(count: Size, written: Size) -> Bool {
  inputs = rows("a", count)
  outputs = inputs[count - written..].map(record => Record { ..record, id: "x" })
  claims = inputs.map(record => Claim.renamed(record.id, "x"))
  bridge = bridge_of([
    Report { stage: "first", inputs, outputs, claims },
    Report.extract("second", outputs),
  ])
  wrong = bridge.discrepancies().filter(item => item.cause != :shared_id)
  wrong.flat_map(item => bridge.origins(item)).sorted() == ids(inputs[..count - written]).sorted()
}

// The new prices put the copies in the opposite order, and every other copy is renamed.
fn one_id_repriced(count: Size) -> Bool {
  copies = List.filled_by(count, at => Record { id: "a", amounts: [at, at] })
  repriced = List.filled_by(count, at => Record {
    id: if at % 2 == 0 { "a" } else { "b" },
    amounts: [-1 - at, at],
  })

  claims = List.filled(count / 2, Claim.renamed("a", "b"))
  reports = [
    Report.extract("first", copies),
    Report { stage: "second", inputs: copies, outputs: repriced, claims },
  ]
  bridge = bridge_of(reports, [:rename, :change("cents")], ["cents", "kg"])
  bridge.discrepancies().map(item => item.cause) == [:shared_id]
}

// Each id has thirty records, which are all renamed, and every other one gets a new price.
fn copies_half_repriced(count: Size) -> Bool {
  inputs = List.filled_by(count, at => Record { id: "a{at / 30}", amounts: [at] })
  outputs = List.filled_by(count, at => Record {
    id: "b{at / 30}",
    amounts: [if at % 2 == 0 { at } else { -at }],
  })

  claims = List.filled_by(count, at => Claim.renamed(inputs[at].id, outputs[at].id))
  reports = [Report.extract("first", inputs), Report { stage: "second", inputs, outputs, claims }]
  bridge = bridge_of(reports, [:rename, :change("cents")])
  bridge.items.count(item => item.cause == :permitted(:change("cents"))) == count / 2
}

// Each id has `copies` records, which are split unevenly into parts that share their ids too. The
// first part of each id is over by `error`.
fn uneven_splits(count: Size, copies: Size, error: Int) -> Bridge {
  var inputs = List<Record>(), outputs = List<Record>(), claims = List<Claim>()
  for at in 0..count {
    (id, rank) = ("a{at / copies}", at % copies)
    (first, second) = (1000 * rank, -rank * rank)
    inputs.push(Record { id, amounts: [first + second] })
    outputs.push(Record { id: "{id}/1", amounts: [if rank == 0 { first + error } else { first }] })
    outputs.push(Record { id: "{id}/2", amounts: [second] })
    claims.push(Claim.split(id, ["{id}/1", "{id}/2"]))
  }

  bridge_of([Report.extract("first", inputs), Report { stage: "second", inputs, outputs, claims }])
}

fn is_second_blamed(bridge: Bridge) -> Bool {
  bridge.discrepancies().any(item => item.stage == "second")
}

fn main() {
  count = row_count(usual: 100_000)
  check("renames and losses", () => renames_and_losses(count))
  check("one merge and one split", () => one_merge_and_one_split(count))
  check("one id for every row", () => one_id_for_every_row(count))
  check("one id renamed to many", () => one_id_renamed_to_many(count))
  check("all but one overwritten", () => renames_that_clash(count, 1))
  check("half overwritten", () => renames_that_clash(count, count / 2))
  check("one id repriced", () => one_id_repriced(count))
  check("copies half repriced", () => copies_half_repriced(count))
  check("copies split unevenly", () => not is_second_blamed(uneven_splits(count, 3, 0)))
  check("one id split wrongly", () => is_second_blamed(uneven_splits(count, count, 1)))

  // A search for each of these ids could run for years, so this only ends if they give up.
  check("copies split wrongly", () => is_second_blamed(uneven_splits(count / 10, 25, 1)))
}
