// Runs made-up conversions with planted faults. Each notes the item that it ought to cause as it
// goes, so the answer that's expected owes nothing to the package's matching.

import random
import reconcile { Action, Bridge, Cause, Claim, Item, Place, Plan, Record, Report, Stage, Totals }
import ./conversions { bridge_under }

type Amount = Int where -3 <= it <= 3
type Error = Amount where it != 0

// What happens to the next record, or to the next two.
type Step = honest(Honest) | slip(Slip) | lie(Lie)

type Honest =
  | pass
  | rename
  | split(Amount)
  | merge
  | regroup(Amount)
  | reject
  | create
  | reprice(Error)

type Slip = pass | drop | invent | repeat | reweigh(Error)
type Lie = bad_reason | reject_nothing | drop_part(Amount) | leaky_merge(Error)

data Script { on_arrival: List<Slip>, within: List<Step> }

const permitted: List<Action> = [
  :rename,
  :split,
  :merge,
  :regroup,
  :reject("test"),
  :create("fee"),
  :change("cents"),
]

data Row { id: Text, cents: Int, kg: Int }

type Conversion {
  stage: Text = "",
  place: Place = :within,
  waiting: List<Row> = [],
  done: List<Row> = [],
  claims: List<Claim> = [],
  ids_used: Int = 0,
  reports: List<Report> = [],
  expected: List<Item> = [],
  origins: Map<Text, List<Text>> = Map(),  // The opening ids behind each row. No id is used twice.
}

fn Conversion.new_row(edit self, cents: Int, kg: Int) -> Row {
  @ids_used += 1
  Row { id: "r{@ids_used.zero_pad(4)}", cents, kg }
}

// Rows that share an id can't be told apart, so they're only ever passed on.
fn Conversion.next_row(edit self) -> Row? {
  while @waiting.pop() is some(row) {
    if not (@waiting + @done).any(other => other.id == row.id) { return row }
    @done.push(row)
  }

  none
}

fn Conversion.note(edit self, cause: Cause, from: [Row], to: [Row], change: (Int, Int, Int)) {
  @expected.push(Item {
    stage: @stage,
    place: @place,
    cause,
    sources: ids(from),
    results: ids(to),
    change: Totals { records: change.0, amounts: [change.1, change.2] },
  })
}

fn Conversion.origins_of(self, row_ids: [Text]) -> List<Text> {
  Set.of(row_ids.flat_map(id => copy @origins.get(id) else [])).keys().sorted()
}

fn Conversion.descend(edit self, from: [Row], to: [Row]) {
  for row in to { @origins[row.id] = @origins_of(ids(from)) }
}

fn Conversion.transform(edit self, action: Action, stated: Claim, from: [Row], to: [Row]) {
  @claims.push(stated)
  @done.extend(to)
  @descend(from, to)
  @note(:permitted(action), from, to, (to.size - from.size, 0, 0))
}

fn Conversion.act_honestly(edit self, step: Honest, row: Row) {
  match step {
    :pass => @done.push(row)
    :rename => {
      renamed = @new_row(row.cents, row.kg)
      @transform(:rename, :renamed(row.id, renamed.id), [row], [renamed])
    }
    :split(part) => {
      parts = [@new_row(part, 1), @new_row(row.cents - part, row.kg - 1)]
      @transform(:split, :split(row.id, ids(parts)), [row], parts)
    }
    :merge => _ = @merge(row, 0)
    :regroup(part) => {
      from = @with_next(row)
      to = [@new_row(part, 0), @new_row(from.sum(r => r.cents) - part, from.sum(r => r.kg))]
      @transform(:regroup, :regrouped(ids(from), ids(to)), from, to)
    }
    :reject => {
      @claims.push(:rejected(row.id, "test"))
      @note(:permitted(:reject("test")), [row], [], (-1, -row.cents, -row.kg))
    }
    :create => {
      fee = @new_row(2, 1)
      @claims.push(:created(fee.id, "fee"))
      @done.extend([row, fee])
      @note(:permitted(:create("fee")), [], [fee], (1, 2, 1))
    }
    :reprice(rise) => {
      @done.push(Row { ..row, cents: row.cents + rise })
      @note(:permitted(:change("cents")), [row], [row], (0, rise, 0))
    }
  }
}

fn Conversion.with_next(edit self, row: Row) -> List<Row> {
  if @next_row() is some(other) { [row, other] } else { [row] }
}

fn Conversion.merge(edit self, row: Row, extra_kg: Int) -> (List<Row>, Row) {
  from = @with_next(row)
  merged = @new_row(from.sum(r => r.cents), from.sum(r => r.kg) + extra_kg)
  @transform(:merge, :merged(ids(from), merged.id), from, [merged])
  (from, merged)
}

fn Conversion.slip(edit self, slip: Slip, row: Row) {
  match slip {
    :pass => @done.push(row)
    :drop => @note(:lost, [row], [], (-1, -row.cents, -row.kg))
    :invent => {
      stray = @new_row(row.cents, row.kg)
      @done.extend([row, stray])
      @note(:unexpected, [], [stray], (1, row.cents, row.kg))
    }
    :repeat => {
      @done.extend([row, row])
      @note(:duplicated, [], [row], (1, row.cents, row.kg))
    }
    :reweigh(error) => {
      @done.push(Row { ..row, kg: row.kg + error })
      @note(:forbidden(:change("kg")), [row], [row], (0, 0, error))
    }
  }
}

fn Conversion.lie(edit self, lie: Lie, row: Row) {
  match lie {
    :bad_reason => {
      @claims.push(:rejected(row.id, "whim"))
      @note(:forbidden(:reject("whim")), [row], [], (-1, -row.cents, -row.kg))
    }
    :reject_nothing => {
      ghost = @new_row(0, 0)
      @claims.push(:rejected(ghost.id, "test"))
      @done.push(row)
      @note(:unread([ghost.id]), [], [], (0, 0, 0))
    }
    :drop_part(part) => {
      (kept, dropped) = (@new_row(row.cents - part, row.kg), @new_row(part, 0))
      @claims.push(:split(row.id, [kept.id, dropped.id]))
      @done.push(kept)
      @descend([row], [kept])
      @note(:permitted(:split), [row], [kept], (1, 0, 0))
      @note(:unwritten([dropped.id]), [row], [kept], (-1, -part, 0))
    }
    :leaky_merge(error) => {
      (from, merged) = @merge(row, error)
      @note(:forbidden(:change("kg")), from, [merged], (0, 0, error))
    }
  }
}

// Takes the steps on the rows that were last done, and passes on any that are left over.
fn Conversion.run(edit self, place: Place, steps: [Step]) -> List<Record> {
  @place = place
  @waiting = replace(edit @done, []).reversed()
  for step in steps {
    row = @next_row() else break
    match step {
      :honest(honest) => @act_honestly(honest, row)
      :slip(slip) => @slip(slip, row)
      :lie(lie) => @lie(lie, row)
    }
  }

  @done.append(replace(edit @waiting, []))
  @done.map(row => Record { id: row.id, amounts: [row.cents, row.kg] })
}

fn convert(opening: [Amount], scripts: [Script]) -> Conversion {
  var conversion = Conversion {}
  for cents in opening {
    row = conversion.new_row(cents, 5)
    conversion.done.push(row)
    conversion.origins[row.id] = [row.id]
  }

  for at, script in scripts {
    conversion.stage = "stage {at}"
    slips = if at == 0 { List<Step>() } else { script.on_arrival.map(slip => Step.slip(slip)) }
    inputs = conversion.run(:arrival, slips)
    outputs = conversion.run(:within, script.within)
    claims = replace(edit conversion.claims, [])
    conversion.reports.push(Report { stage: conversion.stage, inputs, outputs, claims })
  }

  conversion
}

fn ids(rows: [Row]) -> List<Text> { rows.map(row => row.id).sorted() }

// Deals each report into two batches, and submits those twice and in any order, along with a first
// attempt that lost everything.
fn deliver(reports: [Report], seed: u32) -> Bridge {
  var rng = random.new(seed), mail = List<Report>()
  for report in reports {
    var batches = ["a", "b"].map(batch => Report {
      stage: report.stage,
      batch,
      attempt: 2,
      inputs: [],
      outputs: [],
    })

    for record in report.inputs { batches[rng.below(2)].inputs.push(record) }
    for record in report.outputs { batches[rng.below(2)].outputs.push(record) }
    for stated in report.claims { batches[rng.below(2)].claims.push(stated) }
    for batch in batches {
      mail.extend([batch, batch, Report { ..batch, attempt: 1, outputs: [] }])
    }
  }

  rng.shuffle(edit mail)
  stages = reports.map(report => Stage { name: report.stage, may: permitted })
  bridge_under(Plan { measures: ["cents", "kg"], stages }, mail)
}

test "every action and every fault is listed once, where it happened" (
  opening: [Amount; 6],
  scripts: [Script; 3],
  seed: u32,
) {
  conversion = convert(opening, scripts)
  bridge = deliver(conversion.reports, seed)
  expect bridge.items.size == conversion.expected.size
  for item in conversion.expected {
    expect bridge.items.count(other => other == item)
      == conversion.expected.count(other => other == item)
  }

  expect bridge.items.map(item => (item.stage, item.place))
    == conversion.expected.map(item => (item.stage, item.place))
}

test "an honest conversion is clean" (opening: [Amount; 6], steps: [List<Honest>; 3], seed: u32) {
  scripts =
    steps.map(honest => Script { on_arrival: [], within: honest.map(step => Step.honest(step)) })
  expect deliver(convert(opening, scripts).reports, seed).is_clean()
}

test "records are followed in both directions" (
  opening: [Amount; 6],
  scripts: [Script; 3],
  seed: u32,
) {
  conversion = convert(opening, scripts)
  bridge = deliver(conversion.reports, seed)
  for item in bridge.items {
    expect bridge.origins(item) == conversion.origins_of(item.sources + item.results)
  }

  for record in conversion.reports[0].inputs {
    trail = bridge.trail(record.id) else panic("it's an opening record")
    expect trail.items == bridge.items.filter(item => bridge.origins(item).has(record.id))
    closing = ids(conversion.done).filter(id => conversion.origins_of([id]).has(record.id))
    expect trail.closing_ids == Set.of(closing).keys()
  }
}
