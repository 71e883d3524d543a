// A bridge as a table for people to read.

import unicode

import ./items { Item }
import ./plan { Action, Plan }
import ./totals { Totals }

internal fn format(plan: Plan, opening: Totals, items: [Item], closing: Totals) -> Text {
  var rows: List<List<Text>> = [["records"] + plan.measures]
  var running = opening
  rows.push(balance_row(running, "Opening"))
  for stage in plan.stages {
    for line in lines_of(items, stage.name) {
      rows.push(change_row(line.change, line.label))
      running = running.plus(line.change)
    }

    rows.push(balance_row(running, "After {stage.name}"))
  }

  rows.push(balance_row(closing, "Closing"))
  count = items.count(item => item.is_discrepancy())
  unicode.format_table(rows, List.filled(1 + plan.measures.size, unicode.Align.right))
    + "{count.with_noun("discrepancy", "discrepancies")}\n"
}

data Line { change: Totals, label: Text }
data Tally { change: Totals, times: Int }

fn lines_of(items: [Item], stage: Str) -> List<Line> {
  var on_arrival = List<Line>(), tallies = Map<Action, Tally>(), within = List<Line>()
  for item in items {
    if item.stage != stage { continue }

    if item.cause is :permitted(action) {
      edit tally = tallies.get_or_insert(action, Tally {
        change: Totals.zero(item.change.amounts.size),
        times: 0,
      })

      tally = Tally { change: tally.change.plus(item.change), times: tally.times + 1 }
    } else {
      edit lines = if item.place == :arrival { on_arrival } else { within }
      lines.push(Line { change: item.change, label: "! {item}" })
    }
  }

  explained = tallies.map((action, tally) => Line {
    change: tally.change,
    label: "  {stage}: {action}, {tally.times.with_noun("time", "times")}",
  })

  on_arrival + explained + within
}

fn balance_row(totals: Totals, label: Str) -> List<Text> {
  ["{totals.records}"] + totals.amounts.map(amount => "{amount}") + [label]
}

fn change_row(change: Totals, label: Str) -> List<Text> {
  [signed(change.records)] + change.amounts.map(signed) + [label]
}

fn signed(number: i128) -> Text {
  if number > 0 { "+{number}" } else { "{number}" }
}
