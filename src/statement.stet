// A bridge as a table for people to read.

import unicode

import ./books { Posting }
import ./items { Item }
import ./plan { Action, Plan }
import ./totals { Totals }

// Whether a stage's permitted moves share one line, or have one for each pair of accounts.
internal type Moves = together | by_pair

// Lists the items that `postings` refer to, each with its posting's change.
internal fn format(
  plan: Plan,
  items: [Item],
  opening: Totals,
  postings: [Posting],
  closing: Totals,
  moves: Moves,
) -> Text {
  var rows: List<List<Text>> = [["records"] + plan.measures]
  var running = opening
  rows.push(balance_row(running, "Opening"))
  for stage in plan.stages {
    for line in lines_of(items, postings, stage.name, moves) {
      rows.push(change_row(line.change, line.label))
      running = running.plus(line.change)
    }

    rows.push(balance_row(running, "After {stage.name}"))
  }

  rows.push(balance_row(closing, "Closing"))
  count = postings.count(posting => items[posting.at].is_discrepancy())
  unicode.format_table(rows, List.filled(1 + plan.measures.size, unicode.Align.right))
    + "{count.with_noun("discrepancy", "discrepancies")}\n"
}

data Line { change: Totals, label: Text }
data Tally { change: Totals, times: Int }

fn lines_of(items: [Item], postings: [Posting], stage: Str, moves: Moves) -> List<Line> {
  // The key is none for moves that share a line.
  var on_arrival = List<Line>(), tallies = Map<Action?, Tally>(), within = List<Line>()
  for Posting { at, change } in postings {
    item = items[at]
    if item.stage != stage { continue }

    if item.cause is :permitted(action) {
      key: Action? = if action is :move(_, _) and moves == :together { none } else { action }
      edit tally =
        tallies.get_or_insert(key, Tally { change: Totals.zero(change.amounts.size), times: 0 })
      tally = Tally { change: tally.change.plus(change), times: tally.times + 1 }
    } else {
      edit lines = if item.place == :arrival { on_arrival } else { within }
      lines.push(Line { change, label: "! {item}" })
    }
  }

  explained = tallies.map((key, tally) => {
    what = key.map(action => "{action}") else "moved between accounts"
    Line {
      change: tally.change,
      label: "  {stage}: {what}, {tally.times.with_noun("time", "times")}",
    }
  })

  on_arrival + explained + within
}

fn balance_row(totals: Totals, label: Str) -> List<Text> { balance_cells(totals) + [label] }
fn change_row(change: Totals, label: Str) -> List<Text> { change_cells(change) + [label] }

internal fn balance_cells(totals: Totals) -> List<Text> {
  ["{totals.records}"] + totals.amounts.map(amount => "{amount}")
}

internal fn change_cells(change: Totals) -> List<Text> {
  [signed(change.records)] + change.amounts.map(signed)
}

fn signed(number: i128) -> Text {
  if number > 0 { "+{number}" } else { "{number}" }
}
