// A bridge as a table for people to read.

import unicode

import ./books { Posting }
import ./items { Cause, Item, Place }
import ./plan { Action, Plan }
import ./totals { Totals }

// Whether a stage's permitted moves share one line, or have one for each pair of accounts.
internal type Moves = together | by_pair

// A short statement has one line for each kind of discrepancy, and none for permitted items that
// adjust nothing.
internal type Length = full | short

// Lists the items that `postings` refer to, each with its posting's change.
internal fn format(
  plan: Plan,
  items: [Item],
  opening: Totals,
  postings: [Posting],
  closing: Totals,
  moves: Moves,
  length: Length,
) -> Text {
  var rows: List<List<Text>> = [["records"] + plan.measures]
  var running = opening
  rows.push(balance_row(running, "Opening"))
  for stage in plan.stages {
    for line in lines_of(items, postings, stage.name, moves, length) {
      rows.push(change_row(line.change, line.label(items, moves)))
      running = running.plus(line.change)
    }

    rows.push(balance_row(running, "After {stage.name}"))
  }

  rows.push(balance_row(closing, "Closing"))
  count = postings.count(posting => items[posting.at].is_discrepancy())
  unicode.format_table(rows, List.filled(1 + plan.measures.size, unicode.Align.right))
    + "{count.with_noun("discrepancy", "discrepancies")}\n"
}

// What the items that share a line have in common: a cause, without the ids that it names. The
// action is none for moves that share a line whatever their accounts.
type Kind =
  | permitted(read Action?)
  | forbidden(read Action?)
  | lost
  | unexpected
  | duplicated
  | shared_id
  | unread
  | unwritten

fn Kind.of(cause: Cause, moves: Moves) -> Kind {
  match cause {
    :permitted(:move(_, _)) if moves == :together => :permitted(none)
    :forbidden(:move(_, _)) if moves == :together => :forbidden(none)
    :permitted(action) => :permitted(action)
    :forbidden(action) => :forbidden(action)
    :lost => :lost
    :unexpected => :unexpected
    :duplicated => :duplicated
    :shared_id => :shared_id
    :unread(_) => :unread
    :unwritten(_) => :unwritten
  }
}

Kind is Shown {
  fn text(self) -> Text {
    match self {
      :permitted(some(action)) => "{action}"
      :permitted(none) => "moved between accounts"
      :forbidden(some(action)) => "{action} without permission"
      :forbidden(none) => "moved between accounts without permission"
      :lost => "lost"
      :unexpected => "came from nowhere"
      :duplicated => "an extra copy"
      :shared_id => "several records have one id"
      :unread => "claims what it didn't read or has already accounted for"
      :unwritten => "never wrote what it claims to have made"
    }
  }
}

// Some items that share a line: the position of the first, their sum and their number.
data Line { first: Size, change: Totals, times: Int }

// What went wrong on arrival comes first, then what's permitted, and then what else went wrong.
fn lines_of(
  items: [Item],
  postings: [Posting],
  stage: Str,
  moves: Moves,
  length: Length,
) -> List<Line> {
  var on_arrival = List<Line>(), explained = List<Line>(), within = List<Line>()
  for line in take tally(items, postings, stage, moves, length) {
    item = items[line.first]

    // Discrepancies keep their line even if it comes to zero, or errors that cancel would vanish.
    if not item.is_discrepancy() {
      if length == :full or not line.change.is_zero() { explained.push(line) }
    } else if item.place == :arrival {
      on_arrival.push(line)
    } else {
      within.push(line)
    }
  }

  on_arrival + explained + within
}

// Gathers a stage's items into lines, in the order of their first items.
fn tally(
  items: [Item],
  postings: [Posting],
  stage: Str,
  moves: Moves,
  length: Length,
) -> List<Line> {
  var lines = List<Line>(), positions = Map<(Place, Kind), Size>()
  for Posting { at, change } in postings {
    item = items[at]
    if item.stage != stage { continue }

    position = if length == :full and item.is_discrepancy() {
      lines.size
    } else {
      positions.get_or_insert((item.place, Kind.of(item.cause, moves)), lines.size)
    }

    if position == lines.size {
      lines.push(Line { first: at, change, times: 1 })
    } else {
      edit line = lines[position]
      line.change = line.change.plus(change)
      line.times += 1
    }
  }

  lines
}

fn Line.label(self, items: [Item], moves: Moves) -> Text {
  item = items[@first]
  if item.is_discrepancy() and @times == 1 { return "! {item}" }

  mark = if item.is_discrepancy() { "!" } else { " " }
  kind = Kind.of(item.cause, moves)
  "{mark} {item.stage}{item.place.suffix()}: {kind}, {@times.with_noun("time", "times")}"
}

fn balance_row(totals: Totals, label: Str) -> List<Text> { balance_cells(totals) + [label] }
fn change_row(change: Totals, label: Str) -> List<Text> { change_cells(change) + [label] }

internal fn balance_cells(totals: Totals) -> List<Text> {
  ["{totals.records}"] + totals.amounts.map(amount => "{amount}")
}

internal fn change_cells(change: Totals) -> List<Text> {
  [signed(change.records)] + change.amounts.map(signed)
}

fn signed(number: i128) -> Text {
  if number > 0 { "+{number}" } else { "{number}" }
}
