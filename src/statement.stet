// A bridge as a table for people to read.

import unicode

import ./books { Posting, posted }
import ./items { Cause, Item, Place }
import ./plan { Action, Plan, Stage }
import ./totals { Figure, Totals }

// Whether moves that are gathered share one line, or have one for each pair of accounts.
internal type Moves = together | by_pair

// A short statement has one line for each kind of discrepancy, and none for permitted items that
// adjust nothing.
internal type Length = full | short

// Lists the items that `postings` refer to, each with its posting's change.
internal fn format(
  plan: Plan,
  items: [Item],
  opening: Totals,
  postings: [Posting],
  closing: Totals,
  moves: Moves,
  length: Length,
) -> Text {
  proved require is_staged(items, plan.stages)
  proved require every posting in postings { posting.at < items.size }

  // With this, `sections_of` claims that the last stage's totals are the closing ones.
  proved require every figure: Figure {
    opening.figure(figure) + posted(postings, figure) == closing.figure(figure)
  }

  sections = sections_of(plan.stages, items, opening, postings, moves, length)
  var rows: List<List<Text>> = [["records"] + plan.measures]
  rows.push(balance_row(opening, "Opening"))
  for at, section in sections {
    for line in section.lines { rows.push(change_row(line.change, line.label(items, moves))) }
    rows.push(balance_row(section.after, "After {plan.stages[at].name}"))
  }

  rows.push(balance_row(closing, "Closing"))
  count = postings.count(posting => items[posting.at].is_discrepancy())
  unicode.format_table(rows, List.filled(1 + plan.measures.size, unicode.Align.right))
    + "{count.with_noun("discrepancy", "discrepancies")}\n"
}

// What the items that share a line have in common: a cause, without the ids that it names. The
// action is none for moves that share a line whatever their accounts.
type Kind =
  | permitted(read Action?)
  | forbidden(read Action?)
  | lost
  | unexpected
  | duplicated
  | shared_id
  | unread
  | unwritten

fn Kind.of(cause: Cause, moves: Moves) -> Kind {
  match cause {
    :permitted(:move(_, _)) if moves == :together => :permitted(none)
    :forbidden(:move(_, _)) if moves == :together => :forbidden(none)
    :permitted(action) => :permitted(action)
    :forbidden(action) => :forbidden(action)
    :lost => :lost
    :unexpected => :unexpected
    :duplicated => :duplicated
    :shared_id => :shared_id
    :unread(_) => :unread
    :unwritten(_) => :unwritten
  }
}

Kind is Shown {
  fn text(self) -> Text {
    match self {
      :permitted(some(action)) => "{action}"
      :permitted(none) => "moved between accounts"
      :forbidden(some(action)) => "{action} without permission"
      :forbidden(none) => "moved between accounts without permission"
      :lost => "lost"
      :unexpected => "came from nowhere"
      :duplicated => "an extra copy"
      :shared_id => "several records have one id"
      :unread => "claims what it didn't read or has already accounted for"
      :unwritten => "never wrote what it claims to have made"
    }
  }
}

// Some items that share a line: the position of the first, their sum and their number.
data Line { first: Size, change: Totals, times: Int }

// A stage's lines, and the totals after it.
data Section { lines: List<Line>, after: Totals }

fn sections_of(
  stages: [Stage],
  items: [Item],
  opening: Totals,
  postings: [Posting],
  moves: Moves,
  length: Length,
) -> List<Section> {
  proved require is_staged(items, stages)
  proved require every posting in postings { posting.at < items.size }
  claim result.size == stages.size and are_sections_of(result, stages, items, opening, postings)
  claim every figure: Figure {
    reached(opening, result, figure) == opening.figure(figure) + posted(postings, figure)
  }

  var sections = List<Section>(), running = opening
  for at, stage in stages {
    invariant sections.size == at and are_sections_of(sections, stages, items, opening, postings)
    invariant every figure: Figure {
      running.figure(figure) == reached(opening, sections, figure)
        and running.figure(figure)
          == opening.figure(figure) + posted_by(stages[..at], items, postings, figure)
    }

    lines = lines_of(items, postings, stage.name, moves, length)
    for done, line in lines {
      invariant every figure: Figure {
        running.figure(figure)
          == reached(opening, sections, figure) + line_total(lines[..done], figure)
      }

      running = running.plus(line.change)
    }

    sections.push(Section { lines, after: running })
  }

  sections
}

// What went wrong on arrival comes first, then what's permitted, and then what else went wrong.
fn lines_of(
  items: [Item],
  postings: [Posting],
  stage: Str,
  moves: Moves,
  length: Length,
) -> List<Line> {
  claim are_lines_of(result, items, postings, stage)

  var on_arrival = List<Line>(), explained = List<Line>(), within = List<Line>()
  lines = tally(items, postings, stage, moves, length)
  spec tallied = lines
  for done, line in take lines {
    invariant every figure: Figure {
      line_total(on_arrival + explained + within, figure) == line_total(tallied[..done], figure)
    }

    invariant marked_count(on_arrival + explained + within, items)
      == marked_count(tallied[..done], items)

    item = items[line.first]

    // Discrepancies keep their line even if it comes to zero, or errors that cancel would vanish.
    if not item.is_discrepancy() {
      if length == :full or not line.change.is_zero() { explained.push(line) }
    } else if item.place == :arrival {
      on_arrival.push(line)
    } else {
      within.push(line)
    }
  }

  on_arrival + explained + within
}

// Gathers a stage's items into lines, in the order of their first items.
fn tally(
  items: [Item],
  postings: [Posting],
  stage: Str,
  moves: Moves,
  length: Length,
) -> List<Line> {
  claim are_lines_of(result, items, postings, stage)

  var lines = List<Line>(), positions = Map<(Place, Kind), Size>()
  for done, Posting { at, change } in postings {
    invariant are_lines_of(lines, items, postings[..done], stage)
    invariant every key, position in positions {
      position < lines.size
        and is_marked(items, lines[position].first) == (key.1 is not :permitted(_))
    }

    item = items[at]
    if item.stage != stage { continue }

    position = if length == :full and item.is_discrepancy() {
      lines.size
    } else {
      positions.get_or_insert((item.place, Kind.of(item.cause, moves)), lines.size)
    }

    if position == lines.size {
      lines.push(Line { first: at, change, times: 1 })
    } else {
      edit line = lines[position]
      line.change = line.change.plus(change)
      line.times += 1
    }
  }

  lines
}

fn Line.label(self, items: [Item], moves: Moves) -> Text {
  item = items[@first]
  if item.is_discrepancy() and @times == 1 { return "! {item}" }

  mark = if item.is_discrepancy() { "!" } else { " " }
  kind = Kind.of(item.cause, moves)
  "{mark} {item.stage}{item.place.suffix()}: {kind}, {@times.with_noun("time", "times")}"
}

fn balance_row(totals: Totals, label: Str) -> List<Text> { balance_cells(totals) + [label] }
fn change_row(change: Totals, label: Str) -> List<Text> { change_cells(change) + [label] }

internal fn balance_cells(totals: Totals) -> List<Text> {
  ["{totals.records}"] + totals.amounts.map(amount => "{amount}")
}

internal fn change_cells(change: Totals) -> List<Text> {
  [signed(change.records)] + change.amounts.map(signed)
}

fn signed(number: i128) -> Text {
  if number > 0 { "+{number}" } else { "{number}" }
}

// The claims above are written in terms of these definitions.

// Each item belongs to just one of the stages.
internal spec fn is_staged(items: [Item], stages: [Stage]) -> Bool {
  stages.all_distinct(stage => stage.name) and every item in items {
    any stage in stages { stage.name == item.stage }
  }
}

spec fn is_in(items: [Item], at: Size, stage: Text) -> Bool {
  at < items.size and items[at].stage == stage
}

spec fn is_marked(items: [Item], at: Size) -> Bool {
  at < items.size and items[at].cause is not :permitted(_)
}

spec fn line_total(lines: [Line], figure: Figure) -> Int {
  lines.sum(line => line.change.figure(figure))
}

// How many discrepancies the lines stand for.
spec fn marked_count(lines: [Line], items: [Item]) -> Int {
  lines.sum(line => if is_marked(items, line.first) { line.times } else { 0 })
}

spec fn posted_in(stage: Text, items: [Item], postings: [Posting], figure: Figure) -> Int {
  postings.sum(posting => if is_in(items, posting.at, stage) {
    posting.change.figure(figure)
  } else {
    0
  })
}

spec fn posted_by(stages: [Stage], items: [Item], postings: [Posting], figure: Figure) -> Int {
  postings.sum(posting => if any stage in stages { is_in(items, posting.at, stage.name) } {
    posting.change.figure(figure)
  } else {
    0
  })
}

// The lines come to the stage's change, and those that are marked count all its discrepancies, so
// none can be hidden by cancelling or by adjusting nothing.
spec fn are_lines_of(lines: [Line], items: [Item], postings: [Posting], stage: Text) -> Bool {
  (every figure: Figure {
    line_total(lines, figure) == posted_in(stage, items, postings, figure)
  })
    and marked_count(lines, items)
      == postings.count(posting => is_in(items, posting.at, stage) and is_marked(items, posting.at))
}

// The figure after the last of these sections.
spec fn reached(opening: Totals, sections: [Section], figure: Figure) -> Int {
  if sections.last() is some(section) {
    section.after.figure(figure)
  } else {
    opening.figure(figure)
  }
}

// Each stage's lines lead to its totals. Those only depend on the items, so they're the same in a
// full statement and a short one.
spec fn are_sections_of(
  sections: [Section],
  stages: [Stage],
  items: [Item],
  opening: Totals,
  postings: [Posting],
) -> Bool {
  sections.size <= stages.size and every at, section in sections {
    are_lines_of(section.lines, items, postings, stages[at].name) and every figure: Figure {
      section.after.figure(figure)
          == reached(opening, sections[..at], figure) + line_total(section.lines, figure)
        and section.after.figure(figure)
          == opening.figure(figure) + posted_by(stages[..at + 1], items, postings, figure)
    }
  }
}
