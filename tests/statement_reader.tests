// Reads a statement with one measure back from its text.

import reconcile { Totals }

pub data Printed { records: i128, cents: i128, label: Text }

// The rows between a statement's heading and its foot.
pub fn rows_of(statement: Str) -> List<Printed> {
  lines = statement.lines()
  lines[1..lines.size - 1].map(line => {
    cells = line.words().list()
    Printed {
      records: figure_in(cells[0]),
      cents: figure_in(cells[1]),
      label: cells[2..].join(" "),
    }
  })
}

fn figure_in(cell: Str) -> i128 {
  var size = i128(0)
  for digit in cell.trim_chars(ascii_set("+-")).bytes { size = size * 10 + (digit - '0') }
  if cell.starts_with("-") { -size } else { size }
}

// Each stage's lines have to add up to its totals, and the last to these.
pub fn check_sums(statement: Str, closing: Totals) {
  var records = i128(0), amount = i128(0)
  for row in rows_of(statement) {
    if row.label.starts_with("After") or row.label == "Closing" {
      expect (row.records, row.cents) == (records, amount)
    } else {
      records += row.records
      amount += row.cents
    }
  }

  expect records == closing.records and [amount] == closing.amounts
}
