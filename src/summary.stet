// All the accounts side by side, with a row for each.

import json { Json }
import unicode

import ./accounts { account_label }
import ./books { Book, closing_total, opening_total, posted }
import ./items { Item }
import ./statement { balance_cells, change_cells }
import ./totals { Figure, Totals }

// The rows are in order of name.
pub data Summary { measures: List<Text>, rows: List<SummaryRow> }

Summary is Json

// `permitted` and `discrepancies` total the account's items of each kind. Errors can cancel in
// that total, so it's `discrepancy_count` that says whether the account is clean.
pub data SummaryRow {
  account: Text,
  opening: Totals,
  permitted: Totals,
  discrepancies: Totals,
  closing: Totals,
  discrepancy_count: Int,
}

internal fn Summary.of(measures: [Text], books: Map<Text, Book>, items: [Item]) -> Summary {
  claim every account: Text {
    books.has(account) == any row in result.rows { row.account == account }
  }

  claim every row in result.rows { books.get(row.account) is some(book) and row.sums_up(book) }
  claim every figure: Figure {
    result.rows.sum(row => row.opening.figure(figure)) == opening_total(books, figure)
      and result.rows.sum(row => row.closing.figure(figure)) == closing_total(books, figure)
  }

  rows = books.map((account, book) => SummaryRow.of(account, book, items))
  Summary { measures, rows: rows.sorted_by(row => row.account[..]) }
}

fn SummaryRow.of(account: Str, book: Book, items: [Item]) -> SummaryRow {
  claim result.account == account and result.sums_up(book)

  zero = Totals.zero(book.opening.amounts.size)
  var permitted = zero, discrepancies = zero, discrepancy_count = 0
  for posting in book.postings {
    if items[posting.at].is_discrepancy() {
      discrepancies = discrepancies.plus(posting.change)
      discrepancy_count += 1
    } else {
      permitted = permitted.plus(posting.change)
    }
  }

  SummaryRow {
    account,
    opening: book.opening,
    permitted,
    discrepancies,
    closing: book.closing,
    discrepancy_count,
  }
}

// Each of a row's four totals has a column for the count, and one for each measure.
pub fn Summary.to_table(self) -> Text {
  var titles: List<Text> = [""], units: List<Text> = ["account"]
  for title in ["opening", "permitted", "discrepancies", "closing"] {
    titles.push(title)
    titles.grow_by(@measures.size, "")
    units.push("records")
    units.extend(@measures)
  }

  titles.push("number of")
  units.push("discrepancies")
  alignments = [unicode.Align.left] + List.filled(units.size - 1, unicode.Align.right)
  unicode.format_table([titles, units] + @rows.map(row => row.cells()), alignments)
}

fn SummaryRow.cells(self) -> List<Text> {
  var cells: List<Text> = [account_label(@account)]
  cells.append(balance_cells(@opening))
  cells.append(change_cells(@permitted))
  cells.append(change_cells(@discrepancies))
  cells.append(balance_cells(@closing))
  cells.push("{@discrepancy_count}")
  cells
}

// The claims above are written in terms of these definitions.

internal spec fn SummaryRow.sums_up(self, book: Book) -> Bool {
  @opening == book.opening and @closing == book.closing and every figure: Figure {
    @permitted.figure(figure) + @discrepancies.figure(figure) == posted(book.postings, figure)
  }
}

pub spec fn SummaryRow.is_balanced(self) -> Bool {
  every figure: Figure {
    @opening.figure(figure) + @permitted.figure(figure) + @discrepancies.figure(figure)
      == @closing.figure(figure)
  }
}
