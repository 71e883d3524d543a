// Helpers for writing small cases.

import ./totals { Record }

// Reads records with one amount each, as in "a=10 b=-3".
pub fn rows(text: Str) -> List<Record> {
  text.words().map(word => {
    (id, amount) = word.cut('=')
    Record { id, amounts: [(amount else "").to_int() else panic("{word} has no amount")] }
  })
}
