// Helpers for writing small cases.

import ./totals { Record }

// Reads records with one amount each, and maybe an account, as in "a=10 b=-3@B".
pub fn rows(text: Str) -> List<Record> {
  text.words().map(word => {
    (id, rest) = word.cut('=')
    (amount, account) = (rest else "").cut('@')
    Record {
      id,
      amounts: [amount.to_int() else panic("{word} has no amount")],
      account: account else "",
    }
  })
}
