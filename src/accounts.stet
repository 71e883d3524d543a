// Which accounts a claim's records are in, and each account's share of an item.

import ./totals { Record, Totals }

// How much an item changes one account.
pub data Share { account: Text, change: Totals }

internal fn account_label(account: Str) -> Str {
  if account == "" { "(no account)" } else { account }
}

// The account that a claim's items belong to: the one that has all its inputs, or else the one that
// has all its outputs. Returns none if neither side shows what went where.
internal fn home_of(sources: [Record], results: [Record]) -> Str? {
  if sources.is_empty() and results.is_empty() { return "" }
  only_account(sources) else only_account(results)
}

// Returns none if there are no records, or if they're in several accounts.
internal fn only_account(records: [Record]) -> Str? {
  first = try records.first()
  if records.all(record => record.account == first.account) { first.account } else { none }
}

internal fn has_several_accounts(some_records: [Record], others: [Record]) -> Bool {
  first = some_records.first() else others.first() else return false
  some_records.any(record => record.account != first.account)
    or others.any(record => record.account != first.account)
}

// Those of a claim's records that are in one account.
internal data Part { account: Text, sources: List<Record> = [], results: List<Record> = [] }

// Returns a part for each account that any of the records is in, in order of name.
internal fn divide(sources: [Record], results: [Record]) -> List<Part> {
  var parts = Map<Text, Part>()
  for record in sources {
    parts.get_or_insert(record.account, Part { account: record.account }).sources.push(record)
  }

  for record in results {
    parts.get_or_insert(record.account, Part { account: record.account }).results.push(record)
  }

  parts.values().sorted_by(part => part.account[..])
}

// Whether a claim writes to an account that none of its inputs has.
internal fn has_new_account(parts: [Part]) -> Bool { parts.any(part => part.sources.is_empty()) }

// The accounts of the records that have this id, in order. The records have to be sorted.
internal fn accounts_with(records: [Record], id: Str) -> List<Text> {
  start = records.partition_point(record => record.id < id)
  end = records.partition_point(record => record.id <= id)
  var accounts = Set<Text>()
  for record in records[start..end] { accounts.add(record.account) }
  accounts.keys().sorted()
}
