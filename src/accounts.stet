// Which accounts a claim's records are in, and each account's share of an item.

import ./totals { Figure, Record, Totals, rise }

// How much an item changes one account.
pub data Share { account: Text, change: Totals }

internal fn account_label(account: Str) -> Str {
  if account == "" { "(no account)" } else { account }
}

// The accounts that some records are in.
internal type Spread = nowhere | one(account: Str) | several

internal fn Spread.of(records: [Record]) -> Spread {
  first = records.first() else return :nowhere
  if records.all(record => record.account == first.account) {
    :one(first.account)
  } else {
    :several
  }
}

internal fn Spread.plus(self, other: Spread) -> Spread {
  if self is :nowhere { return other }
  if other is :nowhere or other == self { self } else { :several }
}

// Returns none if there are no records, or if they're in several accounts.
internal fn Spread.only_account(self) -> Str? {
  if self is :one(account) { account } else { none }
}

// A claim's home is the account that its items belong to: the one that has all its inputs, or else
// the one that has all its outputs. Returns none if neither side shows what went where, and the
// claim is then checked account by account. The search calls this for each try, so it only asks for
// what it needs.
internal fn choose_home(
  inputs: Spread,
  find_outputs: fn() -> Spread,
  lacks_output: Bool,
  has_input_in: fn(Str) -> Bool,
) -> Str? {
  if inputs is :one(account) { return account }

  outputs = find_outputs()
  if inputs is :nowhere and outputs is :nowhere { return "" }

  // The inputs in other accounts may have gone no further than an output that was never written.
  account = try outputs.only_account()
  if lacks_output and has_input_in(account) { none } else { account }
}

internal fn home_of(sources: [Record], results: [Record], lacks_output: Bool) -> Str? {
  claim if home(sources, results, lacks_output) is some(account) {
    result is some(found) and found == account
  } else {
    result is none
  }

  choose_home(
    Spread.of(sources),
    () => Spread.of(results),
    lacks_output,
    account => sources.any(record => record.account == account),
  )
}

// Those of a claim's records that are in one account.
internal data Part { account: Text, sources: List<Record> = [], results: List<Record> = [] }

// Returns a part for each account that any of the records is in, in order of name.
internal fn divide(sources: [Record], results: [Record]) -> List<Part> {
  claim is_division(result, sources, results) and are_totals_divided(result, sources, results)

  var parts = Map<Text, Part>()
  for at, record in sources {
    invariant is_filed(parts, sources[..at], [])
    invariant are_totals_divided(parts.values(), sources[..at], [])

    parts.get_or_insert(record.account, Part { account: record.account }).sources.push(record)
  }

  for at, record in results {
    invariant is_filed(parts, sources, results[..at])
    invariant are_totals_divided(parts.values(), sources, results[..at])

    parts.get_or_insert(record.account, Part { account: record.account }).results.push(record)
  }

  parts.values().sorted_by(part => part.account[..])
}

// Whether a claim writes to an account that none of its inputs has.
internal fn has_new_account(parts: [Part]) -> Bool { parts.any(part => part.sources.is_empty()) }

// The accounts of the records that have this id, in order. The records have to be sorted.
internal fn accounts_with(records: [Record], id: Str) -> List<Text> {
  start = records.partition_point(record => record.id < id)
  end = records.partition_point(record => record.id <= id)
  var accounts = Set<Text>()
  for record in records[start..end] { accounts.add(record.account) }
  accounts.keys().sorted()
}

// The claims above are written in terms of these definitions.

pub spec fn held_in(records: [Record], account: Text) -> [Record] {
  records.filter(record => record.account == account)
}

pub spec fn total_in(records: [Record], account: Text, figure: Figure) -> Int {
  claim figure != :count or result >= 0

  records.sum(record => if record.account == account { record.figure(figure) } else { 0 })
}

// How much a figure of one account rose from one list of records to another.
internal spec fn rise_in(before: [Record], after: [Record], account: Text, figure: Figure) -> Int {
  total_in(after, account, figure) - total_in(before, account, figure)
}

spec fn are_in_one_account(records: [Record]) -> Bool {
  records.size > 0 and every record in records { record.account == records[0].account }
}

// A claim's home, as README.md defines it. If this is none, it's checked account by account.
internal spec fn home(sources: [Record], results: [Record], lacks_output: Bool) -> Text? {
  if are_in_one_account(sources) {
    sources[0].account
  } else if are_in_one_account(results) {
    if lacks_output and not held_in(sources, results[0].account).is_empty() {
      none
    } else {
      results[0].account
    }
  } else if sources.is_empty() and results.is_empty() {
    ""
  } else {
    none
  }
}

// The home of a claim whose outputs were all written. That's all that the rules on amounts need,
// since a claim that lacks an output is never honest, and is never shown a change of an amount.
internal spec fn home_if_complete(sources: [Record], results: [Record]) -> Text? {
  home(sources, results, lacks_output: false)
}

// It's checked account by account, and one of its outputs is in an account that no input has.
internal spec fn strays(sources: [Record], results: [Record]) -> Bool {
  // A missing output makes no difference. It only costs a claim its home if the outputs that were
  // found are all in an input's account, and then none of them is in a new one.
  claim result
    == (home(sources, results, lacks_output: true) is none
      and any record in results { held_in(sources, record.account).is_empty() })

  home_if_complete(sources, results) is none
    and any record in results { held_in(sources, record.account).is_empty() }
}

spec fn Part.is_of(self, sources: [Record], results: [Record]) -> Bool {
  @sources == held_in(sources, @account)
    and @results == held_in(results, @account)
    and @sources.size + @results.size > 0
}

internal spec fn Part.rise(self, figure: Figure) -> Int { rise(@sources, @results, figure) }

internal spec fn Part.rise_in(self, account: Text, figure: Figure) -> Int {
  if @account == account { @rise(figure) } else { 0 }
}

spec fn is_filed(parts: Map<Text, Part>, sources: [Record], results: [Record]) -> Bool {
  (every account: Text {
    if parts.get(account) is some(part) {
      part.account == account and part.is_of(sources, results)
    } else {
      held_in(sources, account).is_empty() and held_in(results, account).is_empty()
    }
  })
    and every figure: Figure {
      parts.values().sum(part => part.rise(figure)) == rise(sources, results, figure)
    }
}

// Each record is in just one of the parts, which has the other records of its account too.
internal spec fn is_division(parts: [Part], sources: [Record], results: [Record]) -> Bool {
  (every part in parts { part.is_of(sources, results) })
    and parts.all_distinct(part => part.account)
    and (every account: Text {
      (held_in(sources, account).is_empty() and held_in(results, account).is_empty())
        or any part in parts { part.account == account }
    })
    and every figure: Figure {
      parts.sum(part => part.rise(figure)) == rise(sources, results, figure)
    }
}

internal spec fn are_totals_divided(parts: [Part], sources: [Record], results: [Record]) -> Bool {
  every account: Text {
    every figure: Figure {
      parts.sum(part => part.rise_in(account, figure)) == rise_in(sources, results, account, figure)
    }
  }
}
