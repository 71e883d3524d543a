// Takes large conversions through a map of many accounts, and reads the summary and every account's
// statements. It takes the number of rows as an optional argument, with an account for each forty.

import reconcile { Action, Bridge, Claim, Ledger, Plan, Record, Report, Stage }
import ./harness { check, ids, row_count }

const rows_per_account = 40

// The rows are dealt out to the accounts of a chart in turn.
fn rows(prefix: Str, count: Size, chart: Str) -> List<Record> {
  accounts = count / rows_per_account
  List.filled_by(count, at => Record {
    id: "{prefix}{at}",
    amounts: [at],
    account: "{chart}{at % accounts}",
  })
}

// Each old account may be moved to the new one with its number.
fn bridge_of(inputs: [Record], outputs: [Record], claims: [Claim] = []) -> Bridge {
  var may: List<Action> = [:rename, :split, :regroup]
  for at in 0..inputs.size / rows_per_account { may.push(:move("old{at}", "new{at}")) }

  var ledger = Ledger(Plan {
    measures: ["cents"],
    stages: [Stage { name: "load", may }, Stage { name: "check" }],
  })

  _ = ledger.submit(Report { stage: "load", inputs, outputs, claims })
  _ = ledger.submit(Report.extract("check", outputs))
  ledger.bridge()
}

// Returns the number of accounts, and the number of discrepancies in all their statements.
fn sign_off(bridge: Bridge) -> (Int, Int) {
  summary = bridge.summary()
  listed = summary.rows.sum(row => {
    account = bridge.account(row.account) else panic("the summary has it")
    statement = account.statement()
    if account.short_statement().lines().last() != statement.lines().last() {
      panic("the two statements of {row.account} have different feet")
    }

    statement.count("! ")
  })

  (summary.to_table().lines().size - 2, listed)
}

fn mapped(count: Size) -> Bool {
  sign_off(bridge_of(rows("a", count, "old"), rows("a", count, "new")))
    == (2 * (count / rows_per_account), 0)
}

fn renamed_and_misplaced(count: Size) -> Bool {
  claims = List.filled_by(count, at => Claim.renamed("a{at}", "b{at}"))
  bridge = bridge_of(rows("a", count, "old"), rows("b", count, "wrong"), claims)
  sign_off(bridge).1 == 2 * count
    and bridge.discrepancies().all(item => bridge.origins(item) == item.sources)
}

// If the new rows are each a cent over, then every account has a change of its own.
fn one_regrouping(count: Size, error: Int) -> Bool {
  inputs = rows("a", count, "old")
  outputs =
    rows("b", count, "old").map(record => Record { ..record, amounts: [record.amounts[0] + error] })
  accounts = count / rows_per_account
  sign_off(bridge_of(inputs, outputs, [:regrouped(ids(inputs), ids(outputs))]))
    == (accounts, accounts * error)
}

fn one_regrouping_out_of_one_account(count: Size) -> Bool {
  inputs = rows("a", count, "old").map(record => Record { ..record, account: "suspense" })
  outputs = rows("b", count, "new")
  bridge = bridge_of(inputs, outputs, [:regrouped(ids(inputs), ids(outputs))])
  sign_off(bridge).1 == 2 * count and bridge.trail("a0")?.items.size == count + 1
}

// Each id has `copies` rows, in different accounts, which are all renamed. Every account lists its
// shared ids, and nothing else.
fn shared_ids_mapped(count: Size, copies: Size) -> Bool {
  var inputs = rows("a", count, "old"), outputs = rows("b", count, "new"), claims = List<Claim>()
  for at in 0..count {
    inputs[at].id = "a{at / copies}"
    outputs[at].id = "b{at / copies}"
    claims.push(:renamed(inputs[at].id, outputs[at].id))
  }

  bridge = bridge_of(inputs, outputs, claims)
  sign_off(bridge).1 > 0 and bridge.discrepancies().all(item => item.cause == :shared_id)
}

fn main() {
  count = row_count(usual: 200_000)
  check("mapped", () => mapped(count))
  check("renamed and misplaced", () => renamed_and_misplaced(count))
  check("one regrouping", () => one_regrouping(count, 0))
  check("one regrouping that's out in every account", () => one_regrouping(count, 1))
  check("one regrouping out of one account", () => one_regrouping_out_of_one_account(count))
  check("ids shared by three", () => shared_ids_mapped(count, 3))
  check("ids shared by fifty", () => shared_ids_mapped(count, 50))
  check("one id for every row", () => shared_ids_mapped(count, count))
}
