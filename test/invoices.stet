// Merges the lines of many invoices, where each line has its invoice's id. It fails if that's slow.

import reconcile { Action, Bridge, Cause, Claim, Ledger, Plan, Record, Report, Stage, Totals }

data WrongAnswer { case: Text }
data TooSlow { case: Text, took: Duration }

const permissions: List<Action> = [:merge, :move("A", "B")]

// The lines are of 100, 200, 300 cents and so on, in A. Each total is over by `error`.
fn invoices(count: Size, lines: Size, error: Int, account: Str) -> Report {
  var report = Report { stage: "load", inputs: [], outputs: [] }
  for number in 0..count {
    id = "{number}"
    for line in 1..=lines {
      report.inputs.push(Record { id, amounts: [100 * line], account: "A" })
    }

    report.outputs.push(Record { id, amounts: [50 * lines * (lines + 1) + error], account })
    report.claims.push(Claim.merged(List.filled(lines, id), id))
  }

  report
}

fn timed_bridge(report: Report, may: [Action]) -> (Bridge, Duration) {
  var ledger = Ledger(Plan { measures: ["cents"], stages: [Stage { name: "load", may }] })
  _ = ledger.submit(report)
  start = Clock.monotonic()
  bridge = ledger.bridge()
  (bridge, Clock.monotonic() - start)
}

// Each invoice has to get a shared id, a merge and these other items.
fn check_whole(error: Int, account: Str, may: [Action], others: [Cause]) {
  case = "written as {3600 + error}@{account}, for {others}"
  (bridge, took) = timed_bridge(invoices(25_000, 8, error, account), may)
  Console.print("{case}: {took}")

  causes = [Cause.shared_id, Cause.permitted(:merge)] + others
  is_right = bridge.opening == Totals { records: 200_000, amounts: [90_000_000] }
    and bridge.items.size == 25_000 * causes.size
    and causes.all(cause => bridge.items.count(item => item.cause == cause) == 25_000)
    and bridge.items.all(
      item => item.change.amounts[0] == if is_change(item.cause) { 1 } else { 0 }
    )
  if not is_right { fail WrongAnswer { case } }
  if took > 5s { fail TooSlow { case, took } }
}

fn is_change(cause: Cause) -> Bool { cause is :permitted(:change(_)) | :forbidden(:change(_)) }

fn main() {
  (move, change) = (Action.move("A", "B"), Action.change("cents"))
  check_whole(0, "B", permissions, [:permitted(move)])
  check_whole(1, "A", permissions, [:forbidden(change)])
  check_whole(1, "B", permissions, [:permitted(move), :forbidden(change)])
  check_whole(1, "A", permissions + [change], [:permitted(change)])
}
