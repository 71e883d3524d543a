// Merges the lines of many invoices, where each line has its invoice's id. It fails if that's slow.

import reconcile { Action, Bridge, Cause, Claim, Ledger, Plan, Record, Report, Stage, Totals }
import ./harness { WrongAnswer, check_time }

const permissions: List<Action> = [:merge, :move("A", "B")]
const with_change: List<Action> = [:merge, :move("A", "B"), :change("cents")]

// The lines are of 100, 200, 300 cents and so on, in A. Each total is over by `error`.
fn invoices(count: Size, lines: Size, error: Int, account: Str) -> Report {
  var report = Report { stage: "load", inputs: [], outputs: [] }
  for number in 0..count {
    id = "{number}"
    for line in 1..=lines {
      report.inputs.push(Record { id, amounts: [100 * line], account: "A" })
    }

    report.outputs.push(Record { id, amounts: [50 * lines * (lines + 1) + error], account })
    report.claims.push(Claim.merged(List.filled(lines, id), id))
  }

  report
}

fn timed_bridge(report: Report, may: [Action]) -> (Bridge, Duration) {
  var ledger = Ledger(Plan { measures: ["cents"], stages: [Stage { name: "load", may }] })
  _ = ledger.submit(report)
  start = Clock.monotonic()
  bridge = ledger.bridge()
  (bridge, Clock.monotonic() - start)
}

// Each invoice has to get a shared id, a merge and these other items.
fn check_whole(error: Int, account: Str, may: [Action], others: [Cause]) {
  case = "written as {3600 + error}@{account}, for {others}"
  (bridge, took) = timed_bridge(invoices(25_000, 8, error, account), may)
  Console.print("{case}: {took}")

  causes = [Cause.shared_id, Cause.permitted(:merge)] + others
  is_right = bridge.opening == Totals { records: 200_000, amounts: [90_000_000] }
    and bridge.items.size == 25_000 * causes.size
    and causes.all(cause => bridge.items.count(item => item.cause == cause) == 25_000)
    and bridge.items.all(
      item => item.change.amounts[0] == if is_change(item.cause) { 1 } else { 0 }
    )
  if not is_right { fail WrongAnswer { case } }
  check_time(case, took, limit: 5s)
}

fn is_change(cause: Cause) -> Bool { cause is :permitted(:change(_)) | :forbidden(:change(_)) }

// Each invoice's lines are dealt out to a number of totals, apart from the first few, which are
// rejected. Or else it's all done backward, by splits and creations.
data Layout { lines: Size, totals: Size, rejected: Size }

fn divided(count: Size, layout: Layout, is_split: Bool, error: Int, account: Str) -> Report {
  var lines = List<Record>(), totals = List<Record>(), claims = List<Claim>()
  for number in 0..count {
    id = "{number}"
    amounts = List.filled_by(layout.lines, line => 100 * (line + 1) * (line + 2))
    for amount in amounts { lines.push(Record { id, amounts: [amount], account: "A" }) }
    for _ in 0..layout.rejected {
      claims.push(if is_split { :created(id, "x") } else { :rejected(id, "x") })
    }

    for part in 0..layout.totals {
      var total = Record { id: "{id}/{part}", amounts: [error], account }, ids = List<Text>()
      for line in layout.rejected + part..layout.lines by layout.totals {
        total.amounts[0] += amounts[line]
        ids.push(id)
      }

      claims.push(if is_split { :split(total.id, ids) } else { :merged(ids, total.id) })
      totals.push(total)
    }
  }

  (inputs, outputs) = if is_split { (totals, lines) } else { (lines, totals) }
  Report { stage: "load", inputs, outputs, claims }
}

// However a claim's lines are ordered, it's the same choice. So none of these has more than 70
// choices an invoice, and none may take much longer a row than the cases above are allowed.
fn check_layout(layout: Layout) {
  count = 40_000 / layout.lines
  var slowest = 0s
  for is_split in [false, true] {
    for (error, account) in [(0, "B"), (1, "A"), (1, "B")] {
      report = divided(count, layout, is_split, error, account)
      for may in [permissions[..], with_change[..]] {
        case = "{layout}, split {is_split}, over by {error} in {account}, may {may}"
        (bridge, took) = timed_bridge(report, may)
        if bridge.items.count(item => is_change(item.cause)) != error * count * layout.totals {
          fail WrongAnswer { case }
        }

        check_time(case, took, limit: 2s)
        slowest = max(slowest, took)
      }
    }
  }

  Console.print("{layout}: {slowest} at most")
}

fn main() {
  (move, change) = (Action.move("A", "B"), Action.change("cents"))
  check_whole(0, "B", permissions, [:permitted(move)])
  check_whole(1, "A", permissions, [:forbidden(change)])
  check_whole(1, "B", permissions, [:permitted(move), :forbidden(change)])
  check_whole(1, "A", with_change, [:permitted(change)])

  for (lines, totals, rejected) in [(8, 1, 0), (40, 1, 0), (8, 1, 1), (40, 1, 1), (8, 2, 0)] {
    check_layout(Layout { lines, totals, rejected })
  }
}
