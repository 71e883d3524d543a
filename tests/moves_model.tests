// Compares each account's items with a plain model of README.md's rules for what has moved.

import reconcile { Action, Bridge, Cause, Claim, Record, Report }
import ./conversions { bridge_of }

type Account = unnamed | a | b
type Amount = Int where 0 <= it <= 2

fn Account.text(self) -> Text {
  if self == :unnamed { "" } else { @name }
}

// A slot that's none is named by its claim, but has no record.
data Row { account: Account, cents: Amount }

type Step =
  | keep(Row, Row)
  | rename(Row?, Row?)
  | split(Row?, [Row?; 3])
  | merge([Row?; 3], Row?)
  | regroup([Row?; 3], [Row?; 3])

// The records that were found for a claim, and the ids that weren't. One with no action kept its
// id.
data Group {
  action: Action?,
  inputs: List<Record>,
  outputs: List<Record>,
  unread: List<Text>,
  unwritten: List<Text>,
}

// Returns the ids of the slots, the records in them, and the ids of the empty ones.
fn fill(prefix: Str, slots: [Row?]) -> (List<Text>, List<Record>, List<Text>) {
  var ids = List<Text>(), records = List<Record>(), missing = List<Text>()
  for at, slot in slots {
    id = "{prefix}{at}"
    ids.push(id)
    if slot is some(row) {
      records.push(Record { id, amounts: [row.cents], account: row.account.text() })
    } else {
      missing.push(id)
    }
  }

  (ids, records, missing)
}

// Adds the step to the report. No id is used by two steps.
fn take_step(edit report: Report, number: Int, step: Step) -> Group {
  (action, before, after): (Action?, List<Row?>, List<Row?>) = match step {
    :keep(input, output) => (none, [input], [output])
    :rename(input, output) => (Action.rename, [input], [output])
    :split(input, outputs) => (Action.split, [input], outputs.map(slot => slot))
    :merge(inputs, output) => (Action.merge, inputs.map(slot => slot), [output])
    :regroup(inputs, outputs) =>
      (Action.regroup, inputs.map(slot => slot), outputs.map(slot => slot))
  }

  (from, inputs, unread) = fill("{number}/in", before)
  (into, outputs, unwritten) =
    fill(if action is none { "{number}/in" } else { "{number}/out" }, after)
  report.inputs.extend(inputs)
  report.outputs.extend(outputs)
  match step {
    :keep(_, _) => {}
    :rename(_, _) => report.claims.push(Claim.renamed(from[0], into[0]))
    :split(_, _) => report.claims.push(Claim.split(from[0], into))
    :merge(_, _) => report.claims.push(Claim.merged(from, into[0]))
    :regroup(_, _) => report.claims.push(Claim.regrouped(from, into))
  }

  Group { action, inputs, outputs, unread, unwritten }
}

// What each account ought to list.
type Model { may: List<Action>, lines: List<Text> = [] }

fn line(account: Str, cause: Cause, records: Int, cents: i128) -> Text {
  "{account}: {cause} {records} {cents}"
}

fn Model.list(edit self, account: Str, cause: Cause, records: Int, cents: Int) {
  @lines.push(line(account, cause, records, cents))
}

fn Model.ruling(self, action: Action) -> Cause {
  if @may.has(action) { :permitted(action) } else { :forbidden(action) }
}

fn Model.move(edit self, record: Record, from: Str, to: Str) {
  if from == to { return }
  @list(from, @ruling(:move(from, to)), -1, -record.amounts[0])
  @list(to, @ruling(:move(from, to)), 1, record.amounts[0])
}

// Lists a claim's items in one account, where it has just these records.
fn Model.check(edit self, account: Str, group: Group, unwritten: Int, is_forbidden: Bool = false) {
  rise =
    group.outputs.sum(record => record.amounts[0]) - group.inputs.sum(record => record.amounts[0])
  if not group.unread.is_empty() { @list(account, :unread(group.unread), 0, 0) }
  if group.action is some(action) {
    cause = if is_forbidden { Cause.forbidden(action) } else { @ruling(action) }
    @list(account, cause, group.outputs.size + unwritten - group.inputs.size, 0)
  }

  if not group.unwritten.is_empty() {
    @list(account, :unwritten(group.unwritten), -unwritten, rise)
  } else if rise != 0 {
    @list(account, @ruling(:change("cents")), 0, rise)
  }
}

fn accounts_of(records: [Record]) -> List<Text> {
  Set.of(records.map(record => record.account)).keys().sorted()
}

fn Model.judge(edit self, group: Group) {
  (read_in, written_in) = (accounts_of(group.inputs), accounts_of(group.outputs))
  if group.inputs.is_empty() {
    @list("", :unread(group.unread), 0, 0)
    for record in group.outputs { @list(record.account, :unexpected, 1, record.amounts[0]) }
  } else if read_in is [home] {
    @check(home, group, group.unwritten.size)
    for record in group.outputs { @move(record, home, record.account) }
  } else if written_in is [home] and (group.unwritten.is_empty() or not read_in.has(home)) {
    for record in group.inputs { @move(record, record.account, home) }
    @check(home, group, group.unwritten.size)
  } else {
    for account in accounts_of(group.inputs + group.outputs) {
      own = Group {
        ..group,
        inputs: group.inputs.filter(record => record.account == account),
        outputs: group.outputs.filter(record => record.account == account),
      }

      unwritten = if account == read_in[0] { group.unwritten.size } else { 0 }
      @check(account, own, unwritten, written_in.any(name => not read_in.has(name)))
    }
  }
}

fn listed_by_account(bridge: Bridge) -> List<Text> {
  Account.all.flat_map(account => {
    items = bridge.account(account.text())?.items() else List()
    items.map(item => line(account.text(), item.cause, item.change.records, item.change.amounts[0]))
  })
}

test "each account lists what the rules for what has moved say" (
  steps: [Step; 3],
  moves: List<(Account, Account)>,
  may_change: Bool,
) {
  var may: List<Action> = [:split, :merge, :regroup]
  may.append(moves.map(((from, to)) => Action.move(from.text(), to.text())))
  if may_change { may.push(:change("cents")) }

  var report = Report { stage: "load", inputs: [], outputs: [] }, model = Model { may }
  for number, step in steps { model.judge(take_step(edit report, number, step)) }
  expect listed_by_account(bridge_of([report], may)).sorted() == model.lines.sorted()
}

test "an item is in the trails of just its origins, whatever moves" (steps: [Step; 3]) {
  var report = Report { stage: "load", inputs: [], outputs: [] }
  for number, step in steps { _ = take_step(edit report, number, step) }

  bridge = bridge_of([report, Report { stage: "lose", inputs: report.outputs, outputs: [] }])
  for record in report.inputs {
    expect bridge.trail(record.id)?.items
      == bridge.items.filter(item => bridge.origins(item).has(record.id))
  }
}
