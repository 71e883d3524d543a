// Compares the choice among records that share an id with a model that tries every one.

import reconcile { Action, Bridge, Claim, Record, Report }
import ../conversions { bridge_of }

// With so few of each, copies are common, and so are wrong choices that happen to balance.
type Id = a | b
type Amount = Int where 0 <= it <= 4
type Account = north | south | west

data Row { id: Id, cents: Amount, kg: Bool }

fn Row.record(self, account: Account) -> Record {
  Record { id: @id.name, amounts: [@cents, Int(@kg)], account: account.name }
}

// An output that only has an id gets whatever amounts are left.
type Step =
  | keep(Row)
  | reject(Row)
  | create(Row)
  | rename(Row, Id)
  | split(Row, Row, Id)
  | merge(Row, Row, Id)
  | regroup(Row, Row, Row, Id)
  | regroup_across(Row, Row, Account, Id, Id)  // The second record stays in an account of its own.

fn rest(id: Id, inputs: [Record], parts: [Record]) -> Record {
  amounts = [0, 1].map(at => total(inputs, at) - total(parts, at))
  Record { id: id.name, amounts, account: inputs[0].account }
}

fn total(records: [Record], measure: Int) -> Int { records.sum(record => record.amounts[measure]) }

// Returns what an honest stage reads and writes for the step.
fn Step.records(self, account: Account) -> (List<Record>, List<Record>) {
  (read, parts, last): (List<Row>, List<Row>, Id?) = match self {
    :keep(row) => ([row], [], row.id)
    :reject(row) => ([row], [], none)
    :create(row) => ([], [row], none)
    :rename(row, id) => ([row], [], id)
    :split(row, part, id) => ([row], [part], id)
    :merge(first, second, id) => ([first, second], [], id)
    :regroup(first, second, part, id) => ([first, second], [part], id)
    :regroup_across(first, second, other, id, other_id) => return (
      [first.record(account), second.record(other)],
      [Row { ..first, id }.record(account), Row { ..second, id: other_id }.record(other)],
    )
  }

  inputs = read.map(row => row.record(account))
  var outputs = parts.map(row => row.record(account))
  if last is some(id) { outputs.push(rest(id, inputs, outputs)) }
  (inputs, outputs)
}

fn Step.stated(self, from: [Text], into: [Text]) -> Claim? {
  match self {
    :keep(_) => none
    :reject(_) => Claim.rejected(from[0], "x")
    :create(_) => Claim.created(into[0], "x")
    :rename(_, _) => Claim.renamed(from[0], into[0])
    :split(_, _, _) => Claim.split(from[0], into)
    :merge(_, _, _) => Claim.merged(from, into[0])
    :regroup(_, _, _, _) | :regroup_across(_, _, _, _, _) => Claim.regrouped(from, into)
  }
}

// What else happens to a step's last output.
data Twist { cents: Amount = 0, kg: Bool = false, moved_to: Account? = none, is_lost: Bool = false }

// The ids that were read and written for a rename, split, merge or regrouping, or for a record that
// keeps its id.
data Group { from: List<Text>, into: List<Text>, lacks_output: Bool }

data Work {
  report: Report = Report { stage: "s", inputs: [], outputs: [] },
  groups: List<Group> = [],
}

fn Work.add(edit self, step: Step, account: Account, twist: Twist, changeable: [Int]) {
  (inputs, honest) = step.records(account)
  var outputs = honest
  if edit outputs.last() is some(last) {
    for at in changeable {
      last.amounts[at] += if at == 0 { twist.cents } else { Int(twist.kg) }
    }

    if twist.moved_to is some(other) { last.account = other.name }
  }

  lacks_output = twist.is_lost and outputs.pop() is not none
  (from, into) = (inputs.map(record => record.id), outputs.map(record => record.id))
  missing: List<Text> = if lacks_output { ["missing"] } else { [] }
  @report.inputs.extend(inputs)
  @report.outputs.extend(outputs)
  if step.stated(from, into + missing) is some(stated) { @report.claims.push(stated) }
  if step is not :reject(_) | :create(_) { @groups.push(Group { from, into, lacks_output }) }
}

const measures: List<Text> = ["cents", "kg"]

// The stage may make any claim, and change the measures at these positions.
fn permissions(changeable: [Int]) -> List<Action> {
  claims: List<Action> = [:rename, :split, :merge, :regroup, :reject("x"), :create("x")]
  claims + changeable.map(at => Action.change(measures[at]))
}

// A claim that's forbidden for writing to a new account has moved something too, and it's worse
// not to know what.
type Moves = no_move | listed | forbidden_claim

data Outcome { changes: Int, moves: Moves }

fn Outcome.plus(self, other: Outcome) -> Outcome {
  Outcome {
    changes: @changes + other.changes,
    moves: if Int(@moves) < Int(other.moves) { other.moves } else { @moves },
  }
}

const nothing_shown = Outcome { changes: 0, moves: :no_move }

// Returns none if a change isn't permitted.
fn shown(bridge: Bridge) -> Outcome? {
  var outcome = nothing_shown
  for item in bridge.items {
    outcome = outcome.plus(match item.cause {
      :forbidden(:change(_)) => return none
      :permitted(:change(_)) => Outcome { changes: 1, moves: :no_move }
      :permitted(:move(_, _)) | :forbidden(:move(_, _)) => Outcome { changes: 0, moves: :listed }
      :forbidden(_) => Outcome { changes: 0, moves: :forbidden_claim }
      else => nothing_shown
    })
  }

  outcome
}

test "a stage that changed and moved nothing is shown neither, whatever it may do" (
  steps: [(Step, Account); 5],
  moves: List<(Account, Account)>,
) {
  var work = Work {}
  for (step, account) in steps { work.add(step, account, Twist {}, []) }

  may_move = moves.map(((from, to)) => Action.move(from.name, to.name))
  choices: List<List<Int>> = [[], [0], [1], [0, 1]]
  for changeable in choices {
    expect shown(bridge_of([work.report], permissions(changeable) + may_move, measures))
      == nothing_shown
  }
}

fn accounts_of(records: [Record]) -> Set<Text> { Set.of(records.map(record => record.account)) }

// What README.md's rules for moves list for a group. Returns none if it doesn't conserve what it
// must.
fn judged(inputs: [Record], outputs: [Record], lacks_output: Bool, changeable: [Int]) -> Outcome? {
  (read_in, written_in) = (accounts_of(inputs), accounts_of(outputs))
  all = read_in.union(written_in)
  if read_in.size == 1 or (written_in.size == 1 and not (lacks_output and all == read_in)) {
    changes = if lacks_output { 0 } else { try changes_in(inputs, outputs, changeable) }
    return Outcome { changes, moves: if all.size == 1 { :no_move } else { :listed } }
  }

  moves = if all == read_in { Moves.no_move } else { Moves.forbidden_claim }
  if lacks_output { return Outcome { changes: 0, moves } }

  var changes = 0
  for account in all {
    own = inputs.filter(record => record.account == account)
    changes += try changes_in(own, outputs.filter(record => record.account == account), changeable)
  }

  Outcome { changes, moves }
}

fn changes_in(inputs: [Record], outputs: [Record], changeable: [Int]) -> Int? {
  changed = [0, 1].filter(at => total(inputs, at) != total(outputs, at))
  if changed.all(at => changeable.has(at)) { changed.size } else { none }
}

// Returns each way to take records with these ids, and the records that it leaves.
fn ways(ids: [Text], records: [Record]) -> Set<(List<Record>, List<Record>)> {
  var found = Set<(List<Record>, List<Record>)>()
  if ids.is_empty() { found.add(([], copy records)) }
  for at, record in records {
    if ids.first() != record.id { continue }
    for (taken, left) in ways(ids[1..], records[..at] + records[at + 1..]) {
      found.add(((taken + [record]).sorted(), left))
    }
  }

  found
}

// The records that are left at the end were rejected or created.
fn best(groups: [Group], inputs: [Record], outputs: [Record], changeable: [Int]) -> Outcome? {
  group = groups.first() else return nothing_shown
  var outcomes = List<Outcome>()
  for (sources, inputs_left) in ways(group.from, inputs) {
    for (results, outputs_left) in ways(group.into, outputs) {
      own = judged(sources, results, group.lacks_output, changeable) else continue
      others = best(groups[1..], inputs_left, outputs_left, changeable) else continue
      outcomes.push(own.plus(others))
    }
  }

  outcomes.min_by(outcome => (outcome.changes, Int(outcome.moves)))
}

test "no choice has fewer changes, and none with as few is spared a move" (
  steps: [(Step, Account, Twist?); 3],
  may_change: [Bool; 2],
) {
  changeable = [0, 1].filter(at => may_change[at])
  var work = Work {}
  for (step, account, twist) in steps { work.add(step, account, twist else Twist {}, changeable) }

  work.check(changeable)
}

fn Work.check(self, changeable: [Int]) {
  expect shown(bridge_of([@report], permissions(changeable), measures))
    == best(@groups, @report.inputs, @report.outputs, changeable)
}

test "copies that no claim names are paired with the fewest changes, and then no move" (
  copies: [(Row, Account, Twist); 4],
) {
  var work = Work {}
  for (row, account, twist) in copies {
    work.add(:keep(Row { ..row, id: :a }), account, twist, [0, 1])
  }

  work.check([0, 1])
}

test "two copies that each changed one measure aren't paired so that each changed two" {
  report = Report {
    stage: "s",
    inputs: [Record { id: "k", amounts: [1, 1] }, Record { id: "k", amounts: [2, 2] }],
    outputs: [Record { id: "k", amounts: [0, 2] }, Record { id: "k", amounts: [3, 1] }],
  }

  changes = bridge_of([report], permissions([0, 1]), measures).items
    .filter(item => item.cause != :shared_id)
  expect changes.map(item => item.change.amounts).sorted() == [[-2, 0], [2, 0]]
}
