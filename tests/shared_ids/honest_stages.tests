// Draws stages that do every kind of thing to records that share ids, and do it correctly.

import reconcile { Action, Claim, Record, Report }
import ../conversions { blame, cents_and_kg, claims_only }

// With so few ids and amounts, copies are common, and so are wrong choices that happen to balance.
type Id = a | b
type Amount = Int where 0 <= it <= 3

data Row { id: Id, cents: Amount, kg: Amount }

// An output either keeps the id of an input, or gets one that's made from the ids of all of them.
type Naming = kept | derived

type Step =
  | pass(Row)
  | reject(Row)
  | rename(Row, Naming)
  | split(Row, part: Amount, Naming)
  | merge(Row, Row, Naming)
  | regroup(Row, Row, part: Amount, Naming)

fn Row.record(self) -> Record { Record { id: @id.name, amounts: [@cents, @kg] } }

// Adds the rows and what was made of them, and returns the ids on each side. Each of the `parts`
// becomes an output, and what's left becomes one more.
fn convert(
  edit report: Report,
  rows: [Row],
  parts: [Int],
  naming: Naming,
) -> (List<Text>, List<Text>) {
  from = rows.map(row => row.record().id).sorted()
  stem = from.join("+")
  var made = parts.map(part => Record { id: "{stem}/part", amounts: [part, part] })
  made.push(Record {
    id: if naming == :kept { from[0] } else { "{stem}/rest" },
    amounts: [
      rows.sum(row => Int(row.cents)) - parts.sum(),
      rows.sum(row => Int(row.kg)) - parts.sum(),
    ],
  })

  report.inputs.extend(rows.map(row => row.record()))
  report.outputs.extend(made)
  (from, made.map(record => record.id))
}

fn report_of(steps: [Step]) -> Report {
  var report = Report { stage: "s", inputs: [], outputs: [] }
  for step in steps {
    match step {
      :pass(row) => _ = convert(edit report, [row], [], :kept)
      :reject(row) => {
        report.inputs.push(row.record())
        report.claims.push(Claim.rejected(row.id.name, "copy"))
      }
      :rename(row, naming) => {
        (from, into) = convert(edit report, [row], [], naming)
        report.claims.push(Claim.renamed(from[0], into[0]))
      }
      :split(row, part, naming) => {
        (from, into) = convert(edit report, [row], [part], naming)
        report.claims.push(Claim.split(from[0], into))
      }
      :merge(first, second, naming) => {
        (from, into) = convert(edit report, [first, second], [], naming)
        report.claims.push(Claim.merged(from, into[0]))
      }
      :regroup(first, second, part, naming) => {
        (from, into) = convert(edit report, [first, second], [part], naming)
        report.claims.push(Claim.regrouped(from, into))
      }
    }
  }

  report
}

test "an honest stage isn't blamed, whatever it does with copies" (steps: [Step; 4]) {
  expect blame(report_of(steps), claims_only, cents_and_kg) == []
}

test "an honest stage isn't blamed if it reprices the copies as well" (
  steps: [Step; 4],
  prices: [Amount; 8],
) {
  var report = report_of(steps)
  for at, edit output in report.outputs { output.amounts[0] = prices[at] }
  expect blame(report, claims_only + [Action.change("cents")], cents_and_kg) == []
}

test "copies that only differ in price don't use up the search" {
  (one, two) = (Row { id: :a, cents: 0, kg: 1 }, Row { id: :a, cents: 0, kg: 2 })
  var report = report_of([
    :merge(one, one, :kept),
    :regroup(one, two, 2, :kept),
    :regroup(two, two, 2, :kept),
    :merge(one, Row { ..two, id: :b }, :kept),
  ])

  for at, edit output in report.outputs { output.amounts[0] = Int(at == 2) }
  expect blame(report, claims_only + [Action.change("cents")], cents_and_kg) == []
}

type Account = north | south | west

// Each step's records are all in one account, except that its last output may move to another.
fn report_in(steps: [(Step, Account, Account?)]) -> Report {
  var whole = Report { stage: "s", inputs: [], outputs: [] }
  for (step, account, target) in steps {
    report = report_of([step])
    whole.inputs.append(report.inputs.map(record => Record { ..record, account: account.name }))
    whole.claims.extend(report.claims)
    for at, record in report.outputs {
      is_last = at == report.outputs.size - 1
      whole.outputs.push(Record {
        ..record,
        account: if is_last { (target else account).name } else { account.name },
      })
    }
  }

  whole
}

test "a stage that keeps each copy in its account is charged with no move" (
  steps: [(Step, Account); 4],
) {
  expect blame(
    report_in(steps.map(((step, account)) => (step, account, none))),
    claims_only,
    cents_and_kg,
  ) == []
}

test "a stage that may move copies anywhere isn't blamed for their amounts" (
  steps: [(Step, Account, Account?); 3],
) {
  moves = Account.all.flat_map(from => Account.all.map(to => Action.move(from.name, to.name)))
  expect blame(report_in(steps), claims_only + moves, cents_and_kg) == []
}
