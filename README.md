# reconcile
A Stet package that accounts for every record in a conversion, such as a data migration. Each stage reports its inputs, its outputs and its claims, such as "these two were merged". The package checks them, and returns a bridge from the opening totals to the closing ones, with each discrepancy under the first stage where it appears.

Add it to your project with `stet add PATH_TO_THIS_FOLDER local/reconcile`.

```stet
import local/reconcile { Ledger, Plan, Record, Report, Stage }

fn row(id: Str, cents: Int) -> Record { Record { id, amounts: [cents] } }

fn main() {
  var ledger = Ledger(Plan {
    measures: ["cents"],
    stages: [Stage { name: "clean", may: [:merge, :reject("test")] }, Stage { name: "load" }],
  })

  _ = ledger.submit(Report {
    stage: "clean",
    inputs: [row("a", 100), row("b", 250), row("c", 40), row("t", 1)],
    outputs: [row("ab", 350), row("c", 40)],
    claims: [:merged(["a", "b"], "ab"), :rejected("t", "test")],
  })

  _ = ledger.submit(Report {
    stage: "load",
    inputs: [row("ab", 350), row("c", 40)],
    outputs: [row("ab", 345), row("c", 45)],
  })

  bridge = ledger.bridge()
  Console.print(bridge.statement())
  for item in bridge.discrepancies() {
    Console.print("{item.stage} went wrong with {bridge.origins(item).join(" and ")}")
  }
}
```
```text
records  cents
      4    391  Opening
     -1      0    clean: merged, 1 time
     -1     -1    clean: rejected (test), 1 time
      2    390  After clean
      0     -5  ! load: changed cents without permission, ab -> ab
      0     +5  ! load: changed cents without permission, c -> c
      2    390  After load
      2    390  Closing
2 discrepancies

load went wrong with a and b
load went wrong with c
```
For a migration of 10,000 rows, run `stet run demo/main.stet`.

## Plans and reports
A plan lists the stages in order, and names the measures. A record has an id, and a whole-number amount for each measure, in the plan's order. Use a measure for each currency, and row numbers as ids if the source has no unique key.

A record that no claim names has to come out with the id and amounts that it went in with. Anything else needs permission:

| The stage's `may` | Its claim |
|-|-|
| `:rename` | `:renamed(id, new_id)` |
| `:split` | `:split(id, new_ids)` |
| `:merge` | `:merged(ids, new_id)` |
| `:regroup` | `:regrouped(ids, new_ids)`, for many to many |
| `:reject(reason)` | `:rejected(id, reason)`, with exactly that reason |
| `:create(reason)` | `:created(id, reason)`, with exactly that reason |
| `:change(measure)` | None. Each change is still listed. |

The first four have to conserve every measure that the stage may not change. To check against an independent list of the source or target, add a stage at that end, and submit `Report.extract(stage, records)`.

A stage can report in several batches, each with its own `batch` name. Reports can come in any order, and `submit` says what became of each:

| Compared with the report held for its batch | `submit` |
|-|-|
| There's none | returns `:accepted` |
| A higher `attempt` | returns `:replaced`, and only the new one counts |
| A lower `attempt` | returns `:outdated` |
| The same attempt and contents, in any order | returns `:repeated` |
| The same attempt with other contents | fails with `:conflict` |

It also fails for an unknown stage, or a record with the wrong number of amounts. `Plan`, `Report`, `Item` and `Totals` can be read and written as JSON, as in tests/json.tests.

## The bridge
`ledger.bridge()` fails until every stage has reported.

| Use | For |
|-|-|
| `opening`, `closing` | The count and amounts that the first stage read, and that the last one wrote |
| `items` | Each adjustment: its `stage`, `place`, `cause`, the ids that went in and came out, and its `change` to the totals |
| `discrepancies()`, `is_clean()` | The items that aren't permitted, and whether there are none |
| `statement()` | The table above |
| `origins(item)` | The ids of the opening records behind an item |
| `trail(id)` | What happened to an opening record, and which closing records it ended up in |

An item's place is `:within` its stage, or `:arrival` if the stage didn't read what the one before it wrote. Its cause is `:permitted(action)`, or one of these discrepancies:

| Cause | Meaning |
|-|-|
| `:forbidden(action)` | The stage may not do that. An amount that isn't conserved is `:forbidden(:change(measure))`. |
| `:lost`, `:unexpected`, `:duplicated` | A record vanished, appeared or was repeated, with no claim. |
| `:unwritten(ids)` | A claim names outputs that aren't there. |
| `:unread(ids)` | A claim names inputs that weren't read, or that another claim has used. |
| `:shared_id` | Different records have the same id. |

Everything is kept in memory. Two stages of 10,000 rows take about 50 ms, and of a million about 10 s and 2.5 GB.

## What's proved
These hold for every call that returns:
- The opening count and amounts, adjusted by every item, equal the closing ones exactly. The opening and closing figures total the ledger's batches for the first and last stages, each once.
- Once a report has been taken, submitting it again changes nothing, whatever was submitted in between. A valid report of a new batch or a higher attempt is always taken, and leaves other batches alone.
- If a record is on only one side of a stage, or of the gap between two, and no claim there names its id, then it has an item to itself there. That item is a discrepancy or a permitted change of an amount, whatever other errors would offset it. This is proved of a stage's gathered records. Gathering them from its batches is proved to keep their totals, and is otherwise only tested.
- An item is only shown as permitted if its stage may do that. A permitted rename, split, merge or regrouping moves no amount, and a permitted change moves no amount but its own.

## What's only tested
- Which records a claim accounts for, which cause each item gets, and so that errors in claimed records don't cancel.
- That an honest conversion is clean, and that later stages aren't blamed for an earlier discrepancy.
- That the order of reports and records makes no difference, and that conflicting reports are refused.
- `origins`, `trail`, the statement and JSON.

The tests plant faults in made-up conversions, and compare some 60,000 small reports with a plain model. Totals are 128 bits wide, and their arithmetic and the indexes are checked at run time. `origins` panics if an item's stage isn't in the plan.
