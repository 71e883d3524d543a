# reconcile
A Stet package that accounts for every record in a conversion, such as a data migration. Each stage reports its inputs, its outputs and its claims, such as "these two were merged". The package checks them, and returns a bridge from the opening totals to the closing ones, with each discrepancy under the first stage where it appears.

Add it to your project with `stet add PATH_TO_THIS_FOLDER local/reconcile`.

```stet
import local/reconcile { Ledger, Plan, Record, Report, Stage }

fn row(id: Str, cents: Int) -> Record { Record { id, amounts: [cents] } }

fn main() {
  var ledger = Ledger(Plan {
    measures: ["cents"],
    stages: [Stage { name: "clean", may: [:merge, :reject("test")] }, Stage { name: "load" }],
  })

  _ = ledger.submit(Report {
    stage: "clean",
    inputs: [row("a", 100), row("b", 250), row("c", 40), row("t", 1)],
    outputs: [row("ab", 350), row("c", 40)],
    claims: [:merged(["a", "b"], "ab"), :rejected("t", "test")],
  })

  _ = ledger.submit(Report {
    stage: "load",
    inputs: [row("ab", 350), row("c", 40)],
    outputs: [row("ab", 345), row("c", 45)],
  })

  bridge = ledger.bridge()
  Console.print(bridge.statement())
  for item in bridge.discrepancies() {
    Console.print("{item.stage} went wrong with {bridge.origins(item).join(" and ")}")
  }
}
```
```text
records  cents
      4    391  Opening
     -1      0    clean: merged, 1 time
     -1     -1    clean: rejected (test), 1 time
      2    390  After clean
      0     -5  ! load: changed cents without permission, ab -> ab
      0     +5  ! load: changed cents without permission, c -> c
      2    390  After load
      2    390  Closing
2 discrepancies

load went wrong with a and b
load went wrong with c
```
For a migration of 10,000 rows, run `stet run demo/main.stet`.

## Plans and reports
A plan lists the stages in order, and names the measures. A record has an id, and a whole-number amount for each measure, in the plan's order. Use a measure for each currency, and row numbers as ids if the source has no unique key.

A record that no claim names has to come out with the id and amounts that it went in with. Anything else needs permission:

| The stage's `may` | Its claim |
|-|-|
| `:rename` | `:renamed(id, new_id)` |
| `:split` | `:split(id, new_ids)` |
| `:merge` | `:merged(ids, new_id)` |
| `:regroup` | `:regrouped(ids, new_ids)`, for many to many |
| `:reject(reason)` | `:rejected(id, reason)`, with exactly that reason |
| `:create(reason)` | `:created(id, reason)`, with exactly that reason |
| `:change(measure)` | None. Each change is still listed. |

The first four have to conserve every measure that the stage may not change. To check against an independent list of the source or target, add a stage at that end, and submit `Report.extract(stage, records)`.

A stage can report in several batches, each with its own `batch` name. Reports can come in any order, and `submit` says what became of each:

| Compared with the report held for its batch | `submit` |
|-|-|
| There's none | returns `:accepted` |
| A higher `attempt` | returns `:replaced`, and only the new one counts |
| A lower `attempt` | returns `:outdated` |
| The same attempt and contents, in any order | returns `:repeated` |
| The same attempt with other contents | fails with `:conflict`, and puts the batch in dispute |

It also fails for an unknown stage, or a record with the wrong number of amounts. Those reports start no dispute, and nor do outdated ones. Only a higher attempt at the batch settles a dispute, so sending either report again doesn't.

`Plan`, `Report`, `Item` and `Totals` can be read and written as JSON, as in tests/json.tests.

## The bridge
`ledger.bridge()` fails with `Unreported { stage }` until every stage has reported, and then with `Disputed { stage, batch, attempt }` while any batch is in dispute. Of several disputes, it names the one whose stage is first in the plan, and then whose batch name sorts first.

| Use | For |
|-|-|
| `opening`, `closing` | The count and amounts that the first stage read, and that the last one wrote |
| `items` | Each adjustment: its `stage`, `place`, `cause`, the ids that went in and came out, and its `change` to the totals |
| `discrepancies()`, `is_clean()` | The items that aren't permitted, and whether there are none |
| `statement()` | The table above |
| `origins(item)` | The ids of the opening records behind an item |
| `trail(id)` | What happened to an opening record, and which closing records it ended up in |

An item's place is `:within` its stage, or `:arrival` if the stage didn't read what the one before it wrote. Its cause is `:permitted(action)`, or one of these discrepancies:

| Cause | Meaning |
|-|-|
| `:forbidden(action)` | The stage may not do that. An amount that isn't conserved is `:forbidden(:change(measure))`. |
| `:lost`, `:unexpected`, `:duplicated` | A record vanished, appeared or was repeated, with no claim. |
| `:unwritten(ids)` | A claim names outputs that aren't there. |
| `:unread(ids)` | A claim names inputs that weren't read, or that another claim has used. |
| `:shared_id` | Different records have the same id. |

If a claim names an id that several records have, it takes those that conserve the amounts. Claims that name the same shared ids are solved together, by a search of up to 10,000 tries over up to 100 such records. If that fails, they keep a first guess, which goes by the amounts of any record that's alone on its side of a claim. A search that uses all its tries takes about 2 ms.

Renames and merges clash if several name one new id, and fewer records were written with it. Each written record then goes to a claim whose inputs add up to its amounts: first in every measure, and failing that in every measure that the stage may not change. Ties, and records that match no claim, go to the remaining claim whose ids sort first. The claims left over are `:unwritten`, and `origins` and `trail` follow the same choice. That takes no search, so it holds however many claims clash.

## Limits
- Stages form one line, so a conversion can't branch.
- A report is known by its stage, batch and attempt, so one that's sent again under another batch name counts twice. Its records are then listed as sharing their ids.
- A record that's lost between two stages is listed on arrival at the second, whichever was at fault.
- Only the total of a split, merge or regrouping is checked, so two of its outputs can be out by opposite amounts unseen.
- Past the search's limits, or beside a real error in the same records, the choice among records that share an id is a guess. A wrong one lists changes of amount that didn't happen.
- An input that two claims name goes to the one whose ids sort first, whatever the amounts.
- The rule for clashes doesn't cover an id that a split, regrouping or creation also names, inputs that share an id or are claimed twice, or a rename onto the id of a record that no claim names. There, the wrong record may be called never written.

Everything is kept in memory. Two stages of 10,000 rows take about 50 ms, and of a million about 10 s and 2.5 GB.

## What's proved
These hold for every call that returns. They're about the reports that `Ledger.submit` was given and the bridge that `Ledger.bridge` returns, and src/rules.stet has the definitions. That a call doesn't panic is only tested.

**Reports**
- `submit` answers just as its table says, so only a report with the same contents is `:repeated`. Once a report has been taken, submitting it again changes nothing, whatever was submitted in between. No report disturbs another batch.
- Only a conflict starts a dispute, and only a higher attempt ends one. `bridge` fails exactly when a stage hasn't reported or a batch is in dispute, and names the dispute that's described above.
- After any run of reports that fit the plan, in any order, there's no bridge if two reports of a batch's highest attempt disagree, and nothing else is called a dispute.
- Each stage is judged on exactly the records and claims of the reports that stand, one for each batch. The order of those records and claims, and how they're divided among batches, make no difference to the bridge.

**Totals**
- The opening count and amounts, adjusted by every item, equal the closing ones exactly. The opening figures total what the first stage read, and the closing ones what the last stage wrote.

**Errors can't cancel.** Within each stage, and between each and the next:
- Every record and every claim belongs to exactly one group: a claim with its records, an input and an output with the same id, or a record by itself. Each group has items of its own, which add up to its own difference. Errors inside one claim can still cancel, such as one part of a split that's over by as much as another is under.
- The count balances for each id by itself, so an extra copy is listed, and so is the loss of one of two equal copies. If no claim names a record's id, then each copy of it that one side has over the other gets a discrepancy, or a permitted change of an amount.
- A rename, split, merge or regrouping that doesn't conserve a measure gets an item with the exact difference, if each of its ids has one record that no other claim names. Where ids are shared or claimed twice, the difference is that of the records that the claim was given.

**Permitted items**
- An item is only shown as permitted if its stage may do that. Unless it's a change of an amount, the stage also claimed it, of those ids, and an action isn't shown more often than it was claimed.
- A permitted rejection or creation has the amounts of a record with the id that it names, or none if the created record was never written. A permitted rename, split, merge or regrouping moves no amount, and a permitted change moves no amount but its own.
- A permitted claim changes the count by the outputs that it claimed, less the inputs that were found for it. If any of its ids had no record, a discrepancy says so.

**Blame**
- A bridge is clean exactly when the conversion was honest: the opening records have ids of their own, each stage reads what the one before it wrote, and each does only what it may, says so, and gives no two outputs one id.
- A stage that's honest about what it read has no discrepancy within it, whatever went wrong before. That's proved where it leaves alone any records that share an id.
- `:shared_id` is only listed within a stage if one of its claims gave that id to a record that came in without it.
- If the records with some id pass unchanged through a stage or reach the next unchanged, and no claim there names them, then no item there has them as its sources or results. So a discrepancy that's only carried along isn't listed again.

## What's only tested
- Which of several records with one id is taken by a claim, or paired with a changed output. So it's only tested that an honest stage isn't blamed for changing the amounts of such records. It still can be, if it merges, splits or regroups more of them than the search can handle.
- Which of the claims that clash on an id gets each written record. That each record goes to just one, and that the totals still balance, is proved.
- Whether an extra output is called `:unexpected` or `:duplicated`, whether a stage that got records with a shared id is also told of a new one, and the order of the items.
- That whole runs of reports in different orders end in the very same bridge or failure. Each `submit` is proved, and so is whether a run ends in a dispute, as above.
- `origins`, `trail`, the statement, the failures' texts and JSON.

The tests plant faults in made-up conversions, and compare some 60,000 small reports with a plain model. Totals are 128 bits wide, and their arithmetic and the indexes are checked at run time. `origins` panics if an item's stage isn't in the plan.
