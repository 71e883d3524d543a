# reconcile
This Stet package accounts for every record in a conversion, such as a data migration. Use it when someone has to explain why ten thousand input rows became nine thousand output rows.

Each stage of the conversion reports what it read, what it wrote, and its claims, such as "these two were merged". The package checks those against what the stage may do. It returns a bridge, which is a list of items that lead from the opening totals to the closing ones. An item that isn't permitted is a discrepancy, and is listed under the first stage where it appears.

## Reconciling a conversion
Add the package to your project with `stet add PATH_TO_THIS_FOLDER local/reconcile`. Then make a ledger from a plan of the stages, submit each stage's report, and ask for the bridge. In this example, load gets two amounts wrong, and no total would show it.

```stet
import local/reconcile { Ledger, Plan, Record, Report, Stage }

fn row(id: Str, cents: Int) -> Record { Record { id, amounts: [cents] } }

fn main() {
  var ledger = Ledger(Plan {
    measures: ["cents"],
    stages: [Stage { name: "clean", may: [:merge, :reject("test")] }, Stage { name: "load" }],
  })

  _ = ledger.submit(Report {
    stage: "clean",
    inputs: [row("a", 100), row("b", 250), row("c", 40), row("t", 1)],
    outputs: [row("ab", 350), row("c", 40)],
    claims: [:merged(["a", "b"], "ab"), :rejected("t", "test")],
  })

  _ = ledger.submit(Report {
    stage: "load",
    inputs: [row("ab", 350), row("c", 40)],
    outputs: [row("ab", 345), row("c", 45)],
  })

  bridge = ledger.bridge()
  Console.print(bridge.statement())
  for item in bridge.discrepancies() {
    Console.print("{item.stage} went wrong with {bridge.origins(item).join(" and ")}")
  }
}
```
```text
records  cents
      4    391  Opening
     -1      0    clean: merged, 1 time
     -1     -1    clean: rejected (test), 1 time
      2    390  After clean
      0     -5  ! load: changed cents without permission, ab -> ab
      0     +5  ! load: changed cents without permission, c -> c
      2    390  After load
      2    390  Closing
2 discrepancies

load went wrong with a and b
load went wrong with c
```
For a migration of 10,000 rows, run `stet run demo/main.stet`.

## What's proved
These hold for any plan and any reports, in every call that returns. [More of what's proved](#more-of-whats-proved), at the end, has the finer points.

- **The totals always reconcile.** The opening count and amounts are those that the first stage read. Adjusted by every item, they equal exactly what the last stage wrote. The same goes for each account, and the accounts add up to the whole.
- **A report that's sent again never counts twice.** Once the ledger has taken it, submitting it again changes nothing, whatever was submitted in between.
- **Nothing is shown as permitted unless its stage may do it.**
- **Errors in separate records or claims can't cancel.** Each claim, and each record that no claim takes, has items of its own for its own difference. Errors inside one split, merge or regrouping can cancel, since only its totals are checked, so 100 cents can be split into 1,000 and -900 unseen.
- **An error isn't listed again by a stage that only carries it along.** If the records with some id pass unchanged through a stage, or reach the next one unchanged, and no claim there names them, then no item there has them as its sources or results.
- **A bridge is clean exactly when the conversion was honest.** That means that the opening records have ids of their own, and each stage reads what the one before it wrote, does only what it may, says so, and gives no two outputs one id. The one catch is that a regrouping that maps several accounts at once can be blamed even for moves that its stage may make.

## What's only tested
- It's only tested that no call panics. Totals are 128 bits wide, and their arithmetic and the indexes are checked at run time.
- When several records have one id, or several claims name one, the choice of which record goes with which claim or output is only tested. Whatever is chosen, each record is counted once.
- Following records by `origins` and `trail` is only tested.
- The order of the items is only tested, and so is all that's printed: the statements, the summary's table, the failures' texts and JSON.

The tests plant faults in made-up conversions, and compare some 80,000 small reports with a plain model. Other models check moves, clashes and the short statement, and one tries every choice among records that share an id.

## Plans and reports
A plan lists the stages in order, and names the measures. A record has an id, and a whole-number amount for each measure, in the plan's order. Use a measure for each currency, and row numbers as ids if the source has no unique key.

A record that no claim names has to come out with the id, amounts and account that it went in with. Anything else needs permission:

| The stage's `may` | Its claim |
|-|-|
| `:rename` | `:renamed(id, new_id)` |
| `:split` | `:split(id, new_ids)` |
| `:merge` | `:merged(ids, new_id)` |
| `:regroup` | `:regrouped(ids, new_ids)`, for many to many |
| `:reject(reason)` | `:rejected(id, reason)`, with exactly that reason |
| `:create(reason)` | `:created(id, reason)`, with exactly that reason |
| `:change(measure)` | None. Each change is still listed. |
| `:move(from, to)` | None. Each move is still listed. It covers those two accounts, in that direction, with no chaining. |

The first four have to conserve every measure that the stage may not change. To check against an independent list of the source or target, add a stage at that end, and submit `Report.extract(stage, records)`.

A stage can report in several batches, each with its own `batch` name. Reports can come in any order, and `submit` says what became of each:

| Compared with the report held for its batch | `submit` |
|-|-|
| There's none | returns `:accepted` |
| A higher `attempt` | returns `:replaced`, and only the new one counts |
| A lower `attempt` | returns `:outdated` |
| The same attempt and contents, in any order | returns `:repeated` |
| The same attempt with other contents | fails with `:conflict`, and puts the batch in dispute |

It also fails for an unknown stage, or a record with the wrong number of amounts. Those reports start no dispute, and nor do outdated ones. Only a higher attempt at the batch settles a dispute, so sending either report again doesn't.

`Plan`, `Report`, `Item`, `Totals` and `Summary` can be read and written as JSON, as in tests/json.tests and tests/summary.tests. A record's account is `"account":"A"`, and a permitted move is `{"move":["A","B"]}`. An empty account, and a record's empty list of amounts, are left out.

## The bridge
`ledger.bridge()` fails with `Unreported { stage }` until every stage has reported, and then with `Disputed { stage, batch, attempt }` while any batch is in dispute. Of several disputes, it names the one whose stage is first in the plan, and then whose batch name sorts first.

| Use | For |
|-|-|
| `opening`, `closing` | The count and amounts that the first stage read, and that the last one wrote |
| `items` | Each adjustment: its `stage`, `place`, `cause`, the ids that went in and came out, and its `change` to the totals |
| `discrepancies()`, `is_clean()` | The items that aren't permitted, and whether there are none |
| `statement()` | The table in the example |
| `short_statement()` | The same totals in fewer lines |
| `origins(item)` | The ids of the opening records behind an item. It panics if the item's stage isn't in the plan. |
| `trail(id)` | What happened to an opening record, and which closing records it ended up in |
| `account(name)`, `summary()` | One account's bridge, and a row for every account |

An item's place is `:within` its stage, or `:arrival` if the stage didn't read what the one before it wrote, whichever of the two was at fault. Its cause is `:permitted(action)`, or one of these discrepancies:

| Cause | Meaning |
|-|-|
| `:forbidden(action)` | The stage may not do that. An amount that isn't conserved is `:forbidden(:change(measure))`, and a record in the wrong account is `:forbidden(:move(from, to))`. |
| `:lost`, `:unexpected`, `:duplicated` | A record vanished, appeared or was repeated, with no claim. |
| `:unwritten(ids)` | A claim names outputs that aren't there. |
| `:unread(ids)` | A claim names inputs that weren't read, or that another claim has used. |
| `:shared_id` | Different records have the same id. |

### The short statement
`short_statement()` has the totals of `statement()`, and the same number of discrepancies at its foot. Discrepancies of one kind, at the same stage and place, share a line. Here, load has also renamed some records, as it may.

```text
records   cents
   5000   75000  Opening
  -1000  -15000  ! load: lost, 1,000 times
      0       0  ! load: changed cents without permission, 2 times
     +1     +40  ! load: z came from nowhere
   4001   60040  After load
   4001   60040  Closing
1,003 discrepancies
```
A kind is a cause, whatever ids it names. Each forbidden action, with its reason or measure, is a kind of its own. Wrong moves share one line in the whole bridge, and have one for each pair and direction in an account. A kind that occurs once keeps its ids.

A permitted line whose figures all come to zero is left out, even if its items only cancel. A line marked "!" always stays.

## Accounts
A record may name its `account`, and each account then gets a bridge too. A record that names none is in the empty account. Here, load may move records from A to B, and one of its two records goes to C instead.

```stet
import local/reconcile { Ledger, Plan, Record, Report, Stage }

fn row(id: Str, cents: Int, account: Str) -> Record { Record { id, amounts: [cents], account } }

fn main() {
  var ledger = Ledger(Plan {
    measures: ["cents"],
    stages: [Stage { name: "load", may: [:move("A", "B")] }],
  })

  _ = ledger.submit(Report {
    stage: "load",
    inputs: [row("a", 100, "A"), row("b", 20, "A")],
    outputs: [row("a", 100, "B"), row("b", 20, "C")],
  })

  bridge = ledger.bridge()
  Console.print(bridge.summary().to_table())
  if bridge.account("A") is some(account) { Console.print(account.statement()) }
}
```
```text
         opening         permitted         discrepancies         closing             number of
account  records  cents    records  cents        records  cents  records  cents  discrepancies
A              2    120         -1   -100             -1    -20        0      0              1
B              0      0         +1   +100              0      0        1    100              0
C              0      0          0      0             +1    +20        1     20              1

records  cents
      2    120  Opening
     -1   -100    load: moved from A to B, 1 time
     -1    -20  ! load: moved b from A to C without permission
      0      0  After load
      0      0  Closing
1 discrepancy
```

`bridge.account(name)` returns none if no standing report or item has that account. Otherwise it returns an `AccountBridge`, which borrows the bridge, and has `opening`, `closing`, `items()`, `discrepancies()`, `is_clean()`, `statement()` and `short_statement()`. Each of its items shows its change to that account alone. On the whole bridge, `item.by_account()` gives an item's share in each of its accounts.

`bridge.summary().rows` has a row for each account, in order of name, with `opening`, `permitted`, `discrepancies`, `closing` and `discrepancy_count`. Errors can cancel in the sum of the discrepancies, so go by their count.

### What has moved
A move takes one record and its amounts from one account, adds them to another, and changes no overall total. It's a discrepancy unless the stage may make it, and always on arrival. In the whole statement, a stage's permitted moves share one line.

A claim's items belong to one account, its home, if the records that were found for it show which. A record that keeps its id is treated like a rename.
- **If its inputs are all in one account,** that's its home. Each output in another account then moves, with the amounts that were written.
- **Otherwise, if its outputs are all in one account,** that's its home. Each input in another account first moves there, with the amounts that were read. This doesn't apply if the claim lacks an output and one of its inputs is in that account.
- **Otherwise it's checked account by account.** Nothing shows what went where, so no move is listed, and each account's change of an amount is an item of its own. The claim is forbidden if it writes to an account that none of its inputs has. Outputs that were never written are counted in the inputs' account that sorts first.

Any other item belongs to the accounts of its records, or to the empty account if it has none.

The move of an input has that record as its one source, and no results. The move of an output has it as its one result, and has the inputs that it was made from as its sources, unless its claim had several records on both sides. `origins` finds those either way.

## Shared ids
You can skip this section if every record has an id of its own, and no two claims name the same one.

### Records that share an id
A shared id is a discrepancy. A report can't say which of those records a claim took, or which became which, so the package has to choose. Of the choices that conserve every measure that the stage may not change, it takes one with the fewest changes of amount, counting those of records that no claim takes. Of those, it takes one that needs no move, if there is one.

That can't tell what really happened. If two equal records change places, no move is seen, and records that are repriced to each other's amounts look as if they moved. Nor does it look at which moves are permitted. So if every choice needs a move, it can list more moves than happened, or between the wrong accounts.

### The search's limits
That choice takes a search. Claims that name the same shared ids, directly or through other claims, are solved as a group, along with the records that keep those ids. In the cases below, the choice is a guess, which may list changes and moves that didn't happen. Nothing in the bridge says that it guessed.
- **No choice conserves what it must,** because of a real error anywhere in the group.
- **The group has over 100 records to choose.** Each input or output with a shared id counts, even if it passes through untouched. One that's rejected, created, lost or extra doesn't, and nor do those of a claim that takes every input, or every output, with their id. So if records with one id are each split into the same two ids, 33 of them are searched, and 34 aren't.
- **A search needs over 10,000 tries,** where a try puts one record in one place. That's usually the first limit to be met, and it depends on the amounts. Fourteen lines with one id can be divided between two merges, but with sixteen it fails about half the time. In random groups with one or two ids, counting inputs and outputs, a stage that changed and moved nothing was never shown otherwise with up to 20 records. With 30, about one in 25 was. Where amounts really changed, the first misses came at 16 records. A search that uses all its tries takes about a millisecond, and a group may need several.
- **A claim's other records are in over 100 accounts,** counting each side separately. Its group then goes by each claim's total amounts alone.

Records with an id that no claim names need no search, however many there are, unless the stage may change several measures.

### Claims that clash
Renames and merges clash if several name one new id, and fewer records were written with it. Each written record then goes to a claim whose inputs add up to its amounts: first in every measure, and failing that in every measure that the stage may not change. Ties, and records that match no claim, go to a remaining claim whose inputs are all in the record's account, and then to the one whose ids sort first. So if the record that survived moved into its rival's account, that move may not be seen. The claims left over are `:unwritten`, and `origins` and `trail` follow the same choice. This takes no search, so it holds however many claims clash.

It doesn't cover an id that a split, regrouping or creation also names, inputs that share an id or are claimed twice, or a rename onto the id of a record that no claim names. There, the wrong record may be called lost or never written, and a change or a move may be listed that didn't happen.

An input that two claims name goes to the one whose ids sort first, whatever the amounts.

## Limits
- Stages form one line, so a conversion can't branch. Report the records that leave the line as rejections, and those that join it as creations.
- A report is known by its stage, batch and attempt, so one that's sent again under another batch name counts twice. Its records are then listed as sharing their ids.
- A retry that's refused for its amounts leaves the old attempt standing, so the bridge can be clean.
- A record that's claimed twice can be a discrepancy in the empty account, and leave its own account clean.
- If a claim is checked account by account, records can change places unseen, so long as each account's total stays as it was. If the stage may change a measure, an amount that crosses between accounts shows as two permitted changes.
- That check takes no notice of permitted moves, so a regrouping that maps several accounts at once is blamed. Claim each account's records separately, or map the accounts in a stage of their own.
- A claim that lacks an output can still have a home. If `a` in A and `b` in B are regrouped into `x` and `y`, and only `x` is written, in C, then both inputs move to C and the loss is listed there. If those moves are permitted, A and B are clean.

### Time and memory
Everything is kept in memory.

| The job | Takes about |
|-|-|
| Two stages of 10,000 rows | 50 ms |
| Two stages of a million rows | 10 s and 3 GB |
| 200,000 rows through a map of 5,000 accounts, with the summary and every account's statement | 1 s |
| Merging and moving 25,000 invoices of 8 lines, where each line has its invoice's id | 0.5 s |
| A statement of 200,000 discrepancies of one kind | 120 ms, or 15 ms for the short one |

Some jobs are slower than you might expect:
- Following every record of a large merge by `trail`, or every loss of a much-shared id by `origins`, takes time that grows as the square of the rows.
- If a claim is checked account by account, its own item and those for its missing ids name all its records, in every account. If one of those is a discrepancy, printing every account's statement takes time that grows as the claim's records times its accounts: half a second for 20,000 rows and 1,000 accounts.
- If no two discrepancies are of one kind, the short statement is no shorter than the full one, and is some 15% slower.

## More of what's proved
`stet prove --list-claims` lists every claim, and src/rules.stet has the main definitions.

**Reports.** It's proved that `submit` answers as its table says, that disputes start, end and are named as described, and that no run of reports gets a bridge while a batch's highest attempt is in dispute. Each stage is judged on exactly the reports that stand, however their contents are ordered or divided among batches. It's only tested that whole runs in different orders end in the very same bridge or failure.

**Items.** It's proved that the count balances for each id by itself, and that a record that no claim names gets an item unless it comes out just as it went in. A rename, split, merge or regrouping that has its outputs gets an item for the exact difference in each measure. Where ids are shared or claimed twice, that's the difference of the records that were chosen. A permitted claim was really made, is shown no more often than it was made, and only changes an amount by that of the record that it rejects or creates. If any of its ids had no record, a discrepancy says so. It's only tested whether an extra output is called `:unexpected` or `:duplicated`.

**Blame.** It's proved that an honest stage has no discrepancy within it, whatever went wrong before, if it leaves alone any records that share an id. `:shared_id` is only listed within a stage whose claim gave that id to a record that came in without it. Whether a stage that got a shared id is also told of a new one is only tested.

**Accounts.** It's proved that an account has a bridge and a row of the summary exactly when an opening record, a closing record or an item has it, and that it's clean exactly when no discrepancy belongs to it. Where each record has an id to itself that no other claim names, two more things are proved. Each move is listed in both its accounts, if its record kept its id or its claim has all its records. And if no record was written with one of a claim's new ids, and it writes only to its inputs' accounts, none of those is clean. These are only tested:
- How an account's change is divided among its items, that it lists each just once, and which other accounts list an item that doesn't change them.
- The moves of a claim that lacks some of its records.
- That an account gets a bridge if only a stage in the middle has it.
- A summary's order, its `discrepancy_count`, and how a row divides its change between `permitted` and `discrepancies`.

**Statements.** It's proved, of the figures behind a full or short statement, that the lines add up exactly to each stage's totals and to the closing ones. Each discrepancy is counted in one of its stage's "!" lines. It's only tested which items share a line, that each line shows the sum of its own, that the number at the foot is right, and that a short statement leaves out every permitted line of zeros.
