# reconcile
A Stet package that accounts for every record in a conversion, such as a data migration. Each stage reports its inputs, its outputs and its claims, such as "these two were merged". The package checks them, and returns a bridge from the opening totals to the closing ones, with each discrepancy under the first stage where it appears. If the records name their accounts, each account gets a bridge too.

Add it to your project with `stet add PATH_TO_THIS_FOLDER local/reconcile`.

```stet
import local/reconcile { Ledger, Plan, Record, Report, Stage }

fn row(id: Str, cents: Int) -> Record { Record { id, amounts: [cents] } }

fn main() {
  var ledger = Ledger(Plan {
    measures: ["cents"],
    stages: [Stage { name: "clean", may: [:merge, :reject("test")] }, Stage { name: "load" }],
  })

  _ = ledger.submit(Report {
    stage: "clean",
    inputs: [row("a", 100), row("b", 250), row("c", 40), row("t", 1)],
    outputs: [row("ab", 350), row("c", 40)],
    claims: [:merged(["a", "b"], "ab"), :rejected("t", "test")],
  })

  _ = ledger.submit(Report {
    stage: "load",
    inputs: [row("ab", 350), row("c", 40)],
    outputs: [row("ab", 345), row("c", 45)],
  })

  bridge = ledger.bridge()
  Console.print(bridge.statement())
  for item in bridge.discrepancies() {
    Console.print("{item.stage} went wrong with {bridge.origins(item).join(" and ")}")
  }
}
```
```text
records  cents
      4    391  Opening
     -1      0    clean: merged, 1 time
     -1     -1    clean: rejected (test), 1 time
      2    390  After clean
      0     -5  ! load: changed cents without permission, ab -> ab
      0     +5  ! load: changed cents without permission, c -> c
      2    390  After load
      2    390  Closing
2 discrepancies

load went wrong with a and b
load went wrong with c
```
For a migration of 10,000 rows, run `stet run demo/main.stet`.

## Plans and reports
A plan lists the stages in order, and names the measures. A record has an id, and a whole-number amount for each measure, in the plan's order. It may also name its `account`. Use a measure for each currency, and row numbers as ids if the source has no unique key.

A record that no claim names has to come out with the id, amounts and account that it went in with. Anything else needs permission:

| The stage's `may` | Its claim |
|-|-|
| `:rename` | `:renamed(id, new_id)` |
| `:split` | `:split(id, new_ids)` |
| `:merge` | `:merged(ids, new_id)` |
| `:regroup` | `:regrouped(ids, new_ids)`, for many to many |
| `:reject(reason)` | `:rejected(id, reason)`, with exactly that reason |
| `:create(reason)` | `:created(id, reason)`, with exactly that reason |
| `:change(measure)` | None. Each change is still listed. |
| `:move(from, to)` | None. Each move is still listed. It covers those two accounts, in that direction, with no chaining. |

The first four have to conserve every measure that the stage may not change. To check against an independent list of the source or target, add a stage at that end, and submit `Report.extract(stage, records)`.

A stage can report in several batches, each with its own `batch` name. Reports can come in any order, and `submit` says what became of each:

| Compared with the report held for its batch | `submit` |
|-|-|
| There's none | returns `:accepted` |
| A higher `attempt` | returns `:replaced`, and only the new one counts |
| A lower `attempt` | returns `:outdated` |
| The same attempt and contents, in any order | returns `:repeated` |
| The same attempt with other contents | fails with `:conflict`, and puts the batch in dispute |

It also fails for an unknown stage, or a record with the wrong number of amounts. Those reports start no dispute, and nor do outdated ones. Only a higher attempt at the batch settles a dispute, so sending either report again doesn't.

`Plan`, `Report`, `Item`, `Totals` and `Summary` can be read and written as JSON, as in tests/json.tests and tests/summary.tests. A record's account is `"account":"A"`, and a permitted move is `{"move":["A","B"]}`. An empty account, and a record's empty list of amounts, are left out.

## The bridge
`ledger.bridge()` fails with `Unreported { stage }` until every stage has reported, and then with `Disputed { stage, batch, attempt }` while any batch is in dispute. Of several disputes, it names the one whose stage is first in the plan, and then whose batch name sorts first.

| Use | For |
|-|-|
| `opening`, `closing` | The count and amounts that the first stage read, and that the last one wrote |
| `items` | Each adjustment: its `stage`, `place`, `cause`, the ids that went in and came out, and its `change` to the totals |
| `discrepancies()`, `is_clean()` | The items that aren't permitted, and whether there are none |
| `statement()` | The table above |
| `short_statement()` | The same totals in fewer lines. See below. |
| `origins(item)` | The ids of the opening records behind an item |
| `trail(id)` | What happened to an opening record, and which closing records it ended up in |
| `account(name)`, `summary()` | One account's bridge, and a row for every account. See Accounts, below. |

An item's place is `:within` its stage, or `:arrival` if the stage didn't read what the one before it wrote. Its cause is `:permitted(action)`, or one of these discrepancies:

| Cause | Meaning |
|-|-|
| `:forbidden(action)` | The stage may not do that. An amount that isn't conserved is `:forbidden(:change(measure))`, and a record in the wrong account is `:forbidden(:move(from, to))`. |
| `:lost`, `:unexpected`, `:duplicated` | A record vanished, appeared or was repeated, with no claim. |
| `:unwritten(ids)` | A claim names outputs that aren't there. |
| `:unread(ids)` | A claim names inputs that weren't read, or that another claim has used. |
| `:shared_id` | Different records have the same id. |

If several records have one id, a report can't say which of them a claim took, or which became which. Of the choices that conserve every measure that the stage may not change, the package takes one with the fewest changes of amount, counting those of records that no claim takes. Of those, it takes one that needs no move, if there is one. That takes a search, and past the limits under Limits, below, the choice is a guess.

Renames and merges clash if several name one new id, and fewer records were written with it. Each written record then goes to a claim whose inputs add up to its amounts: first in every measure, and failing that in every measure that the stage may not change. Ties, and records that match no claim, go to a remaining claim whose inputs are in the record's account, and then to the one whose ids sort first. The claims left over are `:unwritten`, and `origins` and `trail` follow the same choice. That takes no search, so it holds however many claims clash.

### The short statement
`short_statement()` has the totals of `statement()`, and the same number of discrepancies at its foot. Discrepancies of one kind, at the same stage and place, share a line, and a permitted line whose figures are all zero is left out. Here, load has also renamed some records, as it may.

```text
records   cents
   5000   75000  Opening
  -1000  -15000  ! load: lost, 1,000 times
      0       0  ! load: changed cents without permission, 2 times
     +1     +40  ! load: z came from nowhere
   4001   60040  After load
   4001   60040  Closing
1,003 discrepancies
```
A kind is a cause, whatever ids it names. Each forbidden action, with its reason or measure, is a kind of its own. Wrong moves share one line in the whole bridge, and have one for each pair and direction in an account. A kind that occurs once keeps its ids.

A line marked "!" stays even if it comes to zero, since errors can cancel, and some change no total. For the amounts that make up a shared line, see the full statement.

## Accounts
A record that names no account is in the one whose name is empty. Here, load may move records from A to B, and one of its two records goes to C instead.

```stet
import local/reconcile { Ledger, Plan, Record, Report, Stage }

fn row(id: Str, cents: Int, account: Str) -> Record { Record { id, amounts: [cents], account } }

fn main() {
  var ledger = Ledger(Plan {
    measures: ["cents"],
    stages: [Stage { name: "load", may: [:move("A", "B")] }],
  })

  _ = ledger.submit(Report {
    stage: "load",
    inputs: [row("a", 100, "A"), row("b", 20, "A")],
    outputs: [row("a", 100, "B"), row("b", 20, "C")],
  })

  bridge = ledger.bridge()
  Console.print(bridge.summary().to_table())
  if bridge.account("A") is some(account) { Console.print(account.statement()) }
}
```
```text
         opening         permitted         discrepancies         closing             number of
account  records  cents    records  cents        records  cents  records  cents  discrepancies
A              2    120         -1   -100             -1    -20        0      0              1
B              0      0         +1   +100              0      0        1    100              0
C              0      0          0      0             +1    +20        1     20              1

records  cents
      2    120  Opening
     -1   -100    load: moved from A to B, 1 time
     -1    -20  ! load: moved b from A to C without permission
      0      0  After load
      0      0  Closing
1 discrepancy
```

`bridge.account(name)` returns none if no standing report or item has that account. Otherwise it returns an `AccountBridge`, which borrows the bridge, and has `opening`, `closing`, `items()`, `discrepancies()`, `is_clean()`, `statement()` and `short_statement()`. Each of its items shows its change to that account alone. On the whole bridge, `item.by_account()` gives an item's share in each of its accounts.

`bridge.summary().rows` has a row for each account, in order of name, with `opening`, `permitted`, `discrepancies`, `closing` and `discrepancy_count`. Errors can cancel in the sum of the discrepancies, so go by their count.

### What has moved
A move takes one record and its amounts from one account, adds them to another, and changes no overall total. It's a discrepancy unless the stage may make it, and always on arrival. In the whole statement, a stage's permitted moves share one line.

A claim is judged by the records that were found for it, and a record that keeps its id like a rename. The first rule that fits applies:
1. It has inputs, all in one account. Its items belong there. Each output in another account then moves, with the amounts that were written.
2. It has outputs, all in one account. Each input in another account first moves there, with the amounts that were read. Its items belong there. This rule is skipped if the claim lacks an output, and one of its inputs is in that account.
3. Otherwise nothing shows what went where, so no move is listed, and it's checked account by account. Each account's change of an amount is an item of its own. The claim is forbidden if it writes to an account that none of its inputs has. Outputs that were never written are counted in the inputs' account that sorts first.

Any other item belongs to the accounts of its records, or to the empty account if it has none.

The move of an input has that record as its one source, and no results. The move of an output has it as its one result, and has the inputs that it was made from as its sources, unless its claim had several records on both sides. `origins` finds those either way.

Among clashing claims, and among records that share an id, amounts decide. Where they don't settle it, a choice that needs no move is preferred. A claim's inputs are only in a record's account if they all are.

## Limits
- Stages form one line, so a conversion can't branch.
- A report is known by its stage, batch and attempt, so one that's sent again under another batch name counts twice. Its records are then listed as sharing their ids.
- A record that's lost between two stages is listed on arrival at the second, whichever was at fault.
- Only the total of a split, merge or regrouping is checked, so two of its outputs can be out by opposite amounts unseen.
- Under rule 3, only each account's total is checked. Two records with equal amounts can change places unseen, and so can any amounts that leave each account as it was. If the stage may change a measure, then an amount that crosses between accounts shows as two permitted changes.
- If a claim lacks an output, and its inputs are all in one account or it writes only to one that none of them has, rule 1 or 2 still applies. So if `a@A` and `b@B` are regrouped into x and y, and only `x@C` is written, both inputs move to C and the loss is listed there. If those moves are permitted, A and B are clean.
- Rule 3 takes no notice of permitted moves, so a regrouping that maps several accounts at once is blamed. Claim each account's records separately, or map the accounts in a stage of their own.
- Under rule 3, a claim's own item and those for its missing ids name all its records, in every account. If one of those is a discrepancy, printing every account's statement takes time that grows as the claim's records times its accounts: half a second for 20,000 rows and 1,000 accounts.
- The rule for records that share an id only holds within the search's limits, which are below.
- That rule can't tell what really happened. If two equal records with one id change places, or a clash's survivor moves into its rival's account, no move is seen. Amounts come first, so copies that are repriced to each other's amounts look as if they moved.
- It doesn't look at which moves are permitted. If every choice needs a move, the one that's taken is a guess, and can list more moves than happened, or between the wrong accounts.
- An input that two claims name goes to the one whose ids sort first, whatever the amounts.
- The rule for clashes doesn't cover an id that a split, regrouping or creation also names, inputs that share an id or are claimed twice, or a rename onto the id of a record that no claim names. There, the wrong record may be called never written, and a change or a move may be listed that didn't happen.

Everything is kept in memory. Two stages of 10,000 rows take about 50 ms, and of a million about 10 s and 3 GB. Taking 200,000 rows through a map of 5,000 accounts, with the summary and every account's statement, takes about a second. A short statement of 200,000 discrepancies of one kind takes about 15 ms, against 120 ms for the full one. If no two of them are of one kind, it's no shorter, and looking for matches makes it some 15% slower than the full one. Merging and moving 25,000 invoices of 8 lines, each with its invoice's id, takes about half a second.

### The search's limits
Claims that name the same shared ids, directly or through other claims, are solved as a group, along with the records that keep those ids. In these cases the choice is a guess, which may list changes and moves that didn't happen. Nothing in the bridge says that it guessed, though the shared ids are always a discrepancy.
- **No choice conserves what it must,** because of a real error anywhere in the group.
- **The group has over 100 records to choose.** Each input or output with a shared id counts, even if it passes through untouched. One that's rejected, created, lost or extra doesn't, and nor do those of a claim that takes every input, or every output, with their id. So if records with one id are each split into the same two ids, 33 of them are searched, and 34 aren't.
- **A search needs over 10,000 tries,** where a try puts one record in one place. That's usually the first limit to be met, and it depends on the amounts. Fourteen lines with one id can be divided between two merges, but with sixteen it fails about half the time. In random groups with one or two ids, counting inputs and outputs, a stage that changed and moved nothing was never shown otherwise with up to 20 records. With 30, about one in 25 was. Where amounts really changed, the first misses came at 16 records. A search that uses all its tries takes about a millisecond, and a group may need several.
- **A claim's other records are in over 100 accounts,** counting each side separately. Its group then goes by each claim's total amounts alone.

Records with an id that no claim names need no search, however many there are, unless the stage may change several measures.

## What's proved
These hold for every call that returns. They're about the reports that `Ledger.submit` was given and the bridge that `Ledger.bridge` returns, and src/rules.stet has the definitions. That a call doesn't panic is only tested.

A split, merge or regrouping is only judged by its totals, as the three rules under What has moved say. So wrong amounts can cancel inside one, and under rule 3 so can wrong moves. Nothing below rules that out.

**Reports**
- `submit` answers just as its table says, so only a report with the same contents is `:repeated`. Once a report has been taken, submitting it again changes nothing, whatever was submitted in between. No report disturbs another batch.
- Only a conflict starts a dispute, and only a higher attempt ends one. `bridge` fails exactly when a stage hasn't reported or a batch is in dispute, and names the dispute that's described above.
- After any run of reports that fit the plan, in any order, there's no bridge if two reports of a batch's highest attempt disagree, and nothing else is called a dispute.
- Each stage is judged on exactly the records and claims of the reports that stand, one for each batch. The order of those records and claims, and how they're divided among batches, make no difference to the bridge.

**Totals**
- The opening count and amounts, adjusted by every item, equal the closing ones exactly. The opening figures total what the first stage read, and the closing ones what the last stage wrote.

**Accounts**
- Each account opens with what the first stage read in it, and closes with what the last wrote in it. Its items bridge the two exactly, in `account(name)` and in its row of the summary.
- The accounts add up to the whole bridge, in their openings, their closings and their shares of each item.
- An account has a bridge and a row exactly when an opening record, a closing record or an item has it. It's clean exactly when no discrepancy belongs to it.
- A wrong move is a discrepancy in both its accounts, and no other move can cancel it. That's proved for a record that has an id to itself, which no claim names.
- Each move that rules 1 and 2 find for a claim is listed too, if each of the claim's ids has one record that no other claim names.
- If a claim lacks an output, and writes only to its inputs' accounts, none of those is clean. That's proved where no record was written with the missing id, and each input has an id to itself that no other claim names. Otherwise it holds for the records that the claim was given.
- A permitted move has the id and amounts of a record that was read in its first account or written in its second, and changes no overall total.

**Statements.** These are about the figures in a full or short statement, of the bridge or of an account. Labeling and printing them is only tested.
- The opening totals and the lines add up exactly to each stage's totals, and to the closing ones. A stage's totals are the opening ones adjusted by every item listed so far, so they're the same in both statements.
- Every discrepancy that's listed for a stage is counted in one of its "!" lines, even if that line comes to zero.

**Errors in separate records or claims can't cancel.** Within each stage, and between each and the next:
- Every record and every claim belongs to exactly one group: a claim with its records, an input and an output with the same id, or a record by itself. Each group has items of its own, which add up to its own difference.
- The count balances for each id by itself, so an extra copy is listed, and so is the loss of one of two equal copies.
- If no claim names a record's id, and it doesn't come out just as it went in, it gets an item: a discrepancy, or a permitted move or change of an amount. So does an output that matches no input.
- A rename, split, merge or regrouping that doesn't conserve a measure gets an item with the exact difference, if each of its ids has one record that no other claim names. Under rule 3, each account's difference gets its own. Where ids are shared or claimed twice, the difference is that of the records that the claim was given.

**Permitted items**
- An item is only shown as permitted if its stage may do that. Unless it's a move or a change of an amount, the stage also made that claim about those ids, and no action is shown more often than it was claimed.
- A permitted rejection or creation has the amounts of a record with the id that it names, or none if the created record was never written. A permitted rename, split, merge or regrouping changes no amount, and a permitted change of one measure changes no other.
- A permitted claim changes the count by the outputs that it claimed, less the inputs that were found for it. If any of its ids had no record, a discrepancy says so.

**Blame**
- A bridge is clean exactly when the conversion was honest: the opening records have ids of their own, each stage reads what the one before it wrote, and each does only what it may, says so, and gives no two outputs one id. Under rule 3, a regrouping can be blamed even for moves that its stage may make.
- A stage that does only what it may with the records it read, and says so, has no discrepancy within it, whatever went wrong before. That's only proved if it leaves alone any records that share an id.
- `:shared_id` is only listed within a stage if one of its claims gave that id to a record that came in without it.
- If the records with some id pass unchanged through a stage or reach the next unchanged, and no claim there names them, then no item there has them as its sources or results. So an earlier error in those records isn't listed again.

## What's only tested
- Which of several records with one id is taken by a claim, or paired with a changed output. That includes the rule of fewest changes, and that a stage that changed and moved nothing is shown neither. In the cases under Limits, an honest stage can be shown a change or a move that it never made.
- Which of the claims that clash on an id gets each written record. That each record goes to just one, and that the totals still balance, is proved.
- Which accounts list an item that doesn't change them, such as a shared id, apart from the missing outputs above, and how an account's change is divided among a claim's items. That includes where unwritten outputs are counted, and the moves of a claim that lacks some of its records.
- That an account lists each of its items just once, with the right change, in `items()`, `discrepancies()` and its statements. Their sum is proved.
- A summary row's `discrepancy_count`, and how the row divides its change between `permitted` and `discrepancies`.
- That an account gets a bridge if only a stage in the middle has it.
- Whether an extra output is called `:unexpected` or `:duplicated`, whether a stage that got records with a shared id is also told of a new one, and the order of the items.
- That whole runs of reports in different orders end in the very same bridge or failure. Each `submit` is proved, and so is whether a run ends in a dispute, as above.
- Which items share a line in a statement, and that each line shows the sum of its own items. Also the order and text of the lines, the number at the foot, and that a short statement leaves out every permitted line of zeros.
- `origins`, `trail`, the summary's order and table, the failures' texts and JSON.

The tests plant faults in made-up conversions, and compare some 80,000 small reports with a plain model. Other models check the three rules for what has moved, the clashes and the short statement, and one tries every choice among records that share an id. Totals are 128 bits wide, and their arithmetic and the indexes are checked at run time. `origins` panics if an item's stage isn't in the plan.
