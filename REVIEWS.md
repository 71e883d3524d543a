# Reviews

## 2027-01-09, at 1c3b925
Found two bugs, both among records that share an id. Neither upsets a total. `a=100@A` is the record a, with 100 cents, in account A.

### Bugs
**1. Merging rows that share an id takes minutes, if the result moves or is wrong.** One stage may `:merge` and `:move("A", "B")`. It reads 25,000 invoices of 8 lines each, 200,000 rows in all. Each line has its invoice's id, and they're 100, 200, … 800 cents, in A. For each invoice it claims `:merged([id, id, … 8 times], id)`, and writes `id=3600@B`.

`ledger.bridge()` should take about a second, as README.md says of 200,000 rows that move. The stage did only what it may, and each merge takes every record with its id, so there's nothing to choose. The answer was right, but it took 113 s:

| The same input, but | `bridge()` |
|-|-|
| each line has an id of its own | 0.5 s |
| the invoice is written as `3600@A` | 0.6 s |
| as above, `3600@B` | 113 s |
| it's written as `3601@A` | 63 s |
| it's written as `3601@B`, with a tenth of the invoices | 23 s |

README.md says that a search takes about 2 ms. With accounts, an invoice took 4 to 12 ms at 8 lines, and up to 39 ms at 40.

**2. A stage that moved nothing is charged with a wrong move, with just three records.** One stage may `:rename`, `:reject("x")` and `:change("cents")`. It reads `k=10@A k=10@B k=20@B`, claims `:renamed("k", "n")` and `:rejected("k", "x")`, and writes `n=10@B k=21@B`.

It rejected `k=10@A`, renamed `k=10@B`, and repriced `k=20@B` by +1, so the only discrepancy should be the opening's shared id. Two records match n's amount exactly, and README.md says that the one that needs no move is then preferred. None of its limits applies: there's no real move or error, no copy is repriced to another's amount, and the search is tiny. NOTES.md only calls the choice a guess past the search's limits, or beside a real error or move. The program gave:

```text
     -1    -20    s0: rejected (x), 1 time
      0      0    s0: renamed, 1 time
      0    +11    s0: changed cents, 1 time
      0      0  ! s0: moved n from A to B without permission
```
So A shows a wrong move and no rejection, and B shows a rejection of 20 that it never had. With `k=20@B` written instead, the answer is right. A move is also invented without repricing: a stage that may rename and create reads `a=1@A a=1@B`, renames a to n, creates a, and writes `n=1@A a=1@A a=1@B`. Beside the new shared id, which is right, it gets "moved n from B to A without permission".

### Known gaps, for the owner to decide
README.md or NOTES.md allows each of these. I ran each, and it could hurt a user.
1. **The account that lost the money can be called clean.** A stage regroups `a=100@A b=20@B` into x and y, and writes only `x=100@A`. Since the one output that was found is in A, b is said to have moved there, and A takes the loss. If the stage may move from B to A, then B closes empty with no discrepancy. If it may not, it's charged with a move that nothing shows.
2. **Wrong moves can cancel in a regrouping.** `a=5@A b=5@B`, regrouped into `a=5@B b=5@A`, is clean with no permission to move. If the stage may change cents, so is `a=100@A b=20@B` into `x=20@A y=100@B`, and the whole bridge's short statement then has no line at all. Likewise `a=100` split into `x=1000 y=-900` is clean, though SPEC.md says that errors that cancel are both reported.
3. **A regrouping that makes only permitted moves is blamed.** With moves from A to C and B to D permitted, `a=100@A b=20@B` into `x=100@C y=20@D` gets 5 discrepancies. One says "regrouped without permission", though the stage may regroup.
4. **Past the search's limits, nothing in the bridge says that it guessed.** 33 records with one id, each split correctly into net and tax, get no blame. 34 get 34 false "changed cents without permission".
5. **Other guesses among shared ids blame honest stages too.** `k=5@A k=5@B` into `k=5@C k=5@D` gets two wrong moves, though A to D and B to C are permitted. The owner has accepted that one. A permitted repricing of `k=5@A k=7@B` to `k=7@A k=5@B` gets two as well.
6. **A rename onto an id that's in use blames the wrong record.** A stage reads `a=100 b=20`, renames b to a, and writes `a=100`. It's told that it lost a, and raised b by 80.
7. **A report that's sent again under another batch name doubles the totals.** Its ids are listed as shared, so it isn't silent.
8. **One missing output of a large regrouping makes the accounts' statements slow.** With 200,000 rows regrouped into 5,000 accounts, both statements of every account took 38 s, and each account's lists all 200,000 ids. With nothing missing, every account's statements and `items()` took 9 s, which README.md doesn't mention.
9. **The short statement departs from its ticket in two ways.** It keeps a "!" line that comes to zero, which is NOTES.md's open question, and seems right to me. With 200,000 different reasons, it took 7 to 19% longer than the full one.

### Also tried, with nothing wrong
All through a separate caller that reads plans and reports as JSON.
- 20,000 conversions of up to 4 stages, built from a known answer, with planted faults, moves and ids that are reused. The discrepancies, `origins` and `trail` all matched.
- 15,000 senseless ones, with shared ids, empty claims, and the largest and smallest amounts. None panicked.
- For all of those, the full and short statements of the bridge and of each account, read back from their text: the sums, the totals, which discrepancies share a line, their order and the number at the foot.
- Empty reports, empty ids, line breaks and other scripts in ids, and 400,000 discrepancies with their `origins`. An account that's really named "(no account)" prints just like the empty one.

Retries, disputes and the order of reports are proved, so I read those claims and didn't run them.

## 2027-01-09, at 558f74b
Looked where the review above didn't. Found two more bugs among records that share an id. Both need a stage that may change an amount and doesn't. Neither upsets a total. The code hasn't changed, so the two above are still open.

### Bugs
**3. A rejection is shown at the wrong amount, and the rest as a permitted change that never happened.** One stage may `:merge`, `:reject("x")` and `:change("cents")`. It reads `k=10 k=400 b=5`, claims `:merged(["k", "b"], "m")` and `:rejected("k", "x")`, and writes `m=15`. There are no accounts.

10 + 5 is 15, so it merged `k=10`, rejected 400 and changed nothing. README.md says that a claim takes the records that conserve the amounts. It only allows "changes of amount that didn't happen" past the search's limits or beside a real error, and neither applies. The program gave:

```text
     -1      0    s0: merged, 1 time
      0   -390    s0: changed cents, 1 time
     -1    -10    s0: rejected (x), 1 time
```
Neither wrong line is marked "!", so whoever signs is told that 10 cents were rejected. The only warning is the opening's shared id. The answer is right without the permission to change cents, and also with `k=400` in another account than the rest.

Likewise `k=10 k=400 a=1 b=2`, merged into `x=11` and `y=402`, gets changes of -390 and +390. Of 8,000 small honest reports with shared ids, which changed no amount but were permitted to, 3,555 listed a change. So did 139 of 8,000 that only kept, renamed, rejected and created records.

**4. A permission that isn't used gets an honest stage charged with a wrong move.** One stage may `:rename`, `:reject("x")` and `:change("cents")`. It reads `a=1@B d=1@B d=321@A`, claims `:rejected("d", "x")` and `:renamed("a", "d")`, and writes `d=1@B d=321@A`.

It rejected `d=1@B`, put a in its place, and left `d=321@A` alone. That matches every amount and needs no move, so the only discrepancies should be the two for the shared id. Without `:change("cents")`, that's what it gets. With it, the program gave these as well as those two:

```text
      0      0    s0: renamed, 1 time
      0   +320    s0: changed cents, 1 time
     -1   -321    s0: rejected (x), 1 time
      0      0  ! s0: moved d from B to A without permission
```
Unlike in bug 2, the choice is worse in its amounts too, and no limit in README.md covers it.

Here is one more input for bug 2. A stage may rename, reject and create, and reads `a=2@A a=3@A`. It rejects a, renames a to b, creates b, and writes `b=2@B b=3@A`. It's charged with moving b from A to B, though renaming `a=3@A` needs no move.

### Known gaps, for the owner to decide
README.md or NOTES.md allows each of these. I ran each, and it could hurt a user.

10. **A retry that's refused leaves a clean bridge of the old attempt.** Attempt 1 reads and writes `a=100`. Attempt 2 reads `a=100 b=20`, and writes only a, with no amount. `submit` fails, but a collector that logs that and goes on gets a clean bridge of attempt 1. A conflict would have stopped the bridge.
11. **A lost record's amount can pass as permitted.** A stage that may rename and change cents reads `k=10 k=400`, renames k to n, and writes `n=10`. The loss is shown as 10, and the other 390 as a permitted change, though n matches `k=10` exactly. It's a guess beside a real error, but whoever fixes bug 3 should try it. With no shared id, a split of `a=100` into nothing is flagged at 0 cents, and its 100 is a permitted change too.
12. **Ten records are enough to use up the search.** Ten lines with one id, of 100, 200, 400, … 51,200 cents, are merged five each into x and y. Of the 252 honest ways to do that, 21 get two false "changed cents without permission". With random amounts, 119 of 200 are blamed at 12 lines, and 182 at 14. README.md's "up to 100 such records" suggests far more room.
13. **Following every record can take time that grows as the square of the rows,** which README.md doesn't mention. After 40,000 rows are merged into one total, their `trail`s took 18 s, against 0.8 s for 10,000. If 10,000 rows are all renamed to "NULL" and the next stage keeps one, README.md's loop over `origins` takes 16 s, and names all 10,000 for each loss.
14. **An account whose record is claimed twice can be called clean.** A stage reads `a=100@A` and rejects a twice. The discrepancy goes to "(no account)", which no record has, and A has none.

### Also tried, with nothing wrong
All through a separate caller that imports the package.
- 5,000 runs of reports with retries, conflicts and the largest and smallest attempts, each shuffled and repeated in two ways. Both ended in the same bridge or failure, and matched the standing reports sent as one batch a stage, or named the right dispute.
- 32,000 small honest reports with shared ids and no accounts, with one or two measures, and with or without repricing. None was blamed for anything but a shared id.
- `origins` against `trail`, in 20,000 senseless conversions. They nearly always agreed on which items belong to an opening record. In the 85 exceptions, an item's `origins` named a record whose `trail` left it out. The eight that I read were all creations that took that record's id.
- 200,000 batches sent twice, 200 stages, one id in 40,000 accounts, and 200,000 renames from one id or clashing on one. Each bridge took under a second. The demo runs too.
