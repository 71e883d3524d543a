# Reviews

## 2027-01-09, at 1c3b925
Found two bugs, both among records that share an id. Neither upsets a total. `a=100@A` is the record a, with 100 cents, in account A.

### Bugs
**1. Merging rows that share an id takes minutes, if the result moves or is wrong.** One stage may `:merge` and `:move("A", "B")`. It reads 25,000 invoices of 8 lines each, 200,000 rows in all. Each line has its invoice's id, and they're 100, 200, … 800 cents, in A. For each invoice it claims `:merged([id, id, … 8 times], id)`, and writes `id=3600@B`.

`ledger.bridge()` should take about a second, as README.md says of 200,000 rows that move. The stage did only what it may, and each merge takes every record with its id, so there's nothing to choose. The answer was right, but it took 113 s:

| The same input, but | `bridge()` |
|-|-|
| each line has an id of its own | 0.5 s |
| the invoice is written as `3600@A` | 0.6 s |
| as above, `3600@B` | 113 s |
| it's written as `3601@A` | 63 s |
| it's written as `3601@B`, with a tenth of the invoices | 23 s |

README.md says that a search takes about 2 ms. With accounts, an invoice took 4 to 12 ms at 8 lines, and up to 39 ms at 40.

**2. A stage that moved nothing is charged with a wrong move, with just three records.** One stage may `:rename`, `:reject("x")` and `:change("cents")`. It reads `k=10@A k=10@B k=20@B`, claims `:renamed("k", "n")` and `:rejected("k", "x")`, and writes `n=10@B k=21@B`.

It rejected `k=10@A`, renamed `k=10@B`, and repriced `k=20@B` by +1, so the only discrepancy should be the opening's shared id. Two records match n's amount exactly, and README.md says that the one that needs no move is then preferred. None of its limits applies: there's no real move or error, no copy is repriced to another's amount, and the search is tiny. NOTES.md only calls the choice a guess past the search's limits, or beside a real error or move. The program gave:

```text
     -1    -20    s0: rejected (x), 1 time
      0      0    s0: renamed, 1 time
      0    +11    s0: changed cents, 1 time
      0      0  ! s0: moved n from A to B without permission
```
So A shows a wrong move and no rejection, and B shows a rejection of 20 that it never had. With `k=20@B` written instead, the answer is right. A move is also invented without repricing: a stage that may rename and create reads `a=1@A a=1@B`, renames a to n, creates a, and writes `n=1@A a=1@A a=1@B`. Beside the new shared id, which is right, it gets "moved n from B to A without permission".

### Known gaps, for the owner to decide
README.md or NOTES.md allows each of these. I ran each, and it could hurt a user.
1. **The account that lost the money can be called clean.** A stage regroups `a=100@A b=20@B` into x and y, and writes only `x=100@A`. Since the one output that was found is in A, b is said to have moved there, and A takes the loss. If the stage may move from B to A, then B closes empty with no discrepancy. If it may not, it's charged with a move that nothing shows.
2. **Wrong moves can cancel in a regrouping.** `a=5@A b=5@B`, regrouped into `a=5@B b=5@A`, is clean with no permission to move. If the stage may change cents, so is `a=100@A b=20@B` into `x=20@A y=100@B`, and the whole bridge's short statement then has no line at all. Likewise `a=100` split into `x=1000 y=-900` is clean, though SPEC.md says that errors that cancel are both reported.
3. **A regrouping that makes only permitted moves is blamed.** With moves from A to C and B to D permitted, `a=100@A b=20@B` into `x=100@C y=20@D` gets 5 discrepancies. One says "regrouped without permission", though the stage may regroup.
4. **Past the search's limits, nothing in the bridge says that it guessed.** 33 records with one id, each split correctly into net and tax, get no blame. 34 get 34 false "changed cents without permission".
5. **Other guesses among shared ids blame honest stages too.** `k=5@A k=5@B` into `k=5@C k=5@D` gets two wrong moves, though A to D and B to C are permitted. The owner has accepted that one. A permitted repricing of `k=5@A k=7@B` to `k=7@A k=5@B` gets two as well.
6. **A rename onto an id that's in use blames the wrong record.** A stage reads `a=100 b=20`, renames b to a, and writes `a=100`. It's told that it lost a, and raised b by 80.
7. **A report that's sent again under another batch name doubles the totals.** Its ids are listed as shared, so it isn't silent.
8. **One missing output of a large regrouping makes the accounts' statements slow.** With 200,000 rows regrouped into 5,000 accounts, both statements of every account took 38 s, and each account's lists all 200,000 ids. With nothing missing, every account's statements and `items()` took 9 s, which README.md doesn't mention.
9. **The short statement departs from its ticket in two ways.** It keeps a "!" line that comes to zero, which is NOTES.md's open question, and seems right to me. With 200,000 different reasons, it took 7 to 19% longer than the full one.

### Also tried, with nothing wrong
All through a separate caller that reads plans and reports as JSON.
- 20,000 conversions of up to 4 stages, built from a known answer, with planted faults, moves and ids that are reused. The discrepancies, `origins` and `trail` all matched.
- 15,000 senseless ones, with shared ids, empty claims, and the largest and smallest amounts. None panicked.
- For all of those, the full and short statements of the bridge and of each account, read back from their text: the sums, the totals, which discrepancies share a line, their order and the number at the foot.
- Empty reports, empty ids, line breaks and other scripts in ids, and 400,000 discrepancies with their `origins`. An account that's really named "(no account)" prints just like the empty one.

Retries, disputes and the order of reports are proved, so I read those claims and didn't run them.
