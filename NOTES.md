# Notes

## Open questions about the spec
None.

## Rules that must always hold
1. The opening count and amounts, adjusted by every listed item, equal the closing ones exactly.
2. Two errors that cancel in the total are still both reported. Only the total of a split, merge or
   regrouping is checked, or its total in each account, so errors inside one of those can cancel.
3. Submitting the same report twice never counts its records twice.
4. Nothing is shown as explained unless its stage is permitted to do it.
5. A discrepancy is listed at the first stage where it appears, and later stages that only carry it
   along aren't blamed. The exception is a wrong choice among records that share an id.
6. A conversion that did only what it may, and said so, has no discrepancies.
7. The same reports give the same bridge or the same failure, even when some of them conflict. It
   doesn't matter in what order they arrive or list their records, or how often they're repeated.
8. There's no bridge while two reports of a batch's highest attempt disagree.
9. Each account opens with what the first stage read in it, and closes with what the last wrote in
   it. Its items bridge the two exactly, and the accounts add up to the whole bridge.
10. Two wrong moves that cancel are both reported, in both accounts. A later stage that only carries
    them along isn't blamed. README.md's limits give the moves that no report can show.
11. An account that no standing report or item has gets no bridge, and never a clean one.
12. Reports without accounts get the items, totals and statement that they would if there were no
    such thing as an account.
13. In a short statement, the opening totals and the lines add up exactly to each stage's totals, and
    to the closing ones.
14. A short statement's totals, and the number of discrepancies at its foot, are those of the full
    statement.
15. If a claim lacks an output and writes only to its inputs' several accounts, none of them is called
    clean.
16. Within the search's limits, a stage that changed no amount and moved nothing, and whose claims
    are true, is shown no change and no move, whatever it's permitted to do. README.md gives those
    limits.

## Other rules
- A report is known by its stage, batch and attempt. Equal contents under two batch names both
  count, and every repeated record is a discrepancy.
- Stages form one line. The opening figures are what the first read, and the closing ones what the
  last wrote. Records that leave the line are rejections, and those that join it are creations.
- A record that one stage wrote and the next never read is listed on arrival at the second.
- Among records that share an id, changes are counted as they're listed: one for each measure, and
  under README.md's rule 3 for each account too.
- A regrouping that rule 3 forbids counts there as needing a move, though none is listed. Of choices
  with equally few changes, one with listed moves is taken before it.
- An input that two claims name goes to the one whose ids sort first.
- Amounts are conserved exactly, with no allowance for rounding.
- Ids, names, accounts and reasons are compared and sorted byte for byte.
- A stage's batches are judged together, so a claim may name records from any of them.
- A higher attempt replaces the whole batch. To withdraw a batch, send an empty higher attempt.
- A split or merge of one record into one is allowed. One with an empty side is always forbidden.
- A claim whose outputs are missing still gets its own item. The missing outputs share one more,
  which takes the claim's whole difference in amounts.
- A claim none of whose inputs were read accounts for no output. It still counts as one of the claims
  that clash on an id. One that lacks only some is matched by the total of those that were read.
- Where several clashing records match no claim, each goes to a claim in its own account if one
  remains. Otherwise they normally go largest first to the claims that remain.
- A record that's rejected and written anyway is listed as both rejected and unexpected.
- A stage isn't told of a shared id that all its records came in with, or that separate claims made
  from the same ids. It is told if they had different sources, even with one in common, or if one
  claim gave a new id to several.
- Opening records that share an id are all counted, and are reported on arrival at the first stage.
- `origins` and `trail` follow ids, so records that share one share their history. They don't follow
  an id through a claim that didn't get its record.
- A move is judged by itself, so it can be permitted when its claim is forbidden, or the reverse.
- A plan may permit moves of accounts that no record has. That doesn't give them a bridge.
- A shared id is listed in the account of each record that has it afterward.
- An item that several accounts list counts as a discrepancy in each, and once in the whole bridge.
- A claim that's checked account by account is listed in each of its records' accounts, even where
  it changes nothing, and so are its missing inputs and outputs. It names all its records in each.
  Each of its changes of an amount names only the records in that account.
- Under README.md's rule 3, a regrouping with no inputs counts its unwritten outputs in the first of
  its outputs' accounts.
- In an account's statement, moves from A to B and from B to A get a line each.
- In a short statement, a shared line stands where its first item would. An account's counts only
  that account's items, so a kind that occurs once there keeps its ids.
- A short statement leaves out a permitted line whose figures all come to zero, even if its items
  only cancel.
- The text of a change of an amount names its account, unless that's the empty one. A line that
  several changes share names none.
- Text shows the account whose name is empty as "(no account)".
