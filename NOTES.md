# Notes

## Open questions about the spec
None.

## Rules that must always hold
1. The opening count and amounts, adjusted by every listed item, equal the closing ones exactly. That
   goes for each account too, from what the first stage read in it to what the last wrote in it, and
   the accounts add up to the whole bridge. A statement's lines add up exactly to each stage's totals,
   and a short one has the full one's totals and number of discrepancies.
2. Two errors that cancel are still both reported, and two wrong moves are reported in both accounts.
   The exceptions are errors inside one split, merge or regrouping, of which only the totals are
   checked, and the moves that README.md says no report can show.
3. The same reports give the same bridge or the same failure, even when some of them conflict. It
   doesn't matter in what order they arrive or list their records, and a report that's repeated never
   counts twice.
4. There's no bridge while two reports of a batch's highest attempt disagree.
5. Nothing is shown as explained unless its stage is permitted to do it.
6. A discrepancy is listed at the first stage where it appears, and later stages that only carry it
   along aren't blamed. The exception is a wrong choice among records that share an id.
7. A conversion that did only what it may, and said so, has no discrepancies.
8. Within the search's limits, which README.md gives, a stage that changed no amount and moved nothing,
   and whose claims are true, is shown no change and no move, whatever it's permitted to do.
9. An account that no standing report or item has gets no bridge, and never a clean one.
10. If a claim lacks an output and writes only to its inputs' several accounts, none of them is called
    clean.

## Other rules
### Reports and claims
- Amounts are conserved exactly, with no allowance for rounding.
- Ids, names, accounts and reasons are compared and sorted byte for byte.
- A stage's batches are judged together, so a claim may name records from any of them.
- A higher attempt replaces the whole batch, so an empty one withdraws it.
- A split or merge of one record into one is allowed. One with an empty side is always forbidden.
- A claim whose outputs are missing still gets its own item. The missing outputs share one more,
  which takes the claim's whole difference in amounts.
- A claim none of whose inputs were read accounts for no output.
- A record that's rejected and written anyway is listed as both rejected and unexpected.

### Shared ids
- Opening records that share an id are all counted, and are reported on arrival at the first stage.
- A stage isn't told of a shared id that all its records came in with, or that separate claims made
  from the same ids. It is told if they had different sources, even with one in common, or if one
  claim gave a new id to several.
- A shared id is listed in the account of each record that has it afterward.
- In choosing among records that share an id, changes are counted as they're listed: one for each
  measure, and for each account too if the claim is checked account by account.
- A regrouping that's forbidden for writing to a new account counts there as needing a move, though
  none is listed. Of choices with equally few changes, one with listed moves is taken before it.
- A claim none of whose inputs were read still counts as one of the claims that clash on an id. One
  that lacks only some is matched by the total of those that were read.
- Clashing records that match no claim in amounts or account normally go largest first to the claims
  that remain.
- `origins` and `trail` follow ids, so records that share one share their history. They don't follow
  an id through a claim that didn't get its record.

### Accounts
- A move is judged by itself, so it can be permitted when its claim is forbidden, or the reverse.
- A plan may permit moves of accounts that no record has.
- An item that several accounts list counts as a discrepancy in each, and once in the whole bridge.
- A claim that's checked account by account is listed in each of its records' accounts, even where
  it changes nothing, and so are its missing inputs and outputs. Each of its changes of an amount
  names only the records in that account.
- If such a claim has no inputs, its unwritten outputs are counted in the first of its outputs'
  accounts.

### Statements and text
- In an account's statement, permitted moves from A to B and from B to A get a line each.
- In a short statement, a shared line stands where its first item would. An account's counts only
  that account's items, so a kind that occurs once there keeps its ids.
- The text of a change of an amount names its account, unless that's the empty one. A line that
  several changes share names none.
- Text shows the account whose name is empty as "(no account)".
