# Notes

## Open questions about the spec
- **What makes two reports "the same"?** We take a report's stage, batch name and attempt number as
  its identity. Equal contents under two batch names may mean that the rows really were converted
  twice, so both count, and every repeated record is reported as a discrepancy.
- **Should a refused report show in the bridge?** If two reports of one attempt conflict, `submit`
  fails and the first stands. A caller that ignores the failure gets a bridge that can be clean, and
  that depends on which came first, which is an exception to rule 7. The alternative is for
  `bridge` to fail until a higher attempt settles it.
- **Must errors inside one claim be found?** Only the total of a split, merge or regrouping is
  checked, so two of its outputs can be out by opposite amounts unseen, which is an exception to
  rule 2. To find those, a claim would have to say how the amounts were divided.
- **Can a conversion branch?** We take it to be one line of stages, each reading what the one before
  it wrote. Records that leave the line are rejections, and those that join it are creations.
- **Where do the opening and closing figures come from?** They are what the first stage read and
  what the last stage wrote. An independent extract of the source or the target is one more stage.
- **Whose fault is a record that one stage wrote and the next never read?** We list it under the
  stage that should have read it, and mark it as found on arrival.
- **Which record does a claim mean, if several share its id?** The shared id is a discrepancy in
  itself, and we take whichever records conserve the amounts. That needs a search, which has limits
  (see README.md). Past them, or beside a real error in the same records, we may guess wrong and list
  changes of amount that didn't happen, which is an exception to rule 5. The alternatives are to
  mark those items as uncertain, or to have claims name records by something unique.
- **Which claim gets a record that two claims name?** The one whose ids sort first, whatever the
  amounts. So if two records are renamed to one id and the second overwrites the first, we list the
  first as changed and the second as never written. The alternative is to go by the amounts.

## Rules that must always hold
1. The opening count and amounts, adjusted by every listed item, equal the closing ones exactly.
2. Two errors that cancel in the total are still both reported.
3. Submitting the same report twice never counts its records twice.
4. Nothing is shown as explained unless its stage is permitted to do it.
5. A discrepancy is listed at the first stage where it appears, and later stages that only carry it
   along aren't blamed.
6. A conversion that did only what it may, and said so, has no discrepancies.
7. The order in which reports arrive, or list their records, doesn't change the bridge.

## Other rules
- Amounts are conserved exactly, with no allowance for rounding.
- Ids, names and reasons are compared byte for byte.
- A stage's batches are judged together, so a claim may name records from any of them.
- A higher attempt replaces the whole batch. To withdraw a batch, send an empty higher attempt.
- A split or merge of one record into one is allowed. One with an empty side is always forbidden.
- A claim whose outputs are missing still gets its own item. The missing outputs share one more,
  which takes the claim's whole difference in amounts.
- A claim none of whose inputs were read accounts for no output.
- A record that's rejected and written anyway is listed as both rejected and unexpected.
- A stage isn't told of a shared id that all its records came in with, or that separate claims made
  from the same ids. It is told if they had different sources, even with one in common, or if one
  claim gave a new id to several.
- Opening records that share an id are all counted, and are reported on arrival at the first stage.
- `origins` and `trail` follow ids, so records that share one share their history. They don't follow
  an id through a claim that didn't get its record.
