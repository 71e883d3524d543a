# Notes

## Open questions about the spec
- **What makes two reports "the same"?** We take a report's stage, batch name and attempt number as
  its identity. Equal contents under two batch names may mean that the rows really were converted
  twice, so both count, and every repeated record is reported as a discrepancy.
- **Can a conversion branch?** We take it to be one line of stages, each reading what the one before
  it wrote. Records that leave the line are rejections, and those that join it are creations.
- **Where do the opening and closing figures come from?** They are what the first stage read and
  what the last stage wrote. An independent extract of the source or the target is one more stage.
- **Whose fault is a record that one stage wrote and the next never read?** We list it under the
  stage that should have read it, and mark it as found on arrival.

## Rules that must always hold
1. The opening count and amounts, adjusted by every listed item, equal the closing ones exactly.
2. Two errors that cancel in the total are still both reported.
3. Submitting the same report twice never counts its records twice.
4. Nothing is shown as explained unless its stage is permitted to do it.
5. A discrepancy is listed at the first stage where it appears, and later stages that only carry it
   along aren't blamed.
6. A conversion that did only what it may, and said so, has no discrepancies.
7. The order in which reports arrive, or list their records, doesn't change the bridge.
