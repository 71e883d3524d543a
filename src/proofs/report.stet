// Why the same contents always sort the same way.

part of report

// Sorting leaves no trace of the order that things were in.
internal proof fn one_order(a: Work, b: Work) {
  require a.is_in_order(), b.is_in_order(), a.holds(b.inputs, b.outputs, b.transfers)
  claim a == b

  permutation_sorted(a.inputs, b.inputs, (x, y) => x < y)
  permutation_sorted(a.outputs, b.outputs, (x, y) => x < y)
  permutation_sorted(a.transfers, b.transfers, (x, y) => x.is_before(y))
}

internal proof fn same_work(
  a: Work,
  b: Work,
  a_reports: [Report],
  b_reports: [Report],
  stage: Str,
) {
  require a.is_work_of(a_reports, stage),
    b.is_work_of(b_reports, stage),
    tell_alike(a_reports, b_reports, stage)
  claim a == b

  one_order(a, b)
}
