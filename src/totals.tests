test "each measure is totaled by itself" {
  records = [Record { id: "a", amounts: [5, 1] }, Record { id: "b", amounts: [-7, 2] }]
  expect Totals.of(records, 2) == Totals { records: 2, amounts: [-2, 3] }
  expect Totals.of([], 2) == Totals { records: 0, amounts: [0, 0] }
}

test "totals are exact beyond the range of one amount" {
  most = Record { id: "a", amounts: [Int.max_value()] }
  least = Record { id: "b", amounts: [Int.min_value()] }
  high = Totals.of([most, most], 1)
  low = Totals.of([least], 1)
  expect high.minus(low) == Totals { records: 1, amounts: [27_670_116_110_564_327_422] }
  expect high.plus(low) == Totals { records: 3, amounts: [9_223_372_036_854_775_806] }
}
