// Few values, so that ties are common, and all of the odd ones.
const values: [F32] = [
  0.0,
  -0.0,
  1.0,
  -1.0,
  1e-45,
  F32.max_value(),
  F32.min_value(),
  F32.infinity(),
  F32.nan(),
]

fn row_of(picks: [u8; 6]) -> List<F32> { picks.map(pick => values[Int(pick) % values.size]) }

test "each lane counts its own case" {
  result =
    measure<3, 1>([[9.0, 1.0, 0.0, 5.0], [9.0, 3.0, -0.0, 6.0]], [9.0, 2.0, 0.0, 7.0], [3.0], 1, 0)
  expect result.below == [1, 0, 2]
  expect result.tied == [0, 2, 0]
  expect result.under == [[1, 2, 0]]
}

test "the error is the mean minus the observation" {
  result = measure<2, 1>([[1.0, 4.0], [2.0, 4.0], [6.0, 4.0]], [1.0, 5.0], [0.0], 0, 0)
  expect result.error == [2.0, -1.0]
  expect result.variance == [7.0, 0.0]
}

test "a small spread isn't lost beside a large value" {
  result = measure<1, 1>([[101_325.0], [101_325.0078125]], [101_325.0], [0.0], 0, 0)
  expect result.variance[0] == 0.0078125 * 0.0078125 / 2.0
}

// The claims on the two functions do the checking.
test "ties, extremes and missing values" (two: [[u8; 6]; 2], more: List<[u8; 6]>, seen: [u8; 6]) {
  rows = two.map(row_of) + more.map(row_of)
  var members = List<[F32]>()
  for row in rows { members.push(row) }
  _ = measure<4, 2>(members, row_of(seen), [0.0, 1e-45], 2, 0)
  _ = count_under<4>(members, F32.infinity(), 2)
}
