fn histogram_of(member_count: MemberCount, cases: [(u32, u32)]) -> List<F64> {
  var tally = RankTally.new(member_count)
  for (below, tied) in cases { tally.add(below, tied) }
  histogram(tally.counts(), member_count)
}

test "an observation with no tie has one rank" {
  expect histogram_of(3, [(0, 0), (3, 0), (3, 0), (1, 0)]) == [1.0, 1.0, 0.0, 2.0]
}

test "a tie is shared among the ranks that it could have" {
  expect histogram_of(3, [(1, 1)]) == [0.0, 0.5, 0.5, 0.0]
  expect histogram_of(3, [(0, 1), (2, 1), (2, 0)]) == [0.5, 0.5, 1.5, 0.5]
}

test "a dry day that every member forecast favors no rank" {
  expect histogram_of(3, [(0, 3)]) == [0.25, 0.25, 0.25, 0.25]
}

test "no cases give an empty histogram" { expect histogram_of(2, []) == [0.0, 0.0, 0.0] }

test "no case is lost, and their order doesn't matter" (picks: List<(u8, u8)>) {
  cases = picks.map(((a, b)) => (u32(a % 8), u32(b % (8 - a % 8))))
  bins = histogram_of(7, cases)
  expect bins == histogram_of(7, cases.reversed())

  var total = 0.0
  for bin in bins { total += bin }
  expect (total - F64(cases.size)).abs() < 1e-9
}
