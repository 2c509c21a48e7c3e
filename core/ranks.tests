fn histogram_of(member_count: MemberCount, cases: [(u32, u32)]) -> List<F64> {
  var tally = RankTally.new(member_count)
  for (below, tied) in cases { tally.add(:valley, below, tied) }
  histogram(tally.counts(:valley), member_count)
}

test "an observation with no tie has one rank" {
  expect histogram_of(3, [(0, 0), (3, 0), (3, 0), (1, 0)]) == [1.0, 1.0, 0.0, 2.0]
}

test "a tie is shared among the ranks that it could have" {
  expect histogram_of(3, [(1, 1)]) == [0.0, 0.5, 0.5, 0.0]
  expect histogram_of(3, [(0, 1), (2, 1), (2, 0)]) == [0.5, 0.5, 1.5, 0.5]
}

test "a dry day that every member forecast favors no rank" {
  expect histogram_of(3, [(0, 3)]) == [0.25, 0.25, 0.25, 0.25]
}

test "no cases give an empty histogram" { expect histogram_of(2, []) == [0.0, 0.0, 0.0] }

test "no case is lost, and their order doesn't matter" (picks: List<(u8, u8)>) {
  cases = picks.map(((a, b)) => (u32(a % 8), u32(b % (8 - a % 8))))
  bins = histogram_of(7, cases)
  expect bins == histogram_of(7, cases.reversed())

  var total = 0.0
  for bin in bins { total += bin }
  expect (total - F64(cases.size)).abs() < 1e-9
}

// The tables can grow for all these ties, for some of them, or not at all.
test "each case is counted once, and nowhere else" (picks: List<(Terrain, u8, u8)>) {
  member_count = each(20, 4000, 20_000)
  cases = picks.map(((terrain, below, tied)) => (terrain, u32(below % 4), u32(tied % 6)))
  var tally = RankTally.new(member_count)
  for (terrain, below, tied) in cases { tally.add(terrain, below, tied) }

  for terrain in Terrain.all {
    var expected = List<RankCount>()
    for tied in 0..6 {
      for below in 0..4 {
        count = cases.count(case => case == (terrain, u32(below), u32(tied)))
        if count > 0 { expected.push(RankCount { below, tied, cases: count }) }
      }
    }

    expect tally.counts(terrain) == expected
  }
}

fn tally_of(member_count: MemberCount, picks: [(Terrain, u8, u8)]) -> RankTally {
  var tally = RankTally.new(member_count)
  for (terrain, below, tied) in picks { tally.add(terrain, u32(below % 4), u32(tied % 6)) }
  tally
}

// Either table may have more rows, and either tally may have cases past its table.
test "a merged tally counts as one that had all the cases" (
  first: List<(Terrain, u8, u8)>,
  second: List<(Terrain, u8, u8)>,
) {
  member_count = each(20, 4000, 20_000)
  var merged = tally_of(member_count, first)
  merged.merge(tally_of(member_count, second))
  whole = tally_of(member_count, first + second)
  for terrain in Terrain.all { expect merged.counts(terrain) == whole.counts(terrain) }
}
