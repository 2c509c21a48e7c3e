import random

test "a rough finding is the exact one, and most findings can be rough" (seed: u32) {
  var rng = random.new(seed), rough_count = 0
  for _ in 0..50 {
    // The histogram is anywhere from a dome to a bowl, and may slope.
    (size, cases) = (3 + rng.below(50), F64(10).powi(1 + rng.below(5)))
    (curve, slope) = (2.0 * rng.float() - 0.5, 0.5 * rng.float())
    bins = List.filled_by(size, rank => {
      place = 2.0 * F64(rank) / F64(size - 1) - 1.0
      cases * (1.0 + curve * place * place + slope * place)
    })

    tolerance = [1.0, 1.01, 1.15, 2.0][rng.below(4)]
    tolerated = Interval { low: 1.0 / tolerance, high: tolerance }
    tails = Tails.of(bins, max(1, size / 4), Policy {})
    rough = tails.rough_finding(tolerated) else continue
    expect rough == tails.relative_spread().against(tolerated)
    rough_count += 1
  }

  expect rough_count >= 20
}

// Moves a percentage of one rank's cases up by some ranks.
type Move { from: u8, distance: u8, percent: u8 }

// Whatever the weather's distribution, and however much a bias varies, forecasts that are too low
// only ever move observations to higher ranks. Those that are too high give the mirror image.
test "a bias of any shape is never taken for a wrong spread" (rank_count: u8, moves: List<Move>) {
  size = 3 + Int(rank_count) % 60
  var bins = List.filled(size, each(10.0, 1000.0, 1e6))
  for move in moves {
    from = Int(move.from) % size
    moved = (bins[from] * F64(move.percent % 101) / 100.0).floor()
    bins[from] -= moved
    bins[min(from + move.distance, size - 1)] += moved
  }

  for histogram in [bins, bins.reversed()] {
    counts = List.filled_by(size, below => {
      RankCount { below, tied: 0, cases: histogram[below].to_int() else panic("it's whole") }
    })

    expect of_ranks(counts, histogram, Policy {}).confidence is :about_right | :unclear
  }
}
