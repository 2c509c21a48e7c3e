import math
import random

test "the limits that the build works out are the ones that a report would" {
  (member_count, spread_tolerance) = (each(2..110), each(1.15, 1.2))
  expect tolerated_by(Policy { spread_tolerance }, member_count)
    == Tolerated.of(member_count, spread_tolerance)
}

// Moves a percentage of one rank's cases up by some ranks.
type Move { from: u8, distance: u8, percent: u8 }

// Whatever the weather's distribution, and however much a bias varies, forecasts that are too low
// only ever move observations to higher ranks. Those that are too high give the mirror image.
test "a bias of any shape is never taken for a wrong spread" (rank_count: u8, moves: List<Move>) {
  size = 3 + Int(rank_count) % 60
  var bins = List.filled(size, each(10.0, 1000.0, 1e6))
  for move in moves {
    from = Int(move.from) % size
    moved = (bins[from] * F64(move.percent % 101) / 100.0).floor()
    bins[from] -= moved
    bins[min(from + move.distance, size - 1)] += moved
  }

  for histogram in [bins, bins.reversed()] {
    expect of_untied(histogram).confidence is :about_right | :unclear
  }
}

// Diagnoses a histogram that has no ties, with each rank's cases rounded to a whole number.
fn of_untied(histogram: [F64], policy: Policy = Policy {}) -> Diagnosis {
  bins = histogram.map(bin => bin.round())
  counts = List.filled_by(bins.size, below => {
    RankCount { below, tied: 0, cases: bins[below].to_int() else panic("it's whole") }
  })

  diagnose_ranks(counts, bins, policy)
}

// So many cases that chance explains next to nothing.
const plenty = 1e14

// The histogram of plenty of cases with unbiased normal errors, for members that have `spread`
// times the right spread. It goes through the observation's errors, and counts the ways for each
// number of members to be below.
fn normal_ranks(member_count: Size, spread: F64) -> List<F64> {
  var bins = List.filled(member_count + 1, 0.0)
  step = 0.05 * min(spread, 1.0)
  var error = -8.0
  while error < 8.0 {
    cases = plenty * step * (-error * error / 2.0).exp() / math.tau.sqrt()
    below = (-error / spread / F64(2).sqrt()).erfc() / 2.0
    var ways = 1.0
    for rank, edit bin in bins {
      bin += cases * ways * below.powi(rank) * (1.0 - below).powi(member_count - rank)
      ways *= F64(member_count - rank) / F64(rank + 1)
    }

    error += step
  }

  bins
}

test "normal ranks are flat for the right spread, and end in 1.9% to 5% within the tolerance" {
  expect normal_ranks(30, 1.0).all(bin => (31.0 * bin / plenty - 1.0).abs() < 1e-9)
  expect (normal_ranks(30, 1.15)[0] / plenty).round_to(3) == 0.019
  expect (normal_ranks(30, 1.0 / 1.15)[0] / plenty).round_to(3) == 0.05
}

test "with enough cases, a spread is named if it's past the tolerance, and else cleared" (
  seed: u32,
) {
  var rng = random.new(seed)
  member_count = 2 + rng.below([5, 50][rng.below(2)])
  tolerance = 1.02 + 3.0 * rng.float().powi(2)
  policy = Policy { spread_tolerance: tolerance }
  for factor in [tolerance / 1.001, 1.001 * tolerance, tolerance.pow(2.0 * rng.float())] {
    too_wide = of_untied(normal_ranks(member_count, factor), policy).confidence
    too_narrow = of_untied(normal_ranks(member_count, 1.0 / factor), policy).confidence
    expect too_wide == if factor > tolerance { Confidence.underconfident } else { :about_right }
    expect too_narrow == if factor > tolerance { Confidence.overconfident } else { :about_right }
  }
}

// Any spread that's wide enough would leave the quarters empty, so none can be ruled out.
test "empty quarters aren't cleared under any tolerance" {
  side = List.filled(each(15, 5000), 0.0)
  policy = Policy { spread_tolerance: each(2.0, 100.0, F64.max_value()) }
  expect of_untied(side + [plenty] + side, policy).confidence is :underconfident | :unclear
}

// Large misses fill an outermost rank from anywhere, and a stray member empties it into the next.
fn disturb_bottom(edit bins: [F64], edit rng: random.Rng) {
  if rng.chance(0.7) {
    missed = 0.15 * rng.float().powi(2)
    for edit bin in bins { bin *= 1.0 - missed }
    bins[0] += missed * plenty
  } else {
    moved = rng.float() * bins[0]
    bins[0] -= moved
    bins[1] += moved
  }
}

test "no verdict goes against the outermost ranks, whatever the others hold" (seed: u32) {
  var rng = random.new(seed)
  (member_count, tolerance) = (2 + rng.below(50), [1.05, 1.15, 1.5, 2.0][rng.below(4)])
  fewest = normal_ranks(member_count, tolerance)[0]
  most = normal_ranks(member_count, 1.0 / tolerance)[0]
  undisturbed = normal_ranks(member_count, 0.8 + 1.5 * rng.float())
  for _ in 0..50 {
    var bins = copy undisturbed
    disturb_bottom(edit bins, edit rng)
    bins.reverse()
    disturb_bottom(edit bins, edit rng)

    ends = [bins[0], bins[member_count]]
    confidence = of_untied(bins, Policy { spread_tolerance: tolerance }).confidence
    if ends.all(end => end > 1.001 * most) { expect confidence == :overconfident }
    if confidence is :about_right { expect ends.all(end => fewest / 1.001 < end < 1.001 * most) }
    if confidence is :underconfident {
      expect ends[0] + ends[1] < 1.001 * 2.0 * plenty / F64(bins.size)
    }
  }
}

// Thirty members' cases, with these many at the outermost ranks. Their neighbors make up the
// difference, so that the quarters look right.
fn with_ends(per_rank: F64, bottom: F64, top: F64) -> List<F64> {
  var bins = List.filled(31, per_rank)
  bins[..2].copy_from([bottom, 2.0 * per_rank - bottom])
  bins[29..].copy_from([2.0 * per_rank - top, top])
  bins
}

// Of 31,000 cases, the default tolerance explains 590 to 1,563 at each end.
test "an outermost rank only counts once it's clearly past the tolerance" {
  (bottom, top, confidence) = each(
    (1600.0, 1600.0, Confidence.about_right),
    (560.0, 560.0, Confidence.about_right),
    (1700.0, 1700.0, Confidence.overconfident),
    (1700.0, 1600.0, Confidence.unclear),
    (1000.0, 500.0, Confidence.unclear),
    (500.0, 500.0, Confidence.unclear),
  )

  expect of_untied(with_ends(1000.0, bottom, top)).confidence == confidence
}

test "the policy says how clear crowded ends have to be" {
  policy = each(Policy { cases_per_sample: 3.0 }, Policy { standard_errors: 4.0 })
  expect of_untied(with_ends(1000.0, 1700.0, 1700.0), policy).confidence == :about_right
}

test "crowded ends are unclear with over 80% of the cases in one half" {
  expect of_untied([8000.0] + List.filled(29, 0.0) + [2000.0]).confidence == :overconfident
  expect of_untied([8001.0] + List.filled(29, 0.0) + [2000.0]).confidence == :unclear
}

test "a miss at each end is too little to blame a large ensemble for" {
  expect of_untied([1.0] + List.filled(999, 0.0) + [1.0]).confidence == :unclear
}
