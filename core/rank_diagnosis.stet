// Names the faults that an ensemble's rank histogram shows.
import math { sum }
import ./diagnosis { Bias, Confidence, Diagnosis, bias_of_halves }
import ./evidence { Finding, Interval, normal_quantile, rough_normal_quantile }
import ./policy { Frequency, Policy }
import ./ranks { RankCount }
import ./spread { Tolerated, quarter_width }

// With more of the observations than this on one side of the ensemble, what its ranks seem to say
// about its spread may come from the bias alone.
const lopsided_share = 0.8

// `bins` is the histogram of the counts. They leave out the cases in which every member ties.
pub fn diagnose_ranks(counts: [RankCount], bins: [F64], policy: Policy) -> Diagnosis {
  member_count = bins.size - 1

  // If there's a middle rank, half of it is on each side.
  half = bins.size / 2
  middle = sum(bins[half..bins.size - half]) / 2.0
  lower = sum(bins[..half]) + middle
  upper = sum(bins[bins.size - half..]) + middle
  cases = lower + upper

  bias: Bias = match bias_of_halves(lower, upper, policy) {
    :unbiased if has_many_wide_ties(counts, member_count) => :unclear
    found => found
  }

  if max(lower, upper) > lopsided_share * cases { return Diagnosis { bias, confidence: :unclear } }

  tolerated = tolerated_by(policy, member_count)

  // Large misses crowd the outermost ranks, and the quarters can look right in spite of them.
  outermost = Tails.of(bins, 1, policy)
  ends = outermost.against(tolerated.outermost)
  if ends.all(end => end is :over) { return Diagnosis { bias, confidence: :overconfident } }

  quarters = Tails.of(bins, quarter_width(member_count), policy)
  spread = quarters.rough_finding(tolerated.relative_spread)
    else quarters.relative_spread().against(tolerated.relative_spread)

  // With wide ties or skewed weather, such as wind, a bias changes the relative spread too. So a
  // fault has to show at both ends, as a bias never does, and an all-clear needs a bias ruled out.
  confidence: Confidence = match spread {
    :under if shows_at_both_ends([quarters, outermost], :over) => :overconfident
    :over if are_too_many_outside(bins, policy) => :unclear
    :over if shows_at_both_ends([quarters, outermost], :under) => :underconfident
    :within if ends.any(end => end is :under | :over) => :unclear
    :within if bias is :unbiased => :about_right
    else => :unclear
  }

  Diagnosis { bias, confidence }
}

// Whether the observation ties with at least half of the members in over 5% of the cases. Such ties
// are shared out so widely that they can even out any fault of the other cases.
fn has_many_wide_ties(counts: [RankCount], member_count: Int) -> Bool {
  wide = counts.sum(count => if 2 * count.tied >= member_count { count.cases } else { 0 })
  wide > counts.sum(count => count.cases) / 20
}

// Whether the two outermost ranks together clearly hold more than a sound ensemble's would.
fn are_too_many_outside(bins: [F64], policy: Policy) -> Bool {
  (outside, inside) = (bins[0] + bins[bins.size - 1], sum(bins[1..bins.size - 1]))
  chance = 2.0 / F64(bins.size)
  policy.against_chance(Frequency { hits: outside, misses: inside, chance }) is :over
}

// A bias leaves too few cases at one end and too many at the other, however many ranks are taken.
// So each end may show the finding in any of the tails.
fn shows_at_both_ends(all: [Tails], finding: Finding) -> Bool {
  all.any(tails => tails.policy.against_chance(tails.bottom) == finding)
    and all.any(tails => tails.policy.against_chance(tails.top) == finding)
}

// Working these out takes ten times as long as the rest of a report, so the build does it for the
// default tolerance and the usual ensembles, from 2 members up.
const usually_tolerated: List<Tolerated> =
  List.filled_by(100, index => Tolerated.of(index + 2, Policy {}.spread_tolerance))

fn tolerated_by(policy: Policy, member_count: Size) -> Tolerated {
  is_default = policy.spread_tolerance == Policy {}.spread_tolerance
  if is_default and usually_tolerated.get(member_count - 2) is some(known) { return known }

  Tolerated.of(member_count, policy.spread_tolerance)
}

// The cases in some ranks at each end of a histogram, and the policy that they're judged by.
type Tails { bottom: Frequency, top: Frequency, policy: Policy }

fn Tails.of(bins: [F64], width: Size, policy: Policy) -> Tails {
  (top_start, chance) = (bins.size - width, F64(width) / F64(bins.size))
  Tails {
    bottom: Frequency { hits: sum(bins[..width]), misses: sum(bins[width..]), chance },
    top: Frequency { hits: sum(bins[top_start..]), misses: sum(bins[..top_start]), chance },
    policy,
  }
}

fn Tails.against(self, tolerated: Interval) -> [Finding; 2] {
  [@policy.against_tolerance(@bottom, tolerated), @policy.against_tolerance(@top, tolerated)]
}

// Measures the ensemble's spread against the spread that it should have, which gives 1. A bias
// alone puts more cases in the two tails together. But if the errors are normal, it moves one as
// far up as the other down on that distribution's scale, so it drops out of their sum.
fn Tails.relative_spread(self) -> Interval {
  (bottom, top) = (@policy.share(@bottom), @policy.share(@top))

  // This is negative, so the high ends of the shares give the low end of the result.
  flat = 2.0 * normal_quantile(@bottom.chance)
  Interval {
    low: (normal_quantile(bottom.high) + normal_quantile(top.high)) / flat,
    high: (normal_quantile(bottom.low) + normal_quantile(top.low)) / flat,
  }
}

// Compares the relative spread with what's tolerated, by rough quantiles. Returns none if the exact
// ones could give another finding.
fn Tails.rough_finding(self, tolerated: Interval) -> Finding? {
  (bottom, top) = (@policy.share(@bottom), @policy.share(@top))
  low = try @rough_spread(bottom.high, top.high)
  high = try @rough_spread(bottom.low, top.low)
  widest = Interval { low: low.low, high: high.high }.against(tolerated)
  narrowest = Interval { low: low.high, high: high.low }.against(tolerated)
  if widest == narrowest { widest } else { none }
}

// Returns an interval that holds one end of the relative spread.
fn Tails.rough_spread(self, bottom_share: F64, top_share: F64) -> Interval? {
  bottom = try rough_normal_quantile(bottom_share)
  top = try rough_normal_quantile(top_share)
  flat = try rough_normal_quantile(@bottom.chance)
  (least, most) = (bottom.low + top.low, bottom.high + top.high)
  Interval {
    low: min(most / (2.0 * flat.low), most / (2.0 * flat.high)),
    high: max(least / (2.0 * flat.low), least / (2.0 * flat.high)),
  }
}
