// Names an ensemble's faults. It reads only whole counts, so the order of the members or of the
// cases can't change a diagnosis.
import math
import ./evidence { Finding, Interval, normal_quantile }
import ./ranks { MemberCount, RankCount }

// Whether the forecasts are higher or lower than what's observed.
pub type Bias = too_low | unbiased | too_high | unclear

// An overconfident ensemble's members agree with each other more than they do with the weather.
pub type Confidence = overconfident | calibrated | underconfident | unclear

// A part is `unclear` if the cases can neither show a fault nor rule one out.
pub data Diagnosis { bias: Bias, confidence: Confidence }

// How much evidence a diagnosis needs, and how large a flaw is tolerated.
pub data Policy {
  // How far past a tolerance, or inside it, a share has to be.
  standard_errors: F64 = 2.5,

  // How many cases are worth one that's independent. Raise it if stations are close enough, or
  // times near enough, to have the same errors.
  cases_per_sample: F64 = 1.0,

  // How far from a half the share of observations in the ensemble's lower half may be.
  bias_tolerance: F64 = 0.05,

  // The factor by which the spread may be too small or too large.
  spread_tolerance: F64 = 1.15,
}
  where standard_errors > 0.0
    and standard_errors.is_finite()
    and cases_per_sample >= 1.0
    and cases_per_sample.is_finite()
    and 0.0 <= bias_tolerance <= 0.5
    and spread_tolerance >= 1.0
    and spread_tolerance.is_finite()

fn Policy.share(self, hits: F64, misses: F64) -> Interval {
  evidence.share(hits / @cases_per_sample, misses / @cases_per_sample, @standard_errors)
}

// With more of the observations than this on one side of the ensemble, what its ranks seem to say
// about its spread may come from the bias alone.
const lopsided_share = 0.8

// Ties are wide if the observation equals more than this share of the members, on average.
const wide_tie_share = 0.05

pub fn of_ranks(all_counts: [RankCount], member_count: MemberCount, policy: Policy) -> Diagnosis {
  // A case in which everything ties says nothing, and a dry spell would hide the wet days' faults.
  counts = all_counts.filter(count => count.tied < member_count)
  bins = ranks.histogram(counts, member_count)

  // If there's a middle rank, half of it is on each side.
  half = bins.size / 2
  middle = math.sum(bins[half..bins.size - half]) / 2.0
  lower = math.sum(bins[..half]) + middle
  upper = math.sum(bins[bins.size - half..]) + middle
  even = Interval { low: 0.5 - policy.bias_tolerance, high: 0.5 + policy.bias_tolerance }
  bias = bias_from_upper_share(policy.share(upper, lower).against(even))

  cases = lower + upper
  if max(lower, upper) > lopsided_share * cases { return Diagnosis { bias, confidence: :unclear } }

  tails = Tails.of(bins, policy)
  tolerated = Interval { low: 1.0 / policy.spread_tolerance, high: policy.spread_tolerance }
  spread = tails.relative_spread().against(tolerated)

  // Sharing wide ties evens out one end of the histogram more than the other, so a bias no longer
  // drops out of the relative spread. Then a fault has to show at both ends, as a bias never does.
  tied_members = math.sum_of(counts, count => F64(count.cases) * F64(count.tied))
  is_blurred = tied_members > wide_tie_share * F64(member_count) * cases
  confidence: Confidence = match spread {
    :under if not is_blurred or tails.are_both(:over) => :overconfident
    :over if not is_blurred or tails.are_both(:under) => :underconfident
    :within if not is_blurred or bias is :unbiased => :calibrated
    else => :unclear
  }

  Diagnosis { bias, confidence }
}

// The finding is about how often the observation is on the high side.
table bias_from_upper_share(finding: Finding) -> Bias {
  :under   => :too_high
  :within  => :unbiased
  :over    => :too_low
  :unclear => :unclear
}

// The shares of the cases in the outer quarters of a histogram, and what each would be if it were
// flat.
type Tails { bottom: Interval, top: Interval, flat: F64 }

fn Tails.of(bins: [F64], policy: Policy) -> Tails {
  width = max(1, bins.size / 4)
  Tails {
    bottom: policy.share(math.sum(bins[..width]), math.sum(bins[width..])),
    top: policy.share(math.sum(bins[bins.size - width..]), math.sum(bins[..bins.size - width])),
    flat: F64(width) / F64(bins.size),
  }
}

fn Tails.are_both(self, finding: Finding) -> Bool {
  flat = Interval { low: @flat, high: @flat }
  @bottom.against(flat) == finding and @top.against(flat) == finding
}

// Estimates the ensemble's spread over the spread that it should have. A bias alone puts more cases
// in the two tails together. But on the normal distribution's scale it moves one as far up as the
// other down, so it drops out of their sum.
fn Tails.relative_spread(self) -> Interval {
  // This is negative, so the high ends of the shares give the low end of the result.
  flat = 2.0 * normal_quantile(@flat)
  Interval {
    low: (normal_quantile(@bottom.high) + normal_quantile(@top.high)) / flat,
    high: (normal_quantile(@bottom.low) + normal_quantile(@top.low)) / flat,
  }
}
