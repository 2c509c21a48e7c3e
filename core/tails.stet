// Reads the two ends of a rank histogram: how full each is, and what that says about the spread.
import math { sum }
import ./evidence { Finding, Interval, normal_quantile, rough_normal_quantile }
import ./policy { Frequency, Policy }

// Whether an end clearly has too few cases, or too many.
pub type Fill = too_empty | too_full | neither

// How the members' spread compares with the one that they should have.
pub type Spread = too_narrow | tolerable | too_wide | unclear

// The cases in some ranks at each end of a histogram, and the policy that they're judged by.
pub type Tails { bottom: Frequency, top: Frequency, policy: Policy }

pub fn Tails.of(bins: [F64], width: Size, policy: Policy) -> Tails {
  (top_start, chance) = (bins.size - width, F64(width) / F64(bins.size))
  Tails {
    bottom: Frequency { hits: sum(bins[..width]), misses: sum(bins[width..]), chance },
    top: Frequency { hits: sum(bins[top_start..]), misses: sum(bins[..top_start]), chance },
    policy,
  }
}

// Compares the bottom and the top with the shares that are tolerated.
pub fn Tails.against_tolerance(self, tolerated: Interval) -> [Fill; 2] {
  [
    fill_from(@policy.against_tolerance(@bottom, tolerated)),
    fill_from(@policy.against_tolerance(@top, tolerated)),
  ]
}

// These compare one end with a flat histogram's, with no tolerance.
pub fn Tails.bottom_fill(self) -> Fill { fill_from(@policy.against_chance(@bottom)) }
pub fn Tails.top_fill(self) -> Fill { fill_from(@policy.against_chance(@top)) }

table fill_from(finding: Finding) -> Fill {
  :under              => :too_empty
  :over               => :too_full
  :within or :unclear => :neither
}

// Compares the relative spread with what's tolerated.
pub fn Tails.spread(self, tolerated: Interval) -> Spread {
  // The rough finding is tried first just for speed, and never differs from the exact one. It looks
  // its quantiles up in a table, where each exact one takes a search of 60 steps.
  finding = @rough_finding(tolerated) else @relative_spread().against(tolerated)
  match finding {
    :under => :too_narrow
    :within => :tolerable
    :over => :too_wide
    :unclear => :unclear
  }
}

// Measures the ensemble's spread against the spread that it should have, which gives 1. A bias
// alone puts more cases in the two tails together. But if the errors are normal, it moves one as
// far up as the other down on that distribution's scale, so it drops out of their sum.
fn Tails.relative_spread(self) -> Interval {
  (bottom, top) = (@policy.share(@bottom), @policy.share(@top))

  // This is negative, so the high ends of the shares give the low end of the result.
  flat = 2.0 * normal_quantile(@bottom.chance)
  Interval {
    low: (normal_quantile(bottom.high) + normal_quantile(top.high)) / flat,
    high: (normal_quantile(bottom.low) + normal_quantile(top.low)) / flat,
  }
}

// Uses rough quantiles, and returns none if the exact ones could give another finding.
fn Tails.rough_finding(self, tolerated: Interval) -> Finding? {
  (bottom, top) = (@policy.share(@bottom), @policy.share(@top))
  low = try @rough_spread(bottom.high, top.high)
  high = try @rough_spread(bottom.low, top.low)
  widest = Interval { low: low.low, high: high.high }.against(tolerated)
  narrowest = Interval { low: low.high, high: high.low }.against(tolerated)
  if widest == narrowest { widest } else { none }
}

// Returns an interval that holds one end of the relative spread.
fn Tails.rough_spread(self, bottom_share: F64, top_share: F64) -> Interval? {
  bottom = try rough_normal_quantile(bottom_share)
  top = try rough_normal_quantile(top_share)
  flat = try rough_normal_quantile(@bottom.chance)
  (least, most) = (bottom.low + top.low, bottom.high + top.high)
  Interval {
    low: min(most / (2.0 * flat.low), most / (2.0 * flat.high)),
    high: max(least / (2.0 * flat.low), least / (2.0 * flat.high)),
  }
}
