// Says what a spread that's off by some factor does to the ends of a rank histogram, if the errors
// are normal and unbiased.
import math { tau }
import ./evidence { Interval, normal_quantile, normal_share }

// What a histogram could show if the spread were off by no more than some factor.
pub data Tolerated {
  // The share of the cases in each outermost rank.
  outermost: Interval,

  // The relative spread that the outer quarters give. It's only close to the real factor if the
  // members are many. With few, it stays near 1 however wide they are.
  relative_spread: Interval,
}

pub fn Tolerated.of(member_count: Size, factor: F64) -> Tolerated {
  width = quarter_width(member_count)
  flat = normal_quantile(F64(width) / F64(member_count + 1))

  // A share that's too small for a float mustn't become 0, or any spread would be tolerated.
  fewest = max(tail_share(member_count, width, factor), F64.smallest_normal())
  most = tail_share(member_count, width, 1.0 / factor)
  Tolerated {
    outermost: Interval {
      low: tail_share(member_count, 1, factor),
      high: tail_share(member_count, 1, 1.0 / factor),
    },
    relative_spread: Interval {
      low: normal_quantile(most) / flat,
      high: normal_quantile(fewest) / flat,
    },
  }
}

// How many ranks are in each outer quarter of a histogram.
pub fn quarter_width(member_count: Size) -> Size { max(1, (member_count + 1) / 4) }

// Returns the chance that the observation is under the `width`th lowest member, if the members have
// `spread` times the right spread. It's an integral over that member's error, in their own units.
fn tail_share(member_count: Size, width: Size, spread: F64) -> F64 {
  (below, above) = (F64(width - 1), F64(member_count - width))
  ln_ways = (below + above + 2.0).ln_gamma() - (below + 1.0).ln_gamma() - (above + 1.0).ln_gamma()

  // The more members there are, the less that error varies. And with a wide spread, the
  // observation's chance changes abruptly as the error passes 0, so the points crowd together
  // there.
  step = 0.5 / (F64(member_count) + 25.0).sqrt()
  scale = (1.0 / spread).clamp(1e-9, 1.0)

  // An error past 10 is too rare to matter.
  var total = 0.0, point = -(10.0 / scale).asinh()
  while scale * point.sinh() < 10.0 {
    error = scale * point.sinh()
    ln_places = below * normal_share(error).ln() + above * normal_share(-error).ln()
    density = (ln_ways + ln_places - error * error / 2.0).exp() / tau.sqrt()
    total += normal_share(spread * error) * density * scale * point.cosh() * step
    point += step
  }

  total
}
