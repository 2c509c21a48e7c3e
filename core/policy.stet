// How much evidence a diagnosis needs, and how large a flaw is tolerated.
import ./evidence { Finding, Interval }

pub type Factor = F64 where it >= 1.0 and it.is_finite()

pub data Policy {
  // How many independent times a group has to observe an event, or have its amounts compared, to
  // get a diagnosis of them. Each takes `cases_per_sample` cases.
  min_events: Int = 30,

  // How far past a tolerance, or inside it, a share has to be.
  standard_errors: F64 = 2.5,

  // How many cases are worth one that's independent. Raise it if stations are close enough, or
  // times near enough, to have the same errors.
  cases_per_sample: Factor = 1.0,

  // How far from a half the share of observations in the ensemble's lower half may be.
  bias_tolerance: F64 = 0.05,

  // The factor by which the spread may be too small or too large, if the errors are normal.
  spread_tolerance: Factor = 1.15,

  // The factor by which an event's overall odds may be off.
  event_bias_tolerance: Factor = 1.1,

  // The factor by which the odds that most or all members are wrong about an event may be off.
  event_confidence_tolerance: Factor = 1.25,
}
  where min_events >= 1
    and 0.0 <= bias_tolerance <= 0.5
    and standard_errors > 0.0
    and standard_errors.is_finite()

// Whether an event that was observed this many times gets a diagnosis. The first test only matters
// past 2^53, where two counts can round to the same float.
internal fn Policy.has_enough_events(self, happened: Int) -> Bool {
  // So there are `min_events` independent ones, but for rounding.
  claim if result {
    F64(happened) / @cases_per_sample >= F64(@min_events) * (1.0 - 1e-14)
  }

  happened >= @min_events and F64(happened) >= F64(@min_events) * @cases_per_sample
}

// How often something happened and didn't, and its chance if the ensemble were sound.
pub data Frequency { hits: F64, misses: F64, chance: F64 }

// Returns the interval in which the true share of hits lies.
internal fn Policy.share(self, seen: Frequency) -> Interval {
  evidence.share(seen.hits / @cases_per_sample, seen.misses / @cases_per_sample, @standard_errors)
}

// Finds whether there are more hits or fewer than chance explains, with no tolerance.
internal fn Policy.against_chance(self, seen: Frequency) -> Finding {
  (hits, misses) = (seen.hits / @cases_per_sample, seen.misses / @cases_per_sample)
  evidence.against_chance(hits, misses, seen.chance, @standard_errors)
}

// A share is clearly past a tolerance if its whole interval is, and chance can't explain the hits.
// If `seen.chance` is only an estimate, `exact` gives the cases to hold against chance instead.
internal fn Policy.against_tolerance(
  self,
  seen: Frequency,
  tolerated: Interval,
  exact: Frequency? = none,
) -> Finding {
  finding = @share(seen).against(tolerated)
  if finding is :within | :unclear { return finding }

  if @against_chance(exact else seen) == finding { finding } else { :unclear }
}
