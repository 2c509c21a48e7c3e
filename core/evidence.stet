// Says how sure a count can make us, and whether that's sure enough to name a fault.

pub data Interval { low: F64, high: F64 }

// Where a quantity lies, compared with the range that's tolerated.
pub type Finding = under | within | over | unclear

// Asks for the whole interval to be on one side of a limit. So a few cases give no verdict, and a
// harmless flaw doesn't become a fault however many there are.
pub fn Interval.against(self, tolerated: Interval) -> Finding {
  if @high < tolerated.low { return :under }
  if @low > tolerated.high { return :over }
  if tolerated.low <= @low and @high <= tolerated.high { :within } else { :unclear }
}

// Wilson's interval for the share of hits, reaching `z` standard errors each way. The counts
// needn't be whole numbers. With no cases, it runs from 0 to 1.
pub fn share(hits: F64, misses: F64, z: F64) -> Interval {
  Interval { low: lowest_share(hits, misses, z), high: 1.0 - lowest_share(misses, hits, z) }
}

// This form of the bound has no subtraction, so rounding can't make it negative.
fn lowest_share(hits: F64, misses: F64, z: F64) -> F64 {
  if hits == 0.0 { return 0.0 }

  cases = hits + misses
  reach = z * (hits * misses / cases + z * z / 4.0).sqrt()
  hits * hits / (cases * (hits + z * z / 2.0 + reach))
}

// Finds whether there are more hits or fewer than chance would give, if this is each case's mean
// chance of one. Chance alone brings each finding no more often than a normal value is `z` standard
// errors too high. Wilson's interval doesn't promise that where only a few hits are expected.
pub fn against_chance(hits: F64, misses: F64, chance: F64, z: F64) -> Finding {
  if are_too_many(hits, misses, chance, z) { return :over }
  if are_too_many(misses, hits, 1.0 - chance, z) { :under } else { :unclear }
}

// With one hit taken for a miss, the likelihood ratio bounds the binomial tail at every size. See
// Zubkov and Serov (2013), "A complete proof of universal inequalities for the distribution
// function of the binomial law".
fn are_too_many(hits: F64, misses: F64, chance: F64, z: F64) -> Bool {
  (fewer, more) = (hits - 1.0, misses + 1.0)
  (expected_hits, expected_misses) = ((hits + misses) * chance, (hits + misses) * (1.0 - chance))
  fewer > expected_hits
    and 2.0 * (fewer * (fewer / expected_hits).ln() + more * (more / expected_misses).ln()) > z * z
}

// Returns the point that has this share of the standard normal distribution below it.
pub fn normal_quantile(share_below: F64) -> F64 {
  if share_below <= 0.0 { return -F64.infinity() }
  if share_below >= 1.0 { return F64.infinity() }

  // No F64 is small enough for its point to be past 40, and 60 halvings leave less than 1e-16.
  var low = -40.0, high = 40.0
  for _ in 0..60 {
    middle = (low + high) / 2.0
    if normal_share(middle) < share_below { low = middle } else { high = middle }
  }

  (low + high) / 2.0
}

// Returns the share of the standard normal distribution that's below a point.
pub fn normal_share(point: F64) -> F64 { (-point / F64(2).sqrt()).erfc() / 2.0 }

// The points from -2.5 to 2.5 that `normal_quantile` can reach in its first 13 halvings.
const step = 80.0 / 8192.0
const steps_each_way = 256

const shares_at_steps: List<F64> =
  List.filled_by(2 * steps_each_way + 1, index => normal_share(step * F64(index - steps_each_way)))

// Returns a narrow interval that holds `normal_quantile(share_below)`, in a small part of the time.
// Returns none for a share that's close to 0 or 1.
pub fn rough_normal_quantile(share_below: F64) -> Interval? {
  index = shares_at_steps.partition_point(share => share < share_below)
  if index == 0 or index == shares_at_steps.size { return none }

  high = step * F64(index - steps_each_way)
  Interval { low: high - step, high }
}
