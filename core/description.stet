// What a forecaster says about a quantity, and how that turns a raw value into the one that's
// verified, which is its reading.
import ./batch { wide }
import ./cases { Case }
import ./terrain { Terrain, terrain_count }

// This is 64-bit, since nine 32-bit tenths are more than a threshold of 0.9.
pub type Step = F64 where 1e-12 <= it <= 1e12

// This is 32-bit, so that it equals a reading that's written the same way. It isn't rounded.
pub type Limit = F32 where it.is_finite()

pub data Description {
  // The instrument's resolution. Each finite observation and forecast is first rounded to it.
  step: Step? = none,

  // A finite value that's outside these once it's rounded is out of range, and counts as missing.
  lowest: Limit? = none,
  highest: Limit? = none,

  // A value above this is wet. With one, a report also judges how much falls when it does rain.
  dry_limit: Limit? = none,
} where (lowest else F32.min_value()) <= (highest else F32.max_value())

// If it doesn't, a batch is measured where it lies.
internal fn Description.changes_values(self) -> Bool {
  @step is not none or @lowest is not none or @highest is not none
}

// Returns the readings of n values, and a 1 for each that's out of range, whose reading is NaN.
internal inline fn Description.read<n>(self, values: [F32]) -> ([F32; n], [u32; n]) {
  require values.size == n

  claim every k in 0..n {
    identical(result.0[k], @reading(values[k])) and result.1[k] == u32(@is_out_of_range(values[k]))
  }

  var readings = [F32(0); n], out_of_range = [u32(0); n]
  readings.copy_from(values)
  if @step is some(step) {
    // A value that isn't finite comes through this as it is.
    for k in 0..n { readings[k] = F32((F64(values[k]) / step).round() * step) }
  }

  prove every k in 0..n { identical(readings[k], @rounded(values[k])) }
  (lowest, highest) = (F32(@lowest else -F32.infinity()), F32(@highest else F32.infinity()))
  for k in 0..n {
    out_of_range[k] = u32(values[k].is_finite() and (readings[k] < lowest or readings[k] > highest))
  }

  for k in 0..n {
    readings[k] = if out_of_range[k] != 0 { F32.nan() } else { readings[k] }
  }

  (readings, out_of_range)
}

// Finds the first value that's NaN, infinite or out of range.
pub inline fn first_missing(values: [F32], description: Description) -> Int? {
  claim result == values.find_where(value => not description.reading(value).is_finite())

  if description.changes_values() {
    first_missing_reading(values, description)
  } else {
    first_not_finite(values)
  }
}

simd fn first_not_finite(values: [F32]) -> Int? {
  values.find_where(value => not value.is_finite())
}

simd fn first_missing_reading(values: [F32], description: Description) -> Int? {
  claim result == values.find_where(value => not description.reading(value).is_finite())

  var start: Size = 0
  while start + wide <= values.size {
    // Only whole blocks of good values are passed over.
    invariant start <= values.size
      and every i in 0..start { description.reading(values[i]).is_finite() }

    (readings, _) = description.read<wide>(values[start..start + wide])
    if not readings.all(reading => reading.is_finite()) { break }
    start += wide
  }

  for at in start..values.size {
    (readings, _) = description.read<1>(values[at..at + 1])
    if not readings[0].is_finite() { return at }
  }

  none
}

// The same rules, as the claims describe them.

pub spec fn Description.rounded(self, value: F32) -> F32 {
  step = @step else return value
  if value.is_finite() { F32((F64(value) / step).round() * step) } else { value }
}

pub spec fn Description.is_out_of_range(self, value: F32) -> Bool {
  opaque

  is_under = @lowest is some(lowest) and @rounded(value) < lowest
  is_over = @highest is some(highest) and @rounded(value) > highest
  value.is_finite() and (is_under or is_over)
}

pub spec fn Description.reading(self, value: F32) -> F32 {
  opaque

  if @is_out_of_range(value) { F32.nan() } else { @rounded(value) }
}

pub spec fn Description.read_case(self, case: Case) -> Case {
  Case {
    terrain: case.terrain,
    observed: @reading(case.observed),
    members: case.members.map(value => @reading(value)),
  }
}

pub spec fn Description.read_cases(self, cases: [Case]) -> [Case] {
  cases.map(case => @read_case(case))
}

pub spec fn Description.has_out_of_range(self, case: Case) -> Bool {
  @is_out_of_range(case.observed) or any value in case.members { @is_out_of_range(value) }
}

// How many of a group's raw cases have a value that's out of range.
pub spec fn Description.count_out_of_range(self, cases: [Case], terrain: Terrain) -> Int {
  cases.count(case => case.terrain == terrain and @has_out_of_range(case))
}

internal spec fn Description.has_counts(
  self,
  out_of_range: [Int; terrain_count],
  cases: [Case],
) -> Bool {
  every terrain: Terrain {
    out_of_range[Int(terrain)] == @count_out_of_range(cases, terrain)
  }
}

pub proof fn Description.keeps_cases(self, cases: [Case]) {
  require not @changes_values()

  about @read_cases(cases)

  claim identical(@read_cases(cases), cases)
  claim every terrain: Terrain { @count_out_of_range(cases, terrain) == 0 }
}

// They needn't be identical, since -0 equals 0.
pub proof fn equal_ones_read_alike(a: Description, b: Description, raw: [Case]) {
  require a == b

  claim identical(a.read_cases(raw), b.read_cases(raw))
  claim every terrain: Terrain {
    a.count_out_of_range(raw, terrain) == b.count_out_of_range(raw, terrain)
  }

  prove every value: F32 { a.is_out_of_range(value) == b.is_out_of_range(value) }
  prove every case in raw { a.has_out_of_range(case) == b.has_out_of_range(case) }
  prove identical(a.step, b.step)
  prove every value: F32 { identical(a.reading(value), b.reading(value)) }
  prove every case in raw { identical(a.read_case(case), b.read_case(case)) }
}

pub proof fn out_of_range_is_missing(description: Description, raw: [Case], terrain: Terrain) {
  claim description.count_out_of_range(raw, terrain)
    <= cases.count_missing(description.read_cases(raw), terrain)

  prove every case in raw {
    if description.has_out_of_range(case) {
      not cases.is_complete(
        description.read_case(case).observed,
        description.read_case(case).members,
      )
    }
  }
}
