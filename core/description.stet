// What a forecaster says about a quantity, and how that turns a raw value into the one that's
// verified, which is its reading.
import ./cases { Case }

// This is 64-bit, since nine 32-bit tenths are more than a threshold of 0.9.
pub type Step = F64 where 1e-12 <= it <= 1e12

pub data Description {
  // The instrument's resolution. Each finite observation and forecast is first rounded to it.
  step: Step? = none,
}

// If it doesn't, a batch is measured where it lies.
internal fn Description.changes_values(self) -> Bool { @step is not none }

internal inline fn Description.reading(self, value: F32) -> F32 {
  claim identical(result, @plain_reading(value))

  if @step is some(step) { rounded(value, step) } else { value }
}

// A value that isn't finite comes through as it is.
pub inline fn rounded(value: F32, step: Step) -> F32 { F32((F64(value) / step).round() * step) }

// The same rules, as the claims describe them.

pub spec fn Description.plain_reading(self, value: F32) -> F32 {
  opaque

  step = @step else return value
  if value.is_finite() { F32((F64(value) / step).round() * step) } else { value }
}

pub spec fn Description.read_case(self, case: Case) -> Case {
  Case {
    terrain: case.terrain,
    observed: @plain_reading(case.observed),
    members: case.members.map(value => @plain_reading(value)),
  }
}

pub spec fn Description.read_cases(self, cases: [Case]) -> [Case] {
  cases.map(case => @read_case(case))
}
