// A case's error and variance, as formulas for claims. They round just where the vector code does,
// so they give its answers to the last digit.
import ./cases { Case, is_complete }
import ./terrain { Terrain }

// The members' mean minus the observation.
pub spec fn error_of(observed: F32, members: [F32]) -> F64 {
  origin = origin_of(members)
  origin - F64(observed) + offset_sum(members, origin) * one_over(members.size)
}

pub spec fn variance_of(members: [F32]) -> F64 {
  sum = offset_sum(members, origin_of(members))
  squares = square_sum(members, origin_of(members))
  (squares - sum * (sum * one_over(members.size))) * one_over(members.size - 1)
}

// No ensemble has more members than this, but a proof's lists may.
spec fn one_over(count: Int) -> F64 { 1.0 / F64(max(0, min(count, 0xffff_ffff))) }

spec fn origin_of(members: [F32]) -> F64 { F64(members.first() else 0.0) }

pub spec fn offset_sum(members: [F32], origin: F64) -> F64 {
  last = members.last() else return 0.0
  offset_sum(members[..members.size - 1], origin) + (F64(last) - origin)
}

pub spec fn square_sum(members: [F32], origin: F64) -> F64 {
  last = members.last() else return 0.0
  offset = F64(last) - origin
  offset.mul_add(offset, square_sum(members[..members.size - 1], origin))
}

pub spec data Sums { errors: F64 = 0.0, squared_errors: F64 = 0.0, variances: F64 = 0.0 }

// Adds up a group's cases in order, and leaves out those with a missing value.
pub spec fn sums_of(cases: [Case], terrain: Terrain) -> Sums {
  // So adding a zero changes nothing.
  claim not identical(result.errors, -0.0)
    and not identical(result.squared_errors, -0.0)
    and not identical(result.variances, -0.0)

  last = cases.last() else return Sums {}
  sums = sums_of(cases[..cases.size - 1], terrain)
  if not last.is_counted_in(terrain) { return sums }

  error = error_of(last.observed, last.members)
  Sums {
    errors: sums.errors + error,
    squared_errors: sums.squared_errors + error * error,
    variances: sums.variances + variance_of(last.members),
  }
}

// This is how the vector code finds missing values.
pub proof fn error_shows_missing(observed: F32, members: [F32]) {
  require 2 <= members.size <= 0xffff_ffff

  claim error_of(observed, members).is_finite() == is_complete(observed, members)

  sum_shows_missing(members, origin_of(members))
}

// A sum of 1e57 is too coarse for one more F32 to change it, so no sum gets past that.
proof fn sum_shows_missing(members: [F32], origin: F64) {
  spec are_finite = every value in members { value.is_finite() }

  claim if are_finite and origin.abs() <= 3.5e38 { offset_sum(members, origin).abs() <= 1e57 }
  claim if not are_finite { not offset_sum(members, origin).is_finite() }

  if members.size > 0 { sum_shows_missing(members[..members.size - 1], origin) }
}
