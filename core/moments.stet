// A case's error and variance, as formulas for claims. They round just where the vector code does,
// so they give its answers to the last digit.
import ./cases { Case, is_complete }
import ./terrain { Terrain }

// The members' mean minus the observation.
pub spec fn error_of(observed: F32, members: [F32]) -> F64 {
  origin = origin_of(members)
  origin - F64(observed) + offset_sum(members, origin) * one_over(members.size)
}

pub spec fn variance_of(members: [F32]) -> F64 {
  sum = offset_sum(members, origin_of(members))
  squares = square_sum(members, origin_of(members))
  (squares - sum * (sum * one_over(members.size))) * one_over(members.size - 1)
}

// No ensemble has more members than this, but a proof's lists may.
spec fn one_over(count: Int) -> F64 { 1.0 / F64(max(0, min(count, 0xffff_ffff))) }

spec fn origin_of(members: [F32]) -> F64 { F64(members.first() else 0.0) }

pub spec fn offset_sum(members: [F32], origin: F64) -> F64 {
  last = members.last() else return 0.0
  offset_sum(members[..members.size - 1], origin) + (F64(last) - origin)
}

pub spec fn square_sum(members: [F32], origin: F64) -> F64 {
  last = members.last() else return 0.0
  offset = F64(last) - origin
  offset.mul_add(offset, square_sum(members[..members.size - 1], origin))
}

// Whether these are what a case adds to its group's sums, which is zeros if it has a missing value.
pub spec fn are_moments_of(error: F64, variance: F64, case: Case) -> Bool {
  opaque

  if is_complete(case.observed, case.members) {
    identical(error, error_of(case.observed, case.members))
      and identical(variance, variance_of(case.members))
  } else {
    identical(error, 0.0) and identical(variance, 0.0)
  }
}

pub spec data Sums { errors: F64 = 0.0, squared_errors: F64 = 0.0, variances: F64 = 0.0 }

pub spec fn Sums.plus(self, other: Sums) -> Sums {
  opaque

  claim if @has_no_negative_zero() { result.has_no_negative_zero() }

  Sums {
    errors: @errors + other.errors,
    squared_errors: @squared_errors + other.squared_errors,
    variances: @variances + other.variances,
  }
}

pub spec fn Sums.has_no_negative_zero(self) -> Bool {
  not identical(@errors, -0.0)
    and not identical(@squared_errors, -0.0)
    and not identical(@variances, -0.0)
}

// Where a list of cases was merged, which decides how its sums are rounded. The latest merge
// brought the cases from `start` to `end`. Those before them had `earlier` merges, and they had
// `others`.
pub spec type Merges = unmerged | merged(earlier: Merges, start: Int, end: Int, others: Merges)

// Whether the merges are all within a list of that many cases.
pub spec fn Merges.fit(self, case_count: Int) -> Bool {
  :merged(_, start, end, _) = self else return true
  0 <= start <= end <= case_count
}

// Adds up a group's cases in order, and leaves out those with a missing value. Cases that were
// merged in are added up by themselves first.
pub spec fn sums_of(cases: [Case], merges: Merges, terrain: Terrain) -> Sums {
  // So adding a zero changes nothing.
  claim result.has_no_negative_zero()

  last = cases.last() else return Sums {}
  if merges is :merged(earlier, start, end, others) and 0 <= start <= end == cases.size {
    return sums_of(cases[..start], earlier, terrain).plus(sums_of(cases[start..], others, terrain))
  }

  sums = sums_of(cases[..cases.size - 1], merges, terrain)
  if not last.is_counted_in(terrain) { return sums }

  error = error_of(last.observed, last.members)
  Sums {
    errors: sums.errors + error,
    squared_errors: sums.squared_errors + error * error,
    variances: sums.variances + variance_of(last.members),
  }
}

pub proof fn sums_merge(a: [Case], of_a: Merges, b: [Case], of_b: Merges) {
  claim every terrain: Terrain {
    identical(
      sums_of(a + b, :merged(of_a, a.size, a.size + b.size, of_b), terrain),
      sums_of(a, of_a, terrain).plus(sums_of(b, of_b, terrain)),
    )
  }

  prove identical(Sums {}.plus(Sums {}), Sums {})
  prove identical((a + b)[..a.size], a) and identical((a + b)[a.size..], b)
}

// This is how the vector code finds missing values.
pub proof fn error_shows_missing(observed: F32, members: [F32]) {
  require 2 <= members.size <= 0xffff_ffff

  claim error_of(observed, members).is_finite() == is_complete(observed, members)

  sum_shows_missing(members, origin_of(members))
}

// A sum of 1e57 is too coarse for one more F32 to change it, so no sum gets past that.
proof fn sum_shows_missing(members: [F32], origin: F64) {
  spec are_finite = every value in members { value.is_finite() }

  claim if are_finite and origin.abs() <= 3.5e38 { offset_sum(members, origin).abs() <= 1e57 }
  claim if not are_finite { not offset_sum(members, origin).is_finite() }

  if members.size > 0 { sum_shows_missing(members[..members.size - 1], origin) }
}
