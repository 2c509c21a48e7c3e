// Why the sums are those of the cases, added in order.
part of errors

spec fn with_moments(sums: Sums, is_own: Bool, error: F64, variance: F64) -> Sums {
  own_error = if is_own { error } else { 0.0 }
  Sums {
    errors: sums.errors + own_error,
    squared_errors: sums.squared_errors + own_error * own_error,
    variances: sums.variances + if is_own { variance } else { 0.0 },
  }
}

pub spec fn ErrorTally.has_one_more(
  self,
  earlier: ErrorTally,
  own: Terrain,
  error: F64,
  variance: F64,
) -> Bool {
  every terrain: Terrain {
    identical(
      @sums(terrain),
      if terrain == own {
        with_moments(earlier.sums(terrain), true, error, variance)
      } else {
        earlier.sums(terrain)
      },
    )
  }
}

// Adding a run.

// Adds a case for each of `terrains` to the sums of one of them.
spec fn with_run(
  sums: Sums,
  own: Terrain,
  terrains: [Terrain],
  errors: [F64],
  variances: [F64],
) -> Sums {
  require terrains.size <= errors.size == variances.size

  if terrains.is_empty() { return sums }

  last = terrains.size - 1
  earlier = with_run(sums, own, terrains[..last], errors, variances)
  with_moments(earlier, terrains[last] == own, errors[last], variances[last])
}

pub spec fn ErrorTally.has_run(
  self,
  earlier: ErrorTally,
  terrains: [Terrain],
  errors: [F64],
  variances: [F64],
) -> Bool {
  terrains.size <= errors.size == variances.size and every terrain: Terrain {
    identical(@sums(terrain), with_run(earlier.sums(terrain), terrain, terrains, errors, variances))
  }
}

pub spec fn is_run_of(terrains: [Terrain], errors: [F64], variances: [F64], cases: [Case]) -> Bool {
  cases.size == terrains.size <= errors.size == variances.size and every i, case in cases {
    terrains[i] == case.terrain and are_moments_of(errors[i], variances[i], case)
  }
}

pub proof fn run_adds_cases(
  terrains: [Terrain],
  errors: [F64],
  variances: [F64],
  cases: [Case],
  merges: Merges,
  added: [Case],
) {
  require merges.fit(cases.size), is_run_of(terrains, errors, variances, added)

  claim every terrain: Terrain {
    identical(
      sums_of(cases + added, merges, terrain),
      with_run(sums_of(cases, merges, terrain), terrain, terrains, errors, variances),
    )
  } by {
    if added.size > 0 {
      last = added.size - 1
      sums_take_case(
        cases + added[..last],
        merges,
        added[last],
        errors[last],
        variances[last],
        terrain,
      )
    }
  }

  if added.size > 0 {
    run_adds_cases(
      terrains[..added.size - 1],
      errors,
      variances,
      cases,
      merges,
      added[..added.size - 1],
    )
  }
}

// Another group's case, or one with a missing value, only adds zeros.
proof fn sums_take_case(
  cases: [Case],
  merges: Merges,
  case: Case,
  error: F64,
  variance: F64,
  terrain: Terrain,
) {
  require merges.fit(cases.size), are_moments_of(error, variance, case)

  claim identical(
    sums_of(cases + [case], merges, terrain),
    with_moments(sums_of(cases, merges, terrain), terrain == case.terrain, error, variance),
  )

  sums = sums_of(cases, merges, terrain)
  zero_adds_nothing(sums.errors)
  zero_adds_nothing(sums.squared_errors)
  zero_adds_nothing(sums.variances)
}

proof fn zero_adds_nothing(sum: F64) {
  require not identical(sum, -0.0)

  claim identical(sum + 0.0, sum) and identical(sum + 0.0 * 0.0, sum)
}

// Merging.

pub spec fn ErrorTally.is_sum_of(self, a: ErrorTally, b: ErrorTally) -> Bool {
  every terrain: Terrain {
    identical(@sums(terrain), a.sums(terrain).plus(b.sums(terrain)))
  }
}
