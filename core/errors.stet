// A group's bias, RMSE and spread, and the sums that they come from.
part proofs/errors

import ./batch { MemberCount }
import ./cases { Case }
import ./moments { Merges, Sums, are_moments_of, sums_of }
import ./terrain { Terrain, terrain_count }

// These are in the unit of the values, apart from the ratio.
pub data Errors {
  // The mean of the ensemble's mean minus the observation. It's positive if forecasts are too high.
  bias: F64,

  // The root mean square of the same difference.
  rmse: F64,

  // The square root of the members' mean variance.
  spread: F64,

  // The spread over the RMSE, adjusted so that it's near 1 for a sound ensemble of any size. A bias
  // lowers it too. It's none if there was no error at all.
  spread_to_error: F64?,
}

// Whether these are the errors of a group that has those sums.
pub spec fn are_errors(
  errors: Errors?,
  sums: Sums,
  case_count: Int,
  member_count: MemberCount,
) -> Bool {
  some(found) = errors else return case_count == 0
  cases = F64(case_count)
  ratio = (1.0 + 1.0 / F64(member_count)).sqrt() * found.spread / found.rmse
  case_count != 0
    and identical(found.bias, sums.errors / cases)
    and identical(found.rmse, (sums.squared_errors / cases).sqrt())
    and identical(found.spread, (sums.variances / cases).sqrt())
    and identical(found.spread_to_error, if found.rmse > 0.0 { some(ratio) } else { none })
}

// A sum for each terrain, and a spare one that makes them a whole vector.
const lane_count = terrain_count + 1
type Lanes = [F64; lane_count]

pub type ErrorTally {
  error_sums: Lanes = [0.0; lane_count],
  squared_error_sums: Lanes = [0.0; lane_count],
  variance_sums: Lanes = [0.0; lane_count],
}

spec fn ErrorTally.sums(self, terrain: Terrain) -> Sums {
  Sums {
    errors: @error_sums[Int(terrain)],
    squared_errors: @squared_error_sums[Int(terrain)],
    variances: @variance_sums[Int(terrain)],
  }
}

pub spec fn ErrorTally.holds(self, cases: [Case], merges: Merges) -> Bool {
  every terrain: Terrain { identical(@sums(terrain), sums_of(cases, merges, terrain)) }
}

pub fn ErrorTally.new() -> ErrorTally { ErrorTally {} }

pub inline fn ErrorTally.add(edit self, terrain: Terrain, error: F64, variance: F64) {
  claim @has_one_more(old self, terrain, error, variance)

  @error_sums[Int(terrain)] += error
  @squared_error_sums[Int(terrain)] += error * error
  @variance_sums[Int(terrain)] += variance
}

const own_lanes: [[u64; lane_count]; terrain_count] = [[1, 0, 0, 0], [0, 1, 0, 0], [0, 0, 1, 0]]

// Adds a run of cases in their order, so the sums don't depend on where batches were cut.
pub inline fn ErrorTally.add_run(edit self, terrains: [Terrain], errors: [F64], variances: [F64]) {
  require terrains.size == errors.size == variances.size

  claim @has_run(old self, terrains, errors, variances)

  // The copy can stay in registers. Each terrain's lane gets a zero from the others' cases.
  var tally = copy self
  for case, terrain in terrains {
    // The copy has the cases so far.
    invariant tally.has_run(self, terrains[..case], errors, variances)

    is_own = own_lanes[Int(terrain)]
    for k in 0..lane_count {
      error = if is_own[k] != 0 { errors[case] } else { 0.0 }
      tally.error_sums[k] += error
      tally.squared_error_sums[k] += error * error
      tally.variance_sums[k] += if is_own[k] != 0 { variances[case] } else { 0.0 }
    }
  }

  self = tally
}

pub fn ErrorTally.merge(edit self, other: ErrorTally) {
  claim @is_sum_of(old self, other)

  for k in 0..terrain_count {
    @error_sums[k] += other.error_sums[k]
    @squared_error_sums[k] += other.squared_error_sums[k]
    @variance_sums[k] += other.variance_sums[k]
  }
}

// `case_count` is the number of the terrain's cases that were counted. Returns none if it's zero.
pub fn ErrorTally.errors(
  self,
  terrain: Terrain,
  case_count: Int,
  member_count: MemberCount,
) -> Errors? {
  claim are_errors(result, @sums(terrain), case_count, member_count)

  if case_count == 0 { return none }

  count = F64(case_count)
  rmse = (@squared_error_sums[Int(terrain)] / count).sqrt()
  spread = (@variance_sums[Int(terrain)] / count).sqrt()

  // The mean of a few members has some error of its own, even if they're drawn perfectly.
  small_ensemble = (1.0 + 1.0 / F64(member_count)).sqrt()
  Errors {
    bias: @error_sums[Int(terrain)] / count,
    rmse,
    spread,
    spread_to_error: if rmse > 0.0 { small_ensemble * spread / rmse } else { none },
  }
}
