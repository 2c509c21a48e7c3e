// All that's known about the groups of stations, and the loop that adds a batch to them.
import ./block
import ./events { Event, EventTally }
import ./ranks { MemberCount, RankTally }
import ./terrain { Terrain, terrain_count }

// The arrays are in the order of Terrain's cases.
pub data Groups {
  ranks: RankTally,
  events: EventTally,
  skipped: [Int; terrain_count] = [0; terrain_count],
  error_sums: [F64; terrain_count] = [0.0; terrain_count],
  squared_error_sums: [F64; terrain_count] = [0.0; terrain_count],
  variance_sums: [F64; terrain_count] = [0.0; terrain_count],
}

// These are in the unit of the values, apart from the ratio.
pub data Errors {
  // The mean of the ensemble's mean minus the observation. It's positive if forecasts are too high.
  bias: F64,

  // The root mean square of the same difference.
  rmse: F64,

  // The square root of the members' mean variance.
  spread: F64,

  // The spread over the RMSE, adjusted so that it's near 1 for a sound ensemble of any size. A bias
  // lowers it too. It's none if there was no error at all.
  spread_to_error: F64?,
}

pub fn Groups.new(member_count: MemberCount, events: [Event]) -> Groups {
  Groups { ranks: RankTally.new(member_count), events: EventTally.new(member_count, events) }
}

// `case_count` is the number of cases that the terrain's ranks hold.
pub fn Groups.errors(self, terrain: Terrain, case_count: Int) -> Errors? {
  if case_count == 0 { return none }

  cases = F64(case_count)
  rmse = (@squared_error_sums[Int(terrain)] / cases).sqrt()
  spread = (@variance_sums[Int(terrain)] / cases).sqrt()

  // The mean of a few members has some error of its own, even if they're drawn perfectly.
  small_ensemble = (1.0 + 1.0 / F64(@ranks.member_count)).sqrt()
  Errors {
    bias: @error_sums[Int(terrain)] / cases,
    rmse,
    spread,
    spread_to_error: if rmse > 0.0 { small_ensemble * spread / rmse } else { none },
  }
}

// The sizes of the blocks. The narrow ones are for what is left at the end of a batch.
pub const wide = 16
pub const narrow = 4

// How many cases ahead of a block to fetch.
const fetch_distance = 48

// Adds each case to its terrain's group, or counts it as skipped there if it has a missing value.
pub fn add_cases(edit groups: Groups, terrains: [Terrain], observed: [F32], members: [[F32]]) {
  match groups.events.limits.size {
    0 => add_blocks<0>(edit groups, terrains, observed, members)
    1 => add_blocks<1>(edit groups, terrains, observed, members)
    2 => add_blocks<2>(edit groups, terrains, observed, members)
    3 => add_blocks<3>(edit groups, terrains, observed, members)
    4 => add_blocks<4>(edit groups, terrains, observed, members)
    5 => add_blocks<5>(edit groups, terrains, observed, members)
    else => add_blocks<6>(edit groups, terrains, observed, members)
  }

  add_rest(edit groups, terrains, observed, members)
}

// The first e events are counted in the same pass as the ranks, and any others in a pass each.
simd fn add_blocks<e>(edit groups: Groups, terrains: [Terrain], observed: [F32], members: [[F32]]) {
  var at: Size = 0
  while at + wide <= observed.size {
    add_block<wide, e>(edit groups, terrains, observed, members, at)
    at += wide
  }
}

simd fn add_rest(edit groups: Groups, terrains: [Terrain], observed: [F32], members: [[F32]]) {
  var at: Size = observed.size - observed.size % wide
  while at + narrow <= observed.size {
    add_block<narrow, 0>(edit groups, terrains, observed, members, at)
    at += narrow
  }

  for last in at..observed.size {
    add_block<1, 0>(edit groups, terrains, observed, members, last)
  }
}

// The sums are added in the order of the cases, so they don't depend on where batches were cut.
inline fn add_block<n, e>(
  edit groups: Groups,
  terrains: [Terrain],
  observed: [F32],
  members: [[F32]],
  at: Size,
) {
  var first_limits = [F32(0); e]
  first_limits.copy_from(groups.events.limits[..e])
  measures = block.measure<n, e>(members, observed, first_limits, at, at + fetch_distance)
  for k, terrain in terrains[at..at + n] {
    error = measures.error[k]
    if not error.is_finite() {
      groups.skipped[Int(terrain)] += 1
      continue
    }

    groups.ranks.add(terrain, measures.below[k], measures.tied[k])
    groups.error_sums[Int(terrain)] += error
    groups.squared_error_sums[Int(terrain)] += error * error
    groups.variance_sums[Int(terrain)] += measures.variance[k]
  }

  for index in 0..groups.events.limits.size {
    limit = groups.events.limits[index]
    under = if index < e { measures.under[index] } else { block.count_under<n>(members, limit, at) }
    for k, terrain in terrains[at..at + n] {
      if measures.error[k].is_finite() {
        groups.events.add(index, terrain, under[k], observed[at + k])
      }
    }
  }
}
