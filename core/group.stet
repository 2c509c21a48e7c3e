// All that's known about one group of stations, and the loop that adds a batch to it.
import ./block
import ./events { Event, Outcomes }
import ./ranks { MemberCount, RankTally }

pub type Terrain = coastal | valley | mountain

pub data Group {
  ranks: RankTally,

  // Indexed by the event, and then by the number of members that forecast it.
  outcomes: List<List<Outcomes>>,

  cases: Int = 0,
  skipped: Int = 0,
  error_sum: F64 = 0.0,
  squared_error_sum: F64 = 0.0,
  variance_sum: F64 = 0.0,
}

// These are in the unit of the values, apart from the ratio.
pub data Errors {
  // The mean of the ensemble's mean minus the observation. It's positive if forecasts are too high.
  bias: F64,

  // The root mean square of the same difference.
  rmse: F64,

  // The square root of the members' mean variance.
  spread: F64,

  // The spread over the RMSE, adjusted so that it's near 1 for a sound ensemble of any size. A bias
  // lowers it too. It's none if there was no error at all.
  spread_to_error: F64?,
}

pub fn Group.new(member_count: MemberCount, event_count: Size) -> Group {
  Group {
    ranks: RankTally.new(member_count),
    outcomes: List.filled(event_count, List.filled(member_count + 1, Outcomes {})),
  }
}

pub fn Group.errors(self) -> Errors? {
  if @cases == 0 { return none }

  cases = F64(@cases)
  rmse = (@squared_error_sum / cases).sqrt()
  spread = (@variance_sum / cases).sqrt()

  // The mean of a few members has some error of its own, even if they're drawn perfectly.
  small_ensemble = (1.0 + 1.0 / F64(@ranks.member_count)).sqrt()
  Errors {
    bias: @error_sum / cases,
    rmse,
    spread,
    spread_to_error: if rmse > 0.0 { small_ensemble * spread / rmse } else { none },
  }
}

// The sizes of the blocks. The narrow ones are for what is left at the end of a batch.
pub const wide = 16
pub const narrow = 4

// How many cases ahead of a block to fetch.
const fetch_distance = 48

// Adds each case to its terrain's group, or counts it as skipped there if it has a missing value.
// `groups` is in the order of Terrain's cases.
pub fn add_cases(
  edit groups: [Group],
  events: [Event],
  terrains: [Terrain],
  observed: [F32],
  members: [[F32]],
) {
  limits = events.map(event => event.limit())
  match events.size {
    0 => add_blocks<0>(edit groups, events, limits, terrains, observed, members)
    1 => add_blocks<1>(edit groups, events, limits, terrains, observed, members)
    2 => add_blocks<2>(edit groups, events, limits, terrains, observed, members)
    3 => add_blocks<3>(edit groups, events, limits, terrains, observed, members)
    4 => add_blocks<4>(edit groups, events, limits, terrains, observed, members)
    5 => add_blocks<5>(edit groups, events, limits, terrains, observed, members)
    else => add_blocks<6>(edit groups, events, limits, terrains, observed, members)
  }

  add_rest(edit groups, events, limits, terrains, observed, members)
}

// The first e events are counted in the same pass as the ranks, and any others in a pass each.
simd fn add_blocks<e>(
  edit groups: [Group],
  events: [Event],
  limits: [F32],
  terrains: [Terrain],
  observed: [F32],
  members: [[F32]],
) {
  var at: Size = 0
  while at + wide <= observed.size {
    add_block<wide, e>(edit groups, events, limits, terrains, observed, members, at)
    at += wide
  }
}

simd fn add_rest(
  edit groups: [Group],
  events: [Event],
  limits: [F32],
  terrains: [Terrain],
  observed: [F32],
  members: [[F32]],
) {
  var at: Size = observed.size - observed.size % wide
  while at + narrow <= observed.size {
    add_block<narrow, 0>(edit groups, events, limits, terrains, observed, members, at)
    at += narrow
  }

  for last in at..observed.size {
    add_block<1, 0>(edit groups, events, limits, terrains, observed, members, last)
  }
}

// The sums are added in the order of the cases, so they don't depend on where batches were cut.
inline fn add_block<n, e>(
  edit groups: [Group],
  events: [Event],
  limits: [F32],
  terrains: [Terrain],
  observed: [F32],
  members: [[F32]],
  at: Size,
) {
  var first_limits = [F32(0); e]
  first_limits.copy_from(limits[..e])
  measures = block.measure<n, e>(members, observed, first_limits, at, at + fetch_distance)
  for k, terrain in terrains[at..at + n] {
    edit group = groups[Int(terrain)]
    error = measures.error[k]
    if not error.is_finite() {
      group.skipped += 1
      continue
    }

    group.cases += 1
    group.ranks.add(measures.below[k], measures.tied[k])
    group.error_sum += error
    group.squared_error_sum += error * error
    group.variance_sum += measures.variance[k]
  }

  for index, limit in limits {
    under = if index < e { measures.under[index] } else { block.count_under<n>(members, limit, at) }
    happens_under = events[index].happens_under_limit()
    for k, terrain in terrains[at..at + n] {
      if not measures.error[k].is_finite() { continue }

      voters = if happens_under { Int(under[k]) } else { members.size - under[k] }
      edit row = groups[Int(terrain)].outcomes[index][voters]
      row.cases += 1
      row.happened += Int((observed[at + k] < limit) == happens_under)
    }
  }
}
