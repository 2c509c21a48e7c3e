// All that's known about the groups of stations, and the loop that adds a batch to them.
import ./block
import ./events { Event, EventTally }
import ./part { Batch, Part, wide }
import ./plan { Plan }
import ./ranks { MemberCount, RankTally }
import ./terrain { Terrain, terrain_count }

// A sum for each terrain, and a spare one that makes them a whole vector.
const sum_lanes = terrain_count + 1

// The arrays are in the order of Terrain's cases.
pub data Groups {
  ranks: RankTally,
  events: EventTally,
  skipped: [Int; terrain_count] = [0; terrain_count],
  error_sums: [F64; sum_lanes] = [0.0; sum_lanes],
  squared_error_sums: [F64; sum_lanes] = [0.0; sum_lanes],
  variance_sums: [F64; sum_lanes] = [0.0; sum_lanes],
}

// These are in the unit of the values, apart from the ratio.
pub data Errors {
  // The mean of the ensemble's mean minus the observation. It's positive if forecasts are too high.
  bias: F64,

  // The root mean square of the same difference.
  rmse: F64,

  // The square root of the members' mean variance.
  spread: F64,

  // The spread over the RMSE, adjusted so that it's near 1 for a sound ensemble of any size. A bias
  // lowers it too. It's none if there was no error at all.
  spread_to_error: F64?,
}

pub fn Groups.new(member_count: MemberCount, events: [Event]) -> Groups {
  Groups { ranks: RankTally.new(member_count), events: EventTally.new(member_count, events) }
}

// `case_count` is the number of cases that the terrain's ranks hold.
pub fn Groups.errors(self, terrain: Terrain, case_count: Int) -> Errors? {
  if case_count == 0 { return none }

  cases = F64(case_count)
  rmse = (@squared_error_sums[Int(terrain)] / cases).sqrt()
  spread = (@variance_sums[Int(terrain)] / cases).sqrt()

  // The mean of a few members has some error of its own, even if they're drawn perfectly.
  small_ensemble = (1.0 + 1.0 / F64(@ranks.member_count)).sqrt()
  Errors {
    bias: @error_sums[Int(terrain)] / cases,
    rmse,
    spread,
    spread_to_error: if rmse > 0.0 { small_ensemble * spread / rmse } else { none },
  }
}

// How many parts are measured before they're added, which bounds the memory that a batch needs.
const parts_at_once = 32

// Adds each case to its terrain's group, or counts it as skipped there if it has a missing value.
pub fn Groups.add(edit self, batch: Batch) {
  proved require batch.fits(@ranks.member_count)

  plan = Plan.new(batch.observed.size, batch.members.size) else return @add_directly(batch)
  for first in 0..plan.part_count by parts_at_once {
    parts = plan.measure(batch, first, min(parts_at_once, plan.part_count - first), @events.limits)
    @add_parts(parts, batch.terrains)
  }
}

// Adds a batch that has no missing value, without a pass to look for them first. Returns false, and
// changes nothing, if there is one or the batch doesn't suit parts.
pub fn Groups.try_add_complete(edit self, batch: Batch) -> Bool {
  proved require batch.fits(@ranks.member_count)

  plan = Plan.new(batch.observed.size, batch.members.size) else return false

  // A large batch isn't measured all at once, so it goes into a copy of the tallies.
  if plan.part_count > parts_at_once {
    var draft = copy self
    draft.add(batch)
    if draft.skipped != @skipped { return false }
    self = draft
    return true
  }

  parts = plan.measure(batch, 0, plan.part_count, @events.limits)
  if parts.any(part => part.skipped.any(count => count > 0)) { return false }
  @add_parts(parts, batch.terrains)
  true
}

fn Groups.add_parts(edit self, parts: [Part], terrains: [Terrain]) {
  for index, part in parts {
    if parts.get(index + 1) is some(next) { next.prefetch() }
    @add_part(part, terrains)
  }
}

// The sums are added in the order of the cases, so they don't depend on where batches were cut.
simd fn Groups.add_part(edit self, part: Part, terrains: [Terrain]) {
  // Each terrain has a lane, and gets a zero from the others' cases.
  var errors = @error_sums, squared_errors = @squared_error_sums, variances = @variance_sums
  (case_errors, case_variances) = (part.errors()[..part.size], part.variances()[..part.size])
  for case, terrain in terrains[part.start..part.start + part.size] {
    weights = lane_weights[Int(terrain)]
    for k in 0..sum_lanes {
      error = weights[k] * case_errors[case]
      errors[k] += error
      squared_errors[k] += error * error
      variances[k] += weights[k] * case_variances[case]
    }
  }

  (@error_sums, @squared_error_sums, @variance_sums) = (errors, squared_errors, variances)
  @ranks.add_counts(part.rank_counts())
  for cell in part.other_cells { @ranks.add_cell(cell) }
  for group, skipped in part.skipped { @skipped[group] += skipped }
  @events.add_counts(part.event_counts())
}

const lane_weights: [[F64; sum_lanes]; terrain_count] = [
  [1.0, 0.0, 0.0, 0.0],
  [0.0, 1.0, 0.0, 0.0],
  [0.0, 0.0, 1.0, 0.0],
]

// The sizes of the blocks for what's too small for a wide one.
pub const medium = 8
pub const narrow = 4

// Adds the cases to the tallies one by one, for a tiny batch or a huge ensemble.
simd fn Groups.add_directly(edit self, batch: Batch) {
  var at: Size = 0
  @add_blocks<wide>(batch, edit at)
  @add_blocks<medium>(batch, edit at)
  @add_blocks<narrow>(batch, edit at)
  @add_blocks<1>(batch, edit at)
}

inline fn Groups.add_blocks<n>(edit self, batch: Batch, edit at: Size) {
  while at + n <= batch.observed.size {
    @add_block<n>(batch, at)
    at += n
  }
}

inline fn Groups.add_block<n>(edit self, batch: Batch, at: Size) {
  Batch { terrains, observed, members } = batch
  measures = block.measure<n, 0>(members, observed, [], at, at + n)
  for k, terrain in terrains[at..at + n] {
    error = measures.error[k]
    if not error.is_finite() {
      @skipped[Int(terrain)] += 1
      continue
    }

    @ranks.add(terrain, measures.below[k], measures.tied[k])
    @error_sums[Int(terrain)] += error
    @squared_error_sums[Int(terrain)] += error * error
    @variance_sums[Int(terrain)] += measures.variance[k]
  }

  for index in 0..@events.limits.size {
    under = block.count_under<n>(members, @events.limits[index], at)
    for k, terrain in terrains[at..at + n] {
      if measures.error[k].is_finite() { @events.add(index, terrain, under[k], observed[at + k]) }
    }
  }
}
