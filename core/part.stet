// Measures a run of neighboring cases, and leaves what the tallies need in a compact form. This
// changes no tally, so a batch can still be refused afterward.
import arrays
import masks
import ./block
import ./events
import ./lanes
import ./ranks { FewMembers }
import ./terrain { Group, Terrain, terrain_count }

// The cases in a block.
pub const wide = 16

// A part counts in bytes, so it has fewer than 256 cases.
pub const max_blocks = 15

// How many cases ahead of a block's start to fetch, which is to the end of the block after next.
const fetch_distance = 3 * wide - 1
const cache_line = 64

pub data Batch { terrains: [Terrain], observed: [F32], members: [[F32]] }

pub type Part {
  pub readonly start: Size,
  pub readonly size: Size,
  member_count: FewMembers,

  // The cases with a missing value in each terrain.
  pub readonly skipped: [u8; terrain_count] = [0; terrain_count],

  // Each case's error, and then each one's variance. A case with a missing value has zeros.
  moments: List<F64> = [],

  // What to add to the first rows of the ranks' table, and then to the events' table.
  counts: List<u8> = [],

  // The cells of the ranks that are past those rows.
  pub readonly other_cells: List<u32> = [],
}

pub fn Part.errors(self) -> [F64] { @moments[..@size] }
pub fn Part.variances(self) -> [F64] { @moments[@size..] }
pub fn Part.rank_counts(self) -> [u8] { @counts[..ranks.cell_count(@member_count)] }
pub fn Part.event_counts(self) -> [u8] { @counts[ranks.cell_count(@member_count)..] }

pub fn Part.new(start: Size, size: Size, member_count: FewMembers) -> Part {
  Part { start, size, member_count }
}

// Gets the part's memory without writing to it, so that another core needn't allocate any, nor
// fetch it from this one's cache.
pub fn Part.reserve(edit self, event_count: Size) {
  @moments.reserve(2 * @size)
  @counts.reserve(@cell_count(event_count))
  @other_cells.reserve(@size)
}

// Starts to fetch what another core has measured.
pub fn Part.prefetch(self) {
  for at in 0..@moments.size by cache_line / 8 { @moments.prefetch(at) }
  for at in 0..@counts.size by cache_line { @counts.prefetch(at) }
  @other_cells.prefetch(0)
}

fn Part.cell_count(self, event_count: Size) -> Size {
  ranks.cell_count(@member_count) + event_count * events.cell_count(@member_count)
}

// `limits` has each event's limit.
pub fn Part.measure(edit self, batch: Batch, limits: [F32]) {
  for member in batch.members {
    for ahead in 0..fetch_distance by wide { member.prefetch(@start + ahead) }
  }

  @moments.grow_to(2 * @size, 0.0)
  @counts.grow_to(@cell_count(limits.size), 0)
  match limits.size {
    0 => @fill<0>(batch, limits)
    1 => @fill<1>(batch, limits)
    2 => @fill<2>(batch, limits)
    3 => @fill<3>(batch, limits)
    4 => @fill<4>(batch, limits)
    5 => @fill<5>(batch, limits)
    else => @fill<6>(batch, limits)
  }
}

// The first e events are counted in the same pass as the ranks, and any others in a pass each.
simd fn Part.fill<e>(edit self, batch: Batch, limits: [F32]) {
  require wide <= @size <= max_blocks * wide

  Batch { terrains, observed, members } = batch
  (start, size, member_count) = (@start, @size, @member_count)
  var first_limits = [F32(0); e]
  first_limits.copy_from(limits[..e])
  edit counts = @counts[..]
  edit moments = @moments[..]
  for done in 0..size by wide {
    // The last block may overlap the one before it.
    offset = min(done, size - wide)
    new_lanes = u64(0xffff) >> (done - offset) << (done - offset)
    at = start + offset
    next = start + min(offset + fetch_distance, size - 1)
    measures = block.measure<wide, e>(members, observed, first_limits, at, next)
    moments[offset..offset + wide].copy_from(measures.error)
    moments[size + offset..size + offset + wide].copy_from(measures.variance)

    var groups: [Group; wide] = [0; wide], seen = [F32(0); wide], cells = [[u32(0); wide]; e]
    block_terrains = terrains[at..at + wide]
    for k in 0..wide { groups[k] = u32(Int(block_terrains[k])) }
    seen.copy_from(observed[at..at + wide])
    rank_cells = ranks.cells<wide>(member_count, groups, measures.below, measures.tied)
    for j in 0..e {
      first = u32(ranks.cell_count(member_count) + j * events.cell_count(member_count))
      cells[j] =
        events.cells<wide>(member_count, first, groups, measures.under[j], seen, first_limits[j])
    }

    // Two loops are faster than one with a branch that can't be predicted.
    complete = u64(masks.bitmask_x16(k => measures.error[k].is_finite()))
    in_first_rows = u64(masks.bitmask_x16(k => rank_cells[k] < u32(ranks.cell_count(member_count))))
    counted = complete & new_lanes
    lanes.count_with_rows<e>(edit counts, counted & in_first_rows, rank_cells, cells)
    lanes.list_with_rows<e>(
      edit counts,
      edit @other_cells,
      counted & ~in_first_rows,
      rank_cells,
      cells,
    )

    for j in e..limits.size {
      under = block.count_under<wide>(members, limits[j], at)
      more = events.cells<wide>(member_count, 0, groups, under, seen, limits[j])
      first = ranks.cell_count(member_count) + j * events.cell_count(member_count)
      lanes.count(edit counts, first, counted, more)
    }

    if complete != 0xffff {
      lanes.count(edit @skipped, 0, ~complete & new_lanes, arrays.map(groups, group => u32(group)))

      // This includes the overlap, whose moments have just been written again.
      clear(edit moments, offset, size, ~complete & 0xffff)
    }
  }
}

inline fn clear(edit moments: [F64], offset: Size, size: Size, missing: u64) {
  var left = missing
  while left != 0 {
    at = offset + masks.first_set_bit(left)
    (moments[at], moments[size + at]) = (0.0, 0.0)
    left = masks.clear_first_set_bit(left)
  }
}
