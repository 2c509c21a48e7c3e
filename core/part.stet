// Measures a run of neighboring cases, and leaves what the tallies need in a compact form. This
// changes no tally, so a batch can still be refused afterward.
import masks
import ./block
import ./events
import ./ranks { RankLayout, no_cell }
import ./terrain { Group, Terrain, terrain_count }

// The cases in a block.
pub const wide = 16

// A part counts in bytes, so it has fewer than 256 cases.
pub const max_blocks = 15
pub const max_cases = max_blocks * wide

// How many cases ahead of a block to fetch.
const fetch_distance = 32

pub data Part {
  start: Size,
  size: Size,

  // These have an item for each case. A case with a missing value has zeros, and `ranks.no_cell`.
  errors: [F64; max_cases] = [0.0; max_cases],
  variances: [F64; max_cases] = [0.0; max_cases],
  rank_cells: [u16; max_cases] = [0; max_cases],

  // What to add to each cell of the events' table.
  event_counts: List<u8>,

  // The cases with a missing value in each terrain, and the ranks that have no cell.
  skipped: [Int; terrain_count] = [0; terrain_count],
  other_ranks: List<(Terrain, u32, u32)> = [],
}

pub data Batch { terrains: [Terrain], observed: [F32], members: [[F32]] }

// How a batch is cut into parts of nearly the same size.
pub type Plan { layout: RankLayout, size: Size, pub readonly part_count: Size }

// Returns none if the batch is smaller than a block.
pub fn Plan.new(size: Size, layout: RankLayout) -> Plan? {
  if size < wide { return none }
  Plan { layout, size, part_count: size.ceil_div(max_cases) }
}

fn Plan.start_of(self, index: Int) -> Size {
  blocks = @size.ceil_div(wide)
  min(wide * (index * (blocks / @part_count) + min(index, blocks % @part_count)), @size)
}

// Measures `count` of the parts, from `first` on.
pub fn Plan.measure(self, batch: Batch, first: Size, count: Size, limits: [F32]) -> List<Part> {
  List.filled_by(count, index => {
    start = @start_of(first + index)
    measure_part(batch, start, @start_of(first + index + 1) - start, @layout, limits)
  })
}

fn measure_part(batch: Batch, start: Size, size: Size, layout: RankLayout, limits: [F32]) -> Part {
  require wide <= size <= max_cases

  event_counts = List.filled(limits.size * events.cell_count(layout.member_count), u8(0))
  var part = Part { start, size, event_counts }
  match limits.size {
    0 => part.fill<0>(batch, layout, limits)
    1 => part.fill<1>(batch, layout, limits)
    2 => part.fill<2>(batch, layout, limits)
    3 => part.fill<3>(batch, layout, limits)
    4 => part.fill<4>(batch, layout, limits)
    5 => part.fill<5>(batch, layout, limits)
    else => part.fill<6>(batch, layout, limits)
  }

  part
}

// The first e events are counted in the same pass as the ranks, and any others in a pass each.
simd fn Part.fill<e>(edit self, batch: Batch, layout: RankLayout, limits: [F32]) {
  Batch { terrains, observed, members } = batch
  for member in members {
    for ahead in 0..fetch_distance by wide { member.prefetch(@start + ahead) }
  }

  var first_limits = [F32(0); e]
  first_limits.copy_from(limits[..e])
  cell_count = events.cell_count(layout.member_count)
  edit counts = @event_counts[..]
  for done in 0..@size by wide {
    // The last block may overlap the one before it.
    offset = min(done, @size - wide)
    new_lanes = u64(0xffff) >> (done - offset) << (done - offset)
    at = @start + offset
    next = @start + min(offset + fetch_distance, @size - 1)
    measures = block.measure<wide, e>(members, observed, first_limits, at, next)

    var groups: [Group; wide] = [0; wide]
    block_terrains = terrains[at..at + wide]
    for k in 0..wide { groups[k] = u32(Int(block_terrains[k])) }
    rank_cells = layout.cells<wide>(groups, measures.below, measures.tied)
    @errors[offset..offset + wide].copy_from(measures.error)
    @variances[offset..offset + wide].copy_from(measures.variance)
    @rank_cells[offset..offset + wide].copy_from(rank_cells)

    var seen = [F32(0); wide], cells = [[u32(0); wide]; e]
    seen.copy_from(observed[at..at + wide])
    for j in 0..e {
      cells[j] = events.cells<wide>(layout.member_count, groups, measures.under[j], seen, limits[j])
    }

    complete = u64(masks.bitmask_x16(k => measures.error[k].is_finite()))
    placed = u64(masks.bitmask_x16(k => rank_cells[k] != no_cell))
    each_lane(complete & new_lanes, k => {
      for j in 0..e { counts[j * cell_count + cells[j][k]] += 1 }
    })

    for j in e..limits.size {
      under = block.count_under<wide>(members, limits[j], at)
      more = events.cells<wide>(layout.member_count, groups, under, seen, limits[j])
      each_lane(complete & new_lanes, k => { counts[j * cell_count + more[k]] += 1 })
    }

    each_lane(complete & ~placed & new_lanes, k => {
      @other_ranks.push((block_terrains[k], measures.below[k], measures.tied[k]))
    })

    each_lane(~complete & new_lanes, k => { @skipped[Int(block_terrains[k])] += 1 })
    each_lane(~complete & 0xffff, k => {
      (@errors[offset + k], @variances[offset + k], @rank_cells[offset + k]) = (0.0, 0.0, no_cell)
    })
  }
}

inline fn each_lane(lanes: u64, visit: fn(Int)) {
  var left = lanes
  while left != 0 {
    visit(masks.first_set_bit(left))
    left = masks.clear_first_set_bit(left)
  }
}
