// Measures a run of neighboring cases, and leaves what the tallies need in a compact form. This
// changes no tally, so a batch can still be refused afterward.
part proofs/part

import masks
import ./amounts { Compared }
import ./batch { Batch, FewMembers, wide }
import ./block { Measures, count_under, measure }
import ./cases { Case, column, count_missing, is_complete, rows_are_members }
import ./description { Description, Limit }
import ./events { Slot }
import ./lanes { hits, hits_in_rows, times_listed }
import ./moments { are_moments_of }
import ./ranks { Rank, first_rows_size }
import ./readings { with_readings }
import ./terrain { Terrain, TerrainIndex, terrain_count }

// A part counts in bytes, so it has fewer than 256 cases.
pub const max_blocks = 15

// How many cases ahead of a block's start to fetch, which is to the end of the block after next.
const fetch_distance = 3 * wide - 1
const cache_line = 64

pub type Part {
  pub readonly start: Size,
  pub readonly size: Size,
  pub readonly member_count: FewMembers,

  // The cases with a missing value in each terrain.
  pub readonly skipped: [u8; terrain_count] = [0; terrain_count],

  // Those of them that had a value out of range.
  pub readonly out_of_range: [Int; terrain_count] = [0; terrain_count],

  // Each case's error, and then each one's variance. A case with a missing value has zeros.
  moments: List<F64> = [],

  // What to add to the first rows of the ranks' table, and then to the events' table.
  counts: List<u8> = [],

  // The cells of the ranks that are past those rows.
  pub readonly other_cells: List<u32> = [],

  // The cases whose amounts are compared.
  pub readonly compared: List<Compared> = [],
}

pub fn Part.errors(self) -> [F64] { @moments[..@size] }
pub fn Part.variances(self) -> [F64] { @moments[@size..] }
pub fn Part.rank_counts(self) -> [u8] { @counts[..ranks.cells_in_first_rows(@member_count)] }
pub fn Part.event_counts(self) -> [u8] { @counts[ranks.cells_in_first_rows(@member_count)..] }

pub spec fn Part.is_blank(self) -> Bool {
  @moments.is_empty()
    and @counts.is_empty()
    and @other_cells.is_empty()
    and @compared.is_empty()
    and (every count in @out_of_range { count == 0 })
    and every count in @skipped { count == 0 }
}

// Whether the part has just these cases, each of them once. `limits` has each event's limit.
pub spec fn Part.has(self, cases: [Case], limits: [F32]) -> Bool {
  opaque

  cases.size == @size
    and has_moments(@moments, @size, cases)
    and has_skipped(@skipped, cases)
    and @counts.size
      == first_rows_size(@member_count) + events.cells_before(@member_count, limits.size)
    and has_ranks(@member_count, @counts, @other_cells, cases)
    and has_events(@member_count, @counts, limits, 0, limits.size, cases)
}

pub spec fn Part.is_of(self, batch: Batch, limits: [F32], description: Description) -> Bool {
  if @start + @size > batch.cases().size { return false }

  raw = batch.cases()[@start..@start + @size]
  @has(description.read_cases(raw), limits)
    and amounts.are_compared(@compared, description.read_cases(raw), description.dry_limit)
    and description.has_counts(@out_of_range, raw)
}

pub spec fn Part.cases_at(self, rank: Rank) -> Int {
  cases_at(@member_count, @counts, @other_cells, rank)
}

// What `has` means to whoever adds the part to the tallies.
pub proof fn Part.shows(self, cases: [Case], limits: [F32]) {
  require @has(cases, limits)

  claim every terrain: Terrain { @skipped[Int(terrain)] == count_missing(cases, terrain) }
  claim every cell in @other_cells { ranks.is_later_cell(@member_count, cell) }
  claim every rank: Rank {
    if rank.fits(@member_count) { @cases_at(rank) == rank.count_in(cases) }
  }

  claim every slot: Slot {
    if slot.fits(@member_count, limits.size) {
      (@event_counts().get(slot.cell(@member_count)) else 0)
        == slot.count_in(cases, limits[slot.index])
    }
  }
}

pub fn Part.new(start: Size, size: Size, member_count: FewMembers) -> Part {
  Part { start, size, member_count }
}

// Gets the part's memory without writing to it, so that another core needn't allocate any, nor
// fetch it from this one's cache.
pub fn Part.reserve(edit self, event_count: Size) {
  @moments.reserve(2 * @size)
  @counts.reserve(@total_cells(event_count))
  @other_cells.reserve(@size)
}

// Starts to fetch what another core has measured.
pub fn Part.prefetch(self) {
  for at in 0..@moments.size by cache_line / 8 { @moments.prefetch(at) }
  for at in 0..@counts.size by cache_line { @counts.prefetch(at) }
  @other_cells.prefetch(0)
}

fn Part.total_cells(self, event_count: Size) -> Size {
  ranks.cells_in_first_rows(@member_count) + event_count * events.cells_per_event(@member_count)
}

// `limits` has each event's limit.
pub fn Part.measure(edit self, batch: Batch, limits: [F32], description: Description) {
  proved require @is_blank() and batch.fits(@member_count) and @start + @size <= batch.observed.size

  claim @start == old @start and @size == old @size and @member_count == old @member_count
  claim @is_of(batch, limits, description)

  out_of_range = with_readings(batch, @start, @size, description, (readings, start) => {
    @measure_readings(readings, start, limits, description.dry_limit)
  })

  @out_of_range = out_of_range
}

// The batch's values are taken as they are, and the part's cases are those from `start` on.
fn Part.measure_readings(edit self, batch: Batch, start: Size, limits: [F32], dry_limit: Limit?) {
  proved require @is_blank() and batch.fits(@member_count) and start + @size <= batch.observed.size

  claim @start == old @start and @size == old @size and @member_count == old @member_count
  claim @has(batch.cases()[start..start + @size], limits)
  claim amounts.are_compared(@compared, batch.cases()[start..start + @size], dry_limit)

  for member in batch.members {
    for ahead in 0..fetch_distance by wide { member.prefetch(start + ahead) }
  }

  @moments.grow_to(2 * @size, 0.0)
  @counts.grow_to(@total_cells(limits.size), 0)
  match limits.size {
    0 => @fill<0>(batch, start, limits)
    1 => @fill<1>(batch, start, limits)
    2 => @fill<2>(batch, start, limits)
    3 => @fill<3>(batch, start, limits)
    4 => @fill<4>(batch, start, limits)
    5 => @fill<5>(batch, start, limits)
    else => @fill<6>(batch, start, limits)
  }

  if dry_limit is some(limit) { @compared = amounts.compare(batch, start, @size, limit) }
}

// The first e events are counted in the same pass as the ranks, and any others in a pass each.
simd fn Part.fill<e>(edit self, batch: Batch, start: Size, limits: [F32]) {
  require wide <= @size <= max_blocks * wide
  proved require batch.fits(@member_count) and start + @size <= batch.observed.size
  proved require @is_zeroed(limits)

  claim @start == old @start and @size == old @size and @member_count == old @member_count
  claim @has(batch.cases()[start..start + @size], limits)

  Batch { terrains, observed, members } = batch
  (size, member_count) = (@size, @member_count)
  var first_limits = [F32(0); e]
  first_limits.copy_from(limits[..e])
  edit counts = @counts[..]
  edit moments = @moments[..]
  spec cases = batch.cases()[start..start + size]
  var done: Size = 0
  while done < size {
    invariant done <= size
    invariant has_moments(moments, size, cases[..done])
    invariant has_skipped(@skipped, cases[..done])
    invariant has_ranks(member_count, counts, @other_cells, cases[..done])
    invariant has_events(member_count, counts, limits, 0, limits.size, cases[..done])

    // The last block may overlap the one before it.
    offset = min(done, size - wide)
    new_lanes = lanes_from(done - offset)
    at = start + offset
    next = start + min(offset + fetch_distance, size - 1)
    measures = measure<wide, e>(members, observed, first_limits, at, next)

    var terrain_indexes: [TerrainIndex; wide] = [0; wide], seen = [F32(0); wide]
    block_terrains = terrains[at..at + wide]
    for k in 0..wide { terrain_indexes[k] = u32(Int(block_terrains[k])) }
    seen.copy_from(observed[at..at + wide])
    complete = u64(masks.bitmask_x16(k => measures.error[k].is_finite()))
    counted = complete & new_lanes

    spec block = Block { member_count, cases, done, offset }
    prove block.is_valid()
    prove every k in 0..wide {
      identical(block.lane(k), Case {
        terrain: terrains[at + k],
        observed: observed[at + k],
        members: column(members, at + k),
      })
    }

    prove every k in 0..wide {
      measures.below[k] == block.lane(k).members_below()
        and measures.tied[k] == block.lane(k).members_tied()
        and every j in 0..e {
          measures.under[j][k] == block.lane(k).members_under(limits[j])
        }
    } by {
      rows_are_members(members, at + k)
    }

    prove block.has_complete(complete)
    prove block.has_counted(counted)

    put_moments<e>(edit moments, size, offset, measures, complete, proof_only(block))
    if complete != 0xffff {
      count_skipped(edit @skipped, terrain_indexes, ~complete & new_lanes, proof_only(block))
    } else {
      proof none_skipped(@skipped, block)
    }

    count_block<e>(
      edit counts,
      edit @other_cells,
      member_count,
      terrain_indexes,
      seen,
      measures,
      first_limits,
      counted,
      proof_only(block),
      proof_only(limits),
    )
    for j in e..limits.size {
      invariant has_ranks(member_count, counts, @other_cells, block.after())
      invariant has_events(member_count, counts, limits, 0, j, block.after())
      invariant has_events(member_count, counts, limits, j, limits.size, block.before())

      under = count_under<wide>(members, limits[j], at)
      more = events.cells<wide>(member_count, 0, terrain_indexes, under, seen, limits[j])
      first = ranks.cells_in_first_rows(member_count) + j * events.cells_per_event(member_count)
      spec before = counts
      lanes.count(edit counts, first, counted, more)
      proof {
        prove every k in 0..wide { under[k] == block.lane(k).members_under(limits[j]) } by {
          rows_are_members(members, at + k)
        }

        prove block.has_under(under, limits[j])
        prove block.has_event_cells(more, first, j, limits[j])
        event_is_counted(block, counted, before, counts, @other_cells, limits, j, more)
      }
    }

    done = offset + wide
  }
}

// Returns a mask of the lanes from `first` on.
inline fn lanes_from(first: Int) -> u64 {
  require 0 <= first < wide

  claim every k in 0..64 { has_bit(result, k) == (first <= k < wide) }

  u64(0xffff) >> first << first
}

// A case with a missing value gets zeros, even in the overlap, which is written again.
inline fn put_moments<e>(
  edit moments: [F64],
  size: Size,
  offset: Size,
  measures: Measures<wide, e>,
  complete: u64,
  block: ProofOnly<Block>,
) {
  proved require block.is_valid() and block.offset == offset and block.cases.size == size
  proved require block.has_moments(measures.error, measures.variance)
    and block.has_complete(complete)
  proved require has_moments(moments, size, block.before())

  claim has_moments(moments, size, block.after())

  moments[offset..offset + wide].copy_from(measures.error)
  moments[size + offset..size + offset + wide].copy_from(measures.variance)
  var missing = ~complete & 0xffff
  while missing != 0 {
    invariant every i in 0..offset + wide {
      if i >= offset and has_bit(missing, i - offset) {
        not has_bit(complete, i - offset)
      } else {
        are_moments_of(moments[i], moments[size + i], block.cases[i])
      }
    }

    at = offset + masks.first_set_bit(missing)
    (moments[at], moments[size + at]) = (0.0, 0.0)
    missing = masks.clear_first_set_bit(missing)
  }
}

inline fn count_skipped(
  edit skipped: [u8],
  terrain_indexes: [TerrainIndex; wide],
  missing: u64,
  block: ProofOnly<Block>,
) {
  proved require block.is_valid()
    and block.has_terrains(terrain_indexes)
    and block.has_missing(missing)
  proved require has_skipped(skipped, block.before())

  claim has_skipped(skipped, block.after())

  var cells = [u32(0); wide]
  for k in 0..wide { cells[k] = terrain_indexes[k] }
  lanes.count(edit skipped, 0, missing, cells)
  prove every terrain: Terrain {
    count_missing(block.after(), terrain)
      == count_missing(block.before(), terrain) + hits(missing, cells, Int(terrain))
  } by {
    missing_hits(block, missing, cells, terrain)
  }
}

// Counts a block's ranks, and its first e events.
inline fn count_block<e>(
  edit counts: [u8],
  edit other_cells: List<u32>,
  member_count: FewMembers,
  terrain_indexes: [TerrainIndex; wide],
  seen: [F32; wide],
  measures: Measures<wide, e>,
  first_limits: [F32; e],
  counted: u64,
  block: ProofOnly<Block>,
  limits: ProofOnly<List<F32>>,
) {
  proved require block.is_valid()
    and block.member_count == member_count
    and block.has_counted(counted)
  proved require block.has_terrains(terrain_indexes)
    and block.has_observed(seen)
    and block.has_ranks(measures.below, measures.tied)
  proved require e <= limits.size and every j in 0..e {
    identical(first_limits[j], limits[j]) and block.has_under(measures.under[j], limits[j])
  }

  proved require has_ranks(member_count, counts, other_cells, block.before())
  proved require has_events(member_count, counts, limits, 0, limits.size, block.before())

  claim has_ranks(member_count, counts, other_cells, block.after())
  claim has_events(member_count, counts, limits, 0, e, block.after())
  claim has_events(member_count, counts, limits, e, limits.size, block.before())

  rank_cells = ranks.cells<wide>(member_count, terrain_indexes, measures.below, measures.tied)
  var rows = [[u32(0); wide]; e]
  for j in 0..e {
    invariant every i in 0..j { block.has_event_cells(rows[i], 0, i, limits[i]) }

    first = u32(ranks.cells_in_first_rows(member_count) + j * events.cells_per_event(member_count))
    rows[j] = events.cells<wide>(
      member_count,
      first,
      terrain_indexes,
      measures.under[j],
      seen,
      first_limits[j],
    )
  }

  // Two loops are faster than one with a branch that can't be predicted.
  in_first_rows =
    u64(masks.bitmask_x16(k => rank_cells[k] < u32(ranks.cells_in_first_rows(member_count))))
  (early, later) = (counted & in_first_rows, counted & ~in_first_rows)
  spec (counts_before, others_before) = (counts, other_cells)
  lanes.count_with_rows<e>(edit counts, early, rank_cells, rows)
  lanes.list_with_rows<e>(edit counts, edit other_cells, later, rank_cells, rows)
  proof {
    prove block.has_rank_cells(rank_cells)
    prove block.has_rows(rows, limits)
    prove block.splits(counted, early, later, rank_cells)
    prove is_counted(counts_before, counts, early, later, rank_cells, rows)
    ranks_are_counted(
      block, counted, early, later, rank_cells, rows, limits, counts_before, counts, others_before,
      other_cells,
    )
    events_are_counted(
      block, counted, early, later, rank_cells, rows, limits, counts_before, counts,
    )
  }
}
