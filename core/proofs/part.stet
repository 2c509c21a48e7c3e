// Why a part has each of its cases once.
part of part

// What each field holds, once some cases have been measured.

spec fn has_moments(moments: [F64], size: Int, cases: [Case]) -> Bool {
  moments.size == 2 * size
    and cases.size <= size
    and every i, case in cases { are_moments_of(moments[i], moments[size + i], case) }
}

spec fn has_skipped(skipped: [u8], cases: [Case]) -> Bool {
  skipped.size == terrain_count
    and every terrain: Terrain { skipped[Int(terrain)] == count_missing(cases, terrain) }
}

spec fn has_ranks(member_count: Int, counts: [u8], other_cells: [u32], cases: [Case]) -> Bool {
  opaque

  counts.size >= first_rows_size(member_count)
    and (every cell: Int {
      ranks.is_later_cell(member_count, cell) or times_listed(other_cells, cell) == 0
    })
    and every rank: Rank {
      if rank.fits(member_count) {
        rank.count_in(cases) == cases_at(member_count, counts, other_cells, rank)
      }
    }
}

spec fn cases_at(member_count: Int, counts: [u8], other_cells: [u32], rank: Rank) -> Int {
  cell = rank.cell(member_count)
  times_listed(other_cells, cell)
    + if cell < first_rows_size(member_count) { Int(counts.get(cell) else 0) } else { 0 }
}

spec fn has_slot(
  member_count: Int,
  counts: [u8],
  limits: [F32],
  slot: Slot,
  cases: [Case],
) -> Bool {
  cell = first_rows_size(member_count) + slot.cell(member_count)
  0 <= cell < counts.size
    and slot.index < limits.size
    and counts[cell] == slot.count_in(cases, limits[slot.index])
}

// This is about the events in `from..to`.
spec fn has_events(
  member_count: Int,
  counts: [u8],
  limits: [F32],
  from: Int,
  to: Int,
  cases: [Case],
) -> Bool {
  opaque

  every slot: Slot {
    if slot.fits(member_count, limits.size) and from <= slot.index < to {
      has_slot(member_count, counts, limits, slot, cases)
    }
  }
}

spec fn Part.is_zeroed(self, limits: [F32]) -> Bool {
  @moments.size == 2 * @size
    and @counts.size
      == first_rows_size(@member_count) + events.cells_before(@member_count, limits.size)
    and has_skipped(@skipped, [])
    and has_ranks(@member_count, @counts, @other_cells, [])
    and has_events(@member_count, @counts, limits, 0, limits.size, [])
}

// One block of a part's cases, which starts at `offset`. Those before `done` have been counted.
spec data Block { member_count: Int, cases: List<Case>, done: Int, offset: Int }

spec fn Block.is_valid(self) -> Bool {
  2 <= @member_count < 0x4000
    and 0 <= @offset <= @done < @offset + wide <= @cases.size
    and every case in @cases { case.members.size == @member_count }
}

spec fn Block.before(self) -> [Case] {
  require @is_valid()

  @cases[..@done]
}

spec fn Block.after(self) -> [Case] {
  require @is_valid()

  @cases[..@offset + wide]
}

spec fn Block.lane(self, k: Int) -> Case {
  require @is_valid(), 0 <= k < wide

  @cases[@offset + k]
}

spec fn Block.is_complete(self, k: Int) -> Bool {
  require @is_valid(), 0 <= k < wide

  is_complete(@lane(k).observed, @lane(k).members)
}

// What the vector code has found for each lane.

spec fn Block.has_moments(self, errors: [F64; wide], variances: [F64; wide]) -> Bool {
  require @is_valid()

  every k in 0..wide {
    if @is_complete(k) { are_moments_of(errors[k], variances[k], @lane(k)) }
  }
}

spec fn Block.has_complete(self, mask: u64) -> Bool {
  require @is_valid()

  every k in 0..wide { has_bit(mask, k) == @is_complete(k) }
}

spec fn Block.has_counted(self, mask: u64) -> Bool {
  require @is_valid()

  every k in 0..wide {
    has_bit(mask, k) == (@offset + k >= @done and @is_complete(k))
  }
}

spec fn Block.has_missing(self, mask: u64) -> Bool {
  require @is_valid()

  every k in 0..wide {
    has_bit(mask, k) == (@offset + k >= @done and not @is_complete(k))
  }
}

spec fn Block.has_terrains(self, terrain_indexes: [u32; wide]) -> Bool {
  require @is_valid()

  every k in 0..wide { terrain_indexes[k] == Int(@lane(k).terrain) }
}

spec fn Block.has_observed(self, seen: [F32; wide]) -> Bool {
  require @is_valid()

  every k in 0..wide { identical(seen[k], @lane(k).observed) }
}

spec fn Block.has_ranks(self, below: [u32; wide], tied: [u32; wide]) -> Bool {
  require @is_valid()

  every k in 0..wide {
    below[k] == @lane(k).members_below() <= @member_count
      and tied[k] == @lane(k).members_tied() <= @member_count
  }
}

spec fn Block.has_under(self, under: [u32; wide], limit: F32) -> Bool {
  require @is_valid()

  every k in 0..wide { under[k] == @lane(k).members_under(limit) <= @member_count }
}

spec fn Block.has_rank_cells(self, cells: [u32]) -> Bool {
  require @is_valid()

  cells.size == wide and every k in 0..wide { cells[k] == ranks.cell_of(@member_count, @lane(k)) }
}

// The cells are counted from `first`.
spec fn Block.has_event_cells(self, cells: [u32], first: Int, index: Int, limit: F32) -> Bool {
  require @is_valid()

  cells.size == wide and every k in 0..wide {
    first + cells[k]
      == first_rows_size(@member_count)
        + events.cells_before(@member_count, index)
        + events.own_cell_of(@member_count, @lane(k), limit)
  }
}

spec fn Block.splits(self, counted: u64, early: u64, later: u64, cells: [u32]) -> Bool {
  cells.size == wide and every k in 0..wide {
    has_bit(early, k) == (has_bit(counted, k) and cells[k] < first_rows_size(@member_count))
      and has_bit(later, k) == (has_bit(counted, k) and cells[k] >= first_rows_size(@member_count))
  }
}

spec fn is_counted(
  before: [u8],
  after: [u8],
  early: u64,
  later: u64,
  cells: [u32],
  rows: [[u32]],
) -> Bool {
  after.size == before.size and every cell in 0..after.size {
    after[cell]
      == before[cell]
        + hits(early, cells, cell)
        + hits_in_rows(early, rows, cell)
        + hits_in_rows(later, rows, cell)
  }
}

proof fn none_skipped(skipped: [u8], block: Block) {
  require block.is_valid(), has_skipped(skipped, block.before())
  require every k in 0..wide { block.is_complete(k) }

  claim has_skipped(skipped, block.after())
}

spec fn Block.lane_cases(self) -> [Case] {
  require @is_valid()

  @cases[@offset..@offset + wide]
}

spec fn Block.added(self) -> [Case] {
  require @is_valid()

  @lane_cases()[@done - @offset..]
}

proof fn block_adds(block: Block) {
  require block.is_valid()

  claim identical(block.after(), block.before() + block.added())
}

proof fn missing_hits(block: Block, missing: u64, terrain_indexes: [u32; wide], terrain: Terrain) {
  require block.is_valid(), block.has_missing(missing), block.has_terrains(terrain_indexes)

  claim count_missing(block.after(), terrain)
    == count_missing(block.before(), terrain) + hits(missing, terrain_indexes, Int(terrain))

  lanes.hits_count(
    missing,
    terrain_indexes,
    Int(terrain),
    block.lane_cases(),
    block.done - block.offset,
    case => {
      case.terrain == terrain and not is_complete(case.observed, case.members)
    },
  )
}

// The lanes in a rank's cell are the new cases of that rank.
proof fn rank_hits(block: Block, counted: u64, early: u64, later: u64, cells: [u32], rank: Rank) {
  require block.is_valid(), block.has_counted(counted), block.has_rank_cells(cells)
  require block.splits(counted, early, later, cells), rank.fits(block.member_count)

  spec cell = rank.cell(block.member_count)
  spec is_early = cell < first_rows_size(block.member_count)

  claim rank.count_in(block.after())
    == rank.count_in(block.before()) + hits(if is_early { early } else { later }, cells, cell)

  prove every k in 0..wide {
    (cells[k] == cell)
      == (block.lane(k).terrain == rank.terrain
        and block.lane(k).members_below() == rank.below
        and block.lane(k).members_tied() == rank.tied)
  } by {
    // No two ranks share a cell.
    ranks.case_has_cell(block.member_count, block.lane(k))
  }

  lanes.hits_count(
    if is_early { early } else { later },
    cells,
    cell,
    block.lane_cases(),
    block.done - block.offset,
    case => {
      case.is_counted_in(rank.terrain)
        and case.members_below() == rank.below
        and case.members_tied() == rank.tied
    },
  )
}

// An event's lanes are in none of the ranks' cells.
proof fn event_misses_ranks(
  block: Block,
  mask: u64,
  cells: [u32],
  first: Int,
  index: Size,
  limit: F32,
  cell: Int,
) {
  require block.is_valid(), block.has_event_cells(cells, first, index, limit)
  require cell < first_rows_size(block.member_count)

  claim hits(mask, cells, cell - first) == 0

  prove every k in 0..wide { first + cells[k] != cell }
}

// The lanes in a slot's cell are the new cases of that slot, and there are none for another event.
proof fn slot_hits(
  block: Block,
  counted: u64,
  cells: [u32],
  first: Int,
  index: Size,
  limit: F32,
  slot: Slot,
) {
  require block.is_valid(),
    block.has_counted(counted),
    block.has_event_cells(cells, first, index, limit)
  require slot.under <= block.member_count

  spec cell = first_rows_size(block.member_count) + slot.cell(block.member_count) - first

  claim hits(counted, cells, cell)
    == if slot.index == index {
      slot.count_in(block.after(), limit) - slot.count_in(block.before(), limit)
    } else {
      0
    }

  block_adds(block)
  prove every k in 0..wide {
    if block.is_complete(k) {
      (cells[k] == cell) == (slot.index == index and slot.has(block.lane(k), limit))
    }
  } by {
    // No two slots share a cell.
    events.case_has_cell(block.member_count, block.lane(k), index, limit)
  }

  if slot.index == index {
    lanes.hits_count(
      counted,
      cells,
      cell,
      block.lane_cases(),
      block.done - block.offset,
      case => slot.has(case, limit),
    )
  }
}

spec fn Block.has_rows(self, rows: [[u32]], limits: [F32]) -> Bool {
  require @is_valid()

  rows.size <= min(limits.size, 1 << 48)
    and every j, row in rows { @has_event_cells(row, 0, j, limits[j]) }
}

proof fn rows_miss_ranks(block: Block, mask: u64, rows: [[u32]], limits: [F32], cell: Int) {
  require block.is_valid(), block.has_rows(rows, limits), cell < first_rows_size(block.member_count)

  claim hits_in_rows(mask, rows, cell) == 0

  prove every j in 0..rows.size { hits(mask, rows[j], cell) == 0 } by {
    event_misses_ranks(block, mask, rows[j], 0, j, limits[j], cell)
  }
}

proof fn ranks_are_counted(
  block: Block,
  counted: u64,
  early: u64,
  later: u64,
  cells: [u32],
  rows: [[u32]],
  limits: [F32],
  before: [u8],
  after: [u8],
  others_before: [u32],
  others_after: [u32],
) {
  spec member_count = block.member_count

  require block.is_valid(),
    block.has_counted(counted),
    block.has_rank_cells(cells),
    block.has_rows(rows, limits)
  require block.splits(counted, early, later, cells),
    is_counted(before, after, early, later, cells, rows)
  require every cell: Int {
    times_listed(others_after, cell) == times_listed(others_before, cell) + hits(later, cells, cell)
  }

  require has_ranks(member_count, before, others_before, block.before())

  claim has_ranks(member_count, after, others_after, block.after())

  unfold has_ranks(member_count, before, others_before, block.before())
  prove every k in 0..wide {
    cells[k] < first_rows_size(member_count) or ranks.is_later_cell(member_count, cells[k])
  }

  prove every cell: Int {
    if not ranks.is_later_cell(member_count, cell) { hits(later, cells, cell) == 0 }
  }

  prove every cell in 0..first_rows_size(member_count) {
    after[cell] == before[cell] + hits(early, cells, cell)
  } by {
    rows_miss_ranks(block, early, rows, limits, cell)
  }

  prove every rank: Rank {
    if rank.fits(member_count) {
      rank.count_in(block.after()) == cases_at(member_count, after, others_after, rank)
    }
  } by {
    rank_hits(block, counted, early, later, cells, rank)
  }
}

proof fn events_are_counted(
  block: Block,
  counted: u64,
  early: u64,
  later: u64,
  cells: [u32],
  rows: [[u32]],
  limits: [F32],
  before: [u8],
  after: [u8],
) {
  spec member_count = block.member_count

  require block.is_valid(), block.has_counted(counted), block.has_rows(rows, limits)
  require block.splits(counted, early, later, cells),
    is_counted(before, after, early, later, cells, rows)
  require has_events(member_count, before, limits, 0, limits.size, block.before())

  claim has_events(member_count, after, limits, 0, rows.size, block.after())
  claim has_events(member_count, after, limits, rows.size, limits.size, block.before())

  prove every slot: Slot {
    if slot.fits(member_count, limits.size) {
      has_slot(
        member_count,
        after,
        limits,
        slot,
        if slot.index < rows.size { block.after() } else { block.before() },
      )
    }
  } by {
    cell = first_rows_size(member_count) + slot.cell(member_count)
    lanes.hits_split(counted, early, later, rows, cell)
    prove every j in 0..rows.size { j == slot.index or hits(counted, rows[j], cell) == 0 } by {
      slot_hits(block, counted, rows[j], 0, j, limits[j], slot)
    }

    lanes.hits_in_one_row(counted, rows, cell, slot.index)
    if slot.index < rows.size {
      slot_hits(block, counted, rows[slot.index], 0, slot.index, limits[slot.index], slot)
    }
  }
}

// The same for an event that has a pass of its own.
proof fn event_is_counted(
  block: Block,
  counted: u64,
  before: [u8],
  after: [u8],
  others: [u32],
  limits: [F32],
  index: Size,
  cells: [u32],
) {
  spec member_count = block.member_count
  spec first = first_rows_size(member_count) + events.cells_before(member_count, index)

  require block.is_valid(), block.has_counted(counted), index < limits.size
  require block.has_event_cells(cells, first, index, limits[index])
  require after.size == before.size
  require every cell in 0..after.size {
    after[cell] == before[cell] + hits(counted, cells, cell - first)
  }

  require has_ranks(member_count, before, others, block.after())
  require has_events(member_count, before, limits, 0, index, block.after())
  require has_events(member_count, before, limits, index, limits.size, block.before())

  claim has_ranks(member_count, after, others, block.after())
  claim has_events(member_count, after, limits, 0, index + 1, block.after())
  claim has_events(member_count, after, limits, index + 1, limits.size, block.before())

  prove every slot: Slot {
    if slot.fits(member_count, limits.size) {
      has_slot(
        member_count,
        after,
        limits,
        slot,
        if slot.index <= index { block.after() } else { block.before() },
      )
    }
  } by {
    slot_hits(block, counted, cells, first, index, limits[index], slot)
  }
}
