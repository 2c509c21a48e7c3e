// Why a part has each of its cases once.
part of part

// What each field holds, once some cases have been measured.

spec fn has_moments(moments: [F64], size: Int, cases: [Case]) -> Bool {
  moments.size == 2 * size
    and cases.size <= size
    and every i, case in cases { are_moments_of(moments[i], moments[size + i], case) }
}

pub spec fn are_moments_of(error: F64, variance: F64, case: Case) -> Bool {
  opaque

  if is_complete(case.observed, case.members) {
    identical(error, error_of(case.observed, case.members))
      and identical(variance, variance_of(case.members))
  } else {
    identical(error, 0.0) and identical(variance, 0.0)
  }
}

spec fn has_skipped(skipped: [u8], cases: [Case]) -> Bool {
  skipped.size == terrain_count
    and every terrain: Terrain { skipped[Int(terrain)] == count_missing(cases, terrain) }
}

spec fn has_ranks(member_count: Int, counts: [u8], other_cells: [u32], cases: [Case]) -> Bool {
  opaque

  counts.size >= first_rows_size(member_count)
    and (every cell: Int {
      ranks.is_later_cell(member_count, cell) or times_listed(other_cells, cell) == 0
    })
    and every rank: Rank {
      if rank.fits(member_count) {
        rank.count_in(cases) == cases_at(member_count, counts, other_cells, rank)
      }
    }
}

spec fn cases_at(member_count: Int, counts: [u8], other_cells: [u32], rank: Rank) -> Int {
  cell = rank.cell(member_count)
  times_listed(other_cells, cell)
    + if cell < first_rows_size(member_count) { Int(counts.get(cell) else 0) } else { 0 }
}

spec fn has_slot(
  member_count: Int,
  counts: [u8],
  limits: [F32],
  slot: Slot,
  cases: [Case],
) -> Bool {
  cell = first_rows_size(member_count) + slot.cell(member_count)
  0 <= cell < counts.size
    and slot.index < limits.size
    and counts[cell] == slot.count_in(cases, limits[slot.index])
}

// This is about the events in `from..to`.
spec fn has_events(
  member_count: Int,
  counts: [u8],
  limits: [F32],
  from: Int,
  to: Int,
  cases: [Case],
) -> Bool {
  opaque

  every slot: Slot {
    if slot.fits(member_count, limits.size) and from <= slot.index < to {
      has_slot(member_count, counts, limits, slot, cases)
    }
  }
}

spec fn Part.is_zeroed(self, limits: [F32]) -> Bool {
  @moments.size == 2 * @size
    and @counts.size
      == first_rows_size(@member_count) + events.cells_before(@member_count, limits.size)
    and has_skipped(@skipped, [])
    and has_ranks(@member_count, @counts, @other_cells, [])
    and has_events(@member_count, @counts, limits, 0, limits.size, [])
}

// One block of a part's cases, which starts at `offset`. Those before `done` have been counted.
spec data Step { member_count: Int, cases: List<Case>, done: Int, offset: Int }

spec fn Step.is_valid(self) -> Bool {
  2 <= @member_count < 0x4000
    and 0 <= @offset <= @done < @offset + wide <= @cases.size
    and every case in @cases { case.members.size == @member_count }
}

spec fn Step.before(self) -> [Case] {
  require @is_valid()

  @cases[..@done]
}

spec fn Step.after(self) -> [Case] {
  require @is_valid()

  @cases[..@offset + wide]
}

spec fn Step.lane(self, k: Int) -> Case {
  require @is_valid(), 0 <= k < wide

  @cases[@offset + k]
}

spec fn Step.is_complete(self, k: Int) -> Bool {
  require @is_valid(), 0 <= k < wide

  is_complete(@lane(k).observed, @lane(k).members)
}

// What the vector code has found for each lane.

spec fn Step.has_moments(self, errors: [F64; wide], variances: [F64; wide]) -> Bool {
  require @is_valid()

  every k in 0..wide {
    if @is_complete(k) { are_moments_of(errors[k], variances[k], @lane(k)) }
  }
}

spec fn Step.has_complete(self, mask: u64) -> Bool {
  require @is_valid()

  every k in 0..wide { has_bit(mask, k) == @is_complete(k) }
}

spec fn Step.has_counted(self, mask: u64) -> Bool {
  require @is_valid()

  every k in 0..wide {
    has_bit(mask, k) == (@offset + k >= @done and @is_complete(k))
  }
}

spec fn Step.has_missing(self, mask: u64) -> Bool {
  require @is_valid()

  every k in 0..wide {
    has_bit(mask, k) == (@offset + k >= @done and not @is_complete(k))
  }
}

spec fn Step.has_groups(self, groups: [u32; wide]) -> Bool {
  require @is_valid()

  every k in 0..wide { groups[k] == Int(@lane(k).terrain) }
}

spec fn Step.has_observed(self, seen: [F32; wide]) -> Bool {
  require @is_valid()

  every k in 0..wide { identical(seen[k], @lane(k).observed) }
}

spec fn Step.has_ranks(self, below: [u32; wide], tied: [u32; wide]) -> Bool {
  require @is_valid()

  every k in 0..wide {
    below[k] == @lane(k).members_below() <= @member_count
      and tied[k] == @lane(k).members_tied() <= @member_count
  }
}

spec fn Step.has_under(self, under: [u32; wide], limit: F32) -> Bool {
  require @is_valid()

  every k in 0..wide { under[k] == @lane(k).members_under(limit) <= @member_count }
}

spec fn Step.has_rank_cells(self, cells: [u32]) -> Bool {
  require @is_valid()

  cells.size == wide and every k in 0..wide { cells[k] == ranks.cell_of(@member_count, @lane(k)) }
}

// The cells are counted from `first`.
spec fn Step.has_event_cells(self, cells: [u32], first: Int, index: Int, limit: F32) -> Bool {
  require @is_valid()

  cells.size == wide and every k in 0..wide {
    first + cells[k]
      == first_rows_size(@member_count)
        + events.cells_before(@member_count, index)
        + events.own_cell_of(@member_count, @lane(k), limit)
  }
}

spec fn Step.splits(self, counted: u64, early: u64, later: u64, cells: [u32]) -> Bool {
  cells.size == wide and every k in 0..wide {
    has_bit(early, k) == (has_bit(counted, k) and cells[k] < first_rows_size(@member_count))
      and has_bit(later, k) == (has_bit(counted, k) and cells[k] >= first_rows_size(@member_count))
  }
}

spec fn is_counted(
  before: [u8],
  after: [u8],
  early: u64,
  later: u64,
  cells: [u32],
  rows: [[u32]],
) -> Bool {
  after.size == before.size and every cell in 0..after.size {
    after[cell]
      == before[cell]
        + hits(early, cells, cell)
        + hits_in_rows(early, rows, cell)
        + hits_in_rows(later, rows, cell)
  }
}

proof fn none_skipped(skipped: [u8], step: Step) {
  require step.is_valid(), has_skipped(skipped, step.before())
  require every k in 0..wide { step.is_complete(k) }

  claim has_skipped(skipped, step.after())
}

spec fn Step.block(self) -> [Case] {
  require @is_valid()

  @cases[@offset..@offset + wide]
}

spec fn Step.added(self) -> [Case] {
  require @is_valid()

  @block()[@done - @offset..]
}

proof fn step_adds(step: Step) {
  require step.is_valid()

  claim identical(step.after(), step.before() + step.added())
}

proof fn missing_hits(step: Step, missing: u64, groups: [u32; wide], terrain: Terrain) {
  require step.is_valid(), step.has_missing(missing), step.has_groups(groups)

  claim count_missing(step.after(), terrain)
    == count_missing(step.before(), terrain) + hits(missing, groups, Int(terrain))

  lanes.hits_count(missing, groups, Int(terrain), step.block(), step.done - step.offset, case => {
    case.terrain == terrain and not is_complete(case.observed, case.members)
  })
}

// The lanes in a rank's cell are the new cases of that rank.
proof fn rank_hits(step: Step, counted: u64, early: u64, later: u64, cells: [u32], rank: Rank) {
  require step.is_valid(), step.has_counted(counted), step.has_rank_cells(cells)
  require step.splits(counted, early, later, cells), rank.fits(step.member_count)

  spec cell = rank.cell(step.member_count)
  spec is_early = cell < first_rows_size(step.member_count)

  claim rank.count_in(step.after())
    == rank.count_in(step.before()) + hits(if is_early { early } else { later }, cells, cell)

  prove every k in 0..wide {
    (cells[k] == cell)
      == (step.lane(k).terrain == rank.terrain
        and step.lane(k).members_below() == rank.below
        and step.lane(k).members_tied() == rank.tied)
  } by {
    // No two ranks share a cell.
    ranks.case_has_cell(step.member_count, step.lane(k))
  }

  lanes.hits_count(
    if is_early { early } else { later },
    cells,
    cell,
    step.block(),
    step.done - step.offset,
    case => {
      case.is_counted_in(rank.terrain)
        and case.members_below() == rank.below
        and case.members_tied() == rank.tied
    },
  )
}

// An event's lanes are in none of the ranks' cells.
proof fn event_misses_ranks(
  step: Step,
  mask: u64,
  cells: [u32],
  first: Int,
  index: Size,
  limit: F32,
  cell: Int,
) {
  require step.is_valid(), step.has_event_cells(cells, first, index, limit)
  require cell < first_rows_size(step.member_count)

  claim hits(mask, cells, cell - first) == 0

  prove every k in 0..wide { first + cells[k] != cell }
}

// The lanes in a slot's cell are the new cases of that slot, and there are none for another event.
proof fn slot_hits(
  step: Step,
  counted: u64,
  cells: [u32],
  first: Int,
  index: Size,
  limit: F32,
  slot: Slot,
) {
  require step.is_valid(),
    step.has_counted(counted),
    step.has_event_cells(cells, first, index, limit)
  require slot.under <= step.member_count

  spec cell = first_rows_size(step.member_count) + slot.cell(step.member_count) - first

  claim hits(counted, cells, cell)
    == if slot.index == index {
      slot.count_in(step.after(), limit) - slot.count_in(step.before(), limit)
    } else {
      0
    }

  step_adds(step)
  prove every k in 0..wide {
    if step.is_complete(k) {
      (cells[k] == cell) == (slot.index == index and slot.has(step.lane(k), limit))
    }
  } by {
    // No two slots share a cell.
    events.case_has_cell(step.member_count, step.lane(k), index, limit)
  }

  if slot.index == index {
    lanes.hits_count(
      counted,
      cells,
      cell,
      step.block(),
      step.done - step.offset,
      case => slot.has(case, limit),
    )
  }
}

spec fn Step.has_rows(self, rows: [[u32]], limits: [F32]) -> Bool {
  require @is_valid()

  rows.size <= min(limits.size, 1 << 48)
    and every j, row in rows { @has_event_cells(row, 0, j, limits[j]) }
}

proof fn rows_miss_ranks(step: Step, mask: u64, rows: [[u32]], limits: [F32], cell: Int) {
  require step.is_valid(), step.has_rows(rows, limits), cell < first_rows_size(step.member_count)

  claim hits_in_rows(mask, rows, cell) == 0

  prove every j in 0..rows.size { hits(mask, rows[j], cell) == 0 } by {
    event_misses_ranks(step, mask, rows[j], 0, j, limits[j], cell)
  }
}

proof fn ranks_are_counted(
  step: Step,
  counted: u64,
  early: u64,
  later: u64,
  cells: [u32],
  rows: [[u32]],
  limits: [F32],
  before: [u8],
  after: [u8],
  others_before: [u32],
  others_after: [u32],
) {
  spec member_count = step.member_count

  require step.is_valid(),
    step.has_counted(counted),
    step.has_rank_cells(cells),
    step.has_rows(rows, limits)
  require step.splits(counted, early, later, cells),
    is_counted(before, after, early, later, cells, rows)
  require every cell: Int {
    times_listed(others_after, cell) == times_listed(others_before, cell) + hits(later, cells, cell)
  }

  require has_ranks(member_count, before, others_before, step.before())

  claim has_ranks(member_count, after, others_after, step.after())

  unfold has_ranks(member_count, before, others_before, step.before())
  prove every k in 0..wide {
    cells[k] < first_rows_size(member_count) or ranks.is_later_cell(member_count, cells[k])
  }

  prove every cell: Int {
    if not ranks.is_later_cell(member_count, cell) { hits(later, cells, cell) == 0 }
  }

  prove every cell in 0..first_rows_size(member_count) {
    after[cell] == before[cell] + hits(early, cells, cell)
  } by {
    rows_miss_ranks(step, early, rows, limits, cell)
  }

  prove every rank: Rank {
    if rank.fits(member_count) {
      rank.count_in(step.after()) == cases_at(member_count, after, others_after, rank)
    }
  } by {
    rank_hits(step, counted, early, later, cells, rank)
  }
}

proof fn events_are_counted(
  step: Step,
  counted: u64,
  early: u64,
  later: u64,
  cells: [u32],
  rows: [[u32]],
  limits: [F32],
  before: [u8],
  after: [u8],
) {
  spec member_count = step.member_count

  require step.is_valid(), step.has_counted(counted), step.has_rows(rows, limits)
  require step.splits(counted, early, later, cells),
    is_counted(before, after, early, later, cells, rows)
  require has_events(member_count, before, limits, 0, limits.size, step.before())

  claim has_events(member_count, after, limits, 0, rows.size, step.after())
  claim has_events(member_count, after, limits, rows.size, limits.size, step.before())

  prove every slot: Slot {
    if slot.fits(member_count, limits.size) {
      has_slot(
        member_count,
        after,
        limits,
        slot,
        if slot.index < rows.size { step.after() } else { step.before() },
      )
    }
  } by {
    cell = first_rows_size(member_count) + slot.cell(member_count)
    lanes.hits_split(counted, early, later, rows, cell)
    prove every j in 0..rows.size { j == slot.index or hits(counted, rows[j], cell) == 0 } by {
      slot_hits(step, counted, rows[j], 0, j, limits[j], slot)
    }

    lanes.hits_in_one_row(counted, rows, cell, slot.index)
    if slot.index < rows.size {
      slot_hits(step, counted, rows[slot.index], 0, slot.index, limits[slot.index], slot)
    }
  }
}

// The same for an event that has a pass of its own.
proof fn event_is_counted(
  step: Step,
  counted: u64,
  before: [u8],
  after: [u8],
  others: [u32],
  limits: [F32],
  index: Size,
  cells: [u32],
) {
  spec member_count = step.member_count
  spec first = first_rows_size(member_count) + events.cells_before(member_count, index)

  require step.is_valid(), step.has_counted(counted), index < limits.size
  require step.has_event_cells(cells, first, index, limits[index])
  require after.size == before.size
  require every cell in 0..after.size {
    after[cell] == before[cell] + hits(counted, cells, cell - first)
  }

  require has_ranks(member_count, before, others, step.after())
  require has_events(member_count, before, limits, 0, index, step.after())
  require has_events(member_count, before, limits, index, limits.size, step.before())

  claim has_ranks(member_count, after, others, step.after())
  claim has_events(member_count, after, limits, 0, index + 1, step.after())
  claim has_events(member_count, after, limits, index + 1, limits.size, step.before())

  prove every slot: Slot {
    if slot.fits(member_count, limits.size) {
      has_slot(
        member_count,
        after,
        limits,
        slot,
        if slot.index <= index { step.after() } else { step.before() },
      )
    }
  } by {
    slot_hits(step, counted, cells, first, index, limits[index], slot)
  }
}
