// Counts where observations fall among the members of an ensemble.
import ./batch { FewMembers, MemberCount }
import ./cases { Case, count_at_rank }
import ./counts { Counts }
import ./terrain { Terrain, TerrainIndex, terrain_count }

// The number of cases in which `below` members were under the observation and `tied` equaled it.
pub data RankCount { below: Int, tied: Int, cases: Int }

// What a tally tells cases apart by.
pub data Rank { terrain: Terrain, below: u32, tied: u32 }

pub spec fn Rank.fits(self, member_count: Int) -> Bool {
  @below <= member_count and @tied <= member_count
}

pub spec fn Rank.count_in(self, cases: [Case]) -> Int {
  count_at_rank(cases, @terrain, @below, @tied)
}

// Ties are kept as whole counts, and only shared out when a histogram is asked for. So the result
// doesn't depend on the order in which the cases came.
pub type RankTally {
  pub readonly member_count: MemberCount,

  // Each terrain has a line of `member_count + 1` cells in each row. Row 0 is for the cases with no
  // member below, by `tied`, because dry days have ties of every width. The rest are in row
  // `tied + 1`, by `below`. Their ties are narrow, so rows are only added as they're needed.
  table: Counts,
  row_count: Size = first_rows,

  // The cases that are past the table. The full table would be huge for a large ensemble.
  overflow: Map<Rank, Int> = Map(),
}
  claim first_rows <= @row_count <= row_limit(@member_count)
  claim @table.size() == cell_at(@member_count, @row_count, 0, 0)
  claim every rank, cases in @overflow {
    rank.fits(@member_count) and rank.row() >= row_limit(@member_count) and cases > 0
  }

// The table always has its first rows, which hold nearly all cases. It grows up to `max_cells`.
const first_rows = 4
const max_cells = 0x1_0000

// The number of cases that the tally holds of one rank.
pub spec fn RankTally.cases_at(self, rank: Rank) -> Int {
  opaque

  if rank.row() < @row_count {
    @table.at(rank.cell(@member_count))
  } else {
    @overflow.get(rank) else 0
  }
}

pub fn RankTally.new(member_count: MemberCount) -> RankTally {
  claim result.member_count == member_count
  claim every rank: Rank {
    if rank.fits(member_count) { result.cases_at(rank) == 0 }
  }

  RankTally { member_count, table: Counts.new(first_rows * terrain_count * (member_count + 1)) }
}

pub fn RankTally.add(edit self, terrain: Terrain, below: u32, tied: u32) {
  require Int(below) + Int(tied) <= @member_count

  // The case is counted once, and nowhere else.
  claim @member_count == old @member_count
  claim every rank: Rank {
    if rank.fits(@member_count) {
      @cases_at(rank) == (old self).cases_at(rank) + Int(rank == Rank { terrain, below, tied })
    }
  }

  (row, place) = if below == 0 { (0, tied) } else { (Int(tied) + 1, below) }
  if row >= @row_count {
    if row >= max_cells / @row_size() {
      @overflow.get_or_insert(Rank { terrain, below, tied }, 0) += 1
      return
    }

    @table.grow_to((row + 1) * @row_size())
    @row_count = row + 1
  }

  @table.increment(@line_start(row, terrain) + place)
}

// Counts a case by its cell, which is past the first rows.
pub inline fn RankTally.add_cell(edit self, cell: u32) {
  claim @member_count == old @member_count
  claim every rank: Rank {
    if rank.fits(@member_count) and is_later_cell(@member_count, cell) {
      @cases_at(rank) == (old self).cases_at(rank) + Int(rank.cell(@member_count) == cell)
    }
  }

  if cell < @row_count * @row_size() { return @table.increment(cell) }

  (line, below) = (Int(cell) / (@member_count + 1), Int(cell) % (@member_count + 1))
  @add(Terrain.all[line % terrain_count], u32(below), u32(line / terrain_count - 1))
}

// Adds a number of cases to each cell of the first rows.
pub fn RankTally.add_counts(edit self, counts: [u8]) {
  claim @member_count == old @member_count
  claim every rank: Rank {
    if rank.fits(@member_count) {
      @cases_at(rank) == (old self).cases_at(rank) + (counts.get(rank.cell(@member_count)) else 0)
    }
  }

  @table.add_each(counts)
}

pub fn RankTally.merge(edit self, other: RankTally) {
  proved require other.member_count == @member_count

  claim @member_count == old @member_count
  claim every rank: Rank {
    if rank.fits(@member_count) {
      @cases_at(rank) == (old self).cases_at(rank) + other.cases_at(rank)
    }
  }

  if other.row_count > @row_count {
    @table.grow_to(other.row_count * @row_size())
    @row_count = other.row_count
  }

  @table.merge(other.table)
  for rank, cases in other.overflow { @overflow.get_or_insert(rank, 0) += cases }
}

pub fn cells_in_first_rows(member_count: FewMembers) -> Size {
  first_rows * terrain_count * (member_count + 1)
}

// Returns the cell that `add` would choose for each of n cases, if the table had every row.
pub inline fn cells<n>(
  member_count: FewMembers,
  terrain_indexes: [TerrainIndex; n],
  below: [u32; n],
  tied: [u32; n],
) -> [u32; n] {
  claim every k in 0..n {
    if below[k] <= member_count and tied[k] <= member_count {
      result[k] == cell_for(member_count, terrain_indexes[k], below[k], tied[k])
    }
  }

  var cells = [u32(0); n]
  for k in 0..n {
    (under, equal) = (u32(u16(below[k])), u32(u16(tied[k])))
    row = if under == 0 { 0 } else { equal + 1 }
    place = if under == 0 { equal } else { under }
    cells[k] = (row * terrain_count + terrain_indexes[k]) * u32(member_count + 1) + place
  }

  cells
}

fn RankTally.row_size(self) -> Size { terrain_count * (@member_count + 1) }

fn RankTally.line_start(self, row: Int, terrain: Terrain) -> Int {
  row * @row_size() + Int(terrain) * (@member_count + 1)
}

fn RankTally.line(self, row: Int, terrain: Terrain) -> List<Int> {
  claim result.size == @member_count + 1
  claim every rank: Rank {
    if rank.fits(@member_count) and rank.terrain == terrain and rank.row() == row < @row_count {
      result[rank.place()] == @cases_at(rank) >= 0
    }
  }

  @table.range(@line_start(row, terrain), @member_count + 1)
}

// Returns a terrain's counts that aren't zero, ordered by `tied` and then by `below`.
pub fn RankTally.counts(self, terrain: Terrain) -> List<RankCount> {
  claim is_in_order(result)
  claim every count in result { @has_count(terrain, count) }
  claim every rank: Rank {
    if rank.fits(@member_count) and rank.terrain == terrain and @cases_at(rank) != 0 {
      is_listed(result, rank)
    }
  }

  var counts = @table_counts(terrain)
  if @overflow.is_empty() { return counts }
  for rank, cases in @overflow {
    invariant counts.all_distinct(count => (count.tied, count.below))
    invariant every count in counts {
      @has_count(terrain, count) and not _rest.has(count.rank(terrain))
    }

    invariant every each: Rank {
      if each.fits(@member_count) and each.terrain == terrain and @cases_at(each) != 0 {
        _rest.has(each) or is_listed(counts, each)
      }
    }

    if rank.terrain == terrain {
      counts.push(RankCount { below: rank.below, tied: rank.tied, cases })
    }
  }

  counts.sort_by(count => (count.tied, count.below))
  counts
}

fn RankTally.table_counts(self, terrain: Terrain) -> List<RankCount> {
  claim is_in_order(result)
  claim @lists_table_before(result, terrain, @member_count + 1, 0)

  var counts = List<RankCount>()
  for tied, none_below in @line(0, terrain) {
    invariant is_in_order(counts) and @lists_table_before(counts, terrain, tied, 0)

    if none_below > 0 { counts.push(RankCount { below: 0, tied, cases: none_below }) }
    if tied + 1 >= @row_count { continue }

    line = @line(tied + 1, terrain)
    for below in 1..line.size {
      invariant is_in_order(counts) and @lists_table_before(counts, terrain, tied, below)

      cases = line[below]
      if cases > 0 { counts.push(RankCount { below, tied, cases }) }
    }
  }

  counts
}

// Returns the number of cases at each rank, from 0 (under all the members) to `member_count`. An
// observation that equals t members is shared equally among the t + 1 ranks that it could have.
pub fn histogram(counts: [RankCount], member_count: MemberCount) -> List<F64> {
  claim result.size == member_count + 1 and is_histogram(result, counts)

  var bins = List.filled(member_count + 1, 0.0)
  for done, count in counts {
    // The bins hold the shares of the counts so far.
    invariant bins.size == member_count + 1 and is_histogram(bins, counts[..done])

    share_out(count, edit bins)
  }

  bins
}

pub inline fn share_out(count: RankCount, edit bins: [F64]) {
  claim every rank, bin in bins { identical(bin, with_share((old bins)[rank], count, rank)) }

  share = F64(count.cases) / F64(count.tied + 1)
  for edit bin in bins[count.below..=count.below + count.tied] { bin += share }
}

pub spec fn is_histogram(bins: [F64], counts: [RankCount]) -> Bool {
  every rank, bin in bins { identical(bin, shares_of(counts, rank)) }
}

// Adds up one rank's shares of the counts.
pub spec fn shares_of(counts: [RankCount], rank: Int) -> F64 {
  last = counts.last() else return 0.0
  with_share(shares_of(counts[..counts.size - 1], rank), last, rank)
}

// Each rank that a count could have gets the same share of it, and no other gets any.
pub spec fn with_share(bin: F64, count: RankCount, rank: Int) -> F64 {
  if rank < count.below or rank > count.below + count.tied { return bin }

  bin + F64(count.cases) / F64(min(count.tied + 1, Int.max_value()))
}

// Whether these are the counts that a plain count of a group's cases gives, member by member.
pub spec fn are_rank_counts(counts: [RankCount], cases: [Case], terrain: Terrain) -> Bool {
  is_in_order(counts)
    and (every count in counts {
      count.cases == count_at_rank(cases, terrain, count.below, count.tied) > 0
    })
    and every case in cases {
      if case.is_counted_in(terrain) {
        any count in counts {
          count.below == case.members_below() and count.tied == case.members_tied()
        }
      }
    }
}

// The cases of the counts whose `tied` is in `least..end`.
pub spec fn sum_tied(counts: [RankCount], least: Int, end: Int) -> Int {
  counts.sum(count => if least <= count.tied < end { count.cases } else { 0 })
}

// By `tied` and then by `below`, with no rank twice.
pub spec fn is_in_order(counts: [RankCount]) -> Bool {
  every j in 0..counts.size {
    every i in 0..j { counts[i].is_before(counts[j].tied, counts[j].below) }
  }
}

internal spec fn RankCount.is_before(self, tied: Int, below: Int) -> Bool {
  @tied < tied or (@tied == tied and @below < below)
}

pub spec fn is_listed(counts: [RankCount], rank: Rank) -> Bool {
  any count in counts { count.below == rank.below and count.tied == rank.tied }
}

internal spec fn RankCount.rank(self, terrain: Terrain) -> Rank {
  Rank { terrain, below: u32.of(@below) else 0, tied: u32.of(@tied) else 0 }
}

pub spec fn RankTally.has_count(self, terrain: Terrain, count: RankCount) -> Bool {
  0 <= count.below <= @member_count
    and 0 <= count.tied <= @member_count
    and count.cases == @cases_at(count.rank(terrain)) > 0
}

// Whether these are the counts in the table for the ranks that come before one.
spec fn RankTally.lists_table_before(
  self,
  counts: [RankCount],
  terrain: Terrain,
  tied: Int,
  below: Int,
) -> Bool {
  (every count in counts {
    @has_count(terrain, count)
      and count.rank(terrain).row() < @row_count
      and count.is_before(tied, below)
  })
    and every rank: Rank {
      if rank.fits(@member_count)
          and rank.terrain == terrain
          and rank.row() < @row_count
          and (rank.tied < tied or (rank.tied == tied and rank.below < below))
          and @cases_at(rank) != 0 {
        is_listed(counts, rank)
      }
    }
}

// The table's layout, as the claims describe it.

pub spec fn Rank.row(self) -> Int {
  if @below == 0 { 0 } else { @tied + 1 }
}

pub spec fn Rank.place(self) -> Int {
  if @below == 0 { @tied } else { @below }
}

pub spec fn Rank.cell(self, member_count: Int) -> Int {
  cell_at(member_count, @row(), Int(@terrain), @place())
}

pub spec fn cell_for(member_count: Int, terrain_index: Int, below: Int, tied: Int) -> Int {
  opaque

  if below == 0 {
    cell_at(member_count, 0, terrain_index, tied)
  } else {
    cell_at(member_count, tied + 1, terrain_index, below)
  }
}

pub spec fn cell_of(member_count: Int, case: Case) -> Int {
  cell_for(member_count, Int(case.terrain), case.members_below(), case.members_tied())
}

pub spec fn cell_at(member_count: Int, row: Int, terrain_index: Int, place: Int) -> Int {
  (row * terrain_count + terrain_index) * (member_count + 1) + place
}

pub spec fn first_rows_size(member_count: Int) -> Int { cell_at(member_count, first_rows, 0, 0) }

// Whether some rank has this cell, past the first rows.
pub spec fn is_later_cell(member_count: Int, cell: Int) -> Bool {
  cell >= first_rows_size(member_count) and cell % (member_count + 1) != 0
}

// The most rows that a table can have.
spec fn row_limit(member_count: Int) -> Int {
  max(first_rows, max_cells / (terrain_count * (max(member_count, 0) + 1)))
}

// No two ranks share a cell.
pub proof fn cells_differ(member_count: Int, a: Rank, b: Rank) {
  require a.fits(member_count), b.fits(member_count)

  about a.cell(member_count), b.cell(member_count)

  claim (a.cell(member_count) == b.cell(member_count)) == (a == b)
}

// A table with some number of rows has the cells of just those rows.
pub proof fn cell_is_in_row(member_count: Int, rank: Rank, row_count: Int) {
  require rank.fits(member_count)

  about rank.cell(member_count), cell_at(member_count, row_count, 0, 0)

  claim rank.cell(member_count) >= 0
  claim (rank.cell(member_count) < cell_at(member_count, row_count, 0, 0))
    == (rank.row() < row_count)
}

// A case is in the cell of its own rank, and of no other.
pub proof fn case_has_cell(member_count: MemberCount, case: Case) {
  require case.members.size == member_count

  spec cell = cell_of(member_count, case)

  claim 0 <= cell < first_rows_size(member_count) or is_later_cell(member_count, cell)
  claim every rank: Rank {
    if rank.fits(member_count) {
      (cell == rank.cell(member_count))
        == (case.terrain == rank.terrain
          and case.members_below() == rank.below
          and case.members_tied() == rank.tied)
    }
  }
}
