// Counts where observations fall among the members of an ensemble.
import ./counts { Counts }
import ./terrain { Group, Terrain, terrain_count }

// One member has no spread. The upper limit is what a vector lane can count.
pub type MemberCount = Int where 2 <= it <= 0xffff_ffff

// The number of cases in which `below` members were under the observation and `tied` equaled it.
pub data RankCount { below: Int, tied: Int, cases: Int }

// Ties are kept as whole counts, and only shared out when a histogram is asked for. So the result
// doesn't depend on the order in which the cases came.
pub type RankTally {
  pub readonly member_count: MemberCount,

  // Each terrain has a line of `member_count + 1` cells in each row. Row 0 is for the cases with no
  // member below, by `tied`, because dry days have ties of every width. The rest are in row
  // `tied + 1`, by `below`. Their ties are narrow, so rows are only added as they're needed.
  table: Counts,
  row_count: Size = first_rows,

  // The cases that are past the table. The full table would be huge for a large ensemble.
  overflow: Map<(Terrain, u32, u32), Int> = Map(),
}

// The table always has its first rows, which hold nearly all cases. It grows up to `max_cells`.
const first_rows = 4
const max_cells = 0x1_0000

pub fn RankTally.new(member_count: MemberCount) -> RankTally {
  RankTally { member_count, table: Counts.new(first_rows * terrain_count * (member_count + 1)) }
}

pub fn RankTally.add(edit self, terrain: Terrain, below: u32, tied: u32) {
  require Int(below) + Int(tied) <= @member_count

  (row, place) = if below == 0 { (0, tied) } else { (Int(tied) + 1, below) }
  if row >= @row_count {
    if row >= max_cells / @row_size() {
      @overflow.increment((terrain, below, tied))
      return
    }

    @row_count = row + 1
    @table.grow_to(@row_count * @row_size())
  }

  @table.increment(@line_start(row, terrain) + place)
}

// Counts a case by its cell, which is past the first rows.
pub inline fn RankTally.add_cell(edit self, cell: u32) {
  if cell < @row_count * @row_size() { return @table.increment(cell) }

  (line, below) = (Int(cell) / (@member_count + 1), Int(cell) % (@member_count + 1))
  @add(Terrain.all[line % terrain_count], u32(below), u32(line / terrain_count - 1))
}

// Adds a number of cases to each cell of the first rows.
pub fn RankTally.add_counts(edit self, counts: [u8]) { @table.add_each(counts) }

// Few enough members that vector code can work out a case's cells in 32 bits.
pub type FewMembers = Int where 2 <= it < 0x4000

// How many cells the first rows have.
pub fn cell_count(member_count: FewMembers) -> Size {
  first_rows * terrain_count * (member_count + 1)
}

// Returns the cell that `add` would choose for each of n cases, if the table had every row.
pub inline fn cells<n>(
  member_count: FewMembers,
  groups: [Group; n],
  below: [u32; n],
  tied: [u32; n],
) -> [u32; n] {
  var cells = [u32(0); n]
  for k in 0..n {
    (under, equal) = (u32(u16(below[k])), u32(u16(tied[k])))
    row = if under == 0 { 0 } else { equal + 1 }
    place = if under == 0 { equal } else { under }
    cells[k] = (row * terrain_count + groups[k]) * u32(member_count + 1) + place
  }

  cells
}

fn RankTally.row_size(self) -> Size { terrain_count * (@member_count + 1) }

fn RankTally.line_start(self, row: Int, terrain: Terrain) -> Int {
  row * @row_size() + Int(terrain) * (@member_count + 1)
}

fn RankTally.line(self, row: Int, terrain: Terrain) -> List<Int> {
  @table.range(@line_start(row, terrain), @member_count + 1)
}

// Returns a terrain's counts that aren't zero, ordered by `tied` and then by `below`.
pub fn RankTally.counts(self, terrain: Terrain) -> List<RankCount> {
  var counts = List<RankCount>()
  for tied, none_below in @line(0, terrain) {
    if none_below > 0 { counts.push(RankCount { below: 0, tied, cases: none_below }) }
    if tied + 1 >= @row_count { continue }

    for below, cases in @line(tied + 1, terrain) {
      if cases > 0 { counts.push(RankCount { below, tied, cases }) }
    }
  }

  if @overflow.is_empty() { return counts }
  for (of, below, tied), cases in @overflow {
    if of == terrain { counts.push(RankCount { below, tied, cases }) }
  }

  counts.sort_by(count => (count.tied, count.below))
  counts
}

// Returns the number of cases at each rank, from 0 (under all the members) to `member_count`. An
// observation that equals t members is shared equally among the t + 1 ranks that it could have.
pub fn histogram(counts: [RankCount], member_count: MemberCount) -> List<F64> {
  var bins = List.filled(member_count + 1, 0.0)
  for count in counts { share_out(count, edit bins) }
  bins
}

pub inline fn share_out(count: RankCount, edit bins: [F64]) {
  share = F64(count.cases) / F64(count.tied + 1)
  for edit bin in bins[count.below..=count.below + count.tied] { bin += share }
}
