// Counts where observations fall among the members of an ensemble.
import ./counts { Counts }
import ./terrain { Terrain, terrain_count }

// One member has no spread. The upper limit is what a vector lane can count.
pub type MemberCount = Int where 2 <= it <= 0xffff_ffff

// The number of cases in which `below` members were under the observation and `tied` equaled it.
pub data RankCount { below: Int, tied: Int, cases: Int }

// Ties are kept as whole counts, and only shared out when a histogram is asked for. So the result
// doesn't depend on the order in which the cases came.
pub type RankTally {
  pub readonly member_count: MemberCount,

  // Each terrain has a line of `member_count + 1` cells in each row. Row 0 is for the cases with no
  // member below, by `tied`, because dry days have ties of every width. The rest are in row
  // `tied + 1`, by `below`. Their ties are narrow, so rows are only added as they're needed.
  table: Counts = Counts.new(0),
  max_rows: u32,

  // The cases that are past `max_rows`. The full table would be huge for a large ensemble.
  overflow: Map<(Terrain, u32, u32), Int> = Map(),
}

const max_cells = 0xffff

pub fn RankTally.new(member_count: MemberCount) -> RankTally {
  RankTally { member_count, max_rows: u32(max_cells / (terrain_count * (member_count + 1))) }
}

pub fn RankTally.add(edit self, terrain: Terrain, below: u32, tied: u32) {
  require Int(below) + Int(tied) <= @member_count

  (row, place) = if below == 0 { (0, tied) } else { (Int(tied) + 1, below) }
  if row >= @max_rows {
    @overflow.increment((terrain, below, tied))
    return
  }

  cell = @line_start(row, terrain) + place
  if cell >= @table.size() { @table.grow_to((row + 1) * @row_size()) }
  @table.increment(cell)
}

fn RankTally.row_size(self) -> Size { terrain_count * (@member_count + 1) }

fn RankTally.line_start(self, row: Int, terrain: Terrain) -> Int {
  row * @row_size() + Int(terrain) * (@member_count + 1)
}

// Returns a terrain's counts that aren't zero, ordered by `tied` and then by `below`.
pub fn RankTally.counts(self, terrain: Terrain) -> List<RankCount> {
  var counts = List<RankCount>()
  for row in 0..@table.size() / @row_size() {
    for place, cases in @table.range(@line_start(row, terrain), @member_count + 1) {
      (below, tied) = if row == 0 { (0, place) } else { (place, row - 1) }
      if cases > 0 { counts.push(RankCount { below, tied, cases }) }
    }
  }

  for (of, below, tied), cases in @overflow {
    if of == terrain { counts.push(RankCount { below, tied, cases }) }
  }

  counts.sort_by(count => (count.tied, count.below))
  counts
}

// Returns the number of cases at each rank, from 0 (under all the members) to `member_count`. An
// observation that equals t members is shared equally among the t + 1 ranks that it could have.
pub fn histogram(counts: [RankCount], member_count: MemberCount) -> List<F64> {
  var bins = List.filled(member_count + 1, 0.0)
  for count in counts {
    share = F64(count.cases) / F64(count.tied + 1)
    for edit bin in bins[count.below..=count.below + count.tied] { bin += share }
  }

  bins
}
