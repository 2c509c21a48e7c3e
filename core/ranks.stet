// Counts where observations fall among the members of an ensemble.

// One member has no spread. The upper limit is what a vector lane can count.
pub type MemberCount = Int where 2 <= it <= 0xffff_ffff

// The number of cases in which `below` members were under the observation and `tied` equaled it.
pub data RankCount { below: Int, tied: Int, cases: Int }

// Ties are kept as whole counts, and only shared out when a histogram is asked for. So the result
// doesn't depend on the order in which the cases came.
pub type RankTally {
  pub readonly member_count: MemberCount,

  // Indexed by `tied` and then by `below`. A row grows as it's needed, because most of the full
  // triangle is never used, and it would be huge for a large ensemble.
  rows: List<List<Int>>,
}

pub fn RankTally.new(member_count: MemberCount) -> RankTally {
  RankTally { member_count, rows: List.filled(member_count + 1, List<Int>()) }
}

pub inline fn RankTally.add(edit self, below: u32, tied: u32) {
  require Int(below) + Int(tied) <= @member_count

  edit row = @rows[tied]
  if below >= row.size { row.grow_to(Int(below) + 1, 0) }
  row[below] += 1
}

// Returns the counts that aren't zero, ordered by `tied` and then by `below`.
pub fn RankTally.counts(self) -> List<RankCount> {
  var counts = List<RankCount>()
  for tied, row in @rows {
    for below, cases in row {
      if cases > 0 { counts.push(RankCount { below, tied, cases }) }
    }
  }

  counts
}

// Returns the number of cases at each rank, from 0 (under all the members) to `member_count`. An
// observation that equals t members is shared equally among the t + 1 ranks that it could have.
pub fn histogram(counts: [RankCount], member_count: MemberCount) -> List<F64> {
  var bins = List.filled(member_count + 1, 0.0)
  for count in counts {
    share = F64(count.cases) / F64(count.tied + 1)
    for edit bin in bins[count.below..=count.below + count.tied] { bin += share }
  }

  bins
}
