// Counts where observations fall among the members of an ensemble.

// One member has no spread. The upper limit is what a vector lane can count.
pub type MemberCount = Int where 2 <= it <= 0xffff_ffff

// The number of cases in which `below` members were under the observation and `tied` equaled it.
pub data RankCount { below: Int, tied: Int, cases: Int }

// Ties are kept as whole counts, and only shared out when a histogram is asked for. So the result
// doesn't depend on the order in which the cases came.
pub type RankTally {
  pub readonly member_count: MemberCount,

  // Indexed by `tied` and then by `below`. A row grows as it's needed, because most of the full
  // triangle is never used, and it would be huge for a large ensemble.
  rows: List<List<Int>>,
}

pub fn RankTally.new(member_count: MemberCount) -> RankTally {
  RankTally { member_count, rows: List.filled(member_count + 1, List<Int>()) }
}

pub inline fn RankTally.add(edit self, below: u32, tied: u32) {
  require Int(below) + Int(tied) <= @member_count

  // The case is counted once, and nowhere else.
  claim @cases_at(below, tied) == (old self).cases_at(below, tied) + 1
  claim every other_below: u32 {
    every other_tied: u32 {
      (other_below == below and other_tied == tied)
        or @cases_at(other_below, other_tied) == (old self).cases_at(other_below, other_tied)
    }
  }

  edit row = @rows[tied]
  if below >= row.size { row.grow_to(Int(below) + 1, 0) }
  row[below] += 1
}

pub spec fn RankTally.cases_at(self, below: Int, tied: Int) -> Int {
  row = @rows.get(tied) else return 0
  row.get(below) else 0
}

// Returns the counts that aren't zero, ordered by `tied` and then by `below`.
pub fn RankTally.counts(self) -> List<RankCount> {
  var counts = List<RankCount>()
  for tied, row in @rows {
    for below, cases in row {
      if cases > 0 { counts.push(RankCount { below, tied, cases }) }
    }
  }

  counts
}

// Returns the number of cases at each rank, from 0 (under all the members) to `member_count`. An
// observation that equals t members is shared equally among the t + 1 ranks that it could have.
pub fn histogram(counts: [RankCount], member_count: MemberCount) -> List<F64> {
  var bins = List.filled(member_count + 1, 0.0)
  for count in counts {
    share = F64(count.cases) / F64(count.tied + 1)
    for edit bin in bins[count.below..=count.below + count.tied] { bin += share }
  }

  bins
}
