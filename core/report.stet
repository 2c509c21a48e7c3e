// Turns a group's tallies into what a forecaster reads.
import ./group { Errors, Group, Terrain }
import ./ranks { RankCount }

pub data Report {
  terrain: Terrain,

  // The cases that were counted, and those that were left out because they had a missing value.
  cases: Int,
  skipped: Int,

  // The cases at each rank, from under all the members to over all of them, with ties shared.
  histogram: List<F64>,

  // The whole numbers that the histogram comes from.
  rank_counts: List<RankCount>,

  // This is none if there are no cases.
  errors: Errors?,
}

pub fn of(terrain: Terrain, group: Group) -> Report {
  rank_counts = group.ranks.counts()
  Report {
    terrain,
    cases: group.cases,
    skipped: group.skipped,
    histogram: ranks.histogram(rank_counts, group.ranks.member_count),
    rank_counts,
    errors: group.errors(),
  }
}
