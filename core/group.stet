// Keeps the tallies of the groups of stations. The files in group/ have the ways to add to them.
part group/in_parts, group/directly, group/merging, proofs/group

import ./amounts { AmountTally, Amounts, diagnose_amounts }
import ./batch { Batch, MemberCount, medium, narrow, wide }
import ./block { Measures }
import ./cases {
  Case, are_complete, column, count_complete, count_missing, count_tied, is_complete,
  rows_are_members,
}
import ./description { Description, Limit }
import ./errors { ErrorTally, Errors, are_errors }
import ./events { Event, EventTally, Outcomes, Slot }
import ./moments { Merges, error_of, sums_of, variance_of }
import ./part { Part }
import ./plan { Plan }
import ./policy { Policy }
import ./ranks { Rank, RankCount, RankTally }
import ./readings { with_readings }
import ./terrain { Terrain, terrain_count }

// The arrays are in the order of Terrain's cases.
pub type Groups {
  pub readonly description: Description,

  // Every case that has been added or merged in, in order, as it was given and as it was read, and
  // where the merges were. Only claims use these, so they take no memory.
  pub readonly raw_cases: ProofOnly<List<Case>> = proof_only([]),
  pub readonly cases: ProofOnly<List<Case>> = proof_only([]),
  pub readonly merges: ProofOnly<Merges> = proof_only(:unmerged),

  pub readonly ranks: RankTally,
  pub readonly events: EventTally,
  error_tally: ErrorTally = ErrorTally.new(),
  amount_tally: AmountTally = AmountTally.new(),
  pub readonly skipped: [Int; terrain_count] = [0; terrain_count],
  pub readonly out_of_range: [Int; terrain_count] = [0; terrain_count],
}
  claim @events.member_count == @ranks.member_count
  claim every case in @cases { case.members.size == @ranks.member_count }
  claim has_ranks(@ranks, @cases)
  claim has_events(@events, @cases)
  claim @amount_tally.holds(@cases, @description.dry_limit)
  claim has_skipped(@skipped, @cases)
  claim @description.has_counts(@out_of_range, @raw_cases)
  claim @merges.fit(@cases.size)
  claim @error_tally.holds(@cases, @merges)

// Whether these are the earlier groups, with some more cases.
pub spec fn Groups.extends(self, earlier: Groups, cases: [Case]) -> Bool {
  identical(@cases, earlier.cases + cases)
    and identical(@merges, earlier.merges)
    and @ranks.member_count == earlier.ranks.member_count
    and identical(@events.limits, earlier.events.limits)
    and identical(@description, earlier.description)
}

// The same, for cases that had yet to be read.
pub spec fn Groups.extends_raw(self, earlier: Groups, raw: [Case]) -> Bool {
  identical(@raw_cases, earlier.raw_cases + raw) and @extends(earlier, @description.read_cases(raw))
}

pub fn Groups.new(member_count: MemberCount, events: [Event], description: Description) -> Groups {
  claim result.cases.is_empty() and result.raw_cases.is_empty() and result.merges is :unmerged
  claim identical(result.description, description)
  claim result.ranks.member_count == member_count and result.events.is_for(events)

  Groups {
    description,
    ranks: RankTally.new(member_count),
    events: EventTally.new(member_count, events),
  }
}

// Adds each case to its terrain's group, or counts it as skipped there if it has a missing value.
pub fn Groups.add(edit self, batch: Batch) {
  proved require batch.fits(@ranks.member_count)

  claim @extends_raw(old self, batch.cases())

  match Plan.new(batch.observed.size, batch.members.size) {
    some(plan) => @add_in_parts(batch, plan)
    none => @add_directly(batch)
  }
}

pub fn Groups.rank_counts(self, terrain: Terrain) -> List<RankCount> {
  claim ranks.are_rank_counts(result, @cases, terrain)
  claim result.sum(count => count.cases) == count_complete(@cases, terrain)

  counts = @ranks.counts(terrain)
  proof {
    prove every case in @cases {
      if case.is_counted_in(terrain) { ranks.is_listed(counts, rank_of(case)) }
    }

    ranks_add_up(counts, @cases, terrain)
  }

  counts
}

// Whether no case has been counted or skipped.
pub fn Groups.is_empty(self) -> Bool {
  claim result == @cases.is_empty()

  Terrain.all.all(terrain => @skipped[Int(terrain)] == 0 and @rank_counts(terrain).is_empty())
}

// `event` is the one that was at `index` when the groups were made.
pub fn Groups.outcomes(self, index: Size, event: Event, terrain: Terrain) -> List<Outcomes> {
  proved require index < @events.limits.size and event.is_divided_by(@events.limits[index])

  claim result.size == @ranks.member_count + 1
  claim events.are_outcomes(result, event, @cases, terrain)
  claim result.sum(row => row.happened) == events.count_observed(event, @cases, terrain)

  outcomes = @events.outcomes(index, event, terrain)
  proof {
    prove every voters, row in outcomes {
      row.cases == events.count_with_votes(event, @cases, terrain, voters)
        and row.happened == events.count_observed_with_votes(event, @cases, terrain, voters)
    } by {
      row_is_plain(@events, @cases, row, index, event, terrain, voters)
    }

    outcomes_add_up(outcomes, event, @cases, terrain)
  }

  outcomes
}

// Returns none if there's no dry limit.
pub fn Groups.amounts(self, terrain: Terrain, policy: Policy) -> Amounts? {
  claim (result is none) == (@description.dry_limit is none)
  claim if result is some(found) {
    found.are_of(@cases, terrain, @description.dry_limit, @ranks.member_count)
      and found.bias == diagnose_amounts(found.compared, found.lower_half, found.upper_half, policy)
  }

  limit = try @description.dry_limit
  @amount_tally.amounts(terrain, @ranks.member_count, policy, @cases, proof_only(limit))
}

// `case_count` is the number of cases that the terrain's ranks hold.
pub fn Groups.errors(self, terrain: Terrain, case_count: Int) -> Errors? {
  claim are_errors(result, sums_of(@cases, @merges, terrain), case_count, @ranks.member_count)

  @error_tally.errors(terrain, case_count, @ranks.member_count)
}
