// Why the tallies hold each case once.
part of group

spec fn has_ranks(tally: RankTally, cases: [Case]) -> Bool {
  every rank: Rank {
    if rank.fits(tally.member_count) { tally.cases_at(rank) == rank.count_in(cases) }
  }
}

spec fn has_events(tally: EventTally, cases: [Case]) -> Bool {
  every slot: Slot {
    if tally.has(slot) {
      tally.cases_at(slot) == slot.count_in(cases, tally.limits[slot.index])
    }
  }
}

spec fn has_skipped(skipped: [Int; terrain_count], cases: [Case]) -> Bool {
  every terrain: Terrain { skipped[Int(terrain)] == count_missing(cases, terrain) }
}

// Adding parts.

// Where the first `count` parts end.
spec fn end_of(parts: [Part], count: Int) -> Int {
  require 0 <= count <= parts.size, parts.size > 0

  if count == 0 { parts[0].start } else { parts[count - 1].start + parts[count - 1].size }
}

spec fn skips_none(part: Part) -> Bool {
  every count in part.skipped { count == 0 }
}

proof fn none_missing(before: Groups, after: Groups, added: [Case]) {
  require after.extends(before, added), after.skipped == before.skipped
  require has_skipped(before.skipped, before.cases), has_skipped(after.skipped, after.cases)

  claim are_complete(added)
}

// Adding cases one by one.

// Whether lane k has the case's measures.
spec fn is_measured<n>(case: Case, terrain: Terrain, measures: Measures<n, 0>, k: Int) -> Bool {
  0 <= k < n
    and terrain == case.terrain
    and measures.below[k] == case.members_below()
    and measures.tied[k] == case.members_tied()
    and identical(measures.error[k], error_of(case.observed, case.members))
    and identical(measures.variance[k], variance_of(case.members))
    and measures.error[k].is_finite() == is_complete(case.observed, case.members)
}

spec fn are_measured<n>(cases: [Case], terrains: [Terrain], measures: Measures<n, 0>) -> Bool {
  cases.size == terrains.size == n
    and every k, case in cases { is_measured(case, terrains[k], measures, k) }
}

proof fn ranks_take_case(before: RankTally, after: RankTally, cases: [Case], case: Case) {
  require has_ranks(before, cases), after.member_count == before.member_count
  require every rank: Rank {
    if rank.fits(after.member_count) {
      after.cases_at(rank)
        == before.cases_at(rank) + Int(
          case.is_counted_in(rank.terrain)
            and case.members_below() == rank.below
            and case.members_tied() == rank.tied
        )
    }
  }

  claim has_ranks(after, cases + [case])
}

// The events before `index` have all the added cases, and that one has the first `count` of them.
spec fn has_events_up_to(
  tally: EventTally,
  cases: [Case],
  added: [Case],
  index: Int,
  count: Int,
) -> Bool {
  0 <= count <= added.size and every slot: Slot {
    if tally.has(slot) {
      tally.cases_at(slot)
        == slot.count_in(cases, tally.limits[slot.index])
          + if slot.index < index {
            slot.count_in(added, tally.limits[slot.index])
          } else if slot.index == index {
            slot.count_in(added[..count], tally.limits[slot.index])
          } else {
            0
          }
    }
  }
}

proof fn events_take_case(
  before: EventTally,
  after: EventTally,
  cases: [Case],
  added: [Case],
  index: Int,
  count: Int,
) {
  require has_events_up_to(before, cases, added, index, count), count < added.size
  require after.member_count == before.member_count, identical(after.limits, before.limits)
  require every slot: Slot {
    if after.has(slot) {
      after.cases_at(slot)
        == before.cases_at(slot)
          + Int(slot.index == index and slot.has(added[count], after.limits[slot.index]))
    }
  }

  claim has_events_up_to(after, cases, added, index, count + 1)
}

// Merging.

proof fn events_merge(
  before: EventTally,
  other: EventTally,
  after: EventTally,
  cases: [Case],
  others: [Case],
) {
  require has_events(before, cases), has_events(other, others), before.divides_like(other)
  require after.member_count == before.member_count == other.member_count
  require identical(after.limits, before.limits)
  require every slot: Slot {
    if after.has(slot) {
      after.cases_at(slot) == before.cases_at(slot) + other.cases_at(slot)
    }
  }

  claim has_events(after, cases + others)

  prove every slot: Slot {
    if after.has(slot) {
      slot.count_in(others, before.limits[slot.index])
        == slot.count_in(others, other.limits[slot.index])
    }
  } by {
    limits_count_alike(slot, before.limits[slot.index], other.limits[slot.index], others)
  }
}

proof fn limits_count_alike(slot: Slot, a: F32, b: F32, cases: [Case]) {
  require every value: F32 {
    if value.is_finite() { (value < a) == (value < b) }
  }

  claim slot.count_in(cases, a) == slot.count_in(cases, b)

  prove every case in cases { slot.has(case, a) == slot.has(case, b) }
}

// Reading the ranks back.

spec fn rank_of(case: Case) -> Rank {
  Rank {
    terrain: case.terrain,
    below: u32.of(case.members_below()) else 0,
    tied: u32.of(case.members_tied()) else 0,
  }
}

// Each case is at just one of the ranks that are listed.
proof fn ranks_add_up(counts: [RankCount], cases: [Case], terrain: Terrain) {
  require ranks.are_rank_counts(counts, cases, terrain)

  claim counts.sum(count => count.cases) == count_complete(cases, terrain)

  sum_by_rows_or_columns(
    counts,
    cases,
    (count, case) => Int(is_at(case, terrain, count)),
    count => count.cases,
    case => Int(case.is_counted_in(terrain)),
  )
}

// So the cases with ties of some widths are those that are listed with them.
pub proof fn ties_add_up(
  counts: [RankCount],
  cases: [Case],
  terrain: Terrain,
  least: Int,
  end: Int,
) {
  require ranks.are_rank_counts(counts, cases, terrain)

  claim ranks.sum_tied(counts, least, end) == count_tied(cases, terrain, least, end)

  sum_by_rows_or_columns(
    counts,
    cases,
    (count, case) => Int(is_at(case, terrain, count) and least <= count.tied < end),
    count => if least <= count.tied < end { count.cases } else { 0 },
    case => Int(case.is_counted_in(terrain) and least <= case.members_tied() < end),
  )
}

spec fn is_at(case: Case, terrain: Terrain, count: RankCount) -> Bool {
  case.is_counted_in(terrain)
    and case.members_below() == count.below
    and case.members_tied() == count.tied
}

// Reading the events back.

proof fn row_is_plain(
  tally: EventTally,
  cases: [Case],
  row: Outcomes,
  index: Size,
  event: Event,
  terrain: Terrain,
  voters: Size,
) {
  require has_events(tally, cases), every case in cases { case.members.size == tally.member_count }
  require index < tally.limits.size, event.is_divided_by(tally.limits[index])
  require voters <= tally.member_count, tally.gives(row, index, event, terrain, voters)

  claim row.cases == events.count_with_votes(event, cases, terrain, voters)
  claim row.happened == events.count_observed_with_votes(event, cases, terrain, voters)

  limit = tally.limits[index]
  happens_under = event.happens_under_limit()
  under = if happens_under { voters } else { tally.member_count - voters }
  seen = Slot { index, terrain, under, is_observed_under: happens_under }
  not_seen = Slot { index, terrain, under, is_observed_under: not happens_under }
  prove every case in cases {
    if case.is_counted_in(terrain) {
      (event.votes(case) == voters) == (case.members_under(limit) == under)
    }
  } by {
    events.limit_gives_votes(event, limit, case)
  }

  prove seen.count_in(cases, limit)
    == events.count_observed_with_votes(event, cases, terrain, voters)
  prove seen.count_in(cases, limit) + not_seen.count_in(cases, limit)
    == events.count_with_votes(event, cases, terrain, voters)
}

// Each case has just one number of votes.
proof fn outcomes_add_up(outcomes: [Outcomes], event: Event, cases: [Case], terrain: Terrain) {
  require events.are_outcomes(outcomes, event, cases, terrain)
  require every case in cases { case.members.size < outcomes.size }

  claim outcomes.sum(row => row.happened) == events.count_observed(event, cases, terrain)

  prove every n in 0..=outcomes.size {
    outcomes[..n].sum(row => row.happened) == cases.count(
      case => case.is_counted_in(terrain) and event.votes(case) < n and event.happens(case.observed)
    )
  }
}
