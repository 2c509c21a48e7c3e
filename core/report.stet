// Turns a group's tallies into what a forecaster reads.
import ./amounts { Amounts }
import ./batch { MemberCount }
import ./cases { Case, count_complete, count_missing, count_tied }
import ./diagnosis { Diagnosis }
import ./errors { Errors, are_errors }
import ./event_diagnosis { diagnose_event }
import ./events { Event, Outcomes, Scores, are_outcomes, count_observed, scores }
import ./group { Groups }
import ./moments { sums_of }
import ./policy { Policy }
import ./printing
import ./rank_diagnosis { diagnose_ranks }
import ./ranks { RankCount, sum_tied }
import ./terrain { Terrain }

pub data Report {
  terrain: Terrain,

  // The cases that were counted, and those that were left out because they had a missing value.
  cases: Int,
  skipped: Int,

  // How many of the skipped cases had any value out of range.
  out_of_range: Int = 0,

  // The cases at each rank, from under all the members to over all of them, with ties shared.
  histogram: List<F64>,

  // The whole numbers that the histogram comes from.
  rank_counts: List<RankCount>,

  // This is none if there are no cases.
  errors: Errors?,

  // What the ranks say about the forecasts as a whole.
  diagnosis: Diagnosis,

  // How much falls when it does rain. This is none if the description has no dry limit.
  amounts: Amounts? = none,

  // These are in the order that the Verifier was given them.
  events: List<EventReport>,
}

pub Report is Shown {
  fn text(self) -> Text { printing.text_of(self) }
}

pub data EventReport {
  event: Event,

  // The number of cases in which the event was observed.
  happened: Int,

  // `outcomes[k]` is about the cases in which k members forecast the event. These are the points of
  // a reliability diagram.
  outcomes: List<Outcomes>,

  // This is none if there are no cases.
  scores: Scores?,

  // This is none if the event was observed fewer times than the policy asks for.
  diagnosis: Diagnosis?,
}

internal spec fn EventReport.is_of(self, cases: [Case], terrain: Terrain, policy: Policy) -> Bool {
  are_outcomes(@outcomes, @event, cases, terrain)
    and @happened == count_observed(@event, cases, terrain) == @outcomes.sum(row => row.happened)
    and (@diagnosis is not none) == policy.has_enough_events(@happened)
}

pub fn of(terrain: Terrain, groups: Groups, events: [Event], policy: Policy) -> Report {
  proved require groups.events.is_for(events)

  spec members = groups.ranks.member_count

  claim result.terrain == terrain
  claim result.cases == count_complete(groups.cases, terrain)
  claim result.skipped == count_missing(groups.cases, terrain)
  claim result.out_of_range == groups.description.count_out_of_range(groups.raw_cases, terrain)
  claim ranks.are_rank_counts(result.rank_counts, groups.cases, terrain)
  claim are_errors(
    result.errors,
    sums_of(groups.cases, groups.merges, terrain),
    result.cases,
    groups.ranks.member_count,
  )
  claim result.histogram.size == groups.ranks.member_count + 1
  claim ranks.is_histogram(result.histogram, result.rank_counts)
  claim if result.diagnosis.confidence is :about_right { result.diagnosis.bias is :unbiased }
  claim if 20 * count_tied(groups.cases, terrain, members.ceil_div(2), members)
      > count_tied(groups.cases, terrain, 0, members) {
    result.diagnosis.bias is not :unbiased
  }

  claim identical(result.amounts, groups.amounts(terrain, policy))
  claim result.events.size == events.size
  claim every index, each in result.events {
    identical(each.event, events[index])
      and each.outcomes.size == groups.ranks.member_count + 1
      and each.is_of(groups.cases, terrain, policy)
  }

  // The rest is worked out from the whole counts alone.
  claim identical(
    (result.histogram, result.diagnosis),
    histogram_and_diagnosis(result.rank_counts, groups.ranks.member_count, policy),
  )
  claim every each in result.events {
    identical(each, EventReport.of(each.event, each.outcomes, policy))
  }

  rank_counts = groups.rank_counts(terrain)
  cases = rank_counts.sum(count => count.cases)
  (histogram, diagnosis) = histogram_and_diagnosis(rank_counts, groups.ranks.member_count, policy)
  proof group.ties_add_up(rank_counts, groups.cases, terrain, members.ceil_div(2), members)
  proof group.ties_add_up(rank_counts, groups.cases, terrain, 0, members)
  Report {
    terrain,
    cases,
    skipped: groups.skipped[Int(terrain)],
    out_of_range: groups.out_of_range[Int(terrain)],
    histogram,
    errors: groups.errors(terrain, cases),
    diagnosis,
    amounts: groups.amounts(terrain, policy),
    rank_counts,
    events: List.filled_by(events.size, index => {
      EventReport.of(events[index], groups.outcomes(index, events[index], terrain), policy)
    }),
  }
}

// Returns the histogram, and what it says about the forecasts.
pub fn histogram_and_diagnosis(
  counts: [RankCount],
  member_count: MemberCount,
  policy: Policy,
) -> (List<F64>, Diagnosis) {
  claim result.0.size == member_count + 1 and ranks.is_histogram(result.0, counts)
  claim if result.1.confidence is :about_right { result.1.bias is :unbiased }
  claim if ranks.is_in_order(counts)
      and counts.all(count => count.tied >= 0 and count.cases > 0)
      and 20 * sum_tied(counts, member_count.ceil_div(2), member_count)
        > sum_tied(counts, 0, member_count) {
    result.1.bias is not :unbiased
  }

  // A case in which everything ties says nothing, and a dry spell would hide the wet days' faults.
  // So the diagnosis is made before those cases, which come last, go into the histogram.
  telling = counts.partition_point(count => count.tied < member_count)
  var histogram = ranks.histogram(counts[..telling], member_count)
  found = diagnose_ranks(counts[..telling], histogram, policy)
  for at in telling..counts.size { ranks.share_out(counts[at], edit histogram) }

  (histogram, found)
}

pub fn EventReport.of(event: Event, take outcomes: List<Outcomes>, policy: Policy) -> EventReport {
  happened = outcomes.sum(row => row.happened)
  EventReport {
    event,
    happened,
    scores: scores(outcomes),
    diagnosis: diagnose_event(outcomes, policy),
    outcomes,
  }
}
