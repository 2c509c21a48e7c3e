// Turns a group's tallies into what a forecaster reads.
import ./diagnosis { Diagnosis, Policy }
import ./events { Event, Outcomes, Scores, scores }
import ./group { Errors, Group, Terrain }
import ./printing
import ./ranks { RankCount }

pub data Report {
  terrain: Terrain,

  // The cases that were counted, and those that were left out because they had a missing value.
  cases: Int,
  skipped: Int,

  // The cases at each rank, from under all the members to over all of them, with ties shared.
  histogram: List<F64>,

  // The whole numbers that the histogram comes from.
  rank_counts: List<RankCount>,

  // This is none if there are no cases.
  errors: Errors?,

  // What the ranks say about the forecasts as a whole.
  diagnosis: Diagnosis,

  // These are in the order that the Verifier was given them.
  events: List<EventReport>,
}

pub Report is Shown {
  fn text(self) -> Text { printing.text_of(self) }
}

pub data EventReport {
  event: Event,

  // The number of cases in which the event was observed.
  happened: Int,

  // `outcomes[k]` is about the cases in which k members forecast the event. These are the points of
  // a reliability diagram.
  outcomes: List<Outcomes>,

  // This is none if there are no cases.
  scores: Scores?,

  // This is none if the event was observed fewer times than the policy asks for.
  diagnosis: Diagnosis?,
}

pub fn of(terrain: Terrain, group: Group, events: [Event], policy: Policy) -> Report {
  rank_counts = group.ranks.counts()
  Report {
    terrain,
    cases: group.cases,
    skipped: group.skipped,
    histogram: ranks.histogram(rank_counts, group.ranks.member_count),
    rank_counts,
    errors: group.errors(),
    diagnosis: diagnosis.of_ranks(rank_counts, group.ranks.member_count, policy),
    events: List.filled_by(
      events.size,
      index => of_event(events[index], group.outcomes[index], policy),
    ),
  }
}

fn of_event(event: Event, outcomes: [Outcomes], policy: Policy) -> EventReport {
  happened = outcomes.sum(row => row.happened)
  EventReport {
    event,
    happened,
    outcomes,
    scores: scores(outcomes),
    diagnosis: diagnosis.of_event(outcomes, policy),
  }
}
