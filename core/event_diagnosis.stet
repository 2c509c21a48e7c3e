// Names the faults in an ensemble's probabilities of an event.
import ./diagnosis { Confidence, Diagnosis, bias_from }
import ./events { Outcomes }
import ./evidence { Finding, Interval }
import ./policy { Factor, Frequency, Policy }

// Returns none if the event was observed too few times.
pub fn diagnose_event(outcomes: [Outcomes], policy: Policy) -> Diagnosis? {
  claim (result is not none) == policy.has_enough_events(outcomes.sum(row => row.happened))

  if not policy.has_enough_events(outcomes.sum(row => row.happened)) { return none }

  var all = Trials {}
  for voters, row in outcomes {
    all.add(row.happened, row.did_not_happen(), F64(voters) / F64(outcomes.size - 1))
  }

  // What's expected comes from a few members, so chance affects it as well as what's observed.
  exact = split_cases(outcomes).frequency()
  bias = all.against(policy.event_bias_tolerance, policy, exact)

  // A bias brings more surprises of one kind and fewer of the other, so the two have to agree.
  // Timid forecasts can make up for certain ones that fail, so those are judged by themselves too.
  overall = surprises(outcomes, policy, largest_minority: (outcomes.size - 1) / 2)
  certain = surprises(outcomes, policy, largest_minority: 1)
  confidence: Confidence = match overall {
    _ if certain is (:over, :over) => :overconfident
    (:over, :over) => :overconfident
    _ if certain is (:over, _) | (_, :over) => :unclear
    (:within, :within) => :about_right
    (:under, :under) => :underconfident
    else => :unclear
  }

  Diagnosis { bias: bias_from(bias), confidence }
}

// Takes the observation as one more member, and looks at the cases where only some of them all had
// the event. If j of n did, a sound ensemble gives the observation a chance of exactly j/n to be
// one of them.
fn split_cases(outcomes: [Outcomes]) -> Trials {
  var trials = Trials {}
  for with_event in 1..outcomes.size {
    chance = F64(with_event) / F64(outcomes.size)
    trials.add(outcomes[with_event - 1].happened, outcomes[with_event].did_not_happen(), chance)
  }

  trials
}

// Finds how often the observation had the event, in the split cases where a minority did. The
// forecast's own probability would blame a small ensemble just for being small. If it's a minority
// of one, then no member had the event, and a certain forecast failed.
//
// The second result is the same for the cases where a minority didn't have the event.
fn surprises(outcomes: [Outcomes], policy: Policy, largest_minority: Int) -> (Finding, Finding) {
  var with_event = Trials {}, without_event = Trials {}
  for minority in 1..=largest_minority {
    chance = F64(minority) / F64(outcomes.size)
    with_event.add(outcomes[minority - 1].happened, outcomes[minority].did_not_happen(), chance)

    majority = outcomes.size - minority
    without_event.add(outcomes[majority].did_not_happen(), outcomes[majority - 1].happened, chance)
  }

  tolerance = policy.event_confidence_tolerance
  (with_event.against(tolerance, policy), without_event.against(tolerance, policy))
}

// How often something happened and didn't, and how often each was expected.
type Trials { hits: Int = 0, misses: Int = 0, expected_hits: F64 = 0.0, expected_misses: F64 = 0.0 }

fn Trials.add(edit self, hits: Int, misses: Int, chance: F64) {
  @hits += hits
  @misses += misses
  @expected_hits += F64(hits + misses) * chance
  @expected_misses += F64(hits + misses) * (1.0 - chance)
}

fn Trials.frequency(self) -> Frequency {
  chance = @expected_hits / (@expected_hits + @expected_misses)
  Frequency { hits: F64(@hits), misses: F64(@misses), chance }
}

// Finds whether the odds of a hit are clearly higher or lower than the tolerance allows.
fn Trials.against(
  self,
  odds_tolerance: Factor,
  policy: Policy,
  exact: Frequency? = none,
) -> Finding {
  if @hits + @misses == 0 { return :unclear }

  tolerated = Interval {
    low: @expected_hits / (@expected_hits + @expected_misses * odds_tolerance),
    high: @expected_hits / (@expected_hits + @expected_misses / odds_tolerance),
  }

  policy.against_tolerance(@frequency(), tolerated, exact)
}
