// Names the faults in an ensemble's probabilities of an event.
import ./diagnosis { Bias, Confidence, Diagnosis, bias_from }
import ./events { Outcomes }
import ./evidence { Finding, Interval }
import ./policy { Factor, Frequency, Policy }

// Returns none if the event was observed too few times.
pub fn diagnose_event(outcomes: [Outcomes], policy: Policy) -> Diagnosis? {
  claim (result is not none) == policy.has_enough_events(outcomes.sum(row => row.happened))

  if not policy.has_enough_events(outcomes.sum(row => row.happened)) { return none }

  Diagnosis { bias: bias_of(outcomes, policy), confidence: confidence_of(outcomes, policy) }
}

// Compares how often the event happened with how often its probabilities said that it would.
fn bias_of(outcomes: [Outcomes], policy: Policy) -> Bias {
  var all = Trials {}
  for voters, row in outcomes {
    all.add(row.happened, row.did_not_happen(), F64(voters) / F64(outcomes.size - 1))
  }

  // What's expected comes from a few members, so chance affects it as well as what's observed.
  exact = split_cases(outcomes).frequency()
  bias_from(all.against(policy.event_bias_tolerance, policy, exact))
}

// Takes the observation as one more member, and looks at the cases where only some of them all had
// the event. If j of n did, a sound ensemble gives the observation a chance of exactly j/n to be
// one of them.
fn split_cases(outcomes: [Outcomes]) -> Trials {
  var trials = Trials {}
  for with_event in 1..outcomes.size {
    chance = F64(with_event) / F64(outcomes.size)
    trials.add(outcomes[with_event - 1].happened, outcomes[with_event].did_not_happen(), chance)
  }

  trials
}

// The first rule that applies wins. Timid forecasts can make up for certain ones that fail, so the
// certain ones are judged by themselves too.
fn confidence_of(outcomes: [Outcomes], policy: Policy) -> Confidence {
  overall = Surprises.of(outcomes, policy, largest_minority: (outcomes.size - 1) / 2)
  certain = Surprises.of(outcomes, policy, largest_minority: 1)

  if overall.are_both_too_common() or certain.are_both_too_common() { return :overconfident }
  if certain.is_either_too_common() { return :unclear }
  if overall.are_both_too_rare() { return :underconfident }
  if overall.are_both_tolerable() { return :about_right }
  :unclear
}

// How often the event came though few members forecast it, and stayed away though most did. A bias
// brings more of one kind and fewer of the other, so a verdict needs the two to agree.
type Surprises { missed_events: Finding, false_alarms: Finding }

fn Surprises.are_both_too_common(self) -> Bool {
  @missed_events is :over and @false_alarms is :over
}

fn Surprises.is_either_too_common(self) -> Bool {
  @missed_events is :over or @false_alarms is :over
}

fn Surprises.are_both_too_rare(self) -> Bool {
  @missed_events is :under and @false_alarms is :under
}

fn Surprises.are_both_tolerable(self) -> Bool {
  @missed_events is :within and @false_alarms is :within
}

// Finds how often the observation was in the minority of a split case. The forecast's own
// probability would blame a small ensemble just for being small. If it's a minority of one, then
// all the members agreed, and a certain forecast failed.
fn Surprises.of(outcomes: [Outcomes], policy: Policy, largest_minority: Int) -> Surprises {
  var with_event = Trials {}, without_event = Trials {}
  for minority in 1..=largest_minority {
    chance = F64(minority) / F64(outcomes.size)
    with_event.add(outcomes[minority - 1].happened, outcomes[minority].did_not_happen(), chance)

    majority = outcomes.size - minority
    without_event.add(outcomes[majority].did_not_happen(), outcomes[majority - 1].happened, chance)
  }

  tolerance = policy.event_confidence_tolerance
  Surprises {
    missed_events: with_event.against(tolerance, policy),
    false_alarms: without_event.against(tolerance, policy),
  }
}

// How often something happened and didn't, and how often each was expected.
type Trials { hits: Int = 0, misses: Int = 0, expected_hits: F64 = 0.0, expected_misses: F64 = 0.0 }

fn Trials.add(edit self, hits: Int, misses: Int, chance: F64) {
  @hits += hits
  @misses += misses
  @expected_hits += F64(hits + misses) * chance
  @expected_misses += F64(hits + misses) * (1.0 - chance)
}

fn Trials.frequency(self) -> Frequency {
  chance = @expected_hits / (@expected_hits + @expected_misses)
  Frequency { hits: F64(@hits), misses: F64(@misses), chance }
}

// Finds whether the odds of a hit are clearly higher or lower than the tolerance allows.
fn Trials.against(
  self,
  odds_tolerance: Factor,
  policy: Policy,
  exact: Frequency? = none,
) -> Finding {
  if @hits + @misses == 0 { return :unclear }

  tolerated = Interval {
    low: @expected_hits / (@expected_hits + @expected_misses * odds_tolerance),
    high: @expected_hits / (@expected_hits + @expected_misses / odds_tolerance),
  }

  policy.against_tolerance(@frequency(), tolerated, exact)
}
