// When an event gets a diagnosis, and which.
import ensemble { Confidence, Diagnosis, Policy, Verifier }
import ./helpers { overconfident, repeated, report_on, unclear, with_cases }
import ./plain { Case }
import ./weather { Model }

fn frost_diagnosis(cases: [Case], policy: Policy = Policy {}) -> Diagnosis? {
  report_on(cases, policy: policy).events[0].diagnosis
}

// How often it has to be observed.

test "the thirtieth observed event brings a diagnosis" {
  false_alarms = repeated(1000, 1.0, [-1.0, -1.0])
  expect frost_diagnosis(false_alarms + repeated(each(0, 29), -1.0, [-1.0, -1.0])) is none
  expect frost_diagnosis(false_alarms + repeated(30, -1.0, [-1.0, -1.0]))?.bias == :too_high
}

// A thousand cases in which none of 30 members forecast frost.
fn missed_frosts(count: Size) -> List<Case> {
  members = List.filled_by(30, member => F32(member + 1))
  repeated(count, -1.0, members) + repeated(1000 - count, 2.0, members)
}

test "thirty stations that share their weather need thirty cold nights, and not three" {
  policy = Policy { cases_per_sample: 30.0 }
  three_nights = report_on(missed_frosts(90), policy: policy).events[0]
  expect three_nights.happened == 90 and three_nights.scores?.brier == 0.09
  expect three_nights.diagnosis is none
  expect frost_diagnosis(missed_frosts(899), policy) is none
  expect frost_diagnosis(missed_frosts(900), policy)
    == Diagnosis { bias: :too_low, confidence: :unclear }
}

test "a diagnosis comes with the event that completes the last sample" {
  (policy, needed) = each((Policy {}, 30), (Policy { min_events: 3, cases_per_sample: 2.5 }, 8))
  expect frost_diagnosis(missed_frosts(needed - 1), policy) is none
  expect frost_diagnosis(missed_frosts(needed), policy) is not none
}

test "a policy that asks for more events than there could be gives no diagnosis" {
  policy = each(
    Policy { cases_per_sample: 1e308 },
    Policy { min_events: Int.max_value(), cases_per_sample: 2.0 },
  )

  expect frost_diagnosis(missed_frosts(1000), policy) is none
}

test "events in another group, or in skipped cases, don't help toward a diagnosis" {
  in_valley = repeated(29, -1.0, [-1.0, -1.0]) + repeated(10, -1.0, [-1.0, F32.nan()])
  on_coast = repeated(30, -1.0, [-1.0, -1.0]).map(case => Case { ..case, terrain: :coastal })
  verifier = with_cases(Verifier.new(2, [ensemble.frost]), in_valley + on_coast)
  expect verifier.report(:valley).events[0].diagnosis is none
  expect verifier.report(:coastal).events[0].diagnosis is not none
}

// Bias and confidence.

test "an event's confidence is named, with few members or many" {
  (spread, confidence) = each(
    (0.5, Confidence.overconfident),
    (1.0, Confidence.about_right),
    (2.0, Confidence.underconfident),
  )

  cases = Model { member_count: each(2, 5, 30), spread: F32(spread) }.cases(20_000, 6)
  expect frost_diagnosis(cases) == Diagnosis { bias: :unbiased, confidence }
}

test "a warm bias forecasts frost too seldom, and isn't called overconfident" {
  bias: F32 = each(0.8, 2.0, 273.0)
  warm = Model { bias }.cases(20_000, 7)
  expect frost_diagnosis(warm) == Diagnosis { bias: :too_low, confidence: :unclear }
  cold = Model { bias: -bias }.cases(20_000, 7)
  expect frost_diagnosis(cold) == Diagnosis { bias: :too_high, confidence: :unclear }
}

test "an event that's always forecast and always happens isn't blamed" {
  expect frost_diagnosis(repeated(each(30, 49, 10_000), -5.0, [-4.0, -6.0])) == unclear
}

// If just one of eleven values is a thaw, it's the observation one time in eleven.
test "a winter's one thaw that no member forecast is no fault, and thirty are" {
  winter = repeated(300, -8.0, List.filled(10, F32(-8.0)))
  thaw = repeated(1, 0.5, List.filled(10, F32(-1.0)))
  expect frost_diagnosis(winter + thaw) == unclear
  expect frost_diagnosis(winter + List.filled(30, thaw[0]))?.bias == :too_high
}

test "chance seldom blames a sound ensemble for frost, in a winter that has little else" {
  model = Model { member_count: each(2, 10) }
  diagnoses = List.filled_by(500, seed => {
    frost_diagnosis(model.cases(200, seed).map(case => {
      Case {
        ..case,
        observed: case.observed - 9.0,
        members: case.members.map(value => value - 9.0),
      }
    })) else panic("it nearly always froze")
  })

  expect 100 * diagnoses.count(diagnosis => diagnosis.bias is :too_low | :too_high) < diagnoses.size
}

test "the policy sets how many events are needed, and the odds that are tolerated" {
  five = repeated(5, -1.0, [-1.0, -1.0])
  expect frost_diagnosis(five, Policy { min_events: 6 }) is none
  expect frost_diagnosis(five, Policy { min_events: 5 }) == unclear

  // When no member has frost, its odds are 6.3 times what they should be.
  warm = Model { bias: 0.8 }.cases(20_000, 7)
  (tolerance, confidence) = each((5.0, Confidence.unclear), (7.0, Confidence.about_right))
  expect frost_diagnosis(warm, Policy {
    event_bias_tolerance: 5.0,
    event_confidence_tolerance: tolerance,
  }) == Diagnosis { bias: :unbiased, confidence }
}

// Certain forecasts.

// Half of the members forecast frost.
fn toss_ups(frosts: Size, thaws: Size) -> List<Case> {
  members = [F32(-3.0), -2.0, 2.0, 3.0]
  repeated(frosts, -1.0, members) + repeated(thaws, 1.0, members)
}

fn unforeseen_frosts(count: Size) -> List<Case> { repeated(count, -1.0, [1.0, 2.0, 3.0, 4.0]) }
fn unforeseen_thaws(count: Size) -> List<Case> { repeated(count, 1.0, [-4.0, -3.0, -2.0, -1.0]) }

test "frost is overconfident if both kinds of certain forecast fail" {
  cases = unforeseen_frosts(1000) + unforeseen_thaws(1000) + toss_ups(2000, 2000)
  expect report_on(cases).events[0].diagnosis == overconfident
}

test "frost isn't underconfident if one kind of certain forecast fails" {
  likely = repeated(1000, -1.0, [-3.0, -2.0, -1.0, 3.0])
  expect report_on(unforeseen_frosts(1000) + likely + toss_ups(4000, 5000)).events[0].diagnosis
    == Diagnosis { bias: :too_low, confidence: :unclear }
}

// A sound ensemble of 1,000 would give the observation such a surprise one time in 1,001.
test "one surprise of each kind is never enough, and the policy says how many are" {
  members = List.filled(1000, F32(5.0))
  frosts = repeated(100, -5.0, members.map(value => -value))
  (count, policy, confidence) = each(
    (1, Policy {}, Confidence.unclear),
    (1, Policy { standard_errors: 0.01 }, Confidence.unclear),
    (3, Policy {}, Confidence.overconfident),
    (3, Policy { cases_per_sample: 3.0 }, Confidence.unclear),
  )

  surprises = repeated(count, -1.0, members) + repeated(count, 1.0, members.map(value => -value))
  expect report_on(frosts + surprises, policy: policy).events[0].diagnosis?.confidence == confidence
}
