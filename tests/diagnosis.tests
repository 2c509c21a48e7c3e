import ensemble { Bias, Confidence, Diagnosis, Event, Policy, Verifier }
import random
import ./helpers {
  all_clear, only_unbiased, overconfident, repeated, report_on, unclear, with_cases,
}
import ./plain { Case }
import ./weather { Model, Quantity }

const wet = Event { name: "wet", when: :above, threshold: 0.0 }

// Returns the ranks' diagnosis, and those that frost and wet weather get.
fn diagnoses_of(cases: [Case]) -> List<Diagnosis> {
  report = report_on(cases, events: [ensemble.frost, wet])
  [report.diagnosis] + report.events.filter_map(event => event.diagnosis)
}

test "each flaw that's planted is named, and no other" {
  quantity = each(Quantity.all)
  (bias, named_bias) = each((-0.5, Bias.too_low), (0.0, Bias.unbiased), (0.5, Bias.too_high))
  (spread, confidence) = each(
    (0.6, Confidence.overconfident),
    (1.0, Confidence.about_right),
    (1.6, Confidence.underconfident),
  )

  cases = Model { quantity, bias: F32(bias), spread: F32(spread) }.cases(20_000, 1)

  // The ties of dry days keep a bias this large from being told apart from a wrong spread, unless
  // members that are too wet and too close together still miss the heaviest rain.
  is_hidden = quantity is :rain and bias != 0.0 and not (bias > 0.0 and spread < 1.0)

  // They keep rain from being called unbiased too.
  expected_bias = if quantity is :rain and bias == 0.0 { Bias.unclear } else { named_bias }

  // Until a bias is ruled out, even the right spread doesn't get the all-clear.
  is_withheld = expected_bias != :unbiased and spread == 1.0
  named = if is_hidden or is_withheld { Confidence.unclear } else { confidence }
  expect report_on(cases).diagnosis == Diagnosis { bias: expected_bias, confidence: named }
}

// Both of these were once called overconfident.
test "rain that's forecast too low isn't called overconfident for it" {
  set_time_limit(120s)
  model =
    each(Model { quantity: :rain, bias: -0.8 }, Model { quantity: :rain, bias: -1.5, spread: 1.6 })

  diagnosis = report_on(model.cases(200_000, 1)).diagnosis
  expect diagnosis == Diagnosis { bias: :too_low, confidence: :unclear }
}

test "biased rain is still overconfident if that shows at both ends" {
  set_time_limit(120s)
  cases = Model { quantity: :rain, bias: 0.25, spread: 0.4 }.cases(200_000, 1)
  expect report_on(cases).diagnosis == Diagnosis { bias: :too_high, confidence: :overconfident }
}

test "a sound ensemble isn't blamed, however few its members or cases" {
  model = Model { quantity: each(Quantity.all), member_count: each(2, 3, 10, 51) }
  for diagnosis in diagnoses_of(model.cases(each(1, 10, 100, 1000, 10_000), 2)) {
    expect diagnosis.bias is :unbiased | :unclear
    expect diagnosis.confidence is :about_right | :unclear
  }
}

test "chance blames a sound ensemble in under 1% of diagnoses" {
  model = Model { quantity: each(Quantity.all), member_count: each(2, 10) }
  diagnoses = List.filled_by(500, seed => diagnoses_of(model.cases(200, seed))).flatten()
  blamed = diagnoses.count(diagnosis => {
    diagnosis.bias is :too_low | :too_high
      or diagnosis.confidence is :overconfident | :underconfident
  })

  expect diagnoses.size >= 1000 and 100 * blamed < diagnoses.size
}

test "a bias of any size isn't taken for a wrong spread" {
  bias: F32 = each(-273.0, -3.0, -1.5, -0.8, 0.8, 1.5, 3.0, 273.0)
  model = Model { quantity: each(Quantity.all), member_count: each(2, 30), bias }
  diagnosis = report_on(model.cases(20_000, 3)).diagnosis
  expect diagnosis.bias == if bias < 0.0 { Bias.too_low } else { Bias.too_high }
  expect diagnosis.confidence == :unclear
}

// Wind speeds are skewed. These are in m/s, and each member is drawn just as the observation is.
fn wind_cases(count: Size, member_count: Size, bias: F32) -> List<Case> {
  var rng = random.new(1)
  List.filled_by(count, _ => {
    outlook = 5.0 * (0.4 * rng.normal()).exp()
    speeds = List.filled_by(member_count + 1, _ => F32(outlook * (0.5 * rng.normal()).exp()))
    Case { terrain: :valley, observed: speeds[0], members: speeds[1..].map(speed => speed + bias) }
  })
}

test "wind that's forecast too high or too low isn't blamed for its spread" {
  (bias, named_bias) = each((1.4, Bias.too_high), (-1.4, Bias.too_low))
  expect report_on(wind_cases(20_000, 10, F32(bias))).diagnosis
    == Diagnosis { bias: named_bias, confidence: :unclear }
}

// A wind speed whose mean is 5.666 m/s.
fn draw_speed(edit rng: random.Rng) -> F64 { 5.0 * (0.5 * rng.normal()).exp() }

test "a bias doesn't get wind's wrong spread the all-clear" {
  (bias, factor, named_bias) = each((-2.0, 0.6, Bias.too_low), (3.0, 1.6, Bias.too_high))
  var rng = random.new(1)
  cases = List.filled_by(20_000, _ => Case {
    terrain: :valley,
    observed: F32(draw_speed(edit rng)),
    members: List.filled_by(20, _ => F32(5.666 + bias + factor * (draw_speed(edit rng) - 5.666))),
  })

  expect report_on(cases).diagnosis == Diagnosis { bias: named_bias, confidence: :unclear }
}

// Diagnoses three members that have this many observations at each rank.
fn diagnosis_of_ranks(counts: [Size; 4]) -> Diagnosis {
  ranks = List.filled_by(4, rank => repeated(counts[rank], 3.5 + F32(rank), [4.0, 5.0, 6.0]))
  report_on(ranks.flatten()).diagnosis
}

test "a bias takes away the all-clear, but not a fault of confidence" {
  expect diagnosis_of_ranks([2500, 2500, 2500, 2500]) == all_clear
  expect diagnosis_of_ranks([5000, 1000, 1000, 3000])
    == Diagnosis { bias: :too_high, confidence: :overconfident }
  expect diagnosis_of_ranks([4300, 2600, 1900, 1200])
    == Diagnosis { bias: :too_high, confidence: :unclear }
}

test "traces of drizzle look like a wet bias, and not like overconfidence" {
  cases = Model { quantity: :rain }.cases(2000, 1).map(case => {
    Case { ..case, members: case.members.map(amount => amount + 0.001) }
  })

  expect report_on(cases).diagnosis == Diagnosis { bias: :too_high, confidence: :unclear }
}

test "members that all agree are overconfident" {
  cases = Model { spread: 0.0 }.cases(2000, 4)
  expect report_on(cases).diagnosis == overconfident
}

test "no cases, or only dry days that everyone forecast, say nothing" {
  expect Verifier.new(30).report(:valley).diagnosis == unclear
  expect report_on(repeated(10_000, 0.0, [0.0, 0.0, 0.0])).diagnosis == unclear
}

test "a dry spell doesn't hide the faults of the wet days" {
  cases = repeated(10_000, 0.0, [0.0, 0.0, 0.0]) + repeated(100, 1.0, [2.0, 3.0, 4.0])
  expect report_on(cases).diagnosis.bias == :too_high
}

// Rain in tenths of a millimeter, from members that know how likely it is, but have `factor` times
// too much of it. A `wetness` of 0 gives rain on half the days, and one of -1 on a sixth. `skill`
// is from 0, if every day's forecast is the climate, to 1.
data Showers { wetness: F64, skill: F64, factor: F64, member_count: Size }

fn Showers.cases(self, count: Size, seed: Int) -> List<Case> {
  var rng = random.new(seed)
  luck = (1.0 - @skill * @skill).sqrt()
  List.filled_by(count, _ => {
    outlook = @wetness + @skill * rng.normal()
    amounts =
      List.filled_by(@member_count + 1, _ => 10.0 * max(0.0, outlook + luck * rng.normal()).powi(2))
    Case {
      terrain: :valley,
      observed: F32(amounts[0].round_to(1)),
      members: amounts[1..].map(amount => F32((@factor * amount).round_to(1))),
    }
  })
}

test "showers that are forecast four times too heavy or too light don't get the all-clear" {
  showers = Showers { wetness: -0.7, skill: 0.3, factor: each(4.0, 0.25), member_count: 30 }
  expect report_on(showers.cases(5000, 1)).diagnosis == unclear
}

type Tenths = Int where 0 <= it <= 9
type SomeMembers = Int where 2 <= it <= 30

test "rain that's three or more times off is never cleared, in any climate and with any skill" (
  dryness: Tenths,
  skill: Tenths,
  excess: Tenths,
  is_too_light: Bool,
  member_count: SomeMembers,
  seed: u32,
) {
  factor = 3.0 + F64(excess)
  showers = Showers {
    wetness: 0.5 - 0.25 * F64(dryness),
    skill: F64(skill) / 10.0,
    factor: if is_too_light { 1.0 / factor } else { factor },
    member_count,
  }

  diagnosis = report_on(showers.cases(5000, seed)).diagnosis
  expect diagnosis.bias != :unbiased and diagnosis.confidence != :about_right
}

test "the policy sets the evidence that's needed, and the flaws that are tolerated" {
  cases = Model { bias: 0.5, spread: 0.6 }.cases(5000, 5)
  expect report_on(cases).diagnosis == Diagnosis { bias: :too_high, confidence: :overconfident }
  expect report_on(cases, policy: Policy { cases_per_sample: 500.0 }).diagnosis == unclear
  expect report_on(cases, policy: Policy { standard_errors: 50.0 }).diagnosis == unclear
  expect report_on(cases, policy: Policy { bias_tolerance: 0.3, spread_tolerance: 4.0 }).diagnosis
    == all_clear

  // The lowest rank has a quarter of the cases, and this tolerance only explains 21%.
  expect report_on(cases, policy: Policy { bias_tolerance: 0.3, spread_tolerance: 2.5 }).diagnosis
    == only_unbiased
}

fn frost_diagnosis(cases: [Case], policy: Policy = Policy {}) -> Diagnosis? {
  report_on(cases, policy: policy).events[0].diagnosis
}

test "an event's confidence is named, with few members or many" {
  (spread, confidence) = each(
    (0.5, Confidence.overconfident),
    (1.0, Confidence.about_right),
    (2.0, Confidence.underconfident),
  )

  cases = Model { member_count: each(2, 5, 30), spread: F32(spread) }.cases(20_000, 6)
  expect frost_diagnosis(cases) == Diagnosis { bias: :unbiased, confidence }
}

test "a warm bias forecasts frost too seldom, and isn't called overconfident" {
  bias: F32 = each(0.8, 2.0, 273.0)
  warm = Model { bias }.cases(20_000, 7)
  expect frost_diagnosis(warm) == Diagnosis { bias: :too_low, confidence: :unclear }
  cold = Model { bias: -bias }.cases(20_000, 7)
  expect frost_diagnosis(cold) == Diagnosis { bias: :too_high, confidence: :unclear }
}

test "an event that's always forecast and always happens isn't blamed" {
  expect frost_diagnosis(repeated(each(30, 49, 10_000), -5.0, [-4.0, -6.0])) == unclear
}

// If just one of eleven values is a thaw, it's the observation one time in eleven.
test "a winter's one thaw that no member forecast is no fault, and thirty are" {
  winter = repeated(300, -8.0, List.filled(10, F32(-8.0)))
  thaw = repeated(1, 0.5, List.filled(10, F32(-1.0)))
  expect frost_diagnosis(winter + thaw) == unclear
  expect frost_diagnosis(winter + List.filled(30, thaw[0]))?.bias == :too_high
}

test "chance seldom blames a sound ensemble for frost, in a winter that has little else" {
  model = Model { member_count: each(2, 10) }
  diagnoses = List.filled_by(500, seed => {
    frost_diagnosis(model.cases(200, seed).map(case => {
      Case {
        ..case,
        observed: case.observed - 9.0,
        members: case.members.map(value => value - 9.0),
      }
    })) else panic("it nearly always froze")
  })

  expect 100 * diagnoses.count(diagnosis => diagnosis.bias is :too_low | :too_high) < diagnoses.size
}

test "the thirtieth observed event brings a diagnosis" {
  false_alarms = repeated(1000, 1.0, [-1.0, -1.0])
  expect frost_diagnosis(false_alarms + repeated(each(0, 29), -1.0, [-1.0, -1.0])) is none
  expect frost_diagnosis(false_alarms + repeated(30, -1.0, [-1.0, -1.0]))?.bias == :too_high
}

test "the policy sets how many events are needed, and the odds that are tolerated" {
  five = repeated(5, -1.0, [-1.0, -1.0])
  expect frost_diagnosis(five, Policy { min_events: 6 }) is none
  expect frost_diagnosis(five, Policy { min_events: 5 }) == unclear

  // When no member has frost, its odds are 6.3 times what they should be.
  warm = Model { bias: 0.8 }.cases(20_000, 7)
  (tolerance, confidence) = each((5.0, Confidence.unclear), (7.0, Confidence.about_right))
  expect frost_diagnosis(warm, Policy {
    event_bias_tolerance: 5.0,
    event_confidence_tolerance: tolerance,
  }) == Diagnosis { bias: :unbiased, confidence }
}

// A thousand cases in which none of 30 members forecast frost.
fn missed_frosts(count: Size) -> List<Case> {
  members = List.filled_by(30, member => F32(member + 1))
  repeated(count, -1.0, members) + repeated(1000 - count, 2.0, members)
}

test "thirty stations that share their weather need thirty cold nights, and not three" {
  policy = Policy { cases_per_sample: 30.0 }
  three_nights = report_on(missed_frosts(90), policy: policy).events[0]
  expect three_nights.happened == 90 and three_nights.scores?.brier == 0.09
  expect three_nights.diagnosis is none
  expect frost_diagnosis(missed_frosts(899), policy) is none
  expect frost_diagnosis(missed_frosts(900), policy)
    == Diagnosis { bias: :too_low, confidence: :unclear }
}

test "a diagnosis comes with the event that completes the last sample" {
  (policy, needed) = each((Policy {}, 30), (Policy { min_events: 3, cases_per_sample: 2.5 }, 8))
  expect frost_diagnosis(missed_frosts(needed - 1), policy) is none
  expect frost_diagnosis(missed_frosts(needed), policy) is not none
}

test "a policy that asks for more events than there could be gives no diagnosis" {
  policy = each(
    Policy { cases_per_sample: 1e308 },
    Policy { min_events: Int.max_value(), cases_per_sample: 2.0 },
  )

  expect frost_diagnosis(missed_frosts(1000), policy) is none
}

test "events in another group, or in skipped cases, don't help toward a diagnosis" {
  in_valley = repeated(29, -1.0, [-1.0, -1.0]) + repeated(10, -1.0, [-1.0, F32.nan()])
  on_coast = repeated(30, -1.0, [-1.0, -1.0]).map(case => Case { ..case, terrain: :coastal })
  verifier = with_cases(Verifier.new(2, [ensemble.frost]), in_valley + on_coast)
  expect verifier.report(:valley).events[0].diagnosis is none
  expect verifier.report(:coastal).events[0].diagnosis is not none
}

test "under any policy, forecasts that are always too warm are never called too cold" (
  policy: Policy,
  count: u8,
) {
  report = report_on(repeated(Int(count) + 1, -1.0, [1.0, 2.0]), policy: policy)
  expect report.diagnosis.bias != :too_low and report.diagnosis.confidence == :unclear
  expect report.events[0].diagnosis?.bias != Bias.too_high
}
