// What the ranks say about bias and confidence. ties.tests has what ties do to that.
import ensemble { Bias, Confidence, Diagnosis, Policy }
import random
import ./helpers { all_clear, only_unbiased, overconfident, repeated, report_on, unclear }
import ./plain { Case }
import ./weather { Drawn, Model, Quantity }

// Sound ensembles, and plain flaws.

test "each flaw that's planted is named, and no other" {
  quantity = each(Quantity.all)
  (bias, named_bias) = each((-0.5, Bias.too_low), (0.0, Bias.unbiased), (0.5, Bias.too_high))
  (spread, confidence) = each(
    (0.6, Confidence.overconfident),
    (1.0, Confidence.about_right),
    (1.6, Confidence.underconfident),
  )

  cases = Model { quantity, bias: F32(bias), spread: F32(spread) }.cases(20_000, 1)

  // The ties of dry days keep a bias this large from being told apart from a wrong spread, unless
  // members that are too wet and too close together still miss the heaviest rain.
  is_hidden = quantity is :rain and bias != 0.0 and not (bias > 0.0 and spread < 1.0)

  // They keep rain from being called unbiased too.
  expected_bias = if quantity is :rain and bias == 0.0 { Bias.unclear } else { named_bias }

  // Until a bias is ruled out, even the right spread doesn't get the all-clear.
  is_withheld = expected_bias != :unbiased and spread == 1.0
  named = if is_hidden or is_withheld { Confidence.unclear } else { confidence }
  expect report_on(cases).diagnosis == Diagnosis { bias: expected_bias, confidence: named }
}

test "members that all agree are overconfident" {
  cases = Model { spread: 0.0 }.cases(2000, 4)
  expect report_on(cases).diagnosis == overconfident
}

// Telling a bias from a wrong spread.

test "a bias of any size isn't taken for a wrong spread" {
  bias: F32 = each(-273.0, -3.0, -1.5, -0.8, 0.8, 1.5, 3.0, 273.0)
  model = Model { quantity: each(Quantity.all), member_count: each(2, 30), bias }
  diagnosis = report_on(model.cases(20_000, 3)).diagnosis
  expect diagnosis.bias == if bias < 0.0 { Bias.too_low } else { Bias.too_high }
  expect diagnosis.confidence == :unclear
}

test "a warm ensemble is only blamed for its spread if that's wrong too" {
  (spread, confidence) = each(
    (0.6, Confidence.overconfident),
    (1.0, Confidence.unclear),
    (1.6, Confidence.underconfident),
  )

  expect report_on(Drawn { spread, bias: 0.5 }.cases(20_000)).diagnosis
    == Diagnosis { bias: :too_high, confidence }
}

// Members that are too dry crowd the top of the histogram, but a narrow spread would crowd both
// ends.
test "rain that's forecast too low isn't called overconfident for it" {
  set_time_limit(120s)
  model =
    each(Model { quantity: :rain, bias: -0.8 }, Model { quantity: :rain, bias: -1.5, spread: 1.6 })

  diagnosis = report_on(model.cases(200_000, 1)).diagnosis
  expect diagnosis == Diagnosis { bias: :too_low, confidence: :unclear }
}

test "biased rain is still overconfident if that shows at both ends" {
  set_time_limit(120s)
  cases = Model { quantity: :rain, bias: 0.25, spread: 0.4 }.cases(200_000, 1)
  expect report_on(cases).diagnosis == Diagnosis { bias: :too_high, confidence: :overconfident }
}

// Wind speeds are skewed. These are in m/s, and each member is drawn just as the observation is.
fn wind_cases(count: Size, member_count: Size, bias: F32) -> List<Case> {
  var rng = random.new(1)
  List.filled_by(count, _ => {
    outlook = 5.0 * (0.4 * rng.normal()).exp()
    speeds = List.filled_by(member_count + 1, _ => F32(outlook * (0.5 * rng.normal()).exp()))
    Case { terrain: :valley, observed: speeds[0], members: speeds[1..].map(speed => speed + bias) }
  })
}

test "wind that's forecast too high or too low isn't blamed for its spread" {
  (bias, named_bias) = each((1.4, Bias.too_high), (-1.4, Bias.too_low))
  expect report_on(wind_cases(20_000, 10, F32(bias))).diagnosis
    == Diagnosis { bias: named_bias, confidence: :unclear }
}

// A wind speed whose mean is 5.666 m/s.
fn draw_speed(edit rng: random.Rng) -> F64 { 5.0 * (0.5 * rng.normal()).exp() }

test "a bias doesn't get wind's wrong spread the all-clear" {
  (bias, factor, named_bias) = each((-2.0, 0.6, Bias.too_low), (3.0, 1.6, Bias.too_high))
  var rng = random.new(1)
  cases = List.filled_by(20_000, _ => Case {
    terrain: :valley,
    observed: F32(draw_speed(edit rng)),
    members: List.filled_by(20, _ => F32(5.666 + bias + factor * (draw_speed(edit rng) - 5.666))),
  })

  expect report_on(cases).diagnosis == Diagnosis { bias: named_bias, confidence: :unclear }
}

// Diagnoses three members that have this many observations at each rank.
fn diagnosis_of_ranks(counts: [Size; 4]) -> Diagnosis {
  ranks = List.filled_by(4, rank => repeated(counts[rank], 3.5 + F32(rank), [4.0, 5.0, 6.0]))
  report_on(ranks.flatten()).diagnosis
}

test "a bias takes away the all-clear, but not a fault of confidence" {
  expect diagnosis_of_ranks([2500, 2500, 2500, 2500]) == all_clear
  expect diagnosis_of_ranks([5000, 1000, 1000, 3000])
    == Diagnosis { bias: :too_high, confidence: :overconfident }
  expect diagnosis_of_ranks([4300, 2600, 1900, 1200])
    == Diagnosis { bias: :too_high, confidence: :unclear }
}

// Large misses.

// The members forecast 1, 2, … 31.
fn with_31_members(count: Size, observed: F32) -> List<Case> {
  repeated(count, observed, List.filled_by(31, member => F32(member + 1)))
}

test "weather that's often outside both ends is overconfident, however the rest falls" {
  spread_out = List.filled_by(16, rank => with_31_members(1000, 8.5 + F32(rank))).flatten()
  (outside, inside) = each((8000, spread_out), (1500, with_31_members(7000, 16.0)))
  cases = with_31_members(outside, -20.0) + with_31_members(outside, 52.0) + inside
  expect report_on(cases).diagnosis == overconfident
}

test "shares of ties are enough to crowd the outermost ranks" {
  cases = with_31_members(1500, 1.0) + with_31_members(1500, 31.0) + with_31_members(7000, 16.0)
  report = report_on(cases)
  expect report.histogram[0] == 750.0 and report.histogram[31] == 750.0
  expect report.diagnosis == overconfident
}

// The build works out what's tolerated for up to 101 members, and a report does for more.
test "large misses are found alike with 101 members and with 102" {
  member_count = each(101, 102)
  members = List.filled_by(member_count, member => F32(member + 1))
  flat = List.filled_by(member_count + 1, rank => repeated(100, F32(rank) + 0.5, members)).flatten()
  expect report_on(flat).diagnosis == all_clear

  misses = repeated(200, 0.0, members) + repeated(200, 200.0, members)
  expect report_on(flat + misses).diagnosis == overconfident
}

test "an ensemble that's missed more often than a sound one isn't underconfident" {
  cases = with_31_members(1000, each(F32(-20.0), 52.0)) + with_31_members(9000, 16.0)
  expect report_on(cases).diagnosis.confidence == :unclear
}

test "temperatures with some large misses are overconfident" {
  (errors, large) = each((1.0, 3600), (0.4, 7200))
  cases = Drawn { errors }.cases(36_000 - large) + Drawn { errors: 5.0 }.cases(large, seed: 2)
  expect report_on(cases).diagnosis == overconfident
}

test "missed cold nights take the all-clear away" {
  var cases = Drawn {}.cases(36_000)
  for edit case in cases[..1800] { case.observed -= 10.0 }
  expect report_on(cases).diagnosis == only_unbiased
}

test "a member that's left in kelvins takes the all-clear away" {
  var cases = Drawn {}.cases(36_000)
  for edit case in cases { case.members[0] += 273.15 }
  expect report_on(cases).diagnosis == only_unbiased
}

// The policy.

test "the policy sets the evidence that's needed, and the flaws that are tolerated" {
  cases = Model { bias: 0.5, spread: 0.6 }.cases(5000, 5)
  expect report_on(cases).diagnosis == Diagnosis { bias: :too_high, confidence: :overconfident }
  expect report_on(cases, policy: Policy { cases_per_sample: 500.0 }).diagnosis == unclear
  expect report_on(cases, policy: Policy { standard_errors: 50.0 }).diagnosis == unclear
  expect report_on(cases, policy: Policy { bias_tolerance: 0.3, spread_tolerance: 4.0 }).diagnosis
    == all_clear

  // The lowest rank has a quarter of the cases, and this tolerance only explains 21%.
  expect report_on(cases, policy: Policy { bias_tolerance: 0.3, spread_tolerance: 2.5 }).diagnosis
    == only_unbiased
}

test "a small ensemble's spread is held to the tolerance" {
  set_time_limit(120s)
  (member_count, spread_tolerance, spread, confidence) = each(
    (5, 2.0, 100.0, Confidence.underconfident),
    (5, 2.0, 1.7, Confidence.about_right),
    (5, 2.0, 0.6, Confidence.about_right),
    (5, 2.0, 0.4, Confidence.overconfident),
    (10, 2.0, 3.0, Confidence.underconfident),
    (2, 1.5, 3.0, Confidence.underconfident),
    (5, 1.15, 1.1, Confidence.about_right),
  )

  cases = Drawn { member_count, spread }.cases(100_000)
  expect report_on(cases, policy: Policy { spread_tolerance }).diagnosis
    == Diagnosis { bias: :unbiased, confidence }
}

test "five members that are just past the default tolerance aren't cleared" {
  diagnosis = report_on(Drawn { member_count: 5, spread: 1.2 }.cases(100_000)).diagnosis
  expect diagnosis.bias == :unbiased and diagnosis.confidence is :underconfident | :unclear
}
