// Which ensembles get the all-clear, and which mustn't.
import ensemble { Confidence, Description, Diagnosis, Policy }
import random
import ./helpers { all_clear, only_unbiased, overconfident, rain, repeated, report_on, unclear }
import ./plain { Case }

// Temperatures with normal errors. `errors` is the standard deviation of the observation's, and
// `spread` that of each member's.
data Drawn { member_count: Size = 30, errors: F64 = 1.0, spread: F64 = 1.0, bias: F64 = 0.0 }

fn Drawn.cases(self, count: Size, seed: Int = 1) -> List<Case> {
  var rng = random.new(seed)
  List.filled_by(count, _ => {
    center = 2.0 + 5.0 * rng.normal()
    Case {
      terrain: :valley,
      observed: F32(center + @errors * rng.normal()),
      members: List.filled_by(@member_count, _ => F32(center + @bias + @spread * rng.normal())),
    }
  })
}

// These cases are barely enough to clear five members' frost. Two draws in five leave it unclear.
test "sound temperatures get the all-clear, with few members or many" {
  member_count = each(2, 5, 30, 51)
  report = report_on(Drawn { member_count }.cases(20_000, seed: 3))
  expect report.diagnosis == all_clear
  if member_count > 2 { expect report.events[0].diagnosis == all_clear }
}

test "the ties of a thermometer's tenths don't take the all-clear away" {
  cases = Drawn { member_count: each(5, 30, 51), errors: 0.5, spread: 0.5 }.cases(20_000)
  expect report_on(cases, Description { step: 0.1 }).diagnosis == all_clear
}

test "a warm ensemble is only blamed for its spread if that's wrong too" {
  (spread, confidence) = each(
    (0.6, Confidence.overconfident),
    (1.0, Confidence.unclear),
    (1.6, Confidence.underconfident),
  )

  expect report_on(Drawn { spread, bias: 0.5 }.cases(20_000)).diagnosis
    == Diagnosis { bias: :too_high, confidence }
}

// The members forecast 1, 2, … 31.
fn with_31_members(count: Size, observed: F32) -> List<Case> {
  repeated(count, observed, List.filled_by(31, member => F32(member + 1)))
}

test "weather that's often outside both ends is overconfident, however the rest falls" {
  spread_out = List.filled_by(16, rank => with_31_members(1000, 8.5 + F32(rank))).flatten()
  (outside, inside) = each((8000, spread_out), (1500, with_31_members(7000, 16.0)))
  cases = with_31_members(outside, -20.0) + with_31_members(outside, 52.0) + inside
  expect report_on(cases).diagnosis == overconfident
}

test "an ensemble that's missed more often than a sound one isn't underconfident" {
  cases = with_31_members(1000, each(F32(-20.0), 52.0)) + with_31_members(9000, 16.0)
  expect report_on(cases).diagnosis.confidence == :unclear
}

test "temperatures with some large misses are overconfident" {
  (errors, large) = each((1.0, 3600), (0.4, 7200))
  cases = Drawn { errors }.cases(36_000 - large) + Drawn { errors: 5.0 }.cases(large, seed: 2)
  expect report_on(cases).diagnosis == overconfident
}

test "missed cold nights take the all-clear away" {
  var cases = Drawn {}.cases(36_000)
  for edit case in cases[..1800] { case.observed -= 10.0 }
  expect report_on(cases).diagnosis == only_unbiased
}

test "a member that's left in kelvins takes the all-clear away" {
  var cases = Drawn {}.cases(36_000)
  for edit case in cases { case.members[0] += 273.15 }
  expect report_on(cases).diagnosis == only_unbiased
}

// The members forecast 2, 4, 6 and 8, and each rank has this many observations.
fn wet_days(counts: [Size; 5]) -> List<Case> {
  List
    .filled_by(5, rank => repeated(counts[rank], F32(2 * rank + 1), [2.0, 4.0, 6.0, 8.0]))
    .flatten()
}

fn false_drizzle(count: Size) -> List<Case> { repeated(count, 0.0, [0.0, 0.0, 0.0, 0.1]) }

test "sound dry days don't clear overconfident rain" {
  wet = wet_days([3600, 600, 600, 600, 3600])
  expect report_on(wet, rain).diagnosis == overconfident

  missed_drizzle = repeated(18_000, 0.1, [0.0, 0.0, 0.0, 0.0])
  report = report_on(wet + false_drizzle(72_000) + missed_drizzle, rain)
  expect report.diagnosis.bias == :unclear
  expect report.diagnosis.confidence is :unclear | :overconfident
  expect report.amounts?.bias == :unbiased
}

test "false drizzle doesn't clear rain that's too low" {
  wet = wet_days([1000, 1000, 1000, 1000, 4000])
  expect report_on(wet, rain).diagnosis == Diagnosis { bias: :too_low, confidence: :unclear }

  cases = wet + false_drizzle(12_000)
  report = report_on(cases, rain)
  expect report.diagnosis == unclear
  expect report.amounts?.bias == :too_low
  expect report_on(cases).diagnosis == unclear
}

test "the all-clear goes with the case that takes ties with half of the members past 5%" {
  at_the_limit = wet_days([1875, 1875, 1875, 1875, 2000]) + false_drizzle(500)
  (more, expected) = each(
    (List<Case>(), all_clear),
    (repeated(10_000, 0.0, [0.0, 0.0, 0.0, 0.0]), all_clear),
    (repeated(1, 0.0, [0.0, 0.1, 0.1, 0.1]), all_clear),
    (repeated(1, 0.0, [0.0, 0.0, 0.1, 0.1]), unclear),
  )

  expect report_on(at_the_limit + more).diagnosis == expected
}

// Takes some values, of which `tied + 1` are equal, and makes each the observation in turn. So the
// cases are exactly sound.
fn in_turn(member_count: Size, below: Size, tied: Size) -> List<Case> {
  values = List.filled_by(
    member_count + 1,
    at => F32(if below <= at <= below + tied { below } else { at }),
  )
  List.filled_by(values.size, at => {
    Case { terrain: :valley, observed: values[at], members: values[..at] + values[at + 1..] }
  })
}

test "sound cases lose the all-clear to ties with half of the members, and to no others" (
  seed: u32,
) {
  var rng = random.new(seed)
  member_count = 2 + rng.below(11)
  tied = 1 + rng.below(member_count)
  below = rng.below(member_count - tied + 1)
  (rounds, tied_rounds) = (30_000 / (member_count + 1), rng.below([300, 3000][rng.below(2)]))
  cases = List.filled(rounds, in_turn(member_count, 0, 0)).flatten()
    + List.filled(tied_rounds, in_turn(member_count, below, tied)).flatten()

  is_wide = member_count <= 2 * tied < 2 * member_count
  is_hidden = is_wide and 20 * tied_rounds * (tied + 1) > cases.size
  expect report_on(cases).diagnosis == if is_hidden { unclear } else { all_clear }
}

// Half of the members forecast frost.
fn toss_ups(frosts: Size, thaws: Size) -> List<Case> {
  members = [F32(-3.0), -2.0, 2.0, 3.0]
  repeated(frosts, -1.0, members) + repeated(thaws, 1.0, members)
}

fn unforeseen_frosts(count: Size) -> List<Case> { repeated(count, -1.0, [1.0, 2.0, 3.0, 4.0]) }
fn unforeseen_thaws(count: Size) -> List<Case> { repeated(count, 1.0, [-4.0, -3.0, -2.0, -1.0]) }

test "frost is overconfident if both kinds of certain forecast fail" {
  cases = unforeseen_frosts(1000) + unforeseen_thaws(1000) + toss_ups(2000, 2000)
  expect report_on(cases).events[0].diagnosis == overconfident
}

test "frost isn't underconfident if one kind of certain forecast fails" {
  likely = repeated(1000, -1.0, [-3.0, -2.0, -1.0, 3.0])
  expect report_on(unforeseen_frosts(1000) + likely + toss_ups(4000, 5000)).events[0].diagnosis
    == Diagnosis { bias: :too_low, confidence: :unclear }
}

test "an ensemble that's surest when it's most wrong is overconfident" {
  sure = Drawn { spread: 0.5, errors: 2.0 }.cases(18_000)
  unsure = Drawn { spread: 2.0, errors: 0.5 }.cases(18_000, seed: 2)
  report = report_on(sure + unsure)
  expect report.diagnosis == overconfident
  expect report.events[0].diagnosis == overconfident
}

// A sound ensemble of 1,000 would give the observation such a surprise one time in 1,001.
test "one surprise of each kind is never enough, and the policy says how many are" {
  members = List.filled(1000, F32(5.0))
  frosts = repeated(100, -5.0, members.map(value => -value))
  (count, policy, confidence) = each(
    (1, Policy {}, Confidence.unclear),
    (1, Policy { standard_errors: 0.01 }, Confidence.unclear),
    (3, Policy {}, Confidence.overconfident),
    (3, Policy { cases_per_sample: 3.0 }, Confidence.unclear),
  )

  surprises = repeated(count, -1.0, members) + repeated(count, 1.0, members.map(value => -value))
  expect report_on(frosts + surprises, policy: policy).events[0].diagnosis?.confidence == confidence
}

test "a small ensemble's spread is held to the tolerance" {
  set_time_limit(120s)
  (member_count, spread_tolerance, spread, confidence) = each(
    (5, 2.0, 100.0, Confidence.underconfident),
    (5, 2.0, 1.7, Confidence.about_right),
    (5, 2.0, 0.6, Confidence.about_right),
    (5, 2.0, 0.4, Confidence.overconfident),
    (10, 2.0, 3.0, Confidence.underconfident),
    (2, 1.5, 3.0, Confidence.underconfident),
    (5, 1.15, 1.1, Confidence.about_right),
  )

  cases = Drawn { member_count, spread }.cases(100_000)
  expect report_on(cases, policy: Policy { spread_tolerance }).diagnosis
    == Diagnosis { bias: :unbiased, confidence }
}

test "five members that are just past the default tolerance aren't cleared" {
  diagnosis = report_on(Drawn { member_count: 5, spread: 1.2 }.cases(100_000)).diagnosis
  expect diagnosis.bias == :unbiased and diagnosis.confidence is :underconfident | :unclear
}
