// What ties, such as those of dry days, do to the ranks' diagnosis.
import ensemble { Description, Diagnosis, Verifier }
import random
import ./helpers { all_clear, overconfident, rain, repeated, report_on, unclear }
import ./plain { Case }
import ./weather { Drawn, Model }

// Cases in which everything ties.

test "no cases, or only dry days that everyone forecast, say nothing" {
  expect Verifier.new(30).report(:valley).diagnosis == unclear
  expect report_on(repeated(10_000, 0.0, [0.0, 0.0, 0.0])).diagnosis == unclear
}

test "a dry spell doesn't hide the faults of the wet days" {
  cases = repeated(10_000, 0.0, [0.0, 0.0, 0.0]) + repeated(100, 1.0, [2.0, 3.0, 4.0])
  expect report_on(cases).diagnosis.bias == :too_high
}

// Narrow ties, and values that nearly tie.

test "the ties of a thermometer's tenths don't take the all-clear away" {
  cases = Drawn { member_count: each(5, 30, 51), errors: 0.5, spread: 0.5 }.cases(20_000)
  expect report_on(cases, Description { step: 0.1 }).diagnosis == all_clear
}

test "traces of drizzle look like a wet bias, and not like overconfidence" {
  cases = Model { quantity: :rain }.cases(2000, 1).map(case => {
    Case { ..case, members: case.members.map(amount => amount + 0.001) }
  })

  expect report_on(cases).diagnosis == Diagnosis { bias: :too_high, confidence: :unclear }
}

// Wide ties.

// The members forecast 2, 4, 6 and 8, and each rank has this many observations.
fn wet_days(counts: [Size; 5]) -> List<Case> {
  List
    .filled_by(5, rank => repeated(counts[rank], F32(2 * rank + 1), [2.0, 4.0, 6.0, 8.0]))
    .flatten()
}

fn false_drizzle(count: Size) -> List<Case> { repeated(count, 0.0, [0.0, 0.0, 0.0, 0.1]) }

test "sound dry days don't clear overconfident rain" {
  wet = wet_days([3600, 600, 600, 600, 3600])
  expect report_on(wet, rain).diagnosis == overconfident

  missed_drizzle = repeated(18_000, 0.1, [0.0, 0.0, 0.0, 0.0])
  report = report_on(wet + false_drizzle(72_000) + missed_drizzle, rain)
  expect report.diagnosis.bias == :unclear
  expect report.diagnosis.confidence is :unclear | :overconfident
  expect report.amounts?.bias == :unbiased
}

test "false drizzle doesn't clear rain that's too low" {
  wet = wet_days([1000, 1000, 1000, 1000, 4000])
  expect report_on(wet, rain).diagnosis == Diagnosis { bias: :too_low, confidence: :unclear }

  cases = wet + false_drizzle(12_000)
  report = report_on(cases, rain)
  expect report.diagnosis == unclear
  expect report.amounts?.bias == :too_low
  expect report_on(cases).diagnosis == unclear
}

test "the all-clear goes with the case that takes ties with half of the members past 5%" {
  at_the_limit = wet_days([1875, 1875, 1875, 1875, 2000]) + false_drizzle(500)
  (more, expected) = each(
    (List<Case>(), all_clear),
    (repeated(10_000, 0.0, [0.0, 0.0, 0.0, 0.0]), all_clear),
    (repeated(1, 0.0, [0.0, 0.1, 0.1, 0.1]), all_clear),
    (repeated(1, 0.0, [0.0, 0.0, 0.1, 0.1]), unclear),
  )

  expect report_on(at_the_limit + more).diagnosis == expected
}

// Takes some values, of which `tied + 1` are equal, and makes each the observation in turn. So the
// cases are exactly sound.
fn in_turn(member_count: Size, below: Size, tied: Size) -> List<Case> {
  values = List.filled_by(
    member_count + 1,
    at => F32(if below <= at <= below + tied { below } else { at }),
  )
  List.filled_by(values.size, at => {
    Case { terrain: :valley, observed: values[at], members: values[..at] + values[at + 1..] }
  })
}

test "sound cases lose the all-clear to ties with half of the members, and to no others" (
  seed: u32,
) {
  var rng = random.new(seed)
  member_count = 2 + rng.below(11)
  tied = 1 + rng.below(member_count)
  below = rng.below(member_count - tied + 1)
  (rounds, tied_rounds) = (30_000 / (member_count + 1), rng.below([300, 3000][rng.below(2)]))
  cases = List.filled(rounds, in_turn(member_count, 0, 0)).flatten()
    + List.filled(tied_rounds, in_turn(member_count, below, tied)).flatten()

  is_wide = member_count <= 2 * tied < 2 * member_count
  is_hidden = is_wide and 20 * tied_rounds * (tied + 1) > cases.size
  expect report_on(cases).diagnosis == if is_hidden { unclear } else { all_clear }
}

// Rain in tenths of a millimeter, from members that know how likely it is, but have `factor` times
// too much of it. A `wetness` of 0 gives rain on half the days, and one of -1 on a sixth. `skill`
// is from 0, if every day's forecast is the climate, to 1.
data Showers { wetness: F64, skill: F64, factor: F64, member_count: Size }

fn Showers.cases(self, count: Size, seed: Int) -> List<Case> {
  var rng = random.new(seed)
  luck = (1.0 - @skill * @skill).sqrt()
  List.filled_by(count, _ => {
    outlook = @wetness + @skill * rng.normal()
    amounts =
      List.filled_by(@member_count + 1, _ => 10.0 * max(0.0, outlook + luck * rng.normal()).powi(2))
    Case {
      terrain: :valley,
      observed: F32(amounts[0].round_to(1)),
      members: amounts[1..].map(amount => F32((@factor * amount).round_to(1))),
    }
  })
}

test "showers that are forecast four times too heavy or too light don't get the all-clear" {
  showers = Showers { wetness: -0.7, skill: 0.3, factor: each(4.0, 0.25), member_count: 30 }
  expect report_on(showers.cases(5000, 1)).diagnosis == unclear
}

type Tenths = Int where 0 <= it <= 9
type SomeMembers = Int where 2 <= it <= 30

test "rain that's three or more times off is never cleared, in any climate and with any skill" (
  dryness: Tenths,
  skill: Tenths,
  excess: Tenths,
  is_too_light: Bool,
  member_count: SomeMembers,
  seed: u32,
) {
  factor = 3.0 + F64(excess)
  showers = Showers {
    wetness: 0.5 - 0.25 * F64(dryness),
    skill: F64(skill) / 10.0,
    factor: if is_too_light { 1.0 / factor } else { factor },
    member_count,
  }

  diagnosis = report_on(showers.cases(5000, seed)).diagnosis
  expect diagnosis.bias != :unbiased and diagnosis.confidence != :about_right
}
