import ensemble { Amounts, Bias, Description, Policy, Report, Terrain, Verifier, frost }
import random
import ./awkward { Weather, cases_of }
import ./helpers { add_skipping_missing, case_of, rain, repeated, report_on, with_cases }
import ./plain { Case }

fn amounts_of(report: Report) -> Amounts { report.amounts else panic("there's a dry limit") }

// Each case comes with what it gives to the lower half and to the upper.
const worked: List<(Case, F64, F64)> = [
  (case_of(2.0, [0.0, 3.0, 4.0]), 1.0, 0.0),
  (case_of(2.0, [0.0, 1.0, 3.0]), 0.5, 0.5),
  (case_of(1.0, [1.0, 1.0, 5.0]), 2.0 / 3.0, 1.0 / 3.0),
  (case_of(5.0, [0.0, 0.0, 1.0]), 0.0, 1.0),
  (case_of(1.0, [0.0, 1.0, 1.0]), 0.0, 0.0),
  (case_of(0.0, [1.0, 2.0, 3.0]), 0.0, 0.0),
  (case_of(4.0, [0.0, 0.0, 0.0]), 0.0, 0.0),
]

test "a wet observation is ranked among its wet members alone" {
  (case, lower_half, upper_half) = worked[each(0..worked.size)]
  compared = Int(lower_half + upper_half > 0.0)
  expect report_on([case], rain).amounts == Amounts { compared, lower_half, upper_half, bias: none }
}

test "amounts add up, and are printed between the ranks and the events" {
  report = report_on(worked.map(each => each.0), rain)
  expect report.cases == 7 and report.rank_counts.sum(count => count.cases) == 7
  expect report.amounts
    == Amounts { compared: 4, lower_half: 13.0 / 6.0, upper_half: 11.0 / 6.0, bias: none }
  expect "{report}".lines()[3..7] == [
    "    bias unclear, confidence unclear",
    "  amounts: compared in 4 cases",
    "    too few cases for a diagnosis",
    "  frost: observed 0 times, Brier score 0.000",
  ]
}

// Some cases whose observation is under both wet members, and some where it's over both.
fn under_and_over(under: Size, over: Size) -> List<Case> {
  repeated(under, 1.0, [0.0, 2.0, 3.0]) + repeated(over, 4.0, [0.0, 2.0, 3.0])
}

test "compared cases are printed as other counts are" {
  (count, words) = each((1, "1 case"), (1000, "1,000 cases"))
  expect "{report_on(under_and_over(count, 0), rain)}".lines()[4]
    == "  amounts: compared in {words}"
}

test "a group with no counted cases has empty amounts, and prints one line" {
  report = Verifier.new(3, [], rain).report(:valley)
  expect report.amounts == Amounts { compared: 0, lower_half: 0.0, upper_half: 0.0, bias: none }
  expect "{report}" == "valley: 0 cases"
}

test "dry, skipped and other groups' cases bring a verdict no sooner" {
  dry = repeated(1000, 0.0, [0.0, 0.0, 0.0])
  skipped = repeated(100, 1.0, [-999.0, 2.0, 3.0])
  coast = under_and_over(100, 0).map(case => Case { ..case, terrain: :coastal })
  cases = under_and_over(29, 0) + dry + skipped + coast
  expect with_cases(Verifier.new(3, [frost], rain), cases).report(:valley).amounts
    == Amounts { compared: 29, lower_half: 29.0, upper_half: 0.0, bias: none }
}

test "the verdict comes from the upper half's share" {
  (under, over, bias, words) = each(
    (30, 0, Bias.too_high, "amounts too high"),
    (0, 30, Bias.too_low, "amounts too low"),
    (500, 500, Bias.unbiased, "unbiased"),
    (580, 420, Bias.unclear, "bias unclear"),
    (600, 400, Bias.too_high, "amounts too high"),
  )

  report = report_on(under_and_over(under, over), rain)
  expect amounts_of(report).bias == bias
  expect "{report}".lines()[5] == "    {words}"
}

fn verdict(under: Size, over: Size, policy: Policy) -> Bias? {
  amounts_of(report_on(under_and_over(under, over), rain, policy: policy)).bias
}

test "the verdict follows the policy" {
  in_pairs = Policy { cases_per_sample: 2.0 }
  expect verdict(59, 0, in_pairs) is none
  expect verdict(60, 0, in_pairs) == :too_high
  expect verdict(600, 400, in_pairs) == :unclear
  expect verdict(10, 0, Policy { min_events: 10 }) == :too_high
  expect verdict(580, 420, Policy { standard_errors: 1.0 }) == :too_high
  expect verdict(600, 400, Policy { bias_tolerance: 0.2 }) == :unbiased
}

// A gauge reads in steps of `gauge`, and the model has `factor` times the rain, plus a trace.
fn raw_rain(count: Size, member_count: Size, factor: F64, gauge: F64, seed: Int) -> List<Case> {
  var rng = random.new(seed)
  List.filled_by(count, _ => {
    outlook = 0.5 * rng.normal()
    values =
      List.filled_by(member_count + 1, _ => 3.0 * max(outlook + rng.normal() - 0.5, 0.0).powi(2))
    members = values[1..].map(value => F32(factor * value + 0.001 * rng.float()))
    case_of(F32((values[0] / gauge).round() * gauge), members)
  })
}

test "sound raw rain is cleared, though its traces look like a bias with no description" {
  cases = raw_rain(15_000, 20, 1.0, 0.1, 1)
  report = report_on(cases, rain)
  expect 4150 <= amounts_of(report).compared <= 4450
  expect amounts_of(report).bias == :unbiased
  expect report.diagnosis.bias is :unbiased | :unclear
  expect report.diagnosis.confidence is :about_right | :unclear
  expect report_on(cases, Description {}).diagnosis.bias == :too_high
}

test "four times too much rain, or too little, is named" {
  (factor, bias) = each((4.0, Bias.too_high), (0.25, Bias.too_low))
  expect amounts_of(report_on(raw_rain(15_000, 20, factor, 0.1, 1), rain)).bias == bias
}

test "chance blames sound amounts in under 1% of verdicts, however coarse the gauge" {
  set_time_limit(120s)
  (gauge, count) = each((0.1, 400), (1.0, 600), (5.0, 3000))
  member_count = each(2, 10)
  verdicts = List
    .filled_by(200, seed => {
      report_on(raw_rain(count, member_count, 1.0, gauge, seed), Description {
        ..rain,
        step: gauge,
      })
    })
    .filter_map(report => amounts_of(report).bias)

  expect verdicts.size >= 190
  expect 100 * verdicts.count(bias => bias is :too_low | :too_high) < verdicts.size
}

type Few = Int where 2 <= it <= 40

// In a sound ensemble, each of a case's values is as likely as any other to be the observation.
test "the halves are even if each value takes a turn as the observation" (
  member_count: Few,
  seed: u32,
) {
  values = cases_of(:rain, 1, member_count + 1, seed)[0].members
  turns = List.filled_by(values.size, at => case_of(values[at], values[..at] + values[at + 1..]))
  amounts = amounts_of(report_on(turns, Description {
    step: each(0.1, 2.0, 5.0),
    dry_limit: each(0.0, 2.0),
  }))

  expect (amounts.lower_half - amounts.upper_half).abs() < 1e-12
}

fn expect_plain_amounts(cases: [Case], dry_limit: F32) {
  member_count = cases[0].members.size
  with_limit = with_cases(Verifier.new(member_count, [frost], Description { dry_limit }), cases)
  without = with_cases(Verifier.new(member_count, [frost]), cases)
  for terrain in Terrain.all {
    report = with_limit.report(terrain)
    expect plain.amounts(cases, terrain, dry_limit).agrees_with(amounts_of(report))
    expect Report { ..report, amounts: none } == without.report(terrain)
  }
}

test "a dry limit gives the plain version's amounts, and changes nothing else" (
  weather: Weather,
  count: Few,
  member_count: Few,
  seed: u32,
) {
  expect_plain_amounts(cases_of(weather, count, member_count, seed), each(-1.0, 0.0, 2.0))
}

test "a batch of any shape has the plain version's amounts" {
  (count, member_count) = each((241, 3), (700, 18), (7681, 2), (21, 16_384))
  expect_plain_amounts(cases_of(each(Weather.all), count, member_count, 1), 0.0)
}

test "a reading that's written as the dry limit is dry, and the limit isn't rounded" {
  cases = [case_of(0.14, [1.0, 2.0])]
  expect amounts_of(report_on(cases, Description { ..rain, dry_limit: 0.1 })).compared == 0
  expect amounts_of(report_on(cases, Description { ..rain, dry_limit: 0.09 })).compared == 1
}

test "a dry limit may lie outside the range" {
  (dry_limit, compared) = each((-1.0, 1), (600.0, 0))
  description = Description { lowest: 0.0, highest: 500.0, dry_limit: F32(dry_limit) }
  report = report_on([case_of(0.0, [0.0, 1.0, 2.0])], description)
  expect report.amounts
    == Amounts { compared, lower_half: F64(compared), upper_half: 0.0, bias: none }
  expect report.histogram == [0.5, 0.5, 0.0, 0.0]
}

test "order and batches change no digit of the amounts" (
  weather: Weather,
  cut: Few,
  member_count: Few,
  seed: u32,
) {
  cases = cases_of(weather, 60, member_count, seed)
  var shuffled = copy cases, rng = random.stream(seed, 1)
  rng.shuffle(edit shuffled)
  for edit case in shuffled { rng.shuffle(edit case.members) }
  empty = Verifier.new(member_count, [frost], rain)
  var in_batches = copy empty
  for batch in shuffled.chunks(cut) { add_skipping_missing(edit in_batches, batch) }
  expect in_batches.report(:valley).amounts == with_cases(empty, cases).report(:valley).amounts
}
