import ensemble {
  Comparison, Description, Errors, Event, Limit, RankCount, Report, Step, Terrain, Verifier,
}
import random
import sim
import tasks
import ./awkward { Weather, cases_of }
import ./helpers {
  add, case_of, events_at_zero, overconfident, rain, repeated, report_on, reports_of, unclear,
  with_cases,
}
import ./plain { Case }

const nan = F32.nan()

fn reports_skipping(cases: [Case], description: Description) -> List<Report> {
  reports_of(with_cases(Verifier.new(cases[0].members.size, events_at_zero, description), cases))
}

// For a report of one case, returns whether each event happened, and how many members forecast it.
fn votes(report: Report) -> List<(Bool, Int)> {
  report.events.map(event => {
    (
      event.happened == 1,
      event.outcomes.find_where(row => row.cases == 1) else panic("there's a case"),
    )
  })
}

test "traces of drizzle round to zero" {
  report = report_on([case_of(0.0, [-0.0001, 0.0004, 0.04])], rain)
  expect report.histogram == [0.25, 0.25, 0.25, 0.25]
  expect report.errors == Errors { bias: 0.0, rmse: 0.0, spread: 0.0, spread_to_error: none }
  expect report.amounts?.compared == 0
}

test "a rounded value ties with the observation and the threshold that are written as it is" {
  events = [Comparison.above, :at_or_above].map(when => Event { name: "", when, threshold: 0.9 })
  report = report_on([case_of(0.9, [0.86, 0.94, 0.96])], rain, events)
  expect report.rank_counts == [RankCount { below: 0, tied: 2, cases: 1 }]
  expect votes(report) == [(false, 1), (true, 3)]
}

test "a threshold isn't rounded" {
  event = Event { name: "", when: :at_or_above, threshold: 0.94 }
  expect votes(report_on([case_of(0.9, [0.86, 0.94, 0.96])], rain, [event])) == [(false, 1)]
}

test "halves round away from zero" {
  report = report_on([case_of(-0.4, [-0.5, 0.4, 2.5])], Description { step: 1.0 })
  expect report.histogram == [0.0, 0.5, 0.5, 0.0]
  expect report.errors is some(errors) and errors.bias.is_near(2.0 / 3.0, 1e-15)
  expect votes(report) == [(false, 1)]
  expect report.amounts is none and not "{report}".contains("amounts")
  expect report == report_on([case_of(0.0, [-1.0, 0.0, 3.0])], Description {})
}

test "a step counts from zero, so it can round the freezing point in kelvins to a frost" {
  (description, happened) = each((Description { step: 0.1 }, true), (Description {}, false))
  frost = Event { name: "frost", when: :below, threshold: 273.15 }
  report = report_on([case_of(273.15, [272.0, 274.0])], description, [frost])
  expect votes(report) == [(happened, 1)]
  expect report.events[0].scores?.brier == 0.25
}

test "a step is from 1e-12 to 1e12" {
  expect Step.of(each(1e-12, 1e12)) is not none
  expect Step.of(each(0.0, -0.1, 0.9e-12, 1.1e12, F64.nan(), F64.infinity())) is none
}

test "a limit is finite" {
  expect Limit.of(each(F32.min_value(), F32.max_value())) is not none
  expect Limit.of(each(nan, F32.infinity(), -F32.infinity())) is none
}

fn range_of(lowest: Limit, highest: Limit) -> Description { Description { lowest, highest } }

test "a range may hold just one value, but can't be backward" {
  sim.allow_panics(1)
  expect report_on([case_of(4.0, [4.0, 4.0])], range_of(4.0, 4.0)).cases == 1
  expect tasks.isolated(() => range_of(5.0, 4.0)) fails tasks.StopReport { .. }
}

const gappy: List<Case> = [
  case_of(500.0, [1.0, 2.0, 500.04]),
  case_of(1.0, [1.0, 9999.0, 3.0]),
  case_of(-999.0, [1.0, 2.0, nan]),
  case_of(nan, [1.0, 2.0, 3.0]),
]

fn refusal_of(cases: [Case]) -> Text {
  var verifier = Verifier.new(3, [], rain), reason = ""
  before = verifier.report(:valley)
  add(edit verifier, cases) catch e { reason = "{e}" }
  expect verifier.report(:valley) == before
  reason
}

test "a refusal names the first missing value of either kind, and changes nothing" {
  // With more cases behind them, they're measured in parts.
  rest = List.filled(each(0, 30, 8000), gappy[0])
  expect refusal_of(gappy + rest) == "the observation of case 2 is out of range"
  expect refusal_of(gappy[..2] + rest) == "member 1 of case 1 is out of range"
  expect refusal_of(gappy[2..].reversed() + rest) == "the observation of case 0 is NaN or infinite"
}

fn valley_skipping(cases: [Case]) -> Report { reports_skipping(cases, rain)[Int(Terrain.valley)] }

test "a report says how many of its skipped cases were out of range" {
  report = valley_skipping(gappy)
  expect report.rank_counts == [RankCount { below: 2, tied: 1, cases: 1 }]
  expect "{report}".lines()[0] == "valley: 1 case, and 3 skipped (2 out of range)"
  expect "{valley_skipping(gappy[3..])}" == "valley: 0 cases, and 1 skipped"
  expect "{valley_skipping(repeated(1000, -999.0, [-999.0, 9999.0]))}"
    == "valley: 0 cases, and 1,000 skipped (1,000 out of range)"
}

test "an infinite value is missing, but isn't out of range" {
  case = case_of(1.0, [1.0, 2.0, each(F32.infinity(), -F32.infinity())])
  expect refusal_of([case]) == "member 2 of case 0 is NaN or infinite"
  expect "{valley_skipping([case])}" == "valley: 0 cases, and 1 skipped"
}

test "rounding doesn't make the largest values infinite" (step: Step) {
  case = case_of(F32.max_value(), [F32.min_value(), F32.max_value()])
  expect report_on([case], Description { step }) == report_on([case], Description {})
}

fn expect_as_cleaned_by_hand(cases: [Case], description: Description) {
  by_hand = reports_skipping(plain.cleaned(cases, description), Description {
    dry_limit: description.dry_limit,
  })

  expect reports_skipping(cases, description) == by_hand.map(report => {
    Report { ..report, out_of_range: plain.count_out_of_range(cases, report.terrain, description) }
  })
}

type Few = Int where 2 <= it <= 40

test "any description gives what cleaning by hand does" (
  description: Description,
  weather: Weather,
  count: Few,
  member_count: Few,
  seed: u32,
) {
  expect_as_cleaned_by_hand(cases_of(weather, count, member_count, seed), description)
}

// The last three are shared among cores, have more parts than are measured at once, and have too
// many members for a part.
test "a batch of any shape gives what cleaning by hand does" {
  set_time_limit(120s)
  (count, member_count) =
    each((1, 3), (15, 3), (16, 3), (17, 3), (241, 3), (700, 18), (7681, 2), (17, 16_384))
  cases = cases_of(each(Weather.all), count, member_count, 1)
  expect_as_cleaned_by_hand(
    cases,
    each(
      Description { step: 0.4 },
      Description { highest: 4.0 },
      Description { step: 0.4, lowest: -2.0, highest: 4.1, dry_limit: 0.4 },
    ),
  )
}

test "a sound ensemble isn't called overconfident for a thermometer's whole degrees" {
  var rng = random.new(1)
  cases = List.filled_by(20_000, _ => {
    center = 2.0 + 5.0 * rng.normal()
    values = List.filled_by(21, _ => F32(center + 0.4 * rng.normal()))
    case_of(values[0].round(), values[1..])
  })

  // The step makes the histogram flat, but its ties are too wide for an all-clear.
  rounded = report_on(cases, Description { step: 1.0 })
  expect rounded.histogram.all(bin => (21.0 * bin / 20_000.0).is_near(1.0, 0.05))
  expect rounded.diagnosis == unclear
  expect report_on(cases, Description {}).diagnosis == overconfident
}
