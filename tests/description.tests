import ensemble {
  Comparison, Description, Diagnosis, Errors, Event, RankCount, Report, Step, Terrain, Verifier,
}
import random
import ./awkward { Weather, cases_of }
import ./plain { Batch, Case }

const rain = Description { step: 0.1 }

const events_at_zero: List<Event> =
  Comparison.all.map(when => Event { name: when.name, when, threshold: 0.0 })

fn case_of(observed: F32, members: [F32]) -> Case { Case { terrain: :valley, observed, members } }

fn add(edit verifier: Verifier, cases: [Case]) {
  batch = Batch.of(cases, verifier.member_count)
  verifier.add(batch.terrains, batch.observed, batch.members())
}

fn report_on(cases: [Case], description: Description, events: [Event] = []) -> Report {
  var verifier = Verifier.new(cases[0].members.size, events, description)
  add(edit verifier, cases)
  verifier.report(:valley)
}

fn reports_skipping(cases: [Case], description: Description) -> List<Report> {
  batch = Batch.of(cases, cases[0].members.size)
  var verifier = Verifier.new(batch.values.size, events_at_zero, description)
  verifier.add_skipping_missing(batch.terrains, batch.observed, batch.members())
  Terrain.all.map(terrain => verifier.report(terrain))
}

// For a report of one case, returns whether each event happened, and how many members forecast it.
fn votes(report: Report) -> List<(Bool, Int)> {
  report.events.map(event => {
    (
      event.happened == 1,
      event.outcomes.find_where(row => row.cases == 1) else panic("there's a case"),
    )
  })
}

test "traces of drizzle round to zero" {
  report = report_on([case_of(0.0, [-0.0001, 0.0004, 0.04])], rain)
  expect report.histogram == [0.25, 0.25, 0.25, 0.25]
  expect report.errors == Errors { bias: 0.0, rmse: 0.0, spread: 0.0, spread_to_error: none }
}

test "a rounded value ties with the observation and the threshold that are written as it is" {
  events = [Comparison.above, :at_or_above].map(when => Event { name: "", when, threshold: 0.9 })
  report = report_on([case_of(0.9, [0.86, 0.94, 0.96])], rain, events)
  expect report.rank_counts == [RankCount { below: 0, tied: 2, cases: 1 }]
  expect votes(report) == [(false, 1), (true, 3)]
}

test "a threshold isn't rounded" {
  event = Event { name: "", when: :at_or_above, threshold: 0.94 }
  expect votes(report_on([case_of(0.9, [0.86, 0.94, 0.96])], rain, [event])) == [(false, 1)]
}

test "halves round away from zero" {
  report = report_on([case_of(-0.4, [-0.5, 0.4, 2.5])], Description { step: 1.0 }, [ensemble.frost])
  expect report.histogram == [0.0, 0.5, 0.5, 0.0]
  expect report.errors is some(errors) and errors.bias.is_near(2.0 / 3.0, 1e-15)
  expect votes(report) == [(false, 1)]
  expect report == report_on([case_of(0.0, [-1.0, 0.0, 3.0])], Description {}, [ensemble.frost])
}

test "a step is from 1e-12 to 1e12" {
  expect Step.of(each(1e-12, 1e12)) is not none
  expect Step.of(each(0.0, -0.1, 0.9e-12, 1.1e12, F64.nan(), F64.infinity())) is none
}

fn expect_as_cleaned_by_hand(cases: [Case], description: Description) {
  expect reports_skipping(cases, description)
    == reports_skipping(plain.cleaned(cases, description), Description {})
}

type Few = Int where 2 <= it <= 40

test "any description gives what cleaning by hand does" (
  description: Description,
  weather: Weather,
  count: Few,
  member_count: Few,
  seed: u32,
) {
  expect_as_cleaned_by_hand(cases_of(weather, count, member_count, seed), description)
}

// The last three are shared among cores, have more parts than are measured at once, and have too
// many members for a part.
test "a batch of any shape gives what cleaning by hand does" {
  (count, member_count) =
    each((1, 3), (15, 3), (16, 3), (17, 3), (241, 3), (700, 18), (7681, 2), (17, 16_384))
  cases = cases_of(each(Weather.all), count, member_count, 1)
  expect_as_cleaned_by_hand(cases, Description { step: 0.4 })
}

test "a sound ensemble isn't called overconfident for a thermometer's whole degrees" {
  var rng = random.new(1)
  cases = List.filled_by(20_000, _ => {
    center = 2.0 + 5.0 * rng.normal()
    values = List.filled_by(21, _ => F32(center + 0.4 * rng.normal()))
    case_of(values[0].round(), values[1..])
  })

  expect report_on(cases, Description { step: 1.0 }).diagnosis
    == Diagnosis { bias: :unbiased, confidence: :about_right }
  expect report_on(cases, Description {}).diagnosis
    == Diagnosis { bias: :unbiased, confidence: :overconfident }
}
