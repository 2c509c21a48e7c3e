// Takes each path of the vector code, and fails if an answer isn't the plain version's.
// test/paths.sh builds this, since the other tests run vector code a lane at a time.
import ensemble { BadBatch, Comparison, Description, Event, Report, Terrain, Verifier }
import ./awkward { Weather, cases_of }
import ./comparison { difference }
import ./helpers { add, rain, reports_of, with_cases }
import ./plain { Batch, Case }

// Each number of events up to six has a loop of its own, and the rest take a pass each.
const event_counts = [0, 1, 2, 3, 4, 5, 6, 7, 8, 13]

type Shape { cases: Size, members: Size }

const shapes = [
  Shape { cases: 0, members: 2 },

  // These are too small for a part, and take blocks of 8, 4 and 1.
  Shape { cases: 15, members: 9 },

  // One block, a last block that overlaps, a full part, and two parts.
  Shape { cases: 16, members: 9 },
  Shape { cases: 17, members: 2 },
  Shape { cases: 47, members: 9 },
  Shape { cases: 240, members: 2 },
  Shape { cases: 241, members: 3 },

  // Parts that are shared among cores, and more of them than are measured at once.
  Shape { cases: 700, members: 30 },
  Shape { cases: 7700, members: 3 },

  // Too many members for a part.
  Shape { cases: 29, members: 16_384 },
]

type Mismatch { batch: Text, problem: Text }

Mismatch is Shown {
  fn text(self) -> Text { "{@batch}: {@problem}" }
}

const missing_values = [F32.nan(), F32.infinity(), -F32.infinity()]
const fill_values: [F32] = [-999.0, 9999.0]

const descriptions: List<Description> = [
  rain,

  // Rain comes in whole numbers, so this step leaves many exact halves.
  Description { step: 2.0 },
  Description { step: 1e-12 },
  Description { step: 1e12 },
  Description { lowest: -12.0 },
  Description { highest: 16.0 },
  Description { dry_limit: 2.0 },
]

fn main() {
  for event_count in event_counts {
    // The thresholds are values that rain often has, and each differs from the one before it.
    events = List.filled_by(event_count, index => {
      Event { name: "{index}", when: Comparison.all[index % 4], threshold: F32(index % 3) }
    })

    check_each_shape(events, Description {})
  }

  for description in descriptions { check_each_shape([ensemble.frost], description) }
  for step in [0.01, 0.1, 0.254, 1.0, 3.0] { check_halves(step) }
}

fn check_each_shape(events: [Event], description: Description) {
  for shape in shapes {
    for weather in Weather.all {
      cases = cases_of(weather, shape.cases, shape.members, u32(events.size))
      check_batch(cases, shape.members, events, description)
      check_merge(cases, shape.members, events, description)
    }

    check_each_gap(shape, events, description)
  }
}

// Rounds the values that are nearest to half a step, on each side of it and of zero.
fn check_halves(step: F64) {
  cases = List.filled_by(2000, index => {
    half = F32((F64(index - 1000) + 0.5) * step)
    members: List<F32> = [half.nextafter(-F32.infinity()), half.nextafter(F32.infinity())]
    Case { terrain: Terrain.all[index % 3], observed: half, members }
  })

  check_batch(cases, 2, [], Description { step })
}

// Puts one missing value in each lane of the first and the last block in turn, so also where the
// last overlaps. It's in the observation, or in the first, a middle or the last member.
fn check_each_gap(shape: Shape, events: [Event], description: Description) {
  gaps = fill_values.filter(value => plain.is_out_of_range(value, description)) + missing_values
  complete = cases_of(:rain, shape.cases, shape.members, 1)
  for at in 0..shape.cases {
    if 16 <= at < shape.cases - 16 { continue }

    // The large shapes share the lanes out among the numbers of events.
    if shape.cases * shape.members > 20_000 and at % 9 != events.size % 9 { continue }

    for turn, member in [none, some(0), some(shape.members / 2), some(shape.members - 1)] {
      var cases = copy complete
      missing = gaps[(at + turn) % gaps.size]
      if member is some(index) {
        cases[at].members[index] = missing
      } else {
        cases[at].observed = missing
      }

      check_batch(cases, shape.members, events, description)
    }
  }
}

// Both ways to add a batch start from a verifier that has some cases, so a refusal has something to
// leave alone.
fn check_batch(cases: [Case], member_count: Size, events: [Event], description: Description) {
  what = "{cases.size} cases, {member_count} members, {events.size} events and {description}"
  earlier = cases_of(:rain, 3, member_count, 2)
  var strict = Verifier.new(member_count, events, description)
  add(edit strict, earlier)
  var lenient = copy strict
  before = reports_of(strict)

  batch = Batch.of(cases, member_count)
  lenient.add_skipping_missing(batch.terrains, batch.observed, batch.members())
  reports = reports_of(lenient)
  check_reports(reports, earlier + cases, member_count, events, description, what)

  var refusal: BadBatch? = none
  strict.add(batch.terrains, batch.observed, batch.members()) catch e { refusal = e }
  if refusal != first_gap(batch, description) {
    fail Mismatch { batch: what, problem: "add should refuse just a missing value" }
  }

  if reports_of(strict) != if refusal is none { reports } else { before } {
    fail Mismatch { batch: what, problem: "add should count all of a batch or none of it" }
  }
}

// Cuts the cases into three months, and merges those into a season.
fn check_merge(cases: [Case], member_count: Size, events: [Event], description: Description) {
  what = "a merge of {cases.size} cases, {member_count} members and {description}"
  var season = Verifier.new(member_count, events, description)
  for third in 0..3 {
    month = cases[third * cases.size / 3..(third + 1) * cases.size / 3]
    season.merge(with_cases(Verifier.new(member_count, events, description), month))
  }

  check_reports(reports_of(season), cases, member_count, events, description, what)
}

fn check_reports(
  reports: [Report],
  all: [Case],
  member_count: Size,
  events: [Event],
  description: Description,
  what: Str,
) {
  for report in reports {
    if difference(report, all, member_count, events, description) is some(field) {
      fail Mismatch { batch: what, problem: "wrong {field}" }
    }
  }
}

fn first_gap(batch: Batch, description: Description) -> BadBatch? {
  for case, value in batch.observed {
    if not value.is_finite() { return :missing_observation(case) }
    if plain.is_out_of_range(value, description) { return :observation_out_of_range(case) }
  }

  for member, values in batch.values {
    for case, value in values {
      if not value.is_finite() { return :missing_forecast(member, case) }
      if plain.is_out_of_range(value, description) { return :forecast_out_of_range(member, case) }
    }
  }

  none
}
