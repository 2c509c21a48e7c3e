import ensemble { Comparison, Event, Report, Verifier }
import random
import ./awkward { Weather, cases_of }
import ./comparison { difference }
import ./helpers { add_skipping_missing, events_at_zero, reports_of, with_cases, without_errors }
import ./plain { Batch, Case }

// These reach past several wide blocks.
type CaseCount = Int where 0 <= it <= 100
type FewMembers = Int where 2 <= it <= 52

fn expect_plain_answers(cases: [Case], member_count: Size, events: [Event] = events_at_zero) {
  for report in reports_of(with_cases(Verifier.new(member_count, events), cases)) {
    expect difference(report, cases, member_count, events) is none
  }
}

test "the answers are the plain version's" (
  weather: Weather,
  count: CaseCount,
  member_count: FewMembers,
  seed: u32,
) {
  expect_plain_answers(cases_of(weather, count, member_count, seed), member_count)
}

test "a batch of any size has each of its cases counted once" {
  expect_plain_answers(cases_of(:rain, each(0..=73), 3, 1), 3)
}

test "a batch of several parts has each of its cases counted once" {
  count = each(239, 240, 241, 255, 256, 257, 481, 700, 961)
  expect_plain_answers(cases_of(each(Weather.all), count, 6, 1), 6)
}

test "a batch that's shared among cores has the plain version's answers" {
  (count, member_count) = each((113, 110), (250, 51), (700, 18))
  expect_plain_answers(cases_of(each(Weather.all), count, member_count, 1), member_count)
}

test "a part's counts hold even if all its cases are alike" {
  dry = Case { terrain: :coastal, observed: 0.0, members: [0.0, 0.0] }
  expect_plain_answers(List.filled(each(240, 256, 960), dry), 2)
}

// These are on each side of a full table of ranks, and of the most members that a part can have.
test "a large ensemble's wide ties are counted" {
  member_count = each(146, 147, 400, 16_383, 16_384)
  expect_plain_answers(cases_of(:extremes, 21, member_count, 1), member_count, [ensemble.frost])
}

test "there may be any number of events" {
  events = List.filled_by(each(0..=12), index => {
    Event { name: "{index}", when: Comparison.all[index % 4], threshold: F32(index / 2) }
  })

  expect_plain_answers(cases_of(:rain, each(3, 7, 53), 9, 1), 9, events)
}

test "an ensemble may have more members than 16 bits can count" {
  members = List.filled_by(70_000, index => F32(index))
  expect_plain_answers([Case { terrain: :valley, observed: 69_000.0, members }], members.size)
}

fn reports_after(batches: [[Case]], member_count: Size) -> List<Report> {
  var verifier = Verifier.new(member_count, events_at_zero)
  for cases in batches { add_skipping_missing(edit verifier, cases) }
  reports_of(verifier)
}

test "reordering members changes no count" (
  weather: Weather,
  count: CaseCount,
  member_count: FewMembers,
  seed: u32,
) {
  cases = cases_of(weather, count, member_count, seed)
  var shuffled = copy cases, rng = random.stream(seed, 1)
  for edit case in shuffled { rng.shuffle(edit case.members) }
  expect without_errors(reports_after([shuffled], member_count))
    == without_errors(reports_after([cases], member_count))
}

test "reordering cases changes no count" (weather: Weather, count: CaseCount, seed: u32) {
  cases = cases_of(weather, count, 5, seed)
  expect without_errors(reports_after([cases.reversed()], 5))
    == without_errors(reports_after([cases], 5))
}

test "cutting a batch in two changes nothing at all" (
  weather: Weather,
  first: CaseCount,
  second: CaseCount,
  seed: u32,
) {
  cases = cases_of(weather, first + second, 5, seed)
  expect reports_after([cases[..first], cases[first..]], 5) == reports_after([cases], 5)
}

// The sizes are too small for a part, a few parts, and more parts than are measured at once.
test "one missing value anywhere refuses a batch of any size, and changes nothing" {
  count = each(15, 16, 17, 700, 7681)
  cases = cases_of(:rain, count, 3, 1)
  good = Batch.of(cases, 3)
  var verifier = Verifier.new(3, events_at_zero)
  verifier.add(good.terrains, good.observed, good.members())

  for at in [0, count / 2, count - 1] {
    var bad = copy good
    bad.values[2][at] = F32.infinity()
    expect verifier.add(bad.terrains, bad.observed, bad.members()) fails :missing_forecast(2, at)
    bad.observed[count - 1] = F32.nan()
    expect verifier.add(bad.terrains, bad.observed, bad.members()) fails :missing_observation(_)
  }

  expect reports_of(verifier) == reports_after([cases], 3)
}

test "a batch is refused exactly when it has a missing value" (
  weather: Weather,
  count: CaseCount,
  seed: u32,
) {
  cases = cases_of(weather, count, 2, seed)
  batch = Batch.of(cases, 2)
  var verifier = Verifier.new(2, events_at_zero), is_refused = false
  verifier.add(batch.terrains, batch.observed, batch.members()) catch _ { is_refused = true }
  expect is_refused == (batch.observed + batch.values.flatten()).any(value => not value.is_finite())
  expect reports_of(verifier) == reports_after(if is_refused { [] } else { [cases] }, 2)
}
