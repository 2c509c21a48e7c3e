import ensemble {
  Amounts, BadMerge, Comparison, Description, Diagnosis, Event, Policy, Terrain, Verifier, frost,
}
import random
import ./awkward { Weather, cases_of }
import ./helpers {
  add_skipping_missing, case_of, overconfident, rain, repeated, reports_of, with_cases,
  without_errors,
}
import ./plain { Case }

fn frost_verifier(cases: [Case]) -> Verifier { with_cases(Verifier.new(3, [frost]), cases) }
fn rain_verifier(cases: [Case]) -> Verifier { with_cases(Verifier.new(3, [], rain), cases) }

fn merged(take receiver: Verifier, other: Verifier) -> Verifier {
  receiver.merge(other)
  receiver
}

const january_cases: List<Case> = [case_of(-3.0, [-1.0, 0.5, -2.0])]

const february_cases: List<Case> = [
  case_of(0.5, [0.5, 1.0, 2.0]),
  Case { terrain: :coastal, observed: 4.0, members: [3.5, 4.2, 5.0] },
]

test "January gains February's cases, and the two stay apart" {
  var january = frost_verifier(january_cases), february = frost_verifier(february_cases)
  before = reports_of(february)
  january.merge(february)
  expect reports_of(january).map(report => report.cases) == [1, 2, 0]
  expect "{january.report(:valley)}" == """
    valley: 2 cases
      ranks  █▃__
        bias 1.42, RMSE 1.60, spread 1.04, spread/error 0.75
        bias unclear, confidence unclear
      frost: observed 1 time, Brier score 0.056, skill 0.78
        too few events for a diagnosis
    """
  expect reports_of(february) == before

  add_skipping_missing(edit february, january_cases)
  expect january.report(:valley).cases == 2 and february.report(:valley).cases == 2
  add_skipping_missing(edit january, january_cases)
  expect january.report(:valley).cases == 3 and february.report(:valley).cases == 2
}

test "errors come from the totals, and not from the mean of two reports" {
  one = frost_verifier([case_of(1.0, [1.0, 4.0, 7.0])])
  three = frost_verifier(repeated(3, 5.0, [3.0, 4.0, 5.0]))
  report = each(merged(one, three), merged(three, one)).report(:valley)
  expect report.histogram == [0.5, 0.5, 1.5, 1.5]
  errors = report.errors else panic("there are cases")
  expect errors.bias == 0.0 and errors.rmse == F64(3).sqrt() and errors.spread == F64(3).sqrt()
}

fn frosts(count: Size) -> List<Case> { repeated(count, -1.0, [-2.0, 0.0, 1.0]) }

test "an event gets its diagnosis once the months have observed it often enough between them" {
  var season = merged(frost_verifier(frosts(20)), frost_verifier(frosts(9)))
  too_few = season.report(:valley).events[0]
  expect too_few.happened == 29 and too_few.diagnosis is none

  if each(true, false) {
    add_skipping_missing(edit season, frosts(1))
  } else {
    season.merge(frost_verifier(frosts(1)))
  }

  report = season.report(:valley)
  expect report.events[0].diagnosis == Diagnosis { bias: :too_low, confidence: :unclear }
  expect "{report}".ends_with("probabilities too low, confidence unclear")
  expect season.report(:valley, Policy { cases_per_sample: 2.0 }).events[0].diagnosis is none
}

test "amounts add up, and so do the cases that were skipped or out of range" {
  one = rain_verifier([
    case_of(2.0, [0.0, 3.0, 4.0]),
    case_of(2.0, [0.0, 1.0, 3.0]),
    case_of(-999.0, [1.0, 2.0, 3.0]),
  ])
  other = rain_verifier([
    case_of(1.0, [1.0, 1.0, 5.0]),
    case_of(5.0, [0.0, 0.0, 1.0]),
    case_of(0.0, [1.0, 2.0, 3.0]),
    case_of(1.0, [1.0, 9999.0, 3.0]),
    case_of(F32.nan(), [1.0, 2.0, 3.0]),
  ])

  report = each(merged(one, other), merged(other, one)).report(:valley)
  expect "{report}".lines()[0] == "valley: 5 cases, and 3 skipped (2 out of range)"
  expect report.amounts
    == Amounts { compared: 4, lower_half: 13.0 / 6.0, upper_half: 11.0 / 6.0, bias: none }
}

test "the amounts' verdict is made afresh" {
  high = rain_verifier(repeated(500, 1.0, [0.0, 2.0, 3.0]))
  low = rain_verifier(repeated(500, 4.0, [0.0, 2.0, 3.0]))
  expect high.report(:valley).amounts?.bias == :too_high
  expect low.report(:valley).amounts?.bias == :too_low
  expect merged(high, low).report(:valley).amounts
    == Amounts { compared: 1000, lower_half: 500.0, upper_half: 500.0, bias: :unbiased }
}

// The members forecast 2, 4 and 6, and each rank has this many observations.
fn month_with_ranks(counts: [Size; 4]) -> Verifier {
  ranks = List.filled_by(4, rank => repeated(counts[rank], F32(2 * rank + 1), [2.0, 4.0, 6.0]))
  frost_verifier(ranks.flatten())
}

test "opposite biases in two months look like overconfidence" {
  high = month_with_ranks([600, 200, 100, 100])
  low = month_with_ranks([100, 100, 200, 600])
  expect high.report(:valley).diagnosis == Diagnosis { bias: :too_high, confidence: :unclear }
  expect low.report(:valley).diagnosis == Diagnosis { bias: :too_low, confidence: :unclear }

  both = merged(high, low).report(:valley)
  expect both.histogram == [700.0, 300.0, 300.0, 700.0]
  expect both.diagnosis == overconfident
}

test "counts go on past 16 bits, in any order" {
  month = frost_verifier(frosts(40_000))
  months = [month, month, with_cases(month, [case_of(2.0, [2.0, 2.0, 2.0])])]
  for order in [[0, 1, 2], [0, 2, 1], [1, 0, 2], [1, 2, 0], [2, 0, 1], [2, 1, 0]] {
    var season = frost_verifier([])
    for index in order { season.merge(months[index]) }
    report = season.report(:valley)
    expect report.cases == 120_001 and report.events[0].happened == 120_000
    expect report.histogram == [0.25, 120_000.25, 0.25, 0.25]
    expect reports_of(merged(season, frost_verifier([]))) == reports_of(season)
  }
}

fn expect_refusal(take receiver: Verifier, other: Verifier, reason: BadMerge) {
  before = (reports_of(receiver), reports_of(other))
  var found: BadMerge? = none
  receiver.merge(other) catch e { found = e }
  expect found == reason
  expect (reports_of(receiver), reports_of(other)) == before
}

fn merged_january() -> Verifier {
  merged(frost_verifier(january_cases), frost_verifier(february_cases))
}

test "another member count is refused, whatever else differs" {
  events: List<Event> = each([frost], [])
  cases = repeated(each(0, 1), 1.0, [1.0, 2.0, 3.0, 4.0])
  four = with_cases(Verifier.new(4, events, each(Description {}, rain)), cases)
  expect_refusal(merged_january(), four, :member_count(3, 4))
}

const warm = Event { name: "warm", when: :above, threshold: 5.0 }

test "other events are refused" {
  events: List<Event> = each(
    [],
    [frost, frost],
    [Event { ..frost, name: "Frost" }],
    [Event { ..frost, when: :at_or_below }],
    [Event { ..frost, when: :at_or_above }],
    [Event { ..frost, threshold: -1.0 }],
  )

  other = with_cases(Verifier.new(3, events, each(Description {}, rain)), frosts(each(0, 1)))
  expect_refusal(merged_january(), other, :events_differ)
}

test "events in another order are refused" {
  expect_refusal(Verifier.new(3, [frost, warm]), Verifier.new(3, [warm, frost]), :events_differ)
}

const unlike_rain: List<Description> = [
  Description {},
  Description { ..rain, step: none },
  Description { ..rain, step: 1.0 },
  Description { ..rain, lowest: none },
  Description { ..rain, lowest: 1.0 },
  Description { ..rain, highest: none },
  Description { ..rain, highest: 100.0 },
  Description { ..rain, dry_limit: none },
  Description { ..rain, dry_limit: 0.2 },
]

test "cases that were read by another description are refused, even if they were skipped" {
  unlike = unlike_rain[each(0..unlike_rain.size)]
  (own, others) = each((rain, unlike), (unlike, rain))
  case = Case { terrain: each(Terrain.all), observed: each(2.0, -999.0), members: [1.0, 2.0, 3.0] }
  receiver = with_cases(Verifier.new(3, [], own), List.filled(each(0, 1), case))
  expect_refusal(receiver, with_cases(Verifier.new(3, [], others), [case]), :descriptions_differ)
}

test "an empty verifier may have any description, and the receiver keeps its own" {
  cases = [case_of(0.14, [0.06, 0.2, 200.0]), case_of(-999.0, [1.0, 2.0, 3.0])]
  earlier = cases[..each(0, 2)]
  empty = Verifier.new(3, [], unlike_rain[each(0..unlike_rain.size)])
  season = merged(rain_verifier(earlier), empty)
  expect reports_of(season) == reports_of(rain_verifier(earlier))
  expect reports_of(with_cases(season, cases)) == reports_of(rain_verifier(earlier + cases))
}

fn at_zero(zero: F32, cases: [Case]) -> Verifier {
  events = Comparison.all.map(when => Event { name: when.name, when, threshold: zero })
  with_cases(Verifier.new(3, events, Description { highest: zero, dry_limit: zero }), cases)
}

test "a threshold or a limit of -0 is the same as one of 0" {
  cases = [case_of(0.0, [-1e-45, -0.0, 0.0]), case_of(-0.0, [-1.0, 0.0, 1e-45])]
  expect reports_of(merged(at_zero(0.0, []), at_zero(-0.0, cases)))
    == reports_of(at_zero(0.0, cases))
}

test "a refusal says what differs" {
  expect "{BadMerge.member_count(3, 4)}" == "expected 3 members, but got 4"
  expect "{BadMerge.events_differ}" == "the events differ"
  expect "{BadMerge.descriptions_differ}" == "the descriptions differ"
}

fn expect_same_but_for_rounding(found: Verifier, expected: Verifier) {
  expect without_errors(reports_of(found)) == without_errors(reports_of(expected))
  for terrain in Terrain.all {
    (one, other) = (found.report(terrain).errors, expected.report(terrain).errors)
    expect (one is none) == (other is none)
    a = one else continue
    b = other else continue
    expect (a.bias - b.bias).abs() <= 1e-12 * b.rmse
    expect (a.rmse - b.rmse).abs() <= 1e-12 * b.rmse
    expect (a.spread - b.spread).abs() <= 1e-12 * b.spread
    expect (a.spread_to_error is none) == (b.spread_to_error is none)
    if a.spread_to_error is some(ratio) and b.spread_to_error is some(other_ratio) {
      expect (ratio - other_ratio).abs() <= 1e-12 * other_ratio
    }
  }
}

type MonthSize = Int where 0 <= it <= 40
type FewMembers = Int where 2 <= it <= 12

const descriptions: List<Description> = [
  Description {},
  rain,
  Description { step: 2.0, highest: 6.0, dry_limit: -1.0 },
]

test "months that are merged or added, in any order or grouping, give one verifier's reports" (
  months: [(Weather, MonthSize); 5],
  member_count: FewMembers,
  seed: u32,
) {
  var rng = random.new(seed)
  empty = Verifier.new(member_count, [frost, warm], descriptions[rng.below(descriptions.size)])
  var whole = copy empty, seasons = List.filled(3, empty)
  for index, (weather, size) in months {
    cases = cases_of(weather, size, member_count, seed +% u32(index))
    add_skipping_missing(edit whole, cases)
    edit season = seasons[rng.below(seasons.size)]
    if rng.chance(0.5) {
      season.merge(with_cases(empty, cases))
    } else {
      add_skipping_missing(edit season, cases)
    }
  }

  expect_same_but_for_rounding(merged(merged(seasons[0], seasons[1]), seasons[2]), whole)
  expect_same_but_for_rounding(merged(seasons[2], merged(seasons[1], seasons[0])), whole)
}

test "merging with an empty verifier, either way, changes no digit" (
  description: Description,
  weather: Weather,
  size: MonthSize,
  seed: u32,
) {
  empty = Verifier.new(5, [frost, warm], description)
  month = with_cases(empty, cases_of(weather, size, 5, seed))
  expect reports_of(merged(month, empty)) == reports_of(month)
  expect reports_of(merged(empty, month)) == reports_of(month)
}

test "a verifier that's merged into itself has each case twice, however large its counts get" {
  var verifier = with_cases(Verifier.new(3, [frost], rain), [case_of(2.0, [0.0, 3.0, 4.0])])
  before = verifier.report(:valley)
  for _ in 0..50 { verifier.merge(verifier) }
  report = verifier.report(:valley)
  expect report.cases == 1 << 50 and report.events[0].outcomes[0].cases == 1 << 50
  expect report.amounts?.lower_half == F64(1 << 50) and report.errors == before.errors
}
