fn outcomes_of(rows: [(Int, Int)]) -> List<Outcomes> {
  rows.map(((cases, happened)) => Outcomes { cases, happened })
}

fn happens(event: Event, value: F32) -> Bool {
  (value < event.limit()) == event.happens_under_limit()
}

fn votes_at_zero(when: Comparison) -> List<Int> {
  event = Event { name: "test", when, threshold: 0.0 }
  cases: [[F32; 2]] = [[-1e-45, -1.0], [0.0, -0.0], [1e-45, 1.0]]
  cases.map(members => members.count(value => happens(event, value)))
}

test "a value on the threshold counts only where the comparison says so" {
  expect votes_at_zero(:below) == [2, 0, 0]
  expect votes_at_zero(:at_or_below) == [2, 2, 0]
  expect votes_at_zero(:above) == [0, 0, 2]
  expect votes_at_zero(:at_or_above) == [0, 2, 2]
}

test "the limit divides the values as the comparison does, even beside an extreme threshold" {
  threshold: F32 = each(0.0, -0.0, 1e-45, -1e-45, 0.1, -15.0, F32.max_value(), F32.min_value())
  value = threshold.nextafter(each(F32.min_value(), threshold, F32.max_value()))
  when = each(Comparison.all)
  expect happens(Event { name: "test", when, threshold }, value) == match when {
    :below => value < threshold
    :at_or_below => value <= threshold
    :above => value > threshold
    :at_or_above => value >= threshold
  }
}

test "scores, worked by hand" {
  expect scores(outcomes_of([(4, 1), (2, 1), (2, 2)])) == Scores {
    observed_rate: 0.5,
    forecast_rate: 0.375,
    brier: 0.1875,
    reliability: 0.03125,
    resolution: 0.09375,
    uncertainty: 0.25,
    skill: 0.25,
  }
}

test "an event that never or always happened has no skill score" {
  happened = each(0, 4)
  result = scores(outcomes_of([(0, 0), (4, happened), (0, 0)])) else panic("there are cases")
  expect result.brier == 0.25 and result.skill is none
}

expect scores(outcomes_of([(0, 0), (0, 0), (0, 0)])) is none

test "the parts of the Brier score add up to it" (rows: [(u8, u8); 5]) {
  outcomes = outcomes_of(rows.map(((yes, no)) => (Int(yes) + Int(no), Int(yes))))
  result = scores(outcomes) else return
  expect 0.0 <= result.brier <= 1.0
  expect (result.reliability - result.resolution + result.uncertainty - result.brier).abs() < 1e-12
}
