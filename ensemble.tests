const nan = F32.nan()

test "each terrain has its own report" {
  var verifier = Verifier.new(3)
  verifier.add(
    [:coastal, :valley, :coastal],
    [1.5, -9.0, 0.0],
    [[1.0, 1.0, 0.0], [2.0, 2.0, 0.0], [3.0, 3.0, 3.0]],
  )

  coast = verifier.report(:coastal)
  expect coast.cases == 2
  expect coast.histogram == [1.0 / 3.0, 1.0 + 1.0 / 3.0, 1.0 / 3.0, 0.0]
  expect verifier.report(:valley).histogram == [1.0, 0.0, 0.0, 0.0]

  mountain = verifier.report(:mountain)
  expect mountain.cases == 0 and mountain.errors is none
}

test "spread and error, worked by hand" {
  var verifier = Verifier.new(2)
  verifier.add([:valley, :valley], [0.0, 3.0], [[6.0, 1.0], [8.0, 3.0]])
  errors = verifier.report(:valley).errors else panic("there are cases")
  expect errors.bias == 3.0 and errors.rmse == 5.0 and errors.spread == F64(2).sqrt()
  expect errors.spread_to_error is some(ratio) and ratio.is_near(F64(3).sqrt() / 5.0, 1e-12)
}

test "forecasts with no error have no ratio of spread to error" {
  var verifier = Verifier.new(2)
  verifier.add([:valley], [0.0], [[0.0], [0.0]])
  expect verifier.report(:valley).errors
    == Errors { bias: 0.0, rmse: 0.0, spread: 0.0, spread_to_error: none }
}

test "each event is tallied by the number of members that forecast it" {
  var verifier =
    Verifier.new(2, [frost, Event { name: "warm", when: :at_or_above, threshold: 5.0 }])
  verifier.add_skipping_missing(
    [:valley, :valley, :valley, :valley, :coastal],
    [-1.0, 0.0, 5.0, -1.0, -1.0],
    [[-2.0, -1.0, 4.0, nan, 1.0], [-3.0, 1.0, 5.0, -1.0, 1.0]],
  )

  [cold, warm] = verifier.report(:valley).events else panic("there are two events")
  expect cold.event == frost and cold.happened == 1
  expect cold.outcomes.map(row => (row.cases, row.happened)) == [(1, 0), (1, 0), (1, 1)]
  expect warm.outcomes.map(row => (row.cases, row.happened)) == [(2, 0), (1, 1), (0, 0)]
  expect verifier.report(:coastal).events[0].scores?.brier == 1.0
  expect verifier.report(:mountain).events[0].scores is none
}

test "a batch whose sizes don't agree is refused" {
  var verifier = Verifier.new(2)
  expect verifier.add([:valley], [1.0], [[1.0]]) fails :member_count(2, 1)
  expect verifier.add([], [1.0], [[1.0], [1.0]]) fails :terrain_count(1, 0)
  expect verifier.add_skipping_missing([:valley], [1.0], [[1.0], [1.0, 2.0]]) fails :member_size(
    1,
    1,
    2,
  )
  expect verifier.report(:valley).cases == 0
}

test "a missing value refuses the whole batch" {
  var verifier = Verifier.new(2)
  bad = each(nan, F32.infinity(), -F32.infinity())
  expect verifier.add(
    [:valley, :valley],
    [1.0, bad],
    [[1.0, 1.0], [2.0, 2.0]],
  ) fails :missing_observation(1)
  expect verifier.add(
    [:valley, :valley],
    [1.0, 1.0],
    [[1.0, bad], [2.0, 2.0]],
  ) fails :missing_forecast(0, 1)
  expect verifier.report(:valley).cases == 0
}

test "a case with a missing value is skipped on request, and counted as skipped" {
  var verifier = Verifier.new(2)
  verifier.add_skipping_missing(
    [:valley, :valley, :valley],
    [nan, 1.0, 5.0],
    [[1.0, 1.0, 1.0], [3.0, nan, 3.0]],
  )

  valley = verifier.report(:valley)
  expect valley.cases == 1 and valley.skipped == 2
  expect valley.histogram == [0.0, 0.0, 1.0]
  expect valley.errors?.bias == -3.0
}

test "a refusal says what was wrong" {
  expect "{BadBatch.member_count(30, 29)}" == "expected 30 members, but got 29"
  expect "{BadBatch.terrain_count(5, 4)}" == "expected 5 terrains, but got 4"
  expect "{BadBatch.member_size(2, 5, 4)}" == "expected 5 values from member 2, but got 4"
  expect "{BadBatch.missing_observation(7)}" == "the observation of case 7 is NaN or infinite"
  expect "{BadBatch.missing_forecast(2, 7)}" == "member 2 of case 7 is NaN or infinite"
}

test "a batch with several faults gives the first reason that applies" {
  var verifier = Verifier.new(2)
  observed = [1.0, nan]
  two = [Terrain.valley, :valley]
  expect verifier.add([:valley], observed, [[1.0]]) fails :member_count(2, 1)
  expect verifier.add([:valley], observed, [[1.0], [1.0]]) fails :terrain_count(2, 1)
  expect verifier.add(two, observed, [[1.0], [1.0]]) fails :member_size(0, 2, 1)
  expect verifier.add(two, observed, [[nan, 1.0], [nan, 1.0]]) fails :missing_observation(1)
}

test "a report prints only what's known" {
  var verifier = Verifier.new(3, [frost])
  verifier.add_skipping_missing(
    [:valley, :coastal],
    [1.0, nan],
    [[2.0, 0.0], [3.0, 0.0], [4.0, 0.0]],
  )
  expect "{verifier.report(:mountain)}" == "mountain: 0 cases"
  expect "{verifier.report(:coastal)}" == "coastal: 0 cases, and 1 skipped"
  expect "{verifier.report(:valley)}" == """
    valley: 1 case
      ranks  █___
        bias 2.00, RMSE 2.00, spread 1.00, spread/error 0.58
        bias unclear, confidence unclear
      frost: observed 0 times, Brier score 0.000
        too few events for a diagnosis
    """
}
