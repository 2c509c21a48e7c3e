fn finding(low: F64, high: F64) -> Finding {
  Interval { low, high }.against(Interval { low: 4.0, high: 6.0 })
}

test "a verdict needs the whole interval" {
  expect finding(1.0, 3.0) == :under
  expect finding(7.0, 9.0) == :over
  expect finding(4.0, 6.0) == :within
  expect finding(3.0, 4.0) == :unclear
  expect finding(6.0, 7.0) == :unclear
  expect finding(1.0, 9.0) == :unclear
}

// From Newcombe (1998), "Two-sided confidence intervals for the single proportion".
test "Wilson's interval has its published values" {
  (hits, cases, low, high) = each(
    (81.0, 263.0, 0.2553, 0.3662),
    (15.0, 148.0, 0.0624, 0.1605),
    (0.0, 20.0, 0.0, 0.1611),
    (1.0, 29.0, 0.0061, 0.1718),
  )

  interval = share(hits, cases - hits, 1.96)
  expect (interval.low - low).abs() < 5e-5 and (interval.high - high).abs() < 5e-5
}

expect share(0.0, 0.0, 2.5) == Interval { low: 0.0, high: 1.0 }

test "an interval holds the share that was seen" (hits: u32, misses: u32) {
  if hits == 0 and misses == 0 { return }
  interval = share(F64(hits), F64(misses), 2.5)
  expect 0.0 <= interval.low <= F64(hits) / (F64(hits) + F64(misses)) <= interval.high <= 1.0
}

test "chance seldom gives too many hits or too few, however few are expected" {
  (cases, chance) = (each(1..=60), each(0.001, 0.02, 0.1, 0.25, 0.5, 0.9))
  var over = 0.0, under = 0.0, exact = (1.0 - chance).pow(F64(cases))
  for hits in 0..=cases {
    found = against_chance(F64(hits), F64(cases - hits), chance, 2.5)
    if found is :over { over += exact }
    if found is :under { under += exact }
    exact *= F64(cases - hits) / F64(hits + 1) * chance / (1.0 - chance)
  }

  expect max(over, under) <= 0.00621
}

// The standard error is 50.
test "with many cases, hits are too many or too few from the standard errors that are asked for" {
  (hits, expected) = each(
    (4873.0, Finding.under),
    (4876.0, Finding.unclear),
    (5124.0, Finding.unclear),
    (5127.0, Finding.over),
  )

  expect against_chance(hits, 10_000.0 - hits, 0.5, 2.5) == expected
}

test "the normal quantiles have their published values" {
  (below, point) = each((0.5, 0.0), (0.25, -0.6744898), (0.975, 1.9599640), (1e-9, -5.9978070))
  expect (normal_quantile(below) - point).abs() < 1e-7
}

test "a rough quantile holds the exact one, even beside a step" {
  for at_step in shares_at_steps[1..shares_at_steps.size - 1] {
    for below in [at_step.nextafter(0.0), at_step, at_step.nextafter(1.0)] {
      rough = rough_normal_quantile(below) else panic("it's inside the table")
      expect rough.low <= normal_quantile(below) <= rough.high
    }
  }
}

expect rough_normal_quantile(0.0) is none and rough_normal_quantile(1.0) is none
