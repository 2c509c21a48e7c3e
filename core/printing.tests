test "significant digits are counted after rounding" {
  expect places_to_show(0.0951, at_least: 2) == 2
  expect places_to_show(0.0949, at_least: 2) == 3
  expect places_to_show(0.951e-100, at_least: 2) == 101
  expect places_to_show(0.949e-100, at_least: 2) == 102
}

test "a number may have more than 100 places" {
  expect decimal(-1.26e-100, 101) == "-0." + "0".repeat(99) + "13"
  expect decimal(each(0.0, -1e-200), 101) == "0." + "0".repeat(101)
  expect decimal(12.5, 101) == "12.5" + "0".repeat(100)
}

test "a number that isn't finite is named, and asks for no more places" {
  (value, name) = each((F64.nan(), "NaN"), (-F64.infinity(), "-Infinity"))
  expect decimal(value, each(2, 101)) == name
  expect places_to_show(value, at_least: 2) == 2
}
