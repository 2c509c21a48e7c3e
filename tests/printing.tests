import ensemble { Errors, Report }
import ./awkward { cases_of }
import ./helpers { case_of, repeated, report_on }
import ./plain

fn errors_line(report: Report) -> Text { "{report}".lines()[2].trim() }
fn frost_line(report: Report) -> Text { "{report}".lines()[4].trim() }

test "rain's errors show in meters, as they do in millimeters" {
  millimeters = report_on([case_of(4.0, [1.0, 2.0, 3.0]), case_of(0.0, [0.0, 1.0, 2.0])])
  expect errors_line(millimeters) == "bias -0.50, RMSE 1.58, spread 1.00, spread/error 0.73"

  meters = report_on([case_of(0.004, [0.001, 0.002, 0.003]), case_of(0.0, [0.0, 0.001, 0.002])])
  expect errors_line(meters) == "bias -0.0005, RMSE 0.0016, spread 0.0010, spread/error 0.73"
}

test "a bias that prints as zero has no minus sign" {
  report = report_on([case_of(1.0, [1.0, 2.0, 3.0]), case_of(3.004, [1.0, 2.0, 3.0])])
  expect errors_line(report) == "bias 0.00, RMSE 1.00, spread 1.00, spread/error 1.15"
}

test "one missed frost in 4,000 cases shows in the Brier score" {
  mild = repeated(3999, 2.0, [1.0, 2.0, 3.0])
  report = report_on(mild + [case_of(-1.0, [1.0, 2.0, 3.0])])
  expect frost_line(report) == "frost: observed 1 time, Brier score 0.00025, skill 0.00"
}

test "a perfect forecast prints as zeros" {
  report = report_on([case_of(0.0, [0.0, 0.0, 0.0])])
  expect errors_line(report) == "bias 0.00, RMSE 0.00, spread 0.00"
  expect frost_line(report) == "frost: observed 0 times, Brier score 0.000"
}

// A number in a printed report. `units` counts its last place, so "-0.016" has 3 places and 16
// units.
type Printed { places: Int, units: F64 }

// Reads the number after a label. It has to be the value, rounded and written as a plain decimal.
fn read_back(line: Str, label: Str, value: F64) -> Printed {
  rest = line.cut_text("{label} ").1 else panic("there's no {label} in {line}")
  number = rest.cut(',').0
  (whole, some(fraction)) = number.trim_prefix("-").cut('.') else panic("{number} has no point")
  digits = "{whole}{fraction}"
  expect not whole.is_empty() and digits.bytes.all(digit => digit.is_digit())

  shown = number.to_float() else panic("{number} isn't a number")
  half_a_unit = F64.from_decimal(5, -fraction.size - 1)
  expect (shown - value).abs() <= half_a_unit + 2.0 * F64.epsilon() * value.abs()
  expect number.starts_with("-") == (shown < 0.0)
  Printed { places: fraction.size, units: digits.to_float() else F64.infinity() }
}

// With 96 units or more, one place fewer would have had two digits too.
fn Printed.has_just_enough_places(self, least: Int, value: F64) -> Bool {
  if value == 0.0 { return @places == least }
  @units >= 10.0 and (@places == least or (@places > least and @units <= 95.0))
}

fn expect_readable(report: Report) {
  errors = report.errors else panic("there are cases")
  line = errors_line(report)
  bias = read_back(line, "bias", errors.bias)
  rmse = read_back(line, "RMSE", errors.rmse)
  spread = read_back(line, "spread", errors.spread)
  larger = if errors.rmse > errors.spread { rmse } else { spread }
  expect larger.has_just_enough_places(2, max(errors.rmse, errors.spread))
  expect bias.places == rmse.places == spread.places
  if errors.spread_to_error is some(ratio) {
    expect read_back(line, "spread/error", ratio).places == 2
  }

  scores = report.events[0].scores else panic("there are cases")
  frost = frost_line(report)
  expect read_back(frost, "Brier score", scores.brier).has_just_enough_places(3, scores.brier)
  if scores.skill is some(skill) { expect read_back(frost, "skill", skill).places == 2 }
}

// These powers of ten take the values from the smallest F32 to nearly the largest.
type UnitExponent = Int where -46 <= it <= 36
type Few = Int where 2 <= it <= 20

test "the errors can be read in any unit" (
  exponent: UnitExponent,
  count: Few,
  member_count: Few,
  seed: u32,
) {
  unit = F64.from_decimal(1, exponent)
  cases = cases_of(each(:temperature, :rain), count, member_count, seed).map(case => {
    case_of(F32(unit * F64(case.observed)), case.members.map(value => F32(unit * F64(value))))
  })

  expect_readable(report_on(cases))
}

test "an event's scores can be read, however seldom it's forecast or observed" (
  mild_count: u8,
  member_count: Few,
  voters: u8,
  froze: Bool,
) {
  mild = repeated(mild_count, 1.0, List.filled(member_count, F32(1.0)))
  members = List.filled_by(member_count, member => F32(member - Int(voters) % (member_count + 1)))
  expect_readable(report_on(mild + [case_of(if froze { -1.0 } else { 1.0 }, members)]))
}

// A caller may change a report's fields before printing it, as to convert them to another unit.
test "a report's numbers can be read at any size that its fields can hold" (
  bias: i16,
  rmse: u16,
  spread: u16,
) {
  exponent = each(-324, -308, -200, -103, -101, -100, -20, -3, 0, 300)
  var report = report_on([case_of(1.0, [2.0, 3.0])])
  errors = Errors {
    bias: F64.from_decimal(bias, exponent),
    rmse: F64.from_decimal(rmse, exponent),
    spread: F64.from_decimal(spread, exponent),
    spread_to_error: F64.from_decimal(1, exponent),
  }

  report.errors = errors
  if edit report.events[0].scores is some(scores) {
    scores.brier = errors.rmse
    scores.skill = errors.bias
  }

  expect_readable(report)
}
