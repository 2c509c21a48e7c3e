// Writes a report for a person to read.
import ./amounts { Amounts }
import ./diagnosis { Bias, Diagnosis }
import ./errors { Errors }
import ./report { EventReport, Report }

pub fn text_of(report: Report) -> Text {
  var text = "{report.terrain.name}: {report.cases.with_noun("case", "cases")}"
  if report.skipped > 0 { text.add(", and {report.skipped.with_commas()} skipped") }
  if report.out_of_range > 0 {
    text.add(" ({report.out_of_range.with_commas()} out of range)")
  }

  errors = report.errors else return text

  text.add("\n  ranks  {bars(report.histogram)}\n    {errors_text(errors)}")
  text.add("\n    {diagnosis_text(report.diagnosis)}")
  if report.amounts is some(amounts) { text.add("\n  {amounts_text(amounts)}") }
  for event in report.events { text.add("\n  {event_text(event)}") }
  text
}

const bar_heights: [Str] = ["_", "▁", "▂", "▃", "▄", "▅", "▆", "▇", "█"]

// The bars start at zero, so a flat histogram looks flat. Only an empty rank has no bar.
fn bars(histogram: [F64]) -> Text {
  var tallest = 0.0
  for bin in histogram { tallest = max(tallest, bin) }
  heights =
    histogram.map(bin => (8.0 * bin / tallest).ceil().to_int() else panic("there are cases"))
  heights.map(height => bar_heights[height]).join("")
}

fn errors_text(errors: Errors) -> Text {
  places = places_to_show(max(errors.rmse, errors.spread), at_least: 2)
  var text = "bias {decimal(errors.bias, places)}, RMSE {decimal(errors.rmse, places)}"
  text.add(", spread {decimal(errors.spread, places)}")
  if errors.spread_to_error is some(ratio) { text.add(", spread/error {decimal(ratio, 2)}") }
  text
}

fn amounts_text(amounts: Amounts) -> Text {
  text = "amounts: compared in {amounts.compared.with_noun("case", "cases")}"
  bias = amounts.bias else return text + "\n    too few cases for a diagnosis"
  text + "\n    " + bias_text(bias, "amounts")
}

fn event_text(report: EventReport) -> Text {
  var text = "{report.event.name}: observed {report.happened.with_noun("time", "times")}"
  if report.scores is some(scores) {
    text.add(", Brier score {decimal(scores.brier, places_to_show(scores.brier, at_least: 3))}")
    if scores.skill is some(skill) { text.add(", skill {decimal(skill, 2)}") }
  }

  diagnosis = report.diagnosis else return text + "\n    too few events for a diagnosis"
  text + "\n    " + diagnosis_text(diagnosis, "probabilities")
}

fn bias_text(bias: Bias, subject: Str) -> Text {
  match bias {
    :too_low => "{subject} too low"
    :unbiased => "unbiased"
    :too_high => "{subject} too high"
    :unclear => "bias unclear"
  }
}

fn diagnosis_text(diagnosis: Diagnosis, subject: Str = "forecasts") -> Text {
  confidence = match diagnosis.confidence {
    :overconfident => "overconfident"
    :about_right => "confidence about right"
    :underconfident => "underconfident"
    :unclear => "confidence unclear"
  }

  "{bias_text(diagnosis.bias, subject)}, {confidence}"
}

// Returns the fewest places at which a value shows two significant digits, unless it's zero.
fn places_to_show(value: F64, at_least: Size) -> Size {
  var places = at_least
  while value != 0.0 and significant_digits(decimal(value, places)) < 2 { places += 1 }
  places
}

const leading_zeros = ascii_set("-0.")

fn significant_digits(number: Str) -> Int {
  number.trim_start_chars(leading_zeros).replace(".", "").size
}

// Writes a number with no exponent, and with no minus sign if it rounds to zero.
fn decimal(value: F64, places: Size) -> Text {
  number = if places <= 100 { value.to_fixed(places) } else { long_decimal(value, places) }
  if significant_digits(number) == 0 { number.trim_prefix("-") } else { number }
}

// `to_fixed` stops at 100 places. That's enough for a verifier's own reports, but a caller may put
// any number in a report's fields.
fn long_decimal(value: F64, places: Size) -> Text {
  (digits, exponent) = value.abs().decimal_digits() else return "{value}"
  shift = exponent + places
  units = if shift >= 0 {
    "{digits}" + "0".repeat(shift)
  } else {
    F64.from_decimal(digits, shift).to_fixed(0)
  }

  var number = units.pad_start(places + 1, '0')
  number.insert(number.size - places, ".")
  if value < 0.0 { "-{number}" } else { number }
}
