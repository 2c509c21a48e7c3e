// Writes a report for a person to read.
import ./diagnosis { Diagnosis }
import ./group { Errors }
import ./report { EventReport, Report }

pub fn text_of(report: Report) -> Text {
  var text = "{report.terrain.name}: {report.cases.with_noun("case", "cases")}"
  if report.skipped > 0 { text.add(", and {report.skipped.with_commas()} skipped") }
  errors = report.errors else return text

  text.add("\n  ranks  {bars(report.histogram)}\n    {errors_text(errors)}")
  text.add("\n    {diagnosis_text(report.diagnosis)}")
  for event in report.events { text.add("\n  {event_text(event)}") }
  text
}

const bar_heights: [Str] = ["_", "▁", "▂", "▃", "▄", "▅", "▆", "▇", "█"]

// The bars start at zero, so a flat histogram looks flat. Only an empty rank has no bar.
fn bars(histogram: [F64]) -> Text {
  var tallest = 0.0
  for bin in histogram { tallest = max(tallest, bin) }
  heights =
    histogram.map(bin => (8.0 * bin / tallest).ceil().to_int() else panic("there are cases"))
  heights.map(height => bar_heights[height]).join("")
}

fn errors_text(errors: Errors) -> Text {
  var text = "bias {errors.bias.to_fixed(2)}, RMSE {errors.rmse.to_fixed(2)}"
  text.add(", spread {errors.spread.to_fixed(2)}")
  if errors.spread_to_error is some(ratio) { text.add(", spread/error {ratio.to_fixed(2)}") }
  text
}

fn event_text(report: EventReport) -> Text {
  var text = "{report.event.name}: observed {report.happened.with_noun("time", "times")}"
  if report.scores is some(scores) {
    text.add(", Brier score {scores.brier.to_fixed(3)}")
    if scores.skill is some(skill) { text.add(", skill {skill.to_fixed(2)}") }
  }

  diagnosis = report.diagnosis else return text + "\n    too few events for a diagnosis"
  text + "\n    " + diagnosis_text(diagnosis, "probabilities")
}

fn diagnosis_text(diagnosis: Diagnosis, subject: Str = "forecasts") -> Text {
  bias: Text = match diagnosis.bias {
    :too_low => "{subject} too low"
    :unbiased => "unbiased"
    :too_high => "{subject} too high"
    :unclear => "bias unclear"
  }

  confidence = match diagnosis.confidence {
    :overconfident => "overconfident"
    :about_right => "confidence about right"
    :underconfident => "underconfident"
    :unclear => "confidence unclear"
  }

  "{bias}, {confidence}"
}
