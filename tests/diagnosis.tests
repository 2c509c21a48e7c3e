// What holds for the ranks' diagnosis and the events' alike.
import ensemble { Bias, Diagnosis, Event, Policy }
import random
import ./helpers { all_clear, overconfident, repeated, report_on }
import ./plain { Case }
import ./weather { Drawn, Model, Quantity }

const wet = Event { name: "wet", when: :above, threshold: 0.0 }

// Returns the ranks' diagnosis, and those that frost and wet weather get.
fn diagnoses_of(cases: [Case]) -> List<Diagnosis> {
  report = report_on(cases, events: [ensemble.frost, wet])
  [report.diagnosis] + report.events.filter_map(event => event.diagnosis)
}

// These cases are barely enough to clear five members' frost. Two draws in five leave it unclear.
test "sound temperatures get the all-clear, with few members or many" {
  member_count = each(2, 5, 30, 51)
  report = report_on(Drawn { member_count }.cases(20_000, seed: 3))
  expect report.diagnosis == all_clear
  if member_count > 2 { expect report.events[0].diagnosis == all_clear }
}

test "a sound ensemble isn't blamed, however few its members or cases" {
  model = Model { quantity: each(Quantity.all), member_count: each(2, 3, 10, 51) }
  for diagnosis in diagnoses_of(model.cases(each(1, 10, 100, 1000, 10_000), 2)) {
    expect diagnosis.bias is :unbiased | :unclear
    expect diagnosis.confidence is :about_right | :unclear
  }
}

test "chance blames a sound ensemble in under 1% of diagnoses" {
  model = Model { quantity: each(Quantity.all), member_count: each(2, 10) }
  diagnoses = List.filled_by(500, seed => diagnoses_of(model.cases(200, seed))).flatten()
  blamed = diagnoses.count(diagnosis => {
    diagnosis.bias is :too_low | :too_high
      or diagnosis.confidence is :overconfident | :underconfident
  })

  expect diagnoses.size >= 1000 and 100 * blamed < diagnoses.size
}

test "an ensemble that's surest when it's most wrong is overconfident" {
  sure = Drawn { spread: 0.5, errors: 2.0 }.cases(18_000)
  unsure = Drawn { spread: 2.0, errors: 0.5 }.cases(18_000, seed: 2)
  report = report_on(sure + unsure)
  expect report.diagnosis == overconfident
  expect report.events[0].diagnosis == overconfident
}

test "under any policy, forecasts that are always too warm are never called too cold" (
  policy: Policy,
  count: u8,
) {
  report = report_on(repeated(Int(count) + 1, -1.0, [1.0, 2.0]), policy: policy)
  expect report.diagnosis.bias != :too_low and report.diagnosis.confidence == :unclear
  expect report.events[0].diagnosis?.bias != Bias.too_high
}
