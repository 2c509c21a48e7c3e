import ensemble { Report, Verifier }
import ./plain { Batch, Case }

fn report_on(cases: [Case]) -> Report {
  member_count = cases[0].members.size
  batch = Batch.of(cases, member_count)
  var verifier = Verifier.new(member_count, [ensemble.frost])
  verifier.add(batch.terrains, batch.observed, batch.members())
  verifier.report(:valley)
}

fn case_of(observed: F32, members: [F32]) -> Case { Case { terrain: :valley, observed, members } }

fn errors_line(report: Report) -> Text { "{report}".lines()[2].trim() }
fn frost_line(report: Report) -> Text { "{report}".lines()[4].trim() }

test "rain's errors show in meters, as they do in millimeters" {
  millimeters = report_on([case_of(4.0, [1.0, 2.0, 3.0]), case_of(0.0, [0.0, 1.0, 2.0])])
  expect errors_line(millimeters) == "bias -0.50, RMSE 1.58, spread 1.00, spread/error 0.73"

  meters = report_on([case_of(0.004, [0.001, 0.002, 0.003]), case_of(0.0, [0.0, 0.001, 0.002])])
  expect errors_line(meters) == "bias -0.0005, RMSE 0.0016, spread 0.0010, spread/error 0.73"
}

test "a bias that prints as zero has no minus sign" {
  report = report_on([case_of(1.0, [1.0, 2.0, 3.0]), case_of(3.004, [1.0, 2.0, 3.0])])
  expect errors_line(report) == "bias 0.00, RMSE 1.00, spread 1.00, spread/error 1.15"
}

test "one missed frost in 4,000 cases shows in the Brier score" {
  mild = List.filled(3999, case_of(2.0, [1.0, 2.0, 3.0]))
  report = report_on(mild + [case_of(-1.0, [1.0, 2.0, 3.0])])
  expect frost_line(report) == "frost: observed 1 time, Brier score 0.00025, skill 0.00"
}

test "a perfect forecast prints as zeros" {
  report = report_on([case_of(0.0, [0.0, 0.0, 0.0])])
  expect errors_line(report) == "bias 0.00, RMSE 0.00, spread 0.00"
  expect frost_line(report) == "frost: observed 0 times, Brier score 0.000"
}
