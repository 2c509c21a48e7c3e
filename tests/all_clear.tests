// Which ensembles get the all-clear, and which mustn't.
import ensemble { Confidence, Description, Diagnosis, Policy, Report, Verifier }
import random
import ./plain { Batch, Case }

const all_clear = Diagnosis { bias: :unbiased, confidence: :about_right }

fn report_on(
  cases: [Case],
  description: Description = Description {},
  policy: Policy = Policy {},
) -> Report {
  member_count = cases[0].members.size
  batch = Batch.of(cases, member_count)
  var verifier = Verifier.new(member_count, [ensemble.frost], description)
  verifier.add(batch.terrains, batch.observed, batch.members())
  verifier.report(:valley, policy)
}

// Temperatures with normal errors. `errors` is the standard deviation of the observation's, and
// `spread` that of each member's.
data Drawn { member_count: Size = 30, errors: F64 = 1.0, spread: F64 = 1.0, bias: F64 = 0.0 }

fn Drawn.cases(self, count: Size, seed: Int = 1) -> List<Case> {
  var rng = random.new(seed)
  List.filled_by(count, _ => {
    center = 2.0 + 5.0 * rng.normal()
    Case {
      terrain: :valley,
      observed: F32(center + @errors * rng.normal()),
      members: List.filled_by(@member_count, _ => F32(center + @bias + @spread * rng.normal())),
    }
  })
}

// These cases are barely enough to clear five members' frost. Two draws in five leave it unclear.
test "sound temperatures get the all-clear, with few members or many" {
  member_count = each(2, 5, 30, 51)
  report = report_on(Drawn { member_count }.cases(20_000, seed: 3))
  expect report.diagnosis == all_clear
  if member_count > 2 { expect report.events[0].diagnosis == all_clear }
}

test "the ties of a thermometer's tenths don't take the all-clear away" {
  cases = Drawn { member_count: each(5, 30, 51), errors: 0.5, spread: 0.5 }.cases(20_000)
  expect report_on(cases, Description { step: 0.1 }).diagnosis == all_clear
}

test "a warm ensemble is only blamed for its spread if that's wrong too" {
  (spread, confidence) = each(
    (0.6, Confidence.overconfident),
    (1.0, Confidence.unclear),
    (1.6, Confidence.underconfident),
  )

  expect report_on(Drawn { spread, bias: 0.5 }.cases(20_000)).diagnosis
    == Diagnosis { bias: :too_high, confidence }
}
