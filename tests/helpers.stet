// Short ways for the tests to write cases, give them to a verifier and get its reports.
import ensemble { Comparison, Description, Diagnosis, Event, Policy, Report, Terrain, Verifier }
import ./plain { Batch, Case }

pub const rain = Description { step: 0.1, lowest: 0.0, highest: 500.0, dry_limit: 0.0 }

pub const events_at_zero: List<Event> =
  Comparison.all.map(when => Event { name: when.name, when, threshold: 0.0 })

pub const all_clear = Diagnosis { bias: :unbiased, confidence: :about_right }
pub const overconfident = Diagnosis { bias: :unbiased, confidence: :overconfident }
pub const only_unbiased = Diagnosis { bias: :unbiased, confidence: :unclear }
pub const unclear = Diagnosis { bias: :unclear, confidence: :unclear }

// Cases are in the valley, unless a test says otherwise.
pub fn case_of(observed: F32, members: [F32]) -> Case {
  Case { terrain: :valley, observed, members }
}

pub fn repeated(count: Size, observed: F32, members: [F32]) -> List<Case> {
  List.filled(count, case_of(observed, members))
}

pub fn add(edit verifier: Verifier, cases: [Case]) {
  batch = Batch.of(cases, verifier.member_count)
  verifier.add(batch.terrains, batch.observed, batch.members())
}

pub fn add_skipping_missing(edit verifier: Verifier, cases: [Case]) {
  batch = Batch.of(cases, verifier.member_count)
  verifier.add_skipping_missing(batch.terrains, batch.observed, batch.members())
}

// Returns the verifier with one more batch, whose missing values are skipped.
pub fn with_cases(take verifier: Verifier, cases: [Case]) -> Verifier {
  add_skipping_missing(edit verifier, cases)
  verifier
}

// Returns the valley's report, and fails if a value is missing.
pub fn report_on(
  cases: [Case],
  description: Description = Description {},
  events: [Event] = [ensemble.frost],
  policy: Policy = Policy {},
) -> Report {
  var verifier = Verifier.new(cases[0].members.size, events, description)
  add(edit verifier, cases)
  verifier.report(:valley, policy)
}

pub fn reports_of(verifier: Verifier) -> List<Report> {
  Terrain.all.map(terrain => verifier.report(terrain))
}

// The errors may differ in their last digits when the order changes.
pub fn without_errors(reports: [Report]) -> List<Report> {
  reports.map(report => Report { ..report, errors: none })
}
