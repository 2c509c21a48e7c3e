// Compares a report with the plain version's answers.
import ensemble { Description, Event, Report }
import ./plain { Case, Summary }

// Names the first part of the report that differs, or returns none. The other arguments are all
// that its verifier was given.
pub fn difference(
  report: Report,
  cases: [Case],
  member_count: Size,
  events: [Event],
  description: Description = Description {},
) -> Text? {
  cleaned = plain.cleaned(cases, description)
  summary = plain.summarize(cleaned, report.terrain, member_count, events)
  out_of_range = plain.count_out_of_range(cases, report.terrain, description)

  if (report.cases, report.skipped) != (summary.cases, summary.skipped) { return "cases" }
  if report.out_of_range != out_of_range { return "count of cases out of range" }
  if report.rank_counts != summary.rank_counts() { return "ranks" }
  if report.events.map(event => event.outcomes) != summary.outcomes { return "events" }
  if not has_histogram(report, summary) { return "histogram" }
  if not has_errors(report, summary) { return "errors" }
  if not has_brier_scores(report, summary) { return "Brier scores" }
  if not has_amounts(report, cleaned, description) { return "amounts" }
  if not "{report}".starts_with(report.terrain.name) { return "text" }
  none
}

// These compare sums of floats, which the two versions add in different orders.

fn has_histogram(report: Report, summary: Summary) -> Bool {
  for rank, share in summary.histogram {
    if not ((report.histogram[rank] - share).abs() < 1e-10) { return false }
  }

  true
}

fn has_errors(report: Report, summary: Summary) -> Bool {
  if summary.cases == 0 { return report.errors is none }

  errors = report.errors else return false
  count = F64(summary.cases)
  rmse = (summary.squared_error_sum / count).sqrt()
  spread = (summary.variance_sum / count).sqrt()
  gaps = [errors.bias - summary.error_sum / count, errors.rmse - rmse, errors.spread - spread]
  gaps.all(gap => gap.abs() <= 1e-12 * (rmse + spread))
}

fn has_brier_scores(report: Report, summary: Summary) -> Bool {
  if summary.cases == 0 { return report.events.all(event => event.scores is none) }

  for index, event in report.events {
    brier = summary.brier_sums[index] / F64(summary.cases)
    if not (event.scores is some(scores) and (scores.brier - brier).abs() < 1e-12) { return false }
  }

  true
}

fn has_amounts(report: Report, cleaned: [Case], description: Description) -> Bool {
  dry_limit = description.dry_limit else return report.amounts is none
  report.amounts is some(found)
    and plain.amounts(cleaned, report.terrain, dry_limit).agrees_with(found)
}
