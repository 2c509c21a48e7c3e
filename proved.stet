// Laws about more than one call. This file is only here for its proofs, and users can't import it.
part core/proofs/laws

import ./core/amounts { Half, Pile, count_compared, is_compared_in, total_in }
import ./core/cases { Case, cases_of, count_at_rank, count_complete, count_missing }
import ./core/events { Event, Outcomes, count_observed_with_votes, count_with_votes }
import ./core/moments { Merges, Sums, sums_of }
import ./core/ranks { RankCount, are_rank_counts }
import ./ensemble { Description, Limit, Policy, Report, Terrain, Verifier }

// Order and batches.

// Reordering the members changes nothing in a report but its sums of floats. Each case's members
// may be in an order of their own.
pub proof fn members_may_be_reordered(a: Verifier, b: Verifier, terrain: Terrain, policy: Policy) {
  require have_same_settings(a, b), are_reordered(a.raw_cases(), b.raw_cases())

  claim if a.report(terrain, policy) returns one and b.report(terrain, policy) returns other {
    agree_but_for_errors(one, other)
  }

  readings_are_reordered(a.description(), a.raw_cases(), b.raw_cases(), terrain)
  reordered_count_alike(a.cases(), b.cases(), terrain)
  reordered_compare_alike(a.cases(), b.cases(), terrain, a.description().dry_limit)
  reports_agree(a, b, terrain, policy)
  amounts_agree(a, b, terrain, policy)
}

// So a batch may have its members' rows in any order. This goes through the real calls.
pub fn rows_may_be_reordered(
  start: Verifier,
  terrains: [Terrain],
  observed: [F32],
  a: [[F32]],
  b: [[F32]],
  terrain: Terrain,
  policy: Policy,
) -> ProofOnly<Bool> {
  claim if is_permutation(a, b) and start.fits(terrains, observed, a) { succeeds and result }

  var first = copy start, second = copy start
  first.add_skipping_missing(terrains, observed, a)
  second.add_skipping_missing(terrains, observed, b)
  (one, other) = (first.report(terrain, policy), second.report(terrain, policy))
  proof if is_permutation(a, b) {
    batches_are_reordered(start.cases(), terrains, observed, a, b)
    members_may_be_reordered(first, second, terrain, policy)
  }

  proof_only(agree_but_for_errors(one, other))
}

// Reordering the cases changes nothing in a report but its sums of floats.
pub proof fn cases_may_be_reordered(a: Verifier, b: Verifier, terrain: Terrain, policy: Policy) {
  require have_same_settings(a, b), is_permutation(a.raw_cases(), b.raw_cases())

  claim if a.report(terrain, policy) returns one and b.report(terrain, policy) returns other {
    agree_but_for_errors(one, other)
  }

  reports_agree(a, b, terrain, policy)
  amounts_agree(a, b, terrain, policy)
}

// The order in which two months are merged into a season changes neither whether they're accepted,
// nor anything in a report but its sums of floats. Swapping neighbors leads to any order.
pub fn months_may_be_reordered(
  season: Verifier,
  a: Verifier,
  b: Verifier,
  terrain: Terrain,
  policy: Policy,
) -> ProofOnly<Bool> {
  claim succeeds == (season.can_merge(a) and season.can_merge(b))
  claim if succeeds { result }

  var first = copy season, second = copy season
  first.merge(a)
  first.merge(b)
  second.merge(b)
  second.merge(a)
  (one, other) = (first.report(terrain, policy), second.report(terrain, policy))
  proof cases_may_be_reordered(first, second, terrain, policy)
  proof_only(agree_but_for_errors(one, other))
}

// The same cases give the same report to its last digit, however they were cut into batches.
pub proof fn batches_are_ignored(a: Verifier, b: Verifier, terrain: Terrain, policy: Policy) {
  require have_same_settings(a, b), identical(a.raw_cases(), b.raw_cases())
  require identical(a.merges(), b.merges())

  claim if a.report(terrain, policy) returns one and b.report(terrain, policy) returns other {
    identical(one, other)
  }

  reports_agree(a, b, terrain, policy)
  amounts_agree(a, b, terrain, policy)
}

// Missing values and descriptions.

// A report is what it would have been without the cases that have a missing value, apart from its
// counts of them.
pub proof fn missing_values_stay_out(a: Verifier, b: Verifier, terrain: Terrain, policy: Policy) {
  require have_same_settings(a, b), identical(b.cases(), complete_ones(a.cases()))
  require identical(b.merges(), merges_of_complete_ones(a.cases(), a.merges()))

  claim if a.report(terrain, policy) returns one and b.report(terrain, policy) returns other {
    identical(Report { ..one, skipped: 0, out_of_range: 0 }, other)
  }

  complete_ones_count_alike(a.cases(), terrain)
  complete_ones_sum_alike(a.cases(), a.merges(), terrain)
  complete_ones_compare_alike(a.cases(), terrain, a.description().dry_limit)
  reports_agree(a, b, terrain, policy)
  amounts_agree(a, b, terrain, policy)
}

// A step and a range give the report that rounding each value by hand would, with NaN for those out
// of range, apart from its count of them.
pub proof fn cleaning_by_hand_agrees(a: Verifier, b: Verifier, terrain: Terrain, policy: Policy) {
  require have_same_ensemble(a, b),
    identical(b.raw_cases(), a.description().read_cases(a.raw_cases()))
  require identical(b.description(), Description { dry_limit: a.description().dry_limit })
  require identical(a.merges(), b.merges())

  claim if a.report(terrain, policy) returns one and b.report(terrain, policy) returns other {
    identical(Report { ..one, out_of_range: 0 }, other)
  }

  reports_agree(a, b, terrain, policy)
  amounts_agree(a, b, terrain, policy)
}

// A dry limit changes nothing in a report but its amounts.
pub proof fn dry_limit_is_for_amounts(a: Verifier, b: Verifier, terrain: Terrain, policy: Policy) {
  require have_same_ensemble(a, b), identical(a.raw_cases(), b.raw_cases())
  require identical(b.description(), Description { ..a.description(), dry_limit: none })
  require identical(a.merges(), b.merges())

  claim if a.report(terrain, policy) returns one and b.report(terrain, policy) returns other {
    identical(Report { ..one, amounts: none }, other)
  }

  dry_limit_is_not_read(a.description(), b.description(), a.raw_cases(), terrain)
  reports_agree(a, b, terrain, policy)
}

// A group's amounts are what they would have been with just its compared cases.
pub proof fn only_compared_cases_count(a: Verifier, b: Verifier, terrain: Terrain, policy: Policy) {
  spec dry_limit = a.description().dry_limit

  require have_same_settings(a, b),
    identical(b.cases(), compared_ones(a.cases(), terrain, dry_limit))

  claim if a.report(terrain, policy) returns one and b.report(terrain, policy) returns other {
    identical(one.amounts, other.amounts)
  }

  compared_ones_compare_alike(a.cases(), terrain, dry_limit)
  amounts_agree(a, b, terrain, policy)
}

// Merging.

// A merge gives the report of one verifier that was given every case, but for its sums of floats.
pub proof fn merging_is_adding(
  merged: Verifier,
  a: Verifier,
  b: Verifier,
  whole: Verifier,
  terrain: Terrain,
  policy: Policy,
) {
  require merged.is_merge_of(a, b), whole.extends(a, b.raw_cases())

  claim if merged.report(terrain, policy) returns one
      and whole.report(terrain, policy) returns other {
    agree_but_for_errors(one, other)
  }

  cases_may_be_reordered(merged, whole, terrain, policy)
}

// Merging an empty verifier in changes no digit of a report.
pub proof fn empty_one_adds_nothing(
  merged: Verifier,
  month: Verifier,
  empty: Verifier,
  terrain: Terrain,
  policy: Policy,
) {
  require merged.is_merge_of(month, empty), empty.raw_cases().is_empty()

  claim if merged.report(terrain, policy) returns one
      and month.report(terrain, policy) returns other {
    identical(one, other)
  }

  merged_with_nothing(month.cases(), month.merges(), empty.merges(), terrain)
  reports_agree(merged, month, terrain, policy)
  amounts_agree(merged, month, terrain, policy)
}

// Merging into an empty verifier gives the other's report, to its last digit.
pub proof fn empty_one_gains_everything(
  merged: Verifier,
  empty: Verifier,
  month: Verifier,
  terrain: Terrain,
  policy: Policy,
) {
  require merged.is_merge_of(empty, month), empty.raw_cases().is_empty()
  require have_same_settings(empty, month)

  claim if merged.report(terrain, policy) returns one
      and month.report(terrain, policy) returns other {
    identical(one, other)
  }

  merged_with_nothing(month.cases(), month.merges(), empty.merges(), terrain)
  reports_agree(merged, month, terrain, policy)
  amounts_agree(merged, month, terrain, policy)
}

// The laws above are written in terms of these definitions.

spec fn have_same_settings(a: Verifier, b: Verifier) -> Bool {
  have_same_ensemble(a, b) and identical(a.description(), b.description())
}

spec fn have_same_ensemble(a: Verifier, b: Verifier) -> Bool {
  a.member_count == b.member_count and identical(a.event_list(), b.event_list())
}

spec fn are_reordered(a: [Case], b: [Case]) -> Bool {
  a.size == b.size and every i in 0..a.size { is_reordered(a[i], b[i]) }
}

spec fn is_reordered(a: Case, b: Case) -> Bool {
  a.terrain == b.terrain
    and identical(a.observed, b.observed)
    and is_permutation(a.members, b.members)
}

spec fn complete_ones(all: [Case]) -> [Case] {
  all.filter(case => cases.is_complete(case.observed, case.members))
}

// The same merges, at the places that they have among the complete cases.
spec fn merges_of_complete_ones(all: [Case], merges: Merges) -> Merges {
  :merged(earlier, start, end, others) = merges else return :unmerged
  if not merges.fit(all.size) { return :unmerged }

  :merged(
    merges_of_complete_ones(all[..start], earlier),
    complete_ones(all[..start]).size,
    complete_ones(all[..end]).size,
    merges_of_complete_ones(all[start..end], others),
  )
}

spec fn compared_ones(all: [Case], terrain: Terrain, dry_limit: Limit?) -> [Case] {
  all.filter(case => is_compared_in(case, terrain, dry_limit))
}

spec fn agree_but_for_errors(a: Report, b: Report) -> Bool {
  identical(Report { ..a, errors: none }, Report { ..b, errors: none })
}
