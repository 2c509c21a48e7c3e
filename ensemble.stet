// Checks whether an ensemble of weather forecasts is as uncertain as it should be.
//
// A case is one observation, at one station and time, along with each member's forecast of it. Make
// a Verifier for each quantity and lead time, add cases to it in batches, and ask for its reports.

pub module

import ./core/amounts
import ./core/batch { Batch }
import ./core/cases { cases_of, count_complete, count_missing, count_tied }
import ./core/description { first_missing }
import ./core/diagnosis
import ./core/errors
import ./core/events
import ./core/group
import ./core/moments { sums_of }
import ./core/policy
import ./core/ranks
import ./core/report
import ./core/terrain

pub type Case = cases.Case
pub type Merges = moments.Merges
pub type Terrain = terrain.Terrain
pub type MemberCount = batch.MemberCount
pub type Description = description.Description
pub type Step = description.Step
pub type Limit = description.Limit
pub type RankCount = ranks.RankCount
pub type Errors = errors.Errors
pub type Amounts = amounts.Amounts
pub type Event = events.Event
pub type Comparison = events.Comparison
pub type Threshold = events.Threshold
pub type Outcomes = events.Outcomes
pub type Scores = events.Scores
pub type Policy = policy.Policy
pub type Factor = policy.Factor
pub type Diagnosis = diagnosis.Diagnosis
pub type Bias = diagnosis.Bias
pub type Confidence = diagnosis.Confidence
pub type Report = report.Report
pub type EventReport = report.EventReport

// For temperatures in degrees Celsius.
pub const frost: Event = Event { name: "frost", when: :below, threshold: 0.0 }

// Why a batch was refused. Cases and members are numbered from 0.
pub type BadBatch =
  | member_count(expected: Int, found: Int)
  | terrain_count(expected: Int, found: Int)
  | member_size(member: Int, expected: Int, found: Int)
  | missing_observation(case: Int)
  | missing_forecast(member: Int, case: Int)
  | observation_out_of_range(case: Int)
  | forecast_out_of_range(member: Int, case: Int)

BadBatch is Shown {
  fn text(self) -> Text {
    match self {
      :member_count(expected, found) => "expected {expected} members, but got {found}"
      :terrain_count(expected, found) => "expected {expected} terrains, but got {found}"
      :member_size(member, expected, found) =>
        "expected {expected} values from member {member}, but got {found}"
      :missing_observation(case) => "the observation of case {case} is NaN or infinite"
      :missing_forecast(member, case) => "member {member} of case {case} is NaN or infinite"
      :observation_out_of_range(case) => "the observation of case {case} is out of range"
      :forecast_out_of_range(member, case) => "member {member} of case {case} is out of range"
    }
  }
}

// Why a merge was refused. It's the receiver's member count that's expected.
pub type BadMerge = member_count(expected: Int, found: Int) | events_differ | descriptions_differ

BadMerge is Shown {
  fn text(self) -> Text {
    match self {
      :member_count(expected, found) => "expected {expected} members, but got {found}"
      :events_differ => "the events differ"
      :descriptions_differ => "the descriptions differ"
    }
  }
}

// Keeps tallies and sums, and none of the cases themselves.
pub type Verifier {
  pub readonly member_count: MemberCount,
  events: List<Event>,
  groups: group.Groups,
}
  claim @groups.ranks.member_count == @member_count and @groups.events.is_for(@events)
  claim identical(@groups.cases, @groups.description.read_cases(@groups.raw_cases))

pub fn Verifier.new(
  member_count: MemberCount,
  events: [Event] = [],
  description: Description = Description {},
) -> Verifier {
  claim result.cases().is_empty() and result.raw_cases().is_empty()
  claim result.merges() is :unmerged
  claim identical(result.description(), description)
  claim result.member_count == member_count and identical(result.event_list(), events)

  Verifier { member_count, events, groups: group.Groups.new(member_count, events, description) }
}

// Adds a batch. Case i is `observed[i]`, at a station in `terrains[i]`, and member m forecast
// `members[m][i]` for it. The whole batch is refused if any value is missing, which
// means NaN, infinite or out of range.
pub fn Verifier.add(edit self, terrains: [Terrain], observed: [F32], members: [[F32]])
    fails BadBatch {
  claim succeeds == (@fits(terrains, observed, members) and @is_complete(observed, members))
  claim if succeeds { @extends(old self, cases_of(terrains, observed, members)) }
  claim if fails { identical(self, old self) }

  @check_sizes(terrains, observed, members)
  batch = Batch { terrains, observed, members }
  if @groups.try_add_complete(batch) {
    proof values_are_complete(self, terrains, observed, members)
    return
  }

  // Either a value is missing, or the batch is tiny or the ensemble huge.
  if first_missing(observed, @groups.description) is some(case) {
    if observed[case].is_finite() { fail :observation_out_of_range(case) }
    fail :missing_observation(case)
  }

  for member, values in members {
    if first_missing(values, @groups.description) is some(case) {
      if values[case].is_finite() { fail :forecast_out_of_range(member, case) }
      fail :missing_forecast(member, case)
    }
  }

  @groups.add(batch)
}

// Like `add`, but leaves out each case whose observation or any of whose members is missing. A
// report says how many were left out.
pub fn Verifier.add_skipping_missing(
  edit self,
  terrains: [Terrain],
  observed: [F32],
  members: [[F32]],
) fails BadBatch {
  claim succeeds == @fits(terrains, observed, members)
  claim if succeeds { @extends(old self, cases_of(terrains, observed, members)) }
  claim if fails { identical(self, old self) }

  @check_sizes(terrains, observed, members)
  @groups.add(Batch { terrains, observed, members })
}

// Adds all that another verifier has tallied, so that reports cover the cases of both. The two need
// the same member count, the same events in the same order and, unless the other is empty, the same
// description.
pub fn Verifier.merge(edit self, other: Verifier) fails BadMerge {
  claim succeeds == @can_merge(other)
  claim if succeeds { @is_merge_of(old self, other) }
  claim if fails { identical(self, old self) }

  if other.member_count != @member_count { fail :member_count(@member_count, other.member_count) }
  if other.events != @events { fail :events_differ }

  // Tallies can't be rounded, cut to a range or compared again as this description would have them.
  if other.groups.description != @groups.description {
    if other.groups.is_empty() { return }
    fail :descriptions_differ
  }

  proof description.equal_ones_read_alike(@description(), other.description(), other.raw_cases())
  @groups.merge(other.groups)
}

// Reports on the cases that have been added or merged in so far for one group of stations.
pub fn Verifier.report(self, terrain: Terrain, policy: Policy = Policy {}) -> Report {
  // Each of the group's cases is either counted once, at its plain rank, or skipped.
  claim result.terrain == terrain
  claim result.cases == count_complete(@cases(), terrain)
  claim result.skipped == count_missing(@cases(), terrain)
  claim ranks.are_rank_counts(result.rank_counts, @cases(), terrain)
  claim result.rank_counts.sum(count => count.cases) == result.cases

  // A case is only said to be out of range if it was skipped.
  claim result.out_of_range == @description().count_out_of_range(@raw_cases(), terrain)
  claim result.out_of_range <= result.skipped

  // A tie is shared equally among the ranks that it could have.
  claim result.histogram.size == @member_count + 1
  claim ranks.is_histogram(result.histogram, result.rank_counts)

  // A bias can hide a wrong spread, so nobody is told to trust the spread until one is ruled out.
  claim if result.diagnosis.confidence is :about_right { result.diagnosis.bias is :unbiased }

  // Wide ties can hide any fault. So the ranks clear nothing if the observation ties with half of
  // the members or more in over 5% of the cases, leaving out those where it ties with them all.
  claim if 100 * count_tied(@cases(), terrain, @member_count.ceil_div(2), @member_count)
      > 5 * count_tied(@cases(), terrain, 0, @member_count) {
    result.diagnosis.bias is not :unbiased and result.diagnosis.confidence is not :about_right
  }

  // Spread and error come from the counted cases alone.
  claim errors.are_errors(
    result.errors,
    sums_of(@cases(), @merges(), terrain),
    result.cases,
    @member_count,
  )

  // With a dry limit, and only then, the compared cases are ranked among their wet members. They
  // get a verdict exactly when there are enough of them.
  claim (result.amounts is none) == (@description().dry_limit is none)
  claim if result.amounts is some(found) {
    found.are_of(@cases(), terrain, @description().dry_limit, @member_count)
      and (found.bias is not none)
        == (found.compared >= policy.min_events
          and F64(found.compared) >= F64(policy.min_events) * policy.cases_per_sample)
  }

  // No forecaster is told about the amount of rain where it hardly ever fell.
  claim if result.amounts is some(found) and found.bias is not none {
    @description().dry_limit is some(limit)
      and @cases().count(case => case.terrain == terrain and case.observed > limit)
        >= policy.min_events
  }

  // Each event's cases are counted by the members that forecast it.
  claim result.events.size == @events.size
  claim every index, each in result.events {
    identical(each.event, @events[index])
      and each.outcomes.size == @member_count + 1
      and events.are_outcomes(each.outcomes, each.event, @cases(), terrain)
  }

  // An event has a diagnosis exactly when this group has observed it often enough.
  claim every each in result.events {
    each.happened == each.outcomes.sum(row => row.happened)
      and each.happened == events.count_observed(each.event, @cases(), terrain)
      and (each.diagnosis is not none)
        == (each.happened >= policy.min_events
          and F64(each.happened) >= F64(policy.min_events) * policy.cases_per_sample)
  }

  // No forecaster is told about an event that the group's own stations hardly ever saw.
  claim every each in result.events {
    each.diagnosis is none
      or @cases().count(case => case.terrain == terrain and each.event.happens(case.observed))
        >= policy.min_events
  }

  // Nor about one that they saw on too few independent occasions. The margin is for rounding.
  claim every each in result.events {
    each.diagnosis is none
      or F64(each.happened) / policy.cases_per_sample >= F64(policy.min_events) * (1.0 - 1e-14)
  }

  proof description.out_of_range_is_missing(@description(), @raw_cases(), terrain)
  report.of(terrain, @groups, @events, policy)
}

fn Verifier.check_sizes(self, terrains: [Terrain], observed: [F32], members: [[F32]])
    fails BadBatch {
  if members.size != @member_count { fail :member_count(@member_count, members.size) }
  if terrains.size != observed.size { fail :terrain_count(observed.size, terrains.size) }
  for member, values in members {
    if values.size != observed.size { fail :member_size(member, observed.size, values.size) }
  }
}

// The claims above are written in terms of these definitions.

// Every case that the verifier has accepted, in order, along with those that it skipped.
pub spec fn Verifier.raw_cases(self) -> [Case] { @groups.raw_cases }

// The same cases, read as the description says.
pub spec fn Verifier.cases(self) -> [Case] { @groups.cases }

// Which of them were merged in.
pub spec fn Verifier.merges(self) -> Merges { @groups.merges }

pub spec fn Verifier.description(self) -> Description { @groups.description }
pub spec fn Verifier.event_list(self) -> [Event] { @events }

// Whether this is the earlier verifier, with some more cases.
pub spec fn Verifier.extends(self, earlier: Verifier, added: [Case]) -> Bool {
  identical(@raw_cases(), earlier.raw_cases() + added)
    and identical(@cases(), earlier.cases() + @description().read_cases(added))
    and identical(@merges(), earlier.merges())
    and @has_settings_of(earlier)
}

// Whether this is the earlier verifier, with the other's cases as its own description reads them.
pub spec fn Verifier.is_merge_of(self, earlier: Verifier, other: Verifier) -> Bool {
  merges = Merges.merged(earlier.merges(), earlier.cases().size, @cases().size, other.merges())
  identical(@raw_cases(), earlier.raw_cases() + other.raw_cases())
    and identical(@cases(), earlier.cases() + other.cases())
    and identical(other.cases(), @description().read_cases(other.raw_cases()))
    and (identical(@merges(), merges) or (other.cases().is_empty() and identical(self, earlier)))
    and @has_settings_of(earlier)
}

pub spec fn Verifier.has_settings_of(self, earlier: Verifier) -> Bool {
  identical(@description(), earlier.description())
    and @member_count == earlier.member_count
    and identical(@events, earlier.events)
}

pub spec fn Verifier.can_merge(self, other: Verifier) -> Bool {
  other.member_count == @member_count
    and other.events == @events
    and (other.description() == @description() or other.raw_cases().is_empty())
}

pub spec fn Verifier.fits(self, terrains: [Terrain], observed: [F32], members: [[F32]]) -> Bool {
  members.size == @member_count
    and terrains.size == observed.size
    and every values in members { values.size == observed.size }
}

pub spec fn Verifier.is_complete(self, observed: [F32], members: [[F32]]) -> Bool {
  (every value in observed { @description().reading(value).is_finite() })
    and every values in members {
      every value in values { @description().reading(value).is_finite() }
    }
}

proof fn values_are_complete(
  verifier: Verifier,
  terrains: [Terrain],
  observed: [F32],
  members: [[F32]],
) {
  require terrains.size == observed.size, every values in members { values.size == observed.size }
  require cases.are_complete(
    verifier.description().read_cases(cases_of(terrains, observed, members))
  )

  claim verifier.is_complete(observed, members)
}
