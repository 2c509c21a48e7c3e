// All that's known about the groups of stations, and the loop that adds a batch to them.
part proofs/group

import ./amounts { AmountTally, Amounts, diagnose_amounts }
import ./batch { Batch, MemberCount, medium, narrow, wide }
import ./block
import ./cases {
  Case, are_complete, column, count_complete, count_missing, count_tied, rows_are_members,
}
import ./description { Description }
import ./errors { ErrorTally, Errors, are_errors }
import ./events { Event, EventTally, Outcomes, Slot }
import ./lanes
import ./moments { Merges, sums_of }
import ./part { Part }
import ./plan { Plan }
import ./policy { Policy }
import ./ranks { Rank, RankCount, RankTally }
import ./readings { Readings }
import ./terrain { Terrain, terrain_count }

// The arrays are in the order of Terrain's cases.
pub type Groups {
  pub readonly description: Description,

  // Every case that has been added or merged in, in order, as it was given and as it was read, and
  // where the merges were. Only claims use these, so they take no memory.
  pub readonly raw_cases: ProofOnly<List<Case>> = proof_only([]),
  pub readonly cases: ProofOnly<List<Case>> = proof_only([]),
  pub readonly merges: ProofOnly<Merges> = proof_only(:unmerged),

  pub readonly ranks: RankTally,
  pub readonly events: EventTally,
  error_tally: ErrorTally = ErrorTally.new(),
  amount_tally: AmountTally = AmountTally.new(),
  pub readonly skipped: [Int; terrain_count] = [0; terrain_count],
  pub readonly out_of_range: [Int; terrain_count] = [0; terrain_count],
}
  claim @events.member_count == @ranks.member_count
  claim every case in @cases { case.members.size == @ranks.member_count }
  claim has_ranks(@ranks, @cases)
  claim has_events(@events, @cases)
  claim @amount_tally.holds(@cases, @description.dry_limit)
  claim has_skipped(@skipped, @cases)
  claim @description.has_counts(@out_of_range, @raw_cases)
  claim @merges.fit(@cases.size)
  claim @error_tally.holds(@cases, @merges)

// Whether these are the earlier groups, with some more cases.
pub spec fn Groups.extends(self, earlier: Groups, cases: [Case]) -> Bool {
  identical(@cases, earlier.cases + cases)
    and identical(@merges, earlier.merges)
    and @ranks.member_count == earlier.ranks.member_count
    and identical(@events.limits, earlier.events.limits)
    and identical(@description, earlier.description)
}

// The same, for cases that had yet to be read.
pub spec fn Groups.extends_raw(self, earlier: Groups, raw: [Case]) -> Bool {
  identical(@raw_cases, earlier.raw_cases + raw) and @extends(earlier, @description.read_cases(raw))
}

pub fn Groups.new(member_count: MemberCount, events: [Event], description: Description) -> Groups {
  claim result.cases.is_empty() and result.raw_cases.is_empty() and result.merges is :unmerged
  claim identical(result.description, description)
  claim result.ranks.member_count == member_count and result.events.is_for(events)

  Groups {
    description,
    ranks: RankTally.new(member_count),
    events: EventTally.new(member_count, events),
  }
}

pub fn Groups.rank_counts(self, terrain: Terrain) -> List<RankCount> {
  claim ranks.are_rank_counts(result, @cases, terrain)
  claim result.sum(count => count.cases) == count_complete(@cases, terrain)

  counts = @ranks.counts(terrain)
  proof {
    prove every case in @cases {
      if case.is_counted_in(terrain) { ranks.is_listed(counts, rank_of(case)) }
    }

    ranks_add_up(counts, @cases, terrain)
  }

  counts
}

// Whether no case has been counted or skipped.
pub fn Groups.is_empty(self) -> Bool {
  claim result == @cases.is_empty()

  Terrain.all.all(terrain => @skipped[Int(terrain)] == 0 and @rank_counts(terrain).is_empty())
}

// `event` is the one that was at `index` when the groups were made.
pub fn Groups.outcomes(self, index: Size, event: Event, terrain: Terrain) -> List<Outcomes> {
  proved require index < @events.limits.size and event.is_divided_by(@events.limits[index])

  claim result.size == @ranks.member_count + 1
  claim events.are_outcomes(result, event, @cases, terrain)
  claim result.sum(row => row.happened) == events.count_observed(event, @cases, terrain)

  outcomes = @events.outcomes(index, event, terrain)
  proof {
    prove every voters, row in outcomes {
      row.cases == events.count_with_votes(event, @cases, terrain, voters)
        and row.happened == events.count_observed_with_votes(event, @cases, terrain, voters)
    } by {
      row_is_plain(@events, @cases, row, index, event, terrain, voters)
    }

    outcomes_add_up(outcomes, event, @cases, terrain)
  }

  outcomes
}

// Returns none if there's no dry limit.
pub fn Groups.amounts(self, terrain: Terrain, policy: Policy) -> Amounts? {
  claim (result is none) == (@description.dry_limit is none)
  claim if result is some(found) {
    found.are_of(@cases, terrain, @description.dry_limit, @ranks.member_count)
      and found.bias == diagnose_amounts(found.compared, found.lower_half, found.upper_half, policy)
  }

  limit = try @description.dry_limit
  @amount_tally.amounts(terrain, @ranks.member_count, policy, @cases, proof_only(limit))
}

// `case_count` is the number of cases that the terrain's ranks hold.
pub fn Groups.errors(self, terrain: Terrain, case_count: Int) -> Errors? {
  claim are_errors(result, sums_of(@cases, @merges, terrain), case_count, @ranks.member_count)

  @error_tally.errors(terrain, case_count, @ranks.member_count)
}

// Adds all that the other groups have tallied, terrain by terrain.
pub fn Groups.merge(edit self, other: Groups) {
  proved require other.ranks.member_count == @ranks.member_count
  proved require @events.divides_like(other.events) and other.description == @description

  claim identical(@cases, old @cases + other.cases)
  claim identical(@raw_cases, old @raw_cases + other.raw_cases)
  claim identical(@merges, Merges.merged(old @merges, old @cases.size, @cases.size, other.merges))
  claim @ranks.member_count == old @ranks.member_count
  claim identical(@events.limits, old @events.limits) and identical(@description, old @description)

  @ranks.merge(other.ranks)
  @events.merge(other.events)
  @error_tally.merge(other.error_tally)
  @amount_tally.merge(other.amount_tally)
  for index in 0..terrain_count {
    @skipped[index] += other.skipped[index]
    @out_of_range[index] += other.out_of_range[index]
  }

  proof {
    description.equal_ones_read_alike(@description, other.description, other.raw_cases)
    moments.sums_merge(@cases, @merges, other.cases, other.merges)
    events_merge(old @events, other.events, @events, @cases, other.cases)
    amounts.equal_limits_hold_alike(
      other.amount_tally, other.cases, other.description.dry_limit, @description.dry_limit,
    )
  }

  @merges = proof_only(:merged(@merges, @cases.size, @cases.size + other.cases.size, other.merges))
  @cases = proof_only(@cases + other.cases)
  @raw_cases = proof_only(@raw_cases + other.raw_cases)
}

// How many parts are measured before they're added, which bounds the memory that a batch needs.
const parts_at_once = 32

// Adds each case to its terrain's group, or counts it as skipped there if it has a missing value.
pub fn Groups.add(edit self, batch: Batch) {
  proved require batch.fits(@ranks.member_count)

  claim @extends_raw(old self, batch.cases())

  plan = Plan.new(batch.observed.size, batch.members.size) else return @add_directly(batch)
  var first: Size = 0
  while first < plan.part_count {
    invariant @extends_raw(old self, batch.cases()[..plan.start_of(first)])

    count = min(parts_at_once, plan.part_count - first)
    @add_parts(plan.measure(batch, first, count, @events.limits, @description), batch)
    first += count
  }
}

// Adds a batch that has no missing value, without a pass to look for them first. Returns false, and
// changes nothing, if there is one or the batch doesn't suit parts.
pub fn Groups.try_add_complete(edit self, batch: Batch) -> Bool {
  proved require batch.fits(@ranks.member_count)

  claim if result {
    @extends_raw(old self, batch.cases()) and are_complete(@description.read_cases(batch.cases()))
  } else {
    identical(self, old self)
  }

  plan = Plan.new(batch.observed.size, batch.members.size) else return false

  // A large batch isn't measured all at once, so it goes into a copy of the tallies.
  spec before = self
  if plan.part_count > parts_at_once {
    var draft = copy self
    draft.add(batch)
    if draft.skipped != @skipped { return false }
    self = draft

    // Nothing more was skipped, so nothing was missing.
    proof none_missing(before, self, @description.read_cases(batch.cases()))
    return true
  }

  parts = plan.measure(batch, 0, plan.part_count, @events.limits, @description)
  if parts.any(part => part.skipped.any(count => count > 0)) { return false }
  @add_parts(parts, batch)

  // Nothing more was skipped, so nothing was missing.
  proof none_missing(before, self, @description.read_cases(batch.cases()))
  true
}

// The parts follow each other in the batch.
fn Groups.add_parts(edit self, parts: [Part], batch: Batch) {
  proved require parts.size > 0 and batch.fits(@ranks.member_count)
  proved require every part in parts {
    part.member_count == @ranks.member_count and part.is_of(batch, @events.limits, @description)
  }

  proved require every i in 1..parts.size {
    parts[i].start == parts[i - 1].start + parts[i - 1].size
  }

  claim parts[0].start <= end_of(parts, parts.size) <= batch.cases().size
  claim @extends_raw(old self, batch.cases()[parts[0].start..end_of(parts, parts.size)])
  claim if every part in parts { skips_none(part) } { @skipped == old @skipped }

  for index, part in parts {
    // Each part takes up where the one before it ended.
    invariant @extends_raw(old self, batch.cases()[parts[0].start..end_of(parts, index)])

    if parts.get(index + 1) is some(next) { next.prefetch() }
    @add_part(part, batch)
  }
}

simd fn Groups.add_part(edit self, part: Part, batch: Batch) {
  proved require batch.fits(@ranks.member_count)
  proved require part.member_count == @ranks.member_count
    and part.is_of(batch, @events.limits, @description)

  spec raw = batch.cases()[part.start..part.start + part.size]

  claim @extends_raw(old self, raw)
  claim if skips_none(part) { @skipped == old @skipped }

  spec added = @description.read_cases(raw)

  terrains = batch.terrains[part.start..part.start + part.size]
  @error_tally.add_run(terrains, part.errors(), part.variances())
  proof errors.run_adds_cases(terrains, part.errors(), part.variances(), @cases, @merges, added)
  proof part.shows(added, @events.limits)
  add_ranks(edit @ranks, part)
  for index, skipped in part.skipped { @skipped[index] += skipped }
  for index, count in part.out_of_range { @out_of_range[index] += count }
  @events.add_counts(part.event_counts())
  @amount_tally.add(part.compared)
  proof {
    amounts.tally_takes(
      old @amount_tally,
      @amount_tally,
      part.compared,
      @cases,
      added,
      @description.dry_limit,
    )
    prove has_ranks(@ranks, @cases + added)
    prove has_events(@events, @cases + added)
    prove has_skipped(@skipped, @cases + added)
  }

  @cases = proof_only(@cases + added)
  @raw_cases = proof_only(@raw_cases + raw)
}

inline fn add_ranks(edit tally: RankTally, part: Part) {
  proved require part.member_count == tally.member_count
  proved require every cell in part.other_cells { ranks.is_later_cell(tally.member_count, cell) }

  claim tally.member_count == old tally.member_count
  claim every rank: Rank {
    if rank.fits(tally.member_count) {
      tally.cases_at(rank) == (old tally).cases_at(rank) + part.cases_at(rank)
    }
  }

  tally.add_counts(part.rank_counts())
  spec before = tally
  for cell in part.other_cells {
    invariant tally.member_count == before.member_count

    tally.add_cell(cell)
  }
}

// Adds the cases to the tallies one by one, for a tiny batch or a huge ensemble.
fn Groups.add_directly(edit self, batch: Batch) {
  proved require batch.fits(@ranks.member_count)

  claim @extends_raw(old self, batch.cases())

  if not @description.changes_values() {
    proof @description.keeps_cases(batch.cases())
    @add_readings(batch)
    @raw_cases = proof_only(@raw_cases + batch.cases())
    return
  }

  // A huge ensemble is only copied a block at a time.
  var at: Size = 0
  while at < batch.observed.size {
    invariant at <= batch.observed.size and @extends_raw(old self, batch.cases()[..at])

    size = min(wide, batch.observed.size - at)
    run = Readings.new(batch, at, size, @description)
    members = run.members()
    proof run.shows(members, batch, at, size, @description)
    @add_readings(Batch { terrains: run.terrains, observed: run.observed, members })
    for index, count in run.out_of_range { @out_of_range[index] += count }
    @raw_cases = proof_only(@raw_cases + batch.cases()[at..at + size])
    at += size
  }
}

// The batch's values are taken as they are.
simd fn Groups.add_readings(edit self, batch: Batch) {
  proved require batch.fits(@ranks.member_count)

  claim @extends(old self, batch.cases())

  var at: Size = 0
  @add_blocks<wide>(batch, edit at)
  @add_blocks<medium>(batch, edit at)
  @add_blocks<narrow>(batch, edit at)
  @add_blocks<1>(batch, edit at)
}

inline fn Groups.add_blocks<n>(edit self, batch: Batch, edit at: Size) {
  proved require batch.fits(@ranks.member_count) and at <= batch.observed.size

  claim old at <= at <= batch.observed.size < at + n
  claim @extends(old self, batch.cases()[old at..at])

  while at + n <= batch.observed.size {
    @add_block<n>(batch, at)
    at += n
  }
}

inline fn Groups.add_block<n>(edit self, batch: Batch, at: Size) {
  proved require batch.fits(@ranks.member_count) and at + n <= batch.observed.size

  spec added = batch.cases()[at..at + n]

  claim @extends(old self, added)

  Batch { terrains, observed, members } = batch
  measures = block.measure<n, 0>(members, observed, [], at, at + n)
  prove every k, case in added {
    identical(case, Case {
      terrain: terrains[at + k],
      observed: observed[at + k],
      members: column(members, at + k),
    })
  }

  for k, terrain in terrains[at..at + n] {
    invariant @ranks.member_count == old @ranks.member_count
    invariant has_ranks(@ranks, @cases + added[..k])
    invariant has_skipped(@skipped, @cases + added[..k])
    invariant @error_tally.holds(@cases + added[..k], @merges)

    spec before = (@ranks, @error_tally)
    prove identical(@cases + added[..k + 1], @cases + added[..k] + [added[k]])
    proof rows_are_members(members, at + k)
    error = measures.error[k]
    if error.is_finite() {
      @ranks.add(terrain, measures.below[k], measures.tied[k])
      @error_tally.add(terrain, error, measures.variance[k])
    } else {
      @skipped[Int(terrain)] += 1
    }

    proof {
      ranks_take_case(before.0, @ranks, @cases + added[..k], added[k])
      errors.tally_takes_case(before.1, @error_tally, @cases + added[..k], @merges, added[k])
    }
  }

  for index in 0..@events.limits.size {
    invariant @events.member_count == old @events.member_count
      and identical(@events.limits, old @events.limits)
    invariant has_events_up_to(@events, @cases, added, index, 0)

    under = block.count_under<n>(members, @events.limits[index], at)
    for k, terrain in terrains[at..at + n] {
      invariant @events.member_count == old @events.member_count
        and identical(@events.limits, old @events.limits)
      invariant has_events_up_to(@events, @cases, added, index, k)

      spec before = @events
      if measures.error[k].is_finite() { @events.add(index, terrain, under[k], observed[at + k]) }
      proof {
        rows_are_members(members, at + k)
        events_take_case(before, @events, @cases, added, index, k)
      }
    }
  }

  if @description.dry_limit is some(limit) {
    compared = amounts.compare(batch, at, n, limit)
    @amount_tally.add(compared)
    proof amounts.tally_takes(old @amount_tally, @amount_tally, compared, @cases, added, limit)
  }

  @cases = proof_only(@cases + added)
}
