// The usual way to add a batch: it's cut into parts, which are measured and then added in order.
part of group

// How many parts are measured before they're added, which bounds the memory that a batch needs.
const parts_at_once = 32

fn Groups.add_in_parts(edit self, batch: Batch, plan: Plan) {
  proved require batch.fits(@ranks.member_count)
  proved require plan.size == batch.observed.size and plan.member_count == batch.members.size

  claim @extends_raw(old self, batch.cases())

  var first: Size = 0
  while first < plan.part_count {
    invariant @extends_raw(old self, batch.cases()[..plan.start_of(first)])

    count = min(parts_at_once, plan.part_count - first)
    @add_parts(plan.measure(batch, first, count, @events.limits, @description), batch)
    first += count
  }
}

// Adds a batch that has no missing value, without a pass to look for them first. Returns false, and
// changes nothing, if there is one or the batch doesn't suit parts.
pub fn Groups.try_add_complete(edit self, batch: Batch) -> Bool {
  proved require batch.fits(@ranks.member_count)

  claim if result {
    @extends_raw(old self, batch.cases()) and are_complete(@description.read_cases(batch.cases()))
  } else {
    identical(self, old self)
  }

  plan = Plan.new(batch.observed.size, batch.members.size) else return false

  // A large batch isn't measured all at once, so it goes into a copy of the tallies.
  spec before = self
  if plan.part_count > parts_at_once {
    var draft = copy self
    draft.add(batch)
    if draft.skipped != @skipped { return false }
    self = draft

    // Nothing more was skipped, so nothing was missing.
    proof none_missing(before, self, @description.read_cases(batch.cases()))
    return true
  }

  parts = plan.measure(batch, 0, plan.part_count, @events.limits, @description)
  if parts.any(part => part.skipped.any(count => count > 0)) { return false }
  @add_parts(parts, batch)

  // Nothing more was skipped, so nothing was missing.
  proof none_missing(before, self, @description.read_cases(batch.cases()))
  true
}

// The parts follow each other in the batch.
fn Groups.add_parts(edit self, parts: [Part], batch: Batch) {
  proved require parts.size > 0 and batch.fits(@ranks.member_count)
  proved require every part in parts {
    part.member_count == @ranks.member_count and part.is_of(batch, @events.limits, @description)
  }

  proved require every i in 1..parts.size {
    parts[i].start == parts[i - 1].start + parts[i - 1].size
  }

  claim parts[0].start <= end_of(parts, parts.size) <= batch.cases().size
  claim @extends_raw(old self, batch.cases()[parts[0].start..end_of(parts, parts.size)])
  claim if every part in parts { skips_none(part) } { @skipped == old @skipped }

  for index, part in parts {
    // Each part takes up where the one before it ended.
    invariant @extends_raw(old self, batch.cases()[parts[0].start..end_of(parts, index)])

    if parts.get(index + 1) is some(next) { next.prefetch() }
    @add_part(part, batch)
  }
}

simd fn Groups.add_part(edit self, part: Part, batch: Batch) {
  proved require batch.fits(@ranks.member_count)
  proved require part.member_count == @ranks.member_count
    and part.is_of(batch, @events.limits, @description)

  spec raw = batch.cases()[part.start..part.start + part.size]

  claim @extends_raw(old self, raw)
  claim if skips_none(part) { @skipped == old @skipped }

  spec added = @description.read_cases(raw)

  terrains = batch.terrains[part.start..part.start + part.size]
  @error_tally.add_run(terrains, part.errors(), part.variances())
  proof errors.run_adds_cases(terrains, part.errors(), part.variances(), @cases, @merges, added)
  proof part.shows(added, @events.limits)
  add_part_ranks(edit @ranks, part)
  for index, skipped in part.skipped { @skipped[index] += skipped }
  for index, count in part.out_of_range { @out_of_range[index] += count }
  @events.add_counts(part.event_counts())
  @amount_tally.add(part.compared)
  proof {
    amounts.tally_takes(
      old @amount_tally,
      @amount_tally,
      part.compared,
      @cases,
      added,
      @description.dry_limit,
    )
    prove has_ranks(@ranks, @cases + added)
    prove has_events(@events, @cases + added)
    prove has_skipped(@skipped, @cases + added)
  }

  @cases = proof_only(@cases + added)
  @raw_cases = proof_only(@raw_cases + raw)
}

inline fn add_part_ranks(edit tally: RankTally, part: Part) {
  proved require part.member_count == tally.member_count
  proved require every cell in part.other_cells { ranks.is_later_cell(tally.member_count, cell) }

  claim tally.member_count == old tally.member_count
  claim every rank: Rank {
    if rank.fits(tally.member_count) {
      tally.cases_at(rank) == (old tally).cases_at(rank) + part.cases_at(rank)
    }
  }

  tally.add_counts(part.rank_counts())
  spec before = tally
  for cell in part.other_cells {
    invariant tally.member_count == before.member_count

    tally.add_cell(cell)
  }
}
