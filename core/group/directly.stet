// The way to add a batch that doesn't suit parts, because it's tiny or the ensemble is huge.
part of group

// Adds the cases to the tallies one by one.
fn Groups.add_directly(edit self, batch: Batch) {
  proved require batch.fits(@ranks.member_count)

  claim @extends_raw(old self, batch.cases())

  // With nothing to copy, there's no need to cut the batch up.
  if not @description.changes_values() {
    // The raw cases are their own readings.
    proof @description.keeps_cases(batch.cases())
    @add_readings(batch, 0, batch.observed.size)
    @raw_cases = proof_only(@raw_cases + batch.cases())
    return
  }

  // A huge ensemble is only copied a block at a time.
  var at: Size = 0
  while at < batch.observed.size {
    invariant at <= batch.observed.size and @extends_raw(old self, batch.cases()[..at])

    size = min(wide, batch.observed.size - at)
    out_of_range = with_readings(batch, at, size, copy @description, (readings, start) => {
      @add_readings(readings, start, start + size)
    })

    // Without this step, the proof needs a long search.
    prove @description.has_counts(out_of_range, batch.cases()[at..at + size])
    for index, count in out_of_range { @out_of_range[index] += count }
    @raw_cases = proof_only(@raw_cases + batch.cases()[at..at + size])
    at += size
  }
}

// Adds the cases in `start..end`, whose values are taken as they are.
simd fn Groups.add_readings(edit self, batch: Batch, start: Size, end: Size) {
  proved require batch.fits(@ranks.member_count) and start <= end <= batch.observed.size

  claim @extends(old self, batch.cases()[start..end])

  var at = start
  @add_blocks<wide>(batch, edit at, end)
  @add_blocks<medium>(batch, edit at, end)
  @add_blocks<narrow>(batch, edit at, end)
  @add_blocks<1>(batch, edit at, end)
}

inline fn Groups.add_blocks<n>(edit self, batch: Batch, edit at: Size, end: Size) {
  proved require batch.fits(@ranks.member_count) and at <= end <= batch.observed.size

  claim old at <= at <= end < at + n
  claim @extends(old self, batch.cases()[old at..at])

  while at + n <= end {
    @add_block<n>(batch, at)
    at += n
  }
}

inline fn Groups.add_block<n>(edit self, batch: Batch, at: Size) {
  proved require batch.fits(@ranks.member_count) and at + n <= batch.observed.size

  spec added = batch.cases()[at..at + n]

  claim @extends(old self, added)

  terrains = batch.terrains[at..at + n]
  measures = block.measure<n, 0>(batch.members, batch.observed, [], at, at + n)
  prove every k, case in added { is_measured(case, terrains[k], measures, k) } by {
    rows_are_members(batch.members, at + k)
  }

  count_or_skip<n>(
    edit @ranks,
    edit @error_tally,
    edit @skipped,
    terrains,
    measures,
    @cases,
    @merges,
    proof_only(added),
  )
  add_block_events<n>(edit @events, batch, at, measures, @cases)
  add_block_amounts<n>(edit @amount_tally, batch, at, @description.dry_limit, @cases)
  @cases = proof_only(@cases + added)
}

// Each of these brings tallies that hold the `earlier` cases up to date with a block.

// Gives each case its rank and its errors, or counts it as skipped if it has a missing value. A
// loop for each of the three tallies would be slower.
inline fn count_or_skip<n>(
  edit rank_tally: RankTally,
  edit error_tally: ErrorTally,
  edit skipped: [Int; terrain_count],
  terrains: [Terrain],
  measures: Measures<n, 0>,
  earlier: ProofOnly<List<Case>>,
  merges: ProofOnly<Merges>,
  added: ProofOnly<List<Case>>,
) {
  proved require has_ranks(rank_tally, earlier) and has_skipped(skipped, earlier)
  proved require merges.fit(earlier.size) and error_tally.holds(earlier, merges)
  proved require are_measured(added, terrains, measures)

  claim rank_tally.member_count == old rank_tally.member_count
  claim has_ranks(rank_tally, earlier + added) and has_skipped(skipped, earlier + added)
  claim error_tally.holds(earlier + added, merges)

  for k, terrain in terrains {
    invariant has_ranks(rank_tally, earlier + added[..k])
    invariant has_skipped(skipped, earlier + added[..k])
    invariant error_tally.holds(earlier + added[..k], merges)

    spec before = rank_tally
    error = measures.error[k]
    if error.is_finite() {
      rank_tally.add(terrain, measures.below[k], measures.tied[k])
      error_tally.add(terrain, error, measures.variance[k])
    } else {
      skipped[Int(terrain)] += 1
    }

    proof ranks_take_case(before, rank_tally, earlier + added[..k], added[k])
  }
}

inline fn add_block_events<n>(
  edit tally: EventTally,
  batch: Batch,
  at: Size,
  measures: Measures<n, 0>,
  earlier: ProofOnly<List<Case>>,
) {
  proved require batch.fits(tally.member_count) and at + n <= batch.observed.size

  spec added = batch.cases()[at..at + n]

  proved require has_events(tally, earlier)
  proved require are_measured(added, batch.terrains[at..at + n], measures)

  claim tally.member_count == old tally.member_count and identical(tally.limits, old tally.limits)
  claim has_events(tally, earlier + added)

  Batch { terrains, observed, members } = batch
  prove every k, case in added {
    identical(case.observed, observed[at + k]) and identical(case.members, column(members, at + k))
  }

  for index in 0..tally.limits.size {
    invariant has_events_up_to(tally, earlier, added, index, 0)

    under = block.count_under<n>(members, tally.limits[index], at)
    for k, terrain in terrains[at..at + n] {
      invariant has_events_up_to(tally, earlier, added, index, k)

      spec before = tally
      if measures.error[k].is_finite() { tally.add(index, terrain, under[k], observed[at + k]) }
      proof {
        rows_are_members(members, at + k)
        events_take_case(before, tally, earlier, added, index, k)
      }
    }
  }
}

inline fn add_block_amounts<n>(
  edit tally: AmountTally,
  batch: Batch,
  at: Size,
  dry_limit: Limit?,
  earlier: ProofOnly<List<Case>>,
) {
  proved require batch.fits(batch.members.size) and at + n <= batch.observed.size
  proved require tally.holds(earlier, dry_limit)

  spec added = batch.cases()[at..at + n]

  claim tally.holds(earlier + added, dry_limit)

  limit = dry_limit else return
  compared = amounts.compare(batch, at, n, limit)
  tally.add(compared)
  proof amounts.tally_takes(old tally, tally, compared, earlier, added, dry_limit)
}
