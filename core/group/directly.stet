// The way to add a batch that doesn't suit parts, because it's tiny or the ensemble is huge.
part of group

// Adds the cases to the tallies one by one.
fn Groups.add_directly(edit self, batch: Batch) {
  proved require batch.fits(@ranks.member_count)

  claim @extends_raw(old self, batch.cases())

  // A huge ensemble is only copied a block at a time.
  var at: Size = 0
  while at < batch.observed.size {
    invariant at <= batch.observed.size and @extends_raw(old self, batch.cases()[..at])

    size = min(wide, batch.observed.size - at)
    out_of_range = with_readings(batch, at, size, copy @description, (readings, start) => {
      @add_readings(readings, start, start + size)
    })

    // Without this step, the proof needs a long search.
    prove @description.has_counts(out_of_range, batch.cases()[at..at + size])
    for index, count in out_of_range { @out_of_range[index] += count }
    @raw_cases = proof_only(@raw_cases + batch.cases()[at..at + size])
    at += size
  }
}

// Adds the cases in `start..end`, whose values are taken as they are.
simd fn Groups.add_readings(edit self, batch: Batch, start: Size, end: Size) {
  proved require batch.fits(@ranks.member_count) and start <= end <= batch.observed.size

  claim @extends(old self, batch.cases()[start..end])

  var at = start
  @add_blocks<wide>(batch, edit at, end)
  @add_blocks<medium>(batch, edit at, end)
  @add_blocks<narrow>(batch, edit at, end)
  @add_blocks<1>(batch, edit at, end)
}

inline fn Groups.add_blocks<n>(edit self, batch: Batch, edit at: Size, end: Size) {
  proved require batch.fits(@ranks.member_count) and at <= end <= batch.observed.size

  claim old at <= at <= end < at + n
  claim @extends(old self, batch.cases()[old at..at])

  while at + n <= end {
    @add_block<n>(batch, at)
    at += n
  }
}

inline fn Groups.add_block<n>(edit self, batch: Batch, at: Size) {
  proved require batch.fits(@ranks.member_count) and at + n <= batch.observed.size

  spec added = batch.cases()[at..at + n]

  claim @extends(old self, added)

  Batch { terrains, observed, members } = batch
  measures = block.measure<n, 0>(members, observed, [], at, at + n)
  prove every k, case in added {
    identical(case, Case {
      terrain: terrains[at + k],
      observed: observed[at + k],
      members: column(members, at + k),
    })
  }

  for k, terrain in terrains[at..at + n] {
    invariant @ranks.member_count == old @ranks.member_count
    invariant has_ranks(@ranks, @cases + added[..k])
    invariant has_skipped(@skipped, @cases + added[..k])
    invariant @error_tally.holds(@cases + added[..k], @merges)

    spec before = (@ranks, @error_tally)
    prove identical(@cases + added[..k + 1], @cases + added[..k] + [added[k]])
    proof rows_are_members(members, at + k)
    error = measures.error[k]
    if error.is_finite() {
      @ranks.add(terrain, measures.below[k], measures.tied[k])
      @error_tally.add(terrain, error, measures.variance[k])
    } else {
      @skipped[Int(terrain)] += 1
    }

    proof {
      ranks_take_case(before.0, @ranks, @cases + added[..k], added[k])
      errors.tally_takes_case(before.1, @error_tally, @cases + added[..k], @merges, added[k])
    }
  }

  for index in 0..@events.limits.size {
    invariant @events.member_count == old @events.member_count
      and identical(@events.limits, old @events.limits)
    invariant has_events_up_to(@events, @cases, added, index, 0)

    under = block.count_under<n>(members, @events.limits[index], at)
    for k, terrain in terrains[at..at + n] {
      invariant @events.member_count == old @events.member_count
        and identical(@events.limits, old @events.limits)
      invariant has_events_up_to(@events, @cases, added, index, k)

      spec before = @events
      if measures.error[k].is_finite() { @events.add(index, terrain, under[k], observed[at + k]) }
      proof {
        rows_are_members(members, at + k)
        events_take_case(before, @events, @cases, added, index, k)
      }
    }
  }

  if @description.dry_limit is some(limit) {
    compared = amounts.compare(batch, at, n, limit)
    @amount_tally.add(compared)
    proof amounts.tally_takes(old @amount_tally, @amount_tally, compared, @cases, added, limit)
  }

  @cases = proof_only(@cases + added)
}
