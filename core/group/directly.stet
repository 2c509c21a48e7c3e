// The way to add a batch that doesn't suit parts, because it's tiny or the ensemble is huge.
part of group

// Adds the cases to the tallies one by one.
fn Groups.add_directly(edit self, batch: Batch) {
  proved require batch.fits(@ranks.member_count)

  claim @extends_raw(old self, batch.cases())

  if not @description.changes_values() {
    proof @description.keeps_cases(batch.cases())
    @add_readings(batch)
    @raw_cases = proof_only(@raw_cases + batch.cases())
    return
  }

  // A huge ensemble is only copied a block at a time.
  var at: Size = 0
  while at < batch.observed.size {
    invariant at <= batch.observed.size and @extends_raw(old self, batch.cases()[..at])

    size = min(wide, batch.observed.size - at)
    run = Readings.new(batch, at, size, @description)
    members = run.members()
    proof run.shows(members, batch, at, size, @description)
    @add_readings(Batch { terrains: run.terrains, observed: run.observed, members })
    for index, count in run.out_of_range { @out_of_range[index] += count }
    @raw_cases = proof_only(@raw_cases + batch.cases()[at..at + size])
    at += size
  }
}

// The batch's values are taken as they are.
simd fn Groups.add_readings(edit self, batch: Batch) {
  proved require batch.fits(@ranks.member_count)

  claim @extends(old self, batch.cases())

  var at: Size = 0
  @add_blocks<wide>(batch, edit at)
  @add_blocks<medium>(batch, edit at)
  @add_blocks<narrow>(batch, edit at)
  @add_blocks<1>(batch, edit at)
}

inline fn Groups.add_blocks<n>(edit self, batch: Batch, edit at: Size) {
  proved require batch.fits(@ranks.member_count) and at <= batch.observed.size

  claim old at <= at <= batch.observed.size < at + n
  claim @extends(old self, batch.cases()[old at..at])

  while at + n <= batch.observed.size {
    @add_block<n>(batch, at)
    at += n
  }
}

inline fn Groups.add_block<n>(edit self, batch: Batch, at: Size) {
  proved require batch.fits(@ranks.member_count) and at + n <= batch.observed.size

  spec added = batch.cases()[at..at + n]

  claim @extends(old self, added)

  Batch { terrains, observed, members } = batch
  measures = block.measure<n, 0>(members, observed, [], at, at + n)
  prove every k, case in added {
    identical(case, Case {
      terrain: terrains[at + k],
      observed: observed[at + k],
      members: column(members, at + k),
    })
  }

  for k, terrain in terrains[at..at + n] {
    invariant @ranks.member_count == old @ranks.member_count
    invariant has_ranks(@ranks, @cases + added[..k])
    invariant has_skipped(@skipped, @cases + added[..k])
    invariant @error_tally.holds(@cases + added[..k], @merges)

    spec before = (@ranks, @error_tally)
    prove identical(@cases + added[..k + 1], @cases + added[..k] + [added[k]])
    proof rows_are_members(members, at + k)
    error = measures.error[k]
    if error.is_finite() {
      @ranks.add(terrain, measures.below[k], measures.tied[k])
      @error_tally.add(terrain, error, measures.variance[k])
    } else {
      @skipped[Int(terrain)] += 1
    }

    proof {
      ranks_take_case(before.0, @ranks, @cases + added[..k], added[k])
      errors.tally_takes_case(before.1, @error_tally, @cases + added[..k], @merges, added[k])
    }
  }

  for index in 0..@events.limits.size {
    invariant @events.member_count == old @events.member_count
      and identical(@events.limits, old @events.limits)
    invariant has_events_up_to(@events, @cases, added, index, 0)

    under = block.count_under<n>(members, @events.limits[index], at)
    for k, terrain in terrains[at..at + n] {
      invariant @events.member_count == old @events.member_count
        and identical(@events.limits, old @events.limits)
      invariant has_events_up_to(@events, @cases, added, index, k)

      spec before = @events
      if measures.error[k].is_finite() { @events.add(index, terrain, under[k], observed[at + k]) }
      proof {
        rows_are_members(members, at + k)
        events_take_case(before, @events, @cases, added, index, k)
      }
    }
  }

  if @description.dry_limit is some(limit) {
    compared = amounts.compare(batch, at, n, limit)
    @amount_tally.add(compared)
    proof amounts.tally_takes(old @amount_tally, @amount_tally, compared, @cases, added, limit)
  }

  @cases = proof_only(@cases + added)
}
