// Why two verifiers whose cases are alike give the same reports.
part of proved

spec fn count_alike(a: [Case], b: [Case], terrain: Terrain) -> Bool {
  count_complete(a, terrain) == count_complete(b, terrain)
    and (every count: RankCount {
      count_at_rank(a, terrain, count.below, count.tied)
        == count_at_rank(b, terrain, count.below, count.tied)
    })
    and every event: Event {
      every voters: Size {
        count_with_votes(event, a, terrain, voters) == count_with_votes(event, b, terrain, voters)
          and count_observed_with_votes(event, a, terrain, voters)
            == count_observed_with_votes(event, b, terrain, voters)
      }
    }
}

proof fn reordered_case(a: Case, b: Case) {
  require is_reordered(a, b)

  claim cases.is_complete(a.observed, a.members) == cases.is_complete(b.observed, b.members)
  claim a.members_below() == b.members_below() and a.members_tied() == b.members_tied()
  claim every event: Event { event.votes(a) == event.votes(b) }
}

proof fn reordered_count_alike(a: [Case], b: [Case], terrain: Terrain) {
  require are_reordered(a, b)

  claim count_alike(a, b, terrain) and count_missing(a, terrain) == count_missing(b, terrain)

  if a.size > 0 {
    reordered_count_alike(a[..a.size - 1], b[..b.size - 1], terrain)
    reordered_case(a[a.size - 1], b[b.size - 1])
  }
}

proof fn complete_ones_count_alike(all: [Case], terrain: Terrain) {
  claim count_alike(all, complete_ones(all), terrain)
  claim count_missing(complete_ones(all), terrain) == 0

  if all.size > 0 { complete_ones_count_alike(all[..all.size - 1], terrain) }
}

proof fn complete_ones_sum_alike(all: [Case], merges: Merges, terrain: Terrain) {
  claim identical(
    sums_of(all, merges, terrain),
    sums_of(complete_ones(all), merges_of_complete_ones(all, merges), terrain),
  )

  if all.is_empty() { return }

  (kept, moved) = (complete_ones(all), merges_of_complete_ones(all, merges))
  if merges is :merged(earlier, start, end, others) and 0 <= start <= end == all.size {
    (first, second) = (all[..start], all[start..])
    complete_ones_sum_alike(first, earlier, terrain)
    complete_ones_sum_alike(second, others, terrain)
    prove identical(kept, complete_ones(first) + complete_ones(second))
    prove identical(
      moved,
      Merges.merged(
        merges_of_complete_ones(first, earlier),
        complete_ones(first).size,
        kept.size,
        merges_of_complete_ones(second, others),
      ),
    )
    moments.sums_merge(
      complete_ones(first),
      merges_of_complete_ones(first, earlier),
      complete_ones(second),
      merges_of_complete_ones(second, others),
    )
  } else {
    rest = all[..all.size - 1]
    complete_ones_sum_alike(rest, merges, terrain)
  }
}

proof fn batches_are_reordered(
  earlier: [Case],
  terrains: [Terrain],
  observed: [F32],
  a: [[F32]],
  b: [[F32]],
) {
  require is_permutation(a, b)

  claim are_reordered(
    earlier + cases_of(terrains, observed, a),
    earlier + cases_of(terrains, observed, b),
  )
}

proof fn reports_agree(a: Verifier, b: Verifier, terrain: Terrain, policy: Policy) {
  require have_same_ensemble(a, b), count_alike(a.cases(), b.cases(), terrain)

  // Asking whether the calls return keeps this proof from depending on the diagnoses' code.
  claim if a.report(terrain, policy) returns one and b.report(terrain, policy) returns other {
    agree_but_for_errors(
      Report { ..one, skipped: 0, out_of_range: 0, amounts: none },
      Report { ..other, skipped: 0, out_of_range: 0, amounts: none },
    )
  }

  if a.report(terrain, policy) returns one and b.report(terrain, policy) returns other {
    rank_counts_agree(one.rank_counts, other.rank_counts, a.cases(), b.cases(), terrain)
    prove every i in 0..one.events.size { identical(one.events[i], other.events[i]) } by {
      prove identical(one.events[i].event, other.events[i].event)
      outcomes_agree(
        one.events[i].outcomes,
        other.events[i].outcomes,
        one.events[i].event,
        a.cases(),
        b.cases(),
        terrain,
      )
    }
  }
}

proof fn outcomes_agree(
  one: List<Outcomes>,
  other: List<Outcomes>,
  event: Event,
  a: [Case],
  b: [Case],
  terrain: Terrain,
) {
  require count_alike(a, b, terrain), one.size == other.size <= 1 << 48
  require events.are_outcomes(one, event, a, terrain), events.are_outcomes(other, event, b, terrain)

  claim identical(one, other)
}

proof fn rank_counts_agree(
  one: [RankCount],
  other: [RankCount],
  a: [Case],
  b: [Case],
  terrain: Terrain,
) {
  require count_alike(a, b, terrain),
    are_rank_counts(one, a, terrain),
    are_rank_counts(other, b, terrain)

  claim identical(one, other)

  prove every count in one { other.has(count) }
}

// Merges.

proof fn merged_with_nothing(all: [Case], merges: Merges, others: Merges, terrain: Terrain) {
  spec sums = sums_of(all, merges, terrain)

  claim identical(sums_of(all, :merged(merges, all.size, all.size, others), terrain), sums)
  claim identical(sums_of(all, :merged(others, 0, all.size, merges), terrain), sums)

  zeros_add_nothing(sums)
}

proof fn zeros_add_nothing(sums: Sums) {
  require sums.has_no_negative_zero()

  claim identical(sums.plus(Sums {}), sums) and identical(Sums {}.plus(sums), sums)

  prove identical(sums.errors + 0.0, sums.errors)
  prove identical(sums.squared_errors + 0.0, sums.squared_errors)
  prove identical(sums.variances + 0.0, sums.variances)
}

// Descriptions.

proof fn readings_are_reordered(description: Description, a: [Case], b: [Case], terrain: Terrain) {
  require are_reordered(a, b)

  claim are_reordered(description.read_cases(a), description.read_cases(b))
  claim description.count_out_of_range(a, terrain) == description.count_out_of_range(b, terrain)

  prove every i in 0..a.size {
    is_reordered(description.read_case(a[i]), description.read_case(b[i]))
  } by {
    permutation_map(a[i].members, b[i].members, value => description.reading(value))
  }

  prove every i in 0..a.size {
    description.has_out_of_range(a[i]) == description.has_out_of_range(b[i])
  }
}

proof fn dry_limit_is_not_read(a: Description, b: Description, raw: [Case], terrain: Terrain) {
  require identical(b, Description { ..a, dry_limit: none })

  claim identical(a.read_cases(raw), b.read_cases(raw))
  claim a.count_out_of_range(raw, terrain) == b.count_out_of_range(raw, terrain)
}

// Amounts.

spec fn compare_alike(a: [Case], b: [Case], terrain: Terrain, dry_limit: Limit?) -> Bool {
  count_compared(a, terrain, dry_limit) == count_compared(b, terrain, dry_limit)
    and every pile: Pile {
      if pile.terrain == terrain { pile.size_in(a, dry_limit) == pile.size_in(b, dry_limit) }
    }
}

proof fn reordered_compare_alike(a: [Case], b: [Case], terrain: Terrain, dry_limit: Limit?) {
  require are_reordered(a, b)

  claim compare_alike(a, b, terrain, dry_limit)

  if a.size > 0 {
    reordered_compare_alike(a[..a.size - 1], b[..b.size - 1], terrain, dry_limit)
    reordered_pieces(a[a.size - 1], b[b.size - 1], dry_limit)
  }
}

proof fn reordered_pieces(a: Case, b: Case, dry_limit: Limit?) {
  require is_reordered(a, b)

  claim every terrain: Terrain {
    is_compared_in(a, terrain, dry_limit) == is_compared_in(b, terrain, dry_limit)
  }

  claim every pile: Pile { pile.pieces_of(a, dry_limit) == pile.pieces_of(b, dry_limit) }
}

proof fn complete_ones_compare_alike(all: [Case], terrain: Terrain, dry_limit: Limit?) {
  claim compare_alike(all, complete_ones(all), terrain, dry_limit)

  if all.size > 0 {
    complete_ones_compare_alike(all[..all.size - 1], terrain, dry_limit)
  }
}

proof fn compared_ones_compare_alike(all: [Case], terrain: Terrain, dry_limit: Limit?) {
  claim compare_alike(all, compared_ones(all, terrain, dry_limit), terrain, dry_limit)

  if all.size > 0 {
    compared_ones_compare_alike(all[..all.size - 1], terrain, dry_limit)
  }
}

proof fn totals_agree(
  half: Half,
  a: [Case],
  b: [Case],
  terrain: Terrain,
  dry_limit: Limit?,
  width: u32,
) {
  require compare_alike(a, b, terrain, dry_limit)

  claim identical(
    total_in(half, a, terrain, dry_limit, width),
    total_in(half, b, terrain, dry_limit, width),
  )

  if width > 0 { totals_agree(half, a, b, terrain, dry_limit, width - 1) }
}

proof fn amounts_agree(a: Verifier, b: Verifier, terrain: Terrain, policy: Policy) {
  spec dry_limit = a.description().dry_limit

  require a.member_count == b.member_count, identical(b.description().dry_limit, dry_limit)
  require compare_alike(a.cases(), b.cases(), terrain, dry_limit)

  claim if a.report(terrain, policy) returns one and b.report(terrain, policy) returns other {
    identical(one.amounts, other.amounts)
  }

  totals_agree(:lower, a.cases(), b.cases(), terrain, dry_limit, u32(a.member_count))
  totals_agree(:upper, a.cases(), b.cases(), terrain, dry_limit, u32(a.member_count))
}
