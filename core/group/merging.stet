// Merges two verifiers' groups.
part of group

// Adds all that the other groups have tallied, terrain by terrain.
pub fn Groups.merge(edit self, other: Groups) {
  proved require other.ranks.member_count == @ranks.member_count
  proved require @events.divides_like(other.events) and other.description == @description

  claim identical(@cases, old @cases + other.cases)
  claim identical(@raw_cases, old @raw_cases + other.raw_cases)
  claim identical(@merges, Merges.merged(old @merges, old @cases.size, @cases.size, other.merges))
  claim @ranks.member_count == old @ranks.member_count
  claim identical(@events.limits, old @events.limits) and identical(@description, old @description)

  @ranks.merge(other.ranks)
  @events.merge(other.events)
  @error_tally.merge(other.error_tally)
  @amount_tally.merge(other.amount_tally)
  for index in 0..terrain_count {
    @skipped[index] += other.skipped[index]
    @out_of_range[index] += other.out_of_range[index]
  }

  proof {
    description.equal_ones_read_alike(@description, other.description, other.raw_cases)
    moments.sums_merge(@cases, @merges, other.cases, other.merges)
    events_merge(old @events, other.events, @events, @cases, other.cases)
    amounts.equal_limits_hold_alike(
      other.amount_tally, other.cases, other.description.dry_limit, @description.dry_limit,
    )
  }

  @merges = proof_only(:merged(@merges, @cases.size, @cases.size + other.cases.size, other.merges))
  @cases = proof_only(@cases + other.cases)
  @raw_cases = proof_only(@raw_cases + other.raw_cases)
}
