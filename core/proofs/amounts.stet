// What the amounts should be, one case at a time and straight from the definitions.
part of amounts

pub type Half = lower | upper

// With no dry limit, no case is compared.
pub spec fn is_compared_in(case: Case, terrain: Terrain, dry_limit: Limit?) -> Bool {
  limit = dry_limit else return false
  case.is_counted_in(terrain)
    and case.observed > limit
    and any value in case.members { value > limit and value != case.observed }
}

pub spec fn count_compared(cases: [Case], terrain: Terrain, dry_limit: Limit?) -> Int {
  cases.count(case => is_compared_in(case, terrain, dry_limit))
}

// Each rank that the observation could have gives two pieces to its half, or one to each if it's in
// the middle.
spec fn pieces_in(half: Half, below: Int, tied: Int, wet: Int) -> Int {
  if tied < 0 { return 0 }

  rank = below + tied
  own = if 2 * rank == wet { 1 } else if (2 * rank < wet) == (half is :lower) { 2 } else { 0 }
  pieces_in(half, below, tied - 1, wet) + own
}
