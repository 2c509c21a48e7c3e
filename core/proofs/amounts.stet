// What the amounts should be, one case at a time and straight from the definitions.
part of amounts

pub type Half = lower | upper

// With no dry limit, no case is compared.
pub spec fn is_compared_in(case: Case, terrain: Terrain, dry_limit: Limit?) -> Bool {
  limit = dry_limit else return false
  case.is_counted_in(terrain)
    and case.observed > limit
    and any value in case.members { value > limit and value != case.observed }
}

pub spec fn count_compared(cases: [Case], terrain: Terrain, dry_limit: Limit?) -> Int {
  cases.count(case => is_compared_in(case, terrain, dry_limit))
}

// Each rank that the observation could have gives two pieces to its half, or one to each if it's in
// the middle.
spec fn pieces_in(half: Half, below: Int, tied: Int, wet: Int) -> Int {
  if tied < 0 { return 0 }

  rank = below + tied
  own = if 2 * rank == wet { 1 } else if (2 * rank < wet) == (half is :lower) { 2 } else { 0 }
  pieces_in(half, below, tied - 1, wet) + own
}

// What a tally tells pieces apart by.
pub data Pile { terrain: Terrain, half: Half, tied: u32 }

// The pieces that a case puts on the pile.
pub spec fn Pile.pieces_of(self, case: Case, dry_limit: Limit?) -> Int {
  opaque

  limit = dry_limit else return 0
  if not is_compared_in(case, @terrain, limit) or case.members_tied() != @tied { return 0 }

  wet = case.members.count(value => value > limit)
  below = case.members.count(value => limit < value < case.observed)
  pieces_in(@half, below, @tied, wet)
}

pub spec fn Pile.size_in(self, cases: [Case], dry_limit: Limit?) -> Int {
  cases.sum(case => @pieces_of(case, dry_limit))
}

// Adds up a half's pieces as shares of a case, for the ties of fewer than `width` members.
pub spec fn total_in(
  half: Half,
  cases: [Case],
  terrain: Terrain,
  dry_limit: Limit?,
  width: u32,
) -> F64 {
  if width == 0 { return 0.0 }

  pieces = Pile { terrain, half, tied: width - 1 }.size_in(cases, dry_limit)
  total_in(half, cases, terrain, dry_limit, width - 1) + share_of(pieces, width)
}

// No tally has more pieces than an Int holds, but a proof's lists may.
spec fn share_of(pieces: Int, width: u32) -> F64 {
  F64(max(Int.min_value(), min(pieces, Int.max_value()))) / F64(2 * Int(width))
}

// Whether these are the count and the totals that a plain count of a group's cases gives.
pub spec fn Amounts.are_of(
  self,
  cases: [Case],
  terrain: Terrain,
  dry_limit: Limit?,
  member_count: MemberCount,
) -> Bool {
  @compared == count_compared(cases, terrain, dry_limit)
    and identical(@lower_half, total_in(:lower, cases, terrain, dry_limit, u32(member_count)))
    and identical(@upper_half, total_in(:upper, cases, terrain, dry_limit, u32(member_count)))
}

// Why the tally holds each compared case once.

spec fn Pieces.of_half(self, half: Half) -> Int {
  if half is :lower { @lower } else { @upper }
}

spec fn Compared.pieces_on(self, pile: Pile) -> Int {
  if @terrain == pile.terrain and @tied == pile.tied { @pieces.of_half(pile.half) } else { 0 }
}

pub spec fn are_compared(found: [Compared], cases: [Case], dry_limit: Limit?) -> Bool {
  opaque

  (every terrain: Terrain {
    found.count(each => each.terrain == terrain) == count_compared(cases, terrain, dry_limit)
  })
    and every pile: Pile {
      found.sum(each => each.pieces_on(pile)) == pile.size_in(cases, dry_limit)
    }
}

spec fn AmountTally.size_of(self, pile: Pile) -> Int {
  @pieces(pile.terrain, pile.tied).of_half(pile.half)
}

pub spec fn AmountTally.holds(self, cases: [Case], dry_limit: Limit?) -> Bool {
  opaque

  (every terrain: Terrain {
    @compared[Int(terrain)] == count_compared(cases, terrain, dry_limit)
  }) and every pile: Pile { @size_of(pile) == pile.size_in(cases, dry_limit) }
}

pub spec fn AmountTally.extends(self, earlier: AmountTally, found: [Compared]) -> Bool {
  (every terrain: Terrain {
    @compared[Int(terrain)]
      == earlier.compared[Int(terrain)] + found.count(each => each.terrain == terrain)
  })
    and every pile: Pile {
      @size_of(pile) == earlier.size_of(pile) + found.sum(each => each.pieces_on(pile))
    }
}

pub proof fn tally_takes(
  before: AmountTally,
  after: AmountTally,
  found: [Compared],
  cases: [Case],
  added: [Case],
  dry_limit: Limit?,
) {
  require before.holds(cases, dry_limit),
    after.extends(before, found),
    are_compared(found, added, dry_limit)

  claim after.holds(cases + added, dry_limit)
}

pub spec fn AmountTally.is_sum_of(self, a: AmountTally, b: AmountTally) -> Bool {
  (every terrain: Terrain {
    @compared[Int(terrain)] == a.compared[Int(terrain)] + b.compared[Int(terrain)]
  }) and every pile: Pile { @size_of(pile) == a.size_of(pile) + b.size_of(pile) }
}

// The limits needn't be identical, since -0 equals 0.
pub proof fn equal_limits_hold_alike(tally: AmountTally, cases: [Case], a: Limit?, b: Limit?) {
  require tally.holds(cases, a), a == b

  claim tally.holds(cases, b)

  prove every pile: Pile { pile.size_in(cases, a) == pile.size_in(cases, b) } by {
    prove every case in cases { pile.pieces_of(case, a) == pile.pieces_of(case, b) }
  }
}

// Whether these are a case's own counts.
spec fn are_wet_counts(
  case: Case,
  limit: F32,
  wet: Int,
  below: Int,
  tied: Int,
  missing: Int,
) -> Bool {
  wet == case.members.count(value => value > limit)
    and below == case.members.count(value => limit < value < case.observed)
    and tied == case.members_tied()
    and missing == case.members.count(value => not value.is_finite())
}

// The vector code counts rows of a batch, and that's the same as counting a case's members.
proof fn rows_give_wet_counts(members: [[F32]], observed: [F32], at: Int, case: Case, limit: F32) {
  require every member in members { 0 <= at < member.size }
  require identical(case.members, column(members, at))
  require 0 <= at < observed.size, identical(case.observed, observed[at])

  claim are_wet_counts(
    case,
    limit,
    members.count(each => each[at] > limit),
    members.count(each => limit < each[at] < observed[at]),
    members.count(each => each[at] == observed[at]),
    members.count(each => not each[at].is_finite()),
  )
}

proof fn list_takes(
  before: [Compared],
  after: [Compared],
  cases: [Case],
  case: Case,
  limit: Limit,
  wet: u32,
  below: u32,
  tied: u32,
  missing: u32,
) {
  require are_compared(before, cases, limit), are_wet_counts(case, limit, wet, below, tied, missing)
  require if case.observed > limit and tied < wet and case.observed.is_finite() and missing == 0 {
    after
      == before
        + [Compared { terrain: case.terrain, tied, pieces: Pieces.of_rank(below, tied, wet) }]
  } else {
    after == before
  }

  claim are_compared(after, cases + [case], limit)

  prove is_compared_in(case, case.terrain, limit) == (after.size > before.size)
  prove every pile: Pile {
    after.sum(each => each.pieces_on(pile))
      == before.sum(each => each.pieces_on(pile)) + pile.pieces_of(case, limit)
  }
}
