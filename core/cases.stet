// What the claims are written in: one case at a time, straight from the definitions. None of this
// is ever run, and it calls none of the package's code.
import ./terrain { Terrain }

pub spec data Case { terrain: Terrain, observed: F32, members: List<F32> }

// Returns each member's forecast for one case. A value that isn't there counts as missing.
pub spec fn column(members: [[F32]], at: Int) -> [F32] {
  members.map(member => member.get(at) else F32.nan())
}

pub spec fn is_complete(observed: F32, members: [F32]) -> Bool {
  observed.is_finite() and every value in members { value.is_finite() }
}

pub spec fn are_complete(cases: [Case]) -> Bool {
  every case in cases { is_complete(case.observed, case.members) }
}

pub spec fn Case.is_counted_in(self, terrain: Terrain) -> Bool {
  @terrain == terrain and is_complete(@observed, @members)
}

pub spec fn Case.members_under(self, limit: F32) -> Int { @members.count(value => value < limit) }
pub spec fn Case.members_below(self) -> Int { @members_under(@observed) }
pub spec fn Case.members_tied(self) -> Int { @members.count(value => value == @observed) }

// The cases of a batch. Case i is `observed[i]`, at a station in `terrains[i]`.
pub spec fn cases_of(terrains: [Terrain], observed: [F32], members: [[F32]]) -> [Case] {
  opaque

  claim result.size == min(terrains.size, observed.size)
  claim every i, case in result {
    identical(case, Case {
      terrain: terrains[i],
      observed: observed[i],
      members: column(members, i),
    })
  }

  range_list(0, min(terrains.size, observed.size)).map(i => {
    Case { terrain: terrains[i], observed: observed[i], members: column(members, i) }
  })
}

// How many of a group's cases have no missing value.
pub spec fn count_complete(cases: [Case], terrain: Terrain) -> Int {
  cases.count(case => case.is_counted_in(terrain))
}

// How many of a group's cases have `below` members under the observation, and `tied` equal to it.
pub spec fn count_at_rank(cases: [Case], terrain: Terrain, below: Int, tied: Int) -> Int {
  cases.count(case => {
    case.is_counted_in(terrain) and case.members_below() == below and case.members_tied() == tied
  })
}

// How many of a group's cases have `tied` members equal to the observation, for some `tied` in
// `least..end`.
pub spec fn count_tied(cases: [Case], terrain: Terrain, least: Int, end: Int) -> Int {
  cases.count(case => case.is_counted_in(terrain) and least <= case.members_tied() < end)
}

// How many of a group's cases have a missing value.
pub spec fn count_missing(cases: [Case], terrain: Terrain) -> Int {
  cases.count(case => case.terrain == terrain and not is_complete(case.observed, case.members))
}

// The vector code counts rows of a batch, and that's the same as counting a case's members.
pub proof fn rows_are_members(members: [[F32]], at: Int) {
  require every member in members { 0 <= at < member.size }

  claim every limit: F32 {
    column(members, at).count(value => value < limit) == members.count(member => member[at] < limit)
      and column(members, at).count(value => value == limit)
        == members.count(member => member[at] == limit)
  }
}
