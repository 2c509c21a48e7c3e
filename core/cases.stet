// What the claims are written in: one case at a time, straight from the definitions. None of this
// is ever run, and it calls none of the package's code.
import ./terrain { Terrain }

pub spec data Case { terrain: Terrain, observed: F32, members: List<F32> }

// Returns each member's forecast for one case. A value that isn't there counts as missing.
pub spec fn column(members: [[F32]], at: Int) -> [F32] {
  members.map(member => member.get(at) else F32.nan())
}

pub spec fn is_complete(observed: F32, members: [F32]) -> Bool {
  observed.is_finite() and every value in members { value.is_finite() }
}

pub spec fn Case.is_counted_in(self, terrain: Terrain) -> Bool {
  @terrain == terrain and is_complete(@observed, @members)
}

pub spec fn Case.members_under(self, limit: F32) -> Int { @members.count(value => value < limit) }
