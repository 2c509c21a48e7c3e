// A batch of cases as the caller lays it out, and the blocks in which the vector code takes it.
import ./cases { Case, cases_of }
import ./terrain { Terrain }

// One member has no spread. The upper limit is what a vector lane can count.
pub type MemberCount = Int where 2 <= it <= 0xffff_ffff

// Few enough members that vector code can work out a case's cells in 32 bits.
pub type FewMembers = Int where 2 <= it < 0x4000

// Case i is `observed[i]`, at a station in `terrains[i]`, and member m forecast `members[m][i]` for
// it.
pub data Batch { terrains: [Terrain], observed: [F32], members: [[F32]] }

pub spec fn Batch.fits(self, member_count: Int) -> Bool {
  @members.size == member_count
    and @terrains.size == @observed.size
    and every values in @members { values.size == @observed.size }
}

pub spec fn Batch.cases(self) -> [Case] { cases_of(@terrains, @observed, @members) }

// A block is some neighboring cases, one in each lane of a vector. Most blocks are wide, and the
// smaller sizes are for the cases that are left over.
pub const wide = 16
pub const medium = 8
pub const narrow = 4
