// Judges how much falls when it does rain, by ranking a wet observation among its wet members.
//
// An observation that equals t members is cut into 2 * (t + 1) pieces: two for each rank that it
// could have, so that the middle rank can give one to each half. Pieces are whole numbers, so their
// totals don't depend on the order of the cases.
part proofs/amounts

import ./batch { Batch, MemberCount, narrow, wide }
import ./cases { Case, column }
import ./description { Limit }
import ./diagnosis { Bias, bias_of_halves }
import ./policy { Policy }
import ./terrain { Terrain, terrain_count }

pub data Amounts {
  // The counted cases whose observation is wet, and differs from at least one wet member.
  compared: Int,

  // How many of those observations were in each half of their wet members, with ties shared.
  lower_half: F64,
  upper_half: F64,

  // This is none if fewer cases were compared than the policy asks for.
  bias: Bias?,
}

pub data Pieces { lower: Int = 0, upper: Int = 0 }

// What a tally needs of a case that's compared.
pub data Compared { terrain: Terrain, tied: u32, pieces: Pieces }

// Returns the compared cases among `size` of a batch's, from `start` on.
pub simd fn compare(batch: Batch, start: Size, size: Size, dry_limit: Limit) -> List<Compared> {
  proved require batch.fits(batch.members.size) and start + size <= batch.observed.size

  claim are_compared(result, batch.cases()[start..start + size], dry_limit)

  var found = List<Compared>(), at = start
  found.reserve(size)
  compare_blocks<wide>(batch, edit at, start + size, dry_limit, edit found, proof_only(start))
  compare_blocks<narrow>(batch, edit at, start + size, dry_limit, edit found, proof_only(start))
  compare_blocks<1>(batch, edit at, start + size, dry_limit, edit found, proof_only(start))
  found
}

inline fn compare_blocks<n>(
  batch: Batch,
  edit at: Size,
  end: Size,
  dry_limit: Limit,
  edit found: List<Compared>,
  start: ProofOnly<Size>,
) {
  proved require batch.fits(batch.members.size) and start <= at <= end <= batch.observed.size
  proved require are_compared(found, batch.cases()[start..at], dry_limit)

  claim start <= at <= end < at + n
  claim are_compared(found, batch.cases()[start..at], dry_limit)

  spec all = batch.cases()
  while at + n <= end {
    counts = count_wet<n>(batch.members, batch.observed, dry_limit, at)
    for k, observed in batch.observed[at..at + n] {
      // The list has the compared cases so far.
      invariant are_compared(found, all[start..at + k], dry_limit)

      spec before = found
      (wet, below, tied, missing) =
        (counts.wet[k], counts.below[k], counts.tied[k], counts.missing[k])

      // A member that ties with a wet observation is wet, so one differs if fewer tie than are wet.
      if observed > dry_limit and tied < wet and observed.is_finite() and missing == 0 {
        pieces = Pieces.of_rank(below, tied, wet)
        found.push(Compared { terrain: batch.terrains[at + k], tied, pieces })
      }

      proof {
        rows_give_wet_counts(batch.members, batch.observed, at + k, all[at + k], dry_limit)
        list_takes(
          before,
          found,
          all[start..at + k],
          all[at + k],
          dry_limit,
          wet,
          below,
          tied,
          missing,
        )
      }
    }

    at += n
  }
}

// For each of n cases, the members that are wet, wet and below the observation, equal to it, and
// missing.
type WetCounts<n> { wet: [u32; n], below: [u32; n], tied: [u32; n], missing: [u32; n] }

inline fn count_wet<n>(
  members: [[F32]],
  observed: [F32],
  dry_limit: F32,
  at: Size,
) -> WetCounts<n> {
  require members.size <= 0xffff_ffff

  claim every k in 0..n {
    result.wet[k] == members.count(each => each[at + k] > dry_limit)
      and result.below[k] == members.count(each => dry_limit < each[at + k] < observed[at + k])
      and result.tied[k] == members.count(each => each[at + k] == observed[at + k])
      and result.missing[k] == members.count(each => not each[at + k].is_finite())
  }

  var wet = [u32(0); n], below = [u32(0); n], tied = [u32(0); n], missing = [u32(0); n]
  var seen = [F32(0); n]
  seen.copy_from(observed[at..at + n])
  for done, member in members {
    invariant every k in 0..n {
      wet[k] == members[..done].count(each => each[at + k] > dry_limit)
        and below[k] == members[..done].count(each => dry_limit < each[at + k] < observed[at + k])
        and tied[k] == members[..done].count(each => each[at + k] == observed[at + k])
        and missing[k] == members[..done].count(each => not each[at + k].is_finite())
    }

    row = member[at..at + n]
    for k in 0..n {
      wet[k] = wet[k] +% u32(row[k] > dry_limit)
      below[k] = below[k] +% u32(dry_limit < row[k] < seen[k])
      tied[k] = tied[k] +% u32(row[k] == seen[k])
      missing[k] = missing[k] +% u32(not row[k].is_finite())
    }
  }

  WetCounts { wet, below, tied, missing }
}

// The ranks from 0 to `wet` have 2 * (wet + 1) pieces in a row, and the first wet + 1 are the lower
// half. The observation's own start at 2 * below.
fn Pieces.of_rank(below: u32, tied: u32, wet: u32) -> Pieces {
  claim result.lower == pieces_in(:lower, below, tied, wet)
  claim result.upper == pieces_in(:upper, below, tied, wet)

  all = 2 * (Int(tied) + 1)
  lower = (Int(wet) + 1 - 2 * Int(below)).clamp(0, all)
  Pieces { lower, upper: all - lower }
}

pub type AmountTally {
  compared: [Int; terrain_count] = [0; terrain_count],

  // Indexed by `tied`, and then by the terrain. It grows as wider ties come.
  table: List<Pieces> = [],
}

pub fn AmountTally.new() -> AmountTally { AmountTally {} }

pub fn AmountTally.add(edit self, cases: [Compared]) {
  claim @extends(old self, cases)

  for case in cases {
    cell = cell_of(case.terrain, case.tied)
    if cell >= @table.size { @table.grow_to(cell + 1, Pieces {}) }
    @table[cell].lower += case.pieces.lower
    @table[cell].upper += case.pieces.upper
    @compared[Int(case.terrain)] += 1
  }
}

// The other tally has to be for the same dry limit.
pub fn AmountTally.merge(edit self, other: AmountTally) {
  claim @is_sum_of(old self, other)

  @table.grow_to(other.table.size, Pieces {})
  for cell, pieces in other.table {
    @table[cell].lower += pieces.lower
    @table[cell].upper += pieces.upper
  }

  for index, count in other.compared { @compared[index] += count }
}

fn cell_of(terrain: Terrain, tied: u32) -> Size { Int(tied) * terrain_count + Int(terrain) }

fn AmountTally.pieces(self, terrain: Terrain, tied: u32) -> Pieces {
  @table.get(cell_of(terrain, tied)) else Pieces {}
}

pub fn AmountTally.amounts(
  self,
  terrain: Terrain,
  member_count: MemberCount,
  policy: Policy,
  cases: ProofOnly<List<Case>>,
  dry_limit: ProofOnly<Limit>,
) -> Amounts {
  proved require @holds(cases, dry_limit)

  claim result.are_of(cases, terrain, dry_limit, member_count)
  claim result.bias
    == diagnose_amounts(result.compared, result.lower_half, result.upper_half, policy)

  var lower_half = 0.0, upper_half = 0.0
  for tied in 0..member_count {
    invariant identical(lower_half, total_in(:lower, cases, terrain, dry_limit, u32(tied)))
    invariant identical(upper_half, total_in(:upper, cases, terrain, dry_limit, u32(tied)))

    pieces = @pieces(terrain, u32(tied))
    lower_half += F64(pieces.lower) / F64(2 * (tied + 1))
    upper_half += F64(pieces.upper) / F64(2 * (tied + 1))
  }

  compared = @compared[Int(terrain)]
  bias = diagnose_amounts(compared, lower_half, upper_half, policy)
  Amounts { compared, lower_half, upper_half, bias }
}

// `lower` and `upper` are the totals in each half. Returns none if too few cases were compared.
pub fn diagnose_amounts(compared: Int, lower: F64, upper: F64, policy: Policy) -> Bias? {
  claim (result is not none) == policy.has_enough_events(compared)

  if not policy.has_enough_events(compared) { return none }

  bias_of_halves(lower, upper, policy)
}
