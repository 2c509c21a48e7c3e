// The vector code. Each function works on a block of n neighboring cases, starting at `at`, with
// one case in each lane. So no lane depends on another, and a case's answer is the same in any
// block.
//
// `members` has a row for each member, and each row has a value for each case.

// How many cases ahead of a block to fetch. There are more rows than the processor follows itself.
const fetch_distance = 128
const values_per_cache_line = 16

pub data Ranks<n> { below: [u32; n], tied: [u32; n] }

// Counts the members that are below each observation, and those that equal it.
pub inline fn ranks<n>(members: [[F32]], observed: [F32], at: Size) -> Ranks<n> {
  require members.size <= 0xffff_ffff

  claim every k in 0..n {
    result.below[k] == members.count(member => member[at + k] < observed[at + k])
      and result.tied[k] == members.count(member => member[at + k] == observed[at + k])
  }

  var below = [u32(0); n], tied = [u32(0); n], seen = [F32(0); n]
  seen.copy_from(observed[at..at + n])
  for done, member in members {
    invariant every k in 0..n {
      below[k] == members[..done].count(each => each[at + k] < observed[at + k])
        and tied[k] == members[..done].count(each => each[at + k] == observed[at + k])
    }

    for line in 0..n by values_per_cache_line { member.prefetch(at + fetch_distance + line) }

    row = member[at..at + n]
    for k in 0..n {
      below[k] = below[k] +% u32(row[k] < seen[k])
      tied[k] = tied[k] +% u32(row[k] == seen[k])
    }
  }

  Ranks { below, tied }
}

// Counts the members whose values pass a test.
pub inline fn count<n>(members: [[F32]], at: Size, passes: pure fn(F32) -> Bool) -> [u32; n] {
  require members.size <= 0xffff_ffff

  claim every k in 0..n { result[k] == members.count(member => passes(member[at + k])) }

  var counts = [u32(0); n]
  for done, member in members {
    invariant every k in 0..n {
      counts[k] == members[..done].count(each => passes(each[at + k]))
    }

    row = member[at..at + n]
    for k in 0..n { counts[k] = counts[k] +% u32(passes(row[k])) }
  }

  counts
}

// The error is the members' mean minus the observation, and the variance is the members' own, with
// a divisor of one less than their number.
pub data Moments<n> { error: [F64; n], variance: [F64; n] }

// Works in F64, where nothing that comes from finite F32s can overflow. So an error is finite
// exactly when its case has no missing value.
pub inline fn moments<n>(members: [[F32]], observed: [F32], at: Size) -> Moments<n> {
  require members.size >= 2

  tested claim every k in 0..n {
    result.error[k].is_finite()
      == (observed[at + k].is_finite() and every member in members { member[at + k].is_finite() })
  }

  tested claim every k in 0..n {
    if result.error[k].is_finite() { result.variance[k] >= 0.0 }
  }

  // Measuring from the first member keeps a small spread from being lost beside a large value, such
  // as a pressure in pascals.
  var origin = [0.0; n], sum = [0.0; n], squares = [0.0; n]
  first = members[0][at..at + n]
  for k in 0..n { origin[k] = F64(first[k]) }
  for member in members[1..] {
    row = member[at..at + n]
    for k in 0..n {
      offset = F64(row[k]) - origin[k]
      sum[k] += offset
      squares[k] = offset.mul_add(offset, squares[k])
    }
  }

  per_member = 1.0 / F64(members.size)
  per_other_member = 1.0 / F64(members.size - 1)
  seen = observed[at..at + n]
  var error = [0.0; n], variance = [0.0; n]
  for k in 0..n {
    mean_offset = sum[k] * per_member
    error[k] = origin[k] - F64(seen[k]) + mean_offset
    variance[k] = (squares[k] - sum[k] * mean_offset) * per_other_member
  }

  Moments { error, variance }
}
