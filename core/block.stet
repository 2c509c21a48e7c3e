// The vector code. Each function works on a block of n neighboring cases, starting at `at`, with
// one case in each lane. So no lane depends on another, and a case's answer is the same in any
// block.
//
// `members` has a row for each member, and each row has a value for each case.
import ./cases { column, is_complete }
import ./moments { error_of, error_shows_missing, offset_sum, square_sum, variance_of }

pub data Measures<n, e> {
  // The members that are below the observation, that equal it, and that are under each of e limits.
  below: [u32; n],
  tied: [u32; n],
  under: [[u32; n]; e],

  // The error is the members' mean minus the observation, and the variance is the members' own,
  // with a divisor of one less than their number.
  error: [F64; n],
  variance: [F64; n],
}

// Reads each value once, and meanwhile fetches each member's value for the case `next`, since there
// are more rows than the processor follows itself.
//
// The sums are in F64, where nothing that comes from finite F32s can overflow. So an error is
// finite exactly when its case has no missing value.
pub inline fn measure<n, e>(
  members: [[F32]],
  observed: [F32],
  limits: [F32; e],
  at: Size,
  next: Size,
) -> Measures<n, e> {
  require 2 <= members.size <= 0xffff_ffff

  claim every k in 0..n {
    result.below[k] == members.count(member => member[at + k] < observed[at + k])
      and result.tied[k] == members.count(member => member[at + k] == observed[at + k])
  }

  claim every j in 0..e {
    every k in 0..n {
      result.under[j][k] == members.count(member => member[at + k] < limits[j])
    }
  }

  claim every k in 0..n {
    identical(result.error[k], error_of(observed[at + k], column(members, at + k)))
      and identical(result.variance[k], variance_of(column(members, at + k)))
  }

  claim every k in 0..n {
    result.error[k].is_finite() == is_complete(observed[at + k], column(members, at + k))
  } by {
    error_shows_missing(observed[at + k], column(members, at + k))
  }

  tested claim every k in 0..n {
    if result.error[k].is_finite() { result.variance[k] >= 0.0 }
  }

  var below = [u32(0); n], tied = [u32(0); n], under = [[u32(0); n]; e], seen = [F32(0); n]
  seen.copy_from(observed[at..at + n])

  // Measuring from the first member keeps a small spread from being lost beside a large value, such
  // as a pressure in pascals.
  var origin = [0.0; n], sum = [0.0; n], squares = [0.0; n]
  first = members[0][at..at + n]
  for k in 0..n { origin[k] = F64(first[k]) }

  for done, member in members {
    invariant every k in 0..n {
      below[k] == members[..done].count(each => each[at + k] < observed[at + k])
        and tied[k] == members[..done].count(each => each[at + k] == observed[at + k])
    }

    invariant every j in 0..e {
      every k in 0..n {
        under[j][k] == members[..done].count(each => each[at + k] < limits[j])
      }
    }

    invariant every k in 0..n {
      identical(sum[k], offset_sum(column(members, at + k)[..done], origin[k]))
        and identical(squares[k], square_sum(column(members, at + k)[..done], origin[k]))
    }

    member.prefetch(next)
    row = member[at..at + n]
    for k in 0..n {
      below[k] = below[k] +% u32(row[k] < seen[k])
      tied[k] = tied[k] +% u32(row[k] == seen[k])
    }

    spec before = under
    for j in 0..e {
      invariant every i in 0..e {
        every k in 0..n {
          under[i][k] == if i < j { before[i][k] +% u32(row[k] < limits[i]) } else { before[i][k] }
        }
      }

      under[j] = with_row<n>(under[j], row, limits[j])
    }

    for k in 0..n {
      offset = F64(row[k]) - origin[k]
      sum[k] += offset
      squares[k] = offset.mul_add(offset, squares[k])
    }
  }

  per_member = 1.0 / F64(members.size)
  per_other_member = 1.0 / F64(members.size - 1)
  var error = [0.0; n], variance = [0.0; n]
  for k in 0..n {
    mean_offset = sum[k] * per_member
    error[k] = origin[k] - F64(seen[k]) + mean_offset
    variance[k] = (squares[k] - sum[k] * mean_offset) * per_other_member
  }

  Measures { below, tied, under, error, variance }
}

// Adds one to the count of each lane whose value is under the limit.
inline fn with_row<n>(counts: [u32; n], row: [F32], limit: F32) -> [u32; n] {
  require row.size == n

  claim every k in 0..n { result[k] == counts[k] +% u32(row[k] < limit) }

  var sums = [u32(0); n]
  for k in 0..n { sums[k] = counts[k] +% u32(row[k] < limit) }
  sums
}

// Counts the members that are under one more limit.
pub inline fn count_under<n>(members: [[F32]], limit: F32, at: Size) -> [u32; n] {
  require members.size <= 0xffff_ffff

  claim every k in 0..n { result[k] == members.count(member => member[at + k] < limit) }

  var counts = [u32(0); n]
  for done, member in members {
    invariant every k in 0..n {
      counts[k] == members[..done].count(each => each[at + k] < limit)
    }

    row = member[at..at + n]
    for k in 0..n { counts[k] = counts[k] +% u32(row[k] < limit) }
  }

  counts
}
