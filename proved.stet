// Laws about more than one call. This file is only here for its proofs, and users can't import it.
import ./core/block
import ./core/group { medium, narrow }
import ./core/part { wide }

// Reordering the members changes no case's rank, ties or votes, in a block of any size that's used.
pub fn order_is_ignored(a: [[F32]], b: [[F32]], observed: [F32], limit: F32, at: Size) -> Bool {
  claim if is_permutation(a, b) { result }

  counts_agree<wide>(a, b, observed, limit, at)
    and counts_agree<medium>(a, b, observed, limit, at)
    and counts_agree<narrow>(a, b, observed, limit, at)
    and counts_agree<1>(a, b, observed, limit, at)
}

fn counts_agree<n>(a: [[F32]], b: [[F32]], observed: [F32], limit: F32, at: Size) -> Bool {
  require every member in a { at + n <= member.size }
  require every member in b { at + n <= member.size }

  claim if is_permutation(a, b) { result }

  first = block.measure<n, 1>(a, observed, [limit], at, at)
  second = block.measure<n, 1>(b, observed, [limit], at, at)
  first_under = block.count_under<n>(a, limit, at)
  second_under = block.count_under<n>(b, limit, at)
  for k in 0..n {
    seen = observed[at + k]

    // Each of the three is a count of the members that pass some test.
    proof same_count(a, b, at + k, value => value < seen)
    proof same_count(a, b, at + k, value => value == seen)
    proof same_count(a, b, at + k, value => value < limit)
    if first.below[k] != second.below[k] or first.tied[k] != second.tied[k] { return false }
    if first.under[0][k] != second.under[0][k] or first_under[k] != second_under[k] { return false }
  }

  true
}

proof fn same_count(a: [[F32]], b: [[F32]], case: Int, passes: fn(F32) -> Bool) {
  require every member in a { 0 <= case < member.size }
  require every member in b { 0 <= case < member.size }

  claim if is_permutation(a, b) {
    a.count(member => passes(member[case])) == b.count(member => passes(member[case]))
  }
}
