// A table of counts that stays small. A forecast center has many verifiers, and the weather that's
// read between two batches pushes each one's tables out of the cache.

const carry = 0x1_0000

// A cell holds the low 16 bits of its count. Few cells ever pass that, and `carries` says how many
// times each of those has.
pub type Counts { low: List<u16>, carries: Map<Int, Int> = Map() }

pub fn Counts.new(size: Size) -> Counts { Counts { low: List.filled(size, 0) } }

// Adds empty cells. Tables seldom grow, so this leaves no spare room.
pub fn Counts.grow_to(edit self, size: Size) {
  var low = List.filled(size, u16(0))
  low[..@low.size].copy_from(@low)
  @low = low
}

pub inline fn Counts.increment(edit self, cell: Int) {
  low = @low[cell] +% 1
  @low[cell] = low
  if low == 0 { @carries.increment(cell) }
}

// Adds an amount to each of the first cells.
pub simd fn Counts.add_each(edit self, amounts: [u8]) {
  edit low = @low[..amounts.size]
  var has_carry: u16 = 0
  for cell, amount in amounts {
    low[cell] = low[cell] +% u16(amount)
    has_carry |= u16(low[cell] < amount)
  }

  if has_carry == 0 { return }
  for cell, amount in amounts {
    if low[cell] < amount { @carries.increment(cell) }
  }
}

// Returns the counts of `size` cells in a row.
pub fn Counts.range(self, start: Int, size: Size) -> List<Int> {
  var counts = @low[start..start + size].map(low => Int(low))
  for cell, times in @carries {
    if start <= cell < start + size { counts[cell - start] += times * carry }
  }

  counts
}
