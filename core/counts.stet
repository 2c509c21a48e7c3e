// A table of counts that stays small. A forecast center has many verifiers, and the weather that's
// read between two batches pushes each one's tables out of the cache.

const carry = 0x1_0000

// A cell holds the low 16 bits of its count. Few cells ever pass that, and `carries` says how many
// times each of those has.
pub type Counts { low: List<u16>, carries: Map<Int, Int> = Map() }
  claim every cell, times in @carries { 0 <= cell < @low.size and times >= 0 }

pub spec fn Counts.size(self) -> Int { @low.size }

// The whole count of a cell, which is 0 for one that's outside the table.
pub spec fn Counts.at(self, cell: Int) -> Int {
  (@low.get(cell) else 0) + carry * (@carries.get(cell) else 0)
}

pub fn Counts.new(size: Size) -> Counts {
  claim result.size() == size
  claim every cell in 0..size { result.at(cell) == 0 }

  Counts { low: List.filled(size, 0) }
}

// Adds empty cells. Tables seldom grow, so this leaves no spare room.
pub fn Counts.grow_to(edit self, size: Size) {
  claim @size() == size >= (old self).size()
  claim every cell in 0..size {
    @at(cell) == if cell < (old self).size() { (old self).at(cell) } else { 0 }
  }

  var low = List.filled(size, u16(0))
  low[..@low.size].copy_from(@low)
  @low = low
}

pub inline fn Counts.increment(edit self, cell: Int) {
  claim 0 <= cell < @size() == (old self).size()
  claim every other in 0..@size() { @at(other) == (old self).at(other) + Int(other == cell) }

  low = @low[cell] +% 1
  @low[cell] = low
  if low == 0 { @carries.get_or_insert(cell, 0) += 1 }
}

// Adds an amount to each of the first cells.
pub simd fn Counts.add_each(edit self, amounts: [u8]) {
  claim amounts.size <= @size() == (old self).size()
  claim every cell in 0..@size() {
    @at(cell) == (old self).at(cell) + (amounts.get(cell) else 0)
  }

  spec before = self
  edit low = @low[..amounts.size]
  var has_carry: u16 = 0
  for cell, amount in amounts {
    invariant if has_carry == 0 {
      every i in 0..cell { low[i] >= amounts[i] }
    }

    low[cell] = low[cell] +% u16(amount)
    has_carry |= u16(low[cell] < amount)
  }

  if has_carry == 0 { return }
  for cell, amount in amounts {
    invariant every i in 0..before.size() {
      (@carries.get(i) else 0)
        == (before.carries.get(i) else 0) + Int(i < cell and low[i] < amounts[i])
    }

    if low[cell] < amount { @carries.get_or_insert(cell, 0) += 1 }
  }
}

// Adds the counts of a table that's no larger to the first cells.
pub fn Counts.merge(edit self, other: Counts) {
  claim other.size() <= @size() == (old self).size()
  claim every cell in 0..@size() { @at(cell) == (old self).at(cell) + other.at(cell) }

  spec before = self
  for cell, amount in other.low {
    invariant @size() == before.size() and every i in 0..@size() {
      @at(i) == before.at(i) + if i < cell { Int(other.low[i]) } else { 0 }
    }

    low = @low[cell] +% amount
    @low[cell] = low
    if low < amount { @carries.get_or_insert(cell, 0) += 1 }
  }

  spec carried = @carries
  for cell, times in other.carries {
    invariant every i in 0..@size() {
      (@carries.get(i) else 0)
        == (carried.get(i) else 0) + if _rest.has(i) { 0 } else { other.carries.get(i) else 0 }
    }

    @carries.get_or_insert(cell, 0) += times
  }
}

// Returns the counts of `size` cells in a row.
pub fn Counts.range(self, start: Int, size: Size) -> List<Int> {
  claim result.size == size and 0 <= start <= @size() - size
  claim every i in 0..size { result[i] == @at(start + i) and result[i] >= 0 }

  var counts = @low[start..start + size].map(low => Int(low))
  for cell, times in @carries {
    invariant every i in 0..size {
      counts[i] == if _rest.has(start + i) { Int(@low[start + i]) } else { @at(start + i) }
    }

    if start <= cell < start + size { counts[cell - start] += times * carry }
  }

  counts
}
