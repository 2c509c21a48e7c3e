// Counts some of a block's lanes, each in the cell that the vector code chose for it. `lanes` has a
// bit for each lane to count, and `rows` has a row of cells for each event.
import masks
import ./batch { wide }

// How many of the lanes have one cell.
pub spec fn hits(lanes: u64, cells: [u32], cell: Int) -> Int {
  opaque

  range_list(0, cells.size).count(k => has_bit(lanes, k) and cells[k] == cell)
}

pub spec fn hits_in_rows(lanes: u64, rows: [[u32]], cell: Int) -> Int {
  opaque

  rows.sum(row => hits(lanes, row, cell))
}

pub spec fn times_listed(list: [u32], cell: Int) -> Int { list.count(each => each == cell) }

// Counts each lane in its cell of `cells`, and in its cell of each row.
pub inline fn count_with_rows<e>(
  edit counts: [u8],
  lanes: u64,
  cells: [u32; wide],
  rows: [[u32; wide]; e],
) {
  claim every cell in 0..counts.size {
    counts[cell] == (old counts)[cell] + hits(lanes, cells, cell) + hits_in_rows(lanes, rows, cell)
  }

  var left = lanes
  while left != 0 {
    invariant every cell in 0..counts.size {
      counts[cell] + hits(left, cells, cell) + hits_in_rows(left, rows, cell)
        == (old counts)[cell] + hits(lanes, cells, cell) + hits_in_rows(lanes, rows, cell)
    }

    k = masks.first_set_bit(left)
    counts[cells[k]] += 1
    count_lane<e>(edit counts, rows, k)
    proof first_lane(left, cells, rows)
    left = masks.clear_first_set_bit(left)
  }

  proof no_lanes(cells, rows)
}

// The same, for lanes whose cells of `cells` are past the counts, and go in a list.
pub inline fn list_with_rows<e>(
  edit counts: [u8],
  edit list: List<u32>,
  lanes: u64,
  cells: [u32; wide],
  rows: [[u32; wide]; e],
) {
  claim every cell in 0..counts.size {
    counts[cell] == (old counts)[cell] + hits_in_rows(lanes, rows, cell)
  }

  claim every cell: Int {
    times_listed(list, cell) == times_listed(old list, cell) + hits(lanes, cells, cell)
  }

  var left = lanes
  while left != 0 {
    invariant every cell in 0..counts.size {
      counts[cell] + hits_in_rows(left, rows, cell)
        == (old counts)[cell] + hits_in_rows(lanes, rows, cell)
    }

    invariant every cell: Int {
      times_listed(list, cell) + hits(left, cells, cell)
        == times_listed(old list, cell) + hits(lanes, cells, cell)
    }

    k = masks.first_set_bit(left)
    list.push(cells[k])
    count_lane<e>(edit counts, rows, k)
    proof first_lane(left, cells, rows)
    left = masks.clear_first_set_bit(left)
  }

  proof no_lanes(cells, rows)
}

// Counts each lane in its cell, of those that start at `first`.
pub inline fn count(edit counts: [u8], first: Size, lanes: u64, cells: [u32; wide]) {
  claim every cell in 0..counts.size {
    counts[cell] == (old counts)[cell] + hits(lanes, cells, cell - first)
  }

  var left = lanes
  while left != 0 {
    invariant every cell in 0..counts.size {
      counts[cell] + hits(left, cells, cell - first)
        == (old counts)[cell] + hits(lanes, cells, cell - first)
    }

    counts[first + cells[masks.first_set_bit(left)]] += 1
    proof first_lane(left, cells, [])
    left = masks.clear_first_set_bit(left)
  }

  proof no_lanes(cells, [])
}

inline fn count_lane<e>(edit counts: [u8], rows: [[u32; wide]; e], k: Int) {
  require 0 <= k < wide

  claim every cell in 0..counts.size {
    counts[cell] == (old counts)[cell] + rows_with(rows, k, cell)
  }

  for j in 0..e {
    invariant every cell in 0..counts.size {
      counts[cell] == (old counts)[cell] + rows_with(rows[..j], k, cell)
    }

    counts[rows[j][k]] += 1
  }
}

spec fn rows_with(rows: [[u32]], k: Int, cell: Int) -> Int {
  rows.count(row => 0 <= k < row.size and row[k] == cell)
}

proof fn first_lane(lanes: u64, cells: [u32], rows: [[u32]]) {
  require lanes != 0

  spec k = masks.first_set_bit(lanes)
  spec rest = masks.clear_first_set_bit(lanes)

  claim every cell: Int {
    hits(lanes, cells, cell) == hits(rest, cells, cell) + Int(k < cells.size and cells[k] == cell)
  } by {
    lane_in_row(lanes, rest, k, cells, cell)
  }

  claim every cell: Int {
    hits_in_rows(lanes, rows, cell) == hits_in_rows(rest, rows, cell) + rows_with(rows, k, cell)
  } by {
    lane_in_rows(lanes, rest, k, rows, cell)
  }
}

spec fn is_one_more(lanes: u64, rest: u64, k: Int) -> Bool {
  has_bit(lanes, k) and every i in 0..64 { has_bit(rest, i) == (has_bit(lanes, i) and i != k) }
}

proof fn lane_in_row(lanes: u64, rest: u64, k: Int, cells: [u32], cell: Int) {
  require is_one_more(lanes, rest, k)

  claim hits(lanes, cells, cell)
    == hits(rest, cells, cell) + Int(k < cells.size and cells[k] == cell)

  if k < cells.size {
    count_differs_at(
      range_list(0, cells.size),
      k,
      i => has_bit(lanes, i) and cells.get(i) == cell,
      i => has_bit(rest, i) and cells.get(i) == cell,
    )
  }
}

proof fn lane_in_rows(lanes: u64, rest: u64, k: Int, rows: [[u32]], cell: Int) {
  require is_one_more(lanes, rest, k)

  claim hits_in_rows(lanes, rows, cell) == hits_in_rows(rest, rows, cell) + rows_with(rows, k, cell)

  if rows.size > 0 {
    lane_in_rows(lanes, rest, k, rows[..rows.size - 1], cell)
    lane_in_row(lanes, rest, k, rows[rows.size - 1], cell)
  }
}

proof fn no_lanes(cells: [u32], rows: [[u32]]) {
  claim every cell: Int {
    hits(0, cells, cell) == 0 and hits_in_rows(0, rows, cell) == 0
  }
}

// If the lanes in a cell are those of the items from `first` on that pass a test, they count those.
pub proof fn hits_count<T: Exact>(
  lanes: u64,
  cells: [u32],
  cell: Int,
  items: [T],
  first: Int,
  passes: fn(T) -> Bool,
) {
  require 0 <= first <= items.size == cells.size
  require every k in 0..items.size {
    (has_bit(lanes, k) and cells[k] == cell) == (k >= first and passes(items[k]))
  }

  claim hits(lanes, cells, cell) == items[first..].count(passes)

  prove every n in 0..=items.size {
    range_list(0, n).count(k => has_bit(lanes, k) and cells[k] == cell)
      == items[min(first, n)..n].count(passes)
  }
}

// `only` is the one row that may have the cell, if it's a row at all.
pub proof fn hits_in_one_row(lanes: u64, rows: [[u32]], cell: Int, only: Int) {
  require every j in 0..rows.size { j == only or hits(lanes, rows[j], cell) == 0 }

  claim hits_in_rows(lanes, rows, cell)
    == if 0 <= only < rows.size { hits(lanes, rows[only], cell) } else { 0 }

  if rows.size > 0 { hits_in_one_row(lanes, rows[..rows.size - 1], cell, only) }
}

// Lanes that are counted in two loops add up.
pub proof fn hits_split(all: u64, first: u64, rest: u64, rows: [[u32]], cell: Int) {
  require every row in rows { row.size == wide }
  require every k in 0..wide {
    Int(has_bit(all, k)) == Int(has_bit(first, k)) + Int(has_bit(rest, k))
  }

  claim hits_in_rows(all, rows, cell)
    == hits_in_rows(first, rows, cell) + hits_in_rows(rest, rows, cell)

  prove every row in rows {
    hits(all, row, cell) == hits(first, row, cell) + hits(rest, row, cell)
  }
}
