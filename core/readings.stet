// Reads a short run of a batch's cases as a description says. The copy stays in the cache while
// it's measured, and the caller's lists aren't changed.
part proofs/readings

import ./batch { Batch, wide }
import ./cases { cases_of }
import ./description { Description }
import ./terrain { Terrain, terrain_count }

// Reads `size` cases from `start` on, and gives `use` a batch of their readings and the place where
// they start in it. Returns how many of them had a value out of range, in each terrain.
//
// Its callers make the claims, since one here would have to hold whatever `use` had captured.
pub inline fn with_readings(
  batch: Batch,
  start: Size,
  size: Size,
  description: Description,
  use: fn(Batch, Size),
) -> [Int; terrain_count] {
  proved require batch.fits(batch.members.size) and start + size <= batch.observed.size

  if not description.changes_values() {
    use(batch, start)
    return [0; terrain_count]
  }

  run = Readings.new(batch, start, size, description)
  members = run.members()
  use(Batch { terrains: run.terrains, observed: run.observed, members }, 0)
  run.out_of_range
}

// A run's rows are too short for the processor to fetch ahead by itself.
const rows_ahead = 4

type Readings {
  terrains: [Terrain],
  observed: List<F32>,
  member_count: Size,

  // These are a member at a time.
  forecasts: List<F32>,

  // The cases in each terrain that had any value out of range.
  out_of_range: [Int; terrain_count],
}
  claim @terrains.size == @observed.size and @forecasts.size == @member_count * @observed.size

fn Readings.members(self) -> List<[F32]> {
  claim @has_members(result)

  size = @observed.size
  List.filled_by(@member_count, member => @forecasts[member * size..(member + 1) * size])
}

// Reads `size` cases, from `start` on.
simd fn Readings.new(batch: Batch, start: Size, size: Size, description: Description) -> Readings {
  proved require batch.fits(batch.members.size) and start + size <= batch.observed.size

  claim result.is_of(batch, start, size, description)
  claim description.has_counts(result.out_of_range, batch.cases()[start..start + size])

  var observed = List.filled(size, F32(0))
  var forecasts = List.filled(batch.members.size * size, F32(0))
  var out_of_range = List.filled(size, u32(0))
  read_row(batch.observed[start..start + size], description, edit observed, edit out_of_range)
  for member, values in batch.members {
    invariant has_rows(forecasts, batch.members[..member], start, size, description)
    invariant every i in 0..size {
      (out_of_range[i] != 0)
        == (description.is_out_of_range(batch.observed[start + i])
          or batch.members[..member].count(each => description.is_out_of_range(each[start + i]))
            > 0)
    }

    if batch.members.get(member + rows_ahead) is some(later) {
      for at in start..start + size by wide { later.prefetch(at) }
    }

    edit row = forecasts[member * size..(member + 1) * size]
    read_row(values[start..start + size], description, edit row, edit out_of_range)
  }

  terrains = batch.terrains[start..start + size]
  var counts = [0; terrain_count]
  spec raw = batch.cases()[start..start + size]
  prove every i, case in raw { (out_of_range[i] != 0) == description.has_out_of_range(case) }
  for case, terrain in terrains {
    invariant description.has_counts(counts, raw[..case])

    if out_of_range[case] != 0 { counts[Int(terrain)] += 1 }
  }

  Readings { terrains, observed, member_count: batch.members.size, forecasts, out_of_range: counts }
}

// Sets a case's flag if its value is out of range, and keeps the flags that earlier rows set.
inline fn read_row(
  values: [F32],
  description: Description,
  edit readings: [F32],
  edit out_of_range: [u32],
) {
  require readings.size == values.size == out_of_range.size

  claim is_read_up_to(values.size, values, description, readings, old out_of_range, out_of_range)

  if values.size < wide {
    for at in 0..values.size {
      read_block<1>(values, at, description, edit readings, edit out_of_range)
    }

    return
  }

  // The last block may overlap the one before it.
  for done in 0..values.size by wide {
    // Reading a value twice changes nothing.
    invariant is_read_up_to(done, values, description, readings, old out_of_range, out_of_range)

    read_block<wide>(
      values,
      min(done, values.size - wide),
      description,
      edit readings,
      edit out_of_range,
    )
  }
}

inline fn read_block<n>(
  values: [F32],
  at: Size,
  description: Description,
  edit readings: [F32],
  edit out_of_range: [u32],
) {
  require readings.size == values.size == out_of_range.size, at + n <= values.size

  claim every i, value in values {
    if at <= i < at + n {
      identical(readings[i], description.reading(value))
        and (out_of_range[i] != 0)
          == ((old out_of_range)[i] != 0 or description.is_out_of_range(value))
    } else {
      identical(readings[i], (old readings)[i]) and out_of_range[i] == (old out_of_range)[i]
    }
  }

  (found, new_out_of_range) = description.read<n>(values[at..at + n])
  readings[at..at + n].copy_from(found)
  edit row = out_of_range[at..at + n]
  for k in 0..n { row[k] |= new_out_of_range[k] }
}
