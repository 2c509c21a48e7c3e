// Reads a short run of a batch's cases as a description says. The copy stays in the cache while
// it's measured, and the caller's lists aren't changed.
import ./cases { Case, cases_of }
import ./description { Description, rounded }
import ./part { Batch, wide }
import ./terrain { Terrain }

pub type Readings {
  pub readonly terrains: [Terrain],
  pub readonly observed: List<F32>,
  member_count: Size,

  // These are a member at a time.
  forecasts: List<F32>,
}
  claim @terrains.size == @observed.size and @forecasts.size == @member_count * @observed.size

pub fn Readings.members(self) -> List<[F32]> {
  size = @observed.size
  List.filled_by(@member_count, member => @forecasts[member * size..(member + 1) * size])
}

// Reads `size` cases, from `start` on.
pub simd fn Readings.new(
  batch: Batch,
  start: Size,
  size: Size,
  description: Description,
) -> Readings {
  proved require batch.fits(batch.members.size) and start + size <= batch.observed.size

  var observed = List.filled(size, F32(0))
  var forecasts = List.filled(batch.members.size * size, F32(0))
  read_row(batch.observed[start..start + size], description, edit observed)
  for member, values in batch.members {
    read_row(
      values[start..start + size],
      description,
      edit forecasts[member * size..(member + 1) * size],
    )
  }

  Readings {
    terrains: batch.terrains[start..start + size],
    observed,
    member_count: batch.members.size,
    forecasts,
  }
}

inline fn read_row(values: [F32], description: Description, edit readings: [F32]) {
  if values.size < wide {
    for at in 0..values.size { read_block<1>(values, at, description, edit readings) }
    return
  }

  // The last block may overlap the one before it.
  for done in 0..values.size by wide {
    read_block<wide>(values, min(done, values.size - wide), description, edit readings)
  }
}

inline fn read_block<n>(values: [F32], at: Size, description: Description, edit readings: [F32]) {
  var row = [F32(0); n]
  row.copy_from(values[at..at + n])
  if description.step is some(step) {
    for k in 0..n { row[k] = rounded(row[k], step) }
  }

  readings[at..at + n].copy_from(row)
}
