// Why a run's copy holds the readings of its cases.
part of readings

spec fn is_read_up_to(
  done: Int,
  values: [F32],
  description: Description,
  readings: [F32],
  out_of_range_before: [u32],
  out_of_range: [u32],
) -> Bool {
  readings.size == values.size == out_of_range.size == out_of_range_before.size
    and every i, value in values {
      (i >= done or identical(readings[i], description.reading(value)))
        and (out_of_range[i] != 0)
          == (out_of_range_before[i] != 0 or (i < done and description.is_out_of_range(value)))
    }
}

spec fn row_of(forecasts: [F32], member: Int, size: Int) -> [F32] {
  require member >= 0, size >= 0, (member + 1) * size <= forecasts.size

  forecasts[member * size..(member + 1) * size]
}

// Whether the forecasts start with a row of readings for each of these members.
spec fn has_rows(
  forecasts: [F32],
  members: [[F32]],
  start: Size,
  size: Size,
  description: Description,
) -> Bool {
  members.size * size <= forecasts.size and every member, values in members {
    start + size <= values.size and every i in 0..size {
      identical(row_of(forecasts, member, size)[i], description.reading(values[start + i]))
    }
  }
}

spec fn Readings.is_of(
  self,
  batch: Batch,
  start: Size,
  size: Size,
  description: Description,
) -> Bool {
  batch.fits(@member_count)
    and start + size <= batch.observed.size
    and identical(@terrains, batch.terrains[start..start + size])
    and has_rows(@forecasts, batch.members, start, size, description)
    and every i, value in @observed {
      identical(value, description.reading(batch.observed[start + i]))
    }
}

spec fn Readings.has_members(self, members: [[F32]]) -> Bool {
  members.size == @member_count and every member, values in members {
    identical(values, row_of(@forecasts, member, @observed.size))
  }
}

// What `is_of` means to whoever measures the copy.
proof fn Readings.shows(
  self,
  members: [[F32]],
  batch: Batch,
  start: Size,
  size: Size,
  description: Description,
) {
  require @is_of(batch, start, size, description), @has_members(members)

  about @is_of(batch, start, size, description), @has_members(members)

  claim members.size == batch.members.size and @terrains.size == @observed.size == size
  claim every values in members { values.size == size }
  claim identical(
    cases_of(@terrains, @observed, members),
    description.read_cases(batch.cases()[start..start + size]),
  )
}
