// Cuts a batch into parts, and measures them on several cores if that's worth it. A case's answer
// is the same in any part, so none of the choices here can change a report.
import ./part { Batch, Part, max_blocks, wide }
import ./ranks { FewMembers }

// Handing work to other cores takes some microseconds, which fewer forecasts than this don't repay.
const min_values_to_share = 12_000

// A batch that's shared has a multiple of this many parts, so that cores finish together.
const usual_core_count = 4

pub type Plan {
  member_count: FewMembers,
  size: Size,
  is_shared: Bool,
  pub readonly part_count: Size,
}

// Returns none if the batch is smaller than a block, or has too many members for a part.
pub fn Plan.new(size: Size, member_count: Size) -> Plan? {
  if size < wide { return none }

  // With two blocks for each part, even the last has a whole one.
  blocks = size.ceil_div(wide)
  is_shared = blocks >= 2 * usual_core_count and size >= min_values_to_share / member_count
  part_count = blocks.ceil_div(max_blocks).round_up(if is_shared { usual_core_count } else { 1 })
  Plan { member_count: try FewMembers.of(member_count), size, is_shared, part_count }
}

fn Plan.start_of(self, index: Size) -> Size {
  if index == 0 { return 0 }
  if index == @part_count { return @size }

  // The caller's core starts on the first part before the others have heard of theirs.
  blocks = @size.ceil_div(wide)
  even_share = blocks / @part_count
  first = min(even_share + even_share / 3, max_blocks)
  (others, rest) = (@part_count - 1, blocks - first)
  wide * (first + (index - 1) * (rest / others) + min(index - 1, rest % others))
}

// Measures `count` of the parts, from `first` on.
pub fn Plan.measure(self, batch: Batch, first: Size, count: Size, limits: [F32]) -> List<Part> {
  var parts = List.filled_by(count, index => {
    start = @start_of(first + index)
    Part.new(start, @start_of(first + index + 1) - start, @member_count)
  })

  if @is_shared {
    for edit part in parts { part.reserve(limits.size) }
    parts.parallel_each((_, edit part) => part.measure(batch, limits))
  } else {
    for edit part in parts { part.measure(batch, limits) }
  }

  parts
}
