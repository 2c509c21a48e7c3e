// Cuts a batch into parts, and measures them on several cores if that's worth it. A case's answer
// is the same in any part, so none of the choices here can change a report.
import ./batch { Batch, FewMembers, wide }
import ./description { Description }
import ./part { Part, max_blocks }

// Handing work to other cores takes some microseconds, which fewer forecasts than this don't repay.
const min_values_to_share = 12_000

// A batch that's shared has a multiple of this many parts, so that cores finish together.
const usual_core_count = 4

pub type Plan {
  pub readonly member_count: FewMembers,
  pub readonly size: Size,
  is_shared: Bool,
  pub readonly part_count: Size,
}
  claim wide <= @size <= @part_count * max_blocks * wide
  claim @part_count == 1 or 2 * @part_count <= @size.ceil_div(wide)

// Returns none if the batch is smaller than a block, or has too many members for a part.
pub fn Plan.new(size: Size, member_count: Size) -> Plan? {
  claim if result is some(plan) { plan.size == size and plan.member_count == member_count }

  if size < wide { return none }

  // With two blocks for each part, even the last has a whole one.
  blocks = size.ceil_div(wide)
  is_shared = blocks >= 2 * usual_core_count and size >= min_values_to_share / member_count
  part_count = blocks.ceil_div(max_blocks).round_up(if is_shared { usual_core_count } else { 1 })
  Plan { member_count: try FewMembers.of(member_count), size, is_shared, part_count }
}

pub fn Plan.start_of(self, index: Size) -> Size {
  require index <= @part_count

  claim never panics

  if index == 0 { return 0 }
  if index == @part_count { return @size }

  // The caller's core starts on the first part before the others have heard of theirs.
  blocks = @size.ceil_div(wide)
  even_share = blocks / @part_count
  first = min(even_share + even_share / 3, max_blocks)
  (others, rest) = (@part_count - 1, blocks - first)
  wide * (first + (index - 1) * (rest / others) + min(index - 1, rest % others))
}

// The parts cover the batch, and each has from one block to the most that it can count.
pub proof fn parts_fit(plan: Plan, index: Size) {
  require index < plan.part_count

  claim plan.start_of(0) == 0 and plan.start_of(plan.part_count) == plan.size
  claim plan.start_of(index + 1) <= plan.size
  claim wide <= plan.start_of(index + 1) - plan.start_of(index) <= max_blocks * wide
}

// Measures `count` of the parts, from `first` on.
pub fn Plan.measure(
  self,
  batch: Batch,
  first: Size,
  count: Size,
  limits: [F32],
  description: Description,
) -> List<Part> {
  proved require batch.fits(@member_count) and batch.observed.size == @size
  proved require first + count <= @part_count

  claim result.size == count
  claim every index, part in result {
    @has_part(first + index, part) and part.is_of(batch, limits, description)
  }

  var parts = List.filled_by(count, index => {
    start = @start_of(first + index)
    Part.new(start, @start_of(first + index + 1) - start, @member_count)
  })

  if @is_shared {
    for edit part in parts { part.reserve(limits.size) }
    parts.parallel_each((_, edit part) => part.measure(batch, limits, description))
  } else {
    for edit part in parts { part.measure(batch, limits, description) }
  }

  parts
}

pub spec fn Plan.has_part(self, index: Size, part: Part) -> Bool {
  index < @part_count
    and part.member_count == @member_count
    and part.start == @start_of(index)
    and part.start + part.size == @start_of(index + 1) <= @size
}
