test "the parts cover a batch, and each has from one block to the most that it can count" {
  member_count = each(2, 30, 51, 1000)
  for size in wide..4000 {
    plan = Plan.new(size, member_count) else panic("there's a whole block")
    expect plan.start_of(0) == 0 and plan.start_of(plan.part_count) == size
    for index in 0..plan.part_count {
      expect wide <= plan.start_of(index + 1) - plan.start_of(index) <= max_blocks * wide
    }
  }
}
