test "a count goes on past 16 bits, and leaves its neighbors alone" {
  times = each(65_535, 65_536, 65_537, 200_000)
  var counts = Counts.new(3)
  counts.increment(0)
  for _ in 0..times { counts.increment(1) }
  counts.grow_to(4)
  expect counts.range(0, 4) == [1, times, 0, 0]
  expect counts.range(0, 1) == [1] and counts.range(1, 1) == [times] and counts.range(2, 1) == [0]
}

test "amounts that are added to all the cells at once carry too" (amounts: [u8; 40]) {
  var counts = Counts.new(amounts.size)
  for _ in 0..600 { counts.add_each(amounts) }
  expect counts.range(0, amounts.size) == amounts.map(amount => 600 * Int(amount))
}

fn with_middle(count: Size, size: Size) -> Counts {
  var counts = Counts.new(size)
  counts.increment(0)
  for _ in 0..count { counts.increment(1) }
  counts
}

test "a merge adds both tables' carries, and any that their low bits make" {
  (own, others) = (each(0, 1, 65_535, 140_000), each(0, 1, 65_535, 65_536, 190_000))
  var counts = with_middle(own, 4)
  counts.merge(with_middle(others, each(3, 4)))
  expect counts.range(0, 4) == [2, own + others, 0, 0]
}
