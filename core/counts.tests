test "a count goes on past 16 bits, and leaves its neighbors alone" {
  times = each(65_535, 65_536, 65_537, 200_000)
  var counts = Counts.new(3)
  counts.increment(0)
  for _ in 0..times { counts.increment(1) }
  counts.grow_to(4)
  expect counts.range(0, 4) == [1, times, 0, 0]
  expect counts.range(0, 1) == [1] and counts.range(1, 1) == [times] and counts.range(2, 1) == [0]
}

test "amounts that are added to all the cells at once carry too" (amounts: [u8; 40]) {
  var counts = Counts.new(amounts.size)
  for _ in 0..600 { counts.add_each(amounts) }
  expect counts.range(0, amounts.size) == amounts.map(amount => 600 * Int(amount))
}
