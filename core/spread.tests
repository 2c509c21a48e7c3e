import math { pi }

test "the right spread gives every rank the same share" {
  member_count = each(2, 3, 5, 30, 51, 1000, 200_000)
  width = each(1, quarter_width(member_count))
  expect (tail_share(member_count, width, 1.0) * F64(member_count + 1) / F64(width)).is_near(
    1.0,
    1e-8,
  )
}

// The members' distances from the observation are normal and correlated, and Sheppard's formula
// gives the chance that they're all positive.
test "two or three members have the shares that are known in closed form" {
  spread = each(1e-308, 0.01, 0.5, 1.15, 2.0, 100.0, 1e6, 1e12, F64.max_value())
  angle = (1.0 / (1.0 + spread * spread)).asin()
  expect tail_share(2, 1, spread).is_near(0.25 + angle / (2.0 * pi), 1e-9)
  expect tail_share(3, 1, spread).is_near(0.125 + 3.0 * angle / (4.0 * pi), 1e-9)
}

test "a huge ensemble's quartile is the normal distribution's" {
  spread = each(0.01, 0.5, 1.15, 5.0)
  found = normal_quantile(tail_share(999_999, 250_000, spread))
  expect (found / normal_quantile(0.25) / spread).is_near(1.0, 1e-4)
}
