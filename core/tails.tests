import random

test "a rough finding is the exact one, and most findings can be rough" (seed: u32) {
  var rng = random.new(seed), rough_count = 0
  for _ in 0..50 {
    // The histogram is anywhere from a dome to a bowl, and may slope.
    (size, cases) = (3 + rng.below(50), F64(10).powi(1 + rng.below(5)))
    (curve, slope) = (2.0 * rng.float() - 0.5, 0.5 * rng.float())
    bins = List.filled_by(size, rank => {
      place = 2.0 * F64(rank) / F64(size - 1) - 1.0
      cases * (1.0 + curve * place * place + slope * place)
    })

    tolerance = [1.0, 1.01, 1.15, 2.0][rng.below(4)]
    tolerated = Interval { low: 1.0 / tolerance, high: tolerance }
    tails = Tails.of(bins, max(1, size / 4), Policy {})
    rough = tails.rough_finding(tolerated) else continue
    expect rough == tails.relative_spread().against(tolerated)
    rough_count += 1
  }

  expect rough_count >= 20
}
