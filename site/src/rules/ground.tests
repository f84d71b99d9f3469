import random

// The minute during which a slope reaches a limit, counted in whole sixtieths of a millimeter.
fn exact_crossing(soaked: Int, rain: [Int], limit: Int) -> Minute? {
  var short_by = 60 * (limit - soaked)
  for minute in 0..dawn {
    rate = rain[minute / step_minutes]
    if short_by <= 0 or short_by < rate { return minute }
    short_by -= rate
  }

  if short_by == 0 { dawn } else { none }
}

test "a slope reaches each limit just when exact sums say, even at dawn or as the rain stops" {
  var rng = random.new(1), at_dawn = 0
  for _ in 0..60 {
    soaked = rng.between(80, 110)
    rain = List.filled_by(steps, _ => if rng.below(4) == 0 { 0 } else { rng.between(1, 40) })
    curve = levels(:slope, soaked, rain)
    for limit in soaked - 1..=soaked + rain.sum() / 6 + 1 {
      expect crossing(curve, limit) == exact_crossing(soaked, rain, limit)
      if crossing(curve, limit) == dawn { at_dawn += 1 }
    }
  }

  expect at_dawn > 0
}
