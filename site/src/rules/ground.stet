// How rain soaks a slope or raises a stream, and when that closes a road.
import ./clock { Minute, dawn }
import ./district { Gauge, Ground }
import ./routes { Closings }

// The gauges are read this often, and the rain is taken to be even in between.
pub const step_minutes = 10
pub const steps = dawn / step_minutes

const steps_an_hour = F64(60 / step_minutes)
const dry_depth = 30.0
const depth_per_mm_an_hour = 5.0

// `soaked` is the rain that's already in the slopes, in millimeters.
pub fn level_at_dusk(ground: Ground, soaked: Int) -> F64 {
  match ground {
    :slope => F64(soaked)
    :stream => dry_depth + F64(soaked) / 2.0
  }
}

// A slope keeps all its rain. A stream moves toward the depth that the rain would hold it at, and
// so drops again when that eases. `rain` is in millimeters an hour.
pub fn next_level(ground: Ground, level: F64, rain: Int) -> F64 {
  match ground {
    :slope => level + F64(rain) / steps_an_hour
    :stream => level + (dry_depth + depth_per_mm_an_hour * F64(rain) - level) / steps_an_hour
  }
}

// The level at dusk, and then after each step.
pub fn levels(ground: Ground, soaked: Int, rain: [Int]) -> List<F64> {
  var found: List<F64> = [level_at_dusk(ground, soaked)]
  for step, rate in rain { found.push(next_level(ground, found[step], rate)) }
  found
}

// The minute during which the level first reaches a limit. It's rounded down, to be on the safe
// side.
fn crossing(curve: [F64], limit: Int) -> Minute? {
  // A sum of sixths can fall just short of the whole number that it should come to.
  step = try curve.find_where(level => level + 0.000000001 >= F64(limit))
  if step == 0 { return 0 }
  share = (F64(limit) - curve[step - 1]) / (curve[step] - curve[step - 1])

  // The small addition keeps such a sum from falling just short of a whole minute.
  minutes = (share * F64(step_minutes) + 0.000001).floor().to_int_clamped(0, step_minutes)
  (step - 1) * step_minutes + minutes
}

// When each road closes, given each gauge's levels through the night.
pub fn closings(curve_of: fn(Gauge) -> List<F64>) -> Closings {
  var found = Closings {}
  for gauge in Gauge.all {
    curve = curve_of(gauge)
    for (road, limit) in gauge.limits() {
      if crossing(curve, limit) is some(minute) { found.times[road] = minute }
    }
  }

  found
}

test "a slope keeps its rain, and a stream drops again" {
  expect levels(:slope, 80, [30, 0, 12]) == [80.0, 85.0, 85.0, 87.0]
  expect levels(:stream, 60, [42, 0]) == [60.0, 90.0, 80.0]
}

test "a limit is reached partway through a step, at its start, or never" {
  curve = [80.0, 84.0, 92.0, 70.0]
  expect [86, 84, 60, 93].map(limit => crossing(curve, limit))
    == [some(12), some(10), some(0), none]
}

expect crossing(levels(:slope, 90, List.filled(72, 11)), 200) == 600
