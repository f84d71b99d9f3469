import ./census
import ./district { Bus, Village }
import ./drill { Drill }
import ./offers

// A bus that has been sent at dusk, in the minute that its boarding is to begin.
pub fn about_to_board(bus: Bus, village: Village) -> Drill {
  var running = Drill(:long_rain)
  trip = offers.preview(running, bus, village, :temple)
  running.give(orders.for_trip(trip))
  running.run_until(trip.pickup?.boards else panic("it's a pickup"))
  running
}

// The people and the minute of each choice.
pub fn choices(running: Drill, bus: Bus) -> List<(Int, Minute)> {
  early_departures(running.vehicle(bus), running.now).map(it => (Int(it.load.people), it.leaves))
}

test "a bus can leave early only while it's boarding" {
  // It boards from minute 50 to 79.
  var running = about_to_board(:one, :ihalakele)
  for (minute, is_boarding) in [(50, false), (51, true), (78, true), (79, false), (115, false)] {
    running.run_until(minute)
    expect choices(running, :one).is_empty() != is_boarding
  }
}

test "at each minute, the choices are those that following the queue by half minutes gives" {
  set_time_limit(120s)
  bus = each(Bus.one, Bus.three)
  var running = about_to_board(bus, each(Village.all))
  queue = running.register.load(bus).households.map(i => census.households[i])

  // The people in the first so many households, and the minute by which they're aboard.
  var steps = List<(Int, Minute)>(), people = 0, half_minutes = 2 * running.now
  for household in queue {
    people += household.people
    half_minutes += household.people + 4 * household.frail
    steps.push((people, (half_minutes + 1) / 2))
  }

  while running.now < steps[steps.size - 1].1 {
    running.tick()
    aboard = steps.count(((_, minute)) => minute <= running.now)
    expect choices(running, bus) == steps[max(aboard, 1) - 1..steps.size - 1].map(
      ((kept, minute)) => (kept, max(minute, running.now))
    )
  }
}
