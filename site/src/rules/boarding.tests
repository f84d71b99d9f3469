import ./census
import ./clock { time_text }
import ./district { Bus, Village }
import ./drill { Drill }
import ./playing { advised_until, at, early_choices, send, trip_of }
import ./register { Tally }
import ./schedule

// A bus that has been sent at dusk, in the minute that its boarding is to begin.
fn about_to_board(bus: Bus, village: Village) -> Drill {
  var running = Drill(:long_rain)
  send(edit running, bus, village, :temple)
  trip = trip_of(running, bus)
  running.run_until(trip.pickup?.boards else panic("it's a pickup"))
  running
}

test "a bus can leave early only while it's boarding" {
  // It boards from 18:50 to 19:19.
  var running = about_to_board(:one, :ihalakele)
  for (minute, is_boarding) in [
    (at(18, 50), false), (at(18, 51), true), (at(19, 18), true), (at(19, 19), false),
    (at(19, 55), false),
  ] {
    running.run_until(minute)
    expect early_choices(running, :one).is_empty() != is_boarding
  }
}

test "at each minute, the choices are those that following the queue by half minutes gives" {
  set_time_limit(120s)
  bus = each(Bus.one, Bus.three)
  var running = about_to_board(bus, each(Village.all))
  queue = running.register.load(bus).households.map(i => census.households[i])

  // The people in the first so many households, and the minute by which they're aboard.
  var steps = List<(Int, Minute)>(), people = 0, half_minutes = 2 * running.now
  for household in queue {
    people += household.people
    half_minutes += household.people + 4 * household.frail
    steps.push((people, (half_minutes + 1) / 2))
  }

  while running.now < steps[steps.size - 1].1 {
    running.tick()
    aboard = steps.count(((_, minute)) => minute <= running.now)
    expect early_choices(running, bus) == steps[max(aboard, 1) - 1..steps.size - 1].map(
      ((kept, minute)) => (kept, max(minute, running.now))
    )
  }
}

fn times_of(running: Drill, bus: Bus) -> List<Text> {
  route = trip_of(running, bus).delivery
  [time_text(route.departs), time_text(route.arrives)]
}

test "on night 191 at 22:30, Bus 2 has to keep five households, and can't wait for eight" {
  var running = advised_until(:numbered(191), at(22, 30))
  expect time_text(running.vehicle(:two).boarding_began) == "22:13"
  expect running.tally() == Tally { at_home: 129, traveling: 73, sheltered: 176 }
  expect running.give(:leave_early(:two, :school, 4)) fails Refusal.cannot_keep
  expect early_choices(running, :two)[3] == (29, at(22, 34))
  expect running.give(:leave_early(:two, :school, 8)) fails Refusal.no_safe_route

  var at_once = copy running
  at_once.give(:leave_early(:two, :school, 5))
  expect at_once.register.load(:two).people == 19 and times_of(at_once, :two) == ["22:30", "22:51"]

  running.give(:leave_early(:two, :school, 7))
  expect running.tally() == Tally { at_home: 135, traveling: 67, sheltered: 176 }
  expect running.register.room(:school) == 34 and times_of(running, :two) == ["22:32", "22:53"]
  expect running.journal.notes.last()?.event.text()
    == "Bus 2 is to leave early with 26 for Central school, leaving 6 at Pinnagolla."
}

test "a bus has to keep somebody and leave somebody, and has to be boarding" {
  var running = about_to_board(:one, :ihalakele)
  for bus in Bus.all {
    expect running.give(:leave_early(bus, :temple, 1)) fails Refusal.not_boarding
  }

  running.tick()
  all = running.register.load(:one).households.size
  for kept in [Int.min_value(), -1, 0, all, all + 1, Int.max_value()] {
    expect running.give(:leave_early(:one, :temple, kept)) fails Refusal.cannot_keep
  }
}

test "a bus that has been rerouted or cut short can leave earlier still, by the same times" {
  var running = about_to_board(:one, :ihalakele)
  running.tick()
  at_first = early_choices(running, :one)
  running.give(:divert(:one, :school))
  expect early_choices(running, :one) == at_first
  running.give(:leave_early(:one, :factory, 4))
  expect early_choices(running, :one) == at_first[..3]
  running.give(:leave_early(:one, :temple, 2))

  (people, leaves) = at_first[1]
  running.run_until(leaves + 35)
  expect running.tally() == Tally { at_home: 378 - people, sheltered: people }
  expect schedule.settled(running, :one)[2..].map(it => (it.activity, it.from, it.until))
    == [(vehicles.Activity.boarding, at(18, 50), leaves), (:carrying, leaves, leaves + 35)]
}

test "those who are left can be fetched by another bus, with no new warning to wait for" {
  var running = about_to_board(:one, :dolatenna)
  running.tick()
  load = running.register.load(:one)
  running.give(:leave_early(:one, :temple, 1))
  send(edit running, :two, :dolatenna, :school)
  trip = trip_of(running, :two)
  expect trip.load.households[0] == load.households[1]
  expect trip.pickup is some(pickup) and pickup.boards == pickup.approach.arrives
}

test "a shelter needs room only for those who are kept" {
  var running = Drill(:long_rain)
  for (bus, village) in [(Bus.one, Village.dolatenna), (:two, :pinnagolla)] {
    send(edit running, bus, village, :temple)
  }

  running.run_until(at(19, 40))
  send(edit running, :three, :pinnagolla, :temple)
  send(edit running, :two, :nellimada, :school)
  running.run_until(at(20, 11))
  room = running.register.room(:temple)
  offered = early_departures(running.vehicle(:two), running.now).map(it => it.load)
  expect offered.any(load => load.people <= room) and offered.any(load => load.people > room)
  for load in offered {
    var trial = copy running
    trial.give(:leave_early(:two, :temple, load.households.size)) catch refusal {
      expect refusal == :no_room and load.people > room
      continue
    }

    expect trial.register.room(:temple) == room - load.people
  }
}
