import random
import ./census
import ./clock { Minute, dawn, time_text }
import ./district { Shelter, Village }
import ./orders { Refusal }
import ./planner { Plan }
import ./playing {
  advised_through, advised_until, at, early_choices, leave_seats_empty, one_called_off, trip_of,
}
import ./register { Tally }
import ./review
import ./routes
import ./schedule

fn outline(trip: Trip) -> Text {
  boards = trip.pickup?.boards else panic("it has a boarding time")
  times = [boards, trip.delivery.departs, trip.delivery.arrives].map(time_text).join(" ")
  "{trip.load.people} {trip.village.title()} {trip.shelter.title()} {times}"
}

fn more_on(running: Drill, bus: Bus) -> Int? { offer(running, bus)?.more }

fn rescued(take running: Drill) -> (Int, Int) {
  running.run_until(dawn)
  score = review.review(running)?.score() else panic("it's dawn")
  (score.rescued, score.endangered)
}

const full_bus = "32 Dolatenna Temple hall 23:36 23:58 00:12"

test "on night 119, Bus 1 takes 26 more if it's filled up as it's about to board" {
  var running = advised_until(:numbered(119), at(23, 36))
  expect more_on(running, :one) == 26 and running.register.room(:temple) == 40
  running.give(:fill_up(:one))
  expect outline(trip_of(running, :one)) == full_bus and running.register.room(:temple) == 14
  expect running.tally() == Tally { at_home: 102, traveling: 52, sheltered: 224 }
  expect running.journal.notes.last()?.event.text()
    == "Bus 1 is filled up with 26 more, to take 32 from Dolatenna to Temple hall."
  expect running.give(:fill_up(:one)) fails Refusal.nobody_to_add
  expect rescued(running) == (256, 280)
}

test "those who are added to a boarding bus are traveling at once, even after it was to leave early" {
  var running = advised_until(:numbered(119), at(23, 40))
  expect running.tally() == Tally { at_home: 96, traveling: 34, sheltered: 248 }
  running.give(:fill_up(:one))
  filled = Tally { at_home: 70, traveling: 60, sheltered: 248 }
  expect outline(trip_of(running, :one)) == full_bus and running.tally() == filled

  running.give(:leave_early(:one, :temple, 3))
  early = trip_of(running, :one)
  expect early.load.people == 8 and time_text(early.delivery.departs) == "23:46"
  expect running.tally() == Tally { at_home: 94, traveling: 36, sheltered: 248 }
  expect more_on(running, :one) == 24

  running.give(:fill_up(:one))
  expect outline(trip_of(running, :one)) == full_bus and running.tally() == filled
  shown = schedule.settled(running, :one)
  running.run_until(at(0, 12))
  expect schedule.settled(running, :one) == shown and rescued(running) == (256, 280)
}

test "a bus can't be filled up once its boarding is over, or if it has no trip" {
  var running = advised_until(:numbered(119), at(23, 42))
  expect more_on(running, :one) == 26
  running.tick()
  expect running.give(:fill_up(:one)) fails Refusal.nobody_to_add
  expect rescued(running) == (230, 280)
  expect Bus.all.all(bus => offer(Drill(:long_rain), bus) is none)
}

test "a bus is filled up with those whom another has given up" {
  var running = one_called_off()
  expect more_on(running, :two) == 16
  running.give(:fill_up(:two))
  expect outline(trip_of(running, :two)) == "31 Ihalakele Temple hall 18:50 19:14 19:49"
  expect offer(running, :two) is none and Plan(running).next_trip(:one)?.load.people == 13
}

test "the new households board last, though they're frail, and so are the first to be left" {
  var running = one_called_off()
  first = running.register.load(:two)
  running.give(:fill_up(:two))
  running.run_until(at(18, 51))

  // Households of 4, 5 and 6, then of 6, 3, 3 and 2 who each have someone frail, and then a couple.
  expect early_choices(running, :two) == [
    (4, at(18, 52)), (9, at(18, 55)), (15, at(18, 58)), (21, at(19, 3)), (24, at(19, 6)),
    (27, at(19, 10)), (29, at(19, 13)),
  ]
  running.give(:leave_early(:two, :temple, 3))
  expect running.register.load(:two) == first
}

test "a rerouted bus is filled up for its new shelter, as far as that has room" {
  var running = advised_until(:numbered(119), at(23, 40))
  for shelter in [Shelter.school, :factory] {
    var trial = copy running
    room = trial.register.room(shelter)
    trial.give(:divert(:one, shelter)) catch _ { continue }
    expect 6 < room < 32
    trial.give(:fill_up(:one))
    expect trip_of(trial, :one).shelter == shelter and trial.register.room(shelter) < 2
    return
  }

  panic("one of them has room for its 6")
}

// The households that a full bus has, and when it leaves and arrives.
data Outcome { households: List<Int>, leaves: Minute, arrives: Minute }

// A slow model of the rule in README.md, which shares only the route search with the code.
fn modeled(running: Drill, bus: Bus) -> Outcome? {
  (vehicle, closings) = (copy running.vehicle(bus), copy running.forecast.closings)
  was = try vehicle.trip()
  var boards = vehicle.boarding_began
  if vehicle.duty is :fetching(_) {
    sets_out = max(vehicle.travel.free_at, running.now)
    way_in = try routes.between(vehicle.travel.place, was.village.place, sets_out, closings)
    boards = max(way_in.arrives, (try running.warnings.get(was.village)) + was.village.gathering)
  } else if vehicle.travel.motion != :parked or running.now >= vehicle.travel.free_at {
    return none
  }

  most = min(bus.seats, was.load.people + running.register.room(was.shelter))
  var best: Outcome? = none, limit = most
  while limit > 0 {
    kept = copy (best?.households else was.load.households)
    var queue = copy kept
    for i, entry in running.register.entries {
      if entry.standing != :home or entry.household.village != was.village { continue }
      if not queue.has(i) and people_in(queue + [i]) <= limit { queue.push(i) }
    }

    if queue != kept and in_time(was, queue, boards, closings) is some(outcome) {
      (best, limit) = (outcome, most)
    } else {
      limit -= 1
    }
  }

  for i, entry in running.register.entries {
    kept = copy (best?.households else was.load.households)
    if entry.standing != :home or entry.household.village != was.village or kept.has(i) { continue }
    if people_in(kept + [i]) <= most
        and in_time(was, kept + [i], boards, closings) is some(outcome) {
      best = outcome
    }
  }

  best
}

// What it comes to if these households begin to board then, unless the closings or dawn forbid it.
fn in_time(
  was: Trip,
  households: List<Int>,
  boards: Minute,
  closings: routes.Closings,
) -> Outcome? {
  frail = households.sum(i => Int(census.households[i].frail))
  leaves = boards + (people_in(households) + 4 * frail + 1) / 2
  route = try routes.between(was.village.place, was.shelter.place, leaves, closings)
  if route.arrives > dawn { return none }
  Outcome { households, leaves, arrives: route.arrives }
}

fn people_in(households: [Int]) -> Int { households.sum(i => Int(census.households[i].people)) }

test "filling up does what the model and the offer say, and leaves nobody to add" {
  set_time_limit(120s)
  var boarding = 0, short_of_time = 0, out_of_order = 0
  for seed in 1..=24 {
    var running = drill.replay(:numbered(seed), [], at(20, 0) + seed * 20), rng = random.new(seed)
    while not running.is_over() {
      leave_seats_empty(edit running, edit rng)
      for bus in Bus.all {
        found = offer(running, bus)
        expect modeled(running, bus) == found.map(it => Outcome {
          households: it.trip.load.households,
          leaves: it.trip.delivery.departs,
          arrives: it.trip.delivery.arrives,
        })

        Filling { trip, more } = found else continue
        var filled = copy running
        filled.give(:fill_up(bus))
        is_boarding = running.vehicle(bus).riders() is not none
        expect trip_of(filled, bus) == trip and offer(filled, bus) is none
        expect filled.register.room(trip.shelter) == running.register.room(trip.shelter) - more
        expect filled.tally().traveling
          == running.tally().traveling + if is_boarding { more } else { 0 }

        space = min(filled.register.empty_seats(bus), filled.register.room(trip.shelter))
        if is_boarding { boarding += 1 }
        if filled.register.next_load(trip.village, space).people > 0 { short_of_time += 1 }
        if trip.load.households != trip.load.households.sorted() { out_of_order += 1 }
        if rng.below(12) == 0 { running = filled }
      }

      running.run_until(running.now + 7)
    }
  }

  expect boarding > 0 and short_of_time > 0 and out_of_order > 0
}

test "under the advice, whose loads are cut close, filling up also does what the model says" {
  set_time_limit(120s)
  var passed_over = 0
  for seed in 1..=24 {
    var running = Drill(:numbered(seed))
    while not running.is_over() {
      planner.follow_advice(edit running)
      for bus in Bus.all {
        found = offer(running, bus)
        expect modeled(running, bus)?.households == found?.trip.load.households
        trip = found?.trip else continue
        var filled = copy running
        filled.give(:fill_up(bus))
        expect offer(filled, bus) is none

        // The last household to be taken came after one that's left, though that's no larger.
        last = trip.load.households.last() else panic("it has a load")
        size = census.households[last].people
        if filled.register.next_load(trip.village, size).households.any(i => i < last) {
          passed_over += 1
        }
      }

      running.run_until(running.now + 10)
    }
  }

  expect passed_over > 0
}

test "a household that boards quickly is taken, when there's no time for a frail one ahead of it" {
  var running = advised_through(:silent_ridge, at(22, 30))
  running.give(:fill_up(:one))
  load = trip_of(running, :one).load
  expect load.people == 6
    and load.households.last().map(i => census.households[i].name) == "D. Weerasinghe"
}

test "the usual choice is repeated before any household is tried by itself" {
  var running = advised_until(:numbered(451), at(22, 40))
  was = trip_of(running, :two)
  expect (was.load.people, was.village) == (20, Village.nellimada) and more_on(running, :two) == 6
  running.give(:fill_up(:two))
  trip = trip_of(running, :two)
  expect (trip.delivery.departs, trip.delivery.arrives) == (at(23, 22), at(23, 32))

  // N. Cassim's household isn't among them.
  expect trip.load.households[was.load.households.size..].map(i => census.households[i].name)
    == ["D. Gunawardena", "P. Selvaraj", "G. Azeez"]
}
