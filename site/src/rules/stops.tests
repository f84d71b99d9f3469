import random
import ./clock { Minute, dawn, time_text }
import ./concerns { of_patrol, summary }
import ./district { Shelter, Village }
import ./filling
import ./nights
import ./offers
import ./orders
import ./playing { at, leave_seats_empty, now_open, order_patrol_at_random, patrol_sent, send }
import ./ways_out

// Whether it's time to look, even for a coordinator who has seen all that's open.
fn is_due(running: Drill) -> Bool { Lookout(now_open(running)).is_time_to_look(running) }

// The people and the departure of the trip that an order puts its bus on, if it's accepted.
fn outcome_of(running: Drill, bus: Bus, order: orders.Order) -> (Int, Minute)? {
  var trial = copy running
  trial.give(order) catch _ { return none }
  trial.vehicle(bus).trip().map(trip => (Int(trip.load.people), trip.delivery.departs))
}

// The most that a bus can take by leaving early, if nothing else helps. This tries every order.
fn only_way(running: Drill, bus: Bus) -> (Int, Minute)? {
  if not planner.is_in_trouble(running, running.vehicle(bus)) { return none }
  var ways = List<(Int, Minute)>()
  for shelter in Shelter.all {
    if outcome_of(running, bus, :divert(bus, shelter)) is not none { return none }
    for kept in 0..=bus.seats {
      if outcome_of(running, bus, :leave_early(bus, shelter, kept)) is some(way) { ways.push(way) }
    }
  }

  ways.max()
}

test "a bus is said to have to leave early just when it does, and from the first minute" {
  set_time_limit(120s)
  var at_reports = 0, between_reports = 0
  for seed in 1..=30 {
    // This coordinator starts late, and then never changes a trip.
    var running = drill.replay(:numbered(seed), [], at(20, 40) + seed % 4 * 20)
    for bus in Bus.all {
      village = Village.all[(seed + 2 * Int(bus)) % Village.all.size]
      _ = offers.preview(running, bus, village, :school) catch _ { continue }
      send(edit running, bus, village, :school)
    }

    var before = List<Bus>()
    while running.now < at(23, 20) {
      running.tick()
      ways = Bus.all.filter_map(bus => only_way(running, bus).map(way => (bus, way)))
      said = now_open(running).filter_map(it => match it {
        :can_leave_early(bus, people, leaves) => some((bus, (people, leaves)))
        else => none
      })

      expect said == ways

      if ways.any(((bus, _)) => not before.has(bus)) {
        expect is_due(running)
        if running.has_news() { at_reports += 1 } else { between_reports += 1 }
      }

      before = ways.map(((bus, _)) => bus)
    }
  }

  expect at_reports > 0 and between_reports > 0
}

test "a bus is said to have seats to fill just as it's to board where the plan leaves anyone" {
  set_time_limit(120s)
  var between_reports = 0, way_open = 0, cleared = 0
  for seed in 1..=6 {
    var running = drill.replay(:numbered(seed), [], at(19, 40) + seed * 30), rng = random.new(seed)
    while running.now < at(0, 40) {
      leave_seats_empty(edit running, edit rng)
      var next = copy running, expected = List<Concern>()
      next.tick()
      plan = Plan(running)
      for bus in Bus.all {
        if next.vehicle(bus).boarding_began != running.now { continue }
        filling.Filling { trip, more } = filling.offer(running, bus) else continue
        if plan.outcome.next_load(trip.village, 99).people == 0 {
          cleared += 1
          continue
        }

        expected.push(:can_fill_up(bus, trip.village, more))
        expect is_due(running)
        if not running.has_news() { between_reports += 1 }
        if running.forecast.way_out(trip.village).stays_open() { way_open += 1 }
      }

      expect concerns.concerns(running, plan).filter(it => it is :can_fill_up(_, _, _)) == expected
      running = next
    }
  }

  expect between_reports > 0 and way_open > 0 and cleared > 0
}

// Each stop for the patrol until this minute, and whether the advice is then to call it back.
fn patrol_stops(edit running: Drill, until: Minute) -> List<Text> {
  var stops = List<Text>(), lookout = Lookout(now_open(running))
  while running.now < until {
    fresh = lookout.pass_minute(edit running).filter(it => of_patrol(running).has(it))
    if fresh.is_empty() { continue }
    advice = if Plan(running).advice.has(:call_back_patrol) { " Call it back." } else { "" }
    stops.push("{time_text(running.now)} {summary(fresh)}{advice}")
  }

  stops
}

test "a patrol that's left at its post is told of its last chance, and then of having no way" {
  var running = patrol_sent(:silent_ridge, :west, at(19, 20))
  expect patrol_stops(edit running, dawn) == [
    "22:20 The patrol's latest safe departure from Bo tree is 22:27, before its next reading at 22:30. Call it back.",
    "22:30 The patrol has no safe way to a shelter.",
  ]
}

test "a patrol that's left on a failing route is a new concern when the road stops it" {
  var running = patrol_sent(:silent_ridge, :west, at(22, 16))
  expect patrol_stops(edit running, at(23, 0)) == [
    "22:18 The patrol's route is no longer safe on Iron bridge. Call it back.",
    "22:25 The patrol is stopped by the closure of Iron bridge. Call it back.",
  ]
}

test "a patrol that a road has stopped isn't called back once it's at a shelter" {
  // It backs out of the pilgrims' road for 9 minutes, to the temple.
  var running = patrol_sent(:silent_ridge, :kalu, at(22, 23))
  expect patrol_stops(edit running, at(22, 59))
    == ["22:50 The patrol is stopped by the closure of Pilgrims' road. Call it back."]
  expect running.patrol.standing_at() == :temple and not Plan(running).advice.has(:call_back_patrol)
}

test "a patrol that gets a safe way again is a new concern, even if that ends its trouble" {
  var running = patrol_sent(:numbered(4), :hulan, at(19, 0))
  expect patrol_stops(edit running, at(1, 30))[1..] == [
    "00:20 The patrol has no safe way to a shelter.",
    "01:30 The patrol has a safe way to a shelter again.",
  ]
  expect running.patrol_trouble() is none
}

test "a gauge that reports again is a concern only if the patrol's latest order was to read it" {
  var posted = patrol_sent(:long_rain, :hulan, at(20, 10))
  var recalled = copy posted, elsewhere = patrol_sent(:long_rain, :lower, at(20, 10))
  expect patrol_stops(edit posted, at(23, 0))
    == ["22:20 Hulan Oya is reporting again, without the patrol."]
  recalled.run_until(at(22, 19))
  recalled.give(:call_back_patrol)
  expect patrol_stops(edit recalled, at(23, 0)) + patrol_stops(edit elsewhere, at(23, 0)) == []

  // It's as much news while the patrol is still on its way.
  var driving = patrol_sent(:long_rain, :hulan, at(22, 10))
  expect patrol_stops(edit driving, at(23, 0)).size == 1
}

// The patrol's three kinds of trouble, found from its post's latest departure as the form shows it.
fn should_be_flagged(running: Drill) -> Bool {
  (jeep, closings) = (copy running.patrol, copy running.forecast.closings)
  if jeep.duty is :stopped(_) { return true }
  var reads = running.now + 1
  if jeep.duty is :following(route) {
    for leg in route.legs {
      closes = closings.times.get(leg.road) else continue
      if leg.enters >= running.now and closes <= leg.leaves { return true }
    }

    reads = max(reads, route.arrives)
  }

  while reads % 10 != 0 { reads += 1 }
  gauge = jeep.sent_to else return false
  (latest, _) = ways_out.last_departure(gauge.post, closings)
  latest < min(reads, dawn)
}

test "whatever the patrol is told, its trouble is flagged as it begins, and a call back ends it" (
  seed: nights.Seed,
) {
  set_time_limit(120s)
  var running = drill.replay(:numbered(seed), [], at(20, 30)), rng = random.new(seed)
  while running.now < at(2, 0) {
    order_patrol_at_random(edit running, edit rng)
    was_flagged = running.patrol_trouble() is not none
    running.tick()
    trouble = running.patrol_trouble()
    expect (trouble is not none) == should_be_flagged(running)
    if trouble is not none and not was_flagged { expect is_due(running) }

    var recalled = copy running
    recalled.give(:call_back_patrol) catch _ {
      expect trouble is some(:no_way(_))
      continue
    }

    expect trouble is not some(:no_way(_)) and recalled.patrol_trouble() is none
  }
}

test "the patrol's trouble stops the clock if it had ended, but not while it goes on" {
  // It's flagged at 22:18, and is still in that trouble at the next round.
  var running = patrol_sent(:silent_ridge, :west, at(22, 16))
  trouble = Concern.patrol_in_trouble(:road_ahead(:iron_bridge))
  var lookout = Lookout([trouble]), stops = List<Text>()
  while running.now < at(22, 24) {
    if lookout.pass_minute(edit running).has(trouble) { stops.push(time_text(running.now)) }
  }

  expect stops == ["22:18"]
}
