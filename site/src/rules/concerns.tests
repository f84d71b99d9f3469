import ./district { Shelter }
import ./nights
import ./offers
import ./orders

fn now_open(running: Drill) -> List<Concern> { concerns(running, Plan(running)) }

// How often, under the console's own play, a bus that had no way on is given one again.
fn second_chances(seed: nights.Seed) -> Int {
  var running = Drill(:numbered(seed)), before = List<Concern>(), chances = 0
  while not running.is_over() {
    if running.has_news() {
      chances += now_open(running)
        .count(it => it is :in_trouble(bus) | :stopped(bus) and before.has(:no_way_on(bus)))
      planner.follow_advice(edit running)
      before = now_open(running)
      expect not before.any(concern => concern.is_about_orders())
    }

    running.tick()
  }

  chances
}

test "a stranded bus that gets a way on again is a new concern" {
  // That happens on about one night in a hundred.
  expect second_chances(150) > 0
}

test "a bus that comes to a halt with an order to be given is always a new concern" {
  set_time_limit(120s)
  var halted_with_riders = 0
  for seed in 1..=15 {
    var running = Drill(:numbered(seed)), before = List<Concern>(), moving = List<Bus>()

    // A late start puts the buses on the roads as they begin to close.
    running.run_until(180)
    while not running.is_over() {
      if running.has_news() {
        plan = Plan(running)
        for bus in moving {
          vehicle = running.vehicle(bus)
          if vehicle.trip() is not none or plan.advice_for(bus) is none { continue }
          expect concerns(running, plan)
            .any(it => it.subject() == bus.title() and not before.has(it))
          if vehicle.riders() is not none { halted_with_riders += 1 }
        }

        // This coordinator never reroutes a bus that's still moving.
        for order in plan.advice {
          if order.bus() is some(bus) and running.vehicle(bus).trip() is not none { continue }
          running.give(order) catch _ { continue }
        }

        before = now_open(running)
        moving = Bus.all.filter(bus => running.vehicle(bus).trip() is not none)
      }

      running.tick()
    }
  }

  expect halted_with_riders > 0
}

test "a village that the plan can't clear is a concern only until it's cut off" {
  var running = Drill(:cloudburst)
  running.run_until(190)
  expect now_open(running).has(:falling_short(:mihingala))
  running.run_until(300)
  expect running.cut_off.has(:mihingala) and not now_open(running).has(:falling_short(:mihingala))
}

test "an empty bus with no safe way in and out is called off, and isn't said to have people aboard" {
  var running = Drill(:cloudburst)
  running.run_until(150)
  running.give(orders.for_trip(offers.preview(running, :one, :mihingala, :temple)))

  // By then even a small load couldn't board before Mihingala's last departure.
  running.run_until(190)
  expect running.vehicle(:one).duty is :fetching(_)
  expect Plan(running).advice_for(:one) == orders.Order.call_off(:one)
  expect now_open(running)[0] == :in_trouble(:one)
}

test "a loaded bus that's stopped with no way on is the gravest concern" {
  var running = Drill(:numbered(4))
  while not now_open(running).any(it => it is :no_way_on(_)) and not running.is_over() {
    planner.follow_advice(edit running)
    running.run_until(running.now + 10)
  }

  expect summary(now_open(running)[..1])
    == "There's no safe way to a shelter for the people on Bus 1."
}

// The people and the departure of the trip that an order puts its bus on, if it's accepted.
fn outcome_of(running: Drill, bus: Bus, order: orders.Order) -> (Int, Minute)? {
  var trial = copy running
  trial.give(order) catch _ { return none }
  trial.vehicle(bus).trip().map(trip => (Int(trip.load.people), trip.delivery.departs))
}

// The most that a bus can take by leaving early, if nothing else helps. This tries every order.
fn only_way(running: Drill, bus: Bus) -> (Int, Minute)? {
  if not planner.is_in_trouble(running, running.vehicle(bus)) { return none }
  var ways = List<(Int, Minute)>()
  for shelter in Shelter.all {
    if outcome_of(running, bus, :divert(bus, shelter)) is not none { return none }
    for kept in 0..=bus.seats {
      if outcome_of(running, bus, :leave_early(bus, shelter, kept)) is some(way) { ways.push(way) }
    }
  }

  ways.max()
}

test "a bus is said to have to leave early just when it does, and from the first minute" {
  set_time_limit(120s)
  var at_reports = 0, between_reports = 0
  for seed in 1..=30 {
    // This coordinator starts late, and then never changes a trip.
    var running = drill.replay(:numbered(seed), [], 160 + seed % 4 * 20)
    for bus in Bus.all {
      village = Village.all[(seed + 2 * Int(bus)) % Village.all.size]
      trip = offers.preview(running, bus, village, :school) catch _ { continue }
      running.give(orders.for_trip(trip))
    }

    var before = List<Bus>()
    while running.now < 320 {
      running.tick()
      ways = Bus.all.filter_map(bus => only_way(running, bus).map(way => (bus, way)))
      said = now_open(running).filter_map(it => match it {
        :can_leave_early(bus, people, leaves) => some((bus, (people, leaves)))
        else => none
      })

      expect said == ways

      if ways.any(((bus, _)) => not before.has(bus)) {
        expect are_due(running)
        if running.has_news() { at_reports += 1 } else { between_reports += 1 }
      }

      before = ways.map(((bus, _)) => bus)
    }
  }

  expect at_reports > 0 and between_reports > 0
}
