import ./district { Shelter }
import ./nights { Night, Seed }
import ./playing { at, send }
import ./register { Tally }
import ./routes

test "at dusk, the buses are sent to the villages whose ways out close first" {
  dusk = Drill(:long_rain)
  plan = Plan(dusk)
  threatened = dusk.forecast.ranking.filter(way => not way.stays_open()).map(way => way.village)
  expect threatened == [Village.ihalakele, :mihingala, :kurinjimalai]
  expect Bus.all.map(bus => plan.next_trip(bus)?.village)
    == [some(Village.ihalakele), some(:ihalakele), some(:mihingala)]

  // Those three have 44, 48 and 72 people, and nobody else is moved.
  expect register.tally(plan.outcome.entries) == Tally { at_home: 214, sheltered: 164 }
}

test "a bus's next trip begins where and when its last one ends" {
  plan = Plan(Drill(:long_rain))
  expect plan.trips.size > Bus.all.size
  for bus in Bus.all {
    own = plan.trips.filter(trip => trip.bus == bus)
    for i in 1..own.size {
      approach = own[i].pickup?.approach else panic("it's a pickup")
      expect (approach.from, approach.departs)
        == (own[i - 1].shelter.place, own[i - 1].delivery.arrives + 5)
    }
  }
}

test "the proposed trips can be ordered in any order, and come out as they were shown" {
  var running = Drill(:long_rain)
  plan = Plan(running)
  for bus in reverse Bus.all {
    running.give(plan.advice_for(bus) else panic("each bus has a trip"))
    expect running.vehicle(bus).trip() == plan.next_trip(bus)
  }
}

test "the console alone gets everyone out in the long rain" {
  var running = Drill(:long_rain)
  play_out(edit running)
  expect running.cut_off.size == 4
  for village in running.cut_off { expect running.register.village_tally(village).at_home == 0 }
  expect running.tally().traveling == 0
}

test "at 04:20 on night 19, the plan has only trips that end by dawn" {
  plan = Plan(drill.replay(:numbered(19), [], at(4, 20)))
  expect not plan.trips.is_empty() and plan.trips.all(trip => trip.delivery.arrives <= clock.dawn)
}

// A bus that would be off Ihalakele cutting this many minutes before it's forecast to close.
fn bus_with_margin(dusk: Drill, minutes: Int) -> Vehicle {
  closes = dusk.forecast.closings.times.get(:cutting) else panic("it's forecast to close")
  start = Start { bus: :one, place: :ihalakele, minute: closes - 12 - minutes }
  errand = trips.Errand { village: :ihalakele, ready: 0, shelter: :temple, load: register.Load {} }
  var vehicle = Vehicle(:one)
  vehicle.assign(trips.fetch(start, errand, routes.Closings {}))
  vehicle
}

test "a bus is in trouble if it would get off a road in the very minute that it closes" {
  dusk = Drill(:long_rain)
  expect [1, 0, -1].map(minutes => is_in_trouble(dusk, bus_with_margin(dusk, minutes)))
    == [false, true, true]
}

// What a coordinator might do, wisely or not.
type Move =
  | wait(u8)
  | send(Bus, Village, Shelter)
  | call_off(Bus)
  | warn(Village)
  | leave_early(Shelter, choice: u8)
  | fill_up(Bus)
  | take_advice

fn make(edit running: Drill, move: Move) {
  order: Order = match move {
    :wait(minutes) => return pass_time(edit running, minutes / 2)
    :take_advice => {
      plan = Plan(running)
      check_plan(running, plan)
      check_effort(running, plan)
      check_foresight(running, plan)

      // Everything that's advised together has to be accepted together, and come out as shown.
      for advised in plan.advice {
        running.give(advised)
        if advised is :fetch(bus, _, _, _) | :divert(bus, _) {
          expect running.vehicle(bus).trip() == plan.next_trip(bus)
        }
      }

      return
    }
    :send(bus, village, shelter) => {
      _ = offers.preview(running, bus, village, shelter) catch _ { return }
      if not running.is_over() { send(edit running, bus, village, shelter) }
      return
    }
    :leave_early(shelter, choice) => {
      // This waits for some bus to be boarding, which would seldom be so by chance.
      while running.fleet.any(it => it.duty is :fetching(_))
          and not running.fleet.any(it => it.activity(running.now) == :boarding)
          and not running.is_over() {
        pass_time(edit running, 1)
      }

      vehicle = running.fleet.first_where(it => it.activity(running.now) == :boarding) else return
      :leave_early(vehicle.bus, shelter, choice % 8)
    }
    :fill_up(bus) => :fill_up(bus)
    :call_off(bus) => :call_off(bus)
    :warn(village) => :warn(village)
  }

  running.give(order) catch _ { return }
}

// Whether a bus in trouble has people aboard, and the plan no way on for them.
fn is_stranded(plan: Plan, vehicle: Vehicle) -> Bool {
  vehicle.riders() is not none and plan.next_trip(vehicle.bus) is none
}

// Adds up the plan's trips and those that it leaves the buses on, without the register's help.
fn check_plan(running: Drill, plan: Plan) {
  kept = running.fleet
    .filter(it => not is_in_trouble(running, it) or is_stranded(plan, it))
    .filter_map(it => it.riders() else it.trip())
  all = kept + plan.trips.map(it => it)
  for shelter in Shelter.all {
    promised = running.register.shelter_tally(shelter).sheltered
      + all.filter(trip => trip.shelter == shelter).sum(trip => Int(trip.load.people))
    expect promised <= shelter.capacity
    expect plan.outcome.shelter_tally(shelter).total() == promised
  }

  moved = all.flat_map(trip => trip.load.households)
  expect Set.of(moved).size == moved.size
  expect moved.all(i => running.register.entries[i].standing is not :sheltered(_, _, _))
}

// A plan with no trips would keep every rule, so this looks for people whom it needn't have left.
fn check_effort(running: Drill, plan: Plan) {
  closing = running.forecast.ranking.filter(way => not way.stays_open()).map(way => way.village)
  troubled = running.fleet.filter(it => is_in_trouble(running, it))

  // The reroutes come first, and then the villages whose ways out close, in their order.
  reroutes =
    troubled.count(it => not is_stranded(plan, it) and not plan.advice.has(:call_off(it.bus)))
  places = plan.trips[reroutes..].map(trip => closing.find(trip.village) else panic("it's open"))
  expect places == places.sorted()

  for vehicle in running.fleet {
    last = plan.trips.last_where(trip => trip.bus == vehicle.bus)
    var start = last?.end() else vehicle.trip()?.end() else vehicle.start(running.now)
    if last is none and is_in_trouble(running, vehicle) {
      expect plan.advice.has(:call_off(vehicle.bus)) == (vehicle.riders() is none)
      if is_stranded(plan, vehicle) { continue }
      start = vehicle.start(running.now)
    }

    for village in closing {
      for shelter in Shelter.all {
        expect not could_take_one_more(running, plan.outcome, start, village, shelter)
      }
    }
  }
}

// Whether a bus could still fetch the household that's next in line, once the plan is done.
fn could_take_one_more(
  running: Drill,
  outcome: Register,
  start: Start,
  village: Village,
  shelter: Shelter,
) -> Bool {
  next = outcome.entries.first_where(it => it.standing == :home and it.household.village == village)
  household = next?.household else return false
  load = register.Load { people: household.people, frail: household.frail }
  errand = trips.Errand { village, ready: running.ready_at(village), shelter, load }
  _ = trips.fetch(start, errand, running.forecast.closings) catch _ { return false }
  household.people <= outcome.room(shelter)
}

// The plan counts on its own orders for the buses in trouble, so giving them changes nobody's fate.
fn check_foresight(running: Drill, plan: Plan) {
  troubled = running.fleet.filter(it => is_in_trouble(running, it)).map(it => it.bus)
  if troubled.is_empty() or running.is_over() { return }
  var settled = copy running
  for bus in troubled {
    if plan.advice.has(:call_off(bus)) {
      settled.give(:call_off(bus))
    } else if plan.next_trip(bus) is some(trip) {
      settled.give(orders.for_trip(trip))
    }
  }

  expect Plan(settled).outcome == plan.outcome
}

fn pass_time(edit running: Drill, minutes: Int) {
  for _ in 0..minutes {
    running.tick()
    for vehicle in running.fleet { check_against_register(running, vehicle) }
  }
}

// The register and the bus have to tell the same story.
fn check_against_register(running: Drill, vehicle: Vehicle) {
  trip = vehicle.riders() else vehicle.trip()
  load = running.register.load(vehicle.bus)
  carried = trip?.load else register.Load {}

  // The register doesn't know the order of boarding, which filling up can change.
  expect load == register.Load { ..carried, households: carried.households.sorted() }
  for position in load.households {
    shelter = trip?.shelter else panic("there's a trip")
    expected: register.Standing = if vehicle.riders() is none {
      :booked(vehicle.bus, shelter)
    } else {
      :riding(vehicle.bus, shelter)
    }

    expect running.register.entries[position].standing == expected
  }

  expect vehicle.travel.motion is not :driving(leg)
    or running.forecast.closed.is_open(leg.road, running.now)
}

test "whatever is ordered, the buses agree with the register and a replay agrees with the night" (
  seed: Seed,
  moves: List<Move>,
) {
  set_time_limit(120s)
  var running = Drill(:numbered(seed))
  for move in moves {
    make(edit running, move)
    pass_time(edit running, 7)
  }

  again = drill.replay(running.night, running.orders, running.now)
  expect again.register == running.register
    and again.fleet == running.fleet
    and again.journal == running.journal
}

test "over whole nights, the advice is always accepted and the books always agree" {
  set_time_limit(120s)
  var diversions = 0, call_offs = 0, changes_of_shelter = 0
  for seed in 1..=25 {
    var running = Drill(:numbered(seed))
    while not running.is_over() {
      before = running.fleet.map(vehicle => vehicle.riders()?.shelter)
      if running.has_news() { make(edit running, :take_advice) }
      if before != running.fleet.map(vehicle => vehicle.riders()?.shelter) {
        changes_of_shelter += 1
      }

      pass_time(edit running, 1)
    }

    diversions += running.orders.count(given => given.order is :divert(_, _))
    call_offs += running.orders.count(given => given.order is :call_off(_))
  }

  expect diversions > 0 and call_offs > 0 and changes_of_shelter > 0
}
