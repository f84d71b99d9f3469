// The console's plan for the rest of the night, and the orders that it advises now.
import ./clock { Minute }
import ./district { Bus, Village }
import ./drill { Drill }
import ./offers
import ./orders { Order }
import ./register { Register }
import ./trips { Start, Trip }
import ./vehicles { Vehicle }
import ./workable

// A warning is advised this long before any more delay would keep a bus waiting.
const warning_notice = 10

pub data Plan {
  // The trips that haven't been ordered yet. Each bus's are in the order that it would make them.
  trips: List<Trip>,
  // The register as it would stand after all of those.
  outcome: Register,
  advice: List<Order>,
}

type Draft {
  drill: read Drill,
  trips: List<Trip> = [],
  register: Register,
  starts: Map<Bus, Start> = Map(),
}
  claim every trip in @trips { trips.is_safe(trip, @drill.forecast.closings) }
  claim workable.follow_on(@drill, @trips)
  claim every trip in @trips { @starts.has(trip.bus) }
  claim every bus, start in @starts {
    start.bus == bus and (start.place, start.minute) == workable.next_free(@drill, @trips, bus)
  }

// Clears the villages in the order that their ways out close, giving each load to whichever bus
// could begin boarding it first. A village whose way out stays open is left at home.
pub fn Plan.new(drill: Drill) -> Plan {
  claim every trip in result.trips { trips.is_safe(trip, drill.forecast.closings) }
  claim workable.follow_on(drill, result.trips)

  var draft = Draft { drill, register: drill.register }
  for at, vehicle in drill.fleet {
    invariant identical(draft.drill, drill)
    invariant every bus: Bus { Int(bus) < at or not draft.starts.has(bus) }

    draft.finish_present_trip(vehicle)
  }

  for way in drill.forecast.ranking {
    if way.stays_open() or way.latest < drill.ready_at(way.village) { continue }
    while draft.next_trip(way.village) is some(trip) { draft.add(trip) }
  }

  Plan { advice: advise(drill, draft.trips), trips: draft.trips, outcome: draft.register }
}

// Whether a bus has been stopped, or the latest forecast closes a road that's ahead of it.
pub fn is_in_trouble(drill: Drill, vehicle: Vehicle) -> Bool {
  claim result == needs_new_route(drill, vehicle)

  trip = vehicle.trip() else return vehicle.duty != :idle
  trip.margin(drill.now, drill.forecast.closings) is some(margin) and margin.minutes <= 0
}

// A trip is held to the same rule after it's been ordered as when it was proposed.
pub spec fn needs_new_route(drill: Drill, vehicle: Vehicle) -> Bool {
  match vehicle.duty {
    :idle => false
    :stuck(_) => true
    :fetching(trip) | :carrying(trip) =>
      not trips.is_safe_from(trip, drill.now, drill.forecast.closings)
  }
}

// A bus in trouble that has no other way is left out of the plan.
fn Draft.finish_present_trip(edit self, vehicle: Vehicle) {
  proved require identical(vehicle, @drill.fleet[Int(vehicle.bus)]) and not @starts.has(vehicle.bus)
  claim identical(@drill, old @drill)
  claim every bus: Bus {
    bus == vehicle.bus or @starts.has(bus) == (old @starts).has(bus)
  }

  if is_in_trouble(@drill, vehicle) {
    if @other_way(vehicle) is some(trip) { @add(trip) }
  } else if vehicle.trip() is some(trip) {
    finish(edit @register, edit @starts, trip)
  } else {
    @starts[vehicle.bus] = vehicle.start(@drill.now)
  }
}

fn Draft.other_way(self, vehicle: Vehicle) -> Trip? {
  proved require identical(vehicle, @drill.fleet[Int(vehicle.bus)]) and not @starts.has(vehicle.bus)
  proved require needs_new_route(@drill, vehicle)
  claim if result is some(trip) { trip.bus == vehicle.bus and can_add(self, trip) }

  var freed = @register
  freed.release(vehicle.bus)
  start = vehicle.start(@drill.now)
  offers.best_shelter(shelter => {
    if vehicle.duty is :fetching(trip) {
      return offers.largest_trip(@drill, freed, start, trip.village, shelter)
    }

    if not freed.can_divert(vehicle.bus, shelter) { fail orders.Refusal.no_room }
    @drill.diversion(vehicle.bus, shelter)
  })
}

fn Draft.next_trip(self, village: Village) -> Trip? {
  claim if result is some(trip) { can_add(self, trip) }

  var best: Trip? = none
  for _, start in @starts {
    trip = offers.best_shelter(
      shelter => offers.largest_trip(@drill, @register, start, village, shelter)
    ) else continue
    if best is some(known) and promptness(known) <= promptness(trip) { continue }
    best = trip
  }

  best
}

// If two buses could board at the same minute, the one with the shorter drive gets the trip.
fn promptness(trip: Trip) -> (Minute, Int) {
  pickup = trip.pickup else return (0, 0)
  (pickup.boards, pickup.approach.arrives - pickup.approach.departs)
}

spec fn can_add(draft: Draft, trip: Trip) -> Bool {
  trips.is_safe(trip, draft.drill.forecast.closings)
    and workable.beginning(trip) == workable.next_free(draft.drill, draft.trips, trip.bus)
}

fn Draft.add(edit self, take trip: Trip) {
  proved require can_add(self, trip)
  claim identical(@drill, old @drill)
  claim every bus: Bus {
    bus == (old trip).bus or @starts.has(bus) == (old @starts).has(bus)
  }

  if trip.pickup is none {
    @register.divert(trip.bus, trip.shelter)
  } else {
    @register.release(trip.bus)
    @register.book(trip.bus, trip.village, trip.shelter, trip.load.households)
  }

  finish(edit @register, edit @starts, trip)
  @trips.push(trip)
}

fn finish(edit books: Register, edit starts: Map<Bus, Start>, trip: Trip) {
  books.board(trip.bus)
  books.unload(trip.bus, trip.delivery.arrives)
  starts[trip.bus] = trip.end()
}

fn advise(drill: Drill, planned: [Trip]) -> List<Order> {
  var advice = List<Order>()
  for village in Village.all {
    if is_warning_due(drill, planned, village) { advice.push(:warn(village)) }
  }

  for vehicle in drill.fleet {
    if vehicle.duty != :idle and not is_in_trouble(drill, vehicle) { continue }
    if planned.first_where(trip => trip.bus == vehicle.bus) is some(trip) {
      advice.push(orders.for_trip(trip))
    } else if vehicle.duty is :fetching(_) {
      advice.push(:call_off(vehicle.bus))
    }
  }

  // A trip may count on seats or places that another bus's reroute has yet to give up.
  advice.filter(order => is_accepted(drill, order))
}

fn is_warning_due(drill: Drill, planned: [Trip], village: Village) -> Bool {
  not drill.warnings.has(village)
    and planned.any(
      trip => trip.village == village
        and trip.pickup is some(pickup)
        and pickup.approach.arrives <= drill.ready_at(village) + warning_notice
    )
}

fn is_accepted(drill: Drill, order: Order) -> Bool {
  var trial = copy drill
  trial.give(order) catch _ { return false }
  true
}

pub fn Plan.advice_for(self, bus: Bus) -> read Order? {
  @advice.first_where(order => order.bus() == bus)
}

pub fn Plan.next_trip(self, bus: Bus) -> read Trip? { @trips.first_where(trip => trip.bus == bus) }

// The trips that are advised right now.
pub fn Plan.proposals(self) -> List<Trip> {
  @trips.filter(trip => @advice.has(orders.for_trip(trip)))
}

// Gives all the orders that are advised, and then any that those lead to.
pub fn follow_advice(edit drill: Drill) {
  loop {
    advice = Plan(drill).advice
    if advice.is_empty() { return }

    // One that an earlier order has made impossible is planned again in the next round.
    for order in advice {
      drill.give(order) catch _ { break }
    }
  }
}

// Plays the rest of the night as the console would by itself.
pub fn play_out(edit drill: Drill) {
  while not drill.is_over() {
    if drill.has_news() { follow_advice(edit drill) }
    drill.tick()
  }
}
