// The console's plan for the rest of the night, and the orders that it advises now.
import ./census
import ./clock { Minute }
import ./district { Bus, Shelter, Village }
import ./drill { Drill, agrees, has_true_load }
import ./offers
import ./orders { Order }
import ./register { Register }
import ./trips { Start, Trip }
import ./vehicles { Vehicle }
import ./workable

part lemmas/planner

// A warning is advised this long before any more delay would keep a bus waiting.
const warning_notice = 10

pub data Plan {
  // The trips that haven't been ordered yet. Each bus's are in the order that it would make them.
  trips: List<Trip>,
  // The register as it would stand after all of those.
  outcome: Register,
  advice: List<Order>,
}

type Draft {
  drill: read Drill,
  trips: List<Trip> = [],
  register: Register,
  starts: Map<Bus, Start> = Map(),
}
  claim every trip in @trips { trips.is_safe(trip, @drill.forecast.closings) }
  claim workable.follow_on(@drill, @trips)
  claim every trip in @trips { @starts.has(trip.bus) }
  claim every bus, start in @starts {
    start.bus == bus and (start.place, start.minute) == workable.next_free(@drill, @trips, bus)
  }
  claim register.lists(@register.entries, census.households)
  // A bus that has a start has been emptied, and the others are as they are in the drill.
  claim every bus: Bus {
    agrees(@register, bus, if @starts.has(bus) { :idle } else { @drill.fleet[Int(bus)].duty })
  }
  claim every bus, _ in @starts {
    not needs_new_route(@drill, @drill.fleet[Int(bus)]) or workable.is_given_up(@drill, @trips, bus)
  }
  claim every trip in @trips { workable.is_delivered(trip, @register.entries) }
  claim workable.are_apart(@trips)
  // Each shelter has gained just the loads of the trips that have been finished or planned.
  claim every shelter: Shelter {
    register.people_inside(@register.entries, shelter)
      == register.people_inside(@drill.register.entries, shelter)
        + Bus.all.sum(bus => seen_through(@drill, @starts, bus, shelter))
        + @trips.sum(trip => workable.people_for(trip, shelter))
  }

// Clears the villages in the order that their ways out close, giving each load to whichever bus
// could begin boarding it first. A village whose way out stays open is left at home.
pub fn Plan.new(drill: Drill) -> Plan {
  claim every trip in result.trips { trips.is_safe(trip, drill.forecast.closings) }
  claim workable.follow_on(drill, result.trips) and workable.are_apart(result.trips)
  claim every shelter: Shelter { workable.fit(drill, result.trips, shelter) }
  claim every trip in result.trips { workable.is_delivered(trip, result.outcome.entries) }

  // Nobody is left waiting for a bus that isn't coming, with a place that another could have had.
  claim every entry in result.outcome.entries { entry.standing is not :booked(_, _) }

  claim every order in result.advice { not is_for_coordinator(order) }

  var draft = Draft { drill, register: drill.register }
  for at, vehicle in drill.fleet {
    invariant every bus: Bus { Int(bus) < at or not draft.starts.has(bus) }
    invariant every bus: Bus {
      Int(bus) >= at or draft.starts.has(bus) or needs_new_route(drill, drill.fleet[Int(bus)])
    }

    draft.finish_present_trip(vehicle)
  }

  // An empty bus that has no other way is called off. That comes after all the reroutes, so that
  // none of them has to wait for it.
  var called_off = List<Bus>()
  for at, bus in Bus.all {
    invariant every other: Bus { Int(other) >= at or is_settled(draft, other) }

    if draft.starts.has(bus) or drill.vehicle(bus).duty is not :fetching(_) { continue }
    draft.call_off(bus)
    called_off.push(bus)
  }

  for way in drill.forecast.ranking {
    invariant every bus: Bus { is_settled(draft, bus) }

    if way.stays_open() or way.latest < drill.ready_at(way.village) { continue }
    while draft.next_trip(way.village) is some(trip) { draft.add(trip) }
  }

  prove every shelter: Shelter { workable.fit(drill, draft.trips, shelter) } by {
    draft_fits(draft, shelter)
  }

  Plan {
    advice: advise(drill, draft.trips, called_off),
    trips: draft.trips,
    outcome: draft.register,
  }
}

// Leaving people behind, staying for more and risking a crew are the coordinator's decisions.
spec fn is_for_coordinator(order: Order) -> Bool {
  order is :leave_early(_, _, _) | :fill_up(_) | :send_patrol(_)
}

// Whether a bus has been stopped, or the latest forecast closes a road that's ahead of it.
pub fn is_in_trouble(drill: Drill, vehicle: Vehicle) -> Bool {
  claim result == needs_new_route(drill, vehicle)

  trip = vehicle.trip() else return vehicle.duty != :idle
  trip.margin_ahead(drill.now, drill.forecast.closings) is some(margin) and margin.minutes <= 0
}

// A trip is held to the same rule after it's been ordered as when it was proposed.
pub spec fn needs_new_route(drill: Drill, vehicle: Vehicle) -> Bool {
  opaque
  match vehicle.duty {
    :idle => false
    :stuck(_) => true
    :fetching(trip) | :carrying(trip) =>
      not trips.is_safe_from(trip, drill.now, drill.forecast.closings)
  }
}

// A bus in trouble that has no other way is left as it is, with no start.
fn Draft.finish_present_trip(edit self, vehicle: Vehicle) {
  proved require identical(vehicle, @drill.fleet[Int(vehicle.bus)]) and not @starts.has(vehicle.bus)
  claim identical(@drill, old @drill)
  claim every bus: Bus {
    bus == vehicle.bus or @starts.has(bus) == (old @starts).has(bus)
  }

  claim @starts.has(vehicle.bus) or needs_new_route(@drill, vehicle)

  if is_in_trouble(@drill, vehicle) {
    if @other_way(vehicle) is some(trip) { @add(trip) }
  } else if vehicle.trip() is some(trip) {
    finish(edit @register, edit @starts, trip)
    prove every shelter: Shelter {
      Bus.all.sum(bus => seen_through(@drill, @starts, bus, shelter))
        == Bus.all.sum(bus => seen_through(@drill, old @starts, bus, shelter))
          + workable.people_for(trip, shelter)
    }
  } else {
    @starts[vehicle.bus] = vehicle.start(@drill.now)
  }
}

fn Draft.other_way(self, vehicle: Vehicle) -> Trip? {
  proved require identical(vehicle, @drill.fleet[Int(vehicle.bus)]) and not @starts.has(vehicle.bus)
  proved require needs_new_route(@drill, vehicle)
  claim if result is some(trip) { trip.bus == vehicle.bus and can_add(self, trip) }

  freed = @register.released(vehicle.bus)
  start = vehicle.start(@drill.now)
  offers.best_shelter(shelter => {
    if vehicle.duty is :fetching(trip) {
      other = offers.largest_trip(@drill, freed, start, trip.village, shelter)
      proof offers.can_be_booked(freed, other)
      prove can_add(self, other)
      return other
    }

    if not @register.can_divert(vehicle.bus, shelter) { fail orders.Refusal.no_room }
    @drill.diversion(vehicle.bus, shelter)
  })
}

// Releases the bus's bookings, and has it start from where and when it's next free.
fn Draft.call_off(edit self, bus: Bus) {
  proved require needs_new_route(@drill, @drill.fleet[Int(bus)]) and not @starts.has(bus)
  proved require @drill.fleet[Int(bus)].duty is :fetching(_)
  claim identical(@drill, old @drill)
  claim every other: Bus {
    @starts.has(other) == (other == bus or (old @starts).has(other))
  }

  @register.release(bus)
  @starts[bus] = @drill.vehicle(bus).start(@drill.now)
}

fn Draft.next_trip(self, village: Village) -> Trip? {
  claim if result is some(trip) { can_add(self, trip) }

  var best: Trip? = none
  for bus in Bus.all {
    start = @starts.get(bus) else continue
    trip = offers.best_shelter(
      shelter => offers.largest_trip(@drill, @register, start, village, shelter)
    ) else continue
    prove offers.has_space_for(@register, trip) and trip.bus == start.bus
    proof offers.can_be_booked(@register, trip)
    prove identical(@register.released(trip.bus), @register)
    prove can_add(self, trip)
    if best is some(known) and promptness(known) <= promptness(trip) { continue }
    best = trip
  }

  best
}

// If two buses could board at the same minute, the one with the shorter drive gets the trip.
fn promptness(trip: Trip) -> (Minute, Int) {
  pickup = trip.pickup else return (0, 0)
  (pickup.boards, pickup.approach.arrives - pickup.approach.departs)
}

fn Draft.add(edit self, take trip: Trip) {
  proved require can_add(self, trip)
  claim identical(@drill, old @drill)
  claim every bus: Bus {
    @starts.has(bus) == (bus == (old trip).bus or (old @starts).has(bus))
  }

  if trip.pickup is none {
    @register.divert(trip.bus, trip.shelter)
  } else {
    @register.release(trip.bus)
    @register.book(trip.bus, trip.village, trip.shelter, trip.load.households)
  }

  // The trip's people were in no earlier trip, and the other buses have been left alone.
  prove every i in trip.load.households {
    register.is_on(@register.entries[i].standing, trip.bus)
      and (old @register).entries[i].standing is not :sheltered(_, _, _)
  }

  prove every earlier in @trips {
    every i in trip.load.households { not earlier.load.households.has(i) }
  }

  prove every other: Bus {
    other == trip.bus
      or agrees(
        @register,
        other,
        if @starts.has(other) { :idle } else { @drill.fleet[Int(other)].duty },
      )
  }

  prove register.has_same_inside(old @register.entries, @register.entries)
  finish(edit @register, edit @starts, trip)
  prove every bus: Bus {
    every shelter: Shelter {
      seen_through(@drill, @starts, bus, shelter) == seen_through(@drill, old @starts, bus, shelter)
    }
  }

  prove every shelter: Shelter {
    Bus.all.sum(bus => seen_through(@drill, @starts, bus, shelter))
      == Bus.all.sum(bus => seen_through(@drill, old @starts, bus, shelter))
  }

  proof workable.adding(@drill, @trips, trip)
  @trips.push(trip)
}

// Carries out a trip whose people are already booked on its bus, or aboard.
fn finish(edit books: Register, edit starts: Map<Bus, Start>, trip: Trip) {
  proved require register.lists(books.entries, census.households)
  proved require agrees(books, trip.bus, :fetching(trip))
    or agrees(books, trip.bus, :carrying(trip))
  claim register.lists(books.entries, census.households)
  claim every bus: Bus {
    starts.get(bus) == if bus == trip.bus { trip.end() } else { (old starts).get(bus) }
  }

  claim agrees(books, trip.bus, :idle)
  claim every other: Bus {
    every duty: vehicles.Duty {
      if other != trip.bus and agrees(old books, other, duty) { agrees(books, other, duty) }
    }
  }

  claim every i, was in old books.entries {
    books.entries[i].standing
      == if trip.load.households.has(i) {
        :sheltered(trip.bus, trip.shelter, trip.delivery.arrives)
      } else {
        was.standing
      }
  }

  claim every shelter: Shelter {
    register.people_inside(books.entries, shelter)
      == register.people_inside(old books.entries, shelter) + workable.people_for(trip, shelter)
  }

  books.board(trip.bus)
  prove every shelter: Shelter {
    register.people_where(books.entries, it => it.standing == :riding(trip.bus, shelter))
      == workable.people_for(trip, shelter)
  } by {
    register.counts_load(
      books.entries,
      trip.bus,
      trip.load,
      :riding(trip.bus, trip.shelter),
      it => it == :riding(trip.bus, shelter),
    )
  }

  books.unload(trip.bus, trip.delivery.arrives)
  starts[trip.bus] = trip.end()
}

fn advise(drill: Drill, planned: [Trip], called_off: [Bus]) -> List<Order> {
  claim every order in result { not is_for_coordinator(order) }

  var advice = List<Order>()
  for village in Village.all {
    if is_warning_due(drill, planned, village) { advice.push(:warn(village)) }
  }

  for vehicle in drill.fleet {
    invariant every order in advice { not is_for_coordinator(order) }

    if vehicle.duty != :idle and not is_in_trouble(drill, vehicle) { continue }
    if called_off.has(vehicle.bus) {
      advice.push(:call_off(vehicle.bus))
    } else if planned.first_where(trip => trip.bus == vehicle.bus) is some(trip) {
      advice.push(orders.for_trip(trip))
    }
  }

  if drill.is_patrol_at_risk() { advice.push(:call_back_patrol) }

  // A trip may count on people or places that another bus has yet to give up, and the patrol may
  // have no safe way back.
  advice.filter(order => is_accepted(drill, order))
}

fn is_warning_due(drill: Drill, planned: [Trip], village: Village) -> Bool {
  not drill.warnings.has(village)
    and planned.any(
      trip => trip.village == village
        and trip.pickup is some(pickup)
        and pickup.approach.arrives <= drill.ready_at(village) + warning_notice
    )
}

fn is_accepted(drill: Drill, order: Order) -> Bool {
  var trial = copy drill
  trial.give(order) catch _ { return false }
  true
}

pub fn Plan.advice_for(self, bus: Bus) -> read Order? {
  @advice.first_where(order => order.bus() == bus)
}

pub fn Plan.next_trip(self, bus: Bus) -> read Trip? { @trips.first_where(trip => trip.bus == bus) }

// The trips that are advised right now.
pub fn Plan.proposals(self) -> List<Trip> {
  @trips.filter(trip => @advice.has(orders.for_trip(trip)))
}

// Gives all the orders that are advised, and then any that those lead to.
pub fn follow_advice(edit drill: Drill) {
  loop {
    advice = Plan(drill).advice
    if advice.is_empty() { return }

    // One that an earlier order has made impossible is planned again in the next round.
    for order in advice {
      drill.give(order) catch _ { break }
    }
  }
}

// Plays the rest of the night as the console would by itself.
pub fn play_out(edit drill: Drill) {
  while not drill.is_over() {
    if drill.has_news() { follow_advice(edit drill) }
    drill.tick()
  }
}
