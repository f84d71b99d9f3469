// What it comes to if a bus gives its empty seats to more of its village's households.
import ./census
import ./district { Bus }
import ./drill { Drill, has_true_load }
import ./offers
import ./register { Load, Register }
import ./routes { Closings }
import ./trips { Errand, Start, Trip }
import ./vehicles

part lemmas/filling

// The trip that a bus would be put on if it were filled up, and how many people that would add.
pub data Filling { trip: Trip, more: Int }

// A safe trip to the same shelter, whose load is the bus's present one and then some who are
// waiting. If boarding has begun, it goes on from when it did.
pub spec fn is_fair(drill: Drill, bus: Bus, trip: Trip) -> Bool {
  vehicle = drill.fleet[Int(bus)]
  vehicle.duty is :fetching(was) | :carrying(was)
    and (trip.bus, trip.village, trip.shelter) == (bus, was.village, was.shelter)
    and register.extends(trip.load, was.load, drill.register.entries, was.village)
    and 0
      < trip.load.people - was.load.people
      <= min(drill.register.empty_seats(bus), drill.register.room(was.shelter))
    and trips.is_safe(trip, drill.forecast.closings)
    and trip.pickup is some(pickup)
    and if vehicle.duty is :fetching(_) {
      vehicles.is_next_for(trip, vehicle, drill.now)
        and pickup.boards >= drill.ready_at(was.village)
    } else {
      vehicle.travel.motion == :parked
        and drill.now < vehicle.travel.free_at <= trip.delivery.departs
        and (trip.delivery.from, pickup.boards) == (vehicle.travel.place, vehicle.boarding_began)
    }
}

// A fair trip that adds just one household. If boarding has begun, it's timed from there and then.
spec fn adds_one(drill: Drill, bus: Bus, trip: Trip) -> Bool {
  vehicle = drill.fleet[Int(bus)]
  is_fair(drill, bus, trip)
    and vehicle.duty is :fetching(was) | :carrying(was)
    and trip.load.households.size == was.load.households.size + 1
    and if vehicle.duty is :carrying(_) {
      trips.begins_at(trip, Start {
        bus,
        place: vehicle.travel.place,
        minute: vehicle.boarding_began,
      })
    }
}

// There's none if it could take nobody more.
pub fn offer(drill: Drill, bus: Bus) -> Filling? {
  claim if result is some(found) {
    is_fair(drill, bus, found.trip)
      and drill.fleet[Int(bus)].duty is :fetching(was) | :carrying(was)
      and found.more == found.trip.load.people - was.load.people
  }

  // Nobody is left behind for want of an offer, if there's a seat, a place and time for them.
  claim every other: Trip {
    if adds_one(drill, bus, other) { result is not none }
  }

  vehicle = drill.vehicle(bus)
  was = try vehicle.trip()
  start = try vehicle.filling_start(drill.now)
  space = was.load.people + min(drill.register.empty_seats(bus), drill.register.room(was.shelter))

  // Once boarding has begun, the village has gathered.
  ready = if vehicle.riders() is none { drill.ready_at(was.village) } else { start.minute }
  var search = Search {
    books: drill.register,
    closings: drill.forecast.closings,
    start,
    errand: Errand { village: was.village, ready, shelter: was.shelter, load: was.load },
    space,
  }

  prove every other: Trip {
    if adds_one(drill, bus, other) { is_one_fuller(search, other) }
  }

  search.fill()
  trip = try search.fullest
  Filling { more: trip.load.people - was.load.people, trip }
}

// The search for a fuller trip. `errand` has the bus's present load, and there's `space` for that
// many people in all.
type Search {
  books: read Register,
  closings: read Closings,
  start: Start,
  errand: Errand,
  space: Int,
  fullest: Trip? = none,
}
  claim if @fullest is some(trip) {
    offers.is_with_more(trip, @books, @start, @errand, @closings) and trip.load.people <= @space
  }
  claim every method { identical(self, Search { ..old self, fullest: @fullest }) }

// The usual choice comes first, and is repeated, since a load that was cut down to beat a closing
// may leave time for a household or two. Each that's left is then tried by itself, since it may be
// behind one that would board too slowly.
fn Search.fill(edit self) {
  proved require register.adds_up(@errand.load, @books.entries.map(it => it.household))
  claim every other: Trip {
    if is_one_fuller(self, other) { @fullest is not none }
  }

  while @add_usual_choice() {}

  for position in 0..@books.entries.size {
    invariant @fullest is not none or every other: Trip {
      if is_one_fuller(self, other) {
        other.load.households[@errand.load.households.size] >= position
      }
    }

    @add_household(position)
  }
}

// A safe trip for the errand that has one waiting household behind its load, and fits the space.
spec fn is_one_fuller(search: Search, trip: Trip) -> Bool {
  errand = search.errand
  trips.is_safe(trip, search.closings)
    and trips.begins_at(trip, search.start)
    and (trip.village, trip.shelter) == (errand.village, errand.shelter)
    and register.extends(trip.load, errand.load, search.books.entries, errand.village)
    and trip.load.households.size == errand.load.households.size + 1
    and trip.load.people <= search.space
    and trip.pickup is some(pickup)
    and pickup.boards >= errand.ready
}

// Adds as many as would be chosen for any load, and returns whether that was anyone.
fn Search.add_usual_choice(edit self) -> Bool {
  errand = Errand { ..@errand, load: @load() }
  @fullest = offers.with_more(@books, @start, errand, @space, @closings) catch _ { return false }
  true
}

// Adds this household, if it's waiting and there's space and time for it.
fn Search.add_household(edit self, position: Int) {
  require 0 <= position < @books.entries.size

  entry = @books.entries[position]
  if not entry.can_join(@load(), position, @errand.village, @space) { return }
  var errand = Errand { ..@errand, load: @load() }
  errand.load.add(position, entry.household)
  @fullest = trips.fetch(@start, errand, @closings) catch _ { return }
}

// The load so far.
fn Search.load(self) -> read Load {
  if @fullest is some(trip) { trip.load } else { @errand.load }
}
