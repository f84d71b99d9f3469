// What it comes to if a bus gives its empty seats to more of its village's households.
import ./census
import ./district { Bus }
import ./drill { Drill, has_true_load }
import ./offers
import ./register
import ./trips { Errand, Start, Trip }
import ./vehicles

part lemmas/filling

// The trip that a bus would be put on if it were filled up, and how many people that would add.
pub data Filling { trip: Trip, more: Int }

// A safe trip to the same shelter, whose load is the bus's present one and then some who are
// waiting. If boarding has begun, it goes on from when it did.
pub spec fn is_fair(drill: Drill, bus: Bus, trip: Trip) -> Bool {
  vehicle = drill.fleet[Int(bus)]
  vehicle.duty is :fetching(was) | :carrying(was)
    and (trip.bus, trip.village, trip.shelter) == (bus, was.village, was.shelter)
    and register.extends(trip.load, was.load, drill.register.entries, was.village)
    and 0
      < trip.load.people - was.load.people
      <= min(drill.register.empty_seats(bus), drill.register.room(was.shelter))
    and trips.is_safe(trip, drill.forecast.closings)
    and trip.pickup is some(pickup)
    and if vehicle.duty is :fetching(_) {
      vehicles.is_next_for(trip, vehicle, drill.now)
        and pickup.boards >= drill.ready_at(was.village)
    } else {
      vehicle.travel.motion == :parked
        and drill.now < vehicle.travel.free_at <= trip.delivery.departs
        and (trip.delivery.from, pickup.boards) == (vehicle.travel.place, vehicle.boarding_began)
    }
}

// A fair trip that adds just one household. If boarding has begun, it's timed from there and then.
spec fn adds_one(drill: Drill, bus: Bus, trip: Trip) -> Bool {
  vehicle = drill.fleet[Int(bus)]
  is_fair(drill, bus, trip)
    and vehicle.duty is :fetching(was) | :carrying(was)
    and trip.load.households.size == was.load.households.size + 1
    and if vehicle.duty is :carrying(_) {
      trips.begins_at(trip, Start {
        bus,
        place: vehicle.travel.place,
        minute: vehicle.boarding_began,
      })
    }
}

// There's none if it could take nobody more.
pub fn offer(drill: Drill, bus: Bus) -> Filling? {
  claim if result is some(found) {
    is_fair(drill, bus, found.trip)
      and drill.fleet[Int(bus)].duty is :fetching(was) | :carrying(was)
      and found.more == found.trip.load.people - was.load.people
  }

  // Nobody is left behind for want of an offer, if there's a seat, a place and time for them.
  claim every other: Trip {
    if adds_one(drill, bus, other) { result is not none }
  }

  vehicle = drill.vehicle(bus)
  was = try vehicle.trip()
  start = try vehicle.filling_start(drill.now)
  space = was.load.people + min(drill.register.empty_seats(bus), drill.register.room(was.shelter))

  // Once boarding has begun, the village has gathered.
  ready = if vehicle.riders() is none { drill.ready_at(was.village) } else { start.minute }
  var errand = Errand { village: was.village, ready, shelter: was.shelter, load: was.load }

  // A load that was cut down to beat a closing may leave time for another household or two.
  var found: Filling? = none
  loop {
    invariant register.extends(errand.load, was.load, drill.register.entries, was.village)
      and errand.load.people >= was.load.people
    invariant if found is some(it) {
      is_fair(drill, bus, it.trip) and it.more == it.trip.load.people - was.load.people
    }

    invariant found is not none or errand.load == was.load

    trip = offers.with_more(drill.register, start, errand, space, drill.forecast.closings) catch _ {
      break
    }

    errand.load = trip.load
    found = Filling { more: trip.load.people - was.load.people, trip }
  }

  // There may still be time for a household that's behind one that would board too slowly.
  for position in 0..drill.register.entries.size {
    invariant register.extends(errand.load, was.load, drill.register.entries, was.village)
      and errand.load.people >= was.load.people
    invariant if found is some(it) {
      is_fair(drill, bus, it.trip) and it.more == it.trip.load.people - was.load.people
    }

    invariant if found is none {
      errand.load == was.load and every other: Trip {
        if adds_one(drill, bus, other) {
          other.load.households[was.load.households.size] >= position
        }
      }
    }

    load = drill.register.one_more(errand.load, position, was.village, space) else continue
    trip = trips.fetch(start, Errand { ..errand, load }, drill.forecast.closings) catch _ {
      continue
    }

    errand.load = trip.load
    found = Filling { more: trip.load.people - was.load.people, trip }
  }

  found
}
