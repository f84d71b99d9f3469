// What it takes for the plan's trips to work together. The planner's claims are stated in these.
import ./district { Bus, Place, Shelter }
import ./drill { Drill, has_true_load }
import ./planner { needs_new_route }
import ./register { Entry }
import ./trips { Trip }

// Each trip begins where and when its bus is free of the one before.
pub spec fn follow_on(drill: Drill, planned: [Trip]) -> Bool {
  every i, trip in planned { beginning(trip) == next_free(drill, planned[..i], trip.bus) }
}

pub spec fn beginning(trip: Trip) -> (Place, Int) {
  first = if trip.pickup is some(pickup) { pickup.approach } else { trip.delivery }
  (first.from, first.departs)
}

// A bus sees its present trip through, unless that one needs a new route.
pub spec fn next_free(drill: Drill, earlier: [Trip], bus: Bus) -> (Place, Int) {
  if earlier.last_where(trip => trip.bus == bus) is some(last) { return ending(last) }
  vehicle = drill.fleet[Int(bus)]
  if vehicle.duty is :fetching(trip) | :carrying(trip) and not needs_new_route(drill, vehicle) {
    return ending(trip)
  }

  (vehicle.travel.place, max(vehicle.travel.free_at, drill.now))
}

pub spec fn ending(trip: Trip) -> (Place, Int) {
  (trip.shelter.place, trip.delivery.arrives + trips.unloading_minutes)
}

// A shelter holds all who are inside, all who are already coming, and all whom the plan would
// bring.
pub spec fn fit(drill: Drill, planned: [Trip], shelter: Shelter) -> Bool {
  register.people_inside(drill.register.entries, shelter)
      + Bus.all.sum(bus => if is_given_up(drill, planned, bus) {
        0
      } else {
        already_coming(drill, bus, shelter)
      })
      + planned.sum(trip => people_for(trip, shelter))
    <= shelter.capacity
}

// Whether the plan ends a bus's present trip, and so frees its places. An empty bus in trouble is
// rerouted or called off, but a loaded one keeps them until the plan has another trip for it.
pub spec fn is_given_up(drill: Drill, planned: [Trip], bus: Bus) -> Bool {
  vehicle = drill.fleet[Int(bus)]
  needs_new_route(drill, vehicle)
    and (vehicle.duty is :fetching(_) or planned.any(trip => trip.bus == bus))
}

pub spec fn already_coming(drill: Drill, bus: Bus, shelter: Shelter) -> Int {
  match drill.fleet[Int(bus)].duty {
    :idle => 0
    :fetching(trip) | :carrying(trip) | :stuck(trip) => people_for(trip, shelter)
  }
}

pub spec fn people_for(trip: Trip, shelter: Shelter) -> Int {
  if trip.shelter == shelter { trip.load.people } else { 0 }
}

// The register has the trip's whole load in the trip's shelter, brought by its bus at its time.
pub spec fn is_delivered(trip: Trip, entries: [Entry]) -> Bool {
  has_true_load(trip) and every i in trip.load.households {
    entries[i].standing == :sheltered(trip.bus, trip.shelter, trip.delivery.arrives)
  }
}

// No household is in two of the trips.
pub spec fn are_apart(planned: [Trip]) -> Bool {
  every later in 0..planned.size {
    every earlier in 0..later {
      every i in planned[later].load.households { not planned[earlier].load.households.has(i) }
    }
  }
}

// What one more trip does to the rules above.
pub proof fn adding(drill: Drill, planned: [Trip], trip: Trip) {
  claim every bus: Bus {
    next_free(drill, planned + [trip], bus)
      == if bus == trip.bus { ending(trip) } else { next_free(drill, planned, bus) }
  }

  claim if follow_on(drill, planned) and beginning(trip) == next_free(drill, planned, trip.bus) {
    follow_on(drill, planned + [trip])
  }
}
