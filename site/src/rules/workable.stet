// What it takes for the plan's trips to work together. The planner's claims are stated in these.
import ./district { Bus, Place, Shelter }
import ./drill { Drill }
import ./planner { needs_new_route }
import ./trips { Trip }

// Each trip begins where and when its bus is free of the one before.
pub spec fn follow_on(drill: Drill, planned: [Trip]) -> Bool {
  every i, trip in planned { beginning(trip) == next_free(drill, planned[..i], trip.bus) }
}

pub spec fn beginning(trip: Trip) -> (Place, Int) {
  first = if trip.pickup is some(pickup) { pickup.approach } else { trip.delivery }
  (first.from, first.departs)
}

// A bus sees its present trip through, unless that one needs a new route.
pub spec fn next_free(drill: Drill, earlier: [Trip], bus: Bus) -> (Place, Int) {
  if earlier.last_where(trip => trip.bus == bus) is some(last) { return ending(last) }
  vehicle = drill.fleet[Int(bus)]
  if vehicle.duty is :fetching(trip) | :carrying(trip) and not needs_new_route(drill, vehicle) {
    return ending(trip)
  }

  (vehicle.place, max(vehicle.free_at, drill.now))
}

pub spec fn ending(trip: Trip) -> (Place, Int) {
  (trip.shelter.place, trip.delivery.arrives + trips.unloading_minutes)
}
