// What it comes to if a bus gives its empty seats to more of its village's households.
import ./district { Bus }
import ./drill { Drill }
import ./offers
import ./trips { Errand, Trip }

// The trip that a bus would be put on if it were filled up, and how many people that would add.
pub data Filling { trip: Trip, more: Int }

// There's none if it could take nobody more.
pub fn offer(drill: Drill, bus: Bus) -> Filling? {
  vehicle = drill.vehicle(bus)
  was = try vehicle.trip()
  start = try vehicle.filling_start(drill.now)
  space = was.load.people + min(drill.register.empty_seats(bus), drill.register.room(was.shelter))

  // Once boarding has begun, the village has gathered.
  ready = if vehicle.riders() is none { drill.ready_at(was.village) } else { start.minute }
  var errand = Errand { village: was.village, ready, shelter: was.shelter, load: was.load }

  // A load that was cut down to beat a closing may leave time for another household or two.
  var found: Filling? = none
  loop {
    trip = offers.with_more(drill.register, start, errand, space, drill.forecast.closings) catch _ {
      return found
    }

    errand.load = trip.load
    found = Filling { more: trip.load.people - was.load.people, trip }
  }
}
