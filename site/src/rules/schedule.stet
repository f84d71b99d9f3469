// How the vehicles' night is spent: what's done, what's been ordered and what's planned.
import ./clock { dawn }
import ./district { Bus }
import ./drill { Drill }
import ./journal { Journal, PatrolStint, Stint }
import ./trips { Trip }

// A trip's stints in order, up to dawn.
pub fn stints_of(trip: Trip) -> List<Stint> {
  leaves = trip.delivery.departs
  carrying = Stint {
    bus: trip.bus,
    activity: :carrying,
    village: trip.village,
    from: leaves,
    until: trip.delivery.arrives,
  }

  var stints = List<Stint>()
  if trip.pickup is some(trips.Pickup { approach, boards }) {
    stints.push(Stint {
      ..carrying,
      activity: :fetching,
      from: approach.departs,
      until: approach.arrives,
    })

    stints.push(Stint { ..carrying, activity: :waiting, from: approach.arrives, until: boards })
    stints.push(Stint { ..carrying, activity: :boarding, from: boards, until: leaves })
  }

  stints.push(carrying)
  stints
    .map(stint => Stint { ..stint, until: min(stint.until, dawn) })
    .filter(stint => stint.from < stint.until)
}

// What a bus has done so far, and then the rest of the trip that it's on.
pub fn settled(drill: Drill, bus: Bus) -> List<Stint> {
  var stints = drill.journal.stints.filter(stint => stint.bus == bus)
  vehicle = drill.vehicle(bus)
  trip = vehicle.trip() else return stints

  // It first finishes its road, its boarding or its unloading, even if the trip is newer than that.
  free_at = min(vehicle.start(drill.now).minute, dawn)
  present = Stint {
    bus,
    activity: vehicle.activity(drill.now),
    village: trip.village,
    from: drill.now,
    until: free_at,
  }

  later = stints_of(trip).map(stint => Stint { ..stint, from: max(stint.from, free_at) })
  for stint in [present] + later {
    if stint.from >= stint.until { continue }
    if stints.last() is some(last) and last.activity == stint.activity {
      stints[stints.size - 1].until = stint.until
    } else {
      stints.push(stint)
    }
  }

  stints
}

// What the patrol has done so far, and then its drive and its stay, which lasts until a new order.
pub fn of_patrol(drill: Drill) -> List<PatrolStint> {
  var record = Journal { patrol_stints: drill.journal.patrol_stints }
  if drill.patrol.duty is :following(route) {
    record.track_patrol(:driving, min(route.arrives, dawn))
  }

  if drill.patrol.post_gauge() is some(gauge) { record.track_patrol(:reading(gauge), dawn) }
  record.patrol_stints
}
