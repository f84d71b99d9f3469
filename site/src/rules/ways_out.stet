// Each village's latest safe departure, and the order that this puts the villages in.
import ./clock { Minute, dawn }
import ./district { Place, Road, Shelter, Village }
import ./routes { Closings, Route }

pub data WayOut {
  key village: Village,
  // The last minute at which a bus can leave and reach a shelter. It's dawn if the way stays open
  // all night, and -1 if there was never one.
  latest: Minute,
  // The road that makes it the last.
  bottleneck: Road?,
}

pub fn WayOut.stays_open(self) -> Bool { @latest == dawn }

pub spec fn is_escape(route: Route, from: Place, closings: Closings) -> Bool {
  route.from == from
    and routes.beats_closings(route, closings)
    and any shelter in Shelter.all { route.to == shelter.place }
}

pub spec fn has_escape(from: Place, departs: Minute, closings: Closings) -> Bool {
  any route: Route {
    route.departs == departs and is_escape(route, from, closings)
  }
}

// The quickest safe route from a place to any shelter.
pub fn escape(from: Place, departs: Minute, closings: Closings) -> Route? {
  claim if result is some(route) {
    route.departs == departs and is_escape(route, from, closings)
  }

  claim if result is none {
    every route: Route {
      not (route.departs >= departs and is_escape(route, from, closings))
    }
  }

  found = routes.quickest(from, departs, closings)
  Shelter.all.filter_map(shelter => found.get(shelter.place)).min_by(route => route.arrives)
}

// A bus that leaves at that minute has a safe route, and one that leaves later has none.
pub spec fn is_latest_departure(latest: Minute, from: Place, closings: Closings) -> Bool {
  -1 <= latest <= dawn
    and (latest == -1 or has_escape(from, latest, closings))
    and (latest == dawn or every route: Route {
      if is_escape(route, from, closings) { route.departs <= latest }
    })
}

// The latest safe departure from a village or a post, and the road that makes it the last.
pub fn last_departure(from: Place, closings: Closings) -> (Minute, Road?) {
  claim is_latest_departure(result.0, from, closings)

  // Roads never reopen, so the minutes that work all come before those that don't.
  var latest = -1, too_late = dawn + 1
  var last_route: Route? = none
  while latest + 1 < too_late {
    // The answer is at least `latest`, and is before `too_late`.
    invariant -1 <= latest < too_late <= dawn + 1

    // A minute that has no escape rules out every later one.
    invariant too_late == dawn + 1 or every route: Route {
      if is_escape(route, from, closings) { route.departs < too_late }
    }

    middle = (latest + too_late) / 2
    if escape(from, middle, closings) is some(route) {
      (latest, last_route) = (middle, route)
    } else {
      too_late = middle
    }
  }

  tight_leg = last_route?.legs.first_where(leg => not closings.is_open(leg.road, leg.leaves + 1))
  (latest, tight_leg?.road)
}

pub fn way_out(village: Village, closings: Closings) -> WayOut {
  claim result.village == village and is_latest_departure(result.latest, village.place, closings)

  (latest, bottleneck) = last_departure(village.place, closings)
  WayOut { village, latest, bottleneck }
}

// Every village, beginning with the one whose last way out closes first.
pub fn rank(closings: Closings) -> List<WayOut> {
  claim is_permutation(result, Village.all.map(village => way_out(village, closings)))
  claim every village: Village { result.count(way => way.village == village) == 1 }
  claim every i in 1..result.size { result[i - 1].latest <= result[i].latest }

  Village.all.map(village => way_out(village, closings)).sorted_by(way => way.latest)
}
