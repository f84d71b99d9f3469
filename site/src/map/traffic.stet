// The buses on the map, and the routes that they're taking or might take.
import ../rules/clock { Minute }
import ../rules/district { Bus, Road }
import ../rules/trips { Trip }
import ../rules/vehicles { Vehicle }
import ./geometry { Point }

// Each bus has a lane beside the road, so that routes on the same road can all be seen.
table lane(bus: Bus) -> (Int, Int) {
  :one   => (-7, -6)
  :two   => (7, 6)
  :three => (12, 11)
}

// The roads of a trip that are still to be driven.
pub view RouteLine(trip: Trip, now: Minute, is_proposed: Bool = false) {
  (x, y) = lane(trip.bus)

  <g class="route bus-{trip.bus.name}" class.proposed={is_proposed} transform="translate({x} {y})">
    for road in roads_ahead(trip, now) { <path data-road={road.name} d={geometry.path(road)}/> }
  </g>
}

fn roads_ahead(trip: Trip, now: Minute) -> List<Road> {
  Road.all.filter(road => trip.legs().any(leg => leg.road == road and leg.leaves > now))
}

// A bus that's at a place parks beside it, so as not to hide it.
fn position(vehicle: Vehicle, now: Minute) -> Point {
  if vehicle.on_road(now) is some((road, driven)) {
    return geometry.along(road, F64(driven) / F64(road.minutes))
  }

  place = geometry.at(vehicle.place)
  if vehicle.activity(now) is :fetching | :carrying { return place }
  Point { ..place, x: place.x + 48.0 }
}

pub view BusMark(vehicle: Vehicle, now: Minute) {
  spot = position(vehicle, now)
  side = vehicle.bus.number - 2

  <g
    class="bus bus-{vehicle.bus.name}"
    class.loaded={vehicle.riders() is not none}
    class.stuck={vehicle.duty is :stuck(_)}
    style.translate="{spot.x}px {spot.y}px"
  >
    // Each bus is drawn a little to one side, so that a convoy doesn't look like one bus.
    <g transform="translate({side * 5} {side * 12})">
      <circle cx="-9" cy="10" r="3.5"/>
      <circle cx="9" cy="10" r="3.5"/>
      <rect x="-17" y="-10" width="34" height="19" rx="5"/>
      <text y="5">"{vehicle.bus.number}"</text>
    </g>
  </g>
}
