// The buses and the patrol on the map, and the routes that they're taking or might take.
import ../rules/clock { Minute }
import ../rules/district { Bus, Road }
import ../rules/drill { Drill }
import ../rules/patrol { Patrol }
import ../rules/routes { Leg, Route }
import ../rules/travel { Travel }
import ../rules/trips { Trip }
import ../rules/vehicles { Vehicle }
import ./geometry { Point }
import ./spacing { Position }

// Each bus has a lane beside the road, so that routes on the same road can all be seen.
table lane(bus: Bus) -> (Int, Int) {
  :one   => (-7, -6)
  :two   => (7, 6)
  :three => (12, 11)
}

// The roads of a trip that are still to be driven.
pub view RouteLine(trip: Trip, now: Minute, is_proposed: Bool = false) {
  (x, y) = lane(trip.bus)

  <g class="route bus-{trip.bus.name}" class.proposed={is_proposed} transform="translate({x} {y})">
    for road in roads_ahead(trip.legs(), now) {
      <path data-road={road.name} d={geometry.path(road)}/>
    }
  </g>
}

pub view PatrolRoute(route: Route, now: Minute) {
  <g class="route patrol" transform="translate(-12 -11)">
    for road in roads_ahead(route.legs, now) {
      <path data-road={road.name} d={geometry.path(road)}/>
    }
  </g>
}

fn roads_ahead(legs: [Leg], now: Minute) -> List<Road> {
  Road.all.filter(road => legs.any(leg => leg.road == road and leg.leaves > now))
}

// One that's at a place parks beside it, unless it's only driving through.
fn position(travel: Travel, now: Minute, is_passing: Bool) -> Position {
  if travel.on_road(now) is some((road, driven)) {
    return Position { spot: geometry.along(road, F64(driven) / F64(road.minutes)) }
  }

  place = travel.place
  if is_passing { Position { spot: geometry.at(place) } } else { spacing.parked_at(place) }
}

pub view Vehicles(drill: Drill) {
  (jeep, now) = (drill.patrol, drill.now)
  buses = drill.fleet.map(it => position(it.travel, now, it.activity(now) is :fetching | :carrying))
  jeep_position = position(jeep.travel, now, jeep.standing_at() is none)
  nudges = spacing.nudges_for(buses + [jeep_position], drill.forecast.closings.times.keys())

  for i, vehicle in drill.fleet key vehicle.bus {
    <BusMark vehicle={vehicle} spot={buses[i].spot} nudge={nudges[i]}/>
  }
  <JeepMark patrol={jeep} spot={jeep_position.spot} nudge={nudges[buses.size]}/>
}

view BusMark(vehicle: Vehicle, spot: Point, nudge: Point) {
  <g
    class="bus bus-{vehicle.bus.name}"
    class.loaded={vehicle.riders() is not none}
    class.stuck={vehicle.duty is :stuck(_)}
    style.translate="{spot.x}px {spot.y}px"
  >
    <g class="nudge" style.translate="{nudge.x}px {nudge.y}px">
      <circle cx="-9" cy="10" r="3.5"/>
      <circle cx="9" cy="10" r="3.5"/>
      <rect x="-17" y="-10" width="34" height="19" rx="5"/>
      <text y="5">"{vehicle.bus.number}"</text>
    </g>
  </g>
}

view JeepMark(patrol: Patrol, spot: Point, nudge: Point) {
  <g
    class="jeep patrol"
    class.stuck={patrol.duty is :stopped(_)}
    style.translate="{spot.x}px {spot.y}px"
  >
    <g class="nudge" style.translate="{nudge.x}px {nudge.y}px">
      <circle cx="-9" cy="10" r="3.5"/>
      <circle cx="9" cy="10" r="3.5"/>
      <path d="M -16 9 V -10 H 5 L 9 -2 H 17 V 9 Z"/>
      <text x="-5" y="5">"P"</text>
    </g>
  </g>
}
