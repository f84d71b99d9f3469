// Routes over the district's roads, and the search for the quickest one that's safe.
import ./clock { Minute }
import ./district { Place, Road }

// When each road closes. One that isn't listed stays open all night.
pub data Closings { times: Map<Road, Minute> = Map() }

pub fn Closings.is_open(self, road: Road, minute: Minute) -> Bool {
  closes = @times.get(road) else return true
  minute < closes
}

// One drive along one road.
pub type Leg {
  pub readonly road: Road,
  pub readonly from: Place,
  pub readonly to: Place,
  pub readonly enters: Minute,
  pub readonly leaves: Minute,
}
  claim @road.joins(@from, @to) and @leaves == @enters + @road.minutes

pub type Route {
  pub readonly from: Place,
  pub readonly departs: Minute,
  pub readonly to: Place,
  pub readonly arrives: Minute,
  pub readonly legs: List<Leg>,
}
  // Each leg begins where and when the one before it ended.
  claim every i in 0..@legs.size {
    (@legs[i].from, @legs[i].enters) == stop(@from, @departs, @legs, i)
  }
  claim (@to, @arrives) == stop(@from, @departs, @legs, @legs.size)
  claim @departs <= @arrives
  claim every leg in @legs { @departs <= leg.enters and leg.leaves <= @arrives }
  claim every later in 0..@legs.size {
    every earlier in 0..later { @legs[earlier].leaves <= @legs[later].enters }
  }

// Where and when a route has got to, after its first `count` legs.
spec fn stop(from: Place, departs: Minute, legs: [Leg], count: Int) -> (Place, Minute) {
  if 0 < count <= legs.size {
    (legs[count - 1].to, legs[count - 1].leaves)
  } else {
    (from, departs)
  }
}

// One of the route's legs begins at this place in this minute.
pub spec fn sets_out(route: Route, place: Place, minute: Minute) -> Bool {
  any leg in route.legs { leg.from == place and leg.enters == minute }
}

// Wherever a route begins or one of its legs ends, it either goes on from there or is over.
pub proof fn goes_on(route: Route) {
  claim sets_out(route, route.from, route.departs)
    or (route.from, route.departs) == (route.to, route.arrives)
  claim every leg in route.legs {
    sets_out(route, leg.to, leg.leaves) or (leg.to, leg.leaves) == (route.to, route.arrives)
  }
}

// A route that goes nowhere, for a bus that's already where it's wanted.
pub fn Route.staying(place: Place, minute: Minute) -> Route {
  Route { from: place, departs: minute, to: place, arrives: minute, legs: [] }
}

// The brief's rule: the bus is on and off each road again before that road closes.
pub spec fn beats_closings(route: Route, closings: Closings) -> Bool {
  every leg in route.legs { beats_closing(leg, closings) }
}

pub spec fn beats_closing(leg: Leg, closings: Closings) -> Bool {
  if closings.times.get(leg.road) is some(closes) { leg.enters < closes and leg.leaves < closes }
}

// How long before a road closes a vehicle is off it. It's safe only if that's more than 0.
pub data Margin { road: Road, minutes: Int }

pub fn Leg.margin(self, closings: Closings) -> Margin? {
  closings.times.get(@road).map(closes => Margin { road: @road, minutes: closes - @leaves })
}

fn Route.then(self, road: Road, to: Place) -> Route {
  proved require road.joins(@to, to)

  leg = Leg { road, from: @to, to, enters: @arrives, leaves: @arrives + road.minutes }
  Route { from: @from, departs: @departs, to, arrives: leg.leaves, legs: @legs + [leg] }
}

// The quickest safe route to each place that has one.
pub fn quickest(from: Place, departs: Minute, closings: Closings) -> Map<Place, Route> {
  claim every place, route in result {
    route.from == from
      and route.departs == departs
      and route.to == place
      and beats_closings(route, closings)
  }

  // No safe route is missed or beaten, even by one that sets out later.
  claim every other: Route {
    if is_rival(other, from, departs, closings) { reaches(result, other.to, other.arrives) }
  }

  var search = Search {
    from,
    departs,
    closings,
    best: Map.of([from], _ => (from, Route.staying(from, departs))),
  }

  while search.improve() {}

  prove every other: Route {
    if is_rival(other, from, departs, closings) { reaches(search.best, other.to, other.arrives) }
  } by {
    if is_rival(other, from, departs, closings) {
      keeps_up(search.best, closings, other, other.legs.size)
    }
  }

  search.best
}

pub fn between(from: Place, to: Place, departs: Minute, closings: Closings) -> Route? {
  claim if result is some(route) {
    route.from == from
      and route.to == to
      and route.departs == departs
      and beats_closings(route, closings)
  }

  claim every other: Route {
    if is_rival(other, from, departs, closings) and other.to == to {
      result is some(route) and route.arrives <= other.arrives
    }
  }

  quickest(from, departs, closings).get(to)
}

type Search { from: Place, departs: Minute, closings: Closings, best: Map<Place, Route> }
  claim reaches(@best, @from, @departs)
  claim every place, route in @best {
    route.from == @from
      and route.departs == @departs
      and route.to == place
      and beats_closings(route, @closings)
  }

// Tries each road in both directions, and returns whether any led to a quicker route.
fn Search.improve(edit self) -> Bool {
  claim identical(self, Search { ..old self, best: @best })
  claim if not result { is_settled(@best, @closings) }

  var has_improved = false
  for road in Road.all {
    if @try_road(road, road.start, road.end) or @try_road(road, road.end, road.start) {
      has_improved = true
    }
  }

  has_improved
}

// Keeps the route to `to` by way of this road, if that's safe and beats the best so far.
fn Search.try_road(edit self, road: Road, from: Place, to: Place) -> Bool {
  proved require road.joins(from, to)
  claim identical(self, Search { ..old self, best: @best })
  claim if not result {
    identical(self, old self) and is_no_help(@best, road, from, to, @closings)
  }

  before = @best.get(from) else return false
  arrives = before.arrives + road.minutes
  if @best.get(to) is some(known) and known.arrives <= arrives { return false }
  if not @closings.is_open(road, arrives) { return false }
  @best[to] = before.then(road, to)
  true
}

// A safe route from the same place, which sets out no earlier.
pub spec fn is_rival(other: Route, from: Place, departs: Minute, closings: Closings) -> Bool {
  other.from == from and other.departs >= departs and beats_closings(other, closings)
}

pub spec fn reaches(best: Map<Place, Route>, place: Place, by: Int) -> Bool {
  best.get(place) is some(route) and route.arrives <= by
}

spec fn is_no_help(
  best: Map<Place, Route>,
  road: Road,
  from: Place,
  to: Place,
  closings: Closings,
) -> Bool {
  before = best.get(from) else return true
  arrives = before.arrives + road.minutes
  (closings.times.get(road) is some(closes) and closes <= arrives) or reaches(best, to, arrives)
}

spec fn is_settled(best: Map<Place, Route>, closings: Closings) -> Bool {
  every road in Road.all {
    is_no_help(best, road, road.start, road.end, closings)
      and is_no_help(best, road, road.end, road.start, closings)
  }
}

// Once no road helps, the best routes are at each stop of any safe route as early as it is.
proof fn keeps_up(best: Map<Place, Route>, closings: Closings, other: Route, count: Int) {
  require is_settled(best, closings) and beats_closings(other, closings)
  require reaches(best, other.from, other.departs) and 0 <= count <= other.legs.size

  spec at = stop(other.from, other.departs, other.legs, count)
  claim reaches(best, at.0, at.1)

  if count > 0 { keeps_up(best, closings, other, count - 1) }
}
