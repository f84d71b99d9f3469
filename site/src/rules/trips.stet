// A trip takes one load from a village to a shelter. Only this file can make one.
import ./clock { Minute, dawn }
import ./district { Bus, Place, Shelter, Village }
import ./orders { Refusal }
import ./register { Load }
import ./routes { Closings, Margin, Route }

pub const unloading_minutes = 5

// Each person takes half a minute to board, and each who has to be helped takes two more.
pub fn boarding_minutes(load: Load) -> Int { load.people.ceil_div(2) + 2 * load.frail }

// Where and when a bus can next begin something.
pub data Start { bus: Bus, place: Place, minute: Minute }

pub data Pickup { approach: Route, boards: Minute }

pub type Trip {
  pub readonly bus: Bus,
  pub readonly village: Village,
  pub readonly shelter: Shelter,
  pub readonly load: Load,
  // There's no pickup if the people are already aboard.
  pub readonly pickup: Pickup?,
  pub readonly delivery: Route,
}
  claim @delivery.to == @shelter.place
  // The bus gets to the village before anyone boards, and leaves as soon as they all have.
  claim if @pickup is some(pickup) {
    pickup.approach.to == @village.place
      and @delivery.from == @village.place
      and pickup.approach.arrives <= pickup.boards
      and 0 <= 2 * (@delivery.departs - pickup.boards) - (@load.people + 4 * @load.frail) <= 1
  }
  // No bus is sent for people whom it wouldn't bring to shelter in time for the review.
  claim @pickup is none or @delivery.arrives <= dawn

// The bus uses each road only before it closes, both on the way there and on the way back.
pub spec fn is_safe(trip: Trip, closings: Closings) -> Bool {
  routes.beats_closings(trip.delivery, closings)
    and if trip.pickup is some(pickup) { routes.beats_closings(pickup.approach, closings) }
}

// The same, for just the roads that the bus enters at `since` or later.
pub spec fn is_safe_from(trip: Trip, since: Minute, closings: Closings) -> Bool {
  beats_closings_from(trip.delivery, since, closings)
    and if trip.pickup is some(pickup) { beats_closings_from(pickup.approach, since, closings) }
}

spec fn beats_closings_from(route: Route, since: Minute, closings: Closings) -> Bool {
  every leg in route.legs { leg.enters < since or routes.beats_closing(leg, closings) }
}

pub spec fn begins_at(trip: Trip, start: Start) -> Bool {
  first = if trip.pickup is some(pickup) { pickup.approach } else { trip.delivery }
  trip.bus == start.bus and first.from == start.place and first.departs == start.minute
}

// `ready` is when the village will have gathered.
pub data Errand { village: Village, ready: Minute, shelter: Shelter, load: Load }

pub fn fetch(start: Start, errand: Errand, closings: Closings) -> Trip fails Refusal {
  claim if succeeds {
    is_safe(result, closings)
      and begins_at(result, start)
      and (result.village, result.shelter, result.load)
        == (errand.village, errand.shelter, errand.load)
      and result.pickup is some(pickup)
      and pickup.boards >= errand.ready
  }

  // A bus that's already at a village that has gathered boards at once.
  claim if succeeds and start.place == errand.village.place and errand.ready <= start.minute {
    result.pickup is some(pickup) and pickup.boards == start.minute
  }

  // No trip that would get the same people there safely by dawn is missed or beaten.
  claim every other: Trip {
    if is_safe(other, closings)
        and begins_at(other, start)
        and (other.village, other.shelter, other.load)
          == (errand.village, errand.shelter, errand.load)
        and other.pickup is some(pickup)
        and pickup.boards >= errand.ready {
      succeeds and result.delivery.arrives <= other.delivery.arrives
    }
  }

  Errand { village, ready, shelter, load } = errand
  approach = routes.between(start.place, village.place, start.minute, closings)
    else fail Refusal.no_safe_route
  boards = max(approach.arrives, ready)
  delivery = routes.between(village.place, shelter.place, boards + boarding_minutes(load), closings)
    else fail Refusal.no_safe_route
  if delivery.arrives > dawn { fail Refusal.after_dawn }
  Trip { bus: start.bus, village, shelter, load, pickup: Pickup { approach, boards }, delivery }
}

// A new way on for the people who are aboard, who are the trip's load or the first part of it.
pub fn Trip.diverted(
  self,
  load: Load,
  start: Start,
  shelter: Shelter,
  closings: Closings,
) -> Trip? {
  claim if result is some(trip) {
    is_safe(trip, closings)
      and begins_at(trip, start)
      and (trip.village, trip.shelter, trip.load) == (@village, shelter, load)
      and trip.pickup is none
  }

  // People are never left on a bus that has a safe way to this shelter.
  claim every other: Route {
    if routes.is_rival(other, start.place, start.minute, closings) and other.to == shelter.place {
      result is some(trip) and trip.delivery.arrives <= other.arrives
    }
  }

  delivery = try routes.between(start.place, shelter.place, start.minute, closings)
  Trip { bus: start.bus, village: @village, shelter, load, pickup: none, delivery }
}

pub fn Trip.legs(self) -> List<routes.Leg> {
  if @pickup is some(pickup) { pickup.approach.legs + @delivery.legs } else { @delivery.legs }
}

// Where and when the bus will be free again.
pub fn Trip.end(self) -> Start {
  Start { bus: @bus, place: @shelter.place, minute: @delivery.arrives + unloading_minutes }
}

// The tightest of the roads that the bus has yet to enter at `since`. This is what flags a bus.
pub fn Trip.margin_ahead(self, since: Minute, closings: Closings) -> Margin? {
  claim is_safe_from(self, since, closings) == if result is some(margin) { margin.minutes > 0 }
  claim every leg in @legs() {
    if leg.enters >= since and closings.times.get(leg.road) is some(closes) {
      result is some(margin) and margin.minutes <= closes - leg.leaves
    }
  }

  @legs()
    .filter(leg => leg.enters >= since)
    .filter_map(leg => leg.margin(closings))
    .min_by(margin => margin.minutes)
}
