// The road rules, which the buses and the patrol both keep.
import ./clock { Minute }
import ./district { Place, Road }
import ./routes { Closings, Leg, Margin }

pub type Motion = parked | driving(Leg) | backing(Leg)

// A vehicle finishes the road that it's on, or its stop, before it does anything else. `place` and
// `free_at` say where and when that will be.
pub type Travel {
  pub readonly place: Place,
  pub readonly free_at: Minute = 0,
  pub readonly motion: Motion = :parked,
}
  claim if @motion is :driving(leg) { @place == leg.to and @free_at == leg.leaves }
  claim if @motion is :backing(leg) { @place == leg.from }

// It turns only onto a road that's open and begins where it is, and only once it's free.
pub spec fn turns_safely(before: Travel, after: Travel, now: Minute, closed: Closings) -> Bool {
  if after.motion != before.motion {
    after.motion is :driving(leg)
      and closed.is_open(leg.road, now)
      and (leg.from, leg.enters) == (before.place, now)
      and before.free_at <= now
  }
}

// It doesn't drive on along a road that has closed. Backing out takes as long as driving in did.
pub spec fn heeds_closures(before: Travel, after: Travel, now: Minute, closed: Closings) -> Bool {
  (if after.motion is :driving(leg) { closed.is_open(leg.road, now) })
    and if before.motion is :driving(leg) and not closed.is_open(leg.road, now) {
      after.motion == :backing(leg) and after.free_at - now == now - leg.enters
    }
}

// The first minute from now on in which it's free. The claims use this, and the code `next_free`.
pub spec fn first_free(travel: Travel, now: Minute) -> Minute {
  if travel.free_at > now { travel.free_at } else { now }
}

pub fn Travel.new(place: Place) -> Travel { Travel { place } }

pub fn Travel.next_free(self, now: Minute) -> Minute { max(@free_at, now) }

pub fn Travel.is_busy(self, now: Minute) -> Bool { now < @free_at }

// Has it stand where it is until this minute.
pub fn Travel.park_until(edit self, minute: Minute) { (@motion, @free_at) = (:parked, minute) }

// Returns false, and stays where it is, if the road has closed.
pub fn Travel.turn_onto(edit self, leg: Leg, closed: Closings) -> Bool {
  if not closed.is_open(leg.road, leg.enters) { return false }
  (@motion, @place, @free_at) = (:driving(leg), leg.to, leg.leaves)
  true
}

// Parks if it's through. If its road has closed under it, it goes back the way it came, and this
// returns that road.
pub fn Travel.catch_up(edit self, now: Minute, closed: Closings) -> Road? {
  if @motion is :driving(leg) and not closed.is_open(leg.road, now) {
    (@motion, @place, @free_at) = (:backing(leg), leg.from, now + (now - leg.enters))
    return leg.road
  }

  if not @is_busy(now) { @motion = :parked }
  none
}

// The road that it's on, and how many minutes' drive it is from that road's start.
pub fn Travel.on_road(self, now: Minute) -> (Road, Int)? {
  (leg, driven) = match @motion {
    :parked => return none
    :driving(leg) => (leg, now - leg.enters)
    :backing(leg) => (leg, @free_at - now)
  }

  (leg.road, if leg.from == leg.road.start { driven } else { leg.road.minutes - driven })
}

// Its time to spare on the road that it's driving on, if that's forecast to close.
pub fn Travel.margin_underfoot(self, closings: Closings) -> Margin? {
  if @motion is :driving(leg) { leg.margin(closings) } else { none }
}

// The same, but only if that road may close before it's through.
pub fn Travel.failing_road(self, closings: Closings) -> Margin? {
  margin = try @margin_underfoot(closings)
  if margin.minutes <= 0 { margin } else { none }
}
