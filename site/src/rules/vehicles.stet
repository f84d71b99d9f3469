// How a bus carries out its trip, minute by minute, on the roads as they really are.
import ./clock { Minute }
import ./district { Bus, Place, Road }
import ./routes { Closings, Leg }
import ./trips { Start, Trip }

// A bus is stuck when a closed road has stopped it with people aboard.
pub type Duty = idle | fetching(Trip) | carrying(Trip) | stuck(Trip)
pub type Motion = parked | driving(Leg) | backing(Leg)

pub type Activity = idle | fetching | waiting | boarding | carrying | unloading | stuck

// The moments of a trip that the rest of the drill has to hear of.
pub type Report = boarding | arrived(Trip) | blocked(Road)

pub type Vehicle {
  pub readonly bus: Bus,
  // A bus finishes the road that it's on, or the boarding that it has begun, before it does
  // anything else. These say where and when that will be.
  pub readonly place: Place,
  pub readonly free_at: Minute = 0,
  pub readonly motion: Motion = :parked,
  pub readonly duty: Duty = :idle,
}
  claim if @motion is :driving(leg) { @place == leg.to and @free_at == leg.leaves }
  claim if @motion is :backing(leg) { @place == leg.from }
  claim if @duty is :fetching(trip) { trip.pickup is not none }

// A trip begins where the bus will next be free, and in the first minute that it is.
pub spec fn is_next_for(trip: Trip, vehicle: Vehicle, now: Minute) -> Bool {
  minute = if vehicle.free_at > now { vehicle.free_at } else { now }
  trips.begins_at(trip, Start { bus: vehicle.bus, place: vehicle.place, minute })
}

pub fn Vehicle.new(bus: Bus) -> Vehicle { Vehicle { bus, place: bus.depot } }

pub fn Vehicle.start(self, now: Minute) -> Start {
  Start { bus: @bus, place: @place, minute: max(@free_at, now) }
}

// The trip that it's still following.
pub fn Vehicle.trip(self) -> read Trip? {
  match @duty {
    :fetching(trip) | :carrying(trip) => trip
    :idle | :stuck(_) => none
  }
}

// The trip that brought it the people who are aboard.
pub fn Vehicle.riders(self) -> read Trip? {
  match @duty {
    :carrying(trip) | :stuck(trip) => trip
    :idle | :fetching(_) => none
  }
}

pub fn Vehicle.assign(edit self, take trip: Trip) {
  @duty = if trip.pickup is none { :carrying(trip) } else { :fetching(trip) }
}

// Gives up the trip. Anyone who's aboard stays aboard.
pub fn Vehicle.stop(edit self) {
  @duty = if @riders() is some(trip) { :stuck(trip) } else { :idle }
}

// Begins whatever the trip has for this minute.
pub fn Vehicle.set_off(edit self, now: Minute, closed: Closings) -> Report? {
  // Whatever was forecast or ordered, a driver never turns onto a road that has closed.
  claim if @motion != old @motion and result != :boarding {
    @motion is :driving(leg) and closed.is_open(leg.road, now)
  }

  claim if result == :boarding { @motion == :parked and @place == old @place }

  trip = copy try @trip()
  if now < @free_at { return none }
  if @duty is :fetching(_) and trip.pickup?.boards == now {
    (@motion, @free_at) = (:parked, trip.delivery.departs)
    @duty = :carrying(trip)
    return :boarding
  }

  leg = try trip.legs().first_where(it => it.enters == now)
  if not closed.is_open(leg.road, now) {
    @stop()
    return :blocked(leg.road)
  }

  (@motion, @place, @free_at) = (:driving(leg), leg.to, leg.leaves)
  none
}

// Ends whatever is over by this minute. A bus whose road closes under it goes back the way it came.
pub fn Vehicle.catch_up(edit self, now: Minute, closed: Closings) -> Report? {
  // Backing out takes as long as driving in did.
  claim if old @motion is :driving(leg) and not closed.is_open(leg.road, now) {
    @motion == :backing(leg) and @free_at - now == now - leg.enters and @trip() is none
  }

  if @motion is :driving(leg) and not closed.is_open(leg.road, now) {
    (@motion, @place, @free_at) = (:backing(leg), leg.from, now + (now - leg.enters))
    @stop()
    return :blocked(leg.road)
  }

  if now < @free_at { return none }
  @motion = :parked
  :carrying(trip) = copy @duty else return none
  if now < trip.delivery.arrives { return none }
  (@duty, @free_at) = (:idle, now + trips.unloading_minutes)
  :arrived(trip)
}

pub fn Vehicle.activity(self, now: Minute) -> Activity {
  is_busy_here = @motion == :parked and now < @free_at
  match @duty {
    :stuck(_) => :stuck
    :carrying(_) => if is_busy_here { :boarding } else { :carrying }
    _ if is_busy_here => :unloading
    :fetching(trip) => if trip.pickup is some(pickup) and now >= pickup.approach.arrives {
      :waiting
    } else {
      :fetching
    }
    :idle => :idle
  }
}

// The road that it's on, and how many minutes' drive it is from that road's start.
pub fn Vehicle.on_road(self, now: Minute) -> (Road, Int)? {
  (leg, driven) = match @motion {
    :parked => return none
    :driving(leg) => (leg, now - leg.enters)
    :backing(leg) => (leg, @free_at - now)
  }

  (leg.road, if leg.from == leg.road.start { driven } else { leg.road.minutes - driven })
}
