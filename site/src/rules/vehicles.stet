// How a bus carries out its trip, minute by minute, on the roads as they really are.
import ./clock { Minute }
import ./district { Bus, Road }
import ./routes { Closings, Leg, Margin }
import ./travel { Travel }
import ./trips { Start, Trip }

// A bus is stuck when a closed road has stopped it with people aboard.
pub type Duty = idle | fetching(Trip) | carrying(Trip) | stuck(Trip)

pub type Activity = idle | fetching | waiting | boarding | carrying | unloading | stuck

// The moments of a trip that the rest of the drill has to hear of.
pub type Report = boarding | arrived(Trip) | blocked(Road)

pub type Vehicle {
  pub readonly bus: Bus,
  // Its stops are to board and to unload. Only boarding can be cut short, or made longer.
  pub readonly travel: Travel,
  pub readonly duty: Duty = :idle,
  // When its latest load began to board. A reroute's trip doesn't say.
  pub readonly boarding_began: Minute = 0,
}
  claim if @duty is :fetching(trip) { trip.pickup is not none }
  claim every method except [set_off] { @boarding_began == old @boarding_began }

// A trip begins where the bus will next be free, and in the first minute that it is.
pub spec fn is_next_for(trip: Trip, vehicle: Vehicle, now: Minute) -> Bool {
  minute = travel.first_free(vehicle.travel, now)
  trips.begins_at(trip, Start { bus: vehicle.bus, place: vehicle.travel.place, minute })
}

// When the bus is next free, it'll be just where its trip has it for that minute.
pub spec fn is_on_course(vehicle: Vehicle, now: Minute) -> Bool {
  minute = travel.first_free(vehicle.travel, now)
  match vehicle.duty {
    :idle | :stuck(_) => true
    :fetching(trip) => trip.pickup is some(pickup)
      and pickup.boards < trip.delivery.departs
      and (routes.sets_out(pickup.approach, vehicle.travel.place, minute)
        or (vehicle.travel.place == trip.village.place
          and pickup.approach.arrives <= minute <= pickup.boards))
    :carrying(trip) => (if trip.pickup is some(pickup) { pickup.boards < trip.delivery.departs })
      and (routes.sets_out(trip.delivery, vehicle.travel.place, minute)
        or (vehicle.travel.place == trip.shelter.place and trip.delivery.arrives <= minute))
  }
}

// A loaded bus is kept standing only to board. That's at its load's village, and for no longer than
// that load takes.
pub spec fn is_held_to_board(vehicle: Vehicle, now: Minute) -> Bool {
  if vehicle.duty is :carrying(trip) | :stuck(trip)
      and vehicle.travel.motion == :parked
      and now < vehicle.travel.free_at {
    vehicle.travel.place == trip.village.place
      and 2 * (vehicle.travel.free_at - vehicle.boarding_began)
        <= trip.load.people + 4 * trip.load.frail + 1
  }
}

pub fn Vehicle.new(bus: Bus) -> Vehicle { Vehicle { bus, travel: Travel(bus.depot) } }

pub fn Vehicle.start(self, now: Minute) -> Start {
  Start { bus: @bus, place: @travel.place, minute: @travel.next_free(now) }
}

pub fn Vehicle.is_about_to_board(self, now: Minute) -> Bool {
  @duty is :fetching(trip) and trip.pickup?.boards == now
}

// Where and when its trip would begin if it were filled up. One that's boarding is timed as if all
// had been booked from the start.
pub fn Vehicle.filling_start(self, now: Minute) -> Start? {
  if @duty is :fetching(_) { return @start(now) }
  if @activity(now) != :boarding { return none }
  Start { bus: @bus, place: @travel.place, minute: @boarding_began }
}

// The trip that it's still following.
pub fn Vehicle.trip(self) -> read Trip? {
  match @duty {
    :fetching(trip) | :carrying(trip) => trip
    :idle | :stuck(_) => none
  }
}

// The trip that brought it the people who are aboard.
pub fn Vehicle.riders(self) -> read Trip? {
  match @duty {
    :carrying(trip) | :stuck(trip) => trip
    :idle | :fetching(_) => none
  }
}

// The tightest of this trip's roads and the one that the bus has to finish first. If that one may
// close under it, it's given in any case, though it's too late to choose another.
pub fn Vehicle.time_to_spare(
  self,
  trip: read Trip?,
  now: Minute,
  closings: Closings,
) -> List<Margin> {
  // Whatever the trip, the road that it's driving on is named if that may close under it.
  claim if @travel.motion is :driving(leg) and not routes.beats_closing(leg, closings) {
    result.any(it => it.road == leg.road and it.minutes <= 0)
  }

  // It's never given more time than it has, on that road or on any that's ahead.
  claim every said in result {
    if said.minutes > 0 and @travel.motion is :driving(leg) {
      has_to_spare(leg, said.minutes, closings)
    }
  }

  claim every said in result {
    if said.minutes > 0 and trip is some(it) {
      every leg in it.legs() {
        leg.enters < now or has_to_spare(leg, said.minutes, closings)
      }
    }
  }

  var found = List<Margin>()
  if trip is some(shown) {
    both =
      [@travel.margin_underfoot(closings), shown.margin_ahead(now, closings)].filter_map(it => it)
    if both.min_by(it => it.minutes) is some(tightest) { found.push(tightest) }
  }

  if @travel.failing_road(closings) is some(own) and found.first()?.road != own.road {
    found.insert(0, own)
  }

  found
}

spec fn has_to_spare(leg: Leg, minutes: Int, closings: Closings) -> Bool {
  if closings.times.get(leg.road) is some(closes) { leg.leaves + minutes <= closes }
}

pub fn Vehicle.assign(edit self, take trip: Trip) {
  claim @bus == old @bus
  claim @duty == if (old trip).pickup is none { :carrying(old trip) } else { :fetching(old trip) }
  claim every now: Minute {
    if is_next_for(old trip, old self, now) and (old trip).load.people > 0 {
      is_on_course(self, now)
    }
  }

  proof routes.goes_on(if trip.pickup is some(pickup) { pickup.approach } else { trip.delivery })
  @duty = if trip.pickup is none { :carrying(trip) } else { :fetching(trip) }
}

// Has a boarding bus go on boarding until this trip sets out, whether that's sooner or later.
pub fn Vehicle.board_for(edit self, take trip: Trip) {
  proved require @travel.motion == :parked
  claim (@bus, @travel.place, @travel.motion) == old (@bus, @travel.place, @travel.motion)
  claim @duty == :carrying(old trip) and @travel.free_at == (old trip).delivery.departs
  claim every now: Minute {
    if (old trip).delivery.from == @travel.place
        and now <= @travel.free_at
        and ((old trip).pickup is none or (old trip).load.people > 0) {
      is_on_course(self, now)
    }
  }

  @travel.park_until(trip.delivery.departs)
  @duty = :carrying(trip)
}

// Gives up the trip. Anyone who's aboard stays aboard.
pub fn Vehicle.stop(edit self) {
  @duty = if @riders() is some(trip) { :stuck(trip) } else { :idle }
}

// Begins whatever the trip has for this minute.
pub fn Vehicle.set_off(edit self, now: Minute, closed: Closings) -> Report? {
  // Whatever was forecast or ordered, a driver never turns onto a road that has closed.
  claim result == :boarding or travel.turns_safely(old @travel, @travel, now, closed)
  claim if result == :boarding {
    @travel.motion == :parked and @travel.place == old @travel.place
  }

  claim @boarding_began == if result == :boarding { now } else { old @boarding_began }

  // It keeps to its trip, and people board only at their village.
  proved require is_on_course(self, now)
  claim is_on_course(self, now) and is_on_course(self, now + 1)
  claim if result == :boarding {
    @duty is :carrying(trip) and @travel.place == trip.village.place
  }

  trip = copy try @trip()
  if @travel.is_busy(now) { return none }
  if @duty is :fetching(_) and trip.pickup?.boards == now {
    @travel.park_until(trip.delivery.departs)
    (@duty, @boarding_began) = (:carrying(trip), now)
    return :boarding
  }

  leg = try trip.legs().first_where(it => it.enters == now)
  prove leg.from == @travel.place
  proof routes.goes_on(trip.delivery)
  prove if trip.pickup is some(pickup) and @duty is :fetching(_) {
    routes.sets_out(pickup.approach, leg.to, leg.leaves)
      or (leg.to, leg.leaves) == (pickup.approach.to, pickup.approach.arrives)
  } by {
    if trip.pickup is some(pickup) { routes.goes_on(pickup.approach) }
  }

  if @travel.turn_onto(leg, closed) { return none }
  @stop()
  :blocked(leg.road)
}

// Ends whatever is over by this minute. A bus whose road closes under it gives up its trip.
pub fn Vehicle.catch_up(edit self, now: Minute, closed: Closings) -> Report? {
  proved require is_on_course(self, now)
  claim is_on_course(self, now)
  claim travel.heeds_closures(old @travel, @travel, now, closed)
  claim if old @travel.motion is :driving(leg) and not closed.is_open(leg.road, now) {
    @trip() is none
  }

  // Nobody is set down before the bus is at their shelter, and it's then free when its trip said.
  claim if result is some(:arrived(trip)) {
    trip.delivery.arrives <= now
      and (@travel.place, @travel.free_at)
        == (trip.shelter.place, trip.delivery.arrives + trips.unloading_minutes)
  }

  if @travel.catch_up(now, closed) is some(road) {
    @stop()
    return :blocked(road)
  }

  if @travel.is_busy(now) { return none }
  :carrying(trip) = copy @duty else return none
  if now < trip.delivery.arrives { return none }
  @travel.park_until(trip.end().minute)
  @duty = :idle
  :arrived(trip)
}

pub fn Vehicle.activity(self, now: Minute) -> Activity {
  is_busy_here = @travel.motion == :parked and @travel.is_busy(now)
  match @duty {
    :stuck(_) => :stuck
    :carrying(_) => if is_busy_here { :boarding } else { :carrying }
    _ if is_busy_here => :unloading
    :fetching(trip) => if trip.pickup is some(pickup) and now >= pickup.approach.arrives {
      :waiting
    } else {
      :fetching
    }
    :idle => :idle
  }
}
