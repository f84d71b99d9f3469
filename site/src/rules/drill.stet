// One night's drill. It changes only by a minute passing or by an order, so it can be replayed from
// its night and its orders. This file has its state, and drill/ has the changes.
import ./boarding
import ./census
import ./clock { Minute, dawn }
import ./district { Bus, Gauge, Road, Shelter, Village }
import ./filling { Filling }
import ./forecast { Forecast, Reading }
import ./ground
import ./journal { Event, Journal }
import ./nights { Night }
import ./orders { Given, Order, Refusal }
import ./patrol { Patrol, Trouble }
import ./register { Register, Tally }
import ./trips { Errand, Start, Trip }
import ./vehicles { Duty, Report, Vehicle }
import ./ways_out
import ./weather { Weather }

part drill/giving, drill/bus_orders, drill/promises, drill/ticking

pub type Drill {
  pub readonly night: Night,
  // This is private, so that nothing outside can look ahead at it.
  weather: Frozen<Weather>,
  pub readonly now: Minute = 0,
  pub readonly forecast: Frozen<Forecast>,
  pub readonly register: Register,
  pub readonly fleet: List<Vehicle>,
  pub readonly patrol: Patrol = Patrol(),
  pub readonly warnings: Map<Village, Minute> = Map(),
  pub readonly cut_off: Set<Village> = Set(),
  pub readonly orders: List<Given> = [],
  pub readonly journal: Journal = Journal {},
}
  // The register has each household of the census once, all night long.
  claim register.lists(@register.entries, census.households)
  // Each bus has its own place in the fleet, and follows only its own trips.
  claim @fleet.size == Bus.all.size and every bus: Bus { @fleet[Int(bus)].bus == bus }
  claim every bus: Bus {
    if @fleet[Int(bus)].duty is :fetching(trip) | :carrying(trip) { trip.bus == bus }
  }
  // The load and the shelter of each bus's trip are the ones in the register.
  claim every bus: Bus { agrees(@register, bus, @fleet[Int(bus)].duty) }
  // Each bus can really be where its trip has it, at the times that were judged safe.
  claim every bus: Bus { vehicles.is_on_course(@fleet[Int(bus)], @now) }
  claim every bus: Bus { vehicles.is_held_to_board(@fleet[Int(bus)], @now) }
  claim patrol.is_on_course(@patrol, @now)
  // The forecast has each gauge's rain only up to a report, or a reading by the patrol.
  claim every reading in @forecast.readings {
    reading.last_report <= @now
      and weather.was_heard(@weather, reading.gauge, reading.last_report, @patrol.visits)
  }
  // The console and the drivers know of each road that has really closed, from that very minute.
  claim every road: Road {
    @forecast.closed.times.get(road) == weather.closed_by(@weather, road, @now)
  }
  // The forecast that routes are planned by has every one of those closures.
  claim every road, closes in @forecast.closed.times {
    @forecast.closings.times.get(road) == closes
  }

// The register has just the trip's load booked on the bus or aboard it, for the trip's shelter.
pub spec fn agrees(books: Register, bus: Bus, duty: Duty) -> Bool {
  match duty {
    :idle => every entry in books.entries { not register.is_on(entry.standing, bus) }
    :fetching(trip) => has_true_load(trip)
      and register.has_just(books.entries, bus, trip.load.households, :booked(bus, trip.shelter))
    :carrying(trip) | :stuck(trip) => has_true_load(trip)
      and register.has_just(books.entries, bus, trip.load.households, :riding(bus, trip.shelter))
  }
}

// A trip's load is people of its own village, counted as the census has them.
pub spec fn has_true_load(trip: Trip) -> Bool {
  trip.load.people > 0
    and register.adds_up(trip.load, census.households)
    and every i in trip.load.households { census.households[i].village == trip.village }
}

pub fn Drill.new(night: Night) -> Drill {
  real = Weather(night.script())
  Drill {
    night,
    forecast: Frozen.of(Forecast(real.reports(0))),
    weather: Frozen.of(real),
    register: Register(census.households),
    fleet: Bus.all.map(bus => Vehicle(bus)),
  }
}

// The drill as it stood at some minute, once that minute's orders had been given.
pub fn replay(night: Night, given: [Given], until: Minute) -> Drill {
  var drill = Drill(night)
  drill.repeat(given, until)
  drill
}

// Gives each order in its minute. If one is refused, the drill is left as it stood just before it.
pub fn Drill.repeat(edit self, given: [Given], until: Minute) {
  for Given { minute, order } in given {
    if minute > until { break }
    @run_until(minute)
    @give(order)
  }

  @run_until(until)
}

pub fn Drill.is_over(self) -> Bool { @now >= dawn }
pub fn Drill.vehicle(self, bus: Bus) -> read Vehicle { @fleet[Int(bus)] }

pub fn Drill.patrol_trouble(self) -> Trouble? { @patrol.trouble(@now, @forecast.closings) }

// A patrol that a road has stopped at a shelter is in no danger, and needs no order.
pub fn Drill.is_patrol_at_risk(self) -> Bool {
  not @patrol.is_at_shelter() and @patrol_trouble() is not none
}

// Whether anything has happened this minute that could change the plan.
pub fn Drill.has_news(self) -> Bool {
  if @now % ground.step_minutes == 0 { return true }
  last = @journal.notes.last() else return false

  // A driver who finds the next road closed does so in the minute that has just gone by.
  last.minute == @now
    or (last.event is :blocked(_, _) | :patrol_blocked(_) and last.minute + 1 == @now)
}

// What really happened, which is known only afterward.
pub fn Drill.hindsight(self) -> Frozen<Weather>? {
  if @is_over() { @weather } else { none }
}

pub fn Drill.tally(self) -> Tally {
  claim result.at_home + result.traveling + result.sheltered
    == census.households.sum(it => Int(it.people))
  claim result.traveling
    == register.people_where(@register.entries, it => it.standing is :riding(_, _))
  claim result.sheltered
    == register.people_where(@register.entries, it => it.standing is :sheltered(_, _, _))

  register.tally(@register.entries)
}

// When a village will have gathered. One that hasn't been warned is taken to be warned now.
pub fn Drill.ready_at(self, village: Village) -> Minute {
  (@warnings.get(village) else @now) + village.gathering
}
