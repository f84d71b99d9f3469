// One night's drill. It changes only by a minute passing or by an order, so it can be replayed from
// its night and its orders.
import ./boarding
import ./census
import ./clock { Minute, dawn }
import ./district { Bus, Gauge, Road, Shelter, Village }
import ./filling { Filling }
import ./forecast { Forecast, Reading }
import ./ground
import ./journal { Event, Journal }
import ./nights { Night }
import ./orders { Given, Order, Refusal }
import ./patrol { Patrol, Trouble }
import ./register { Register, Tally }
import ./trips { Errand, Start, Trip }
import ./vehicles { Duty, Report, Vehicle }
import ./ways_out
import ./weather { Weather }

pub type Drill {
  pub readonly night: Night,
  // This is private, so that nothing outside can look ahead at it.
  weather: Frozen<Weather>,
  pub readonly now: Minute = 0,
  pub readonly forecast: Frozen<Forecast>,
  pub readonly register: Register,
  pub readonly fleet: List<Vehicle>,
  pub readonly patrol: Patrol = Patrol(),
  pub readonly warnings: Map<Village, Minute> = Map(),
  pub readonly cut_off: Set<Village> = Set(),
  pub readonly orders: List<Given> = [],
  pub readonly journal: Journal = Journal {},
}
  // The register has each household of the census once, all night long.
  claim register.lists(@register.entries, census.households)
  // Each bus has its own place in the fleet, and follows only its own trips.
  claim @fleet.size == Bus.all.size and every bus: Bus { @fleet[Int(bus)].bus == bus }
  claim every bus: Bus {
    if @fleet[Int(bus)].duty is :fetching(trip) | :carrying(trip) { trip.bus == bus }
  }
  // The load and the shelter of each bus's trip are the ones in the register.
  claim every bus: Bus { agrees(@register, bus, @fleet[Int(bus)].duty) }
  // Each bus can really be where its trip has it, at the times that were judged safe.
  claim every bus: Bus { vehicles.is_on_course(@fleet[Int(bus)], @now) }
  claim every bus: Bus { vehicles.is_held_to_board(@fleet[Int(bus)], @now) }
  claim patrol.is_on_course(@patrol, @now)
  // The forecast has each gauge's rain only up to a report, or a reading by the patrol.
  claim every reading in @forecast.readings {
    reading.last_report <= @now
      and weather.was_heard(@weather, reading.gauge, reading.last_report, @patrol.visits)
  }
  // The console and the drivers know of each road that has really closed, from that very minute.
  claim every road: Road {
    @forecast.closed.times.get(road) == weather.closed_by(@weather, road, @now)
  }
  // The forecast that routes are planned by has every one of those closures.
  claim every road, closes in @forecast.closed.times {
    @forecast.closings.times.get(road) == closes
  }

// The register has just the trip's load booked on the bus or aboard it, for the trip's shelter.
pub spec fn agrees(books: Register, bus: Bus, duty: Duty) -> Bool {
  match duty {
    :idle => every entry in books.entries { not register.is_on(entry.standing, bus) }
    :fetching(trip) => has_true_load(trip)
      and register.has_just(books.entries, bus, trip.load.households, :booked(bus, trip.shelter))
    :carrying(trip) | :stuck(trip) => has_true_load(trip)
      and register.has_just(books.entries, bus, trip.load.households, :riding(bus, trip.shelter))
  }
}

// A trip's load is people of its own village, counted as the census has them.
pub spec fn has_true_load(trip: Trip) -> Bool {
  trip.load.people > 0
    and register.adds_up(trip.load, census.households)
    and every i in trip.load.households { census.households[i].village == trip.village }
}

pub fn Drill.new(night: Night) -> Drill {
  real = Weather(night.script())
  Drill {
    night,
    forecast: Frozen.of(Forecast(real.reports(0))),
    weather: Frozen.of(real),
    register: Register(census.households),
    fleet: Bus.all.map(bus => Vehicle(bus)),
  }
}

// The drill as it stood at some minute, once that minute's orders had been given.
pub fn replay(night: Night, given: [Given], until: Minute) -> Drill {
  var drill = Drill(night)
  drill.repeat(given, until)
  drill
}

// Gives each order in its minute. If one is refused, the drill is left as it stood just before it.
pub fn Drill.repeat(edit self, given: [Given], until: Minute) {
  for Given { minute, order } in given {
    if minute > until { break }
    @run_until(minute)
    @give(order)
  }

  @run_until(until)
}

pub fn Drill.is_over(self) -> Bool { @now >= dawn }
pub fn Drill.vehicle(self, bus: Bus) -> read Vehicle { @fleet[Int(bus)] }

pub fn Drill.patrol_trouble(self) -> Trouble? { @patrol.trouble(@now, @forecast.closings) }

// A patrol that a road has stopped at a shelter is in no danger, and needs no order.
pub fn Drill.is_patrol_at_risk(self) -> Bool {
  not @patrol.is_at_shelter() and @patrol_trouble() is not none
}

// Whether anything has happened this minute that could change the plan.
pub fn Drill.has_news(self) -> Bool {
  if @now % ground.step_minutes == 0 { return true }
  last = @journal.notes.last() else return false

  // A driver who finds the next road closed does so in the minute that has just gone by.
  last.minute == @now
    or (last.event is :blocked(_, _) | :patrol_blocked(_) and last.minute + 1 == @now)
}

// What really happened, which is known only afterward.
pub fn Drill.hindsight(self) -> Frozen<Weather>? {
  if @is_over() { @weather } else { none }
}

pub fn Drill.tally(self) -> Tally {
  claim result.at_home + result.traveling + result.sheltered
    == census.households.sum(it => Int(it.people))
  claim result.traveling
    == register.people_where(@register.entries, it => it.standing is :riding(_, _))
  claim result.sheltered
    == register.people_where(@register.entries, it => it.standing is :sheltered(_, _, _))

  register.tally(@register.entries)
}

// When a village will have gathered. One that hasn't been warned is taken to be warned now.
pub fn Drill.ready_at(self, village: Village) -> Minute {
  (@warnings.get(village) else @now) + village.gathering
}

// A trip is safe by the present forecast, and begins where and when this bus is next free.
pub spec fn can_make(drill: Drill, bus: Bus, trip: Trip) -> Bool {
  trips.is_safe(trip, drill.forecast.closings)
    and vehicles.is_next_for(trip, drill.fleet[Int(bus)], drill.now)
}

// No order takes any time, changes the forecast or moves a vehicle. Nor is any bus free at another
// time, unless it's the one that's leaving early or being filled up.
spec fn is_same_moment(before: Drill, after: Drill, retimed: Bus?) -> Bool {
  after.now == before.now
    and identical(after.forecast, before.forecast)
    and after.patrol.travel == before.patrol.travel
    and every bus: Bus {
      (was, now) = (before.fleet[Int(bus)].travel, after.fleet[Int(bus)].travel)
      (now.place, now.motion) == (was.place, was.motion)
        and (now.free_at == was.free_at or retimed == bus)
    }
}

// A trip is safe by the present forecast, and takes the first `kept` households from where the bus
// is boarding, as soon as they're aboard.
spec fn is_early_trip(drill: Drill, bus: Bus, kept: Int, trip: Trip) -> Bool {
  vehicle = drill.fleet[Int(bus)]
  trips.is_safe(trip, drill.forecast.closings)
    and (trip.bus, trip.delivery.from) == (bus, vehicle.travel.place)
    and trip.pickup is none
    and boarding.is_fair_cut(vehicle, drill.now, kept, trip.load, trip.delivery.departs)
}

// Everyone who was on a bus is still on it, but for those who had yet to board the one that's
// leaving early.
spec fn puts_nobody_off(before: Drill, after: Drill, leaving: Bus?) -> Bool {
  every bus: Bus {
    vehicle = before.fleet[Int(bus)]
    if vehicle.duty is :carrying(was) | :stuck(was) {
      every position, i in was.load.households {
        (after.register.entries[i].standing is :riding(by, _) and by == bus)
          or (leaving == bus
            and not boarding.are_aboard(vehicle, was.load, position + 1, before.now))
      }
    }
  }
}

// The bus is on just the trip that its card offered, and has no other bus's people.
spec fn is_filled_up(before: Drill, after: Drill, bus: Bus) -> Bool {
  filling.offer(before, bus) is some(offered)
    and filling.is_fair(before, bus, offered.trip)
    and after.fleet[Int(bus)].duty
      == (if before.fleet[Int(bus)].duty is :fetching(_) {
        Duty.fetching(offered.trip)
      } else {
        Duty.carrying(offered.trip)
      })
    and every other: Bus {
      other == bus or after.fleet[Int(other)] == before.fleet[Int(other)]
    }
}

// Whoever had a seat or a place still has it.
spec fn keeps_every_promise(before: Register, after: Register) -> Bool {
  every i, was in before.entries {
    was.standing == :home or after.entries[i].standing == was.standing
  }
}

// Carries out an order, or fails and changes nothing.
pub fn Drill.give(edit self, order: Order) fails Refusal {
  claim if fails { identical(self, old self) }
  claim if succeeds { @orders == old @orders + [Given { minute: @now, order }] }

  spec leaving = if order is :leave_early(bus, _, _) { some(bus) } else { none }
  claim is_same_moment(
    old self,
    self,
    if order is :fill_up(filled) { some(filled) } else { leaving },
  )
  claim puts_nobody_off(old self, self, leaving)

  // No order puts a bus on a road that's forecast to close before it's through, or counts on its
  // being somewhere that it can't be.
  claim if succeeds and order is :fetch(bus, _, _, _) | :divert(bus, _) {
    @vehicle(bus).trip() is some(trip) and can_make(old self, bus, trip)
  }

  // The trip is the one that was ordered, and nobody is to board before their village has gathered.
  claim if succeeds and order is :fetch(bus, village, shelter, households) {
    @fleet[Int(bus)].duty is :fetching(trip)
      and (trip.village, trip.shelter, trip.load.households) == (village, shelter, households)
      and @warnings.get(village) is some(warned)
      and trip.pickup is some(pickup)
      and pickup.boards >= warned + village.gathering
  }

  claim if succeeds and order is :divert(bus, shelter) {
    @fleet[Int(bus)].duty is :carrying(trip) and trip.shelter == shelter
  }

  claim if succeeds and order is :leave_early(bus, shelter, kept) {
    @fleet[Int(bus)].duty is :carrying(trip)
      and is_early_trip(old self, bus, kept, trip)
      and trip.shelter == shelter
  }

  claim if succeeds and order is :fill_up(bus) {
    is_filled_up(old self, self, bus) and keeps_every_promise(old @register, @register)
  }

  // The patrol is sent only where the forecast gives it a safe way there and back.
  claim if succeeds and order is :send_patrol(gauge) {
    patrol.is_safely_sent(@patrol, gauge, @now, @forecast.closings)
  }

  claim if succeeds and order is :call_back_patrol {
    patrol.is_safely_called_back(@patrol, @now, @forecast.closings)
  }

  // Its orders move no resident and take no place in a shelter, and no other order is for it.
  claim if order is :send_patrol(_) | :call_back_patrol {
    identical(@register, old @register) and identical(@fleet, old @fleet)
  } else {
    identical(@patrol, old @patrol)
  }

  if @is_over() { fail Refusal.night_over }
  match order {
    :warn(village) => {
      if @warnings.has(village) { fail Refusal.already_warned }
      @warn(village)
    }
    :fetch(bus, village, shelter, households) => @send(bus, village, shelter, households)
    :divert(bus, shelter) => @divert(bus, shelter)
    :call_off(bus) => @call_off(bus)
    :leave_early(bus, shelter, kept) => @leave_early(bus, shelter, kept)
    :fill_up(bus) => @fill_up(bus)
    :send_patrol(gauge) => @send_patrol(gauge)
    :call_back_patrol => @call_back_patrol()
  }

  @orders.push(Given { minute: @now, order })
}

fn Drill.warn(edit self, village: Village) {
  @warnings[village] = @now
  @journal.note(@now, :warned(village))
}

// This replaces any trip that the bus was on, and warns the village if nobody has yet.
fn Drill.send(edit self, bus: Bus, village: Village, shelter: Shelter, households: [Int]) {
  claim if fails { identical(self, old self) }
  claim is_same_moment(old self, self, none) and @orders == old @orders
  claim puts_nobody_off(old self, self, none)
  claim if succeeds {
    @fleet[Int(bus)].duty is :fetching(trip)
      and can_make(old self, bus, trip)
      and (trip.village, trip.shelter, trip.load.households) == (village, shelter, households)
      and @warnings.get(village) is some(warned)
      and trip.pickup is some(pickup)
      and pickup.boards >= warned + village.gathering
  }

  if @vehicle(bus).riders() is not none { fail Refusal.has_riders }
  var booked = @register
  booked.release(bus)
  booked.book(bus, village, shelter, households)
  load = booked.load(bus)
  if load.people == 0 or load.households != households { fail Refusal.not_bookable }
  errand = Errand { village, ready: @ready_at(village), shelter, load }
  trip = trips.fetch(@vehicle(bus).start(@now), errand, @forecast.closings)

  prove booked.entries.map(it => it.household) == census.households
  prove every i in trip.load.households {
    booked.entries[i].standing == :booked(bus, shelter) and census.households[i].village == village
  }

  prove every other: Bus {
    other == bus or agrees(booked, other, @fleet[Int(other)].duty)
  }

  if not @warnings.has(village) { @warn(village) }
  prove @warnings.get(village) is some(warned) and errand.ready == warned + village.gathering
  @register = booked
  @journal.note(@now, :sent(bus, village, shelter, trip.load.people))
  @fleet[Int(bus)].assign(trip)
  prove every other: Bus {
    other == bus or agrees(@register, other, @fleet[Int(other)].duty)
  }
}

// The trip that a loaded bus would be put on, if it were sent to this shelter.
pub fn Drill.diversion(self, bus: Bus, shelter: Shelter) -> Trip {
  claim if succeeds { can_make(self, bus, result) and result.shelter == shelter }
  claim if succeeds {
    @fleet[Int(bus)].duty is :carrying(was) | :stuck(was)
      and (result.village, result.load) == (was.village, was.load)
      and result.pickup is none
  }

  vehicle = @vehicle(bus)
  riders = vehicle.riders() else fail Refusal.no_riders
  if not @register.can_divert(bus, shelter) { fail Refusal.no_room }
  riders.diverted(riders.load, vehicle.start(@now), shelter, @forecast.closings)
    else fail Refusal.no_safe_route
}

fn Drill.divert(edit self, bus: Bus, shelter: Shelter) {
  claim if fails { identical(self, old self) }
  claim is_same_moment(old self, self, none) and @orders == old @orders
  claim puts_nobody_off(old self, self, none)
  claim if succeeds {
    @fleet[Int(bus)].duty is :carrying(trip)
      and can_make(old self, bus, trip)
      and trip.shelter == shelter
  }

  trip = @diversion(bus, shelter)
  @register.divert(bus, shelter)
  prove agrees(@register, bus, :carrying(trip))
  prove every other: Bus {
    other == bus or agrees(@register, other, @fleet[Int(other)].duty)
  }

  @fleet[Int(bus)].assign(trip)
  @journal.note(@now, :diverted(bus, shelter))
}

// The trip that a boarding bus would be put on, if it kept only its first `kept` households.
pub fn Drill.early_trip(self, bus: Bus, shelter: Shelter, kept: Int) -> Trip {
  claim if succeeds {
    is_early_trip(self, bus, kept, result) and result.shelter == shelter
  }

  claim if succeeds { has_true_load(result) }

  vehicle = @vehicle(bus)
  riders = vehicle.riders() else fail Refusal.not_boarding
  boarding.Departure { load, leaves } = boarding.cut_short(vehicle, @now, kept)
  var lightened = copy @register
  lightened.leave_behind(bus, load.households)
  if not lightened.can_divert(bus, shelter) { fail Refusal.no_room }
  start = Start { bus, place: vehicle.travel.place, minute: leaves }
  riders.diverted(load, start, shelter, @forecast.closings) else fail Refusal.no_safe_route
}

fn Drill.leave_early(edit self, bus: Bus, shelter: Shelter, kept: Int) {
  claim if fails { identical(self, old self) }
  claim is_same_moment(old self, self, bus) and @orders == old @orders
  claim puts_nobody_off(old self, self, bus)
  claim if succeeds {
    @fleet[Int(bus)].duty is :carrying(trip)
      and is_early_trip(old self, bus, kept, trip)
      and trip.shelter == shelter
  }

  trip = @early_trip(bus, shelter, kept)
  left = @register.load(bus).people - trip.load.people
  @register.leave_behind(bus, trip.load.households)
  prove every i in trip.load.households {
    (old @register).entries[i].standing is :riding(by, _) and by == bus
  }

  @register.divert(bus, shelter)
  prove agrees(@register, bus, :carrying(trip))
  prove every other: Bus {
    other == bus or agrees(@register, other, @fleet[Int(other)].duty)
  }

  @journal.note(@now, :cut_short(bus, trip.village, shelter, trip.load.people, left))
  @fleet[Int(bus)].board_for(trip)
}

fn Drill.fill_up(edit self, bus: Bus) {
  claim if fails { identical(self, old self) }
  claim is_same_moment(old self, self, bus) and @orders == old @orders
  claim puts_nobody_off(old self, self, none) and keeps_every_promise(old @register, @register)
  claim if succeeds { is_filled_up(old self, self, bus) }

  Filling { trip, more } = filling.offer(self, bus) else fail Refusal.nobody_to_add
  proof filling.can_be_booked(self, bus, trip)
  @register.book(bus, trip.village, trip.shelter, trip.load.households)
  @journal.note(@now, :filled_up(bus, trip.village, trip.shelter, trip.load.people, more))
  if @fleet[Int(bus)].duty is :fetching(_) {
    @fleet[Int(bus)].assign(trip)
  } else {
    @register.board(bus)
    @fleet[Int(bus)].board_for(trip)
  }

  prove agrees(@register, bus, @fleet[Int(bus)].duty)
  prove every other: Bus {
    other == bus or agrees(@register, other, @fleet[Int(other)].duty)
  }
}

fn Drill.call_off(edit self, bus: Bus) {
  claim puts_nobody_off(old self, self, none)

  if @vehicle(bus).duty is not :fetching(_) { fail Refusal.no_errand }
  @register.release(bus)
  @fleet[Int(bus)].stop()
  @journal.note(@now, :called_off(bus))
}

fn Drill.send_patrol(edit self, gauge: Gauge) {
  claim if succeeds {
    patrol.is_safely_sent(@patrol, gauge, @now, @forecast.closings)
  }

  route = @patrol.posting(gauge, @now, @forecast.closings)
  @patrol.assign(route, gauge, @now)
  @journal.note(@now, :patrol_sent(gauge))
}

fn Drill.call_back_patrol(edit self) {
  claim if succeeds {
    patrol.is_safely_called_back(@patrol, @now, @forecast.closings)
  }

  route = @patrol.way_back(@now, @forecast.closings) else fail Refusal.patrol_stranded
  @patrol.assign(route, none, @now)
  @journal.note(@now, :patrol_called_back(route.to))
}

pub fn Drill.run_until(edit self, minute: Minute) {
  while @now < min(minute, dawn) { @tick() }
}

// Lets one minute pass.
pub fn Drill.tick(edit self) {
  // No bus is left driving on along a road that has really closed.
  claim if old @now < dawn {
    every bus: Bus {
      if @fleet[Int(bus)].travel.motion is :driving(leg) {
        weather.closed_by(@weather, leg.road, @now) is none
      }
    }
  }

  // Nor is the patrol.
  claim if old @now < dawn and @patrol.travel.motion is :driving(leg) {
    weather.closed_by(@weather, leg.road, @now) is none
  }

  if @is_over() { return }
  for bus in Bus.all { @set_off(bus) }
  if @patrol.set_off(@now, @forecast.closed) is some(event) { @journal.note(@now, event) }
  @journal.track_patrol(@patrol.activity(), @now + 1)
  @advance_clock()
  for bus in Bus.all { @catch_up(bus) }
  prove every bus: Bus {
    if @fleet[Int(bus)].travel.motion is :driving(leg) { @forecast.closed.is_open(leg.road, @now) }
  }

  if @patrol.look_for_way(@now, @forecast.closings) is some(event) { @journal.note(@now, event) }
}

fn Drill.set_off(edit self, bus: Bus) {
  claim @now == old @now and vehicles.is_on_course(@fleet[Int(bus)], @now + 1)
  claim every other: Bus { other == bus or @fleet[Int(other)] == old @fleet[Int(other)] }

  if @fleet[Int(bus)].set_off(@now, @forecast.closed) is some(report) {
    hear(edit @register, edit @journal, bus, report, @now)
  }

  @journal.track(@vehicle(bus), @now)
}

fn Drill.catch_up(edit self, bus: Bus) {
  claim @now == old @now and identical(@forecast, old @forecast)
  claim identical(@patrol, old @patrol) and identical(@weather, old @weather)
  claim if @fleet[Int(bus)].travel.motion is :driving(leg) {
    @forecast.closed.is_open(leg.road, @now)
  }

  claim every other: Bus { other == bus or @fleet[Int(other)] == old @fleet[Int(other)] }

  if @fleet[Int(bus)].catch_up(@now, @forecast.closed) is some(report) {
    hear(edit @register, edit @journal, bus, report, @now)
  }
}

// This can't take the whole drill, whose bus and register disagree until it's done.
fn hear(edit books: Register, edit log: Journal, bus: Bus, report: Report, now: Minute) {
  match report {
    :boarding => books.board(bus)
    :arrived(trip) => {
      books.unload(bus, now)
      log.note(now, :delivered(bus, trip.village, trip.shelter, trip.load.people))
    }
    :blocked(road) => {
      books.release(bus)
      log.note(now, :blocked(bus, road))
    }
  }
}

// Moves on a minute, and makes a new forecast if that brings a round of reports or a closed road.
fn Drill.advance_clock(edit self) {
  proved require every bus: Bus { vehicles.is_on_course(@fleet[Int(bus)], @now + 1) }
  proved require patrol.is_on_course(@patrol, @now + 1)
  claim if @patrol.travel.motion is :driving(leg) {
    weather.closed_by(@weather, leg.road, @now) is none
  }

  @now += 1
  closures = Road.all.filter(road => @weather.closings.times.get(road) == @now)
  for road in closures { @journal.note(@now, :closed(road)) }

  // The patrol comes before the forecast, since it reads a gauge even in the minute that it
  // arrives.
  if @patrol.catch_up(@now, @weather.closings) is some(event) { @journal.note(@now, event) }
  if @patrol.read_gauge(@now) is some(event) { @journal.note(@now, event) }
  if closures.is_empty() and @now % ground.step_minutes != 0 { return }

  before =
    replace(edit @forecast, Frozen.of(Forecast(@weather.reports(@now, visits: @patrol.visits))))
  for reading in @forecast.readings {
    if change_in(before.reading(reading.gauge), reading) is some(event) {
      @journal.note(@now, event)
    }
  }

  if not closures.is_empty() { @note_cut_off() }
}

fn change_in(was: Reading, reading: Reading) -> Event? {
  gauge = reading.gauge
  if reading.is_down() != was.is_down() {
    return if reading.is_down() { :went_silent(gauge) } else { :came_back(gauge) }
  }

  if reading.is_silent and was.is_by_patrol { :silent_again(gauge) } else { none }
}

fn Drill.note_cut_off(edit self) {
  for village in Village.all {
    if ways_out.escape(village.place, @now, @forecast.closed) is none
        and not @cut_off.has(village) {
      @cut_off.add(village)
      @journal.note(@now, :cut_off(village, @register.village_tally(village).at_home))
    }
  }
}
