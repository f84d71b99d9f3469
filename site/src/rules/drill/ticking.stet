// The passing of a minute.
part of drill

pub fn Drill.run_until(edit self, minute: Minute) {
  while @now < min(minute, dawn) { @tick() }
}

// Lets one minute pass.
pub fn Drill.tick(edit self) {
  // No bus is left driving on along a road that has really closed.
  claim if old @now < dawn {
    every bus: Bus {
      if @fleet[Int(bus)].travel.motion is :driving(leg) {
        weather.closed_by(@weather, leg.road, @now) is none
      }
    }
  }

  // Nor is the patrol.
  claim if old @now < dawn and @patrol.travel.motion is :driving(leg) {
    weather.closed_by(@weather, leg.road, @now) is none
  }

  if @is_over() { return }
  for bus in Bus.all { @set_off(bus) }
  if @patrol.set_off(@now, @forecast.closed) is some(event) { @journal.note(@now, event) }
  @journal.track_patrol(@patrol.activity(), @now + 1)
  @advance_clock()
  for bus in Bus.all { @catch_up(bus) }
  prove every bus: Bus {
    if @fleet[Int(bus)].travel.motion is :driving(leg) { @forecast.closed.is_open(leg.road, @now) }
  }

  if @patrol.look_for_way(@now, @forecast.closings) is some(event) { @journal.note(@now, event) }
}

fn Drill.set_off(edit self, bus: Bus) {
  claim @now == old @now and vehicles.is_on_course(@fleet[Int(bus)], @now + 1)
  claim every other: Bus { other == bus or @fleet[Int(other)] == old @fleet[Int(other)] }

  if @fleet[Int(bus)].set_off(@now, @forecast.closed) is some(report) {
    hear(edit @register, edit @journal, bus, report, @now)
  }

  @journal.track(@vehicle(bus), @now)
}

fn Drill.catch_up(edit self, bus: Bus) {
  claim @now == old @now and identical(@forecast, old @forecast)
  claim identical(@patrol, old @patrol) and identical(@weather, old @weather)
  claim if @fleet[Int(bus)].travel.motion is :driving(leg) {
    @forecast.closed.is_open(leg.road, @now)
  }

  claim every other: Bus { other == bus or @fleet[Int(other)] == old @fleet[Int(other)] }

  if @fleet[Int(bus)].catch_up(@now, @forecast.closed) is some(report) {
    hear(edit @register, edit @journal, bus, report, @now)
  }
}

// This can't take the whole drill, whose bus and register disagree until it's done.
fn hear(edit books: Register, edit log: Journal, bus: Bus, report: Report, now: Minute) {
  match report {
    :boarding => books.board(bus)
    :arrived(trip) => {
      books.unload(bus, now)
      log.note(now, :delivered(bus, trip.village, trip.shelter, trip.load.people))
    }
    :blocked(road) => {
      books.release(bus)
      log.note(now, :blocked(bus, road))
    }
  }
}

// Moves on a minute, and makes a new forecast if that brings a round of reports or a closed road.
fn Drill.advance_clock(edit self) {
  proved require every bus: Bus { vehicles.is_on_course(@fleet[Int(bus)], @now + 1) }
  proved require patrol.is_on_course(@patrol, @now + 1)
  claim if @patrol.travel.motion is :driving(leg) {
    weather.closed_by(@weather, leg.road, @now) is none
  }

  @now += 1
  closures = Road.all.filter(road => @weather.closings.times.get(road) == @now)
  for road in closures { @journal.note(@now, :closed(road)) }

  // The patrol comes before the forecast, since it reads a gauge even in the minute that it
  // arrives.
  if @patrol.catch_up(@now, @weather.closings) is some(event) { @journal.note(@now, event) }
  if @patrol.read_gauge(@now) is some(event) { @journal.note(@now, event) }
  if closures.is_empty() and @now % ground.step_minutes != 0 { return }

  before =
    replace(edit @forecast, Frozen.of(Forecast(@weather.reports(@now, visits: @patrol.visits))))
  for reading in @forecast.readings {
    if change_in(before.reading(reading.gauge), reading) is some(event) {
      @journal.note(@now, event)
    }
  }

  if not closures.is_empty() { @note_cut_off() }
}

fn change_in(was: Reading, reading: Reading) -> Event? {
  gauge = reading.gauge
  if reading.is_down() != was.is_down() {
    return if reading.is_down() { :went_silent(gauge) } else { :came_back(gauge) }
  }

  if reading.is_silent and was.is_by_patrol { :silent_again(gauge) } else { none }
}

fn Drill.note_cut_off(edit self) {
  for village in Village.all {
    if ways_out.escape(village.place, @now, @forecast.closed) is none
        and not @cut_off.has(village) {
      @cut_off.add(village)
      @journal.note(@now, :cut_off(village, @register.village_tally(village).at_home))
    }
  }
}
