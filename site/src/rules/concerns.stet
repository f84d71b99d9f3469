// The things that call for the coordinator's attention. stops.stet says when the clock stops for
// one.
import ./clock { Minute, time_text }
import ./district { Bus, Gauge, Village }
import ./drill { Drill }
import ./filling
import ./journal { Event }
import ./offers
import ./patrol { Trouble }
import ./planner { Plan }
import ./register
import ./vehicles { Vehicle }

pub type Concern =
  | in_trouble(Bus)
  // A loaded bus that a road has stopped, and that has another way. That's new even if the
  // coordinator knew of its trouble, and chose to let it drive on.
  | stopped(Bus)
  // A boarding bus whose only safe way is to leave early, with the most people that it could take.
  | can_leave_early(Bus, people: Int, leaves: Minute)
  // A loaded bus that has no safe route at all. If it gets one again, that's a new concern.
  | no_way_on(Bus)
  | patrol_in_trouble(Trouble)
  // This and the next are open only in the minute that they happen.
  | patrol_has_way(Minute)
  // The gauge that the patrol was sent to no longer needs it.
  | gauge_back(Gauge)
  | falling_short(Village)
  // A bus could take more from a village where the plan leaves people. This is open only in the
  // minute that it's to begin boarding.
  | can_fill_up(Bus, Village, more: Int)
  | gauge_silent(Gauge)
  | bus_free(Bus)
  | warning_due(Village)

// The gravest come first.
pub fn concerns(drill: Drill, plan: Plan) -> List<Concern> {
  // No bus heads for a closing road, or stands stopped, without the coordinator being told.
  claim every vehicle in drill.fleet {
    if planner.needs_new_route(drill, vehicle) {
      result.has(:no_way_on(vehicle.bus))
        or result.any(it => it.is_early_way_for(vehicle.bus))
        or result.has(
          if vehicle.duty is :stuck(_) { :stopped(vehicle.bus) } else { :in_trouble(vehicle.bus) }
        )
    }
  }

  claim if drill.patrol_trouble() is some(trouble) { result.has(:patrol_in_trouble(trouble)) }

  // Nor does the plan leave even one person behind a closing road without saying so.
  claim every way in drill.forecast.ranking {
    if way.latest != clock.dawn
        and not drill.cut_off.has(way.village)
        and register.people_of(
          plan.outcome.entries,
          way.village,
          it => it.standing is :home | :booked(_, _),
        ) > 0 {
      result.has(:falling_short(way.village))
    }
  }

  var found = List<Concern>()
  for vehicle in drill.fleet {
    if planner.is_in_trouble(drill, vehicle) { found.push(trouble_of(drill, vehicle, plan)) }
  }

  found.append(of_patrol(drill))
  for way in drill.forecast.ranking {
    if way.stays_open() or drill.cut_off.has(way.village) { continue }
    if plan.outcome.village_tally(way.village).at_home > 0 {
      found.push(:falling_short(way.village))
    }
  }

  for vehicle in drill.fleet {
    if seats_to_fill(drill, vehicle, plan) is some(concern) { found.push(concern) }
  }

  for reading in drill.forecast.readings {
    if reading.is_silent { found.push(:gauge_silent(reading.gauge)) }
  }

  for vehicle in drill.fleet {
    if vehicle.duty == :idle and plan.advice_for(vehicle.bus) is not none {
      found.push(:bus_free(vehicle.bus))
    }
  }

  for order in plan.advice {
    if order is :warn(village) { found.push(:warning_due(village)) }
  }

  found
}

pub fn of_patrol(drill: Drill) -> List<Concern> {
  var found = List<Concern>()
  if drill.journal.has(drill.now, :patrol_has_way) { found.push(:patrol_has_way(drill.now)) }
  if drill.patrol_trouble() is some(trouble) { found.push(:patrol_in_trouble(trouble)) }
  if drill.patrol.sent_to is some(gauge) and drill.journal.has(drill.now, :came_back(gauge)) {
    found.push(:gauge_back(gauge))
  }

  found
}

// What to tell the coordinator of a bus that's flagged.
pub fn trouble_of(drill: Drill, vehicle: Vehicle, plan: Plan) -> Concern {
  claim result == :no_way_on(vehicle.bus)
    or result.is_early_way_for(vehicle.bus)
    or result
      == if vehicle.duty is :stuck(_) { :stopped(vehicle.bus) } else { :in_trouble(vehicle.bus) }

  bus = vehicle.bus
  if vehicle.riders() is not none and plan.next_trip(bus) is none {
    early = offers.largest_early_trip(drill, bus) else return :no_way_on(bus)
    return :can_leave_early(bus, early.load.people, early.delivery.departs)
  }

  if vehicle.duty is :stuck(_) { :stopped(bus) } else { :in_trouble(bus) }
}

pub fn seats_to_fill(drill: Drill, vehicle: Vehicle, plan: Plan) -> Concern? {
  claim if result is some(concern) { concern is :can_fill_up(bus, _, _) and bus == vehicle.bus }

  if not vehicle.is_about_to_board(drill.now) { return none }
  filling.Filling { trip, more } = try filling.offer(drill, vehicle.bus)
  if plan.outcome.village_tally(trip.village).at_home == 0 { return none }
  :can_fill_up(vehicle.bus, trip.village, more)
}

pub fn has_trouble_of(among: [Concern], bus: Bus) -> Bool {
  among.any(it => it.troubled_bus() == bus)
}

pub fn Concern.troubled_bus(self) -> Bus? {
  match self {
    :in_trouble(bus) | :stopped(bus) | :can_leave_early(bus, _, _) | :no_way_on(bus) => bus
    else => none
  }
}

pub fn Concern.is_early_way_for(self, bus: Bus) -> Bool {
  self is :can_leave_early(boarding, _, _) and boarding == bus
}

// Whether it calls for an order for as long as it's open. The others are news, to be told once.
pub fn Concern.awaits_order(self, drill: Drill) -> Bool {
  match self {
    :in_trouble(_) | :stopped(_) | :bus_free(_) | :warning_due(_) => true
    :can_leave_early(_, _, _) | :can_fill_up(_, _, _) => true
    :patrol_in_trouble(_) => drill.is_patrol_at_risk()
    :no_way_on(_) | :falling_short(_) | :gauge_silent(_) => false
    :patrol_has_way(_) | :gauge_back(_) => false
  }
}

pub fn Concern.is_grave(self) -> Bool {
  self is :in_trouble(_)
    | :stopped(_)
    | :can_leave_early(_, _, _)
    | :no_way_on(_)
    | :patrol_in_trouble(_)
    | :falling_short(_)
}

// Says the concerns in a few sentences, with those of one kind together.
pub fn summary(pressing: [Concern]) -> Text {
  var sentences = List<Text>()
  for concern in pressing {
    alike = pressing.filter(other => other.phrase("", 1) == concern.phrase("", 1))
    if alike[0] != concern { continue }
    sentences.push(concern.phrase(listed(alike.map(it => it.subject())), alike.size))
  }

  sentences.join(" ")
}

fn Concern.subject(self) -> Text {
  match self {
    :in_trouble(bus) | :stopped(bus) | :no_way_on(bus) | :bus_free(bus) => bus.title()
    :can_leave_early(bus, _, _) | :can_fill_up(bus, _, _) => bus.title()
    :falling_short(village) | :warning_due(village) => village.title()
    :gauge_silent(gauge) | :gauge_back(gauge) => gauge.title
    :patrol_in_trouble(_) | :patrol_has_way(_) => "The patrol"
  }
}

fn Concern.phrase(self, subjects: Str, count: Int) -> Text {
  verb = if count == 1 { "is" } else { "are" }
  match self {
    :in_trouble(_) => "{subjects} {verb} no longer on a safe route."
    :stopped(_) => "{subjects} {verb} stopped by a closed road, with people aboard."
    :can_leave_early(_, people, leaves) => {
      load = people.with_noun("person", "people")
      "{subjects} can leave early, with {load} at {time_text(leaves)}, but can't safely wait for everyone."
    }
    :no_way_on(_) => "There's no safe way to a shelter for the people on {subjects}."
    :patrol_in_trouble(trouble) => trouble.text()
    :patrol_has_way(_) => Event.patrol_has_way.text()
    :gauge_back(_) => "{subjects} {verb} reporting again, without the patrol."
    :falling_short(_) => "The plan can't get everyone out of {subjects}."
    :can_fill_up(_, village, more) => {
      take_more = if count == 1 { "take" } else { "each take" }
      "{subjects} could {take_more} {more} more from {village.title()}."
    }
    :gauge_silent(_) => "{subjects} {verb} not reporting, so the times there are guesses."
    :bus_free(_) => "{subjects} {verb} free for a trip."
    :warning_due(_) => "It's time to warn {subjects}."
  }
}

fn listed(names: [Text]) -> Text {
  last = names.last() else return ""
  if names.size == 1 { last } else { "{names[..names.size - 1].join(", ")} and {last}" }
}

test "concerns of one kind share a sentence" {
  expect summary([:in_trouble(:two), :bus_free(:one), :bus_free(:three)])
    == "Bus 2 is no longer on a safe route. Bus 1 and Bus 3 are free for a trip."
  expect summary([:can_fill_up(:one, :nellimada, 4), :can_fill_up(:two, :nellimada, 4)])
    == "Bus 1 and Bus 2 could each take 4 more from Nellimada."
}
