// The console's plan for the rest of the night, and the orders that it advises now.
import ./census
import ./clock { Minute }
import ./district { Bus, Shelter, Village }
import ./drill { Drill, agrees, has_true_load }
import ./offers
import ./orders { Order }
import ./register { Register }
import ./trips { Start, Trip }
import ./vehicles { Vehicle }
import ./workable

part planner/draft, lemmas/planner

// A warning is advised this long before any more delay would keep a bus waiting.
const warning_notice = 10

pub data Plan {
  // The trips that haven't been ordered yet. Each bus's are in the order that it would make them.
  trips: List<Trip>,
  // The register as it would stand after all of those.
  outcome: Register,
  advice: List<Order>,
}

// The plan is made in three passes. It sees each bus's present trip through or reroutes it, then
// calls off the empty buses that have no other way, and then gives out new trips.
pub fn Plan.new(drill: Drill) -> Plan {
  claim every trip in result.trips { trips.is_safe(trip, drill.forecast.closings) }
  claim workable.follow_on(drill, result.trips) and workable.are_apart(result.trips)
  claim every shelter: Shelter { workable.fit(drill, result.trips, shelter) }
  claim every trip in result.trips { workable.is_delivered(trip, result.outcome.entries) }

  // Nobody is left waiting for a bus that isn't coming, with a place that another could have had.
  claim every entry in result.outcome.entries { entry.standing is not :booked(_, _) }

  claim every order in result.advice { not is_for_coordinator(order) }

  var draft = Draft { drill, register: drill.register }
  draft.finish_present_trips()
  called_off = draft.call_off_buses()
  draft.clear_villages()
  prove every shelter: Shelter { workable.fit(drill, draft.trips, shelter) } by {
    draft_fits(draft, shelter)
  }

  Plan {
    advice: advise(drill, draft.trips, called_off),
    trips: draft.trips,
    outcome: draft.register,
  }
}

// Leaving people behind, staying for more and risking a crew are the coordinator's decisions.
spec fn is_for_coordinator(order: Order) -> Bool {
  order is :leave_early(_, _, _) | :fill_up(_) | :send_patrol(_)
}

// Whether a bus has been stopped, or the latest forecast closes a road that's ahead of it.
pub fn is_in_trouble(drill: Drill, vehicle: Vehicle) -> Bool {
  claim result == needs_new_route(drill, vehicle)

  trip = vehicle.trip() else return vehicle.duty != :idle
  trip.margin_ahead(drill.now, drill.forecast.closings) is some(margin) and margin.minutes <= 0
}

// A trip is held to the same rule after it's been ordered as when it was proposed.
pub spec fn needs_new_route(drill: Drill, vehicle: Vehicle) -> Bool {
  opaque
  match vehicle.duty {
    :idle => false
    :stuck(_) => true
    :fetching(trip) | :carrying(trip) =>
      not trips.is_safe_from(trip, drill.now, drill.forecast.closings)
  }
}

fn advise(drill: Drill, planned: [Trip], called_off: [Bus]) -> List<Order> {
  claim every order in result { not is_for_coordinator(order) }

  var advice = List<Order>()
  for village in Village.all {
    if is_warning_due(drill, planned, village) { advice.push(:warn(village)) }
  }

  for vehicle in drill.fleet {
    invariant every order in advice { not is_for_coordinator(order) }

    if vehicle.duty != :idle and not is_in_trouble(drill, vehicle) { continue }
    if called_off.has(vehicle.bus) {
      advice.push(:call_off(vehicle.bus))
    } else if planned.first_where(trip => trip.bus == vehicle.bus) is some(trip) {
      advice.push(orders.for_trip(trip))
    }
  }

  if drill.is_patrol_at_risk() { advice.push(:call_back_patrol) }

  // A trip may count on people or places that another bus has yet to give up, and the patrol may
  // have no safe way back.
  advice.filter(order => is_accepted(drill, order))
}

fn is_warning_due(drill: Drill, planned: [Trip], village: Village) -> Bool {
  not drill.warnings.has(village)
    and planned.any(
      trip => trip.village == village
        and trip.pickup is some(pickup)
        and pickup.approach.arrives <= drill.ready_at(village) + warning_notice
    )
}

fn is_accepted(drill: Drill, order: Order) -> Bool {
  var trial = copy drill
  trial.give(order) catch _ { return false }
  true
}

pub fn Plan.advice_for(self, bus: Bus) -> read Order? {
  @advice.first_where(order => order.bus() == bus)
}

pub fn Plan.next_trip(self, bus: Bus) -> read Trip? { @trips.first_where(trip => trip.bus == bus) }

// The trips that are advised right now.
pub fn Plan.proposals(self) -> List<Trip> {
  @trips.filter(trip => @advice.has(orders.for_trip(trip)))
}

// Gives all the orders that are advised, and then any that those lead to.
pub fn follow_advice(edit drill: Drill) {
  loop {
    advice = Plan(drill).advice
    if advice.is_empty() { return }

    // One that an earlier order has made impossible is planned again in the next round.
    for order in advice {
      drill.give(order) catch _ { break }
    }
  }
}

// Plays the rest of the night as the console would by itself.
pub fn play_out(edit drill: Drill) {
  while not drill.is_over() {
    if drill.has_news() { follow_advice(edit drill) }
    drill.tick()
  }
}
