// What the console has to say to each bus: an order to propose, or why it has none.
import ./concerns { Concern }
import ./district { Bus }
import ./drill { Drill }
import ./offers
import ./planner { Plan }
import ./trips { Trip }

pub type NextStep =
  // It's on a safe trip.
  | carry_on
  // The advice has an order for it.
  | take_trip(Trip, is_reroute: Bool)
  | call_off(could_fetch: Int?)
  // The plan has a trip for it, which needs people or places that another bus has yet to give up.
  | await_call_off
  | await_reroute
  // The plan has no trip for it. In all but the first of these, it's in trouble with people aboard.
  | stand_by
  | leave_early(Concern)
  | drive_on
  | stay_stopped

// `trouble` is the concern about a bus that's flagged, so its card and the banner always agree.
pub fn for_bus(drill: Drill, plan: Plan, bus: Bus, trouble: Concern?) -> NextStep {
  vehicle = drill.vehicle(bus)
  if vehicle.duty != :idle and trouble is none { return :carry_on }

  advice = plan.advice_for(bus)
  if advice is some(:call_off(_)) { return :call_off(most_to_fetch(drill, bus)) }
  if plan.next_trip(bus) is some(trip) {
    if advice is not none { return :take_trip(trip, trouble is not none) }
    return if plan.advice.any(it => it is :call_off(_)) { :await_call_off } else { :await_reroute }
  }

  concern = trouble else return :stand_by
  if concern.is_early_way_for(bus) { return :leave_early(concern) }
  if vehicle.duty is :stuck(_) { :stay_stopped } else { :drive_on }
}

// The most people that a bus's form offers from its village. It may be called off even so, if the
// plan has given another bus the only households that it could still fetch in time.
fn most_to_fetch(drill: Drill, bus: Bus) -> Int? {
  village = drill.vehicle(bus).trip()?.village else panic("only a trip can be called off")
  trip = try offers.best_shelter(shelter => offers.preview(drill, bus, village, shelter))
  trip.load.people
}
