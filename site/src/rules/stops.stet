// When the clock stops. That's for a concern that the coordinator hasn't had the chance to see:
//
// - after a minute in which it's time to look, for any such concern;
// - after an order, for a bus that could be filled up.
//
// A concern that has ended is forgotten, so that it's new again if it comes back. That happens at
// each look and after each order, and for a trouble in every minute.
import ./concerns { Concern, has_trouble_of }
import ./district { Bus }
import ./drill { Drill }
import ./planner { Plan }
import ./vehicles { Vehicle }

pub type Lookout { seen: List<Concern> }

// A lookout for a coordinator who has seen these concerns.
pub fn Lookout.new(seen: List<Concern>) -> Lookout { Lookout { seen } }

// Lets a minute pass, and returns the concerns that stop the clock.
pub fn Lookout.pass_minute(edit self, edit drill: Drill) -> List<Concern> {
  // Whatever was seen before, there's one for each bus that's flagged and wasn't a minute ago.
  claim every bus: Bus {
    if is_flagged(drill, bus) and not is_flagged(old drill, bus) {
      result.any(it => it.troubled_bus() == bus)
    }
  }

  @forget_ended_troubles(drill)
  drill.tick()
  @look(drill)
}

// Returns the concerns that stop the clock, of those that are open after an order. The rest can
// wait for the next look, but a bus that boards in this very minute would be gone by then.
pub fn Lookout.after_order(edit self, open: [Concern]) -> List<Concern> {
  @seen.retain(concern => open.has(concern))
  open.filter(concern => concern is :can_fill_up(_, _, _) and not @seen.has(concern))
}

// Between looks, a trouble can end as a bus or the patrol turns onto the road that had it flagged.
fn Lookout.forget_ended_troubles(edit self, drill: Drill) {
  claim every bus: Bus { is_flagged(drill, bus) or not has_trouble_of(@seen, bus) }

  if drill.patrol_trouble() is none { @seen.retain(it => it is not :patrol_in_trouble(_)) }
  @seen.retain(it => match it.troubled_bus() {
    some(bus) => planner.is_in_trouble(drill, drill.vehicle(bus))
    none => true
  })
}

// Returns the concerns that haven't been seen, if it's time to look for any.
fn Lookout.look(edit self, drill: Drill) -> List<Concern> {
  claim every bus: Bus {
    if is_flagged(drill, bus) and not has_trouble_of(old @seen, bus) { has_trouble_of(result, bus) }
  }

  if not @is_time_to_look(drill) { return [] }
  open = concerns.concerns(drill, Plan(drill))
  fresh = open.filter(concern => not @seen.has(concern))
  prove every bus: Bus {
    if is_flagged(drill, bus) { has_trouble_of(open, bus) }
  }

  prove every bus: Bus {
    if has_trouble_of(open, bus) and not has_trouble_of(@seen, bus) { has_trouble_of(fresh, bus) }
  }

  @seen = open
  fresh
}

// It's time to look when there's news, and when a bus needs a decision that can't wait for any.
fn Lookout.is_time_to_look(self, drill: Drill) -> Bool {
  drill.has_news()
    or drill.fleet.any(
      vehicle => @is_newly_flagged(drill, vehicle)
        or is_about_to_leave_seats_empty(drill, vehicle)
        or has_begun_boarding_too_many(drill, vehicle)
    )
}

fn Lookout.is_newly_flagged(self, drill: Drill, vehicle: Vehicle) -> Bool {
  planner.is_in_trouble(drill, vehicle) and not has_trouble_of(@seen, vehicle.bus)
}

// A plan is slow to make, so this and the next ask their cheap questions first.
fn is_about_to_leave_seats_empty(drill: Drill, vehicle: Vehicle) -> Bool {
  vehicle.is_about_to_board(drill.now)
    and concerns.seats_to_fill(drill, vehicle, Plan(drill)) is not none
}

// This is the first minute in which it can be told to leave early, and that's its only safe way.
fn has_begun_boarding_too_many(drill: Drill, vehicle: Vehicle) -> Bool {
  vehicle.boarding_began + 1 == drill.now
    and planner.is_in_trouble(drill, vehicle)
    and concerns.trouble_of(drill, vehicle, Plan(drill)) is :can_leave_early(_, _, _)
}

spec fn is_flagged(drill: Drill, bus: Bus) -> Bool {
  planner.needs_new_route(drill, drill.fleet[Int(bus)])
}
