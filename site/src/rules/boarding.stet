// Who's aboard a bus that's boarding, and when it could leave with only some of its load.
import ./census
import ./clock { Minute }
import ./orders { Refusal }
import ./register { Load }
import ./trips
import ./vehicles { Vehicle }

// The first so many households of a load are all aboard by this minute. Each person takes half a
// minute, and each who's frail two more.
pub spec fn are_aboard(vehicle: Vehicle, load: Load, count: Int, minute: Minute) -> Bool {
  load.households[..count].sum(i => Int(census.households[i].people))
      + 4 * load.households[..count].sum(i => Int(census.households[i].frail))
    <= 2 * (minute - vehicle.boarding_began)
}

// A bus that's boarding keeps some of its load, and nobody whom it leaves is aboard yet. It leaves
// in the first minute that the others all are.
pub spec fn is_fair_cut(
  vehicle: Vehicle,
  now: Minute,
  kept: Int,
  load: Load,
  leaves: Minute,
) -> Bool {
  vehicle.duty is :carrying(was)
    and vehicle.travel.motion == :parked
    and now < vehicle.travel.free_at
    and 1 <= kept < was.load.households.size
    and load.households == was.load.households[..kept]
    and (every count in kept + 1..=was.load.households.size {
      not are_aboard(vehicle, was.load, count, now)
    })
    and are_aboard(vehicle, was.load, kept, leaves)
    and (leaves == now or (leaves > now and not are_aboard(vehicle, was.load, kept, leaves - 1)))
}

pub data Departure { load: Load, leaves: Minute }

// What it comes to if a bus keeps only the first `kept` households of its load.
pub fn cut_short(vehicle: Vehicle, now: Minute, kept: Int) -> Departure fails Refusal {
  claim if succeeds
      and vehicle.duty is :carrying(was)
      and register.adds_up(was.load, census.households) {
    is_fair_cut(vehicle, now, kept, result.load, result.leaves)
      and register.adds_up(result.load, census.households)
  }

  riders = vehicle.riders() else fail Refusal.not_boarding
  if vehicle.activity(now) != :boarding { fail Refusal.not_boarding }
  if not 1 <= kept < riders.load.households.size { fail Refusal.cannot_keep }
  if done_at(vehicle, riders.load.first(kept + 1)) <= now { fail Refusal.cannot_keep }

  load = riders.load.first(kept)
  Departure { load, leaves: max(done_at(vehicle, load), now) }
}

// Households board one after another, so the first few take as long as a load of just those.
fn done_at(vehicle: Vehicle, load: Load) -> Minute {
  vehicle.boarding_began + trips.boarding_minutes(load)
}

// Each way to cut a bus's boarding short, beginning with the one that keeps the fewest.
pub fn early_departures(vehicle: Vehicle, now: Minute) -> List<Departure> {
  var found = List<Departure>()
  for kept in 1..(vehicle.riders()?.load.households.size else 0) {
    departure = cut_short(vehicle, now, kept) catch _ { continue }
    found.push(departure)
  }

  found
}
