// Who's aboard a bus that's boarding, and when it could leave with only some of its load.
import ./clock { Minute }
import ./orders { Refusal }
import ./register { Load }
import ./trips
import ./vehicles { Vehicle }

pub data Departure { load: Load, leaves: Minute }

// What it comes to if a bus keeps only the first `kept` households of its load.
pub fn cut_short(vehicle: Vehicle, now: Minute, kept: Int) -> Departure fails Refusal {
  riders = vehicle.riders() else fail Refusal.not_boarding
  if vehicle.activity(now) != :boarding { fail Refusal.not_boarding }
  if not 1 <= kept < riders.load.households.size { fail Refusal.cannot_keep }
  if done_at(vehicle, riders.load.first(kept + 1)) <= now { fail Refusal.cannot_keep }

  load = riders.load.first(kept)
  Departure { load, leaves: max(done_at(vehicle, load), now) }
}

// Households board one after another, so the first few take as long as a load of just those.
fn done_at(vehicle: Vehicle, load: Load) -> Minute {
  vehicle.boarding_began + trips.boarding_minutes(load)
}

// Each way to cut a bus's boarding short, beginning with the one that keeps the fewest.
pub fn early_departures(vehicle: Vehicle, now: Minute) -> List<Departure> {
  var found = List<Departure>()
  for kept in 1..(vehicle.riders()?.load.households.size else 0) {
    departure = cut_short(vehicle, now, kept) catch _ { continue }
    found.push(departure)
  }

  found
}
