// The trips that one bus could make next, for the planner or the coordinator to choose from.
import ./boarding
import ./census
import ./clock { Minute }
import ./district { Bus, Shelter, Village }
import ./drill { Drill, agrees, can_make, has_true_load }
import ./orders { Refusal }
import ./register { Load, Register }
import ./routes { Closings }
import ./trips { Errand, Start, Trip }

// Takes as many people as there's space for. If they'd board too slowly to beat the closings or
// dawn, it leaves households behind until the rest can make it. `register` is the drill's or a
// draft of it.
pub fn largest_trip(
  drill: Drill,
  register: Register,
  start: Start,
  village: Village,
  shelter: Shelter,
) -> Trip {
  claim if succeeds { trips.is_safe(result, drill.forecast.closings) }
  claim if succeeds {
    trips.begins_at(result, start) and result.village == village and result.shelter == shelter
  }

  claim if succeeds {
    result.pickup is some(pickup) and pickup.boards >= drill.ready_at(village)
  }

  claim if succeeds { has_space_for(register, result) }

  space = min(start.bus.seats, register.room(shelter))
  if register.next_load(village, space).people == 0 {
    fail if register.next_load(village, start.bus.seats).people == 0 {
      Refusal.nobody_waiting
    } else {
      Refusal.no_room
    }
  }

  errand = Errand { village, ready: drill.ready_at(village), shelter, load: Load {} }
  with_more(register, start, errand, space, drill.forecast.closings)
}

// Adds the village's next households to the errand's load, up to `space` people in all, and then
// fewer and fewer of them until the trip can be made.
pub fn with_more(
  books: Register,
  start: Start,
  errand: Errand,
  space: Int,
  closings: Closings,
) -> Trip {
  claim if succeeds {
    is_with_more(result, books, start, errand, closings) and result.load.people <= space
  }

  var fuller = Errand {
    ..errand,
    load: books.next_load(errand.village, space, behind: errand.load),
  }

  // Dawn is the reason only if some load has a safe route.
  var reason = Refusal.no_safe_route
  while fuller.load.people > errand.load.people {
    invariant register.extends(fuller.load, errand.load, books.entries, errand.village)
      and fuller.load.people <= max(space, errand.load.people)

    return trips.fetch(start, fuller, closings) catch refusal {
      if refusal == :after_dawn { reason = refusal }

      // There's no use in trying fewer if adding nobody would be refused for that reason.
      _ = trips.fetch(start, errand, closings) catch even_so {
        if even_so == reason { break }
      }

      fuller.load = books.next_load(errand.village, fuller.load.people - 1, behind: errand.load)
      continue
    }
  }

  fail reason
}

// A safe trip for the errand, with some waiting households behind its load.
pub spec fn is_with_more(
  trip: Trip,
  books: Register,
  start: Start,
  errand: Errand,
  closings: Closings,
) -> Bool {
  trips.is_safe(trip, closings)
    and trips.begins_at(trip, start)
    and (trip.village, trip.shelter) == (errand.village, errand.shelter)
    and register.extends(trip.load, errand.load, books.entries, errand.village)
    and trip.load.people > errand.load.people
    and trip.pickup is some(pickup)
    and pickup.boards >= errand.ready
    and if start.place == errand.village.place and errand.ready <= start.minute {
      pickup.boards == start.minute
    }
}

// The trip's people are all waiting in its village, and fit its bus and its shelter.
pub spec fn has_space_for(books: Register, trip: Trip) -> Bool {
  is_waiting_load(books, trip.load, trip.village)
    and 0 < trip.load.people <= min(trip.bus.seats, books.room(trip.shelter))
}

spec fn is_waiting_load(books: Register, load: Load, village: Village) -> Bool {
  register.adds_up(load, books.entries.map(it => it.household))
    and every i in load.households { register.is_waiting(books.entries[i], village) }
}

// An empty bus that's given such a trip gets its whole load booked.
pub proof fn can_be_booked(books: Register, trip: Trip) {
  require register.lists(books.entries, census.households) and has_space_for(books, trip)
  require agrees(books, trip.bus, :idle)
  claim has_true_load(trip)
  claim register.can_take(books, trip.bus, trip.village, trip.shelter, trip.load.households)
}

// What an order would come to right now, if the coordinator chose this village and this shelter.
// A loaded bus has its people already, so for that one the village makes no difference.
pub fn preview(drill: Drill, bus: Bus, village: Village, shelter: Shelter) -> Trip {
  claim if succeeds { can_make(drill, bus, result) and result.shelter == shelter }

  if drill.vehicle(bus).riders() is not none { return drill.diversion(bus, shelter) }
  largest_trip(
    drill,
    drill.register.released(bus),
    drill.vehicle(bus).start(drill.now),
    village,
    shelter,
  )
}

// The most people that a boarding bus could take to a shelter by leaving early.
pub fn largest_early_trip(drill: Drill, bus: Bus) -> Trip? {
  for departure in reverse boarding.early_departures(drill.vehicle(bus), drill.now) {
    kept = departure.load.households.size
    if best_shelter(shelter => drill.early_trip(bus, shelter, kept)) is some(trip) { return trip }
  }

  none
}

// Of the shelters, this prefers the one that lets the most people come, and then the nearest.
pub fn best_shelter(trip_to: fn(Shelter) -> Trip fails Refusal) -> Trip? {
  var best: Trip? = none
  for shelter in Shelter.all {
    trip = trip_to(shelter) catch _ { continue }
    if best is some(known) and preference(known) <= preference(trip) { continue }
    best = trip
  }

  best
}

fn preference(trip: Trip) -> (Int, Minute) { (-trip.load.people, trip.delivery.arrives) }
