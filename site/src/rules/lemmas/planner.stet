// Why a draft of the plan keeps its claims.
part of planner

// What each status says of its bus, given the trips that have been planned so far.
spec fn is_true_of(status: Status, drill: Drill, planned: [Trip], bus: Bus) -> Bool {
  vehicle = drill.fleet[Int(bus)]
  match status {
    :unplanned => true
    :to_call_off => needs_new_route(drill, vehicle) and vehicle.duty is :fetching(_)
    :stranded => needs_new_route(drill, vehicle) and vehicle.duty is :carrying(_) | :stuck(_)
    :free(start) => start.bus == bus
      and (start.place, start.minute) == workable.next_free(drill, planned, bus)
      and (not needs_new_route(drill, vehicle) or workable.is_given_up(drill, planned, bus))
  }
}

spec fn is_free(statuses: [Status], bus: Bus) -> Bool { statuses[Int(bus)] is :free(_) }

// The draft has seen the bus's trip through or ended it, unless the bus has people aboard.
spec fn is_settled(statuses: [Status], bus: Bus) -> Bool {
  statuses[Int(bus)] is :free(_) | :stranded
}

spec fn changes_only(before: [Status], after: [Status], bus: Bus) -> Bool {
  after.size == before.size == Bus.all.size
    and every other: Bus { other == bus or after[Int(other)] == before[Int(other)] }
}

// Those whom a bus has brought to a shelter in the draft, by finishing the trip that it's on.
spec fn seen_through(drill: Drill, statuses: [Status], bus: Bus, shelter: Shelter) -> Int {
  if not is_free(statuses, bus) or needs_new_route(drill, drill.fleet[Int(bus)]) { return 0 }
  workable.already_coming(drill, bus, shelter)
}

// A trip is safe, is its bus's next, and either has the bus's riders or can be booked whole.
spec fn can_add(draft: Draft, trip: Trip) -> Bool {
  trips.is_safe(trip, draft.drill.forecast.closings)
    and workable.beginning(trip) == workable.next_free(draft.drill, draft.trips, trip.bus)
    and (is_free(draft.statuses, trip.bus)
      or needs_new_route(draft.drill, draft.drill.fleet[Int(trip.bus)]))
    and has_true_load(trip)
    and if trip.pickup is none {
      agrees(draft.register, trip.bus, draft.drill.fleet[Int(trip.bus)].duty)
        and draft.drill.fleet[Int(trip.bus)].duty is :carrying(was) | :stuck(was)
        and was.load == trip.load
        and draft.register.can_divert(trip.bus, trip.shelter)
    } else {
      register.can_take(
        draft.register.released(trip.bus),
        trip.bus,
        trip.village,
        trip.shelter,
        trip.load.households,
      )
    }
}

// The draft's register is within capacity, and it counts just the people that `workable.fit` does.
proof fn draft_fits(draft: Draft, shelter: Shelter) {
  claim workable.fit(draft.drill, draft.trips, shelter)

  spec entries = draft.register.entries
  prove every bus: Bus {
    register.people_coming(entries, bus, shelter)
      == if is_free(draft.statuses, bus) {
        0
      } else {
        workable.already_coming(draft.drill, bus, shelter)
      }
  } by {
    counts_duty(
      draft.register,
      bus,
      if is_free(draft.statuses, bus) { :idle } else { draft.drill.fleet[Int(bus)].duty },
      shelter,
    )
  }

  register.holds_all(draft.register, shelter)
}

// The register has as many coming to a shelter on a bus as that bus's trip has.
proof fn counts_duty(books: Register, bus: Bus, duty: vehicles.Duty, shelter: Shelter) {
  require register.lists(books.entries, census.households) and agrees(books, bus, duty)
  claim register.people_coming(books.entries, bus, shelter) == match duty {
    :idle => 0
    :fetching(trip) | :carrying(trip) | :stuck(trip) => workable.people_for(trip, shelter)
  }

  if duty is :fetching(trip) | :carrying(trip) | :stuck(trip) {
    standing: register.Standing = if duty is :fetching(_) {
      :booked(bus, trip.shelter)
    } else {
      :riding(bus, trip.shelter)
    }

    register.counts_load(
      books.entries,
      bus,
      trip.load,
      standing,
      it => register.is_on(it, bus) and register.is_bound_for(it, shelter),
    )
  }
}
