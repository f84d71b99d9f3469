// What an order has to do, and to leave alone. The orders' claims are stated in these.
part of drill

// A trip is safe by the present forecast, and begins where and when this bus is next free.
pub spec fn can_make(drill: Drill, bus: Bus, trip: Trip) -> Bool {
  trips.is_safe(trip, drill.forecast.closings)
    and vehicles.is_next_for(trip, drill.fleet[Int(bus)], drill.now)
}

// No order takes any time, changes the forecast or moves a vehicle. Nor is any bus free at another
// time, unless it's the one that's leaving early or being filled up.
spec fn is_same_moment(before: Drill, after: Drill, retimed: Bus?) -> Bool {
  after.now == before.now
    and identical(after.forecast, before.forecast)
    and after.patrol.travel == before.patrol.travel
    and every bus: Bus {
      (was, now) = (before.fleet[Int(bus)].travel, after.fleet[Int(bus)].travel)
      (now.place, now.motion) == (was.place, was.motion)
        and (now.free_at == was.free_at or retimed == bus)
    }
}

// A trip is safe by the present forecast, and takes the first `kept` households from where the bus
// is boarding, as soon as they're aboard.
spec fn is_early_trip(drill: Drill, bus: Bus, kept: Int, trip: Trip) -> Bool {
  vehicle = drill.fleet[Int(bus)]
  trips.is_safe(trip, drill.forecast.closings)
    and (trip.bus, trip.delivery.from) == (bus, vehicle.travel.place)
    and trip.pickup is none
    and boarding.is_fair_cut(vehicle, drill.now, kept, trip.load, trip.delivery.departs)
}

// Everyone who was on a bus is still on it, but for those who had yet to board the one that's
// leaving early.
spec fn puts_nobody_off(before: Drill, after: Drill, leaving: Bus?) -> Bool {
  every bus: Bus {
    vehicle = before.fleet[Int(bus)]
    if vehicle.duty is :carrying(was) | :stuck(was) {
      every position, i in was.load.households {
        (after.register.entries[i].standing is :riding(by, _) and by == bus)
          or (leaving == bus
            and not boarding.are_aboard(vehicle, was.load, position + 1, before.now))
      }
    }
  }
}

// The bus is on just the trip that its card offered, and has no other bus's people.
spec fn is_filled_up(before: Drill, after: Drill, bus: Bus) -> Bool {
  filling.offer(before, bus) is some(offered)
    and filling.is_fair(before, bus, offered.trip)
    and after.fleet[Int(bus)].duty
      == (if before.fleet[Int(bus)].duty is :fetching(_) {
        Duty.fetching(offered.trip)
      } else {
        Duty.carrying(offered.trip)
      })
    and every other: Bus {
      other == bus or after.fleet[Int(other)] == before.fleet[Int(other)]
    }
}

// Whoever had a seat or a place still has it.
spec fn keeps_every_promise(before: Register, after: Register) -> Bool {
  every i, was in before.entries {
    was.standing == :home or after.entries[i].standing == was.standing
  }
}
