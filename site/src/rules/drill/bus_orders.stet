// Carrying out the five orders for a bus, each of which changes it and the register together.
part of drill

// This replaces any trip that the bus was on, and warns the village if nobody has yet.
fn Drill.fetch(edit self, bus: Bus, village: Village, shelter: Shelter, households: [Int]) {
  claim if fails { identical(self, old self) }
  claim is_same_moment(old self, self, none) and @orders == old @orders
  claim puts_nobody_off(old self, self, none)
  claim if succeeds {
    @fleet[Int(bus)].duty is :fetching(trip)
      and can_make(old self, bus, trip)
      and (trip.village, trip.shelter, trip.load.households) == (village, shelter, households)
      and @warnings.get(village) is some(warned)
      and trip.pickup is some(pickup)
      and pickup.boards >= warned + village.gathering
  }

  if @vehicle(bus).riders() is not none { fail Refusal.has_riders }
  var booked = @register
  booked.release(bus)
  booked.book(bus, village, shelter, households)
  load = booked.load(bus)
  if load.people == 0 or load.households != households { fail Refusal.not_bookable }
  errand = Errand { village, ready: @ready_at(village), shelter, load }
  trip = trips.fetch(@vehicle(bus).start(@now), errand, @forecast.closings)

  prove booked.entries.map(it => it.household) == census.households
  prove every i in trip.load.households {
    booked.entries[i].standing == :booked(bus, shelter) and census.households[i].village == village
  }

  prove every other: Bus {
    other == bus or agrees(booked, other, @fleet[Int(other)].duty)
  }

  if not @warnings.has(village) { @warn(village) }
  prove @warnings.get(village) is some(warned) and errand.ready == warned + village.gathering
  @register = booked
  @journal.note(@now, :sent(bus, village, shelter, trip.load.people))
  @fleet[Int(bus)].assign(trip)
  prove every other: Bus {
    other == bus or agrees(@register, other, @fleet[Int(other)].duty)
  }
}

// The trip that a loaded bus would be put on, if it were sent to this shelter.
pub fn Drill.diversion(self, bus: Bus, shelter: Shelter) -> Trip {
  claim if succeeds { can_make(self, bus, result) and result.shelter == shelter }
  claim if succeeds {
    @fleet[Int(bus)].duty is :carrying(was) | :stuck(was)
      and (result.village, result.load) == (was.village, was.load)
      and result.pickup is none
  }

  vehicle = @vehicle(bus)
  riders = vehicle.riders() else fail Refusal.no_riders
  if not @register.can_divert(bus, shelter) { fail Refusal.no_room }
  riders.diverted(riders.load, vehicle.start(@now), shelter, @forecast.closings)
    else fail Refusal.no_safe_route
}

fn Drill.divert(edit self, bus: Bus, shelter: Shelter) {
  claim if fails { identical(self, old self) }
  claim is_same_moment(old self, self, none) and @orders == old @orders
  claim puts_nobody_off(old self, self, none)
  claim if succeeds {
    @fleet[Int(bus)].duty is :carrying(trip)
      and can_make(old self, bus, trip)
      and trip.shelter == shelter
  }

  trip = @diversion(bus, shelter)
  @register.divert(bus, shelter)
  prove agrees(@register, bus, :carrying(trip))
  prove every other: Bus {
    other == bus or agrees(@register, other, @fleet[Int(other)].duty)
  }

  @fleet[Int(bus)].assign(trip)
  @journal.note(@now, :diverted(bus, shelter))
}

// The trip that a boarding bus would be put on, if it kept only its first `kept` households.
pub fn Drill.early_trip(self, bus: Bus, shelter: Shelter, kept: Int) -> Trip {
  claim if succeeds {
    is_early_trip(self, bus, kept, result) and result.shelter == shelter
  }

  claim if succeeds { has_true_load(result) }

  vehicle = @vehicle(bus)
  riders = vehicle.riders() else fail Refusal.not_boarding
  boarding.Departure { load, leaves } = boarding.cut_short(vehicle, @now, kept)
  var lightened = copy @register
  lightened.leave_behind(bus, load.households)
  if not lightened.can_divert(bus, shelter) { fail Refusal.no_room }
  start = Start { bus, place: vehicle.travel.place, minute: leaves }
  riders.diverted(load, start, shelter, @forecast.closings) else fail Refusal.no_safe_route
}

fn Drill.leave_early(edit self, bus: Bus, shelter: Shelter, kept: Int) {
  claim if fails { identical(self, old self) }
  claim is_same_moment(old self, self, bus) and @orders == old @orders
  claim puts_nobody_off(old self, self, bus)
  claim if succeeds {
    @fleet[Int(bus)].duty is :carrying(trip)
      and is_early_trip(old self, bus, kept, trip)
      and trip.shelter == shelter
  }

  trip = @early_trip(bus, shelter, kept)
  left = @register.load(bus).people - trip.load.people
  @register.leave_behind(bus, trip.load.households)
  prove every i in trip.load.households {
    (old @register).entries[i].standing is :riding(by, _) and by == bus
  }

  @register.divert(bus, shelter)
  prove agrees(@register, bus, :carrying(trip))
  prove every other: Bus {
    other == bus or agrees(@register, other, @fleet[Int(other)].duty)
  }

  @journal.note(@now, :cut_short(bus, trip.village, shelter, trip.load.people, left))
  @fleet[Int(bus)].board_for(trip)
}

fn Drill.fill_up(edit self, bus: Bus) {
  claim if fails { identical(self, old self) }
  claim is_same_moment(old self, self, bus) and @orders == old @orders
  claim puts_nobody_off(old self, self, none) and keeps_every_promise(old @register, @register)
  claim if succeeds { is_filled_up(old self, self, bus) }

  Filling { trip, more } = filling.offer(self, bus) else fail Refusal.nobody_to_add
  proof filling.can_be_booked(self, bus, trip)
  @register.book(bus, trip.village, trip.shelter, trip.load.households)
  @journal.note(@now, :filled_up(bus, trip.village, trip.shelter, trip.load.people, more))
  if @fleet[Int(bus)].duty is :fetching(_) {
    @fleet[Int(bus)].assign(trip)
  } else {
    @register.board(bus)
    @fleet[Int(bus)].board_for(trip)
  }

  prove agrees(@register, bus, @fleet[Int(bus)].duty)
  prove every other: Bus {
    other == bus or agrees(@register, other, @fleet[Int(other)].duty)
  }
}

fn Drill.call_off(edit self, bus: Bus) {
  claim puts_nobody_off(old self, self, none)

  if @vehicle(bus).duty is not :fetching(_) { fail Refusal.no_errand }
  @register.release(bus)
  @fleet[Int(bus)].stop()
  @journal.note(@now, :called_off(bus))
}
