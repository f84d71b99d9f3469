// The plan while it's being made, and its three passes.
part of planner

// What a draft of the plan has made of a bus.
type Status =
  | unplanned
  // These two are in trouble, and have no other way. The first is empty, and the second is loaded.
  | to_call_off
  | stranded
  // Its trips so far are done, and it could begin another here.
  | free(Start)

type Draft {
  drill: read Drill,
  trips: List<Trip> = [],
  register: Register,
  statuses: List<Status> = Bus.all.map(_ => Status.unplanned),
}
  claim every trip in @trips { trips.is_safe(trip, @drill.forecast.closings) }
  claim workable.follow_on(@drill, @trips)
  claim @statuses.size == Bus.all.size
    and every bus: Bus { is_true_of(@statuses[Int(bus)], @drill, @trips, bus) }
  claim every trip in @trips { is_free(@statuses, trip.bus) }
  claim register.lists(@register.entries, census.households)
  // A bus that's free has been emptied, and the others are as they are in the drill.
  claim every bus: Bus {
    agrees(
      @register,
      bus,
      if is_free(@statuses, bus) { :idle } else { @drill.fleet[Int(bus)].duty },
    )
  }
  claim every trip in @trips { workable.is_delivered(trip, @register.entries) }
  claim workable.are_apart(@trips)
  // Each shelter has gained just the loads of the trips that have been finished or planned.
  claim every shelter: Shelter {
    register.people_inside(@register.entries, shelter)
      == register.people_inside(@drill.register.entries, shelter)
        + Bus.all.sum(bus => seen_through(@drill, @statuses, bus, shelter))
        + @trips.sum(trip => workable.people_for(trip, shelter))
  }

fn Draft.finish_present_trips(edit self) {
  proved require every bus: Bus { @statuses[Int(bus)] == :unplanned }
  claim identical(@drill, old @drill)
  claim every bus: Bus { @statuses[Int(bus)] != :unplanned }

  for at, bus in Bus.all {
    invariant every other: Bus { (@statuses[Int(other)] == :unplanned) == (Int(other) >= at) }

    @finish_present_trip(@drill.vehicle(bus))
  }
}

fn Draft.finish_present_trip(edit self, vehicle: Vehicle) {
  proved require identical(vehicle, @drill.fleet[Int(vehicle.bus)])
  proved require @statuses[Int(vehicle.bus)] == :unplanned
  claim identical(@drill, old @drill)
  claim changes_only(old @statuses, @statuses, vehicle.bus)
  claim @statuses[Int(vehicle.bus)] != :unplanned

  if is_in_trouble(@drill, vehicle) {
    if @other_way(vehicle) is some(trip) {
      @add(trip)
    } else {
      @statuses[Int(vehicle.bus)] = if vehicle.riders() is none { :to_call_off } else { :stranded }
    }
  } else if vehicle.trip() is some(trip) {
    finish(edit @register, edit @statuses, trip)
    prove every shelter: Shelter {
      Bus.all.sum(bus => seen_through(@drill, @statuses, bus, shelter))
        == Bus.all.sum(bus => seen_through(@drill, old @statuses, bus, shelter))
          + workable.people_for(trip, shelter)
    }
  } else {
    @statuses[Int(vehicle.bus)] = :free(vehicle.start(@drill.now))
  }
}

fn Draft.other_way(self, vehicle: Vehicle) -> Trip? {
  proved require identical(vehicle, @drill.fleet[Int(vehicle.bus)])
  proved require @statuses[Int(vehicle.bus)] == :unplanned
  proved require needs_new_route(@drill, vehicle)
  claim if result is some(trip) { trip.bus == vehicle.bus and can_add(self, trip) }

  freed = @register.released(vehicle.bus)
  start = vehicle.start(@drill.now)
  offers.best_shelter(shelter => {
    if vehicle.duty is :fetching(trip) {
      other = offers.largest_trip(@drill, freed, start, trip.village, shelter)
      proof offers.can_be_booked(freed, other)
      prove can_add(self, other)
      return other
    }

    if not @register.can_divert(vehicle.bus, shelter) { fail orders.Refusal.no_room }
    @drill.diversion(vehicle.bus, shelter)
  })
}

// This comes after all the reroutes, so that none of them has to wait for a call-off.
fn Draft.call_off_buses(edit self) -> List<Bus> {
  proved require every bus: Bus { @statuses[Int(bus)] != :unplanned }
  claim identical(@drill, old @drill)
  claim every bus: Bus { is_settled(@statuses, bus) }

  var called_off = List<Bus>()
  for at, bus in Bus.all {
    invariant every other: Bus {
      is_settled(@statuses, other) or (Int(other) >= at and @statuses[Int(other)] == :to_call_off)
    }

    if @statuses[Int(bus)] != :to_call_off { continue }
    @call_off(bus)
    called_off.push(bus)
  }

  called_off
}

// Releases the bus's bookings, and has it start from where and when it's next free.
fn Draft.call_off(edit self, bus: Bus) {
  proved require @statuses[Int(bus)] == :to_call_off
  claim identical(@drill, old @drill)
  claim changes_only(old @statuses, @statuses, bus) and is_free(@statuses, bus)

  @register.release(bus)
  @statuses[Int(bus)] = :free(@drill.vehicle(bus).start(@drill.now))
}

// Takes the villages in the order that their ways out close, giving each load to whichever bus
// could begin boarding it first. A village whose way out stays open is left at home.
fn Draft.clear_villages(edit self) {
  proved require every bus: Bus { is_settled(@statuses, bus) }
  claim identical(@drill, old @drill)
  claim every bus: Bus { is_settled(@statuses, bus) }

  for way in @drill.forecast.ranking {
    invariant every bus: Bus { is_settled(@statuses, bus) }

    if way.stays_open() or way.latest < @drill.ready_at(way.village) { continue }
    while @next_trip(way.village) is some(trip) { @add(trip) }
  }
}

fn Draft.next_trip(self, village: Village) -> Trip? {
  claim if result is some(trip) { can_add(self, trip) }

  var best: Trip? = none
  for bus in Bus.all {
    :free(start) = @statuses[Int(bus)] else continue
    trip = offers.best_shelter(
      shelter => offers.largest_trip(@drill, @register, start, village, shelter)
    ) else continue
    prove offers.has_space_for(@register, trip) and trip.bus == start.bus
    proof offers.can_be_booked(@register, trip)
    prove identical(@register.released(trip.bus), @register)
    prove can_add(self, trip)
    if best is some(known) and promptness(known) <= promptness(trip) { continue }
    best = trip
  }

  best
}

// If two buses could board at the same minute, the one with the shorter drive gets the trip.
fn promptness(trip: Trip) -> (Minute, Int) {
  pickup = trip.pickup else return (0, 0)
  (pickup.boards, pickup.approach.arrives - pickup.approach.departs)
}

fn Draft.add(edit self, take trip: Trip) {
  proved require can_add(self, trip)
  claim identical(@drill, old @drill)
  claim changes_only(old @statuses, @statuses, (old trip).bus)
    and is_free(@statuses, (old trip).bus)

  if trip.pickup is none {
    @register.divert(trip.bus, trip.shelter)
  } else {
    @register.release(trip.bus)
    @register.book(trip.bus, trip.village, trip.shelter, trip.load.households)
  }

  // The trip's people were in no earlier trip, and the other buses have been left alone.
  prove every i in trip.load.households {
    register.is_on(@register.entries[i].standing, trip.bus)
      and (old @register).entries[i].standing is not :sheltered(_, _, _)
  }

  prove every earlier in @trips {
    every i in trip.load.households { not earlier.load.households.has(i) }
  }

  prove every other: Bus {
    other == trip.bus
      or agrees(
        @register,
        other,
        if is_free(@statuses, other) { :idle } else { @drill.fleet[Int(other)].duty },
      )
  }

  prove register.has_same_inside(old @register.entries, @register.entries)
  finish(edit @register, edit @statuses, trip)
  prove every bus: Bus {
    every shelter: Shelter {
      seen_through(@drill, @statuses, bus, shelter)
        == seen_through(@drill, old @statuses, bus, shelter)
    }
  }

  prove every shelter: Shelter {
    Bus.all.sum(bus => seen_through(@drill, @statuses, bus, shelter))
      == Bus.all.sum(bus => seen_through(@drill, old @statuses, bus, shelter))
  }

  proof workable.adding(@drill, @trips, trip)
  @trips.push(trip)
}

// Carries out a trip whose people are already booked on its bus, or aboard.
fn finish(edit books: Register, edit statuses: List<Status>, trip: Trip) {
  proved require register.lists(books.entries, census.households) and statuses.size == Bus.all.size
  proved require agrees(books, trip.bus, :fetching(trip))
    or agrees(books, trip.bus, :carrying(trip))
  claim register.lists(books.entries, census.households)
  claim changes_only(old statuses, statuses, trip.bus)
  claim statuses[Int(trip.bus)] == :free(trip.end())
  claim agrees(books, trip.bus, :idle)
  claim every other: Bus {
    every duty: vehicles.Duty {
      if other != trip.bus and agrees(old books, other, duty) { agrees(books, other, duty) }
    }
  }

  claim every i, was in old books.entries {
    books.entries[i].standing
      == if trip.load.households.has(i) {
        :sheltered(trip.bus, trip.shelter, trip.delivery.arrives)
      } else {
        was.standing
      }
  }

  claim every shelter: Shelter {
    register.people_inside(books.entries, shelter)
      == register.people_inside(old books.entries, shelter) + workable.people_for(trip, shelter)
  }

  books.board(trip.bus)
  prove every shelter: Shelter {
    register.people_where(books.entries, it => it.standing == :riding(trip.bus, shelter))
      == workable.people_for(trip, shelter)
  } by {
    register.counts_load(
      books.entries,
      trip.bus,
      trip.load,
      :riding(trip.bus, trip.shelter),
      it => it == :riding(trip.bus, shelter),
    )
  }

  books.unload(trip.bus, trip.delivery.arrives)
  statuses[Int(trip.bus)] = :free(trip.end())
}
