// Giving an order, and carrying out those that aren't for a bus.
part of drill

// Carries out an order, or fails and changes nothing.
pub fn Drill.give(edit self, order: Order) fails Refusal {
  claim if fails { identical(self, old self) }
  claim if succeeds { @orders == old @orders + [Given { minute: @now, order }] }

  spec leaving = if order is :leave_early(bus, _, _) { some(bus) } else { none }
  claim is_same_moment(
    old self,
    self,
    if order is :fill_up(filled) { some(filled) } else { leaving },
  )
  claim puts_nobody_off(old self, self, leaving)

  // No order puts a bus on a road that's forecast to close before it's through, or counts on its
  // being somewhere that it can't be.
  claim if succeeds and order is :fetch(bus, _, _, _) | :divert(bus, _) {
    @vehicle(bus).trip() is some(trip) and can_make(old self, bus, trip)
  }

  // The trip is the one that was ordered, and nobody is to board before their village has gathered.
  claim if succeeds and order is :fetch(bus, village, shelter, households) {
    @fleet[Int(bus)].duty is :fetching(trip)
      and (trip.village, trip.shelter, trip.load.households) == (village, shelter, households)
      and @warnings.get(village) is some(warned)
      and trip.pickup is some(pickup)
      and pickup.boards >= warned + village.gathering
  }

  claim if succeeds and order is :divert(bus, shelter) {
    @fleet[Int(bus)].duty is :carrying(trip) and trip.shelter == shelter
  }

  claim if succeeds and order is :leave_early(bus, shelter, kept) {
    @fleet[Int(bus)].duty is :carrying(trip)
      and is_early_trip(old self, bus, kept, trip)
      and trip.shelter == shelter
  }

  claim if succeeds and order is :fill_up(bus) {
    is_filled_up(old self, self, bus) and keeps_every_promise(old @register, @register)
  }

  // The patrol is sent only where the forecast gives it a safe way there and back.
  claim if succeeds and order is :send_patrol(gauge) {
    patrol.is_safely_sent(@patrol, gauge, @now, @forecast.closings)
  }

  claim if succeeds and order is :call_back_patrol {
    patrol.is_safely_called_back(@patrol, @now, @forecast.closings)
  }

  // Its orders move no resident and take no place in a shelter, and no other order is for it.
  claim if order is :send_patrol(_) | :call_back_patrol {
    identical(@register, old @register) and identical(@fleet, old @fleet)
  } else {
    identical(@patrol, old @patrol)
  }

  if @is_over() { fail Refusal.night_over }
  match order {
    :warn(village) => {
      if @warnings.has(village) { fail Refusal.already_warned }
      @warn(village)
    }
    :fetch(bus, village, shelter, households) => @fetch(bus, village, shelter, households)
    :divert(bus, shelter) => @divert(bus, shelter)
    :call_off(bus) => @call_off(bus)
    :leave_early(bus, shelter, kept) => @leave_early(bus, shelter, kept)
    :fill_up(bus) => @fill_up(bus)
    :send_patrol(gauge) => @send_patrol(gauge)
    :call_back_patrol => @call_back_patrol()
  }

  @orders.push(Given { minute: @now, order })
}

fn Drill.warn(edit self, village: Village) {
  @warnings[village] = @now
  @journal.note(@now, :warned(village))
}

fn Drill.send_patrol(edit self, gauge: Gauge) {
  claim if succeeds {
    patrol.is_safely_sent(@patrol, gauge, @now, @forecast.closings)
  }

  route = @patrol.posting(gauge, @now, @forecast.closings)
  @patrol.assign(route, gauge, @now)
  @journal.note(@now, :patrol_sent(gauge))
}

fn Drill.call_back_patrol(edit self) {
  claim if succeeds {
    patrol.is_safely_called_back(@patrol, @now, @forecast.closings)
  }

  route = @patrol.way_back(@now, @forecast.closings) else fail Refusal.patrol_stranded
  @patrol.assign(route, none, @now)
  @journal.note(@now, :patrol_called_back(route.to))
}
