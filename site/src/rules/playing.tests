// Steps and situations that several tests share. Those that need a page are in ../driving.tests.
import random
import ./boarding
import ./clock { Minute }
import ./concerns { Concern }
import ./district { Bus, Gauge, Road, Shelter, Village }
import ./drill { Drill }
import ./filling
import ./nights { Night }
import ./offers
import ./orders { Order }
import ./planner { Plan }
import ./routes { Closings }
import ./trips { Trip }

// The minute of the night for a time of day, so that `at(20, 50)` is 20:50.
pub fn at(hour: Int, minute: Int) -> Minute { (hour - 18).floor_mod(24) * 60 + minute }

pub fn closing(times: [(Road, Minute)]) -> Closings {
  Closings { times: Map.of(times, pair => pair) }
}

// Orders the trip that a bus's form would show for this village and shelter.
pub fn send(edit running: Drill, bus: Bus, village: Village, shelter: Shelter) {
  shown = offers.preview(running, bus, village, shelter)
  running.give(orders.for_trip(shown))
  expect running.vehicle(bus).trip() == shown
}

pub fn trip_of(running: Drill, bus: Bus) -> Trip {
  copy running.vehicle(bus).trip() else panic("it has a trip")
}

pub fn now_open(running: Drill) -> List<Concern> { concerns.concerns(running, Plan(running)) }

// The people and the minute of each way that a bus could leave early.
pub fn early_choices(running: Drill, bus: Bus) -> List<(Int, Minute)> {
  boarding.early_departures(running.vehicle(bus), running.now)
    .map(it => (Int(it.load.people), it.leaves))
}

// The drill at this minute, if the console's advice has been followed until then.
pub fn advised_until(night: Night, minute: Minute) -> Drill {
  var running = Drill(night)
  while running.now < minute {
    if running.has_news() { planner.follow_advice(edit running) }
    running.tick()
  }

  running
}

// The same, once that minute's advice has been followed too.
pub fn advised_through(night: Night, minute: Minute) -> Drill {
  var running = advised_until(night, minute)
  planner.follow_advice(edit running)
  running
}

// The drill at this minute, if its only order has just sent the patrol.
pub fn patrol_sent(night: Night, gauge: Gauge, minute: Minute) -> Drill {
  var running = drill.replay(night, [], minute)
  running.give(:send_patrol(gauge))
  running
}

// Bus 1 and Bus 2 share Ihalakele between them at dusk, and Bus 1 is then called off.
pub fn one_called_off() -> Drill {
  var running = Drill(:long_rain)
  for (bus, people) in [(Bus.one, 29), (:two, 15)] {
    send(edit running, bus, :ihalakele, :temple)
    expect trip_of(running, bus).load.people == people
  }

  expect Bus.all.all(bus => filling.offer(running, bus) is none)
  running.give(:call_off(:one))
  running
}

// Sends each idle bus for just a few households, and now and then cuts one's boarding short.
pub fn leave_seats_empty(edit running: Drill, edit rng: random.Rng) {
  for bus in Bus.all {
    (village, shelter) = (Village.all[rng.below(7)], Shelter.all[rng.below(3)])
    few = running.register.next_load(village, 2 + rng.below(12)).households
    order: Order = if running.vehicle(bus).duty == :idle {
      :fetch(bus, village, shelter, few)
    } else if rng.below(4) == 0 {
      :leave_early(bus, shelter, 1 + rng.below(4))
    } else {
      continue
    }

    running.give(order) catch _ { continue }
  }
}

// Now and then, this sends the patrol somewhere or calls it back, whether or not that's wise.
pub fn order_patrol_at_random(edit running: Drill, edit rng: random.Rng) {
  if rng.below(25) != 0 { return }
  gauge = Gauge.all.get(rng.below(Gauge.all.size + 1))
  order: Order = if gauge is some(it) { :send_patrol(it) } else { :call_back_patrol }
  running.give(order) catch _ { return }
}
