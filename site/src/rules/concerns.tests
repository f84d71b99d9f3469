import ./nights
import ./orders
import ./playing { at, now_open, one_called_off, patrol_sent, send }

// How often, under the console's own play, a bus that had no way on is given one again.
fn second_chances(seed: nights.Seed) -> Int {
  var running = Drill(:numbered(seed)), before = List<Concern>(), chances = 0
  while not running.is_over() {
    if running.has_news() {
      chances += now_open(running)
        .count(it => it is :in_trouble(bus) | :stopped(bus) and before.has(:no_way_on(bus)))
      planner.follow_advice(edit running)
      before = now_open(running)

      // These are the kinds for which the advice has an order.
      expect not before.any(
        it => it is :in_trouble(_) | :stopped(_) | :bus_free(_) | :warning_due(_)
      )
    }

    running.tick()
  }

  chances
}

test "a stranded bus that gets a way on again is a new concern" {
  // That happens on about one night in a hundred.
  expect second_chances(150) > 0
}

test "a bus that comes to a halt with an order to be given is always a new concern" {
  set_time_limit(120s)
  var halted_with_riders = 0
  for seed in 1..=15 {
    var running = Drill(:numbered(seed)), before = List<Concern>(), moving = List<Bus>()

    // A late start puts the buses on the roads as they begin to close.
    running.run_until(at(21, 0))
    while not running.is_over() {
      if running.has_news() {
        plan = Plan(running)
        for bus in moving {
          vehicle = running.vehicle(bus)
          if vehicle.trip() is not none or plan.advice_for(bus) is none { continue }
          expect concerns(running, plan)
            .any(it => it.subject() == bus.title() and not before.has(it))
          if vehicle.riders() is not none { halted_with_riders += 1 }
        }

        // This coordinator never reroutes a bus that's still moving.
        for order in plan.advice {
          if order.bus() is some(bus) and running.vehicle(bus).trip() is not none { continue }
          running.give(order) catch _ { continue }
        }

        before = now_open(running)
        moving = Bus.all.filter(bus => running.vehicle(bus).trip() is not none)
      }

      running.tick()
    }
  }

  expect halted_with_riders > 0
}

test "a village that the plan can't clear is a concern only until it's cut off" {
  var running = Drill(:cloudburst)
  running.run_until(at(21, 10))
  expect now_open(running).has(:falling_short(:mihingala))
  running.run_until(at(23, 0))
  expect running.cut_off.has(:mihingala) and not now_open(running).has(:falling_short(:mihingala))
}

test "an empty bus with no safe way in and out is called off, and isn't said to have people aboard" {
  var running = Drill(:cloudburst)
  running.run_until(at(20, 30))
  send(edit running, :one, :mihingala, :temple)

  // By then even a small load couldn't board before Mihingala's last departure.
  running.run_until(at(21, 10))
  expect running.vehicle(:one).duty is :fetching(_)
  expect Plan(running).advice_for(:one) == orders.Order.call_off(:one)
  expect now_open(running)[0] == :in_trouble(:one)
}

test "a loaded bus that's stopped with no way on is the gravest concern" {
  var running = Drill(:numbered(4))
  while not now_open(running).any(it => it is :no_way_on(_)) and not running.is_over() {
    planner.follow_advice(edit running)
    running.run_until(running.now + 10)
  }

  expect summary(now_open(running)[..1])
    == "There's no safe way to a shelter for the people on Bus 1."
}

test "a bus that could be filled up is no concern if the plan clears its village" {
  var running = one_called_off()
  running.run_until(at(18, 50))
  expect filling.offer(running, :two)?.more == 16
  expect running.vehicle(:two).is_about_to_board(running.now)
  expect not now_open(running).any(it => it is :can_fill_up(_, _, _))
}

test "a latest safe departure in the very minute of the next reading is no trouble" {
  running = patrol_sent(:cloudburst, :estate, at(21, 40))
  expect running.patrol.next_reading(running.now) == at(22, 20) and of_patrol(running) == []
}
