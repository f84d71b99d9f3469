import ./nights
import ./planner
import ./playing { at, send, trip_of }

fn at_dawn(take running: Drill) -> Review {
  running.run_until(clock.dawn)
  review(running) else panic("the night is over")
}

fn finding_for(found: Review, village: Village) -> Finding {
  found.findings.first_where(it => it.village == village) else panic("each village is reviewed")
}

fn warned_at(minute: Minute) -> Finding {
  var running = Drill(:long_rain)
  running.run_until(minute)
  running.give(:warn(:wetakeiya))
  finding_for(at_dawn(running), :wetakeiya)
}

test "there's no review before dawn" { expect review(Drill(:long_rain)) is none }

test "a team that does nothing leaves four villages cut off in the long rain" {
  found = at_dawn(Drill(:long_rain))
  expect found.findings.map(it => it.verdict)
    == List.filled(4, Verdict.never_warned) + List.filled(3, Verdict.left_alone)
  expect found.score() == Score { endangered: 72 + 48 + 46 + 44, rescued: 0 }
  expect Outcome.all.map(outcome => found.people(outcome)) == [0, 0, 210, 168]
}

test "a warning is too late from the minute that the village couldn't gather and fill a bus" {
  load = Register(census.households).next_load(:wetakeiya, 32)
  deadline = at(2, 20) - 35 - (load.people + 1) / 2 - 2 * load.frail
  expect warned_at(deadline).way_out.latest == at(2, 20)
  expect warned_at(deadline).verdict == :warned_in_time
  expect warned_at(deadline + 1).verdict == :warned_late(1)
}

test "people who were moved from a village that stayed open don't count as rescued" {
  var running = Drill(:long_rain)
  send(edit running, :one, :dolatenna, :temple)
  trip = trip_of(running, :one)
  found = at_dawn(running)
  expect finding_for(found, :dolatenna).verdict == :not_needed
  expect found.score().rescued == 0 and found.people(:sheltered) == trip.load.people
}

test "people who are still on a bus at dawn don't count as rescued" {
  var running = Drill(:numbered(4))
  planner.play_out(edit running)
  found = at_dawn(running)

  // Five villages are cut off, and the buses are stopped with all 60 of Pinnagolla aboard.
  expect finding_for(found, :pinnagolla).tally == Tally { traveling: 60 }
  expect found.score() == Score { endangered: 48 + 44 + 72 + 46 + 60, rescued: 48 + 44 + 72 + 46 }
  expect Outcome.all.map(outcome => found.people(outcome)) == [210, 60, 0, 56 + 52]
}

test "the advice alone rescues 210, 270 and 241 on the set nights" {
  rescued = nights.set_nights.map(night => {
    var running = Drill(night)
    planner.play_out(edit running)
    expect running.orders.all(given => given.order is not :send_patrol(_) | :call_back_patrol)
    at_dawn(running).score().rescued
  })

  expect rescued == [210, 270, 241]
}

test "a village is cleared only when nobody is left at home or on a bus" {
  way = WayOut { village: :mihingala, latest: 300, bottleneck: :bends }
  expect judge(way, Tally { sheltered: 48 }, 290, 200) == :cleared
  expect judge(way, Tally { sheltered: 40, traveling: 8 }, 100, 200) == :warned_in_time
}

test "a run of readings ends at a missed round, or at another gauge" {
  visits = [(Gauge.west, 120), (:west, 130), (:kalu, 140), (:kalu, 170)].map(
    ((gauge, minute)) => Visit { gauge, minute }
  )
  expect watches(visits) == [
    Watch { gauge: :west, first: 120, last: 130 },
    Watch { gauge: :kalu, first: 140, last: 140 },
    Watch { gauge: :kalu, first: 170, last: 170 },
  ]
}
