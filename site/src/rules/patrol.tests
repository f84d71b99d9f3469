import random
import ./clock { time_text }
import ./drill { Drill }
import ./nights { Night, Seed }
import ./offers
import ./playing { at, closing, order_patrol_at_random, patrol_sent }
import ./weather { Weather }

fn patrol_log(running: Drill) -> List<Text> {
  running.journal.notes
    .map(note => "{time_text(note.minute)} {note.event.text()}")
    .filter(line => line.contains("patrol"))
}

test "the patrol drives to its post, stays there, and comes back to the nearest shelter" {
  var running = patrol_sent(:silent_ridge, :west, at(19, 20))
  running.run_until(at(22, 20))
  running.give(:call_back_patrol)
  running.run_until(dawn)
  expect patrol_log(running) == [
    "19:20 The patrol is sent to Bo tree, to read the West ridge gauge.",
    "19:52 The patrol reaches Bo tree.",
    "20:00 The patrol begins to read the West ridge gauge.",
    "22:20 The patrol is called back to Temple hall.",
    "22:43 The patrol reaches Temple hall.",
  ]
  expect running.register.room(:temple) == 90 and running.tally().at_home == 378
}

test "the patrol backs out of a road that closes under it, and a new route begins from there" {
  var running = patrol_sent(:silent_ridge, :west, at(22, 0))
  running.run_until(at(22, 18))
  expect running.patrol.duty == :stopped(:iron_bridge)
    and running.patrol.travel.motion is :backing(_)
  running.give(:call_back_patrol)
  running.run_until(at(22, 28))
  expect running.patrol.travel.place == :bazaar and running.patrol.travel.motion == :parked
  running.run_until(dawn)
  expect patrol_log(running)[1..] == [
    "22:18 The patrol is stopped by the closure of Iron bridge.",
    "22:18 The patrol is called back to Central school.",
    "22:36 The patrol reaches Central school.",
  ]
}

test "the patrol finishes its road before it takes a new order" {
  // School hill takes 10 minutes each way.
  var running = patrol_sent(:long_rain, :lower, at(18, 0))
  running.run_until(at(18, 3))
  running.give(:call_back_patrol)
  running.run_until(at(18, 30))
  expect patrol_log(running).last() == "18:20 The patrol reaches Central school."
}

test "sending is refused for no way there, then for no way back, and then for dawn" {
  expect patrol_sent(:cloudburst, :estate, at(21, 40)).patrol.sent_to == :estate
  expect patrol_sent(:cloudburst, :estate, at(21, 50)) fails Refusal.no_way_back
  expect patrol_sent(:cloudburst, :estate, at(22, 0)) fails Refusal.no_way_there
  expect patrol_sent(:long_rain, :lower, at(5, 40)).patrol.sent_to == :lower
  expect patrol_sent(:long_rain, :lower, at(5, 41)) fails Refusal.reads_after_dawn

  // Where two reasons apply, it's the first that's given.
  expect patrol_sent(:cloudburst, :estate, at(5, 55)) fails Refusal.no_way_there
  shut = closing([(:school_hill, dawn), (:low_bridge, dawn), (:cardamom, dawn)])
  expect Patrol().posting(:lower, at(5, 41), shut) fails Refusal.no_way_back
}

test "the patrol is called back however late it would arrive, but not without a safe route" {
  var late = patrol_sent(:long_rain, :lower, at(5, 40))
  late.run_until(at(5, 59))
  late.give(:call_back_patrol)
  expect late.patrol.duty is :following(route) and time_text(route.arrives) == "06:09"

  var left = patrol_sent(:silent_ridge, :west, at(19, 20))
  left.run_until(at(23, 30))
  expect left.give(:call_back_patrol) fails Refusal.patrol_stranded
}

test first_round {
  80, 112  => 120
  80, 120  => 120
  119, 119 => 120
  120, 120 => 130
}

fn latest(running: Drill, village: district.Village) -> Text {
  time_text(running.forecast.way_out(village).latest)
}

fn silent_since(running: Drill, gauge: Gauge) -> Text? {
  reading = running.forecast.reading(gauge)
  if reading.is_silent { time_text(reading.last_report) } else { none }
}

test "a reading brings all that the gauge missed, and the gauge is silent again once it's left" {
  var running = patrol_sent(:silent_ridge, :west, at(19, 20))
  running.run_until(at(19, 59))
  expect silent_since(running, :west) == "19:10"
  running.tick()
  west = copy running.forecast.reading(:west)
  expect west.is_by_patrol and not west.is_silent and west.level(running.now).to_fixed(0) == "114"

  running.run_until(at(21, 10))
  expect latest(running, :dolatenna) == "01:19"
  expect drill.replay(:silent_ridge, [], at(21, 10)).forecast.way_out(:dolatenna).stays_open()

  running.run_until(at(22, 20))
  expect latest(running, :dolatenna) == "22:36"
  running.give(:call_back_patrol)
  running.run_until(at(22, 30))
  expect silent_since(running, :west) == "22:20"
  expect running.journal.notes.filter(it => it.event.text().starts_with("The West ridge")) == [
    journal.Note { minute: at(19, 20), event: :went_silent(:west) },
    journal.Note { minute: at(22, 30), event: :silent_again(:west) },
  ]
}

fn visits_until(minute: Minute, take running: Drill) -> List<Text> {
  running.run_until(minute)
  running.patrol.visits.map(visit => "{visit.gauge.title} {time_text(visit.minute)}")
}

test "the patrol reads in the minute that it arrives, and reads nothing as it drives through" {
  expect visits_until(at(21, 20), patrol_sent(:silent_ridge, :west, at(20, 38)))
    == ["West ridge 21:10", "West ridge 21:20"]
  expect visits_until(at(21, 20), patrol_sent(:silent_ridge, :west, at(20, 39)))
    == ["West ridge 21:20"]

  var running = patrol_sent(:silent_ridge, :west, at(20, 37))
  running.run_until(at(21, 0))
  expect (running.patrol.travel.place, running.patrol.travel.motion)
    == (Gauge.kalu.post, travel.Motion.parked)
  expect silent_since(running, :kalu) == "20:20"

  // That round is over, so being told to stop there doesn't bring it back.
  running.give(:send_patrol(:kalu))
  expect silent_since(running, :kalu) == "20:20"
  expect visits_until(at(21, 10), running) == ["Kalu Dola 21:10"]
}

test "on night 109, the patrol's readings let a bus be sent to Pinnagolla" {
  blind = drill.replay(:numbered(109), [], at(21, 10))
  expect latest(blind, :pinnagolla) == "21:09"
  expect offers.preview(blind, :two, :pinnagolla, :school) fails Refusal.no_safe_route

  var running = patrol_sent(:numbered(109), :lower, at(19, 20))
  running.run_until(at(21, 10))
  expect running.patrol.visits[0].minute == at(19, 30) and latest(running, :pinnagolla) == "23:04"
  trip = offers.preview(running, :two, :pinnagolla, :school)
  expect trip.load.people == 32 and trip.pickup?.boards == at(21, 50)
  expect (trip.delivery.departs, trip.delivery.arrives) == (at(22, 12), at(22, 33))
}

test "the console knows a gauge's rain just up to its last report or reading" (seed: Seed) {
  set_time_limit(120s)
  var running = Drill(:numbered(seed)), rng = random.new(seed)
  var last_heard = Map.of(Gauge.all, gauge => (gauge, 0))
  script = running.night.script()
  real = Weather(script)
  while not running.is_over() {
    order_patrol_at_random(edit running, edit rng)
    running.tick()
    (now, jeep) = (running.now, copy running.patrol)
    if now % 10 != 0 { continue }
    for gauge in Gauge.all {
      is_down = script.outages.any(it => it.gauge == gauge and it.from <= now < it.until)
      is_there = jeep.travel.place == gauge.post
        and jeep.travel.free_at <= now
        and jeep.duty is not :following(_)
      if is_there or not is_down { last_heard[gauge] = now }
      reading = running.forecast.reading(gauge)
      expect reading.last_report == last_heard[gauge]
      expect (reading.is_silent, reading.is_by_patrol)
        == (is_down and not is_there, is_down and is_there)
      expect reading.levels[..=last_heard[gauge] / 10]
        == real.levels(gauge)[..=last_heard[gauge] / 10]
    }
  }

  expect drill.replay(running.night, running.orders, dawn).patrol == running.patrol
}
