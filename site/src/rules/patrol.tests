import ./clock { time_text }
import ./drill { Drill }
import ./nights { Night }

// The minute of the night for a time of day.
pub fn at(hour: Int, minute: Int) -> Minute { (hour - 18).floor_mod(24) * 60 + minute }

pub fn sent(night: Night, gauge: Gauge, minute: Minute) -> Drill {
  var running = drill.replay(night, [], minute)
  running.give(:send_patrol(gauge))
  running
}

fn patrol_log(running: Drill) -> List<Text> {
  running.journal.notes
    .map(note => "{time_text(note.minute)} {note.event.text()}")
    .filter(line => line.contains("patrol"))
}

test "the patrol drives to its post, stays there, and comes back to the nearest shelter" {
  var running = sent(:silent_ridge, :west, at(19, 20))
  running.run_until(at(22, 20))
  running.give(:call_back_patrol)
  running.run_until(dawn)
  expect patrol_log(running) == [
    "19:20 The patrol is sent to Bo tree, to read the West ridge gauge.",
    "19:52 The patrol reaches Bo tree.",
    "22:20 The patrol is called back to Temple hall.",
    "22:43 The patrol reaches Temple hall.",
  ]
  expect running.register.room(:temple) == 90 and running.tally().at_home == 378
}

test "the patrol backs out of a road that closes under it, and a new route begins from there" {
  var running = sent(:silent_ridge, :west, at(22, 0))
  running.run_until(at(22, 18))
  expect running.patrol.duty == :stopped(:iron_bridge) and running.patrol.motion is :backing(_)
  running.give(:call_back_patrol)
  running.run_until(at(22, 28))
  expect running.patrol.place == :bazaar and running.patrol.motion == :parked
  running.run_until(dawn)
  expect patrol_log(running)[1..] == [
    "22:18 The patrol is stopped by the closure of Iron bridge.",
    "22:18 The patrol is called back to Central school.",
    "22:36 The patrol reaches Central school.",
  ]
}

test "the patrol finishes its road before it takes a new order" {
  // School hill takes 10 minutes each way.
  var running = sent(:long_rain, :lower, 0)
  running.run_until(3)
  running.give(:call_back_patrol)
  running.run_until(30)
  expect patrol_log(running).last() == "18:20 The patrol reaches Central school."
}

test "sending is refused for no way there, then for no way back, and then for dawn" {
  expect sent(:cloudburst, :estate, at(21, 40)).patrol.sent_to == :estate
  expect sent(:cloudburst, :estate, at(21, 50)) fails Refusal.no_way_back
  expect sent(:cloudburst, :estate, at(22, 0)) fails Refusal.no_way_there
  expect sent(:long_rain, :lower, at(5, 40)).patrol.sent_to == :lower
  expect sent(:long_rain, :lower, at(5, 41)) fails Refusal.reads_after_dawn

  // Where two reasons apply, it's the first that's given.
  expect sent(:cloudburst, :estate, at(5, 55)) fails Refusal.no_way_there
  shut = Closings { times: Map.of([Road.school_hill, :low_bridge, :cardamom], it => (it, dawn)) }
  expect Patrol().posting(:lower, at(5, 41), shut) fails Refusal.no_way_back
}

test "the patrol is called back however late it would arrive, but not without a safe route" {
  var late = sent(:long_rain, :lower, at(5, 40))
  late.run_until(at(5, 59))
  late.give(:call_back_patrol)
  expect late.patrol.duty is :following(route) and time_text(route.arrives) == "06:09"

  var left = sent(:silent_ridge, :west, at(19, 20))
  left.run_until(at(23, 30))
  expect left.give(:call_back_patrol) fails Refusal.patrol_stranded
}

test first_round {
  80, 112  => 120
  80, 120  => 120
  119, 119 => 120
  120, 120 => 130
}
