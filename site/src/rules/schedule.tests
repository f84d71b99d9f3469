import ./playing { send, trip_of }
import ./vehicles { Activity }

fn spans(running: Drill) -> List<(Activity, Int, Int)> {
  settled(running, :one).map(stint => (stint.activity, stint.from, stint.until))
}

const first_trip = [
  (Activity.fetching, 0, 35),
  (:waiting, 35, 50),
  (:boarding, 50, 79),
  (:carrying, 79, 114),
]

fn sent_at_dusk() -> Drill {
  var running = Drill(:long_rain)
  send(edit running, :one, :ihalakele, :temple)
  running
}

test "a trip looks the same before, during and after it's made" {
  var running = sent_at_dusk()
  for minute in 0..=114 {
    running.run_until(minute)
    expect spans(running) == first_trip
  }
}

test "a reroute during boarding leaves no gap" {
  var running = sent_at_dusk()
  running.run_until(60)
  running.give(:divert(:one, :school))
  expect spans(running) == first_trip[..3] + [(Activity.carrying, 79, 123)]
}

test "a bus that's sent out again as it arrives is shown unloading, and not still on the road" {
  var running = sent_at_dusk()
  running.run_until(114)
  send(edit running, :one, :dolatenna, :temple)
  expect spans(running)[..6]
    == first_trip[..] + [(Activity.unloading, 114, 119), (:fetching, 119, 133)]
}

test "whenever a bus is given an order, the timeline shows just what it then goes on to do" {
  set_time_limit(120s)
  var running = sent_at_dusk()
  running.run_until(each(0..=120))
  if each(false, true) and running.vehicle(:one).duty is :fetching(_) {
    running.give(:call_off(:one))
    running.tick()
  }

  send(edit running, :one, :wetakeiya, :factory)
  trip = trip_of(running, :one)
  shown = spans(running)
  running.run_until(trip.delivery.arrives)
  expect shown == spans(running)
}
