import ./playing { at, send, trip_of }
import ./vehicles { Activity }

type Span = (Activity, Int, Int)

fn spans(running: Drill) -> List<Span> {
  settled(running, :one).map(stint => (stint.activity, stint.from, stint.until))
}

const first_trip: List<Span> = [
  (:fetching, at(18, 0), at(18, 35)),
  (:waiting, at(18, 35), at(18, 50)),
  (:boarding, at(18, 50), at(19, 19)),
  (:carrying, at(19, 19), at(19, 54)),
]

fn sent_at_dusk() -> Drill {
  var running = Drill(:long_rain)
  send(edit running, :one, :ihalakele, :temple)
  running
}

test "a trip looks the same before, during and after it's made" {
  var running = sent_at_dusk()
  for minute in at(18, 0)..=at(19, 54) {
    running.run_until(minute)
    expect spans(running) == first_trip
  }
}

test "a reroute during boarding leaves no gap" {
  var running = sent_at_dusk()
  running.run_until(at(19, 0))
  running.give(:divert(:one, :school))
  expect spans(running) == first_trip[..3] + [(Activity.carrying, at(19, 19), at(20, 3))]
}

test "a bus that's sent out again as it arrives is shown unloading, and not still on the road" {
  var running = sent_at_dusk()
  running.run_until(at(19, 54))
  send(edit running, :one, :dolatenna, :temple)
  expect spans(running)[..6]
    == first_trip[..]
      + [(Activity.unloading, at(19, 54), at(19, 59)), (Activity.fetching, at(19, 59), at(20, 13))]
}

test "whenever a bus is given an order, the timeline shows just what it then goes on to do" {
  set_time_limit(120s)
  var running = sent_at_dusk()
  running.run_until(each(at(18, 0)..=at(20, 0)))
  if each(false, true) and running.vehicle(:one).duty is :fetching(_) {
    running.give(:call_off(:one))
    running.tick()
  }

  send(edit running, :one, :wetakeiya, :factory)
  trip = trip_of(running, :one)
  shown = spans(running)
  running.run_until(trip.delivery.arrives)
  expect shown == spans(running)
}
