import ./playing { at, send, trip_of }
import ./routes

test "a load is cut down to the places that a shelter has left" {
  var running = Drill(:long_rain)
  send(edit running, :one, :kurinjimalai, :temple)
  send(edit running, :two, :pinnagolla, :temple)
  send(edit running, :three, :dolatenna, :temple)
  running.run_until(at(21, 20))
  room = running.register.room(:temple)
  expect room < 10
  send(edit running, :two, :nellimada, :temple)
  expect 0 < trip_of(running, :two).load.people <= room
  expect preview(running, :one, :nellimada, :temple) fails Refusal.no_room
}

test "the last bus out takes only those who can board in time" {
  running = Drill(:long_rain)
  latest = running.forecast.way_out(:mihingala).latest
  start = Start { bus: :one, place: :mihingala, minute: latest - 10 }
  trip = largest_trip(running, running.register, start, :mihingala, :school)
  expect 0 < trip.load.people < 20 and trip.delivery.departs <= latest
  too_late = Start { ..start, minute: latest }
  expect largest_trip(
    running, running.register, too_late, :mihingala, :school,
  ) fails Refusal.no_safe_route
}

test "a load that's cut down to beat a closing leaves no more behind than it must" {
  running = Drill(:long_rain)
  spare = each(6..36)
  latest = running.forecast.way_out(:mihingala).latest
  start = Start { bus: :one, place: :mihingala, minute: latest - spare }
  largest = List
    .filled_by(33, space => running.register.next_load(:mihingala, space))
    .filter(load => trips.boarding_minutes(load) <= spare)
    .map(load => load.people)
    .max()
  expect largest_trip(running, running.register, start, :mihingala, :school).load.people == largest
}

// When a load would get from Kurinjimalai to the factory, if dawn didn't matter.
fn arrival(running: Drill, start: Start, load: Load) -> Minute? {
  leaves = start.minute + trips.boarding_minutes(load)
  routes.between(:kurinjimalai, :factory, leaves, running.forecast.closings)?.arrives
}

test "a load is cut down for dawn no more than it must be, and dawn is blamed only if a route is safe" {
  // At 04:20 its last departure is 05:45, which is too late to be in by dawn.
  var running = Drill(:numbered(19))
  running.give(:warn(:kurinjimalai))
  running.run_until(at(4, 20))
  start = Start { bus: :one, place: :kurinjimalai, minute: each(at(4, 50)..=at(6, 0)) }
  safe = List
    .filled_by(33, space => running.register.next_load(:kurinjimalai, space))
    .filter(load => load.people > 0 and arrival(running, start, load) is not none)
  most = safe
    .filter(load => arrival(running, start, load) is some(minute) and minute <= at(6, 0))
    .map(load => load.people)
    .max()

  trip = largest_trip(running, running.register, start, :kurinjimalai, :factory) catch refusal {
    expect most is none and refusal == if safe.is_empty() { :no_safe_route } else { :after_dawn }
    return
  }

  expect trip.load.people == most
}

test "the nearest shelter is chosen if each has room" {
  running = Drill(:long_rain)
  expect best_shelter(shelter => preview(running, :one, :wetakeiya, shelter))?.shelter == :factory
}
