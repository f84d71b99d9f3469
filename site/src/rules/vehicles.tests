import ./playing { closing }
import ./register { Load }
import ./trips { Errand }

// Sends a bus from the temple to Dolatenna and back, which is 14 minutes each way on the pilgrims'
// road. Boarding runs from minute 20 to 30. Returns the bus and its reports.
fn drive(until: Minute, road_closes: Minute = 999) -> (Vehicle, List<(Minute, Report)>) {
  var vehicle = Vehicle(:one), reports = List<(Minute, Report)>()
  errand = Errand { village: :dolatenna, ready: 20, shelter: :temple, load: Load { people: 20 } }
  vehicle.assign(trips.fetch(vehicle.start(0), errand, Closings {}))
  closed = closing([(:pilgrims, road_closes)])
  for now in 0..until {
    if vehicle.set_off(now, closed) is some(report) { reports.push((now, report)) }
    if vehicle.catch_up(now + 1, closed) is some(report) { reports.push((now + 1, report)) }
  }

  (vehicle, reports)
}

test "a bus keeps to the times of its trip" {
  expect drive(60).1 is [(20, :boarding), (44, :arrived(_))]
  expect [13, 14, 29, 30, 44, 49].map(now => drive(now).0.activity(now))
    == [Activity.fetching, :waiting, :boarding, :carrying, :unloading, :idle]
  expect drive(4).0.travel.on_road(4) == (Road.pilgrims, 10)
    and drive(34).0.travel.on_road(34) == (Road.pilgrims, 4)
}

test "an empty bus whose road closes under it backs out and is free again" {
  (vehicle, reports) = drive(11, road_closes: 9)
  expect reports == [(9, Report.blocked(:pilgrims))] and vehicle.duty == :idle
  expect vehicle.start(11) == Start { bus: :one, place: :temple, minute: 18 }
  expect vehicle.travel.on_road(13) == (Road.pilgrims, 9)
}

test "a loaded bus stops short of a closed road, and keeps its riders" {
  (vehicle, reports) = drive(60, road_closes: 25)
  expect reports == [(20, Report.boarding), (30, :blocked(:pilgrims))]
  expect vehicle.travel.place == :dolatenna and vehicle.activity(60) == :stuck
  expect vehicle.riders()?.load.people == 20
}
