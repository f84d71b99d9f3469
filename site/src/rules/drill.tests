import ./playing { at, trip_of }
import ./routes

// Orders the next full load from a village.
fn fetch_order(drill: Drill, bus: Bus, village: Village, shelter: Shelter) -> Order {
  :fetch(bus, village, shelter, drill.register.next_load(village, bus.seats).households)
}

test "a bus that's sent warns the village, waits for it to gather, and brings its load in" {
  var drill = Drill(:long_rain)
  drill.give(fetch_order(drill, :one, :dolatenna, :temple))
  trip = trip_of(drill, :one)
  people = trip.load.people
  expect drill.warnings.get(:dolatenna) == 0 and trip.pickup?.boards == at(18, 35)

  drill.run_until(at(18, 35))
  expect drill.tally() == Tally { at_home: 378 }
  drill.run_until(trip.delivery.arrives - 1)
  expect drill.tally() == Tally { at_home: 378 - people, traveling: people }
  drill.tick()
  expect drill.tally() == Tally { at_home: 378 - people, sheltered: people }
}

test "an early warning saves the bus its wait" {
  var drill = Drill(:long_rain)
  drill.give(:warn(:dolatenna))
  expect drill.give(:warn(:dolatenna)) fails Refusal.already_warned
  drill.run_until(at(18, 30))
  drill.give(fetch_order(drill, :one, :dolatenna, :temple))
  expect trip_of(drill, :one).pickup?.boards == at(18, 44) and drill.warnings.get(:dolatenna) == 0
}

test "two buses can't be sent for the same people, until the first is called off" {
  var drill = Drill(:long_rain)
  second = fetch_order(drill, :two, :dolatenna, :school)
  drill.give(fetch_order(drill, :one, :dolatenna, :temple))
  expect drill.give(second) fails Refusal.not_bookable
  drill.give(:call_off(:one))
  drill.give(second)
  expect drill.register.room(:temple) == 90
}

test "a loaded bus can be diverted, but not called off or sent for others" {
  var drill = Drill(:long_rain)
  drill.give(fetch_order(drill, :one, :dolatenna, :temple))
  expect drill.give(:divert(:one, :school)) fails Refusal.no_riders
  drill.run_until(at(18, 40))
  expect drill.give(:call_off(:one)) fails Refusal.no_errand
  expect drill.give(fetch_order(drill, :one, :mihingala, :temple)) fails Refusal.has_riders

  leaves = trip_of(drill, :one).delivery.departs
  drill.give(:divert(:one, :school))
  expect trip_of(drill, :one).delivery.departs == leaves
  drill.run_until(leaves + 23)
  expect drill.register.shelter_tally(:school).sheltered > 0 and drill.register.room(:temple) == 90
}

test "a village that's cut off is noted once, and no bus can be sent there" {
  var drill = Drill(:cloudburst)
  drill.run_until(at(0, 40))
  expect drill.journal.notes.count(note => note.event == Event.cut_off(:mihingala, 48)) == 1
  expect drill.give(fetch_order(drill, :two, :mihingala, :school)) fails Refusal.no_safe_route
}

test "no bus is sent on a trip that ends after dawn, but a loaded one can be rerouted that late" {
  var drill = Drill(:long_rain)
  drill.run_until(at(5, 0))
  expect drill.give(fetch_order(drill, :two, :nellimada, :school)) fails Refusal.after_dawn
  drill.give(:fetch(:two, :nellimada, :school, drill.register.next_load(:nellimada, 27).households))
  drill.run_until(at(5, 40))
  drill.give(:divert(:two, :temple))
  expect clock.time_text(trip_of(drill, :two).delivery.arrives) == "06:18"
}

test "the real weather is hidden until dawn, when the orders end" {
  var drill = Drill(:long_rain)
  drill.run_until(dawn - 1)
  expect drill.hindsight() is none
  drill.run_until(dawn + 50)
  expect drill.now == dawn and drill.hindsight() is not none
  expect drill.give(:warn(:dolatenna)) fails Refusal.night_over
}

test "two roads that close in the same minute are both reported in that minute" {
  var drill = Drill(:numbered(54))
  drill.run_until(at(21, 52))
  expect not [Road.cutting, :bends].any(road => drill.forecast.closed.times.has(road))
  drill.tick()
  expect clock.time_text(drill.now) == "21:53" and drill.has_news()
  for road in [Road.cutting, :bends] {
    expect drill.forecast.closed.times.get(road) == at(21, 53)
    expect drill.journal.notes.has(journal.Note { minute: at(21, 53), event: :closed(road) })
  }
}

test "the forecast is as new as the reports, and each closure and cut-off is logged when it happens" (
  seed: nights.Seed,
) {
  set_time_limit(120s)
  var drill = Drill(:numbered(seed))
  drill.run_until(dawn)
  real = drill.weather.closings
  for road in Road.all {
    expect minutes_of(drill, event => event == :closed(road))
      == [real.times.get(road)].filter_map(it => it)
  }

  for village in Village.all {
    first = real.times.values().filter(minute => not is_joined(village, real, minute)).min()
    expect minutes_of(drill, event => event is :cut_off(it, _) and it == village)
      == [first].filter_map(it => it)
    expect drill.cut_off.has(village) == (first is not none)
  }

  var again = Drill(:numbered(seed))
  again.run_until(seed % dawn)
  expect again.forecast.closings == Forecast(again.weather.reports(again.now)).closings
}

fn minutes_of(drill: Drill, is_wanted: fn(Event) -> Bool) -> List<Minute> {
  drill.journal.notes.filter(note => is_wanted(note.event)).map(note => note.minute)
}

// Whether roads that are still open join a village to the valley, found without the route search.
fn is_joined(village: Village, real: routes.Closings, minute: Minute) -> Bool {
  var reached = Set.of([village.place])
  for _ in Road.all {
    for road in Road.all {
      if real.times.get(road) is some(closes) and closes <= minute { continue }
      if reached.has(road.start) { reached.add(road.end) }
      if reached.has(road.end) { reached.add(road.start) }
    }
  }

  Shelter.all.any(shelter => reached.has(shelter.place))
}

test "a loaded bus that's backing out begins its new route only once it has got back" {
  var drill = Drill(:numbered(6))
  drill.run_until(at(20, 55))
  drill.give(fetch_order(drill, :one, :dolatenna, :temple))

  // The pilgrims' road closes 8 minutes after the bus has left Dolatenna by it.
  drill.run_until(at(22, 0))
  expect drill.vehicle(:one).travel.motion is :backing(leg) and leg.enters == at(21, 52)
  drill.run_until(at(22, 3))
  drill.give(:divert(:one, :temple))
  route = trip_of(drill, :one).delivery
  expect (route.from, route.departs) == (district.Place.dolatenna, at(22, 8))

  // It's 15 minutes over the iron bridge, and 10 along the valley.
  drill.run_until(at(22, 32))
  expect drill.tally().sheltered == 0
  drill.tick()
  expect drill.tally() == Tally { at_home: 378 - 32, sheltered: 32 }
}

test "a bus that's rerouted to the shelter that it's passing is free again when its trip says" {
  var drill = Drill(:long_rain)
  drill.give(fetch_order(drill, :two, :dolatenna, :factory))
  passes = trip_of(drill, :two).delivery.legs.last()?.enters else panic("it has legs")
  drill.run_until(passes)
  drill.give(:divert(:two, :school))
  trip = trip_of(drill, :two)
  drill.tick()
  expect trip.delivery.legs.is_empty() and drill.register.shelter_tally(:school).sheltered == 32
  expect drill.vehicle(:two).start(drill.now) == trip.end()
}

test "there's news in every minute that changes the forecast or ends a bus's trip" {
  set_time_limit(120s)
  var stopped_short = 0
  for sent_at in at(19, 40)..at(21, 20) by 10 {
    var drill = Drill(:cloudburst)
    drill.run_until(sent_at)
    for (bus, village) in [
      (Bus.one, Village.kurinjimalai),
      (:two, :mihingala),
      (:three, :ihalakele),
    ] {
      drill.give(fetch_order(drill, bus, village, :school)) catch _ { continue }
    }

    while drill.now < at(0, 40) {
      before = situation(drill)
      drill.tick()
      expect drill.has_news() or situation(drill) == before
    }

    stopped_short += drill.journal.notes.count(note => note.event is :blocked(_, _))
  }

  expect stopped_short > 0
}

fn situation(drill: Drill) -> (routes.Closings, List<Bool>) {
  (drill.forecast.closings, drill.fleet.map(vehicle => vehicle.trip() is none))
}

test "a replay that stops at a minute has that minute's orders, and no later ones" {
  given = [
    Given { minute: at(18, 10), order: :warn(:dolatenna) },
    Given { minute: at(18, 11), order: :warn(:nellimada) },
  ]
  for (until, count) in [(at(18, 9), 0), (at(18, 10), 1), (at(18, 11), 2), (at(18, 40), 2)] {
    again = replay(:long_rain, given, until)
    expect again.now == until and again.orders == given[..count]
  }
}

test "the log says what was ordered, which gauges fell silent, and who was cut off" {
  var drill = Drill(:long_rain)
  drill.give(fetch_order(drill, :one, :wetakeiya, :temple))
  drill.give(:call_off(:one))
  drill.give(fetch_order(drill, :three, :wetakeiya, :factory))
  drill.run_until(at(18, 40))
  drill.give(:divert(:three, :school))
  drill.run_until(dawn)
  lines = drill.journal.notes
    .filter(note => note.event is not :closed(_))
    .map(note => "{clock.time_text(note.minute)} {note.event.text()}")

  // Bus 3 takes 24 of Wetakeiya's 46, and the Hulan gauge is down from 20:10 to 22:20.
  expect lines == [
    "18:00 Wetakeiya is warned to gather.",
    "18:00 Bus 1 is sent to take 31 from Wetakeiya to Temple hall.",
    "18:00 Bus 1 is called off.",
    "18:00 Bus 3 is sent to take 24 from Wetakeiya to Tea factory.",
    "18:40 Bus 3 is rerouted to Central school.",
    "19:26 Bus 3 brings 24 from Wetakeiya to Central school.",
    "20:10 The Hulan Oya gauge has stopped reporting.",
    "22:20 The Hulan Oya gauge is reporting again.",
    "23:46 Kurinjimalai is cut off, with 72 at home.",
    "01:05 Mihingala is cut off, with 48 at home.",
    "02:32 Wetakeiya is cut off, with 22 at home.",
    "03:46 Ihalakele is cut off, with 44 at home.",
  ]
}
