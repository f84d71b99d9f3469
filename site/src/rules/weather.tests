import ./nights { Outage }

const downpour = Script {
  title: "",
  briefing: "",
  soaked: 100,
  outlook: 5,
  steady: 30,
  storms: [],
  outages: [Outage { gauge: :west, from: 45, until: 90 }],
}

test "even rain closes a slope's roads when their limits have fallen" {
  // The cutting takes 90 mm more, and the pilgrims' road 120.
  closings = Weather(downpour).closings.times
  expect closings.get(:cutting) == 180 and closings.get(:pilgrims) == 240

  // A stream levels off at 180 cm in this rain, which is under the iron bridge.
  expect closings.has(:ford) and not closings.has(:iron_bridge)
}

test "a gauge that's down stops at its last report, and catches up when it's back" {
  weather = Weather(downpour)
  expect [49, 89, 90].map(now => weather.reports(now).rain[Int(Gauge.west)].size) == [4, 4, 9]
  expect weather.reports(89).rain[Int(Gauge.peak)].size == 8
}

test "a storm fades with distance and with time" {
  storm = Storm { x: Gauge.west.x, y: Gauge.west.y + 100, reach: 200, peak: 60, fade: 40, rain: 40 }
  expect [20, 40, 60].map(minute => storm_rain(storm, :west, minute)) == [0, 15, 30]
  expect storm_rain(storm, :estate, 60) == 0
}
