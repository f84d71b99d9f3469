import ./clock { time_text }
import ./district { Road }
import ./nights { Night, Seed }
import ./playing { at, closing }
import ./weather { Weather }

// It's an hour after dusk, and 30 mm an hour has fallen on every gauge but the west one.
fn after_an_hour(west_rain: List<Int>, closed: Closings = Closings {}) -> Forecast {
  rain = Gauge.all.map(gauge => if gauge == :west { west_rain } else { List.filled(6, 30) })
  Forecast(Reports { now: 60, soaked: 100, outlook: 6, rain, closed })
}

test "recent rain goes on for an hour and a half, and then the outlook takes over" {
  // The peak has 130 mm now and 175 mm at minute 150. From then it gains 1 mm each step.
  times = after_an_hour(List.filled(6, 0)).closings.times
  expect times.get(:ridge) == 100 and times.get(:bends) == 400 and not times.has(:quarry)
}

test "the recent rain is the last three reports, or as many as there have been" {
  expect after_an_hour([90, 90, 90, 10, 20, 60]).reading(:west).rain[6] == 30
  rain = Gauge.all.map(_ => List.filled(1, 24))
  early = Forecast(Reports { now: 10, soaked: 0, outlook: 6, rain, closed: Closings {} })
  expect early.reading(:west).rain[..11] == List.filled(10, 24) + [6]
}

test "a lull isn't trusted to last" {
  west = after_an_hour(List.filled(6, 0)).reading(:west)
  expect not west.is_silent and west.level(60) == 100.0 and west.level(120) == 106.0
}

test "a silent gauge is given a quarter more than the worst rain elsewhere" {
  west = after_an_hour([0, 0]).reading(:west)
  expect west.is_silent and west.last_report == 20
  expect west.rain[..7] == [0, 0, 37, 37, 37, 37, 37]
}

test "a silent gauge keeps the rain that was forecast at its last report, wherever that's more" {
  // That was 60 for nine steps. The guess is 37 for the four that it has missed, and nine more.
  expect after_an_hour([60, 60]).reading(:west).rain[..16]
    == List.filled(11, 60) + List.filled(4, 37) + [6]
}

test "when every gauge is silent, the outlook stands in" {
  rain = Gauge.all.map(_ => List<Int>())
  found = Forecast(Reports { now: 30, soaked: 0, outlook: 12, rain, closed: Closings {} })
  expect found.reading(:kalu).rate(30) == 15
}

test "a road that closes under a silent gauge brings its neighbors' times forward" {
  closed = closing([(:cutting, 55)])
  expect not after_an_hour([0, 0]).closings.times.has(:jak_grove)

  // The slope must have had 190 mm by minute 60, and 30 more take 48 minutes at 37 an hour.
  times = after_an_hour([0, 0], closed: closed).closings.times
  expect times.get(:cutting) == 55 and times.get(:pilgrims) == 108
}

test "by dawn, the forecast agrees with what happened on every gauge that reports" (seed: Seed) {
  real = Weather(Night.numbered(seed).script())
  for reading in Forecast(real.reports(clock.dawn)).readings {
    expect reading.is_silent or reading.levels == real.levels(reading.gauge)
  }
}

test "Low bridge is still forecast to close once Hulan Oya has fallen silent on night 242" {
  real = Weather(Night.numbered(242).script())

  for now in at(21, 50)..=at(22, 30) by 10 {
    found = Forecast(real.reports(now))
    expect found.reading(:hulan).is_silent == (now > at(21, 50))
    expect found.closings.times.get(:low_bridge).map(time_text) == "22:43"
  }

  expect real.closings.times.get(:low_bridge).map(time_text) == "22:34"
}

test "Wetakeiya's last departure isn't put off by the Tea estate's silence on night 69" {
  real = Weather(Night.numbered(69).script())

  expect [at(22, 0), at(22, 10), at(22, 20), at(22, 30)].map(
    now => time_text(Forecast(real.reports(now)).way_out(:wetakeiya).latest)
  ) == ["23:08", "23:08", "23:08", "23:05"]
}

test "while a gauge is silent, none of its roads is forecast to close later than at its last report" (
  seed: Seed,
) {
  set_time_limit(120s)
  real = Weather(Night.numbered(seed).script())

  // The drill makes a forecast at each round of reports, and at each closure.
  minutes =
    List.filled_by(ground.steps + 1, step => step * step_minutes) + real.closings.times.values()
  forecasts = Map.of(minutes, now => (now, Forecast(real.reports(now))))
  for _, found in forecasts {
    for reading in found.readings {
      if not reading.is_silent { continue }
      for (road, _) in reading.gauge.limits() {
        was = forecasts[reading.last_report].closings.times.get(road) else continue
        expect found.closed.times.has(road)
          or (found.closings.times.get(road) is some(closes) and closes <= was)
      }
    }
  }
}
