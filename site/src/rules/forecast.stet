// The console's forecast. It's made from the reports alone, so it can be wrong.
import ./clock { Minute }
import ./district { Gauge, Village }
import ./ground { step_minutes }
import ./routes { Closings }
import ./ways_out { WayOut }
import ./weather { Reports }

// The last half hour's rain is expected to go on for an hour and a half.
const recent_steps = 3
const lasting_steps = 9

pub data Reading {
  key gauge: Gauge,
  // The rain and the levels for the whole night: reported, then assumed, and then forecast.
  rain: List<Int>,
  levels: List<F64>,
  last_report: Minute,
  is_silent: Bool,
  // It's down, and would be silent without the patrol.
  is_by_patrol: Bool,
}

pub data Forecast {
  readings: List<Reading>,
  closings: Closings,
  // The roads that are known to have closed.
  closed: Closings,
  ranking: List<WayOut>,
}

pub fn Forecast.new(reports: Reports) -> Forecast {
  // No forecast ever reopens a road that has been reported closed.
  claim every road, closes in reports.closed.times { result.closings.times.get(road) == closes }
  claim identical(result.closed, reports.closed)
  claim every reading in result.readings {
    reading.last_report == reports.rain[Int(reading.gauge)].size * step_minutes
  }

  claim identical(result.ranking, ways_out.rank(result.closings))

  readings = Gauge.all.map(gauge => read_gauge(reports, gauge))
  var closings = ground.closings(gauge => readings[Int(gauge)].levels)
  for road, closes in reports.closed.times { closings.times[road] = closes }
  Forecast { readings, closings, closed: reports.closed, ranking: ways_out.rank(closings) }
}

fn read_gauge(reports: Reports, gauge: Gauge) -> Reading {
  reported = reports.rain[Int(gauge)].size
  rain = expected_rain(reports, gauge)
  var levels = ground.levels(gauge.ground, reports.soaked, rain[..reported])
  for step in reported..ground.steps {
    level = ground.next_level(gauge.ground, levels[step], rain[step])
    levels.push(max(level, least_level(reports.closed, gauge, step)))
  }

  is_silent = reported < reports.now / step_minutes
  is_by_patrol = reports.by_patrol == gauge
  Reading { gauge, rain, levels, last_report: reported * step_minutes, is_silent, is_by_patrol }
}

fn expected_rain(reports: Reports, gauge: Gauge) -> List<Int> {
  // Silence is no news, so it takes away none of the rain that was forecast at the last report.
  claim every step, rate in until_dawn(reports.rain[Int(gauge)], reports.outlook) {
    result[step] >= rate
  }

  claim if reports.rain[Int(gauge)].size == reports.now / step_minutes {
    result == until_dawn(reports.rain[Int(gauge)], reports.outlook)
  }

  reported = reports.rain[Int(gauge)]
  var so_far = reported
  for step in reported.size..reports.now / step_minutes { so_far.push(assumed_rain(reports, step)) }

  guessed = until_dawn(so_far, reports.outlook)
  at_last_report = until_dawn(reported, reports.outlook)
  List.filled_by(at_last_report.size, step => max(guessed[step], at_last_report[step]))
}

// The rain so far, and then what's forecast from it for the rest of the night.
fn until_dawn(so_far: List<Int>, outlook: Int) -> List<Int> {
  recent = so_far[max(so_far.size - recent_steps, 0)..]
  lasting = max(recent.sum() / max(recent.size, 1), outlook)
  var rain = so_far
  rain.grow_by(min(lasting_steps, ground.steps - rain.size), lasting)
  rain.grow_by(ground.steps - rain.size, outlook)
  rain
}

// The rain that's assumed at a silent gauge: a quarter more than the worst that's known anywhere.
fn assumed_rain(reports: Reports, step: Int) -> Int {
  claim result >= reports.outlook
  claim every rain in reports.rain {
    if rain.get(step) is some(rate) { result >= rate }
  }

  var worst = max(reports.outlook, 0)
  for rain in reports.rain { worst = max(worst, rain.get(step) else 0) }
  worst + worst / 4
}

// A road that closes shows that its gauge has reached that limit, even if the gauge can't say so.
fn least_level(closed: Closings, gauge: Gauge, step: Int) -> F64 {
  var least = 0
  for road, closes in closed.times {
    threat = road.threat else continue
    if threat.gauge == gauge and closes / step_minutes == step { least = max(least, threat.limit) }
  }

  F64(least)
}

pub fn Forecast.reading(self, gauge: Gauge) -> read Reading { @readings[Int(gauge)] }

pub fn Forecast.way_out(self, village: Village) -> WayOut {
  claim result.village == village and @ranking.has(result)

  @ranking.first_where(way => way.village == village) else panic("every village is ranked")
}

pub fn Reading.is_down(self) -> Bool { @is_silent or @is_by_patrol }

// The level and the rain as of the latest round of reports.
pub fn Reading.level(self, now: Minute) -> F64 { @levels[now / step_minutes] }
pub fn Reading.rate(self, now: Minute) -> Int { @rain[max(now / step_minutes - 1, 0)] }
