// What really falls during a night, and the part of it that the console is told.
import ./clock { Minute }
import ./district { Gauge, Road }
import ./ground { step_minutes }
import ./nights { Script, Storm }
import ./routes { Closings }

pub type Weather {
  pub readonly script: Script,
  // Each gauge's rain for each step, in millimeters an hour.
  rain: List<List<Int>>,
  pub readonly closings: Closings,
}

// A round of reports at which the patrol read a gauge.
pub data Visit { gauge: Gauge, minute: Minute }

// All that the console knows of the weather at some minute.
pub data Reports {
  now: Minute,
  soaked: Int,
  outlook: Int,
  // Each gauge's rain, up to its latest report or reading, which brings all that it had missed.
  rain: List<List<Int>>,
  // The roads that have closed so far, which the police report at once.
  closed: Closings,
  // The gauge, if any, that's down but was read by the patrol at the latest round.
  by_patrol: Gauge? = none,
}

pub fn Weather.new(script: Script) -> Weather {
  rain = Gauge.all.map(gauge => List.filled_by(ground.steps, step => rain_at(script, gauge, step)))
  closings = ground.closings(gauge => ground.levels(gauge.ground, script.soaked, rain[Int(gauge)]))
  Weather { script, rain, closings }
}

fn rain_at(script: Script, gauge: Gauge, step: Int) -> Int {
  script.steady + script.storms.sum(storm => storm_rain(storm, gauge, step * step_minutes))
}

fn storm_rain(storm: Storm, gauge: Gauge, minute: Minute) -> Int {
  squared_reach = storm.reach.pow(2)
  nearness = max(squared_reach - (gauge.x - storm.x).pow(2) - (gauge.y - storm.y).pow(2), 0)
  strength = max(storm.fade - (minute - storm.peak).abs(), 0)
  storm.rain * nearness * strength / (squared_reach * storm.fade)
}

pub fn Weather.levels(self, gauge: Gauge) -> List<F64> {
  ground.levels(gauge.ground, @script.soaked, @rain[Int(gauge)])
}

// When a road really closed, if it has by now.
pub spec fn closed_by(weather: Weather, road: Road, now: Minute) -> Minute? {
  if weather.closings.times.get(road) is some(closes) and closes <= now { closes } else { none }
}

// The gauge reported in this minute, or the patrol read it then. Every level is known at dusk.
pub spec fn was_heard(weather: Weather, gauge: Gauge, minute: Minute, visits: [Visit]) -> Bool {
  minute == 0 or visits.has(Visit { gauge, minute }) or not any outage in weather.script.outages {
    outage.gauge == gauge and outage.from <= minute < outage.until
  }
}

pub fn Weather.reports(self, now: Minute, visits: [Visit] = []) -> Reports {
  require now >= 0

  // The console hears of every road that has closed, and of none that's yet to.
  claim every road: Road { result.closed.times.get(road) == closed_by(self, road, now) }

  // It has each gauge's rain only up to a round at which that gauge reported or was read.
  claim every gauge: Gauge {
    until = result.rain[Int(gauge)].size * step_minutes
    until <= now and was_heard(self, gauge, until, visits)
  }

  var closed = @closings
  closed.times.retain((_, closes) => closes <= now)
  rain =
    Gauge.all.map(gauge => @rain[Int(gauge)][..@steps_reported(gauge, now, visits)].map(it => it))
  round = now - now % step_minutes
  by_patrol = visits.first_where(it => it.minute == round and @is_down(it.gauge, round))?.gauge
  Reports { now, soaked: @script.soaked, outlook: @script.outlook, rain, closed, by_patrol }
}

fn Weather.steps_reported(self, gauge: Gauge, now: Minute, visits: [Visit]) -> Int {
  require now >= 0
  claim 0 <= result * step_minutes <= now and was_heard(self, gauge, result * step_minutes, visits)

  var step = now / step_minutes
  while step > 0 and not @is_heard(gauge, step * step_minutes, visits) { step -= 1 }
  step
}

fn Weather.is_heard(self, gauge: Gauge, minute: Minute, visits: [Visit]) -> Bool {
  not @is_down(gauge, minute) or visits.has(Visit { gauge, minute })
}

fn Weather.is_down(self, gauge: Gauge, minute: Minute) -> Bool {
  @script.outages.any(outage => outage.gauge == gauge and outage.from <= minute < outage.until)
}
