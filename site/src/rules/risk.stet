// How near a road or a village is to being lost, in the grades that the console colors by.
import ./district { Road, Village }
import ./drill { Drill }

// Something is `presumed` lost when its forecast time has passed but nobody has seen it close.
pub type Risk = clear | later | soon | urgent | presumed | gone

pub table by_time_left(minutes: Int) -> Risk {
  ..=-1    => :presumed
  0..=59   => :urgent
  60..=179 => :soon
  else     => :later
}

pub fn of_road(drill: Drill, road: Road) -> Risk {
  if drill.forecast.closed.times.has(road) { return :gone }
  closes = drill.forecast.closings.times.get(road) else return :clear
  by_time_left(closes - 1 - drill.now)
}

pub fn of_village(drill: Drill, village: Village) -> Risk {
  if drill.cut_off.has(village) { return :gone }
  way = drill.forecast.way_out(village)
  if way.stays_open() { :clear } else { by_time_left(way.latest - drill.now) }
}

expect [-1, 0, 59, 60, 179, 180].map(by_time_left)
  == [Risk.presumed, :urgent, :urgent, :soon, :soon, :later]

test "a village runs through the grades as its last departure comes and goes" {
  var running = Drill(:long_rain)
  var grades = List<Risk>()
  while not running.is_over() {
    grade = of_village(running, :kurinjimalai)
    if not grades.has(grade) { grades.push(grade) }
    running.tick()
  }

  expect grades == [Risk.later, :soon, :urgent, :presumed, :gone]
  expect of_road(running, :line_rooms) == :gone and of_road(running, :high_street) == :clear
}

test "a road is presumed lost from the minute that it's forecast to close" {
  var running = Drill(:silent_ridge)
  var presumed = 0
  while not running.is_over() {
    for road, closes in running.forecast.closings.times {
      if running.forecast.closed.times.has(road) { continue }
      expect (of_road(running, road) == :presumed) == (closes <= running.now)
      if closes == running.now { presumed += 1 }
    }

    running.tick()
  }

  expect presumed > 0
}
