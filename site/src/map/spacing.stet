// Where to draw the buses and the jeep, so that they hide no name, no figure and no other vehicle.
import ../rules/district { Gauge, Place, Road, Shelter, Village }
import ./geometry { Point }

data Area { left: F64, top: F64, right: F64, bottom: F64 }

fn around(center: Point, across: F64, up: F64, down: F64) -> Area {
  Area {
    left: center.x - across,
    top: center.y - up,
    right: center.x + across,
    bottom: center.y + down,
  }
}

fn Area.overlaps(self, other: Area) -> Bool {
  @left < other.right and other.left < @right and @top < other.bottom and other.top < @bottom
}

// About the most room that a line of text takes, given the middle of its baseline.
fn lettering(words: Str, size: F64, middle: Point) -> Area {
  around(middle, half_width(words, size), size, 0.25 * size)
}

fn half_width(words: Str, size: F64) -> F64 { 0.31 * size * F64(words.size) }

// These follow the views in map.stet and land.stet, with the larger lettering of a small map.
fn areas_of(place: Place) -> List<Area> {
  spot = geometry.at(place)
  if Village.all.any(village => village.place == place) {
    return [around(spot, 24.0, 24.0, 24.0), lettering(place.title, 23.0, spot.moved(0.0, -31.0))]
  }

  if Shelter.all.any(shelter => shelter.place == place) {
    return [around(spot, 19.0, 21.0, 17.0), lettering(place.title, 20.0, spot.moved(0.0, 35.0))]
  }

  [lettering(place.title, 13.0, spot.moved(11.0 + half_width(place.title, 13.0), -11.0))]
}

fn areas_for(gauge: Gauge) -> List<Area> {
  [
    around(Point { x: F64(gauge.x), y: F64(gauge.y) }, 42.0, 51.0, 47.0),
    around(geometry.flag(gauge.post).moved(-6.0, 0.0), 8.0, 21.0, 0.0),
  ]
}

const fixed_areas: List<Area> = Place.all.flat_map(areas_of) + Gauge.all.flat_map(areas_for)

// A parked vehicle keeps off the roads that can close, where it would look stuck once one had.
const road_areas: List<Area> = Road.all
  .filter(road => road.threat is not none)
  .flat_map(
    road => List.filled_by(41, i => around(geometry.along(road, F64(i) / 40.0), 6.0, 6.0, 6.0))
  )

// Where a vehicle would be drawn if nothing were in the way.
pub data Position { spot: Point, is_parked: Bool = false }

// It's then nudged to the nearest room beside the place, which is on the right if that's as near.
pub fn parked_at(place: Place) -> Position {
  Position { spot: geometry.at(place).moved(12.0, 0.0), is_parked: true }
}

fn vehicle_at(spot: Point) -> Area { around(spot, 20.0, 13.0, 14.0) }

// The moves that a vehicle can be given, shortest first.
const nudges: List<Point> = List
  .filled_by(41 * 41, i => (i % 41 - 20, i / 41 - 20))
  .sorted_by(((across, down)) => across * across + down * down)
  .map(((across, down)) => Point { x: F64(across * 6), y: F64(down * 6) })

// The shortest move that takes each vehicle in turn into the clear. `timed` are the roads that have
// a closing time on them.
pub fn nudges_for(positions: [Position], timed: [Road]) -> List<Point> {
  var taken = fixed_areas + timed.map(road => around(geometry.closing_spot(road), 32.0, 15.0, 15.0))
  var found = List<Point>()
  for Position { spot, is_parked } in positions {
    nudge = nudges.first_where(it => {
      area = vehicle_at(spot.moved(it.x, it.y))
      is_clear(area, taken) and (not is_parked or is_clear(area, road_areas))
    }) else panic("there's room near every road")

    taken.push(vehicle_at(spot.moved(nudge.x, nudge.y)))
    found.push(nudge)
  }

  found
}

fn is_clear(area: Area, taken: [Area]) -> Bool {
  area.left >= 0.0
    and area.top >= 0.0
    and area.right <= F64(geometry.width)
    and not taken.any(it => it.overlaps(area))
}

test "a vehicle on an open stretch of road stays where it is" {
  expect nudges_for([Position { spot: geometry.along(:valley_west, 0.5) }], [])
    == [Point { x: 0.0, y: 0.0 }]
}

test "there's room for all four vehicles close to every minute of every road" {
  set_time_limit(120s)
  road = each(Road.all)
  for minute in 0..=road.minutes {
    spot = geometry.along(road, F64(minute) / F64(road.minutes))
    lengths = nudges_for(
      List.filled(4, Position { spot }),
      Road.all.filter(it => it.threat is not none),
    ).map(it => (it.x * it.x + it.y * it.y).sqrt())
    expect lengths[0] <= 66.0 and lengths[3] <= 100.0
  }
}

test "there's room for all four vehicles to park close to every place" {
  position = parked_at(each(Place.all))
  moves = nudges_for(List.filled(4, position), Road.all.filter(it => it.threat is not none))
  expect moves.all(it => (it.x * it.x + it.y * it.y).sqrt() <= 100.0)
}

test "no parked vehicle touches a road that can close, and the first is right beside its place" {
  place = each(Place.all)
  threatened = Road.all.filter(it => it.threat is not none)
  position = parked_at(place)
  drawn = nudges_for(List.filled(4, position), each(threatened, []))
    .map(it => position.spot.moved(it.x, it.y))
  expect vehicle_at(drawn[0]).overlaps(around(geometry.at(place), 45.0, 45.0, 45.0))
  for road in threatened {
    for i in 0..=200 {
      tar = around(geometry.along(road, F64(i) / 200.0), 2.0, 2.0, 2.0)
      expect not drawn.any(it => vehicle_at(it).overlaps(tar))
    }
  }
}
