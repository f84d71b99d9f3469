// The shapes of the map's hills and roads.
import ../rules/district { Place, Road, Village }

pub const width = 960
pub const height = 640

const turn = 6.283185307179586

pub data Point { x: F64, y: F64 }

pub fn Point.text(self) -> Text { "{@x.to_fixed(1)} {@y.to_fixed(1)}" }

pub fn Point.moved(self, across: F64, down: F64) -> Point { Point { x: @x + across, y: @y + down } }

pub fn at(place: Place) -> Point { Point { x: F64(place.x), y: F64(place.y) } }

// The foot of a post's flag, which stands clear of a village's circle.
pub fn flag(post: Place) -> Point {
  is_village = Village.all.any(village => village.place == post)
  Point { x: F64(post.x) - if is_village { 31.0 } else { 13.0 }, y: F64(post.y) + 4.0 }
}

pub fn line_through(points: [Point]) -> Text {
  "M " + points.map(point => point.text()).join(" L ")
}

// The point that's this share of the way along a road. A slower road winds more.
pub fn along(road: Road, share: F64) -> Point {
  (start, end) = (at(road.start), at(road.end))
  (across, down) = (end.x - start.x, end.y - start.y)
  length = (across * across + down * down).sqrt()
  bends = if road.threat is none { 1.0 } else { F64(road.minutes) / 5.0 }
  sway = 9.0 * (turn * share / 2.0).sin() * (turn * bends * share + F64(Int(road))).sin() / length
  Point { x: start.x + across * share - down * sway, y: start.y + down * share + across * sway }
}

// Where a road's closing time goes. The middle of the pluckers' track is too near the estate's
// gauge.
pub fn closing_spot(road: Road) -> Point {
  along(road, if road == :pluckers { 0.64 } else { 0.5 })
}

const road_paths: List<Text> =
  Road.all.map(road => line_through(List.filled_by(41, i => along(road, F64(i) / 40.0))))

pub fn path(road: Road) -> Str { road_paths[Int(road)] }

data Hill { x: F64, y: F64, radius: F64, contours: Int }

const hills = [
  Hill { x: 70.0, y: 130.0, radius: 290.0, contours: 8 },
  Hill { x: 90.0, y: 330.0, radius: 190.0, contours: 5 },
  Hill { x: 470.0, y: 70.0, radius: 270.0, contours: 9 },
  Hill { x: 480.0, y: 330.0, radius: 175.0, contours: 4 },
  Hill { x: 880.0, y: 110.0, radius: 270.0, contours: 8 },
  Hill { x: 900.0, y: 320.0, radius: 190.0, contours: 5 },
]

fn contour(hill: Hill, level: Int) -> Text {
  radius = hill.radius * (1.0 - F64(level) / (F64(hill.contours) + 0.3))
  drift = hill.x + hill.y + F64(level) * 0.22
  points = List.filled_by(72, i => {
    angle = turn * F64(i) / 72.0
    reach = radius * (1.0 + 0.09 * (3.0 * angle + drift).sin() + 0.05 * (7.0 * angle - drift).sin())
    Point { x: hill.x + 0.86 * reach * angle.cos(), y: hill.y + reach * angle.sin() }
  })

  line_through(points) + " Z"
}

// One outline for each height, lowest first.
pub fn contours() -> List<Text> {
  List.filled_by(
    9,
    level => hills
      .filter(hill => level < hill.contours)
      .map(hill => contour(hill, level))
      .join(" "),
  )
}

test "a road runs from its start to its end" (road: Road) {
  expect along(road, 0.0).text() == at(road.start).text()
    and along(road, 1.0).text() == at(road.end).text()
}
