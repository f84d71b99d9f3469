// The invented district: its places, its gauges and the roads that they watch.
// Positions are on a map that's 960 wide and 640 high.

pub table Place | title: Str       | x: Int | y: Int {
  ihalakele     | "Ihalakele"      | 120    | 110
  dolatenna     | "Dolatenna"      | 175    | 365
  mihingala     | "Mihingala"      | 480    | 80
  pinnagolla    | "Pinnagolla"     | 430    | 305
  nellimada     | "Nellimada"      | 570    | 425
  kurinjimalai  | "Kurinjimalai"   | 835    | 100
  wetakeiya     | "Wetakeiya"      | 875    | 325
  bo_tree       | "Bo tree"        | 205    | 235
  hairpin       | "Hairpin"        | 550    | 205
  kovil         | "Kovil"          | 750    | 245
  mill          | "Old mill"       | 765    | 435
  bazaar        | "Bazaar"         | 380    | 500
  temple        | "Temple hall"    | 135    | 550
  school        | "Central school" | 540    | 565
  factory       | "Tea factory"    | 830    | 550
}

// `gathering` is how many minutes its people need, once they're warned, to get to the bus stop.
pub table Village | place: Place  | gathering: Int {
  ihalakele       | :ihalakele    | 50
  dolatenna       | :dolatenna    | 35
  mihingala       | :mihingala    | 45
  pinnagolla      | :pinnagolla   | 40
  nellimada       | :nellimada    | 30
  kurinjimalai    | :kurinjimalai | 55
  wetakeiya       | :wetakeiya    | 35
}

pub fn Village.title(self) -> Str { @place.title }

pub table Shelter | place: Place | capacity: Size {
  temple          | :temple      | 90
  school          | :school      | 150
  factory         | :factory     | 110
}

pub fn Shelter.title(self) -> Str { @place.title }

pub table Bus | number: Int | seats: Size | depot: Place {
  one         | 1           | 32          | :temple
  two         | 2           | 32          | :school
  three       | 3           | 24          | :factory
}

pub fn Bus.title(self) -> Text { "Bus {@number}" }

// A slope's level is the rain that has soaked into it, and a stream's is its depth.
pub table Ground | unit: Str {
  slope          | "mm"
  stream         | "cm"
}

// A gauge's post is where the patrol has to stand to read it.
pub table Gauge | title: Str     | ground: Ground | post: Place | x: Int | y: Int {
  west          | "West ridge"   | :slope         | :bo_tree    | 70     | 250
  peak          | "High peak"    | :slope         | :hairpin    | 405    | 170
  lower         | "Lower slopes" | :slope         | :nellimada  | 480    | 400
  estate        | "Tea estate"   | :slope         | :wetakeiya  | 905    | 195
  kalu          | "Kalu Dola"    | :stream        | :dolatenna  | 300    | 345
  hulan         | "Hulan Oya"    | :stream        | :kovil      | 668    | 325
}

// A road closes for the rest of the night when its gauge's level reaches the limit.
pub data Threat { gauge: Gauge, limit: Int }

fn at(gauge: Gauge, limit: Int) -> Threat? { Threat { gauge, limit } }

pub type Drive = Int where 1 <= it <= 60

pub table Road | title: Str          | start: Place  | end: Place  | minutes: Drive | threat: Threat? {
  cutting      | "Ihalakele cutting" | :ihalakele    | :bo_tree    | 12             | at(:west, 190)
  ridge        | "Ridge track"       | :ihalakele    | :mihingala  | 22             | at(:peak, 150)
  jak_grove    | "Jak grove road"    | :bo_tree      | :dolatenna  | 9              | at(:west, 260)
  ford         | "Kalu ford"         | :bo_tree      | :pinnagolla | 13             | at(:kalu, 140)
  pilgrims     | "Pilgrims' road"    | :dolatenna    | :temple     | 14             | at(:west, 220)
  iron_bridge  | "Iron bridge"       | :dolatenna    | :bazaar     | 15             | at(:kalu, 200)
  bends        | "Seven bends"       | :mihingala    | :hairpin    | 11             | at(:peak, 200)
  quarry       | "Quarry road"       | :hairpin      | :pinnagolla | 10             | at(:peak, 250)
  causeway     | "Hulan causeway"    | :hairpin      | :kovil      | 12             | at(:hulan, 150)
  terraces     | "Terrace road"      | :pinnagolla   | :bazaar     | 13             | at(:lower, 220)
  cardamom     | "Cardamom lane"     | :hairpin      | :nellimada  | 15             | at(:lower, 180)
  line_rooms   | "Line rooms road"   | :kurinjimalai | :kovil      | 14             | at(:estate, 205)
  pluckers     | "Pluckers' track"   | :kurinjimalai | :wetakeiya  | 18             | at(:estate, 160)
  gorge        | "Gorge road"        | :kovil        | :mill       | 12             | at(:estate, 260)
  spur         | "Wetakeiya spur"    | :wetakeiya    | :mill       | 11             | at(:estate, 240)
  low_bridge   | "Low bridge"        | :nellimada    | :mill       | 11             | at(:hulan, 190)
  school_hill  | "School hill"       | :nellimada    | :school     | 10             | at(:lower, 250)
  valley_west  | "Valley road west"  | :temple       | :bazaar     | 10             | none
  high_street  | "High street"       | :bazaar       | :school     | 8              | none
  valley_east  | "Valley road east"  | :school       | :factory    | 13             | none
  mill_lane    | "Mill lane"         | :mill         | :factory    | 7              | none
}

pub fn Road.joins(self, from: Place, to: Place) -> Bool {
  (@start == from and @end == to) or (@start == to and @end == from)
}

// The roads that a gauge watches, each with its limit, lowest first.
pub fn Gauge.limits(self) -> List<(Road, Int)> {
  var limits = List<(Road, Int)>()
  for road in Road.all {
    if road.threat is some(threat) and threat.gauge == self { limits.push((road, threat.limit)) }
  }

  limits.sorted_by(((_, limit)) => limit)
}

expect Gauge.west.limits() == [(Road.cutting, 190), (Road.pilgrims, 220), (Road.jak_grove, 260)]
