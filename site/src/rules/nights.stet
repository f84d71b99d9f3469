// The nights that a team can practice on.
import json { Json }
import random
import ./clock { Minute }
import ./district { Gauge }

// A storm is heaviest at its center and at its peak, and fades to nothing at `reach` from the one
// and `fade` minutes from the other. Its rain is in millimeters an hour.
pub data Storm { x: Int, y: Int, reach: Int, peak: Minute, fade: Int, rain: Int }

pub data Outage { gauge: Gauge, from: Minute, until: Minute = clock.dawn + 1 }

pub data Script {
  title: Text,
  briefing: Text,
  // The millimeters of rain that are in the slopes at dusk.
  soaked: Int,
  // The rain that the weather office expects all night, and the rain that really falls between
  // storms.
  outlook: Int,
  steady: Int,
  storms: List<Storm>,
  outages: List<Outage>,
}

pub type Seed = Int where 1 <= it <= 9999, "Choose a number from 1 to 9999."

pub type Night = long_rain | silent_ridge | cloudburst | numbered(Seed)
pub Night is Json

pub const set_nights: List<Night> = [:long_rain, :silent_ridge, :cloudburst]

pub fn Night.script(self) -> Script {
  match self {
    :long_rain => long_rain
    :silent_ridge => silent_ridge
    :cloudburst => cloudburst
    :numbered(seed) => draw(seed)
  }
}

const long_rain = Script {
  title: "The long rain",
  briefing: "Steady rain, heaviest over the tea estate. There's time for everyone if no bus stands idle.",
  soaked: 90,
  outlook: 11,
  steady: 8,
  storms: [
    Storm { x: 880, y: 170, reach: 420, peak: 230, fade: 260, rain: 20 },
    Storm { x: 380, y: 180, reach: 380, peak: 380, fade: 260, rain: 20 },
  ],
  outages: [Outage { gauge: :hulan, from: 130, until: 260 }],
}

const silent_ridge = Script {
  title: "The silent ridge",
  briefing: "The gauges in the west are on failing batteries. What they don't report still falls.",
  soaked: 95,
  outlook: 11,
  steady: 9,
  storms: [
    Storm { x: 150, y: 300, reach: 330, peak: 260, fade: 170, rain: 50 },
    Storm { x: 700, y: 150, reach: 420, peak: 400, fade: 260, rain: 18 },
  ],
  outages: [Outage { gauge: :west, from: 80 }, Outage { gauge: :kalu, from: 150, until: 420 }],
}

const cloudburst = Script {
  title: "Cloudburst",
  briefing: "The outlook is mild, and it's wrong. You may not get everyone out.",
  soaked: 105,
  outlook: 9,
  steady: 8,
  storms: [
    Storm { x: 420, y: 200, reach: 380, peak: 190, fade: 140, rain: 50 },
    Storm { x: 850, y: 260, reach: 380, peak: 250, fade: 140, rain: 50 },
  ],
  outages: [Outage { gauge: :estate, from: 190 }, Outage { gauge: :peak, from: 160, until: 300 }],
}

fn draw(seed: Seed) -> Script {
  var rng = random.new(seed)
  soaked = rng.between(80, 110)
  steady = rng.between(7, 10)
  storms = List.filled_by(rng.between(2, 3), _ => draw_storm(edit rng))
  outages = rng.sample(Gauge.all, 2).map(gauge => draw_outage(gauge, edit rng))
  Script {
    title: "Night {seed}",
    briefing: "Storms and failures that nobody has seen. The same number always gives the same night.",
    soaked,
    outlook: steady + 3,
    steady,
    storms,
    outages,
  }
}

fn draw_storm(edit rng: random.Rng) -> Storm {
  Storm {
    x: rng.between(60, 900),
    y: rng.between(80, 380),
    reach: rng.between(340, 460),
    peak: rng.between(170, 470),
    fade: rng.between(140, 240),
    rain: rng.between(20, 38),
  }
}

fn draw_outage(gauge: Gauge, edit rng: random.Rng) -> Outage {
  from = rng.between(60, 300)
  Outage { gauge, from, until: from + rng.between(120, 600) }
}

test "a number always gives the same night, and the next one gives another" {
  expect draw(7) == draw(7) and draw(7).storms != draw(8).storms
}
