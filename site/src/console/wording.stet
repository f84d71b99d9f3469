// Phrases that more than one panel uses.
import ../rules/clock { Minute, dawn, span_text, time_text }
import ../rules/district { Gauge, Road, Threat }
import ../rules/drill { Drill }
import ../rules/risk
import ../rules/routes { Margin }
import ../rules/vehicles { Vehicle }
import ../rules/ways_out { WayOut }

pub fn departure_text(drill: Drill, way: WayOut) -> Text {
  match risk.of_village(drill, way.village) {
    :clear => "Open"
    :gone => "Cut off"
    else => time_text(way.latest)
  }
}

// A post's latest safe departure.
pub fn way_back_text(drill: Drill, gauge: Gauge) -> Text {
  if ways_out.escape(gauge.post, drill.now, drill.forecast.closed) is none {
    return "{gauge.post.title} is cut off"
  }

  (latest, _) = ways_out.last_departure(gauge.post, drill.forecast.closings)
  if latest == dawn {
    "The way back stays open"
  } else {
    "Latest safe departure {time_text(latest)}"
  }
}

pub fn closing_text(drill: Drill, road: Road) -> Text {
  if road.threat is none { return "It never closes" }
  match drill.forecast.closings.times.get(road) {
    none => "Forecast to stay open"
    some(minute) if risk.of_road(drill, road) == :gone => "Closed at {time_text(minute)}"
    some(minute) => "Forecast to close at {time_text(minute)}"
  }
}

pub fn margin_text(drill: Drill, margin: Margin) -> Text {
  road = margin.road.title
  if margin.minutes > 0 { return "{span_text(margin.minutes)} to spare on {road}" }
  if drill.forecast.closed.times.has(margin.road) { return "{road} has closed" }
  "{road} may close before it's through"
}

pub fn limit_text(threat: Threat) -> Text {
  "{threat.limit} {threat.gauge.ground.unit} at {threat.gauge.title}"
}

pub fn status_text(vehicle: Vehicle, now: Minute) -> Text {
  if vehicle.travel.motion is :backing(leg) { return "Backing out of {leg.road.title}" }
  place = vehicle.travel.place.title
  match vehicle.activity(now) {
    :idle => if vehicle.travel.motion == :parked {
      "Standing by at {place}"
    } else {
      "Pulling in at {place}"
    }
    :fetching => "Empty, " + position_text(vehicle)
    :waiting => "Waiting for {place} to gather"
    :boarding => "Boarding at {place} until {time_text(vehicle.travel.free_at)}"
    :carrying => "Loaded, " + position_text(vehicle)
    :unloading => "Unloading at {place} until {time_text(vehicle.travel.free_at)}"
    :stuck => "Stopped at {place} with {vehicle.riders()?.load.people else 0} aboard"
  }
}

fn position_text(vehicle: Vehicle) -> Text {
  if vehicle.travel.motion is :driving(leg) {
    "on {leg.road.title}"
  } else {
    "at {vehicle.travel.place.title}"
  }
}
