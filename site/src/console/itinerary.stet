// A trip in words: who goes where, when, and with how much time to spare.
import ../rules/clock { Minute, time_text }
import ../rules/district { Bus, Gauge }
import ../rules/drill { Drill }
import ../rules/filling { Filling }
import ../rules/patrol
import ../rules/routes { Route }
import ../rules/trips { Trip }
import ./wording

pub view Itinerary(drill: Drill, trip: Trip, shows_roads: Bool = false) {
  <div class="itinerary">
    <p class="who">
      <strong>"{trip.load.people}"</strong>" from {trip.village.title()} to {trip.shelter.title()}"
    </p>
    <p class="when time">{times_text(trip)}</p>
    if shows_roads { <TripRoads trip={trip}/> }
    <Spare drill={drill} bus={trip.bus} trip={trip}/>
  </div>
}

fn times_text(trip: Trip) -> Text {
  arrives = time_text(trip.delivery.arrives)
  pickup = trip.pickup else return "Arrives {arrives}"
  "Boards {time_text(pickup.boards)}–{time_text(trip.delivery.departs)}, arrives {arrives}"
}

// What filling up a bus would come to. Its roads are given only if they'd change.
pub view FillingTerms(drill: Drill, offer: Filling) {
  trip = offer.trip
  present = drill.vehicle(trip.bus).trip() else return
  ahead = present.legs().filter(leg => leg.enters >= drill.now)
  (leaves, arrives) = (time_text(trip.delivery.departs), time_text(trip.delivery.arrives))

  <div class="itinerary">
    <p class="who">"Could take "<strong>"{offer.more}"</strong>" more"</p>
    <p class="when time">"Would leave {leaves}, arrive {arrives}"</p>
    if trip.legs().map(leg => leg.road) != ahead.map(leg => leg.road) { <TripRoads trip={trip}/> }
    <Spare drill={drill} bus={trip.bus} trip={trip}/>
  </div>
}

// The patrol's route, which is to a gauge's post, or else back to a shelter.
pub view Journey(route: Route, gauge: Gauge?, now: Minute) {
  <div class="itinerary">
    if gauge is some(it) {
      <p class="who">"To {route.to.title}, to read {it.title}"</p>
      <p class="when time">
        "Arrives {time_text(route.arrives)}, first reading {time_text(patrol.first_round(now, route.arrives))}"
      </p>
    } else {
      <p class="who">"Back to {route.to.title}"</p>
      <p class="when time">"Arrives {time_text(route.arrives)}"</p>
    }
    <Roads label="Goes" route={route}/>
  </div>
}

view TripRoads(trip: Trip) {
  if trip.pickup is some(pickup) { <Roads label="In" route={pickup.approach}/> }
  <Roads label="Out" route={trip.delivery}/>
}

view Roads(label: Str, route: Route) {
  if not route.legs.is_empty() {
    <p class="roads">"{label} by {route.legs.map(leg => leg.road.title).join(", ")}"</p>
  }
}

// With less time than this to spare, one heavier report could close the route.
const tight_minutes = 30

pub view Spare(drill: Drill, bus: Bus, trip: read Trip?) {
  for margin in drill.vehicle(bus).time_to_spare(trip, drill.now, drill.forecast.closings)
      key margin.road {
    <p
      class="spare"
      class.tight={margin.minutes < tight_minutes}
      class.failing={margin.minutes <= 0}
    >
      {wording.margin_text(drill, margin)}
    </p>
  }
}
