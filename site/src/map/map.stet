// The district's map.
import extra/zoomable { Zoomable }
import ../console/wording
import ../rules/clock { time_text }
import ../rules/district { Gauge, Place, Road, Shelter, Village }
import ../rules/drill { Drill }
import ../rules/risk { Risk }
import ../rules/trips { Trip }
import ./geometry
import ./land
import ./traffic

const junctions = [Place.bo_tree, :hairpin, :kovil, :mill, :bazaar]

pub view DistrictMap(drill: Drill, proposed: [Trip] = [], on.choose: Village) {
  <div class="map">
    <Zoomable label="Map" most={4.0} fills>
      <svg
        viewBox="0 0 {geometry.width} {geometry.height}"
        role="img"
        aria-label="The district at {time_text(drill.now)}"
      >
        <land.Hills/>
        for reading in drill.forecast.readings { <land.Wetness reading={reading} now={drill.now}/> }
        for reading in drill.forecast.readings {
          <land.Rain gauge={reading.gauge} rate={reading.rate(drill.now)}/>
        }
        for road in Road.all { <RoadLine drill={drill} road={road}/> }
        for trip in proposed key trip.bus {
          <traffic.RouteLine trip={trip} now={drill.now} is_proposed/>
        }
        for vehicle in drill.fleet key vehicle.bus {
          if vehicle.trip() is some(trip) { <traffic.RouteLine trip={trip} now={drill.now}/> }
        }
        if drill.patrol.duty is :following(route) {
          <traffic.PatrolRoute route={route} now={drill.now}/>
        }
        for gauge in Gauge.all { <land.PostMark gauge={gauge}/> }

        // They keep clear of the lettering, and go under it as they slide from minute to minute.
        <traffic.Vehicles drill={drill}/>
        for road in Road.all { <ClosingTime drill={drill} road={road}/> }
        for reading in drill.forecast.readings {
          <land.GaugeMark reading={reading} now={drill.now}/>
        }
        for place in junctions { <Junction place={place}/> }
        for shelter in Shelter.all { <ShelterMark drill={drill} shelter={shelter}/> }
        for village in Village.all {
          <VillageMark drill={drill} village={village} on.choose={on.choose(village)}/>
        }
      </svg>
    </Zoomable>
  </div>
}

fn road_tip(drill: Drill, road: Road) -> Text {
  tip = "{road.title}, {road.minutes} min. {wording.closing_text(drill, road)}."
  threat = road.threat else return tip
  "{tip} Its limit is {wording.limit_text(threat)}."
}

view RoadLine(drill: Drill, road: Road) {
  <g
    class="road risk-{risk.of_road(drill, road).name}"
    class.valley={road.threat is none}
    data-road={road.name}
    data-tip={road_tip(drill, road)}
  >
    <path class="verge" d={geometry.path(road)}/>
    <path class="tar" d={geometry.path(road)}/>
  </g>
}

view ClosingTime(drill: Drill, road: Road) {
  closes = drill.forecast.closings.times.get(road) else return
  grade = risk.of_road(drill, road)
  spot = geometry.closing_spot(road)

  <g class="closing risk-{grade.name}" data-road={road.name} transform="translate({spot.text()})">
    if grade == :gone {
      <circle r="10"/>
      <path d="M -4 -4 L 4 4 M 4 -4 L -4 4"/>
    } else {
      <rect x="-23" y="-10" width="46" height="20" rx="10"/>
      <text y="4.5">{time_text(closes)}</text>
    }
  </g>
}

view Junction(place: Place) {
  <g class="junction" transform="translate({place.x} {place.y})">
    <circle r="4.5"/>
    <text x="11" y="-11">{place.title}</text>
  </g>
}

view ShelterMark(drill: Drill, shelter: Shelter) {
  inside = drill.register.shelter_tally(shelter).sheltered

  <g class="shelter" transform="translate({shelter.place.x} {shelter.place.y})">
    <path d="M -17 15 V -4 L 0 -19 L 17 -4 V 15 Z"/>
    <text class="count" y="9">"{inside}"</text>
    <text class="name" y="35">{shelter.title()}</text>
  </g>
}

// The number is those at home, and the ring fills as the village reaches shelter. A click is only a
// shortcut, since the list of villages has a button that does the same.
view VillageMark(drill: Drill, village: Village, on.choose) {
  tally = drill.register.village_tally(village)
  grade: Risk = if tally.at_home == 0 { :clear } else { risk.of_village(drill, village) }

  <g
    class="village risk-{grade.name}"
    data-village={village.name}
    role="presentation"
    on.click={on.choose()}
    transform="translate({village.place.x} {village.place.y})"
  >
    <circle class="disc" r="21"/>
    <circle
      class="ring"
      r="21"
      pathLength={tally.total()}
      stroke-dasharray="{tally.sheltered} {tally.total()}"
    />
    <text class="count" y="6">"{tally.at_home}"</text>
    <text class="name" y="-31">{village.title()}</text>
  </g>
}
