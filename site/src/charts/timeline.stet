// The night from dusk to dawn: the buses' and the patrol's trips, against each village's last
// departure.
import widgets/list_keys
import ../rules/clock { Minute, dawn, time_text }
import ../rules/district { Bus }
import ../rules/drill { Drill }
import ../rules/journal { Stint }
import ../rules/patrol
import ../rules/risk
import ../rules/schedule
import ../rules/trips { Trip }
import ../rules/vehicles { Activity }
import ../rules/ways_out { WayOut }

// Villages whose times are close would overlap, so their names take turns on this many lines.
const name_lines = 4

table activity_title(activity: Activity) -> Str {
  :idle      => "Standing by"
  :fetching  => "Driving empty"
  :waiting   => "Waiting"
  :boarding  => "Boarding"
  :carrying  => "Driving loaded"
  :unloading => "Unloading"
  :stuck     => "Stopped"
}

fn percent(minutes: Int) -> F64 { (F64(minutes) * 10000.0 / F64(dawn)).round() / 100.0 }

pub view Timeline(drill: Drill, planned: [Trip] = []) {
  <div class="timeline">
    <div class="field">
      for hour in 0..=12 {
        <span class="hour time" class.odd={hour % 2 == 1} style.left="{percent(hour * 60)}%">
          {time_text(hour * 60)}
        </span>
      }
      <div class="deadlines">
        for i, way in drill.forecast.ranking key way.village {
          if not way.stays_open() {
            <Deadline drill={drill} way={way} line={i % name_lines}/>
          }
        }
      </div>
      for bus in Bus.all { <BusRow drill={drill} bus={bus} planned={planned}/> }
      <PatrolRow drill={drill}/>
      <span class="now" style.left="{percent(drill.now)}%"></span>
    </div>
    <Key has_plan={not planned.is_empty()}/>
  </div>
}

view Deadline(drill: Drill, way: WayOut, line: Int) {
  is_empty = drill.register.village_tally(way.village).at_home == 0

  <span
    class="deadline risk-{risk.by_time_left(way.latest - drill.now).name}"
    class.met={is_empty}
    class.late-in-night={way.latest > dawn * 3 / 4}
    style.left="{percent(way.latest)}%"
    style.top="{line * 14}px"
  >
    <span class="time">"{way.village.title()} {time_text(way.latest)}"</span>
  </span>
}

view BusRow(drill: Drill, bus: Bus, planned: [Trip]) {
  settled = schedule.settled(drill, bus)
  busy_until = settled.last()?.until else 0
  later = planned_after(planned, bus, busy_until)
  bars = (settled + later).filter(stint => stint.activity is not :idle | :unloading)
  boardings = bars.filter(stint => stint.activity == :boarding)

  <div class="lane bus-{bus.name}" role="group" aria-label={bus.title()}>
    <span class="lane-name" aria-hidden="true">{bus.title()}</span>
    for i, stint in bars key i {
      <Bar
        lane={bus.name}
        title={activity_title(stint.activity)}
        from={stint.from}
        until={stint.until}
        position={i}
        count={bars.size}
        class="stint is-{stint.activity.name}"
        class.planned={stint.from >= busy_until}
      />
    }

    // Each village's name has the room up to the next one.
    for i, stint in boardings key i {
      <span
        class="whence"
        class.planned={stint.from >= busy_until}
        style.left="{percent(stint.from)}%"
        style.width="{percent((boardings.get(i + 1)?.from else dawn) - stint.from)}%"
      >
        {stint.village?.place.title else ""}
      </span>
    }
  </div>
}

// This leaves out a reroute that's only proposed, or a trip that's to follow a call-off, which
// would cover the trip that it replaces.
fn planned_after(planned: [Trip], bus: Bus, minute: Minute) -> List<Stint> {
  planned
    .filter(trip => trip.bus == bus)
    .map(schedule.stints_of)
    .filter(stints => stints.all(stint => stint.from >= minute))
    .flat_map(stints => stints)
}

view PatrolRow(drill: Drill) {
  bars = schedule.of_patrol(drill).filter(stint => stint.activity != :idle)
  stays = bars.filter(stint => stint.activity is :reading(_))

  <div class="lane patrol" role="group" aria-label="Patrol">
    <span class="lane-name" aria-hidden="true">"Patrol"</span>
    for i, stint in bars key i {
      <Bar
        lane="patrol"
        title={patrol_title(stint.activity)}
        from={stint.from}
        until={stint.until}
        position={i}
        count={bars.size}
        class="stint {patrol_look(stint.activity)}"
      />
    }
    for i, stint in stays key i {
      :reading(gauge) = stint.activity else continue
      <span
        class="whence"
        style.left="{percent(stint.from)}%"
        style.width="{percent((stays.get(i + 1)?.from else dawn) - stint.from)}%"
      >
        {gauge.title}
      </span>
    }
  </div>
}

fn patrol_title(activity: patrol.Activity) -> Text {
  match activity {
    :idle => "Standing by"
    :driving => "Driving"
    :reading(gauge) => "At the post for {gauge.title}"
    :stopped => "Stopped"
  }
}

table patrol_look(activity: patrol.Activity) -> Literal {
  :idle       => "is-idle"
  :driving    => "is-fetching"
  :reading(_) => "is-reading"
  :stopped    => "is-stuck"
}

// Tab stops at each lane's first bar, and the arrow keys lead to its others.
view Bar(lane: Str, title: Str, from: Minute, until: Minute, position: Size, count: Size, ...span) {
  label = "{title}, {time_text(from)}–{time_text(until)}"

  <span
    id="bar-{lane}-{position}"
    role="img"
    aria-label={label}
    tabindex={if position == 0 { 0 } else { -1 }}
    on.keydown={
      move = list_keys.move_for(event.key, :row) else return
      next = list_keys.item_after(move, position, count, :stop, _ => true) else return
      event.prevent_default()
      Window.focus("bar-{lane}-{next}")
    }
    style.left="{percent(from)}%"
    style.width="{percent(until - from)}%"
    data-tip={label}
    ...
  ></span>
}

view Key(has_plan: Bool) {
  <ul class="key bus-one">
    for activity in [Activity.fetching, :waiting, :boarding, :carrying, :stuck] {
      <li><span class="stint is-{activity.name}"></span>{activity_title(activity)}</li>
    }
    <li><span class="stint is-reading"></span>"At a post"</li>
    if has_plan {
      <li><span class="stint is-carrying planned"></span>"Only planned"</li>
    }
  </ul>
}
