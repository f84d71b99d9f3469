// The villages, in the order that their last ways out may close.
import icons { Icon }
import ../rules/clock { span_text, time_text }
import ../rules/district { Village }
import ../rules/risk { Risk }
import ../rules/ways_out { WayOut }
import ../session
import ./order_form
import ./parts { PeopleBar }
import ./wording

pub view Villages() {
  <section class="villages" aria-labelledby="villages-title">
    <header class="panel-title">
      <h2 id="villages-title">"Villages"</h2><p>"Latest safe departure"</p>
    </header>
    <ol>
      for way in session.current.forecast.ranking { <VillageRow way={way}/> }
    </ol>
  </section>
}

view VillageRow(way: WayOut) {
  live tally = session.current.register.village_tally(way.village)
  live grade = risk.of_village(session.current, way.village)
  live is_empty = @tally.at_home == 0
  live is_cleared = @tally.sheltered == @tally.total()

  <li
    class="risk-{@grade.name}"
    class.empty-village={@is_empty}
    class.cleared={@is_cleared}
    data-village={way.village.name}
  >
    <div class="line">
      <h3>{way.village.title()}</h3>
      <strong class="latest time">{wording.departure_text(session.current, way)}</strong>
    </div>
    <div class="line detail">
      <span class="tally">
        if @is_cleared { <Icon name={icons.check}/> }
        "{@tally.at_home} at home"
        if @tally.traveling > 0 { ", {@tally.traveling} traveling" }
        if @tally.sheltered > 0 { ", {@tally.sheltered} sheltered" }
      </span>
      if not @is_empty {
        <span class="left time">{time_left_text(way, @grade)}</span>
      }
    </div>
    <PeopleBar tally={@tally} whole={@tally.total()}/>
    if not @is_empty and @grade != :gone {
      <div class="line detail">
        <Prospect way={way}/>
        <Warning village={way.village}/>
        <button
          class="small icon"
          aria-label="Send a bus to {way.village.title()}"
          data-tip="Send a bus"
          on.click={order_form.open_for_village(way.village)}
        >
          <Icon name={icons.bus}/>
        </button>
      </div>
    }
  </li>
}

fn time_left_text(way: WayOut, grade: Risk) -> Text {
  match grade {
    :clear => "forecast until dawn"
    :gone => ""
    :presumed => "has passed"
    else => "in {span_text(way.latest - session.current.now)}"
  }
}

// What will cut a village off, and whether the plan gets everyone out first.
view Prospect(way: WayOut) {
  left = session.plan.outcome.village_tally(way.village).at_home
  booked = session.current.register.people_booked(way.village)

  <p class="prospect">
    if way.bottleneck is some(road) {
      <span class="bottleneck">"Via {road.title}"</span>
      if left == 0 {
        <span class="coverage">"The plan clears it"</span>
      } else {
        <span class="coverage short">"The plan leaves {left}"</span>
      }
    } else if booked > 0 {
      "{booked} booked on a bus"
    } else {
      "No bus is planned"
    }
  </p>
}

view Warning(village: Village) {
  ready = session.current.ready_at(village)

  if not session.current.warnings.has(village) {
    <button
      class="small"
      class.due={session.plan.advice.has(:warn(village))}
      aria-label="Warn {village.title()}"
      data-tip="They need {village.gathering} min to gather"
      on.click={session.give(:warn(village))}
    >
      <Icon name={icons.megaphone}/>"Warn"
    </button>
  } else if ready > session.current.now {
    <span class="gathering time">"Ready {time_text(ready)}"</span>
  } else {
    <span class="gathering">"Gathered"</span>
  }
}
