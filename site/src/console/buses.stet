// Each bus, and the patrol: what it's doing, and what the console proposes for it.
import icons { Icon }
import ../rules/clock { time_text }
import ../rules/concerns
import ../rules/district { Bus }
import ../rules/drill { Drill }
import ../rules/filling
import ../rules/offers
import ../rules/orders { Order }
import ../rules/patrol { Patrol }
import ../rules/planner
import ../rules/vehicles { Vehicle }
import ../session
import ./itinerary { FillingTerms, Itinerary, Journey, Spare }
import ./order_form
import ./patrol_form
import ./wording

pub view Buses() {
  <section aria-labelledby="buses-title">
    <header class="panel-title"><h2 id="buses-title">"Buses"</h2></header>
    <ul>
      for vehicle in session.current.fleet key vehicle.bus { <BusCard vehicle={vehicle}/> }
    </ul>
  </section>
}

view BusCard(vehicle: Vehicle) {
  live bus = vehicle.bus
  live is_in_trouble = planner.is_in_trouble(session.current, vehicle)

  <li class="bus-{@bus.name}" class.trouble={@is_in_trouble} data-bus={@bus.name}>
    <header>
      <span class="plate" aria-hidden="true">"{@bus.number}"</span>
      <div>
        <h3>{@bus.title()}<small>" {@bus.seats} seats"</small></h3>
        <p class="doing">{wording.status_text(vehicle, session.current.now)}</p>
      </div>
      <button
        class="small icon"
        data-tip="Give your own order"
        aria-label="Give {@bus.title()} an order"
        on.click={order_form.open_for_bus(@bus)}
      >
        <Icon name={icons.pencil}/>
      </button>
    </header>
    if vehicle.trip() is some(trip) {
      <Itinerary drill={session.current} trip={trip}/>
    } else {
      <Spare drill={session.current} bus={@bus} trip={none}/>
    }
    if session.plan.advice_for(@bus) is some(order) {
      <Proposal bus={@bus} order={order} is_reroute={@is_in_trouble}/>
    } else if session.plan.next_trip(@bus) is not none
        and (@is_in_trouble or vehicle.duty == :idle) {
      <p class="remark">{awaiting_text(session.plan.advice)}</p>
    } else if session.open_concerns.first_where(it => it.is_early_way_for(@bus)) is some(concern) {
      <div class="proposal">
        <p class="remark">{concerns.summary([concern])}</p>
        <button
          class="small accept"
          aria-label="Choose who goes on {@bus.title()}"
          on.click={order_form.open_for_bus(@bus)}
        >
          "Choose who goes"
        </button>
      </div>
    } else if @is_in_trouble {
      <p class="remark">{no_way_text(vehicle)}</p>
    } else if vehicle.duty == :idle {
      <p class="remark">"The plan has no trip for it just now."</p>
    }
    <FillUp bus={@bus}/>
  </li>
}

view FillUp(bus: Bus) {
  offer = filling.offer(session.current, bus) else return

  <div class="filling">
    <FillingTerms drill={session.current} offer={offer}/>
    <button class="small" aria-label="Fill up {bus.title()}" on.click={session.give(:fill_up(bus))}>
      "Fill up"
    </button>
  </div>
}

fn awaiting_text(advice: [Order]) -> Str {
  if advice.any(order => order is :call_off(_)) {
    "Its next order depends on what another bus gives up, so settle that first."
  } else {
    "Its next order depends on another bus's reroute, so settle that first."
  }
}

fn no_way_text(vehicle: Vehicle) -> Str {
  if vehicle.duty is :stuck(_) {
    "It can't safely reach a shelter that has room."
  } else {
    "There's no other route to propose. It will drive on until a road stops it."
  }
}

// The plan may have given another bus the only households that this one could still fetch in time.
fn call_off_text(drill: Drill, bus: Bus) -> Text {
  village = drill.vehicle(bus).trip()?.village else panic("only a trip can be called off")
  most = offers.best_shelter(shelter => offers.preview(drill, bus, village, shelter))
    else return "It can no longer get in and out safely."
  "The plan has no trip for it there just now, but it could fetch {most.load.people}."
}

view Proposal(bus: Bus, order: Order, is_reroute: Bool) {
  <div class="proposal">
    if order is not :call_off(_) and session.plan.next_trip(bus) is some(trip) {
      verb = if is_reroute { "Reroute" } else { "Send" }
      <Itinerary drill={session.current} trip={trip} shows_roads={is_reroute}/>
      <button class="small accept" aria-label="{verb} {bus.title()}" on.click={session.give(order)}>
        {verb}
      </button>
    } else {
      <p class="remark">{call_off_text(session.current, bus)}</p>
      <button
        class="small accept"
        aria-label="Call off {bus.title()}"
        on.click={session.give(order)}
      >
        "Call off"
      </button>
    }
  </div>
}

pub view PatrolCard() {
  live jeep = session.current.patrol
  live is_advised_back = session.plan.advice.has(:call_back_patrol)
  live is_at_risk = session.current.is_patrol_at_risk()
  live news = concerns.of_patrol(session.current)

  <section aria-labelledby="patrol-title">
    <header class="panel-title"><h2 id="patrol-title">"Patrol"</h2></header>
    <ul>
      <li class="patrol" class.trouble={@is_at_risk} data-patrol>
        <header>
          <span class="plate" aria-hidden="true">"P"</span>
          <div>
            <h3>"Jeep"<small>" reads a gauge"</small></h3>
            <p class="doing">{patrol_status(@jeep)}</p>
          </div>
          <button
            class="small icon"
            data-tip="Send it to a gauge"
            aria-label="Give the patrol an order"
            on.click={patrol_form.open_for_patrol()}
          >
            <Icon name={icons.pencil}/>
          </button>
        </header>
        <PatrolTimes jeep={@jeep}/>
        if not @news.is_empty() { <p class="remark news">{concerns.summary(@news)}</p> }
        if @is_at_risk or (@jeep.sent_to is not none and not @jeep.is_at_shelter()) {
          <button
            class="small recall"
            class.accept={@is_advised_back}
            aria-label="Call back the patrol"
            on.click={session.give(:call_back_patrol)}
          >
            "Call back"
          </button>
        }
      </li>
    </ul>
  </section>
}

view PatrolTimes(jeep: Patrol) {
  now = session.current.now

  if jeep.duty is :following(route) {
    <Journey route={route} gauge={jeep.sent_to} now={now}/>
  }
  if jeep.gauge_at_hand() is some(gauge) {
    <p class="remark time">"Reads {gauge.title} next at {time_text(jeep.next_reading(now))}"</p>
  }
  if jeep.post_gauge() is some(gauge) {
    <p class="remark time">{wording.way_back_text(session.current, gauge)}</p>
  }
  if jeep.travel.failing_road(session.current.forecast.closings) is some(margin) {
    <p class="remark news">{wording.margin_text(session.current, margin)}</p>
  }
}

fn patrol_status(jeep: Patrol) -> Text {
  place = jeep.travel.place.title
  match jeep.travel.motion {
    :backing(leg) => "Backing out of {leg.road.title}"
    :driving(leg) => "On {leg.road.title}"
    :parked => match jeep.duty {
      :following(_) => "Leaving {place}"
      :stopped(_) => "Stopped at {place}"
      :idle => if jeep.sent_to is none { "Standing by at {place}" } else { "Posted at {place}" }
    }
  }
}
