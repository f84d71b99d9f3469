// Each bus: what it's doing, and what the console proposes for it.
import ../rules/concerns
import ../rules/district { Bus }
import ../rules/drill { Drill }
import ../rules/filling
import ../rules/offers
import ../rules/orders { Order }
import ../rules/planner
import ../rules/vehicles { Vehicle }
import ../session
import ./cards { Card, CardButton, Cards, Heading, Remark }
import ./itinerary { FillingTerms, Itinerary, Spare }
import ./order_form
import ./wording

pub view Buses() {
  <Cards name="buses" title="Buses">
    for vehicle in session.current.fleet key vehicle.bus { <BusCard vehicle={vehicle}/> }
  </Cards>
}

view BusCard(vehicle: Vehicle) {
  live bus = vehicle.bus
  live is_in_trouble = planner.is_in_trouble(session.current, vehicle)

  <Card class="bus-{@bus.name}" data-bus={@bus.name} is_in_trouble={@is_in_trouble}>
    <Heading
      plate="{@bus.number}"
      title={@bus.title()}
      aside="{@bus.seats} seats"
      doing={wording.status_text(vehicle, session.current.now)}
      data-tip="Give your own order"
      aria-label="Give {@bus.title()} an order"
      on.click={order_form.open_for_bus(@bus)}
    />
    if vehicle.trip() is some(trip) {
      <Itinerary drill={session.current} trip={trip}/>
    } else {
      <Spare drill={session.current} bus={@bus} trip={none}/>
    }
    if session.plan.advice_for(@bus) is some(order) {
      <Proposal bus={@bus} order={order} is_reroute={@is_in_trouble}/>
    } else if session.plan.next_trip(@bus) is not none
        and (@is_in_trouble or vehicle.duty == :idle) {
      <Remark text={awaiting_text(session.plan.advice)}/>
    } else if session.open_concerns.first_where(it => it.is_early_way_for(@bus)) is some(concern) {
      <div class="proposal">
        <Remark text={concerns.summary([concern])}/>
        <CardButton
          aria-label="Choose who goes on {@bus.title()}"
          on.click={order_form.open_for_bus(@bus)}
        >
          "Choose who goes"
        </CardButton>
      </div>
    } else if @is_in_trouble {
      <Remark text={no_way_text(vehicle)}/>
    } else if vehicle.duty == :idle {
      <Remark text="The plan has no trip for it just now."/>
    }
    <FillUp bus={@bus}/>
  </Card>
}

view FillUp(bus: Bus) {
  offer = filling.offer(session.current, bus) else return

  <div class="filling">
    <FillingTerms drill={session.current} offer={offer}/>
    <button class="small" aria-label="Fill up {bus.title()}" on.click={session.give(:fill_up(bus))}>
      "Fill up"
    </button>
  </div>
}

fn awaiting_text(advice: [Order]) -> Str {
  if advice.any(order => order is :call_off(_)) {
    "Its next order depends on what another bus gives up, so settle that first."
  } else {
    "Its next order depends on another bus's reroute, so settle that first."
  }
}

fn no_way_text(vehicle: Vehicle) -> Str {
  if vehicle.duty is :stuck(_) {
    "It can't safely reach a shelter that has room."
  } else {
    "There's no other route to propose. It will drive on until a road stops it."
  }
}

// The plan may have given another bus the only households that this one could still fetch in time.
fn call_off_text(drill: Drill, bus: Bus) -> Text {
  village = drill.vehicle(bus).trip()?.village else panic("only a trip can be called off")
  most = offers.best_shelter(shelter => offers.preview(drill, bus, village, shelter))
    else return "It can no longer get in and out safely."
  "The plan has no trip for it there just now, but it could fetch {most.load.people}."
}

view Proposal(bus: Bus, order: Order, is_reroute: Bool) {
  <div class="proposal">
    if order is not :call_off(_) and session.plan.next_trip(bus) is some(trip) {
      verb = if is_reroute { "Reroute" } else { "Send" }
      <Itinerary drill={session.current} trip={trip} shows_roads={is_reroute}/>
      <CardButton aria-label="{verb} {bus.title()}" on.click={session.give(order)}>
        {verb}
      </CardButton>
    } else {
      <Remark text={call_off_text(session.current, bus)}/>
      <CardButton aria-label="Call off {bus.title()}" on.click={session.give(order)}>
        "Call off"
      </CardButton>
    }
  </div>
}
