// Each bus: what it's doing, and what the console proposes for it.
import ../rules/concerns
import ../rules/district { Bus }
import ../rules/filling
import ../rules/next_steps { NextStep }
import ../rules/orders
import ../rules/vehicles { Vehicle }
import ../session
import ./cards { Card, CardButton, Cards, Heading, Remark }
import ./itinerary { FillingTerms, Itinerary, Spare }
import ./order_form
import ./wording

pub view Buses() {
  <Cards name="buses" title="Buses">
    for vehicle in session.current.fleet key vehicle.bus { <BusCard vehicle={vehicle}/> }
  </Cards>
}

view BusCard(vehicle: Vehicle) {
  live bus = vehicle.bus
  live trouble = session.trouble_of(@bus)
  live step = next_steps.for_bus(session.current, session.plan, @bus, @trouble)

  <Card class="bus-{@bus.name}" data-bus={@bus.name} is_in_trouble={@trouble is not none}>
    <Heading
      plate="{@bus.number}"
      title={@bus.title()}
      aside="{@bus.seats} seats"
      doing={wording.status_text(vehicle, session.current.now)}
      data-tip="Give your own order"
      aria-label="Give {@bus.title()} an order"
      on.click={order_form.open_for_bus(@bus)}
    />
    if vehicle.trip() is some(trip) {
      <Itinerary drill={session.current} trip={trip}/>
    } else {
      <Spare drill={session.current} bus={@bus} trip={none}/>
    }
    <Prompt bus={@bus} step={@step}/>
    <FillUp bus={@bus}/>
  </Card>
}

view Prompt(bus: Bus, step: NextStep) {
  match step {
    :carry_on => {}
    :take_trip(trip, is_reroute) => {
      verb = if is_reroute { "Reroute" } else { "Send" }
      <Proposal verb={verb} bus={bus} on.accept={session.give(orders.for_trip(trip))}>
        <Itinerary drill={session.current} trip={trip} shows_roads={is_reroute}/>
      </Proposal>
    }
    :call_off(could_fetch) => {
      <Proposal verb="Call off" bus={bus} on.accept={session.give(:call_off(bus))}>
        <Remark text={call_off_text(could_fetch)}/>
      </Proposal>
    }
    :await_call_off => <Remark text="Its next order depends on what another bus gives up, so settle that first."/>
    :await_reroute => <Remark text="Its next order depends on another bus's reroute, so settle that first."/>
    :stand_by => <Remark text="The plan has no trip for it just now."/>
    :leave_early(concern) => {
      <div class="proposal">
        <Remark text={concerns.summary([concern])}/>
        <CardButton
          aria-label="Choose who goes on {bus.title()}"
          on.click={order_form.open_for_bus(bus)}
        >
          "Choose who goes"
        </CardButton>
      </div>
    }
    :drive_on => <Remark text="There's no other route to propose. It will drive on until a road stops it."/>
    :stay_stopped => <Remark text="It can't safely reach a shelter that has room."/>
  }
}

view Proposal(verb: Str, bus: Bus, children: view(), on.accept) {
  <div class="proposal">
    children()
    <CardButton aria-label="{verb} {bus.title()}" on.click={on.accept()}>{verb}</CardButton>
  </div>
}

fn call_off_text(could_fetch: Int?) -> Text {
  people = could_fetch else return "It can no longer get in and out safely."
  "The plan has no trip for it there just now, but it could fetch {people}."
}

view FillUp(bus: Bus) {
  offer = filling.offer(session.current, bus) else return

  <div class="filling">
    <FillingTerms drill={session.current} offer={offer}/>
    <button class="small" aria-label="Fill up {bus.title()}" on.click={session.give(:fill_up(bus))}>
      "Fill up"
    </button>
  </div>
}
