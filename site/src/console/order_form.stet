// The form in which the coordinator gives a bus an order of their own.
import widgets/toasts
import ../rules/boarding
import ../rules/clock { time_text }
import ../rules/district { Bus, Shelter, Village }
import ../rules/offers
import ../rules/orders { Order, Refusal }
import ../rules/trips { Trip }
import ../session
import ./form_parts { Answer, Choice, OrderDialog }
import ./itinerary { Itinerary }
import ./wording

live form = form_parts.opening()

var bus = Bus.one
var village = Village.ihalakele
var shelter = Shelter.temple

// How many households a boarding bus is to keep, if it isn't to wait for them all.
var kept: Int? = none

live vehicle = session.current.vehicle(@bus)
live is_loaded = @vehicle.riders() is not none
live departures = boarding.early_departures(@vehicle, session.current.now)

// This lapses if another tab runs the clock on until the choice is gone.
live early = @departures.first_where(it => it.load.households.size == @kept)

fn trip_to(wanted: Shelter) -> Trip fails Refusal {
  departure = @early else return offers.preview(session.current, @bus, @village, wanted)
  session.current.early_trip(@bus, wanted, departure.load.households.size)
}

fn answer_for(wanted: Shelter) -> Answer<Trip> { form_parts.answer_of(() => trip_to(wanted)) }

fn order_for(trip: Trip) -> Order {
  if @early is none { return orders.for_trip(trip) }
  :leave_early(trip.bus, trip.shelter, trip.load.households.size)
}

// The form begins with the bus's present trip, or else its next, or else the most urgent village.
pub fn open_for_bus(chosen: Bus) {
  trip = session.current.vehicle(chosen).trip() else session.plan.next_trip(chosen)
  waiting = session.current.forecast.ranking.first_where(
    way => way.latest >= session.current.now
      and session.current.register.village_tally(way.village).at_home > 0
  )
  open(chosen, trip?.village else waiting?.village else @village)
}

// The form begins with an empty bus, and with one that has nothing to do if there is one.
pub fn open_for_village(chosen: Village) {
  empty = session.current.fleet.filter(it => it.riders() is none)
  freest = empty.min_by(it => it.duty != :idle) else {
    toasts.show(
      "Every bus has people aboard, so none can be sent to {chosen.title()} yet.",
      kind: :warning,
    )
    return
  }

  open(freest.bus, chosen)
}

fn open(first_bus: Bus, first_village: Village) {
  @form.open()
  (@bus, @village, @kept) = (first_bus, first_village, none)
  suggest_shelter()
}

fn suggest_shelter() {
  best = offers.best_shelter(it => trip_to(it))
  @shelter = best?.shelter else @vehicle.riders()?.shelter else @shelter
}

pub view OrderForm() {
  if @form.is_open {
    <OrderDialog
      form={@form}
      label="Give an order"
      answer={answer_for(@shelter)}
      on.submit={@form.give(order_for(value))}
    >
      <h2>
        if @is_loaded { "Reroute {@bus.title()}" } else { "Send {@bus.title()}" }
      </h2>
      <BusChoice/>
      if not @is_loaded { <VillageChoice/> }
      if not @departures.is_empty() { <KeptChoice/> }
      <ShelterChoice/>
      view outcome(trip) { <Consequences trip={trip}/> }
      view actions() {
        if @vehicle.duty is :fetching(_) {
          <button type="button" class="call-off" on.click={@form.give(:call_off(@bus))}>
            "Call off its trip"
          </button>
        }
      }
    </OrderDialog>
  }
}

view BusChoice() {
  <fieldset class="buses">
    <legend>"Bus"</legend>
    for it in session.current.fleet key it.bus {
      <Choice
        group="bus"
        title={it.bus.title()}
        details={[wording.status_text(it, session.current.now)]}
        is_chosen={it.bus == @bus}
        takes_focus
        on.choose={
          (@bus, @kept) = (it.bus, none)
          suggest_shelter()
        }
      />
    }
  </fieldset>
}

view VillageChoice() {
  <fieldset class="villages">
    <legend>"Village"</legend>
    for way in session.current.forecast.ranking {
      at_home = session.current.register.village_tally(way.village).at_home
      <Choice
        group="village"
        title={way.village.title()}
        details={["{at_home} at home · {wording.departure_text(session.current, way)}"]}
        is_chosen={way.village == @village}
        on.choose={
          @village = way.village
          suggest_shelter()
        }
      />
    }
  </fieldset>
}

view KeptChoice() {
  riders = @vehicle.riders() else return

  <fieldset class="kept">
    <legend>"Who goes"</legend>
    for it in @departures key it.load.households.size {
      count = it.load.households.size
      <Choice
        group="kept"
        title={it.load.people.with_noun("person", "people")}
        details={["{count.with_noun("household", "households")} · leaves {time_text(it.leaves)}"]}
        is_chosen={it == @early}
        on.choose={@kept = count}
      />
    }
    <Choice
      group="kept"
      title="All {riders.load.people}"
      details={["leaves {time_text(@vehicle.travel.free_at)}"]}
      is_chosen={@early is none}
      on.choose={@kept = none}
    />
  </fieldset>
}

view ShelterChoice() {
  <fieldset class="shelters">
    <legend>"Shelter"</legend>
    for it in Shelter.all {
      arrival = if answer_for(it) is :possible(trip) {
        " · arrives {time_text(trip.delivery.arrives)}"
      } else {
        ""
      }
      <Choice
        group="shelter"
        title={it.title()}
        details={["{session.current.register.room(it)} free{arrival}"]}
        is_chosen={it == @shelter}
        on.choose={@shelter = it}
      />
    }
  </fieldset>
}

view Consequences(trip: Trip) {
  <Itinerary drill={session.current} trip={trip} shows_roads/>
  if not session.current.warnings.has(trip.village) {
    <p class="note">
      "This also warns {trip.village.title()}, which takes {trip.village.gathering} min to gather."
    </p>
  }
  if @early is some(departure) and @vehicle.riders() is some(riders) {
    left = riders.load.people - trip.load.people
    <p class="note">
      "It leaves early, at {time_text(departure.leaves)}, with {left} left at {trip.village.title()}."
    </p>
  }
  if @vehicle.duty is :fetching(present) {
    <p class="note">"This replaces its trip to {present.village.title()}."</p>
  }
}
