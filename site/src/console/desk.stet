// The screen on which a night is played.
import ../charts/details { MapAndDetails }
import ../session
import ./banner { Banner }
import ./buses { Buses }
import ./order_form
import ./patrol_card { PatrolCard }
import ./patrol_form
import ./shelters { Shelters }
import ./villages { Villages }

pub view Desk() {
  <main>
    <div class="side"><Villages/></div>
    <div class="middle" style.--minute="{1000 / session.speed.minutes_a_second}ms">
      <Banner/>
      <MapAndDetails
        planned={session.plan.trips}
        drill={session.current}
        proposed={session.plan.proposals()}
        on.choose={order_form.open_for_village(value)}
      />
    </div>
    <div class="side"><Buses/><PatrolCard/><Shelters/></div>
    <order_form.OrderForm/>
    <patrol_form.PatrolForm/>
  </main>
}
