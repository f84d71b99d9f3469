// The screen on which a night is played.
import ../map/map { DistrictMap }
import ../session
import ./buses { Buses }
import ./shelters { Shelters }
import ./villages { Villages }

pub view Desk() {
  <main>
    <div class="side"><Villages/></div>
    <div class="middle" style.--minute="{1000 / session.speed.minutes_a_second}ms">
      <DistrictMap drill={session.current} proposed={session.plan.proposals()}/>
    </div>
    <div class="side"><Buses/><Shelters/></div>
  </main>
}
