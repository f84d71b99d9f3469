// The screen on which a night is played.
import ../map/map { DistrictMap }
import ../session
import ./villages { Villages }

pub view Desk() {
  <main>
    <div class="side"><Villages/></div>
    <div class="middle"><DistrictMap drill={session.current}/></div>
  </main>
}
