import widgets/tooltips
import ./map/map
import ./rules/drill { Drill }

var drill = Drill(:long_rain)

view Page() {
  <main class="dark" style.height="100dvh">
    <map.DistrictMap drill={@drill}/>
    <tooltips.Tooltips/>
  </main>
}
