import widgets/toasts
import widgets/tooltips
import ./console/briefing { Briefing }
import ./console/desk { Desk }
import ./console/top_bar { TopBar }
import ./session

view Page() {
  <div class="app dark" class.running={session.is_running}>
    <TopBar/>
    <Desk/>
    if session.is_briefing { <Briefing/> }
    <tooltips.Tooltips/>
    <toasts.ToastList/>
  </div>
}
