import widgets/dialog
import widgets/toasts
import widgets/tooltips
import ./commands
import ./console/briefing { Briefing }
import ./console/desk { Desk }
import ./console/top_bar { TopBar }
import ./dawn/dawn { Dawn }
import ./rules/review
import ./session

view Page() {
  <div class="app dark" class.running={session.is_running} on.keydown={commands.hear(event)}>
    <TopBar/>
    if review.review(session.current) is some(found) { <Dawn found={found}/> } else { <Desk/> }
    if session.is_briefing { <Briefing/> }
    <dialog.ConfirmDialog/>
    <tooltips.Tooltips/>
    <toasts.ToastList/>
  </div>
}
