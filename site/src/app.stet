import widgets/toasts
import widgets/tooltips
import ./console/desk { Desk }
import ./console/top_bar { TopBar }
import ./session

view Page() {
  <div class="app dark" class.running={session.is_running}>
    <TopBar/>
    <Desk/>
    <tooltips.Tooltips/>
    <toasts.ToastList/>
  </div>
}
