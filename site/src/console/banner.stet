// The line above the map, which says what needs deciding, or else what happened last.
import icons { Icon }
import ../rules/clock { time_text }
import ../rules/concerns { Concern }
import ../rules/district { Gauge }
import ../session
import ./patrol_form

pub view Banner() {
  live pressing = session.open_concerns.filter(
    it => it.awaits_order(session.current) or session.stopped_for.has(it)
  )

  <div
    class="banner"
    class.calling={not @pressing.is_empty()}
    class.grave={@pressing.any(it => it.is_grave())}
  >
    <Icon name={if @pressing.is_empty() { icons.radio } else { icons.bell_ring }}/>
    <p role="status">
      if not @pressing.is_empty() {
        {concerns.summary(@pressing)}
        if session.plan.advice.has(:call_back_patrol) { " The advice is to call the patrol back." }
      } else if session.current.journal.notes.last() is some(note) {
        <span class="time">"{time_text(note.minute)} "</span>{note.event.text()}
      } else {
        "Nothing needs deciding yet."
      }
    </p>
    <div class="actions">
      if silent_gauge(@pressing) is some(gauge) {
        <button on.click={patrol_form.open(gauge)}>"Send the patrol"</button>
      }
      if not session.plan.advice.is_empty() {
        <button
          class="primary"
          data-tip="Gives every order that the console proposes"
          on.click={session.follow_advice()}
        >
          "Follow the advice"
        </button>
      } else if not session.is_running {
        <button class="primary" on.click={session.toggle_clock()}>"Carry on"</button>
      }
    </div>
  </div>
}

// The first silent gauge that the banner speaks of, whether as a concern or as the latest event.
fn silent_gauge(pressing: [Concern]) -> Gauge? {
  for concern in pressing {
    if concern is :gauge_silent(gauge) { return gauge }
  }

  if not pressing.is_empty() { return none }
  last = try session.current.journal.notes.last()
  if last.event is :went_silent(gauge) | :silent_again(gauge)
      and session.current.forecast.reading(gauge).is_silent {
    gauge
  } else {
    none
  }
}
