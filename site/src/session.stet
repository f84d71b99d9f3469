// The drill that's on the screen, and the clock that drives it.
import json { Json }
import storage
import widgets/toasts
import ./rules/clock { Minute, time_text }
import ./rules/concerns { Concern }
import ./rules/district { Bus }
import ./rules/drill { Drill }
import ./rules/nights { Night }
import ./rules/orders { Given, Order }
import ./rules/planner { Plan }
import ./rules/stops { Lookout }

pub table Speed | title: Str | minutes_a_second: Int {
  slow          | "Slow"     | 2
  normal        | "Normal"   | 6
  fast          | "Fast"     | 20
}

// A drill is saved as its night and its orders, and comes back by being replayed. So whatever is in
// the browser's storage has to get past the same rules as a click.
data Saved is Json { night: Night = :long_rain, now: Minute = 0, orders: List<Given> = [] }

live slot = storage.slot("drill", Saved {}, on.outside_change: follow_other_tab())

pub var current = restore(@slot.value)
pub var is_briefing = @slot.found is none
pub var is_running = false
pub var speed = Speed.normal
pub var stops_for_concerns = true

var lookout = Lookout([])

// The concerns that last stopped the clock.
pub var stopped_for: List<Concern> = []

pub live plan = Plan(@current)
pub live open_concerns = concerns.concerns(@current, @plan)

// The concern about a bus, if it's flagged.
pub fn trouble_of(bus: Bus) -> Concern? {
  @open_concerns.first_where(it => it.troubled_bus() == bus)
}

// A saved order can be refused if the rules have changed since. The drill then goes on from there.
fn restore(saved: Saved) -> Drill {
  var restored = Drill(saved.night)
  restored.repeat(saved.orders, saved.now) catch _ { return restored }
  restored
}

fn tell_of_lost_orders() {
  if @current.orders == @slot.value.orders { return }
  toasts.show(
    "The saved drill couldn't be replayed past {time_text(@current.now)}, so it goes on from there.",
    kind: :warning,
    duration: 0s,
  )
}

task check_restored { tell_of_lost_orders() }

// Every tab shows the one saved drill, so that none can save an older one over it. The clock is
// left to the tab that saved.
fn follow_other_tab() {
  saved = @slot.found else return
  (@current, @is_running, @stopped_for) = (restore(saved), false, [])
  tell_of_lost_orders()
}

fn save() {
  @slot.set(Saved { night: @current.night, now: @current.now, orders: @current.orders })
}

pub fn begin(night: Night) { resume_from(Drill(night)) }

pub fn resume_from(take start: Drill) {
  (@current, @is_briefing, @stopped_for) = (start, false, [])
  pause()
}

pub fn open_briefing() {
  pause()
  @is_briefing = true
}

pub fn close_briefing() { @is_briefing = false }

task run_clock {
  run while @is_running

  loop {
    await sleep(1s / @speed.minutes_a_second)
    stops = @lookout.pass_minute(edit @current)
    if @stops_for_concerns { @stopped_for = stops }
    if @current.has_news() { save() }
    if @current.is_over() or not @stopped_for.is_empty() { pause() }
  }
}

fn acknowledge() { (@lookout, @stopped_for) = (Lookout(@open_concerns), []) }

pub fn toggle_clock() {
  if @is_running or @current.is_over() { return pause() }
  acknowledge()
  @is_running = true
}

pub fn pause() {
  @is_running = false
  save()
}

// Jumps to the next new concern, or to dawn if there isn't one.
pub fn skip_ahead() {
  acknowledge()
  while @stopped_for.is_empty() and not @current.is_over() {
    @stopped_for = @lookout.pass_minute(edit @current)
  }

  pause()
}

pub fn set_speed(chosen: Speed) { @speed = chosen }
pub fn set_stopping(stops: Bool) { @stops_for_concerns = stops }

pub fn give(order: Order) {
  @current.give(order) catch refusal { toasts.show(refusal.reason, kind: :warning) }
  note_orders()
}

pub fn follow_advice() {
  planner.follow_advice(edit @current)
  note_orders()
}

fn note_orders() {
  save()
  stops = @lookout.after_order(@open_concerns)
  if not (@is_running and @stops_for_concerns) { return }
  @stopped_for = stops
  if not stops.is_empty() { pause() }
}
