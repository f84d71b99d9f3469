// The drill that's on the screen, and the clock that drives it.
import widgets/toasts
import ./rules/drill { Drill }
import ./rules/orders { Order }
import ./rules/planner { Plan }

pub table Speed | title: Str | minutes_a_second: Int {
  slow          | "Slow"     | 2
  normal        | "Normal"   | 6
  fast          | "Fast"     | 20
}

pub var current = Drill(:long_rain)
pub var is_running = false
pub var speed = Speed.normal

pub live plan = Plan(@current)

task run_clock {
  run while @is_running

  loop {
    await sleep(1s / @speed.minutes_a_second)
    @current.tick()
    if @current.is_over() { @is_running = false }
  }
}

pub fn toggle_clock() { @is_running = not @is_running and not @current.is_over() }
pub fn pause() { @is_running = false }
pub fn set_speed(chosen: Speed) { @speed = chosen }

pub fn give(order: Order) {
  @current.give(order) catch refusal { toasts.show(refusal.reason, kind: :warning) }
}
