// The bar along the top: the clock, its controls and the head count.
import icons { Icon }
import ../rules/clock { time_text }
import ../rules/register { Tally }
import ../session { Speed }

pub view TopBar() {
  <header>
    <hgroup>
      <h1>"Before the Roads Close"</h1>
      <p>"Drill: {session.current.night.script().title}"</p>
    </hgroup>
    <div class="controls">
      <p class="clock time" role="timer">{time_text(session.current.now)}</p>
      if not session.current.is_over() { <ClockControls/> }
    </div>
    <HeadCount tally={session.current.tally()}/>
    <button class="ghost" on.click={session.open_briefing()}>"New drill"</button>
  </header>
}

view ClockControls() {
  <button class="run" on.click={session.toggle_clock()}>
    if session.is_running {
      <Icon name={icons.pause}/>"Pause"
    } else {
      <Icon name={icons.play}/>"Run"
    }
  </button>
  <button data-tip="Jump to the next thing that needs you" on.click={session.skip_ahead()}>
    <Icon name={icons.skip_forward}/>"Skip ahead"
  </button>
  <div class="segmented" role="group" aria-label="Speed">
    for speed in Speed.all {
      <button
        aria-pressed={speed == session.speed}
        data-tip="{speed.minutes_a_second} minutes a second"
        on.click={session.set_speed(speed)}
      >
        {speed.title}
      </button>
    }
  </div>
  <label class="stopping">
    <input
      type="checkbox"
      role="switch"
      checked={session.stops_for_concerns}
      on.change={session.set_stopping(checked)}
    />
    "Stop for decisions"
  </label>
}

pub view HeadCount(tally: Tally) {
  <dl class="head-count time">
    <div><dt>"At home"</dt><dd>"{tally.at_home}"</dd></div>
    <div class="traveling"><dt>"Traveling"</dt><dd>"{tally.traveling}"</dd></div>
    <div class="sheltered"><dt>"Sheltered"</dt><dd>"{tally.sheltered}"</dd></div>
  </dl>
}
