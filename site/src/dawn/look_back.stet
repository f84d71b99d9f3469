// The night as the console showed it at any minute, and a way to take it up again from there.
import ../charts/details { MapAndDetails }
import ../console/top_bar { HeadCount }
import ../rules/clock { Minute, dawn, time_text }
import ../rules/drill { Drill }
import ../session
import ./asking { AskingButton }

// This leaves out the minute's own orders, so that they can be decided again.
fn as_it_was(finished: Drill, minute: Minute) -> Drill {
  earlier = finished.orders.filter(given => given.minute < minute)
  drill.replay(finished.night, earlier, minute) catch _ {
    panic("these orders were accepted before")
  }
}

pub view LookBack(finished: Drill) {
  var minute = dawn
  live then = as_it_was(finished, @minute)

  <div class="look-back">
    <div class="scrubber">
      <strong class="moment time">{time_text(@minute)}</strong>
      <input
        type="range"
        aria-label="Time of night"
        aria-valuetext={time_text(@minute)}
        min="0"
        max={dawn}
        value={edit @minute}
      />
      <HeadCount tally={@then.tally()}/>
      <AskingButton
        disabled={@then.is_over()}
        question="Take over from {time_text(@minute)}?"
        accept="Take over"
        on.confirm={session.resume_from(@then)}
      >
        "Take over from here"
      </AskingButton>
    </div>
    <div class="stage"><MapAndDetails drill={@then}/></div>
  </div>
}
