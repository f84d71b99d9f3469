// The form in which the coordinator sends the patrol to a gauge.
import ../rules/clock { time_text }
import ../rules/district { Gauge }
import ../rules/forecast { Reading }
import ../rules/orders { Refusal }
import ../rules/patrol
import ../rules/routes { Route }
import ../session
import ./form_parts { Choice, OrderDialog }
import ./itinerary { Journey }
import ./wording

var is_open = false
var gauge = Gauge.west

type Answer = possible(Route) | refused(Refusal)

fn answer_for(wanted: Gauge) -> Answer {
  route = session.current.patrol.posting(
    wanted, session.current.now, session.current.forecast.closings,
  ) catch refusal {
    return :refused(refusal)
  }

  :possible(route)
}

// The clock stops, so that the times don't change while they're being read.
pub fn open(first: Gauge) {
  session.pause()
  (@gauge, @is_open) = (first, true)
}

// The form begins with a gauge that's silent, or else the one that the patrol was sent to.
pub fn open_for_patrol() {
  silent = Gauge.all.first_where(it => session.current.forecast.reading(it).is_silent)
  open(silent else session.current.patrol.sent_to else @gauge)
}

// Another tab can finish the night while the form is open here.
task close_at_dawn {
  run while session.current.is_over()

  @is_open = false
}

fn send() {
  session.give(:send_patrol(@gauge))
  @is_open = false
}

pub view PatrolForm() {
  if @is_open {
    answer = answer_for(@gauge)
    <OrderDialog label="Send the patrol" on.submit={send()} on.close={@is_open = false}>
      <h2>"Send the patrol"</h2>
      <fieldset class="posts">
        <legend>"Gauge"</legend>
        for reading in session.current.forecast.readings {
          <Choice
            group="gauge"
            title={reading.gauge.title}
            details={details_of(reading)}
            is_chosen={reading.gauge == @gauge}
            on.choose={@gauge = reading.gauge}
          />
        }
      </fieldset>
      <div class="answer" role="status">
        match answer {
          :possible(route) => <Journey route={route} gauge={@gauge} now={session.current.now}/>
          :refused(refusal) => <p class="refusal">{refusal.reason}</p>
        }
      </div>
      <footer>
        <button type="button" on.click={@is_open = false}>"Cancel"</button>
        <button class="primary" disabled={answer is :refused(_)}>"Give the order"</button>
      </footer>
    </OrderDialog>
  }
}

// These are given even for a gauge that's refused, since they show why it is.
fn details_of(reading: Reading) -> List<Text> {
  now = session.current.now
  state = if reading.is_silent {
    "Silent since {time_text(reading.last_report)}"
  } else if reading.is_by_patrol {
    "Down, but read by the patrol"
  } else {
    "Reporting"
  }

  post = reading.gauge.post.title
  way_back = wording.way_back_text(session.current, reading.gauge)
  route = session.current.patrol.way_to(reading.gauge, now, session.current.forecast.closings)
    else return [state, "No safe route to {post}", way_back]
  reads = patrol.first_round(now, route.arrives)
  [state, "Reaches {post} {time_text(route.arrives)}", "First reading {time_text(reads)}", way_back]
}
