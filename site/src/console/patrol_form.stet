// The form in which the coordinator sends the patrol to a gauge.
import ../rules/clock { time_text }
import ../rules/district { Gauge }
import ../rules/forecast { Reading }
import ../rules/patrol
import ../rules/routes { Route }
import ../session
import ./form_parts { Answer, Choice, OrderDialog }
import ./itinerary { Journey }
import ./wording

live form = form_parts.opening()

var gauge = Gauge.west

fn answer_for(wanted: Gauge) -> Answer<Route> {
  drill = session.current
  form_parts.answer_of(() => drill.patrol.posting(wanted, drill.now, drill.forecast.closings))
}

pub fn open(first: Gauge) {
  @form.open()
  @gauge = first
}

// The form begins with a gauge that's silent, or else the one that the patrol was sent to.
pub fn open_for_patrol() {
  silent = Gauge.all.first_where(it => session.current.forecast.reading(it).is_silent)
  open(silent else session.current.patrol.sent_to else @gauge)
}

pub view PatrolForm() {
  if @form.is_open {
    <OrderDialog
      form={@form}
      label="Send the patrol"
      answer={answer_for(@gauge)}
      on.submit={@form.give(:send_patrol(@gauge))}
    >
      <h2>"Send the patrol"</h2>
      <fieldset class="posts">
        <legend>"Gauge"</legend>
        for reading in session.current.forecast.readings {
          <Choice
            group="gauge"
            title={reading.gauge.title}
            details={details_of(reading)}
            is_chosen={reading.gauge == @gauge}
            takes_focus
            on.choose={@gauge = reading.gauge}
          />
        }
      </fieldset>
      view outcome(route) {
        <Journey route={route} gauge={@gauge} now={session.current.now}/>
      }
    </OrderDialog>
  }
}

// These are given even for a gauge that's refused, since they show why it is.
fn details_of(reading: Reading) -> List<Text> {
  now = session.current.now
  state = if reading.is_silent {
    "Silent since {time_text(reading.last_report)}"
  } else if reading.is_by_patrol {
    "Down, but read by the patrol"
  } else {
    "Reporting"
  }

  post = reading.gauge.post.title
  way_back = wording.way_back_text(session.current, reading.gauge)
  route = session.current.patrol.way_to(reading.gauge, now, session.current.forecast.closings)
    else return [state, "No safe route to {post}", way_back]
  reads = patrol.first_round(now, route.arrives)
  [state, "Reaches {post} {time_text(route.arrives)}", "First reading {time_text(reads)}", way_back]
}
