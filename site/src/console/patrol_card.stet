// The patrol: what it's doing, when it reads next, and how long it has to come back.
import ../rules/clock { time_text }
import ../rules/concerns
import ../rules/patrol { Patrol }
import ../session
import ./cards { Card, CardButton, Cards, Heading, Remark }
import ./itinerary { Journey }
import ./patrol_form
import ./wording

pub view PatrolCard() {
  live jeep = session.current.patrol
  live is_at_risk = session.current.is_patrol_at_risk()
  live news = concerns.of_patrol(session.current)

  <Cards name="patrol" title="Patrol">
    <Card class="patrol" data-patrol is_in_trouble={@is_at_risk}>
      <Heading
        plate="P"
        title="Jeep"
        aside="reads a gauge"
        doing={patrol_status(@jeep)}
        data-tip="Send it to a gauge"
        aria-label="Give the patrol an order"
        on.click={patrol_form.open_for_patrol()}
      />
      <PatrolTimes jeep={@jeep}/>
      if not @news.is_empty() { <Remark text={concerns.summary(@news)} is_news/> }
      if @is_at_risk or (@jeep.sent_to is not none and not @jeep.is_at_shelter()) {
        <CardButton
          class="recall"
          is_proposed={session.plan.advice.has(:call_back_patrol)}
          aria-label="Call back the patrol"
          on.click={session.give(:call_back_patrol)}
        >
          "Call back"
        </CardButton>
      }
    </Card>
  </Cards>
}

view PatrolTimes(jeep: Patrol) {
  now = session.current.now

  if jeep.duty is :following(route) {
    <Journey route={route} gauge={jeep.sent_to} now={now}/>
  }
  if jeep.gauge_at_hand() is some(gauge) {
    <Remark class="time" text="Reads {gauge.title} next at {time_text(jeep.next_reading(now))}"/>
  }
  if jeep.post_gauge() is some(gauge) {
    <Remark class="time" text={wording.way_back_text(session.current, gauge)}/>
  }
  if jeep.travel.failing_road(session.current.forecast.closings) is some(margin) {
    <Remark text={wording.margin_text(session.current, margin)} is_news/>
  }
}

fn patrol_status(jeep: Patrol) -> Text {
  place = jeep.travel.place.title
  match jeep.travel.motion {
    :backing(leg) => "Backing out of {leg.road.title}"
    :driving(leg) => "On {leg.road.title}"
    :parked => match jeep.duty {
      :following(_) => "Leaving {place}"
      :stopped(_) => "Stopped at {place}"
      :idle => if jeep.sent_to is none { "Standing by at {place}" } else { "Posted at {place}" }
    }
  }
}
