// The screen at dawn, on which the team reviews its night.
import ../rules/clock { time_text }
import ../rules/drill { Drill }
import ../rules/nights { Night }
import ../rules/patrol { Patrol }
import ../rules/planner
import ../rules/review { Outcome, Review, Score, Watch }
import ../session
import ./asking { AskingButton }
import ./findings { Findings }
import ./households { Households }
import ./look_back { LookBack }

// The score of a coordinator who does just what the console advises.
fn console_score(night: Night) -> Score? {
  var unaided = Drill(night)
  planner.play_out(edit unaided)
  review.review(unaided)?.score()
}

fn headline(score: Score) -> Text {
  if score.endangered == 0 { return "Every village's way out held until dawn." }
  if score.rescued == score.endangered {
    return "All {score.endangered} people whose way out closed reached shelter."
  }

  "{score.rescued} of the {score.endangered} people whose way out closed reached shelter."
}

fn comparison(own: Score, advised: Score) -> Text {
  gain = own.rescued - advised.rescued
  if gain == 0 { return "That's the same as the console's advice alone gets." }
  "That's {gain.abs()} {if gain > 0 { "more" } else { "fewer" }} than the console's advice alone gets."
}

fn readings_text(watches: [Watch]) -> Text {
  if watches.is_empty() { return "It read no gauge." }
  phrases = watches.map(it => if it.first == it.last {
    "{it.gauge.title} at {time_text(it.first)}"
  } else {
    "{it.gauge.title} from {time_text(it.first)} to {time_text(it.last)}"
  })

  "It read {phrases.join(", then ")}."
}

fn whereabouts(patrol: Patrol) -> Text {
  match patrol.travel.motion {
    :parked => "at {patrol.travel.place.title}"
    :driving(leg) | :backing(leg) => "on {leg.road.title}, heading for {patrol.travel.place.title}"
  }
}

pub view Dawn(found: Review) {
  live advised = console_score(session.current.night)
  live spared = found.people(:sheltered) - found.score().rescued
  live is_patrol_cut_off = review.is_patrol_cut_off(session.current)
  live patrol = session.current.patrol

  <main class="dawn">
    <header>
      <div>
        <p class="kicker">"The review at dawn"</p>
        <h2 tabindex="-1" autofocus>{headline(found.score())}</h2>
        if @is_patrol_cut_off {
          <p class="stranded">
            "The patrol was cut off {whereabouts(@patrol)}, with no way to a shelter."
          </p>
        }
        if @advised is some(score) and score.endangered > 0 {
          <p class="comparison">{comparison(found.score(), score)}</p>
        }
      </div>
      <AskingButton
        class="primary"
        question="Try this night again?"
        accept="Try again"
        on.confirm={session.begin(session.current.night)}
      >
        "Try this night again"
      </AskingButton>
    </header>
    <dl class="outcomes time">
      for outcome in Outcome.all {
        <div class="outcome-{outcome.name}">
          <dt>{outcome.title}</dt><dd>"{found.people(outcome)}"</dd>
          if outcome == :sheltered and @spared > 0 {
            <dd class="aside">"including {@spared} whose road held"</dd>
          }
        </div>
      }
    </dl>
    <section>
      <h3>"Which warnings came too late"</h3>
      <p>
        "These times come from the roads as they really closed. A warning was needed early enough for the village to gather and fill a bus before its last departure."
      </p>
      <Findings found={found}/>
    </section>
    <section class="patrol-night">
      <h3>"The patrol"</h3>
      <p>{readings_text(review.watches(@patrol.visits))}</p>
      <p>
        "At dawn it was {if @is_patrol_cut_off { "cut off " } else { "" }}{whereabouts(@patrol)}."
      </p>
    </section>
    <section>
      <h3>"What you knew, and when"</h3>
      <p>
        "Drag back through the night. Taking over drops the orders from that minute on, so that you can try others."
      </p>
      <LookBack finished={session.current}/>
    </section>
    <section>
      <h3>"Who reached shelter"</h3>
      <Households found={found} entries={session.current.register.entries}/>
    </section>
  </main>
}
