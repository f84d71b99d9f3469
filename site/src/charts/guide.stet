// How to read the map, how the forecast is made, what filling up and the patrol do, and the keys.
import widgets/shortcuts
import ../commands
import ../rules/district { Gauge }
import ../rules/risk { Risk }

table meaning(grade: Risk) -> Str {
  :clear    => "Forecast to stay open"
  :later    => "Closes in over 3 hours"
  :soon     => "Closes within 3 hours"
  :urgent   => "Closes within an hour"
  :presumed => "Past its time, so not used"
  :gone     => "Seen to be closed"
}

pub view Guide(outlook: Int) {
  <div class="guide">
    <section>
      <h3>"Roads"</h3>
      <ul>
        for grade in Risk.all { <li class="risk-{grade.name}">{meaning(grade)}</li> }
      </ul>
    </section>
    <section class="method">
      <h3>"The forecast"</h3>
      <p>
        "The weather office expects {outlook} mm an hour. If the last half hour was heavier, that rain is expected for 90 minutes more."
      </p>
      <p>
        "A silent gauge is given a quarter more than the worst rain elsewhere, or what was forecast at its last report if that's more. It could still be getting more."
      </p>
      <p>"A village's circle counts those at home. Click it to send a bus."</p>
      <p>"On the timeline, Tab goes to each lane, and ← and → to its bars."</p>
    </section>
    <section class="method">
      <h3>"Filling up"</h3>
      <p>
        "Until its boarding is over, Fill up on a bus's card gives its empty seats to the village's waiting households, as far as its shelter, the roads and dawn allow."
      </p>
      <p>
        "They board after the others, and the card says when the bus would then leave and arrive. The advice never fills up a bus."
      </p>
    </section>
    <section class="method">
      <h3>"The patrol"</h3>
      <p>
        "The jeep, marked P, carries no residents. Standing at a post, it reads that gauge every ten minutes, with all that the gauge has missed."
      </p>
      <p>
        "It's sent only where the forecast gives it a safe way there and back, and stays until its next order. The advice may call it back, but never sends it out."
      </p>
      <p>
        "The posts are flagged on the map: {Gauge.all.map(it => "{it.post.title} for {it.title}").join(", ")}."
      </p>
    </section>
    <section>
      <h3>"Keys"</h3>
      <shortcuts.Sheet commands={commands.all}/>
    </section>
  </div>
}
