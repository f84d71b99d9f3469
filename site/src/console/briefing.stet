// What the drill is, and the choice of a night to practice on.
import icons { Icon }
import widgets/dialog
import ../rules/census
import ../rules/district { Shelter }
import ../rules/nights { Night, Seed }
import ../session

const residents = census.households.sum(household => Int(household.people))
const places = Shelter.all.sum(shelter => shelter.capacity)

pub view Briefing() {
  // With no set night chosen, the drill is on the numbered one.
  var set_night: Night? = if session.current.night is :numbered(_) {
    none
  } else {
    session.current.night
  }

  var seed: Seed? = if session.current.night is :numbered(number) {
    number
  } else {
    1 + Random.below(9999)
  }

  live chosen = @set_night else @seed.map(number => Night.numbered(number))
  live is_under_way = not session.current.is_over()
    and (session.current.now > 0 or not session.current.orders.is_empty())

  <dialog.Dialog class="briefing" aria-label="Briefing" on.close={session.close_briefing()}>
    <form on.submit={if @chosen is some(night) { session.begin(night) }}>
      <Introduction/>
      <fieldset>
        <legend>"Choose a night"</legend>
        for i, night in nights.set_nights key i {
          script = night.script()
          <label class="night">
            <input
              type="radio"
              name="night"
              aria-label={script.title}
              checked={@set_night == night}
              autofocus={i == 0}
              on.change={@set_night = night}
            />
            <span><strong>{script.title}</strong><small>{script.briefing}</small></span>
          </label>
        }
        <label class="night">
          <input
            type="radio"
            name="night"
            aria-label="A numbered night"
            checked={@set_night is none}
            on.change={@set_night = none}
          />
          <span>
            <strong>"A numbered night"</strong><small>{Night.numbered(1).script().briefing}</small>
          </span>
        </label>
      </fieldset>
      <footer>
        if @set_night is none {
          <label class="seed">"Night number"<input inputmode="numeric" value={edit @seed}/></label>
        }
        <p class="remark" role="status">
          if @chosen is none {
            "Choose a number from 1 to 9999."
          } else if @is_under_way {
            "This ends the drill that's under way."
          } else if session.current.is_over() {
            "This replaces the finished night, and its review is lost."
          }
        </p>
        if @is_under_way or session.current.is_over() {
          <button type="button" on.click={session.close_briefing()}>"Cancel"</button>
        }
        <button class="primary" disabled={@chosen is none}>"Begin the drill"</button>
      </footer>
    </form>
  </dialog.Dialog>
}

view Introduction() {
  <hgroup>
    <h2>"Before the Roads Close"</h2>
    <p>
      "It's dusk in Sri Lanka's hill country, and the monsoon has set in. You have three buses and {places} shelter places "
      "for seven villages of {residents} people. Which of them will be cut off by dawn?"
    </p>
  </hgroup>
  <ul class="steps">
    <li>
      <Icon name={icons.cloud_rain}/>
      <span>
        <strong>"Watch the rain. "</strong>
        "It builds up in the slopes and streams until roads close. The forecast can be wrong, above all where a gauge goes silent."
      </span>
    </li>
    <li>
      <Icon name={icons.megaphone}/>
      <span>
        <strong>"Warn early. "</strong>
        "A village takes up to an hour to gather, and boarding is slow."
      </span>
    </li>
    <li>
      <Icon name={icons.bus}/>
      <span>
        <strong>"Send and reroute. "</strong>
        "Take the console's advice, or give orders of your own and see if you can beat it."
      </span>
    </li>
  </ul>
  <p class="caution">
    "This is only practice. The villages, the people and the limits are all invented."
  </p>
}
