// How full each shelter is, counting those who are on the way to it.
import ../rules/district { Shelter }
import ../session
import ./parts { PeopleBar }

pub view Shelters() {
  <section class="shelters" aria-labelledby="shelters-title">
    <header class="panel-title"><h2 id="shelters-title">"Shelters"</h2></header>
    <ul>
      for shelter in Shelter.all {
        tally = session.current.register.shelter_tally(shelter)
        <li>
          <div>
            <h3>{shelter.title()}</h3>
            <span class="room time">
              "{session.current.register.room(shelter)} of {shelter.capacity} free"
            </span>
          </div>
          <PeopleBar tally={tally} whole={shelter.capacity} shows_booked/>
          <p>"{tally.sheltered} inside, {tally.traveling} on a bus, {tally.at_home} booked"</p>
        </li>
      }
    </ul>
  </section>
}
