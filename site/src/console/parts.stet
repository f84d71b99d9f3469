// Small pieces that several panels share.
import ../rules/register { Tally }

// A bar of people, out of `whole`. Those at home are drawn only if the bar is for a shelter, where
// they hold places.
pub view PeopleBar(tally: Tally, whole: Int, shows_booked: Bool = false) {
  <div class="people" aria-hidden="true">
    <span class="sheltered" style.width="{percent(tally.sheltered, whole)}%"></span>
    <span class="traveling" style.width="{percent(tally.traveling, whole)}%"></span>
    if shows_booked {
      <span class="booked" style.width="{percent(tally.at_home, whole)}%"></span>
    }
  </div>
}

pub fn percent(part: Int, whole: Int) -> F64 { (1000.0 * F64(part) / F64(whole)).round() / 10.0 }
