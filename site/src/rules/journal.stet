// The record of a night: what happened, and what each bus and the patrol spent their time on.
import ./clock { Minute }
import ./district { Bus, Gauge, Place, Road, Shelter, Village }
import ./patrol
import ./vehicles { Activity, Vehicle }

pub type Event =
  | warned(Village)
  | sent(Bus, Village, Shelter, people: Int)
  | diverted(Bus, Shelter)
  | called_off(Bus)
  | cut_short(Bus, Village, Shelter, people: Int, left: Int)
  | filled_up(Bus, Village, Shelter, people: Int, more: Int)
  | delivered(Bus, Village, Shelter, people: Int)
  | blocked(Bus, Road)
  | closed(Road)
  | cut_off(Village, people: Int)
  | went_silent(Gauge)
  | came_back(Gauge)
  | silent_again(Gauge)
  | patrol_sent(Gauge)
  | patrol_called_back(to: Place)
  | patrol_arrived(Place)
  | patrol_reads(Gauge)
  | patrol_blocked(Road)
  | patrol_has_way

pub data Note { minute: Minute, event: Event }
pub data Stint { bus: Bus, activity: Activity, village: Village?, from: Minute, until: Minute }
pub data PatrolStint { activity: patrol.Activity, from: Minute, until: Minute }

pub data Journal {
  notes: List<Note> = [],
  stints: List<Stint> = [],
  patrol_stints: List<PatrolStint> = [],
}

pub fn Journal.note(edit self, minute: Minute, event: Event) { @notes.push(Note { minute, event }) }

pub fn Journal.has(self, minute: Minute, event: Event) -> Bool {
  @notes.has(Note { minute, event })
}

// Records what a bus does in the minute that's beginning.
pub fn Journal.track(edit self, vehicle: Vehicle, minute: Minute) {
  (bus, activity, village) = (vehicle.bus, vehicle.activity(minute), vehicle.trip()?.village)
  if @stints.find_last_where(stint => stint.bus == bus) is some(last)
      and @stints[last].activity == activity {
    @stints[last].until = minute + 1
  } else {
    @stints.push(Stint { bus, activity, village, from: minute, until: minute + 1 })
  }
}

// Records what the patrol does from the end of its last stint until this minute.
pub fn Journal.track_patrol(edit self, activity: patrol.Activity, until: Minute) {
  last = @patrol_stints.last()
  from = last?.until else 0
  if until <= from { return }
  if last?.activity == activity {
    @patrol_stints[@patrol_stints.size - 1].until = until
  } else {
    @patrol_stints.push(PatrolStint { activity, from, until })
  }
}

pub fn Event.text(self) -> Text {
  match self {
    :warned(village) => "{village.title()} is warned to gather."
    :sent(bus, village, shelter, people) =>
      "{bus.title()} is sent to take {people} from {village.title()} to {shelter.title()}."
    :diverted(bus, shelter) => "{bus.title()} is rerouted to {shelter.title()}."
    :called_off(bus) => "{bus.title()} is called off."
    :cut_short(bus, village, shelter, people, left) => "{bus.title()} is to leave early with {people} for {shelter.title()}, leaving {left} at {village.title()}."
    :filled_up(bus, village, shelter, people, more) => "{bus.title()} is filled up with {more} more, to take {people} from {village.title()} to {shelter.title()}."
    :delivered(bus, village, shelter, people) =>
      "{bus.title()} brings {people} from {village.title()} to {shelter.title()}."
    :blocked(bus, road) => "{bus.title()} is stopped by the closure of {road.title}."
    :closed(road) => "{road.title} has closed."
    :cut_off(village, 0) => "{village.title()} is cut off, with nobody at home."
    :cut_off(village, people) => "{village.title()} is cut off, with {people} at home."
    :went_silent(gauge) => "The {gauge.title} gauge has stopped reporting."
    :came_back(gauge) => "The {gauge.title} gauge is reporting again."
    :silent_again(gauge) => "The {gauge.title} gauge is silent again, with nobody there to read it."
    :patrol_sent(gauge) =>
      "The patrol is sent to {gauge.post.title}, to read the {gauge.title} gauge."
    :patrol_called_back(place) => "The patrol is called back to {place.title}."
    :patrol_arrived(place) => "The patrol reaches {place.title}."
    :patrol_reads(gauge) => "The patrol begins to read the {gauge.title} gauge."
    :patrol_blocked(road) => "The patrol is stopped by the closure of {road.title}."
    :patrol_has_way => "The patrol has a safe way to a shelter again."
  }
}
