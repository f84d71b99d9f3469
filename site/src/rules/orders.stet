// What the coordinator can order, and why an order may be refused.
import json { Json }
import ./clock { Minute }
import ./district { Bus, Gauge, Shelter, Village }
import ./trips { Trip }

pub type Order =
  | warn(village: Village)
  | fetch(bus: Bus, village: Village, shelter: Shelter, households: List<Int>)
  | divert(bus: Bus, shelter: Shelter)
  | call_off(bus: Bus)
  // A bus that's boarding keeps only the first `kept` households of its load.
  | leave_early(bus: Bus, shelter: Shelter, kept: Int)
  | send_patrol(gauge: Gauge)
  | call_back_patrol
  | fill_up(bus: Bus)

pub data Given is Json { minute: Minute, order: Order }

pub fn Order.bus(self) -> Bus? {
  match self {
    :warn(_) | :send_patrol(_) | :call_back_patrol => none
    :fetch(bus, _, _, _) | :divert(bus, _) | :call_off(bus) | :leave_early(bus, _, _) => bus
    :fill_up(bus) => bus
  }
}

// The order that puts a bus on this trip.
pub fn for_trip(trip: Trip) -> Order {
  if trip.pickup is none { return :divert(trip.bus, trip.shelter) }
  :fetch(trip.bus, trip.village, trip.shelter, trip.load.households)
}

pub table Refusal  | reason: Str {
  night_over       | "The night is over."
  already_warned   | "That village has already been warned."
  has_riders       | "That bus has people aboard."
  no_riders        | "That bus has nobody aboard."
  no_errand        | "That bus isn't on its way to a village."
  not_boarding     | "That bus isn't boarding."
  cannot_keep      | "It can leave with some of its households, but has to keep all who are aboard."
  nobody_waiting   | "Nobody there is still waiting for a bus."
  nobody_to_add    | "That bus can't take any more people."
  not_bookable     | "Those people have another bus, or there's no space for them."
  no_room          | "That shelter hasn't enough places left."
  no_safe_route    | "No route gets through before the roads are forecast to close."
  after_dawn       | "That trip wouldn't reach the shelter by dawn, at 06:00."
  no_way_there     | "There's no safe route to that post."
  no_way_back      | "There would be no safe way from that post to a shelter at the first reading."
  reads_after_dawn | "The first reading wouldn't be before dawn, at 06:00."
  patrol_stranded  | "The patrol has no safe way to a shelter."
}
