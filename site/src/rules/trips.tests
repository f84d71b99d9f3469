import ./district { Road }
import ./playing { closing }

const at_temple = Start { bus: :one, place: :temple, minute: 100 }

const errand = Errand {
  village: :dolatenna,
  ready: 0,
  shelter: :temple,
  load: Load { people: 21, frail: 3 },
}

fn fetched(wanted: Errand, closings: Closings) -> Trip { fetch(at_temple, wanted, closings) }

test "a trip allows for the drive there, slow boarding, the drive back and unloading" {
  // It's 14 minutes each way, and boarding takes 11 and 6.
  trip = fetched(errand, Closings {})
  expect (trip.pickup?.boards, trip.delivery.departs, trip.delivery.arrives)
    == (some(114), 131, 145)
  expect trip.end() == Start { bus: :one, place: :temple, minute: 150 }
}

test "a bus that's early waits for the village to gather" {
  expect fetched(Errand { ..errand, ready: 130 }, Closings {}).delivery.departs == 147
}

test "the way back avoids a road that closes during boarding" {
  trip = fetched(errand, closing([(:pilgrims, 140)]))
  expect trip.legs().map(leg => leg.road) == [Road.pilgrims, :iron_bridge, :valley_west]
}

test "there's no trip if the bus could get in but not out again" {
  shut = closing([(:pilgrims, 140), (:iron_bridge, 140), (:jak_grove, 140)])
  expect fetch(at_temple, errand, shut) fails Refusal.no_safe_route
}

test "a trip may end at dawn, but not a minute later" {
  expect fetched(Errand { ..errand, ready: dawn - 31 }, Closings {}).delivery.arrives == dawn
  expect fetch(
    at_temple,
    Errand { ..errand, ready: dawn - 30 },
    Closings {},
  ) fails Refusal.after_dawn
}

test "the margin is the tightest of the roads that are still ahead" {
  trip = fetched(errand, closing([(:pilgrims, 140)]))
  later = closing([(:pilgrims, 120), (:iron_bridge, 160)])
  expect trip.margin_ahead(100, later) == Margin { road: :pilgrims, minutes: 6 }
  expect trip.margin_ahead(101, later) == Margin { road: :iron_bridge, minutes: 14 }
  expect trip.margin_ahead(132, later) is none
}
