import ./playing { closing }

fn roads_to(place: Place, departs: Minute, closings: [(Road, Minute)]) -> List<Road>? {
  found = quickest(:dolatenna, departs, closing(closings))
  (try found.get(place)).legs.map(leg => leg.road)
}

test "with every road open, the route is the shortest" {
  expect roads_to(:school, 0, []) == [Road.iron_bridge, :high_street]
  expect roads_to(:dolatenna, 0, []) == List<Road>()
}

test "a road isn't used if it would close with the bus still on it" {
  // The iron bridge takes 15 minutes.
  expect roads_to(:bazaar, 100, [(:iron_bridge, 116)]) == [Road.iron_bridge]
  expect roads_to(:bazaar, 100, [(:iron_bridge, 115)]) == [Road.pilgrims, :valley_west]
}

test "a later road is judged by when the bus would get to it" {
  shut = [(Road.iron_bridge, 0), (:pilgrims, 0), (:cutting, 0)]
  expect roads_to(:pinnagolla, 100, shut + [(:ford, 123)]) == [Road.jak_grove, :ford]
  expect roads_to(:pinnagolla, 100, shut + [(:ford, 122)]) is none
}
