import ./district { Gauge }
import ./playing { closing }

test "a village's last way out is the better of its roads" {
  // School hill takes 10 minutes. The low bridge takes 11, and Cardamom lane leads back uphill.
  way = way_out(:nellimada, closing([(:school_hill, 300), (:low_bridge, 320), (:cardamom, 100)]))
  expect way == WayOut { village: :nellimada, latest: 308, bottleneck: :low_bridge }
}

test "a road far from the village can be what cuts it off" {
  // It's 14 minutes to the kovil and 12 more down the gorge.
  way = way_out(:kurinjimalai, closing([(:pluckers, 0), (:causeway, 0), (:gorge, 200)]))
  expect way == WayOut { village: :kurinjimalai, latest: 173, bottleneck: :gorge }
}

test "the bottleneck is the road with no time to spare, even if another has very little" {
  // The bus is off the line rooms road at 187, which leaves it a minute to spare.
  shut = closing([(:pluckers, 0), (:causeway, 0), (:line_rooms, 189), (:gorge, 200)])
  expect way_out(:kurinjimalai, shut).bottleneck == :gorge
}

test "a way out may stay open, or never have been" {
  expect way_out(:wetakeiya, closing([(:spur, 0)]))
    == WayOut { village: :wetakeiya, latest: dawn, bottleneck: none }
  expect way_out(:wetakeiya, closing([(:spur, 0), (:pluckers, 18)])).latest == -1
}

test "a post's latest safe departure is worked out as a village's is" {
  // From the kovil it's 12 minutes down the gorge, and the causeway leads nowhere.
  shut = closing([(:line_rooms, 0), (:causeway, 0), (:gorge, 200)])
  expect last_departure(Gauge.hulan.post, shut) == (187, some(Road.gorge))
  expect last_departure(Gauge.west.post, shut) == (dawn, none)
}

test "villages that tie keep the district's order" {
  ranked = rank(closing([(:spur, 400), (:pluckers, 0)]))
  expect ranked.map(way => way.village) == [
    Village.wetakeiya,
    :ihalakele,
    :dolatenna,
    :mihingala,
    :pinnagolla,
    :nellimada,
    :kurinjimalai,
  ]
}

// This is why a way out to one shelter counts as a way out to whichever has room.
test "the shelters can reach each other when every threatened road has closed" {
  worst = closing(Road.all.filter(road => road.threat is not none).map(road => (road, 0)))
  for from in Shelter.all {
    expect Shelter.all.all(to => routes.quickest(from.place, 0, worst).has(to.place))
  }
}
