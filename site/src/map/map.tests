import test_tabs { css }
import ../driving { open_ridge_patrolled, run_for }

with test_tabs

test "the map has the posts, the jeep, and the roads that it has yet to drive" {
  // At 19:43 it's over the iron bridge, and is passing Dolatenna.
  tab = open_ridge_patrolled(80)
  expect tab.count(css(".post")) == 6 and tab.count(css(".route.patrol path")) == 3
  run_for(tab, 23)
  expect tab.attribute(css(".route.patrol path"), "data-road") == "jak_grove"
  expect (tab.attribute(css(".jeep"), "style") else "").contains("175px 365px")
  run_for(tab, 9)
  expect tab.count(css(".route.patrol")) == 0
}
