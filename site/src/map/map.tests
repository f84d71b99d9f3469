import test_tabs { css }
import ../driving { look_back_to, open_played, open_ridge_patrolled, run_for }
import ../rules/planner
import ../rules/playing { at }

with test_tabs

test "the map has the posts, the jeep, and the roads that it has yet to drive" {
  // At 19:43 it's over the iron bridge, and is passing Dolatenna.
  tab = open_ridge_patrolled(at(19, 20))
  expect tab.count(css(".post")) == 6 and tab.count(css(".route.patrol path")) == 3
  run_for(tab, 23)
  expect tab.attribute(css(".route.patrol path"), "data-road") == "jak_grove"
  expect (tab.attribute(css(".jeep"), "style") else "").contains("175px 365px")
  run_for(tab, 9)
  expect tab.count(css(".route.patrol")) == 0
}

test "no bus or jeep covers a name or a figure as the browser draws them, on a desk or a phone" {
  set_time_limit(240s)
  var played = Drill(:silent_ridge)
  played.give(:send_patrol(:west))
  planner.play_out(edit played)
  tab = open_played(played)
  for (width, height) in [(1440, 1000), (390, 800)] {
    tab.resize(width, height)

    // The vehicles leave their depots, pass junctions and villages, board and come back. These
    // are minutes since dusk.
    for minute in [0, 1, 8, 10, 14, 20, 23, 25, 32, 35, 42, 55, 79, 80, 93, 114, 150, 190] {
      look_back_to(tab, minute)
      boxes = tab.bounding_boxes(css(".map text:not(.nudge text)"))
      marks = tab.bounding_boxes(css(".map .nudge"))
      expect boxes.size >= 2 * (7 + 3) + 6 and marks.size == 4
      for mark in marks {
        expect not boxes.any(
          it => it.x < mark.x + mark.width
            and mark.x < it.x + it.width
            and it.y < mark.y + mark.height
            and mark.y < it.y + it.height
        )
      }
    }
  }

  // Whatever the fonts, all the lettering is drawn after the vehicles, and so over them.
  expect tab.count(css(".jeep ~ :is(.village, .shelter, .junction, .gauge)")) == 7 + 3 + 5 + 6
  expect tab.count(css(".jeep ~ .bus")) == 0
}

test "the zoom buttons cover nothing on the map, whatever the window" {
  set_time_limit(120s)
  tab = open_ridge_patrolled(each(at(19, 20), at(22, 20)))
  for (width, height) in [
    (1280, 800), (390, 800), (320, 640), (768, 1024), (1100, 1100), (1920, 1080),
  ] {
    tab.resize(width, height)
    (frame, district) = (tab.bounding_box(css(".map")), tab.bounding_box(css(".map rect.valley")))
    buttons = tab.bounding_boxes(css(".map button"))
    expect buttons.size == 3 and district.width > 200.0
    expect buttons.all(it => it.overlaps(frame) and not it.overlaps(district))
  }
}

test "a jeep that's posted at Bo tree is drawn beside it, and off Kalu ford" {
  set_time_limit(120s)
  tab = open_ridge_patrolled(at(22, 20))
  for (width, height) in [(1280, 800), (390, 800)] {
    tab.resize(width, height)
    jeep = tab.bounding_box(css(".jeep .nudge"))
    expect not jeep.overlaps(tab.bounding_box(css(".road[data-road=ford] .tar")))
    flag = tab.bounding_box(css("[data-post=west] .flag"))
    expect (jeep.x - flag.x).abs() + (jeep.y - flag.y).abs() < 2.0 * jeep.width
  }
}
