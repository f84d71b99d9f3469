import test_tabs { css }
import ../driving {
  banner_text, clock_text, head_count, open_patrolled, open_ridge_patrolled, patrol_card, run_for,
  skip_to,
}
import ../rules/playing { at }

with test_tabs

test "the patrol's card follows it to its post, and back when the console advises that" {
  set_time_limit(120s)
  tab = open_ridge_patrolled(at(19, 30))
  expect patrol_card(tab) == [
    "On Iron bridge",
    "To Bo tree, to read West ridge",
    "Arrives 19:52, first reading 20:00",
    "Goes by High street, Iron bridge, Jak grove road",
    "The way back stays open",
  ]

  while clock_text(tab) != "22:20" {
    expect not banner_text(tab).contains("patrol's") and head_count(tab) == ["378", "0", "0"]
    tab.click("Skip ahead")
  }

  why =
    "The patrol's latest safe departure from Bo tree is 22:27, before its next reading at 22:30."
  expect banner_text(tab).starts_with(why) and tab.count(css(".trouble[data-patrol] .accept")) == 1
  expect patrol_card(tab)
    == ["Posted at Bo tree", "Reads West ridge next at 22:30", "Latest safe departure 22:27", why]
  expect tab.texts(css("li[data-village=dolatenna] .latest")) == ["22:36"]

  tab.click("Call back the patrol")
  expect patrol_card(tab)[..3] == ["Leaving Bo tree", "Back to Temple hall", "Arrives 22:43"]
  run_for(tab, 23)
  expect patrol_card(tab) == ["Standing by at Temple hall"]
    and not tab.is_visible("Call back the patrol")
  expect tab.texts(css(".room"))[0] == "90 of 90 free" and head_count(tab) == ["378", "0", "0"]
}

test "the patrol is warned of the road that it's on, but isn't flagged for it" {
  tab = open_patrolled(:cloudburst, :west, at(21, 10), at(21, 19))
  warning = "Iron bridge may close before it's through"
  expect patrol_card(tab)[0] == "On Iron bridge" and tab.count(css("[data-patrol] .news")) == 0
  run_for(tab, 1)
  expect patrol_card(tab)[0] == "On Iron bridge"
    and tab.texts(css("[data-patrol] .news")) == [warning]
  expect tab.count(css(".trouble[data-patrol]")) == 0
}

test "the clock stops when Iron bridge closes under the patrol, and the advice calls it back" {
  tab = open_patrolled(:silent_ridge, :west, at(22, 0), at(22, 0))
  skip_to(tab, "22:18")
  why = "The patrol is stopped by the closure of Iron bridge."
  expect banner_text(tab).starts_with(why)
    and patrol_card(tab) == ["Backing out of Iron bridge", why]
  expect banner_text(tab).ends_with("The advice is to call the patrol back.")
  tab.click("Follow the advice")
  expect patrol_card(tab)[1..] == ["Back to Central school", "Arrives 22:36", "Goes by High street"]
}

test "a patrol that's stopped at a shelter has its card say so, and leaves the banner" {
  tab = open_patrolled(:silent_ridge, :kalu, at(22, 23), at(23, 0))
  expect patrol_card(tab)
    == ["Stopped at Temple hall", "The patrol is stopped by the closure of Pilgrims' road."]
  expect not banner_text(tab).contains("patrol") and tab.count(css(".trouble")) == 0
}

test "the clock stops when a stranded patrol gets a safe way, and when its gauge is back" {
  stranded = open_patrolled(:numbered(4), :hulan, at(19, 0), at(1, 21))
  expect banner_text(stranded).starts_with("The patrol has no safe way to a shelter.")
  stranded.click("Skip ahead")
  way = "The patrol has a safe way to a shelter again."
  expect clock_text(stranded) == "01:30" and banner_text(stranded).starts_with(way)
  expect patrol_card(stranded).last() == way
  stranded.close()

  tab = open_patrolled(:long_rain, :hulan, at(20, 10), at(22, 11))
  tab.click("Skip ahead")
  expect clock_text(tab) == "22:20" and banner_text(tab).contains("Hulan Oya is reporting again")
}
