import test_tabs { BrowserTab, css }
import ../driving { open_console, open_ridge_patrolled, run_for }
import ../rules/playing { at }

with test_tabs

fn points(tab: BrowserTab, line: Str) -> List<Text> {
  (tab.attribute(css(line), "points") else "").words().map(word => Text(word))
}

test "a gauge's chart rises from dusk's level at the outlook's rate" {
  tab = open_console()
  tab.click("Gauges")
  expect tab.texts(css("[data-gauge=west] .level")) == ["90 mm"]

  // That's 90 mm, and 12 hours of 11 more, on a chart whose top is 320.
  forecast = points(tab, "[data-gauge=west] .forecast")
  expect forecast.first() == "0,230" and forecast.last() == "720,98"
  expect tab.count(css("[data-gauge=west] .limit")) == 3

  // The cutting's limit is 190.
  expect tab.attribute(css("[data-gauge=west] g:first-of-type .limit"), "d") == "M 0 130 H 720"
}

test "a silent gauge's chart tells what was reported from what's assumed" {
  tab = open_console()
  tab.click("Gauges")
  run_for(tab, 150)
  expect tab.texts(css("figure.silent .rate")) == ["silent since 20:00"]
  expect points(tab, "[data-gauge=hulan] .reported").size == 13
  expect points(tab, "[data-gauge=hulan] .assumed").map(point => Text(point.cut(',').0))
    == ["120", "130", "140", "150"]

  // No storm reaches the west ridge yet, so it has had 8 mm an hour.
  expect tab.texts(css("[data-gauge=west] figcaption span")) == ["110 mm", "rain 8 mm/h"]
}

test "a gauge that's down isn't a guess while the patrol reads it, and is again once it has left" {
  tab = open_ridge_patrolled(at(19, 50))
  tab.click("Gauges")
  caption = css("[data-gauge=west] figcaption span")
  expect tab.texts(caption)[0].starts_with("≈") and tab.texts(caption)[1] == "silent since 19:10"
  run_for(tab, 10)
  expect tab.texts(caption) == ["114 mm", "read by the patrol"]
  expect tab.texts(css(".gauge:has(.by-patrol) text")) == ["114 mm", "read by the patrol"]
  expect tab.count(css(".silent")) == 0 and points(tab, "[data-gauge=west] .reported").size == 13

  tab.click("Call back the patrol")
  run_for(tab, 10)
  expect tab.texts(caption)[1] == "silent since 20:00" and tab.count(css(".by-patrol")) == 0
}
