import test_tabs { BrowserTab, css }
import ../driving { open_console, open_patrolled, open_ridge_patrolled, run_for }
import ../rules/playing { at }

with test_tabs

test "the timeline has each last departure, and tells ordered trips from planned ones" {
  tab = open_console()
  expect tab.texts(css(".deadline")) == ["Ihalakele 02:52", "Mihingala 03:48", "Kurinjimalai 04:12"]
  expect tab.texts(css(".lane.bus-one .planned.whence")) == ["Ihalakele", "Kurinjimalai"]
  tab.click("Send Bus 1")
  expect tab.texts(css(".lane.bus-one .planned.whence")) == ["Kurinjimalai"]

  // Minutes 79 to 114 are these shares of the night's 720.
  loaded = css(".lane.bus-one .is-carrying:not(.planned)")
  expect tab.attribute(loaded, "data-tip") == "Driving loaded, 19:19–19:54"
  expect tab.attribute(loaded, "style") == "left: 10.97%; width: 4.86%;"

  // Ihalakele's last departure is minute 532.
  expect tab.attribute(css(".deadline:first-child"), "style") == "left: 73.89%; top: 0px;"
}

test "the log has the latest event first" {
  tab = open_console()
  tab.click("Log")
  expect tab.is_visible("Orders, closures and arrivals will be listed here.")
  tab.click("Send Bus 1")
  run_for(tab, 114)
  expect tab.texts(css(".log li")) == [
    "19:54 Bus 1 brings 29 from Ihalakele to Temple hall.",
    "18:00 Bus 1 is sent to take 29 from Ihalakele to Temple hall.",
    "18:00 Ihalakele is warned to gather.",
  ]
}

fn patrol_bars(tab: BrowserTab) -> List<Text> {
  List.filled_by(
    tab.count(css(".lane.patrol .stint")),
    i => tab.attribute(css("#bar-patrol-{i}"), "aria-label") else "",
  )
}

test "the patrol's lane has its drives, and its stay until it's called back" {
  tab = open_ridge_patrolled(at(19, 20))
  expect patrol_bars(tab) == ["Driving, 19:20–19:52", "At the post for West ridge, 19:52–06:00"]
  expect tab.texts(css(".lane.patrol .whence")) == ["West ridge"]
  run_for(tab, 180)
  tab.click("Call back the patrol")
  expect patrol_bars(tab)[1..]
    == ["At the post for West ridge, 19:52–22:20", "Driving, 22:20–22:43"]
}

test "the patrol's lane and the log show where a road stopped it" {
  tab = open_patrolled(:silent_ridge, :west, at(22, 0), at(22, 30))
  expect patrol_bars(tab) == ["Driving, 22:00–22:18", "Stopped, 22:18–22:30"]
  tab.click("Log")
  expect tab.texts(css(".log .bad"))
    .has("22:18 The patrol is stopped by the closure of Iron bridge.")
  tab.click("Guide")
  expect tab.has_text(
    css(".guide"),
    "Bo tree for West ridge, Hairpin for High peak, Nellimada for Lower slopes",
  )
}
