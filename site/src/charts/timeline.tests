import test_tabs { css }
import ../driving { open_console, run_for }

with test_tabs

test "the timeline has each last departure, and tells ordered trips from planned ones" {
  tab = open_console()
  expect tab.texts(css(".deadline")) == ["Ihalakele 02:52", "Mihingala 03:48", "Kurinjimalai 04:12"]
  expect tab.texts(css(".lane.bus-one .planned.whence")) == ["Ihalakele", "Kurinjimalai"]
  tab.click("Send Bus 1")
  expect tab.texts(css(".lane.bus-one .planned.whence")) == ["Kurinjimalai"]

  // Minutes 79 to 114 are these shares of the night's 720.
  loaded = css(".lane.bus-one .is-carrying:not(.planned)")
  expect tab.attribute(loaded, "data-tip") == "Driving loaded, 19:19–19:54"
  expect tab.attribute(loaded, "style") == "left: 10.97%; width: 4.86%;"

  // Ihalakele's last departure is minute 532.
  expect tab.attribute(css(".deadline:first-child"), "style") == "left: 73.89%; top: 0px;"
}

test "the log has the latest event first" {
  tab = open_console()
  tab.click("Log")
  expect tab.is_visible("Orders, closures and arrivals will be listed here.")
  tab.click("Send Bus 1")
  run_for(tab, 114)
  expect tab.texts(css(".log li")) == [
    "19:54 Bus 1 brings 29 from Ihalakele to Temple hall.",
    "18:00 Bus 1 is sent to take 29 from Ihalakele to Temple hall.",
    "18:00 Ihalakele is warned to gather.",
  ]
}
