import test_tabs { BrowserTab, css, role }
import ../driving { open_console }

with test_tabs

fn road_row(tab: BrowserTab, title: Str) -> List<Text> {
  tab.texts(css(".roads-table tbody tr")).filter(row => row.starts_with(title))
}

test "the keyboard can find where a road is, and what closes it" {
  tab = open_console()
  tab.press_in(role(:tab, "Timeline"), "right")
  expect road_row(tab, "Ihalakele cutting") == [
    "Ihalakele cutting Ihalakele to Bo tree 12 min Forecast to close at 03:05 190 mm at West ridge",
  ]
}

test "the keyboard can find the times of a trip that's only planned" {
  tab = open_console()
  tab.focus(role(:tab, "Timeline"))
  for _ in 0..2 { tab.press("tab") }
  expect tab.texts(role(:tooltip)) == ["Driving empty, 18:00–18:35"]
  for _ in 0..3 { tab.press("right") }
  expect tab.texts(role(:tooltip)) == ["Driving loaded, 19:19–19:54"]
  tab.press("tab")
  expect tab.count(css(".lane.bus-two .stint:focus")) == 1
}
