import test_tabs { BrowserTab, css, role }
import ../driving { open_at, open_console, run_for }
import ../rules/district { Road }
import ../rules/playing { at }

with test_tabs

fn road_row(tab: BrowserTab, title: Str) -> List<Text> {
  tab.texts(css(".roads-table tbody tr")).filter(row => row.starts_with(title))
}

test "the keyboard can find where a road is, and what closes it" {
  tab = open_console()
  tab.press_in(role(:tab, "Timeline"), "right")
  expect road_row(tab, "Ihalakele cutting") == [
    "Ihalakele cutting Ihalakele to Bo tree 12 min Forecast to close at 03:05 190 mm at West ridge",
  ]
}

test "a limit that's to be reached at exactly 06:00 is forecast to close its road then" {
  tab = open_at(:numbered(96), at(18, 0))
  tab.click(role(:tab, "Roads"))
  expect tab.texts(css(".roads-table [data-road=bends]")) == ["Forecast to close at 06:00"]
}

test "the keyboard can find the times of a trip that's only planned" {
  tab = open_console()
  tab.focus(role(:tab, "Timeline"))
  for _ in 0..2 { tab.press("tab") }
  expect tab.texts(role(:tooltip)) == ["Driving empty, 18:00–18:35"]
  for _ in 0..3 { tab.press("right") }
  expect tab.texts(role(:tooltip)) == ["Driving loaded, 19:19–19:54"]
  tab.press("tab")
  expect tab.count(css(".lane.bus-two .stint:focus")) == 1
}

test "each tooltip can have the focus, or says what a tab of the details does" {
  set_time_limit(120s)
  tab = open_console(night: "Cloudburst")
  run_for(tab, 200)
  for name in Tab.all.map(it => it.title) {
    tab.click(role(:tab, name))

    // The map's gauges are in the Gauges tab. Its roads, and the charts' limits, are checked below.
    expect tab.texts(css("[data-tip]:not(button, [tabindex], .gauge, .road, g:has(> .limit))"))
      == []
  }

  tab.click(role(:tab, "Roads"))
  for road in Road.all {
    tip = tab.attribute(css(".road[data-road={road.name}]"), "data-tip") else panic("it has one")
    cells = tab.texts(css("tr:has([data-road={road.name}]) td"))
    for phrase in tip.replace(",", ".").replace("Its limit is ", "").split('.') {
      expect phrase.is_blank() or cells.has(phrase.trim())
    }
  }
}
