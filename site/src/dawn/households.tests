import test_tabs { BrowserTab, css }
import ../driving { open_console, skip_to_dawn }

with test_tabs

fn column(tab: BrowserTab, number: Int) -> List<Text> {
  tab.texts(css(".households tbody tr > :nth-child({number})"))
}

fn people_found(tab: BrowserTab, search: Str) -> Int {
  tab.type(css(".households input[type=search]"), search)
  test_tabs.wait(1s)
  column(tab, 3).sum(text => text.to_int() else panic("it's a number"))
}

test "each household is listed with what became of it" {
  set_time_limit(120s)
  tab = open_console()
  tab.click("Send Bus 1")
  skip_to_dawn(tab)
  expect people_found(tab, "Reached shelter") == 29
  expect Set.of(column(tab, 2) + column(tab, 5) + column(tab, 6) + column(tab, 7))
    == Set.of([Text("Ihalakele"), "Temple hall", "Bus 1", "19:54"])
  expect people_found(tab, "Ihalakele cut off") == 15
  expect people_found(tab, "Dolatenna road open") == 56
}
