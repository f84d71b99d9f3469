import test_tabs { BrowserTab, css }
import ../driving { head_count, open_console, run_for }

with test_tabs

fn first_bus(tab: BrowserTab) -> List<Text> { tab.texts(css("[data-bus=one] p")) }

test "a proposal says who, when and with how long to spare" {
  tab = open_console()

  // Ihalakele gathers in 50 minutes. Its 29 take 15 to board, and its 7 frail 14 more. It's 12
  // minutes down the cutting, which closes at 03:05, and 23 more to the temple.
  expect first_bus(tab) == [
    "Standing by at Temple hall",
    "29 from Ihalakele to Temple hall",
    "Boards 18:50–19:19, arrives 19:54",
    "7 h 34 min to spare on Ihalakele cutting",
  ]
  expect tab.count(css(".route.proposed.bus-one path")) == 3
  expect ["pilgrims", "jak_grove", "cutting"].all(
    road => tab.count(css(".route.bus-one [data-road={road}]")) == 1
  )
}

test "a bus that's sent holds places at the shelter, and its people are counted once all the way" {
  tab = open_console()
  tab.click("Send Bus 1")
  expect not tab.is_visible("Send Bus 1") and tab.count(css(".route.proposed.bus-one")) == 0
  expect tab.texts(css(".room")) == ["61 of 90 free", "150 of 150 free", "110 of 110 free"]
  expect tab.texts(css(".shelters li p"))[0] == "0 inside, 0 on a bus, 29 booked"

  run_for(tab, 40)
  expect first_bus(tab)[0] == "Waiting for Ihalakele to gather"
    and head_count(tab) == ["378", "0", "0"]
  run_for(tab, 20)
  expect first_bus(tab)[0] == "Boarding at Ihalakele until 19:19"
    and head_count(tab) == ["349", "29", "0"]
  expect tab.texts(css(".shelters li p"))[0] == "0 inside, 29 on a bus, 0 booked"
  expect tab.texts(css("[data-village=ihalakele] .tally")) == ["15 at home, 29 traveling"]
  run_for(tab, 54)
  expect first_bus(tab)[0] == "Unloading at Temple hall until 19:59"
    and head_count(tab) == ["349", "0", "29"]
  expect tab.texts(css(".shelter .count")) == ["29", "0", "0"]
  expect tab.texts(css(".village[data-village=ihalakele] .count")) == ["15"]
}

test "a bus is drawn where it has got to" {
  tab = open_console()
  tab.click("Send Bus 1")

  // After 23 minutes it's passing the bo tree.
  run_for(tab, 23)
  expect (tab.attribute(css("g.bus.bus-one"), "style") else "").contains("205px 235px")
}
