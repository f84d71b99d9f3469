import test_tabs { css }
import ../driving {
  clock_text, follow_until_dawn, head_count, look_back_to, open_console, open_played, skip_to_dawn,
}
import ../rules/playing { advised_until, at }

with test_tabs

test "the review goes back to any minute, and the drill can be taken up from there" {
  set_time_limit(120s)
  tab = open_console()
  follow_until_dawn(tab)
  expect tab.is_disabled("Take over from here")

  // That's when Bus 2 brought in the first 15, and was sent out again.
  look_back_to(tab, at(19, 33))
  expect tab.texts(css(".scrubber :is(.moment, dd)")) == ["19:33", "310", "53", "15"]
  for button in ["Take over from here", "Take over"] { tab.click(button) }
  expect clock_text(tab) == "19:33" and head_count(tab) == ["310", "53", "15"]
  expect tab.is_visible("Send Bus 2")
  tab.reload()
  expect clock_text(tab) == "19:33" and tab.is_visible("Send Bus 2")
}

test "looking back keeps a bus that was filled up, and taking over from before it offers that again" {
  set_time_limit(120s)
  tab = open_played(advised_until(:numbered(119), at(23, 40)))
  tab.click("Fill up Bus 1")
  skip_to_dawn(tab)
  expect tab.texts(css(".dawn h2"))[0].starts_with("256 of the 280")
  expect tab.texts(css("tr:has([data-village=dolatenna]) .time"))[0] == "32 of 56"

  look_back_to(tab, at(23, 50))
  expect tab.texts(css(".scrubber :is(.moment, dd)")) == ["23:50", "70", "32", "276"]
  look_back_to(tab, at(23, 39))
  for button in ["Take over from here", "Take over"] { tab.click(button) }
  expect tab.texts(css("[data-bus=one] .who"))
    == ["6 from Dolatenna to Temple hall", "Could take 26 more"]
}
