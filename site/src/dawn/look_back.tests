import test_tabs { css }
import ../driving { clock_text, follow_until_dawn, head_count, open_console }

with test_tabs

test "the review goes back to any minute, and the drill can be taken up from there" {
  set_time_limit(120s)
  tab = open_console()
  follow_until_dawn(tab)
  expect tab.is_disabled("Take over from here")

  // That's when Bus 2 brought in the first 15, and was sent out again.
  tab.type("Time of night", "93")
  expect tab.texts(css(".scrubber :is(.moment, dd)")) == ["19:33", "310", "53", "15"]
  for button in ["Take over from here", "Take over"] { tab.click(button) }
  expect clock_text(tab) == "19:33" and head_count(tab) == ["310", "53", "15"]
  expect tab.is_visible("Send Bus 2")
  tab.reload()
  expect clock_text(tab) == "19:33" and tab.is_visible("Send Bus 2")
}
