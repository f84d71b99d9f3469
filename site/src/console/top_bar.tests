import test_tabs { wait }
import ../driving { clock_text, head_count, open_console }

with test_tabs

test "the clock runs at the chosen speed, and only while it's running" {
  tab = open_console()
  wait(2s)
  expect clock_text(tab) == "18:00" and head_count(tab) == ["378", "0", "0"]
  tab.click("Slow")
  tab.click("Run")
  wait(3100ms)
  tab.click("Pause")
  wait(2s)
  expect clock_text(tab) == "18:06"
  tab.click("Fast")
  tab.click("Run")
  wait(520ms)
  expect clock_text(tab) == "18:16"
}
