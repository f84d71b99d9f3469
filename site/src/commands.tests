import test_tabs { wait }
import ./driving { clock_text, open_console }

with test_tabs

test "a night can be played from the keyboard" {
  tab = open_console()
  tab.press("a")
  expect not tab.is_visible("Send Bus 1")
  tab.press("p")
  wait(1050ms)
  tab.press("p")
  expect clock_text(tab) == "18:06"
  tab.press("s")
  expect clock_text(tab) == "19:30"
}

test "the keys do nothing behind an open form" {
  tab = open_console()
  tab.click("Give Bus 1 an order")
  for key in ["a", "s", "p"] { tab.press(key) }
  wait(1s)
  tab.click("Cancel")
  expect clock_text(tab) == "18:00" and tab.is_visible("Send Bus 1")
}

test "the guide lists the keys, and the night's outlook" {
  tab = open_console(night: "Cloudburst")
  tab.click("Guide")
  expect tab.is_visible("Run or pause") and tab.screen().contains("expects 9 mm an hour")
}
