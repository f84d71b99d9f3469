import test_tabs { css, wait }
import ../driving { open_console }

with test_tabs

test "the villages are listed by their latest safe departures" {
  tab = open_console()
  expect tab.texts(css(".villages h3"))[..4]
    == ["Ihalakele", "Mihingala", "Kurinjimalai", "Dolatenna"]

  // At 11 mm an hour from 90, their roads close at 03:05, 04:00 and 04:27, and a bus has to be off
  // them by the minute before. They take 12, 11 and 14 minutes.
  expect tab.texts(css(".latest"))[..4] == ["02:52", "03:48", "04:12", "Open"]
  expect tab.texts(css(".left"))[0] == "in 8 h 52 min"
  expect tab.texts(css(".bottleneck"))
    == ["Via Ihalakele cutting", "Via Seven bends", "Via Line rooms road"]
}

test "a village that's warned takes its time to gather" {
  tab = open_console()
  tab.click("Warn Nellimada")
  expect tab.texts(css(".gathering")) == ["Ready 18:30"] and not tab.is_visible("Warn Nellimada")
  tab.click("Run")
  wait(5100ms)
  expect tab.texts(css(".gathering")) == ["Gathered"]
}
