import test_tabs { css, role, wait }
import ../driving {
  banner_text, clock_text, coverage, follow_to, follow_until, follow_until_dawn, head_count,
  open_at, open_console, open_played, skip_to_dawn,
}
import ../rules/playing { advised_until, at, one_called_off }

with test_tabs

test "following the advice gives every order that the banner speaks of" {
  tab = open_console()
  expect banner_text(tab)
    == "Bus 1, Bus 2 and Bus 3 are free for a trip. It's time to warn Ihalakele and Mihingala."
  tab.click("Follow the advice")
  expect tab.texts(css(".gathering")) == ["Ready 18:50", "Ready 18:45"]
  expect tab.texts(css(".room")) == ["46 of 90 free", "126 of 150 free", "110 of 110 free"]
  expect banner_text(tab) == "18:00 Bus 3 is sent to take 24 from Mihingala to Central school."
}

test "the clock stops for a new concern, and not again for the same one" {
  tab = open_console()
  tab.click("Follow the advice")
  tab.click("Carry on")
  wait(1m)
  expect clock_text(tab) == "19:30" and banner_text(tab) == "It's time to warn Kurinjimalai."
  tab.click("Run")
  wait(1m)
  expect clock_text(tab) == "19:33" and banner_text(tab).starts_with("Bus 2 is free for a trip.")
  expect head_count(tab) == ["310", "53", "15"]
}

test "skipping ahead stops where the clock would have" {
  tab = open_console()
  tab.click("Follow the advice")
  tab.click("Skip ahead")
  expect clock_text(tab) == "19:30"
  follow_until(tab, "not reporting")
  expect clock_text(tab) == "20:10" and banner_text(tab).contains("Hulan Oya is not reporting")
  expect tab.count(css(".gauge.silent")) == 1
}

test "the clock stops as soon as a bus that finds its next road closed is free again" {
  tab = open_at(:cloudburst, at(20, 20))
  tab.click("Send a bus to Kurinjimalai")
  tab.click("Give the order")
  while clock_text(tab) < "20:53" { tab.click("Skip ahead") }
  expect clock_text(tab) == "20:54" and banner_text(tab).contains("Bus 1, Bus 2 and Bus 3 are free")
  tab.click("Log")
  expect tab.texts(css(".log li"))[0] == "20:53 Bus 1 is stopped by the closure of Hulan causeway."
}

test "the clock stops when a loaded bus is really stopped, though it was flagged before" {
  tab = open_at(:numbered(3), at(20, 20))
  tab.click("Send a bus to Mihingala")
  tab.click("Give the order")

  // The coordinator doubts the forecast, and lets the bus drive on until a road stops it.
  while clock_text(tab) < "21:45" { tab.click("Skip ahead") }
  expect clock_text(tab) == "21:45" and tab.is_visible("Reroute Bus 1")
  expect tab.count(css(".bus-one.stuck")) == 1 and tab.count(css(".banner.grave")) == 1
  expect banner_text(tab).starts_with("Bus 1 is stopped by a closed road, with people aboard.")
}

test "a bus that's rerouted while the clock runs stops it again if the new route fails too" {
  set_time_limit(120s)
  tab = open_at(:numbered(14), at(18, 0))
  follow_until(tab, "safe route")
  expect clock_text(tab) == "21:50"
  tab.click("Run")
  tab.click("Follow the advice")
  wait(1m)
  expect clock_text(tab) == "22:00" and banner_text(tab) == "Bus 1 is no longer on a safe route."
}

test "the clock stops for buses that are flagged again, after driving on out of their last trouble" {
  set_time_limit(120s)
  tab = open_played(advised_until(:numbered(3268), at(21, 50)))
  expect clock_text(tab) == "21:50" and tab.count(css(".trouble")) == 2
  tab.click(each("Run", "Skip ahead"))
  wait(1m)
  expect clock_text(tab) == "22:00"
  expect banner_text(tab).starts_with("Bus 2 and Bus 3 are no longer on a safe route.")
  follow_until_dawn(tab)
  expect tab.texts(css(".dawn h2"))[0].starts_with("305 of the 322")
}

test "skipping ahead doesn't run to dawn past a bus that's flagged again" {
  tab = open_played(advised_until(:numbered(8574), at(23, 30)))
  expect clock_text(tab) == "23:30"
  tab.click("Skip ahead")
  expect clock_text(tab) == "23:40"
}

const early_way =
  "Bus 1 can leave early, with 8 people at 22:16, but can't safely wait for everyone."

test "the clock stops for a bus whose only safe way is to leave early, which the advice doesn't order" {
  set_time_limit(120s)
  tab = open_console(night: "Cloudburst")
  follow_until(tab, "leave early")
  expect clock_text(tab) == "22:10" and tab.count(css(".banner.grave")) == 1
  expect banner_text(tab).starts_with(early_way) and not banner_text(tab).contains("no safe way")
  expect tab.texts(css("[data-bus=one] .remark")) == [early_way]

  tab.press("a")
  tab.reload()
  expect banner_text(tab) == early_way and head_count(tab) == ["192", "34", "152"]

  for target in ["Choose who goes on Bus 1", "8 people", "Give the order"] { tab.click(target) }
  expect not banner_text(tab).contains(early_way) and tab.count(css(".trouble")) == 0
}

test "the clock stops as soon as a bus that was left on a failing trip begins to board" {
  tab = open_at(:numbered(5), at(21, 40))
  tab.click("Send a bus to Kurinjimalai")
  for choice in ["Temple hall", "Give the order"] { tab.click(choice) }
  while clock_text(tab) < "22:45" { tab.click("Skip ahead") }
  expect clock_text(tab) == "22:45"
    and banner_text(tab).starts_with("Bus 1 can leave early, with 9 people at 22:55")
}

test "a boarding bus whose village's last departure has passed still has no safe way" {
  set_time_limit(120s)
  tab = open_at(:numbered(1), at(18, 0))
  follow_to(tab, "01:50")
  expect tab.texts(css("li[data-village=nellimada] .latest")) == ["01:47"]
  expect banner_text(tab).contains("There's no safe way to a shelter for the people on Bus 3.")
  tab.click("Give Bus 3 an order")
  households = tab.texts(css(".kept strong"))
  expect households.size > 1
  for kept in households {
    for shelter in ["Temple hall", "Central school", "Tea factory"] {
      for choice in [kept[..], shelter] { tab.click(role(:radio, choice)) }
      expect tab.is_disabled("Give the order")
    }
  }
}

const empty_seats = "Bus 1 could take 26 more from Dolatenna."

test "the clock stops as a bus with seats to fill is to board, and the advice doesn't fill it" {
  set_time_limit(120s)
  tab = open_at(:numbered(119), at(18, 0))
  follow_until(tab, "26 more")
  expect clock_text(tab) == "23:36" and banner_text(tab) == empty_seats
  tab.press("a")
  tab.reload()
  expect banner_text(tab) == empty_seats and tab.is_visible("Fill up Bus 1")
  skip_to_dawn(tab)
  expect tab.texts(css(".dawn h2"))[0].starts_with("230 of the 280")
}

test "the running clock stops for it too, and the banner lets it go once the bus is full" {
  tab = open_played(advised_until(:numbered(119), at(23, 33)))
  tab.click("Run")
  wait(1m)
  expect clock_text(tab) == "23:36" and banner_text(tab) == empty_seats
  tab.click("Fill up Bus 1")
  expect banner_text(tab).starts_with("23:36 Bus 1 is filled up")
}

test "filling up the bus that the clock stopped for can clear its village" {
  set_time_limit(120s)
  tab = open_at(:numbered(168), at(18, 0))
  follow_to(tab, "23:58")
  expect banner_text(tab) == "Bus 3 could take 3 more from Nellimada."
  expect coverage(tab, "nellimada") == ["The plan leaves 3"]
  tab.click("Fill up Bus 3")
  trip = tab.texts(css("[data-bus=three] > .itinerary p"))
  expect trip[0].starts_with("9 from Nellimada") and trip[1] == "Boards 23:58–00:03, arrives 00:13"
  expect coverage(tab, "nellimada") == ["The plan clears it"]
}

test "the clock doesn't stop for a bus with seats to fill if the plan clears its village" {
  var played = one_called_off()
  played.run_until(at(18, 45))
  tab = open_played(played)
  tab.click("Run")
  wait(1s + 50ms)
  expect clock_text(tab) == "18:51" and tab.is_visible("Pause") and tab.is_visible("Fill up Bus 2")
}

test "the clock stops if an order that's given as it runs frees people for a bus that's about to board" {
  tab = open_played(advised_until(:numbered(44), at(0, 50)))
  expect not banner_text(tab).contains("could take")

  // Bus 1's new route leaves it time for fewer of Nellimada's households.
  for button in ["Run", "Reroute Bus 1"] { tab.click(button) }
  wait(1m)
  expect clock_text(tab) == "00:50"
    and banner_text(tab).ends_with("Bus 3 could take 11 more from Nellimada.")
  tab.click("Run")
  wait(200ms)
  expect clock_text(tab) == "00:51"
}

test "with Stop for decisions off, the banner tells of those people and the clock runs on" {
  set_time_limit(120s)
  tab = open_at(:numbered(44), at(18, 0))
  follow_to(tab, "00:50")
  for button in ["Stop for decisions", "Run", "Reroute Bus 1"] { tab.click(button) }
  expect banner_text(tab).ends_with("Bus 3 could take 11 more from Nellimada.")
  wait(1s + 50ms)
  expect clock_text(tab) == "00:56" and tab.is_visible("Pause")
}

test "a shortfall or a silence is in the banner only while the clock is stopped for it" {
  set_time_limit(120s)
  tab = open_console(night: "Cloudburst")
  follow_to(tab, "21:10")
  tab.click("Follow the advice")
  expect banner_text(tab)
    == "The plan can't get everyone out of Pinnagolla and Dolatenna. Tea estate is not reporting, so the times there are guesses."
  tab.reload()
  expect banner_text(tab) == "21:10 Bus 3 is sent to take 24 from Pinnagolla to Central school."
  expect coverage(tab, "pinnagolla") == ["The plan leaves 18"]
  expect coverage(tab, "dolatenna") == ["The plan leaves 13"]
}

test "the clock can be told not to stop" {
  tab = open_console()
  tab.click("Follow the advice")
  tab.click("Stop for decisions")
  tab.click("Run")
  wait(20s + 50ms)
  expect clock_text(tab) == "20:00" and tab.is_visible("Pause")
}
