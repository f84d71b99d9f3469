import test_tabs { BrowserTab, css, role, wait }
import ../driving {
  clock_text, follow_to, head_count, look_back_to, open_at, open_console, run_for, skip_to_dawn,
}
import ../rules/playing { at }

with test_tabs

fn answer(tab: BrowserTab) -> List<Text> { tab.texts(css(".answer p")) }

test "a bus can be sent to a village that the plan leaves alone" {
  tab = open_console()
  tab.click("Send a bus to Nellimada")
  tab.click(role(:radio, "Bus 2"))
  expect tab.is_checked(role(:radio, "Central school"))
  expect answer(tab)[2..] == [
    "In by School hill",
    "Out by School hill",
    "This also warns Nellimada, which takes 30 min to gather.",
  ]
  tab.click(role(:radio, "Temple hall"))
  expect answer(tab)[3] == "Out by School hill, High street, Valley road west"
  shown = answer(tab)[..2].map(it => it)
  tab.click("Give the order")
  expect tab.texts(css("[data-bus=two] .itinerary p")) == shown and tab.count(css("dialog")) == 0
  expect tab.texts(css(".gathering")) == ["Ready 18:30"]
}

test "the form stops the clock, and changes nothing if it's abandoned" {
  tab = open_console()
  tab.click("Run")
  tab.click(css("g.village[data-village=wetakeiya] .count"))
  expect tab.is_checked(role(:radio, "Wetakeiya"))
  wait(2s)
  tab.press("escape")
  expect clock_text(tab) == "18:00" and tab.count(css("dialog")) == 0
  expect tab.count(css(".gathering")) == 0 and tab.is_visible("Send Bus 1")
}

test "a trip can be replaced or called off, which frees its places" {
  tab = open_console()
  tab.click("Send Bus 1")
  tab.click("Give Bus 1 an order")
  tab.click(role(:radio, "Tea factory"))
  expect answer(tab).last() == "This replaces its trip to Ihalakele."
  tab.click("Give the order")
  expect tab.texts(css(".room")) == ["90 of 90 free", "150 of 150 free", "81 of 110 free"]
  tab.click("Give Bus 1 an order")
  tab.click("Call off its trip")
  expect tab.texts(css(".room"))[2] == "110 of 110 free" and tab.is_visible("Send Bus 1")
}

test "a loaded bus can only be rerouted, and its places go with it" {
  tab = open_console()
  tab.click("Send Bus 1")
  run_for(tab, 60)
  tab.click("Give Bus 1 an order")
  expect tab.count(css("fieldset.villages")) == 0 and not tab.is_visible("Call off its trip")
  tab.click(role(:radio, "Central school"))

  // It leaves at 19:19 as before, and the way is 12, 9, 15 and 8 minutes.
  expect answer(tab)[..2] == ["29 from Ihalakele to Central school", "Arrives 20:03"]
  tab.click("Give the order")
  expect tab.texts(css(".room"))[..2] == ["90 of 90 free", "121 of 150 free"]
}

test "an order that can't be carried out says why, and can't be given" {
  tab = open_console()
  tab.click("Send Bus 1")
  tab.click("Send Bus 2")
  tab.click("Send a bus to Ihalakele")
  expect tab.is_checked(role(:radio, "Bus 3"))
  expect answer(tab) == ["Nobody there is still waiting for a bus."]
    and tab.is_disabled("Give the order")
}

test "asking for a bus when all are loaded says so, and doesn't offer to reroute one" {
  tab = open_console()
  tab.click("Follow the advice")
  tab.click("Skip ahead")
  tab.click("Send a bus to Kurinjimalai")
  expect tab.texts(css("dialog h2")) == []
  expect tab.is_visible("Every bus has people aboard, so none can be sent to Kurinjimalai yet.")
}

test "at each stop, a village's button opens a form for that village, or none if no bus is empty" {
  set_time_limit(120s)
  tab = open_console()
  var forms = 0, refusals = 0
  while tab.is_visible(role(:button, "Skip ahead")) {
    has_empty_bus = tab.count(css("g.bus.loaded")) < 3
    tab.click(css("g.village[data-village=dolatenna] .count"))
    expect tab.count(css("dialog")) == if has_empty_bus { 1 } else { 0 }
    if has_empty_bus {
      expect tab.is_checked(role(:radio, "Dolatenna"))
      tab.click("Cancel")
      forms += 1
    } else {
      refusals += 1
    }

    for key in ["a", "s"] { tab.press(key) }
  }

  expect forms > 0 and refusals > 0
}

fn ask_for_nellimada(minute: Int) -> BrowserTab {
  tab = open_at(:long_rain, minute)
  tab.click("Send a bus to Nellimada")
  for choice in ["Bus 2", "Central school"] { tab.click(role(:radio, choice)) }
  tab
}

test "at 05:00 a bus is offered only those whom it can bring in by dawn" {
  set_time_limit(120s)
  tab = ask_for_nellimada(at(5, 0))
  expect answer(tab)[..2]
    == ["27 from Nellimada to Central school", "Boards 05:30–05:50, arrives 06:00"]
  tab.click("Give the order")
  skip_to_dawn(tab)
  expect tab.texts(css(".outcomes dd"))[..3] == ["27", "including 27 whose road held", "0"]
}

test "at 05:20 the same trip is refused because of dawn" {
  tab = ask_for_nellimada(at(5, 20))
  expect answer(tab) == ["That trip wouldn't reach the shelter by dawn, at 06:00."]
    and tab.is_disabled("Give the order")
}

fn kept_choices(tab: BrowserTab) -> List<Text> { tab.texts(css(".kept :is(strong, small)")) }

test "on Cloudburst at 22:10, Bus 1 can be told to leave with eight of its ten" {
  set_time_limit(120s)
  tab = open_console(night: "Cloudburst")
  follow_to(tab, "22:10")
  expect head_count(tab) == ["192", "34", "152"]
  tab.click("Give Bus 1 an order")
  expect kept_choices(tab) == [
    "3 people",
    "1 household · leaves 22:12",
    "8 people",
    "2 households · leaves 22:16",
    "All 10",
    "leaves 22:19",
  ]
  expect tab.is_checked(role(:radio, "All 10")) and tab.is_disabled("Give the order")

  for choice in ["Tea factory", "8 people"] { tab.click(role(:radio, choice)) }
  expect answer(tab)[..2] == ["8 from Wetakeiya to Tea factory", "Arrives 22:34"]
  expect answer(tab).last() == "It leaves early, at 22:16, with 2 left at Wetakeiya."
  tab.click("Give the order")
  expect head_count(tab) == ["194", "32", "152"] and tab.texts(css(".room"))[2] == "42 of 110 free"

  // There's no time for the frail couple who were left, but it could be filled up with three
  // others.
  expect tab.texts(css("[data-bus=one] :is(.doing, .when)"))
    == ["Boarding at Wetakeiya until 22:16", "Arrives 22:34", "Would leave 22:18, arrive 22:36"]
  expect tab.count(css(".lane.bus-one .is-boarding[data-tip$='22:16']")) == 1
  tab.click("Log")
  expect tab.texts(css(".log li"))[0]
    == "22:10 Bus 1 is to leave early with 8 for Tea factory, leaving 2 at Wetakeiya."
}

test "on night 191, an early departure is kept by a reload and by looking back" {
  set_time_limit(120s)
  tab = open_at(:numbered(191), at(18, 0))
  follow_to(tab, "22:30")
  tab.click("Give Bus 2 an order")
  expect kept_choices(tab)[..2] == ["19 people", "5 households · leaves 22:30"]
  tab.click(role(:radio, "19 people"))
  expect answer(tab)[..2] == ["19 from Pinnagolla to Central school", "Arrives 22:51"]
  tab.click(role(:radio, "29 people"))
  expect answer(tab) == [Refusal.no_safe_route.reason] and tab.is_disabled("Give the order")
  tab.click(role(:radio, "26 people"))
  tab.click("Give the order")

  run_for(tab, 1)
  tab.reload()
  expect clock_text(tab) == "22:31" and head_count(tab) == ["135", "67", "176"]
  expect tab.texts(css(".room"))[1] == "34 of 150 free"
  expect tab.texts(css("[data-bus=two] :is(.doing, .when)"))
    == ["Boarding at Pinnagolla until 22:32", "Arrives 22:53", "Would leave 22:33, arrive 22:54"]

  skip_to_dawn(tab)
  look_back_to(tab, at(22, 31))
  expect tab.texts(css(".scrubber dd")) == ["135", "67", "176"]
  expect tab.count(css(".lane.bus-two [data-tip='Boarding, 22:13–22:32']")) == 1
}

test "a choice of households isn't carried over to another bus, or to the next form" {
  tab = open_console()
  tab.click("Follow the advice")
  run_for(tab, 51)
  tab.click("Give Bus 1 an order")
  tab.click(css(".kept label:first-of-type input"))
  tab.click(role(:radio, "Bus 2"))
  expect tab.is_checked(role(:radio, "All 15"))
  tab.click(css(".kept label:first-of-type input"))
  tab.click("Cancel")
  tab.click("Give Bus 1 an order")
  expect tab.is_checked(role(:radio, "All 29"))
}

test "a choice of households lapses if another tab runs the clock past it" {
  tab = open_console()
  tab.click("Send Bus 1")
  run_for(tab, 51)
  tab.click("Give Bus 1 an order")
  tab.click(css(".kept label:first-of-type input"))
  run_for(test_tabs.open_tab("/"), 20)
  expect tab.is_checked(role(:radio, "All 29"))
    and answer(tab)[0] == "29 from Ihalakele to Temple hall"
}
