import test_tabs { BrowserTab, css, open_tab, wait }
import ../driving {
  banner_text, clock_text, follow_until_dawn, look_back_to, open_at, open_console, open_patrolled,
  open_ridge_patrolled, open_saved, patrol_card, run_for, skip_to, skip_to_dawn,
}
import ../rules/clock { dawn }
import ../rules/playing { at }

with test_tabs

fn finding(tab: BrowserTab, village: Str) -> List<Text> {
  tab.texts(css("tr:has([data-village={village}]) :is(.time, .muted, .badge)"))
}

test "a team that gives no orders is told whom it left" {
  set_time_limit(120s)
  tab = open_console()
  skip_to_dawn(tab)

  // Kurinjimalai, Mihingala, Wetakeiya and Ihalakele have 72, 48, 46 and 44.
  expect tab.texts(css(".dawn h2")) == ["0 of the 210 people whose way out closed reached shelter."]
  expect tab.texts(css(".comparison")) == ["That's 210 fewer than the console's advice alone gets."]
  expect tab.texts(css(".outcomes dd")) == ["0", "0", "210", "168"]
  expect tab.texts(css(".findings .badge"))
    == List.filled(4, Text("Never warned")) + List.filled(3, Text("The road held"))
  expect tab.count(css(".dots .outcome-cut_off")) == 210 and tab.count(css(".dots i")) == 378
}

test "a team that follows the advice clears the long rain, and can try it again" {
  set_time_limit(120s)
  tab = open_console()
  follow_until_dawn(tab)
  expect tab.texts(css(".dawn h2")) == ["All 210 people whose way out closed reached shelter."]
  expect tab.texts(css(".comparison")) == ["That's the same as the console's advice alone gets."]

  // Its first bus takes 29 minutes to board, after 50 to gather.
  expect finding(tab, "ihalakele") == ["44 of 44", "18:00", "02:14", "03:33", "Cleared in time"]
  for button in ["Try this night again", "Try again"] { tab.click(button) }
  expect clock_text(tab) == "18:00" and tab.is_visible("Send Bus 1")
}

test "following the advice at every stop of the clock gets what the console gets alone" {
  set_time_limit(120s)
  (night, rescued) = each(("The silent ridge", 270), ("Cloudburst", 241))
  tab = open_console(night: night)
  follow_until_dawn(tab)
  expect tab.texts(css(".dawn h2"))[0].starts_with("{rescued} of the")
}

test "the advice warns Dolatenna too late, behind its silent gauges" {
  set_time_limit(120s)
  tab = open_console(night: "The silent ridge")
  follow_until_dawn(tab)

  // It takes 35 minutes to gather, and 22 to board 32 people of whom 3 are frail.
  expect finding(tab, "dolatenna")
    == ["0 of 56", "22:18", "21:38", "22:35", "Warned 40 min too late"]
}

test "the headline leaves out those who end the night on a bus" {
  set_time_limit(120s)
  tab = open_at(:numbered(4), at(18, 0))
  follow_until_dawn(tab)
  expect tab.texts(css(".dawn h2"))
    == ["210 of the 270 people whose way out closed reached shelter."]
  expect tab.texts(css(".outcomes dd")) == ["210", "60", "0", "108"]
}

test headline {
  Score { endangered: 0, rescued: 0 }   => "Every village's way out held until dawn."
  Score { endangered: 44, rescued: 44 } => "All 44 people whose way out closed reached shelter."
  Score { endangered: 44, rescued: 43 } => "43 of the 44 people whose way out closed reached shelter."
}

test "the clock stops by itself at dawn, and a reload stays on the review" {
  tab = open_at(:long_rain, at(5, 55))
  tab.click("Run")
  wait(2s)
  expect clock_text(tab) == "06:00" and not tab.is_visible("Pause")
  tab.reload()
  expect tab.is_visible("Try this night again")
}

test "people who were moved needlessly are in the shelters, but not in the score" {
  set_time_limit(120s)
  tab = open_console()
  tab.click("Send a bus to Dolatenna")
  tab.click("Give the order")
  skip_to_dawn(tab)
  expect tab.texts(css(".outcomes dd")) == ["32", "including 32 whose road held", "0", "210", "136"]
  expect finding(tab, "dolatenna")
    == ["32 of 56", "18:00", "–", "Stayed open", "Warned, but the road held"]
  expect tab.texts(css(".dawn h2"))[0].starts_with("0 of the 210")
}

test "canceling a second try or a takeover leaves the review as it was" {
  set_time_limit(120s)
  tab = open_console()
  tab.click("Send Bus 1")
  skip_to_dawn(tab)
  review_parts = css(".clock, .dawn h2, .outcomes, .findings")
  (shown, saved) = (tab.texts(review_parts), tab.stored(:local, "drill"))

  tab.click("Try this night again")
  expect tab.has_text(css("dialog"), "its review is lost")
  tab.click("Cancel")
  look_back_to(tab, at(21, 0))
  tab.click("Take over from here")
  expect tab.has_text(css("dialog"), "Take over from 21:00?")
  tab.click("Cancel")
  expect tab.texts(review_parts) == shown and tab.stored(:local, "drill") == saved

  // It asks again each time, and Escape cancels too.
  tab.click("Try this night again")
  expect tab.count(css("dialog")) == 1
  tab.press("escape")
  tab.reload()
  expect tab.texts(review_parts) == shown
}

test "a question about the review goes if another tab begins a new drill" {
  set_time_limit(120s)
  tab = open_at(:long_rain, dawn)
  look_back_to(tab, at(21, 0))
  tab.click(each("Try this night again", "Take over from here"))
  other = open_tab("/")
  for button in ["New drill", "Begin the drill"] { other.click(button) }
  expect clock_text(tab) == "18:00" and tab.count(css("dialog")) == 0
}

fn patrol_night(tab: BrowserTab) -> List<Text> { tab.texts(css(".stranded, .patrol-night p")) }

test "the review follows the patrol, which a takeover can leave cut off at its post" {
  set_time_limit(240s)
  tab = open_ridge_patrolled(at(22, 20))
  tab.click("Call back the patrol")
  skip_to_dawn(tab)
  expect patrol_night(tab)
    == ["It read West ridge from 20:00 to 22:20.", "At dawn it was at Temple hall."]
  headline_before = tab.texts(css(".dawn h2, .outcomes dd"))

  look_back_to(tab, at(21, 10))
  expect tab.texts(css(".deadline")).has("Dolatenna 01:19")
  look_back_to(tab, at(22, 10))
  for button in ["Take over from here", "Take over"] { tab.click(button) }
  skip_to(tab, "22:30")
  no_way = "The patrol has no safe way to a shelter."
  for _ in 0..2 {
    expect banner_text(tab).starts_with(no_way)
    tab.click("Call back the patrol")
    expect tab.has_text(css(".toast"), no_way) and tab.is_visible("Posted at Bo tree")
    expect tab.texts(css(".gauge:has(.by-patrol) text")) == ["203 mm", "read by the patrol"]
    tab.reload()
  }

  skip_to_dawn(tab)
  expect patrol_night(tab) == [
    "The patrol was cut off at Bo tree, with no way to a shelter.",
    "It read West ridge from 20:00 to 06:00.",
    "At dawn it was cut off at Bo tree.",
  ]
  expect tab.texts(css(".dawn h2, .outcomes dd")) == headline_before
}

test "a patrol that's called back too late is stopped on the way, and reads the gauge there" {
  set_time_limit(120s)
  tab = open_ridge_patrolled(at(22, 27))
  tab.click("Call back the patrol")
  run_for(tab, 23)
  expect clock_text(tab) == "22:50"
    and patrol_card(tab) == [
      "Backing out of Pilgrims' road",
      "The patrol has no safe way to a shelter, and a closed road has stopped it.",
    ]
  skip_to_dawn(tab)
  expect patrol_night(tab)[1..] == [
    "It read West ridge from 20:00 to 22:20, then Kalu Dola from 23:10 to 06:00.",
    "At dawn it was cut off at Dolatenna.",
  ]
}

test "a patrol that's still driving at dawn isn't cut off" {
  tab = open_patrolled(:long_rain, :lower, at(5, 40), at(5, 55))
  tab.click("Call back the patrol")
  skip_to_dawn(tab)
  expect patrol_night(tab) == [
    "It read Lower slopes at 05:50.",
    "At dawn it was on School hill, heading for Central school.",
  ]
}

test "a save from before the patrol opens as it did, with the patrol at Central school" {
  tab = open_saved(
    `{"night":"long_rain","now":720,"orders":[{"minute":30,"order":{"warn":"mihingala"}}]}`
  )
  expect finding(tab, "mihingala")[..2] == ["0 of 48", "18:30"]
  expect patrol_night(tab) == ["It read no gauge.", "At dawn it was at Central school."]
}

test "a way out that closes at exactly 06:00 isn't said to have stayed open" {
  set_time_limit(120s)
  advised = open_at(:numbered(82), at(18, 0))
  follow_until_dawn(advised)
  expect advised.texts(css(".dawn h2"))[0].starts_with("224 of the 280")
  expect finding(advised, "kurinjimalai")[2..] == ["04:26", "05:45", "Cleared in time"]
  advised.close()

  idle = open_at(:numbered(82), dawn)
  expect idle.texts(css(".dawn h2"))[0].starts_with("0 of the 280")
  expect finding(idle, "kurinjimalai").last() == "Never warned"
}
