import test_tabs { BrowserTab, css, role }
import ../driving {
  banner_text, clock_text, open_at, open_console, open_ridge_patrolled, patrol_card, save_at,
}
import ../rules/clock { dawn }
import ../rules/nights { Night }
import ../rules/playing { at }
import ../rules/orders { Refusal }

with test_tabs

fn shown_for(tab: BrowserTab, title: Str) -> List<Text> {
  tab.texts(css(".choice:has([aria-label='{title}']) small"))
}

test "the banner for a silent gauge offers the form, which gives each gauge's times" {
  tab = open_console(night: "The silent ridge")
  expect not tab.is_visible("Send the patrol")
  tab.click("Skip ahead")
  expect clock_text(tab) == "19:20"
  tab.click("Send the patrol")
  expect tab.is_checked(role(:radio, "West ridge")) and tab.count(css(".posts .choice")) == 6
  expect shown_for(tab, "West ridge") == [
    "Silent since 19:10",
    "Reaches Bo tree 19:52",
    "First reading 20:00",
    "The way back stays open",
  ]

  // School hill takes 10 minutes.
  expect shown_for(tab, "Lower slopes")[..3]
    == ["Reporting", "Reaches Nellimada 19:30", "First reading 19:30"]
  expect tab.texts(css(".answer p")) == [
    "To Bo tree, to read West ridge",
    "Arrives 19:52, first reading 20:00",
    "Goes by High street, Iron bridge, Jak grove road",
  ]
  for target in ["Give the order", "Log"] { tab.click(target) }
  expect tab.texts(css(".log li"))[0]
    == "19:20 The patrol is sent to Bo tree, to read the West ridge gauge."
}

test "the banner's form begins with the gauge that has just fallen silent" {
  tab = open_at(:silent_ridge, at(20, 29))
  tab.click("Skip ahead")
  expect banner_text(tab).contains("Kalu Dola is not reporting")
  tab.click("Send the patrol")
  expect tab.is_checked(role(:radio, "Kalu Dola"))
}

test "the banner still offers the form when a reload has made the silence just the latest event" {
  tab = open_console(night: "The silent ridge")
  for button in ["Follow the advice", "Skip ahead"] { tab.click(button) }
  tab.reload()
  expect banner_text(tab) == "19:20 The West ridge gauge has stopped reporting."
  expect tab.is_visible("Send the patrol")
}

test "a patrol's form that was open when another tab reached dawn doesn't come back" {
  tab = open_at(:silent_ridge, at(19, 19))
  for button in ["Skip ahead", "Send the patrol"] { tab.click(button) }
  tab.store(:local, "drill", save_at(:long_rain, dawn))
  for button in ["Try this night again", "Try again"] { tab.click(button) }
  expect clock_text(tab) == "18:00" and tab.count(css("dialog")) == 0
}

test "the pencil opens the form on a silent gauge, or else on the one that the patrol was sent to" {
  (now, title, state) = each(
    (at(20, 0), "West ridge", "Down, but read by the patrol"),
    (at(20, 30), "Kalu Dola", "Silent since 20:20"),
  )
  tab = open_ridge_patrolled(now)
  tab.click("Give the patrol an order")
  expect tab.is_checked(role(:radio, title)) and shown_for(tab, title)[0] == state
}

test "a patrol that's cut off at its post has no safe route to another" {
  tab = open_ridge_patrolled(at(22, 50))
  expect patrol_card(tab).has("Bo tree is cut off")
  tab.click("Give the patrol an order")
  expect shown_for(tab, "High peak")[1] == "No safe route to Hairpin"
}

fn ask_for(title: Str, night: Night, minute: Int) -> BrowserTab {
  tab = open_at(night, minute)
  tab.click("Give the patrol an order")
  tab.click(role(:radio, title))
  tab
}

test "the patrol can be sent if its first reading is in the last minute that it could leave" {
  tab = ask_for("Tea estate", :cloudburst, at(21, 40))
  expect shown_for(tab, "Tea estate")[2..] == ["First reading 22:20", "Latest safe departure 22:20"]
  tab.click("Give the order")
  expect patrol_card(tab)[1] == "To Wetakeiya, to read Tea estate"
}

test "the form says why the patrol can't be sent" {
  (title, night, minute, reason) = each(
    ("Tea estate", Night.cloudburst, at(21, 50), Refusal.no_way_back),
    ("Tea estate", Night.cloudburst, at(22, 0), Refusal.no_way_there),
    ("Lower slopes", Night.long_rain, at(5, 41), Refusal.reads_after_dawn),
  )
  tab = ask_for(title, night, minute)
  expect tab.texts(css(".answer p")) == [reason.reason] and tab.is_disabled("Give the order")
}
