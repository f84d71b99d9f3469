import test_tabs { css, open_tab, role }
import ../driving { clock_text, open_at, open_console, run_for }
import ../rules/clock { dawn }

with test_tabs

test "the first visit begins with a briefing, and the chosen night is the one that's played" {
  tab = open_tab("/")
  expect tab.has_text(css("dialog"), "350 shelter places for seven villages of 378 people")
  tab.click(role(:radio, "Cloudburst"))
  tab.click("Begin the drill")
  expect tab.is_visible("Drill: Cloudburst") and tab.count(css("dialog")) == 0
  expect tab.texts(css(".gauge text"))[0] == "105 mm"
}

test "a numbered night needs a number that's in range" {
  tab = open_tab("/")
  tab.click(role(:radio, "A numbered night"))
  for wrong in ["", "0", "10000", "soon"] {
    tab.type("Night number", wrong)
    expect tab.is_disabled("Begin the drill")
      and tab.texts(css("dialog .remark")) == ["Choose a number from 1 to 9999."]
  }

  tab.type("Night number", "42")
  tab.click("Begin the drill")
  expect tab.is_visible("Drill: Night 42")
}

test "a new drill says that it ends the present one, which goes on if that's canceled" {
  tab = open_console()
  tab.click("Send Bus 1")
  run_for(tab, 15)
  tab.click("New drill")
  expect tab.is_visible("This ends the drill that's under way.")
  tab.click(role(:radio, "Cloudburst"))
  tab.click("Cancel")
  expect clock_text(tab) == "18:15" and tab.is_visible("Drill: The long rain")
  tab.click("New drill")
  tab.click("Begin the drill")
  expect clock_text(tab) == "18:00" and tab.is_visible("Send Bus 1")
}

test "a new drill says that it replaces a finished night, which stays if that's canceled" {
  tab = open_at(:long_rain, dawn)
  tab.click("New drill")
  expect tab.texts(css("dialog .remark"))
    == ["This replaces the finished night, and its review is lost."]
  tab.click("Cancel")
  expect clock_text(tab) == "06:00" and tab.is_visible("The review at dawn")
}
