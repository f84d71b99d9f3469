// Steps that the page tests share.
import json
import test_tabs { BrowserTab, css, open_blank_tab, open_tab, role, wait }
import ./rules/drill { Drill }

pub fn open_console(night: Str = "The long rain") -> BrowserTab {
  tab = open_tab("/")
  tab.click(role(:radio, night))
  tab.click("Begin the drill")
  tab
}

// Opens the console on a saved drill, which is given as JSON.
pub fn open_saved(saved: Str) -> BrowserTab {
  tab = open_blank_tab()
  tab.store(:local, "drill", saved)
  tab.visit("/")
  tab
}

// Opens the console on a drill that has been played this far.
pub fn open_played(played: Drill) -> BrowserTab {
  (night, orders) = (json.encode(played.night), json.encode(played.orders))
  open_saved("\{\"night\":{night},\"now\":{played.now},\"orders\":{orders}}")
}

pub fn clock_text(tab: BrowserTab) -> Text { tab.texts(css(".clock")).join("") }
pub fn head_count(tab: BrowserTab) -> List<Text> { tab.texts(css(".head-count dd")) }

// Runs the clock for this many minutes of the night, whatever comes up.
pub fn run_for(tab: BrowserTab, minutes: Int) {
  if tab.is_checked("Stop for decisions") { tab.click("Stop for decisions") }
  tab.click("Fast")
  tab.click("Run")
  wait(50ms * minutes + 10ms)
  tab.click("Pause")
}

pub fn banner_text(tab: BrowserTab) -> Text { tab.texts(css(".banner p")).join("") }

// Does just what the console advises, until the banner says this or the night is over.
pub fn follow_until(tab: BrowserTab, words: Str) {
  while tab.is_visible(role(:button, "Skip ahead")) and not banner_text(tab).contains(words) {
    tab.click(
      if tab.is_visible(role(:button, "Follow the advice")) {
        "Follow the advice"
      } else {
        "Skip ahead"
      }
    )
  }
}

// The same, until the clock stops at this time.
pub fn follow_to(tab: BrowserTab, time: Str) {
  while clock_text(tab) != time {
    expect tab.is_visible(role(:button, "Skip ahead"))
    for key in ["a", "s"] { tab.press(key) }
  }
}

pub fn follow_until_dawn(tab: BrowserTab) { follow_until(tab, "words that never come") }

pub fn skip_to_dawn(tab: BrowserTab) {
  while tab.is_visible(role(:button, "Skip ahead")) { tab.click("Skip ahead") }
}

// Opens the console at this minute, on a night whose one order was to send the patrol.
pub fn open_patrolled(night: Str, gauge: Str, sent: Int, now: Int) -> BrowserTab {
  order = "\{\"minute\":{sent},\"order\":\{\"send_patrol\":\"{gauge}\"}}"
  open_saved("\{\"night\":{night},\"now\":{now},\"orders\":[{order}]}")
}

// Opens The silent ridge at this minute, with the patrol sent to West ridge at 19:20.
pub fn open_ridge_patrolled(now: Int) -> BrowserTab {
  open_patrolled(`"silent_ridge"`, "west", 80, now)
}

pub fn skip_to(tab: BrowserTab, time: Str) {
  while clock_text(tab) != time { tab.click("Skip ahead") }
}

pub fn patrol_card(tab: BrowserTab) -> List<Text> { tab.texts(css("[data-patrol] p")) }
