// Steps that the page tests share. Those that need no page are in rules/playing.tests.
import json
import test_tabs { BrowserTab, css, open_blank_tab, open_tab, role, wait }
import ./rules/clock { Minute }
import ./rules/district { Gauge }
import ./rules/drill { Drill }
import ./rules/nights { Night }
import ./rules/orders { Given }
import ./rules/playing { at }

pub fn open_console(night: Str = "The long rain") -> BrowserTab {
  tab = open_tab("/")
  tab.click(role(:radio, night))
  tab.click("Begin the drill")
  tab
}

// Opens the console on a saved drill, which is given as JSON.
pub fn open_saved(saved: Str) -> BrowserTab {
  tab = open_blank_tab()
  tab.store(:local, "drill", saved)
  tab.visit("/")
  tab
}

// The save of a night at this minute, after any orders that are given.
pub fn save_at(night: Night, now: Minute, orders: List<Given> = []) -> Text {
  "\{\"night\":{json.encode(night)},\"now\":{now},\"orders\":{json.encode(orders)}}"
}

pub fn open_at(night: Night, now: Minute, orders: List<Given> = []) -> BrowserTab {
  open_saved(save_at(night, now, orders: orders))
}

// Opens the console on a drill that has been played this far.
pub fn open_played(played: Drill) -> BrowserTab {
  open_at(played.night, played.now, orders: played.orders)
}

// Opens the console on a night whose one order was to send the patrol.
pub fn open_patrolled(night: Night, gauge: Gauge, sent: Minute, now: Minute) -> BrowserTab {
  open_at(night, now, orders: [Given { minute: sent, order: :send_patrol(gauge) }])
}

// Opens The silent ridge at this minute, with the patrol sent to West ridge at 19:20.
pub fn open_ridge_patrolled(now: Minute) -> BrowserTab {
  open_patrolled(:silent_ridge, :west, at(19, 20), now)
}

pub fn clock_text(tab: BrowserTab) -> Text { tab.texts(css(".clock")).join("") }
pub fn head_count(tab: BrowserTab) -> List<Text> { tab.texts(css(".head-count dd")) }
pub fn banner_text(tab: BrowserTab) -> Text { tab.texts(css(".banner p")).join("") }
pub fn patrol_card(tab: BrowserTab) -> List<Text> { tab.texts(css("[data-patrol] p")) }

// What a village's card says of the plan.
pub fn coverage(tab: BrowserTab, village: Str) -> List<Text> {
  tab.texts(css("li[data-village={village}] .coverage"))
}

// Runs the clock for this many minutes of the night, whatever comes up.
pub fn run_for(tab: BrowserTab, minutes: Int) {
  if tab.is_checked("Stop for decisions") { tab.click("Stop for decisions") }
  tab.click("Fast")
  tab.click("Run")
  wait(50ms * minutes + 10ms)
  tab.click("Pause")
}

fn is_night(tab: BrowserTab) -> Bool { tab.is_visible(role(:button, "Skip ahead")) }

fn follow_or_skip(tab: BrowserTab) {
  has_advice = tab.is_visible(role(:button, "Follow the advice"))
  tab.click(if has_advice { "Follow the advice" } else { "Skip ahead" })
}

// Does just what the console advises, until the banner says this or the night is over.
pub fn follow_until(tab: BrowserTab, words: Str) {
  while is_night(tab) and not banner_text(tab).contains(words) { follow_or_skip(tab) }
}

pub fn follow_until_dawn(tab: BrowserTab) {
  while is_night(tab) { follow_or_skip(tab) }
}

// The same, until the clock stops at this time.
pub fn follow_to(tab: BrowserTab, time: Str) {
  while clock_text(tab) != time {
    expect is_night(tab)
    for key in ["a", "s"] { tab.press(key) }
  }
}

pub fn skip_to_dawn(tab: BrowserTab) {
  while is_night(tab) { tab.click("Skip ahead") }
}

pub fn skip_to(tab: BrowserTab, time: Str) {
  while clock_text(tab) != time { tab.click("Skip ahead") }
}

// Drags the review back to this minute.
pub fn look_back_to(tab: BrowserTab, minute: Minute) { tab.type("Time of night", "{minute}") }
