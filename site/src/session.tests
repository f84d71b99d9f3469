import random
import test_tabs { BrowserTab, css, open_blank_tab, open_tab, wait }
import ./driving { clock_text, follow_until, head_count, open_console }

with test_tabs

test "a reload brings the drill back as it was" {
  tab = open_console(night: "The silent ridge")
  follow_until(tab, "safe route")
  before = tab.texts(css(".side, .clock, .head-count"))
  tab.reload()
  expect tab.texts(css(".side, .clock, .head-count")) == before and tab.count(css("dialog")) == 0
}

test "a reload while the clock runs goes back only to the latest round of reports" {
  tab = open_console()
  tab.click("Stop for decisions")
  tab.click("Fast")
  tab.click("Run")
  wait(50ms * 34 + 10ms)
  expect clock_text(tab) == "18:34"
  tab.reload()
  expect clock_text(tab) == "18:30"
}

test "a tab that was left open doesn't erase the drill that was played in another" {
  left_open = open_console()
  played = open_tab("/")
  played.click("Follow the advice")
  played.click("Skip ahead")
  played.close()

  left_open.click("New drill")
  left_open.reload()
  expect clock_text(left_open) == "19:30" and head_count(left_open) == ["310", "68", "0"]
}

// The last three only stop the clock, but that saves the drill too.
type Step = follow_advice | skip_ahead | run_and_pause | open_form | open_briefing

fn take_step(tab: BrowserTab, step: Step) {
  match step {
    :follow_advice => tab.press("a")
    :skip_ahead => tab.press("s")
    :run_and_pause => {
      tab.press("p")
      tab.press("p")
    }
    :open_form | :open_briefing => {
      tab.click(if step == :open_form { "Give Bus 1 an order" } else { "New drill" })
      tab.press("escape")
    }
  }
}

test "a drill that's played in two tabs by turns comes out as it does in one" {
  set_time_limit(120s)
  (first, second) = (open_console(), open_tab("/"))
  alone = open_tab("/", browser: "another")
  alone.click("Begin the drill")
  var rng = random.new(1)
  for _ in 0..40 {
    step = Step.all[rng.below(Step.all.size)]
    take_step(if rng.below(2) == 0 { first } else { second }, step)
    take_step(alone, step)
    expect first.stored(:local, "drill") == alone.stored(:local, "drill")
  }
}

test "saved orders that break the rules are dropped, and their night starts over" {
  tab = open_console()
  tab.click("Send Bus 1")
  saved = tab.stored(:local, "drill") else panic("the order was saved")
  expect saved.contains("[0,1,")
  tab.store(:local, "drill", saved.replace("[0,1,", "[0,0,-5,900,"))
  tab.reload()
  expect tab.is_visible("Send Bus 1") and head_count(tab) == ["378", "0", "0"]
}

test "a save that can't be read gives a fresh briefing" {
  tab = open_blank_tab()
  tab.store(:local, "drill", "rain")
  tab.visit("/")
  expect tab.is_visible("Begin the drill") and clock_text(tab) == "18:00"
}
