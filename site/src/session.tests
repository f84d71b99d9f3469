import random
import test_tabs { BrowserTab, css, open_tab, wait }
import ./driving { clock_text, follow_until, head_count, open_console, open_saved, save_at }
import ./rules/clock { dawn }

with test_tabs

test "a reload brings the drill back as it was" {
  tab = open_console(night: "The silent ridge")
  follow_until(tab, "safe route")
  before = tab.texts(css(".side, .clock, .head-count"))
  tab.reload()
  expect tab.texts(css(".side, .clock, .head-count")) == before and tab.count(css("dialog")) == 0
}

test "a reload while the clock runs goes back only to the latest round of reports" {
  tab = open_console()
  tab.click("Stop for decisions")
  tab.click("Fast")
  tab.click("Run")
  wait(50ms * 34 + 10ms)
  expect clock_text(tab) == "18:34"
  tab.reload()
  expect clock_text(tab) == "18:30"
}

test "a tab that was left open doesn't erase the drill that was played in another" {
  left_open = open_console()
  played = open_tab("/")
  played.click("Follow the advice")
  played.click("Skip ahead")
  played.close()

  left_open.click("New drill")
  left_open.reload()
  expect clock_text(left_open) == "19:30" and head_count(left_open) == ["310", "68", "0"]
}

// The last three only stop the clock, but that saves the drill too.
type Step = follow_advice | skip_ahead | run_and_pause | open_form | open_briefing

fn take_step(tab: BrowserTab, step: Step) {
  match step {
    :follow_advice => tab.press("a")
    :skip_ahead => tab.press("s")
    :run_and_pause => {
      tab.press("p")
      tab.press("p")
    }
    :open_form | :open_briefing => {
      tab.click(if step == :open_form { "Give Bus 1 an order" } else { "New drill" })
      tab.press("escape")
    }
  }
}

test "a drill that's played in two tabs by turns comes out as it does in one" {
  set_time_limit(120s)
  (first, second) = (open_console(), open_tab("/"))
  alone = open_tab("/", browser: "another")
  alone.click("Begin the drill")
  var rng = random.new(1)
  for _ in 0..40 {
    step = Step.all[rng.below(Step.all.size)]
    take_step(if rng.below(2) == 0 { first } else { second }, step)
    take_step(alone, step)
    expect first.stored(:local, "drill") == alone.stored(:local, "drill")
  }
}

test "if the clock is started in two tabs, it runs in just one, and the orders of both are kept" {
  (first, second) = (open_console(), open_tab("/"))
  for tab in [first, second] { tab.click("Stop for decisions") }
  first.click("Warn Nellimada")
  second.click("Warn Dolatenna")
  for tab in [first, second] { tab.click("Run") }
  wait(5100ms)
  expect [first, second].count(tab => tab.is_visible("Pause")) == 1
  for tab in [first, second] {
    expect clock_text(tab) == "18:30"
      and tab.texts(css(".gathering")) == ["Ready 18:35", "Gathered"]
  }
}

test "a form that was open when another tab reached dawn doesn't come back in the next drill" {
  tab = open_console()
  tab.click("Give Bus 1 an order")
  tab.store(:local, "drill", save_at(:long_rain, dawn))
  for button in ["Try this night again", "Try again"] { tab.click(button) }
  expect clock_text(tab) == "18:00" and tab.count(css("dialog")) == 0
}

test "a drill stays on the screen if what's saved becomes unreadable" {
  tab = open_console(night: "Cloudburst")
  tab.click("Warn Nellimada")
  tab.store(:local, "drill", "rain")
  expect tab.is_visible("Drill: Cloudburst") and tab.texts(css(".gathering")) == ["Ready 18:30"]
}

test "saved orders that break the rules are dropped, and their night starts over" {
  tab = open_console()
  tab.click("Send Bus 1")
  saved = tab.stored(:local, "drill") else panic("the order was saved")
  expect saved.contains("[0,1,")
  tab.store(:local, "drill", saved.replace("[0,1,", "[0,0,-5,900,"))
  tab.reload()
  expect tab.is_visible("Send Bus 1") and head_count(tab) == ["378", "0", "0"]
}

const cut_short = "The saved drill couldn't be replayed past 19:30, so it goes on from there."

test "a saved order that's refused costs only what came after it, and the team is told" {
  tab = open_console()
  for key in ["a", "s", "a", "s"] { tab.press(key) }
  expect clock_text(tab) == "19:33"
  tab.reload()
  expect not tab.is_visible(cut_short)

  // Kurinjimalai was warned at 19:30, by when Mihingala already had been.
  saved = tab.stored(:local, "drill") else panic("the drill was saved")
  tab.store(:local, "drill", saved.replace(`"warn":"kurinjimalai"`, `"warn":"mihingala"`))
  tab.reload()
  expect clock_text(tab) == "19:30" and head_count(tab) == ["310", "68", "0"]
  expect tab.is_visible(cut_short)
}

test "whichever saved order is refused, the drill comes back with all those before it" {
  set_time_limit(120s)
  var played = Drill(:cloudburst)
  planner.play_out(edit played)
  expect played.orders.size > 10
  for i, given in played.orders {
    var spoiled = played.orders
    spoiled[i].order = :fetch(:one, :ihalakele, :temple, [])
    restored = restore(Saved { night: played.night, now: played.now, orders: spoiled })
    expect restored.orders == played.orders[..i] and restored.now == given.minute
  }
}

// The release before buses could be filled up wrote this, and showed the figures below.
const older_save = `{"night":"long_rain","now":57,"orders":[{"minute":0,"order":{"warn":"ihalakele"}},{"minute":0,"order":{"warn":"mihingala"}},{"minute":0,"order":{"fetch":["one","ihalakele","temple",[0,1,2,3,4,5,6,7]]}},{"minute":0,"order":{"fetch":["two","ihalakele","temple",[8,9,10]]}},{"minute":0,"order":{"fetch":["three","mihingala","school",[25,26,27,28,29,33]]}},{"minute":0,"order":{"send_patrol":"west"}},{"minute":55,"order":{"leave_early":["one","school",3]}},{"minute":55,"order":{"divert":["two","factory"]}}]}`

test "a save from before buses could be filled up opens as it did" {
  tab = open_saved(older_save)
  expect clock_text(tab) == "18:57" and head_count(tab) == ["327", "51", "0"]
  expect tab.texts(css(".room")) == ["90 of 90 free", "114 of 150 free", "95 of 110 free"]
  expect tab.texts(css("[data-bus] > .itinerary .when"))
    == ["Arrives 19:46", "Arrives 19:55", "Boards 18:45–19:05, arrives 19:41"]
}

test "a save may leave out its night, its time or its orders" {
  (saved, title, time) = each(
    (`{"night":{"numbered":14}}`, "Night 14", "18:00"),
    (`{"night":"cloudburst","now":140}`, "Cloudburst", "20:20"),
    (`{"now":720}`, "The long rain", "06:00"),
  )
  tab = open_saved(saved)
  expect tab.is_visible("Drill: {title}") and clock_text(tab) == time
}

test "a save that can't be read gives a fresh briefing" {
  tab = open_saved("rain")
  expect tab.is_visible("Begin the drill") and clock_text(tab) == "18:00"
}
