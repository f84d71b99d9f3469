import test_tabs { css, open_tab, role }
import ./driving {
  banner_text, clock_text, follow_until_dawn, head_count, open_console, open_ridge_patrolled,
  skip_to_dawn,
}
import ./rules/playing { at }

with test_tabs

test "the example in README.md runs as shown" {
  set_time_limit(120s)
  tab = open_tab("/")
  expect tab.is_checked(role(:radio, "The long rain"))
  tab.click("Begin the drill")
  expect clock_text(tab) == "18:00"
  expect tab.texts(css(".villages :is(h3, .latest)"))[..2] == ["Ihalakele", "02:52"]
  expect tab.texts(css("[data-bus=one] .proposal .who")) == ["29 from Ihalakele to Temple hall"]

  tab.click("Follow the advice")
  expect tab.count(css(".gathering")) == 2 and tab.count(css("[data-bus] > .itinerary")) == 3
  tab.click("Skip ahead")
  expect clock_text(tab) == "19:30" and banner_text(tab) == "It's time to warn Kurinjimalai."
  follow_until_dawn(tab)
  expect clock_text(tab) == "06:00"
  expect tab.texts(css(".dawn h2")) == ["All 210 people whose way out closed reached shelter."]
}

test "the map shows who's at home, and when each threatened road is forecast to close" {
  tab = open_console()
  expect tab.texts(css(".village .count")) == ["44", "56", "48", "60", "52", "72", "46"]

  // The slopes have 90 mm at dusk and the outlook is 11 an hour, so 150 takes 5 h 27 min.
  expect tab.texts(css(".closing[data-road=ridge]")) == ["23:27"]
  expect tab.count(css(".closing[data-road=gorge]")) == 0
}

test "the console and the review fit a phone" {
  set_time_limit(120s)
  tab = open_console()
  tab.resize(390, 800)
  expect not tab.overflows_horizontally(css("html"))
  tab.click(role(:tab, "Roads"))
  expect not tab.overflows_horizontally(css("html"))
  skip_to_dawn(tab)
  expect not tab.overflows_horizontally(css("html"))
    and not tab.overflows_horizontally(css(".dawn"))
}

test "the patrol's card, form and lane fit a phone" {
  set_time_limit(120s)
  tab = open_ridge_patrolled(at(22, 20))
  tab.resize(390, 800)
  expect tab.is_visible("Call back the patrol") and tab.is_visible(css(".lane.patrol"))
  expect not tab.overflows_horizontally(css("html, .banner, [data-patrol]"))
  tab.click("Give the patrol an order")
  expect not tab.overflows_horizontally(css("dialog, .choice"))
}

test "nothing that a person clicks or types makes the page fail, or loses a resident" {
  set_time_limit(240s)
  tab = open_console(night: "Cloudburst")
  for _ in 0..6 {
    tab.run_random_steps(20)
    expect head_count(tab)[..3].sum(text => text.to_int() else 0) == 378
  }
}
