import test_tabs { BrowserTab, css, role, wait }
import ../driving {
  banner_text, coverage, follow_to, follow_until_dawn, open_at, open_console, run_for, save_at,
}
import ../rules/playing { at }

with test_tabs

test "the villages are listed by their latest safe departures" {
  tab = open_console()
  expect tab.texts(css(".villages h3"))[..4]
    == ["Ihalakele", "Mihingala", "Kurinjimalai", "Dolatenna"]

  // At 11 mm an hour from 90, their roads close at 03:05, 04:00 and 04:27, and a bus has to be off
  // them by the minute before. They take 12, 11 and 14 minutes.
  expect tab.texts(css(".latest"))[..4] == ["02:52", "03:48", "04:12", "Open"]
  expect tab.texts(css(".left"))[0] == "in 8 h 52 min"
  expect tab.texts(css(".bottleneck"))
    == ["Via Ihalakele cutting", "Via Seven bends", "Via Line rooms road"]
}

test "a village that's warned takes its time to gather" {
  tab = open_console()
  tab.click("Warn Nellimada")
  expect tab.texts(css(".gathering")) == ["Ready 18:30"] and not tab.is_visible("Warn Nellimada")
  tab.click("Run")
  wait(5100ms)
  expect tab.texts(css(".gathering")) == ["Gathered"]
}

test "a village says whether the plan clears it, and how many it would leave" {
  tab = open_console(night: "Cloudburst")
  expect tab.texts(css(".coverage")) == List.filled(3, Text("The plan clears it"))

  // By 21:10 Mihingala has 6 minutes left, and hasn't even been warned.
  tab.store(:local, "drill", save_at(:cloudburst, at(21, 10)))
  tab.reload()
  expect tab.texts(css("li[data-village=mihingala] :is(.latest, .left, .coverage)"))
    == ["21:16", "in 6 min", "The plan leaves 48"]
  expect tab.count(css("li.risk-urgent[data-village=mihingala]")) == 1
}

test "a village isn't said to be cleared by trips that would end after dawn" {
  // Nobody has been warned.
  tab = open_at(:numbered(19), at(4, 20))
  card = tab.texts(css("li[data-village=kurinjimalai] :is(.latest, .coverage)"))
  expect card[0] == "05:45" and card[1].starts_with("The plan leaves")
}

test "the bars and the map's ring are in proportion to the people" {
  tab = open_console()
  tab.click("Follow the advice")
  for _ in 0..2 { tab.click("Skip ahead") }

  // Of Ihalakele's 44, 15 are in the temple hall, which holds 90, and 29 are on the way there.
  widths = [
    "li[data-village=ihalakele] .sheltered",
    "li[data-village=ihalakele] .traveling",
    ".shelters li:first-child .traveling",
  ].map(bar => tab.attribute(css(bar), "style") else "")
  expect widths == ["width: 34.1%;", "width: 65.9%;", "width: 32.2%;"]
  expect tab.attribute(css("[data-village=ihalakele] .ring"), "stroke-dasharray") == "15 44"
  expect tab.count(css(".cleared")) == 0
}

test "a village whose way stays open isn't said to have no bus once one has been sent" {
  tab = open_console()
  prospect = css("li[data-village=dolatenna] .prospect")
  expect tab.texts(prospect) == ["No bus is planned"]
  tab.click("Send a bus to Dolatenna")
  tab.click("Give the order")
  expect tab.texts(prospect) == ["32 booked on a bus"]
}

test "the open villages' cards have just the people whom the shelters have booked" {
  set_time_limit(120s)
  tab = open_console()
  for (bus, village) in [("Bus 1", "Pinnagolla"), ("Bus 2", "Nellimada"), ("Bus 3", "Pinnagolla")] {
    tab.click("Send a bus to {village}")
    tab.click(role(:radio, bus))
    tab.click("Give the order")
  }

  // Nellimada boards from 18:30, and Pinnagolla from 18:40.
  for villages_waiting in [2, 1, 0] {
    on_cards = booked_in(tab.texts(css(".prospect")))
    expect on_cards.sum() == booked_in(tab.texts(css(".shelters li p"))).sum()
    expect on_cards.size == villages_waiting
    run_for(tab, 35)
  }
}

// The number that comes before "booked", in each text that has one.
fn booked_in(texts: [Text]) -> List<Int> {
  texts.filter_map(text => {
    words = text.words().list()
    words[try words.find("booked") - 1].to_int()
  })
}

test "a village isn't given up if the buses that are to be called off can clear it" {
  set_time_limit(120s)
  tab = open_at(:numbered(179), at(18, 0))
  follow_to(tab, "00:20")
  expect ["Call off Bus 1", "Call off Bus 2", "Call off Bus 3"].all(it => tab.is_visible(it))
  expect coverage(tab, "wetakeiya") == ["The plan clears it"]
  expect coverage(tab, "nellimada") == ["The plan leaves 52"]
  expect banner_text(tab)
    == "Bus 1, Bus 2 and Bus 3 are no longer on a safe route. It's time to warn Wetakeiya."

  tab.click("Follow the advice")
  for (bus, who, arrives) in [
    ("one", "31 from Wetakeiya to Tea factory", "01:43"),
    ("two", "15 from Wetakeiya to Central school", "01:40"),
  ] {
    lines = tab.texts(css("[data-bus={bus}] > .itinerary p"))
    expect lines[0] == who and lines[1].ends_with("arrives {arrives}")
  }

  follow_until_dawn(tab)
  expect tab.texts(css(".dawn h2"))[0].starts_with("214 of the 262")
  expect tab.texts(css(".residents[data-village=wetakeiya] .share")) == ["46 of 46"]
}
