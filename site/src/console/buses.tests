import test_tabs { BrowserTab, css, role }
import ../driving {
  banner_text, clock_text, coverage, follow_until, head_count, open_at, open_console, open_played,
  run_for,
}
import ../rules/district { Shelter, Village }
import ../rules/drill { Drill }
import ../rules/nights
import ../rules/offers
import ../rules/orders { Order }
import ../rules/planner
import ../rules/playing { advised_through, advised_until, at, one_called_off }

with test_tabs

fn first_bus(tab: BrowserTab) -> List<Text> { tab.texts(css("[data-bus=one] p")) }

test "a proposal says who, when and with how long to spare" {
  tab = open_console()

  // Ihalakele gathers in 50 minutes. Its 29 take 15 to board, and its 7 frail 14 more. It's 12
  // minutes down the cutting, which closes at 03:05, and 23 more to the temple.
  expect first_bus(tab) == [
    "Standing by at Temple hall",
    "29 from Ihalakele to Temple hall",
    "Boards 18:50–19:19, arrives 19:54",
    "7 h 34 min to spare on Ihalakele cutting",
  ]
  expect tab.count(css(".route.proposed.bus-one path")) == 3
  expect ["pilgrims", "jak_grove", "cutting"].all(
    road => tab.count(css(".route.bus-one [data-road={road}]")) == 1
  )
}

test "a bus that's sent holds places at the shelter, and its people are counted once all the way" {
  tab = open_console()
  tab.click("Send Bus 1")
  expect not tab.is_visible("Send Bus 1") and tab.count(css(".route.proposed.bus-one")) == 0
  expect tab.texts(css(".room")) == ["61 of 90 free", "150 of 150 free", "110 of 110 free"]
  expect tab.texts(css(".shelters li p"))[0] == "0 inside, 0 on a bus, 29 booked"

  run_for(tab, 40)
  expect first_bus(tab)[0] == "Waiting for Ihalakele to gather"
    and head_count(tab) == ["378", "0", "0"]
  run_for(tab, 20)
  expect first_bus(tab)[0] == "Boarding at Ihalakele until 19:19"
    and head_count(tab) == ["349", "29", "0"]
  expect tab.texts(css(".shelters li p"))[0] == "0 inside, 29 on a bus, 0 booked"
  expect tab.texts(css("[data-village=ihalakele] .tally")) == ["15 at home, 29 traveling"]
  run_for(tab, 54)
  expect first_bus(tab)[0] == "Unloading at Temple hall until 19:59"
    and head_count(tab) == ["349", "0", "29"]
  expect tab.texts(css(".shelter .count")) == ["29", "0", "0"]
  expect tab.texts(css(".village[data-village=ihalakele] .count")) == ["15"]
}

test "a bus is drawn where it has got to" {
  tab = open_console()
  tab.click("Send Bus 1")

  // After 23 minutes it's passing the bo tree.
  run_for(tab, 23)
  expect (tab.attribute(css("g.bus.bus-one"), "style") else "").contains("205px 235px")
}

test "a bus's margin counts the road that it's on" {
  tab = open_console()
  tab.click("Send Bus 1")

  // By then it's on the only road of its route that's forecast to close.
  run_for(tab, 85)
  expect first_bus(tab)[0] == "Loaded, on Ihalakele cutting"
  expect first_bus(tab)[3].ends_with("to spare on Ihalakele cutting")
}

// What a bus's card says of the roads, leaving out any proposal or offer.
fn spare_on(tab: BrowserTab, bus: Str) -> List<Text> {
  tab.texts(css("[data-bus={bus}] > .spare, [data-bus={bus}] > .itinerary .spare"))
}

const low_bridge = "Low bridge may close before it's through"

test "a bus that's filled up or called off is still said to be on a road that may close" {
  tab = open_played(advised_until(:numbered(826), at(20, 50)))
  expect clock_text(tab) == "20:50" and spare_on(tab, "one") == [low_bridge]
  expect offer_on(tab, "one")
    == ["Could take 4 more", "Would leave 21:42, arrive 22:15", low_bridge]
  tab.click("Give Bus 1 an order")
  expect tab.texts(css(".answer .spare")) == [low_bridge]

  if each(true, false) {
    for button in ["Cancel", "Fill up Bus 1"] { tab.click(button) }
    expect first_bus(tab)[1].starts_with("32 from")
  } else {
    tab.click("Call off its trip")
  }

  expect spare_on(tab, "one") == [low_bridge] and tab.count(css(".trouble[data-bus=one]")) == 0
}

test "a bus that's rerouted is still said to be on a road that may close, until it's off it" {
  tab = open_played(advised_until(:numbered(558), at(20, 40)))
  expect spare_on(tab, "three")
    == ["Seven bends may close before it's through", "Cardamom lane may close before it's through"]
  tab.click("Reroute Bus 3")
  expect clock_text(tab) == "20:40"
    and tab.texts(css("[data-bus=three] .when")) == ["Arrives 21:12"]
  expect spare_on(tab, "three") == ["Seven bends may close before it's through"]
  run_for(tab, 1)
  expect tab.texts(css("[data-bus=three] .doing")) == ["Loaded, at Hairpin"]
  expect spare_on(tab, "three") == ["29 min to spare on Quarry road"]
}

// Each order that a bus would accept, from its card or its form.
fn orders_for(played: Drill, bus: Bus) -> List<Order> {
  var found: List<Order> = [:call_off(bus), :fill_up(bus)]
  for village in Village.all {
    trip = offers.best_shelter(it => offers.preview(played, bus, village, it)) else continue
    if not found.has(orders.for_trip(trip)) { found.push(orders.for_trip(trip)) }
  }

  found.filter(order => {
    var trial = copy played
    trial.give(order) catch _ { return false }
    true
  })
}

test "whatever a bus on a failing road is told, its card warns of that road and gives no time to spare" {
  set_time_limit(120s)

  // On all but the first of these nights, a road that's ahead of the bus is in a worse way still.
  (seed, minute, bus) =
    each((826, at(20, 50), Bus.one), (558, at(20, 40), Bus.three), (457, at(20, 50), Bus.two))
  played = advised_until(:numbered(seed), minute)
  :driving(leg) = played.vehicle(bus).travel.motion else panic("it's on a road")
  var outcomes: List<Drill> = [played]
  for order in orders_for(played, bus) {
    var told = copy played
    told.give(order)
    outcomes.push(told)
  }

  expect outcomes.size > 1
  for told in outcomes {
    tab = open_played(told)
    expect spare_on(tab, bus.name)
        .count(it => it == "{leg.road.title} may close before it's through")
      == 1
    expect not tab.has_text(css("li[data-bus={bus.name}]"), "to spare")
    tab.close()
  }
}

test "when a forecast overtakes two buses, each is rerouted in turn" {
  tab = open_console(night: "The silent ridge")
  follow_until(tab, "safe route")
  expect banner_text(tab) == "Bus 1 and Bus 2 are no longer on a safe route."
  expect tab.texts(css(".failing"))
    == List.filled(2, Text("Pilgrims' road may close before it's through"))
  expect tab.texts(css("[data-bus=two] .remark"))
    == ["Its next order depends on another bus's reroute, so settle that first."]
  tab.click("Reroute Bus 1")
  tab.click("Reroute Bus 2")
  expect tab.count(css(".failing, .trouble")) == 0
}

test "a bus whose next trip needs what another gives up waits for that one to be called off" {
  tab = open_played(advised_until(:numbered(474), at(22, 50)))
  expect tab.texts(css("[data-bus=one] .remark"))
    == ["Its next order depends on what another bus gives up, so settle that first."]
  tab.click(css("[aria-label^='Call off']"))
  expect tab.is_visible("Send Bus 1")
}

fn remark_on(tab: BrowserTab, bus: Str) -> List<Text> { tab.texts(css("[data-bus={bus}] .remark")) }

const no_way_in = "It can no longer get in and out safely."

fn could_fetch(people: Int) -> Text {
  "The plan has no trip for it there just now, but it could fetch {people}."
}

test "a bus that's to be called off isn't said to have no way in and out if its form has one" {
  tab = open_played(advised_until(:numbered(1064), at(23, 10)))
  expect clock_text(tab) == "23:10"
  expect tab.is_visible("Call off Bus 1") and tab.is_visible("Call off Bus 3")
  expect remark_on(tab, "one") == [no_way_in] and remark_on(tab, "three") == [could_fetch(2)]
  tab.click("Give Bus 3 an order")
  expect tab.texts(css(".answer p"))[..2]
    == ["2 from Pinnagolla to Central school", "Boards 23:40–23:41, arrives 00:02"]
}

// The most people that a bus's form offers to fetch from its village, for any shelter.
fn most_in_form(tab: BrowserTab, bus: Bus) -> Int? {
  tab.click("Give {bus.title()} an order")
  var offered = List<Int>()
  for shelter in Shelter.all {
    tab.click(role(:radio, shelter.title()))
    offered.extend(tab.texts(css(".answer .who strong")).filter_map(it => it.to_int()))
  }

  tab.click("Cancel")
  offered.max()
}

// Each bus that the advice calls off in a night, and the drill as it then stood.
fn call_offs(seed: nights.Seed) -> List<(Bus, Drill)> {
  var played = Drill(:numbered(seed)), found = List<(Bus, Drill)>()
  while not played.is_over() {
    if played.has_news() {
      for order in planner.Plan(played).advice {
        if order is :call_off(bus) { found.push((bus, played)) }
      }

      planner.follow_advice(edit played)
    }

    played.tick()
  }

  found
}

test "each time that a bus is to be called off, its card says just what its form can do" {
  set_time_limit(120s)
  var said = List<Text>()
  for (bus, played) in call_offs(293) + call_offs(997) + call_offs(1483) {
    tab = open_played(played)
    remark = most_in_form(tab, bus).map(could_fetch) else no_way_in
    expect remark_on(tab, bus.name) == [remark]
    said.push(remark)
    tab.close()
  }

  expect said.has(no_way_in) and said.any(it => it != no_way_in)
}

test "a bus with not one minute to spare is shown to be in trouble" {
  tab = open_at(:cloudburst, at(20, 11))
  tab.click("Send a bus to Mihingala")
  tab.click("Give the order")
  run_for(tab, 28)
  expect tab.count(css(".failing, .trouble")) == 0

  // The 20:40 forecast closes Cardamom lane in the minute that the bus would get off it.
  run_for(tab, 1)
  expect tab.texts(css(".failing")) == ["Cardamom lane may close before it's through"]
  expect tab.count(css(".trouble[data-bus=one]")) == 1
  expect banner_text(tab).starts_with("Bus 1 is no longer on a safe route.")
}

test "a loaded bus that's left on a failing route is stopped, and its riders still count as traveling" {
  tab = open_console(night: "The silent ridge")
  run_for(tab, 180)
  tab.click("Send a bus to Ihalakele")
  tab.click("Give the order")
  run_for(tab, 100)
  expect first_bus(tab)
    == ["Stopped at Ihalakele with 29 aboard", "It can't safely reach a shelter that has room."]
  expect head_count(tab) == ["349", "29", "0"] and tab.texts(css(".room"))[0] == "61 of 90 free"
}

test "a loaded bus's card says so when a road that's ahead of it has really closed" {
  tab = open_at(:silent_ridge, at(21, 0))
  for button in ["Send a bus to Ihalakele", "Give the order"] { tab.click(button) }
  expect first_bus(tab)[1] == "29 from Ihalakele to Temple hall"
  run_for(tab, at(22, 14) - at(21, 0))
  expect spare_on(tab, "one") == ["43 min to spare on Ihalakele cutting"]

  run_for(tab, 1)
  expect clock_text(tab) == "22:15" and spare_on(tab, "one") == ["Ihalakele cutting has closed"]
  expect remark_on(tab, "one")
    == ["There's no other route to propose. It will drive on until a road stops it."]
  expect tab.texts(css("li[data-village=ihalakele] .latest")) == ["Cut off"]
  tab.click(role(:tab, "Roads"))
  expect tab.texts(css(".roads-table [data-road=cutting]")) == ["Closed at 22:15"]
  expect tab.texts(css(".roads-table [data-road=high_street]")) == ["It never closes"]
}

fn offer_on(tab: BrowserTab, bus: Str) -> List<Text> {
  tab.texts(css("[data-bus={bus}] .filling p"))
}

const full_load: List<Text> = [
  "32 from Dolatenna to Temple hall",
  "Boards 23:36–23:58, arrives 00:12",
]

test "a bus's card says what filling it up would do, and the button does that" {
  tab = open_played(advised_until(:numbered(119), at(23, 36)))
  expect offer_on(tab, "one")
    == ["Could take 26 more", "Would leave 23:58, arrive 00:12", "4 min to spare on Pilgrims' road"]
  expect tab.texts(css(".room"))[0] == "40 of 90 free" and head_count(tab) == ["102", "52", "224"]

  tab.click("Fill up Bus 1")
  expect first_bus(tab)[1..3] == full_load and not tab.is_visible("Fill up Bus 1")
  expect tab.texts(css(".room"))[0] == "14 of 90 free" and head_count(tab) == ["102", "52", "224"]
  tab.click("Log")
  expect tab.texts(css(".log li"))[0]
    == "23:36 Bus 1 is filled up with 26 more, to take 32 from Dolatenna to Temple hall."
  tab.click("Guide")
  expect tab.has_text(css(".guide"), "The advice never fills up a bus.")
}

test "a boarding bus can be filled up, told to leave early and filled up again, and a reload keeps it" {
  tab = open_played(advised_until(:numbered(119), at(23, 40)))
  expect head_count(tab) == ["96", "34", "248"]
  tab.click("Fill up Bus 1")
  expect first_bus(tab)[0] == "Boarding at Dolatenna until 23:58"
    and first_bus(tab)[1..3] == full_load
  expect head_count(tab) == ["70", "60", "248"]
  filled = tab.texts(css(".side, .clock, .head-count"))
  tab.reload()
  expect tab.texts(css(".side, .clock, .head-count")) == filled

  for target in ["Give Bus 1 an order", "8 people", "Temple hall", "Give the order"] {
    tab.click(target)
  }

  expect first_bus(tab)[0] == "Boarding at Dolatenna until 23:46"
  expect head_count(tab) == ["94", "36", "248"] and offer_on(tab, "one")[0] == "Could take 24 more"
  tab.click("Fill up Bus 1")
  expect tab.texts(css(".side, .clock, .head-count")) == filled
}

test "there's an offer if one more household would fit, and none once a bus has taken it" {
  tab = open_played(advised_through(:silent_ridge, at(22, 30)))
  expect clock_text(tab) == "22:30" and coverage(tab, "dolatenna") == ["The plan leaves 48"]
  for bus in ["one", "two"] {
    expect tab.texts(css("[data-bus={bus}] .who"))[0].starts_with("4 from Dolatenna")
    expect offer_on(tab, bus) == [
      "Could take 2 more",
      "Would leave 23:08, arrive 23:22",
      "1 min to spare on Pilgrims' road",
    ]
  }

  tab.click("Fill up Bus 1")
  for _ in 0..2 {
    expect first_bus(tab)[1].starts_with("6 from Dolatenna")
      and coverage(tab, "dolatenna") == ["The plan leaves 46"]
    expect not tab.is_visible("Fill up Bus 1") and not tab.is_visible("Fill up Bus 2")
    tab.reload()
  }
}

test "the offer lasts until the boarding is over" {
  tab = open_played(advised_until(:numbered(119), at(23, 42)))
  expect offer_on(tab, "one")[0] == "Could take 26 more" and tab.is_visible("Fill up Bus 1")
  run_for(tab, 1)
  expect offer_on(tab, "one") == [] and not tab.is_visible("Fill up Bus 1")
}

test "a bus that has yet to set out is offered those whom another has given up" {
  tab = open_played(one_called_off())
  expect offer_on(tab, "two")[..2] == ["Could take 16 more", "Would leave 19:14, arrive 19:49"]
  tab.click("Fill up Bus 2")
  expect tab.texts(css("[data-bus=two] :is(.who, .when)"))
    == ["31 from Ihalakele to Temple hall", "Boards 18:50–19:14, arrives 19:49"]
  expect tab.count(css(".filling")) == 0 and first_bus(tab)[1] == "13 from Ihalakele to Temple hall"
}

test "the offer gives its roads if they aren't the ones that the bus is to take now" {
  // The low bridge wasn't safe when Bus 1 was sent, and is the quicker way in now that it is.
  tab = open_played(advised_until(:numbered(1), at(21, 50)))
  expect tab.texts(css("[data-bus=one] .filling .roads"))
    == ["In by Mill lane, Low bridge", "Out by School hill"]
  tab.click("Fill up Bus 1")
  expect tab.count(css(".route.bus-one [data-road=low_bridge]")) == 1
}
