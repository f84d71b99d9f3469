const everyone = List.filled_by(21, position => Int(position))

// Twenty households of five in Dolatenna, the first of which has someone frail, and then a couple.
fn crowd() -> Register {
  fives = List.filled_by(20, i => Household {
    name: "{i}",
    village: :dolatenna,
    people: 5,
    frail: if i == 0 { 1 } else { 0 },
  })

  Register(fives + [Household { name: "Couple", village: :dolatenna, people: 2 }])
}

fn carry(edit register: Register, bus: Bus, shelter: Shelter) {
  register.book(bus, :dolatenna, shelter, everyone)
  register.board(bus)
  register.unload(bus, 100)
}

test "a household isn't split, but a smaller one can take the last seats" {
  var register = crowd()
  register.book(:three, :dolatenna, :temple, everyone)
  expect register.load(:three) == Load { households: [0, 1, 2, 3, 20], people: 22, frail: 1 }
  expect register.load(:one) == Load {} and register.room(:temple) == 68
}

test "people are at home until they board, and traveling until they're unloaded" {
  var register = crowd()
  register.book(:one, :dolatenna, :school, everyone)
  expect tally(register.entries) == Tally { at_home: 102 }
  register.board(:one)
  expect tally(register.entries) == Tally { at_home: 70, traveling: 32 }
  register.unload(:one, 90)
  expect tally(register.entries) == Tally { at_home: 70, sheltered: 32 }
  expect register.village_tally(:mihingala) == Tally {}
}

test "a shelter's room counts those who are riding or only booked" {
  var register = crowd()
  carry(edit register, :one, :temple)
  register.book(:one, :dolatenna, :temple, everyone)
  register.board(:one)
  register.book(:two, :dolatenna, :temple, everyone)
  expect register.shelter_tally(:temple) == Tally { at_home: 25, traveling: 30, sheltered: 32 }
  expect register.room(:temple) == 3
  register.release(:two)
  expect register.room(:temple) == 28
}

test "riders can be diverted only to a shelter that has room for them all" {
  var register = crowd()
  carry(edit register, :one, :temple)
  carry(edit register, :one, :temple)
  register.book(:two, :dolatenna, :school, everyone)
  register.board(:two)
  expect not register.can_divert(:two, :temple) and register.can_divert(:two, :school)
  register.divert(:two, :factory)
  expect (register.room(:school), register.room(:factory)) == (150, 80)
}

test "the load that's offered is the one that gets booked" (
  households: List<Household>,
  bus: Bus,
  village: Village,
) {
  var register = Register(households)
  offered = register.next_load(village, bus.seats)
  register.book(bus, village, :temple, offered.households)
  expect register.load(bus) == offered
}
