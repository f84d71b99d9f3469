// Why the register books all whom a bus is filled up with.
part of filling

// There are seats and places for all of those who are added.
pub proof fn can_be_booked(drill: Drill, bus: Bus, trip: Trip) {
  require is_fair(drill, bus, trip)

  spec books = drill.register
  claim has_true_load(trip)
  claim register.people_from(books.entries, trip.load.households, trip.village, 0)
    <= min(books.empty_seats(bus), books.room(trip.shelter))
  claim drill.fleet[Int(bus)].duty is :fetching(was) | :carrying(was)
    and every i in 0..books.entries.size {
      trip.load.households.has(i)
        == (was.load.households.has(i)
          or (trip.load.households.has(i) and register.is_waiting(books.entries[i], trip.village)))
    }

  if drill.fleet[Int(bus)].duty is :fetching(was) | :carrying(was) {
    spec added = trip.load.households[was.load.households.size..]
    prove trip.load.households == was.load.households + added
    prove register.people_from(books.entries, was.load.households, trip.village, 0) == 0
    prove register.people_from(books.entries, added, trip.village, 0)
      == added.sum(i => Int(census.households[i].people))
  }
}
