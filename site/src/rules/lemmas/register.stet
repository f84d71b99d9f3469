// Lemmas about the register's sums.
part of register

// The people of those households that are waiting in the village, at this position or later.
pub spec fn people_from(
  entries: [Entry],
  households: [Int],
  village: Village,
  position: Int,
) -> Int {
  households.sum(
    i => if 0 <= i < entries.size and i >= position and is_waiting(entries[i], village) {
      Int(entries[i].household.people)
    } else {
      0
    }
  )
}

// Booking the household at one position leaves space for those after it.
proof fn take_first(entries: [Entry], households: [Int], village: Village, position: Int) {
  require 0 <= position < entries.size
  claim people_from(entries, households, village, position + 1) >= 0
  claim people_from(entries, households, village, position)
    >= people_from(entries, households, village, position + 1)
      + if households.has(position) and is_waiting(entries[position], village) {
        Int(entries[position].household.people)
      } else {
        0
      }

  if households.size > 0 {
    take_first(entries, households[..households.size - 1], village, position)
  }
}

// If a bus has just the households of a load, the register has as many people on it as the load.
pub proof fn counts_load(
  entries: [Entry],
  bus: Bus,
  load: Load,
  standing: Standing,
  is_counted: fn(Standing) -> Bool,
) {
  require adds_up(load, entries.map(it => it.household))
    and has_just(entries, bus, load.households, standing)
  require every entry in entries {
    if is_counted(entry.standing) { is_on(entry.standing, bus) }
  }

  claim people_where(entries, it => is_counted(it.standing))
    == if is_counted(standing) { load.people } else { 0 }

  if is_counted(standing) {
    sum_at(entries, load.households, it => is_counted(it.standing))
  }
}

// Adding up the entries that pass a test is adding up those at their positions.
proof fn sum_at(entries: [Entry], positions: [Int], is_counted: fn(Entry) -> Bool) {
  require are_positions(positions, entries.size)
  require every i in 0..entries.size { positions.has(i) == is_counted(entries[i]) }
  claim people_where(entries, is_counted) == positions.sum(i => Int(entries[i].household.people))

  if entries.size > 0 {
    last = entries.size - 1
    if positions.find(last) is some(at) {
      sum_without(positions, at, i => Int(entries[i].household.people))
      sum_at(entries[..last], positions.without(at), is_counted)
    } else {
      sum_at(entries[..last], positions, is_counted)
    }
  }
}

// A shelter holds those who are inside and those whom the buses are bringing.
pub proof fn holds_all(register: Register, shelter: Shelter) {
  claim people_inside(register.entries, shelter)
      + Bus.all.sum(bus => people_coming(register.entries, bus, shelter))
    <= shelter.capacity

  splits_by_bus(register.entries, shelter)
}

proof fn splits_by_bus(entries: [Entry], shelter: Shelter) {
  claim entries.sum(entry => entry.places(shelter))
    == people_inside(entries, shelter) + Bus.all.sum(bus => people_coming(entries, bus, shelter))

  if entries.size > 0 { splits_by_bus(entries[..entries.size - 1], shelter) }
}

proof fn adds_newcomers(entries: [Entry], bus: Bus, shelter: Shelter) {
  claim people_if_diverted(entries, bus, shelter)
    == entries.sum(entry => entry.places(shelter))
      + entries.sum(entry => entry.newcomers(bus, shelter))

  if entries.size > 0 { adds_newcomers(entries[..entries.size - 1], bus, shelter) }
}
