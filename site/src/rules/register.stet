// The register says where every household is, and which seats and shelter places it's promised.
import ./census { Household }
import ./clock { Minute }
import ./district { Bus, Shelter, Village }

part lemmas/register

// A household that's booked is still at home, but has a seat and a place waiting for it.
pub type Standing =
  | home
  | booked(bus: Bus, shelter: Shelter)
  | riding(bus: Bus, shelter: Shelter)
  | sheltered(bus: Bus, shelter: Shelter, since: Minute)

pub data Entry { household: Household, standing: Standing }

// How many of this household's people are in a shelter or have been promised it.
fn Entry.places(self, shelter: Shelter) -> Size {
  match @standing {
    :booked(_, to) | :riding(_, to) | :sheltered(_, to, _) if to == shelter => @household.people
    else => 0
  }
}

// How many of this household's people are on a bus or have been promised it.
fn Entry.seats(self, bus: Bus) -> Size {
  match @standing {
    :booked(by, _) | :riding(by, _) if by == bus => @household.people
    else => 0
  }
}

pub type Register { pub readonly entries: List<Entry> }
  // No shelter is promised more people than it holds, counting those who aren't there yet.
  claim every shelter: Shelter {
    @entries.sum(entry => entry.places(shelter)) <= shelter.capacity
  }
  claim every bus: Bus { @entries.sum(entry => entry.seats(bus)) <= bus.seats }
  claim every method except [leave_behind] { follows((old self).entries, @entries) }

// Nobody is added, lost or changed, and people only ever move on toward a shelter.
spec fn follows(before: [Entry], after: [Entry]) -> Bool {
  before.size == after.size and every i in 0..before.size {
    before[i].household == after[i].household and may_become(before[i].standing, after[i].standing)
  }
}

spec fn may_become(before: Standing, after: Standing) -> Bool {
  match before {
    :home => after is :home | :booked(_, _)
    :booked(_, _) => after is not :sheltered(_, _, _)
    :riding(_, _) => after is :riding(_, _) | :sheltered(_, _, _)
    :sheltered(_, _, _) => after == before
  }
}

// The harm that the rule is there to prevent, said without the code's own way of counting places.
pub proof fn nobody_is_turned_away(register: Register, shelter: Shelter) {
  claim register.entries.sum(entry => if is_bound_for(entry.standing, shelter) {
    Int(entry.household.people)
  } else {
    0
  }) <= shelter.capacity
}

pub spec fn is_bound_for(standing: Standing, shelter: Shelter) -> Bool {
  match standing {
    :home => false
    :booked(_, to) => to == shelter
    :riding(_, to) => to == shelter
    :sheltered(_, to, _) => to == shelter
  }
}

pub spec fn lists(entries: [Entry], households: [Household]) -> Bool {
  entries.map(entry => entry.household) == households
}

pub fn Register.new(households: [Household]) -> Register {
  claim result.entries == households.map(household => Entry { household, standing: :home })

  Register { entries: households.map(household => Entry { household, standing: :home }) }
}

// The places in a shelter that haven't been promised to anyone.
pub fn Register.room(self, shelter: Shelter) -> Size {
  claim result
    == shelter.capacity - people_where(@entries, it => is_bound_for(it.standing, shelter))

  shelter.capacity - @entries.sum(entry => entry.places(shelter))
}

// The seats of a bus that haven't been promised to anyone.
pub fn Register.empty_seats(self, bus: Bus) -> Size {
  bus.seats - @entries.sum(entry => entry.seats(bus))
}

// Households that travel together, each known by its position in the register. They board in this
// order, which is the register's unless their bus has been filled up.
pub data Load { households: List<Int> = [], people: Size = 0, frail: Size = 0 }

// A load names each of its households once, and its figures are theirs.
pub spec fn adds_up(load: Load, households: [Household]) -> Bool {
  are_positions(load.households, households.size)
    and load.people == load.households.sum(i => Int(households[i].people))
    and load.frail == load.households.sum(i => Int(households[i].frail))
}

spec fn are_positions(positions: [Int], size: Int) -> Bool {
  (every i in positions { 0 <= i < size }) and every later in 0..positions.size {
    every earlier in 0..later { positions[earlier] != positions[later] }
  }
}

pub spec fn is_on(standing: Standing, bus: Bus) -> Bool {
  standing is :booked(by, _) | :riding(by, _) and by == bus
}

// These households all stand like this, and nobody else is on the bus or booked on it.
pub spec fn has_just(entries: [Entry], bus: Bus, households: [Int], standing: Standing) -> Bool {
  every i in 0..entries.size {
    if households.has(i) {
      entries[i].standing == standing
    } else {
      not is_on(entries[i].standing, bus)
    }
  }
}

// Puts a household behind the others.
pub fn Load.add(edit self, position: Int, household: Household) {
  claim @households == old @households + [position]
  claim (@people, @frail) == (old @people + household.people, old @frail + household.frail)

  @households.push(position)
  @people += household.people
  @frail += household.frail
}

// The first few of its households, with their figures as the census has them.
pub fn Load.first(self, count: Int) -> Load {
  claim result.households == @households[..count]
  claim if adds_up(self, census.households) { adds_up(result, census.households) }

  var load = Load {}
  for position in @households[..count] { load.add(position, census.households[position]) }
  load
}

// Everyone who's on a bus, or booked on it.
pub fn Register.load(self, bus: Bus) -> Load {
  claim adds_up(result, @entries.map(entry => entry.household))
  claim every i in 0..@entries.size { result.households.has(i) == is_on(@entries[i].standing, bus) }

  var load = Load {}
  for position, entry in @entries {
    invariant every i in load.households { i < position }

    if entry.seats(bus) > 0 { load.add(position, entry.household) }
  }

  load
}

pub spec fn is_waiting(entry: Entry, village: Village) -> Bool {
  entry.standing == :home and entry.household.village == village
}

fn Entry.can_book(self, village: Village, space: Int) -> Bool {
  @standing == :home and @household.village == village and @household.people <= space
}

// The next households to leave a village, if there's space for this many people in all. They go
// behind any that the load has already.
pub fn Register.next_load(self, village: Village, space: Int, behind: Load = Load {}) -> Load {
  claim extends(result, behind, @entries, village) and result.people <= max(space, behind.people)

  var load = behind
  for position, entry in @entries {
    if entry.can_join(load, position, village, space) { load.add(position, entry.household) }
  }

  load
}

// Whether this household, at its position in the register, could go behind a load that has space
// for this many people in all. It's inline, since each plan asks it thousands of times.
pub inline fn Entry.can_join(
  self,
  load: Load,
  position: Int,
  village: Village,
  space: Int,
) -> Bool {
  claim result
    == (is_waiting(self, village)
      and not load.households.has(position)
      and load.people + @household.people <= space)

  @can_book(village, space - load.people) and not load.households.has(position)
}

// A load begins with all of another, in its order, and the rest are waiting in the village.
pub spec fn extends(load: Load, first: Load, entries: [Entry], village: Village) -> Bool {
  count = first.households.size
  count <= load.households.size
    and load.households[..count] == first.households
    and (every i in load.households[count..] {
      0 <= i < entries.size and is_waiting(entries[i], village)
    })
    and load.frail >= first.frail
    and if adds_up(first, entries.map(it => it.household)) {
      adds_up(load, entries.map(it => it.household))
    }
}

// These households are all waiting in the village, and the empty bus and the shelter can take them.
pub spec fn can_take(
  register: Register,
  bus: Bus,
  village: Village,
  shelter: Shelter,
  households: [Int],
) -> Bool {
  entries = register.entries
  (every entry in entries { not is_on(entry.standing, bus) })
    and (every i in households { 0 <= i < entries.size and is_waiting(entries[i], village) })
    and households.sum(i => Int(entries[i].household.people))
      <= min(bus.seats, register.room(shelter))
}

pub spec fn people_inside(entries: [Entry], shelter: Shelter) -> Int {
  people_where(entries, it => it.standing is :sheltered(_, at, _) and at == shelter)
}

// Those who are on a bus, or booked on it, for this shelter.
pub spec fn people_coming(entries: [Entry], bus: Bus, shelter: Shelter) -> Int {
  people_where(entries, it => is_on(it.standing, bus) and is_bound_for(it.standing, shelter))
}

pub spec fn has_same_inside(before: [Entry], after: [Entry]) -> Bool {
  every shelter: Shelter {
    people_inside(after, shelter) == people_inside(before, shelter)
  }
}

// Books these households from a village, leaving out any that the bus or the shelter can't take.
pub fn Register.book(edit self, bus: Bus, village: Village, shelter: Shelter, households: [Int]) {
  claim every i, was in old @entries {
    @entries[i] == was
      or (households.has(i)
        and is_waiting(was, village)
        and @entries[i].standing == :booked(bus, shelter))
  }

  claim if can_take(old self, bus, village, shelter, households) {
    has_just(@entries, bus, households, :booked(bus, shelter))
  }

  // None is left out if there are seats and places for all those who are waiting.
  spec all_fit = people_from(old @entries, households, village, 0)
    <= min(old @empty_seats(bus), old @room(shelter))
  claim if all_fit {
    every i, was in old @entries {
      if households.has(i) and is_waiting(was, village) {
        @entries[i].standing == :booked(bus, shelter)
      }
    }
  }

  claim has_same_inside(old @entries, @entries)

  var space = min(@empty_seats(bus), @room(shelter))
  for position, edit entry in @entries {
    invariant if all_fit {
      space >= people_from(old @entries, households, village, position) and every i in households {
        if 0 <= i < position and is_waiting((old @entries)[i], village) {
          @entries[i].standing == :booked(bus, shelter)
        }
      }
    }

    invariant every other: Shelter {
      @entries.sum(it => it.places(other)) + (if other == shelter { space } else { 0 })
        <= other.capacity
    }

    invariant every other: Bus {
      @entries.sum(it => it.seats(other)) + (if other == bus { space } else { 0 }) <= other.seats
    }

    proof take_first(old @entries, households, village, position)
    if entry.can_book(village, space) and households.has(position) {
      entry.standing = :booked(bus, shelter)
      space -= entry.household.people
    }
  }
}

// Gives up the seats and the places of those who were waiting for a bus.
pub fn Register.release(edit self, bus: Bus) {
  claim has_same_inside(old @entries, @entries)
  claim every i, was in old @entries {
    @entries[i].standing
      == if was.standing is :booked(by, _) and by == bus { :home } else { was.standing }
  }

  for edit entry in @entries {
    if entry.standing is :booked(by, _) and by == bus { entry.standing = :home }
  }
}

// The register as it would be if nobody were booked on this bus.
pub fn Register.released(self, bus: Bus) -> Register {
  claim result.entries.map(it => it.household) == @entries.map(it => it.household)
  claim if every entry in @entries { not is_on(entry.standing, bus) } { result.entries == @entries }

  var freed = self
  freed.release(bus)
  freed
}

pub fn Register.board(edit self, bus: Bus) {
  claim has_same_inside(old @entries, @entries)
  claim every i, was in old @entries {
    @entries[i].standing
      == if was.standing is :booked(by, to) and by == bus { :riding(bus, to) } else { was.standing }
  }

  for edit entry in @entries {
    if entry.standing is :booked(by, shelter) and by == bus {
      entry.standing = :riding(bus, shelter)
    }
  }
}

// Sends home those whom a bus isn't keeping. This is the only step back from traveling.
pub fn Register.leave_behind(edit self, bus: Bus, kept: [Int]) {
  claim @entries.map(it => it.household) == (old @entries).map(it => it.household)
  claim every i, was in old @entries {
    @entries[i].standing
      == if was.standing is :riding(by, _) and by == bus and not kept.has(i) {
        :home
      } else {
        was.standing
      }
  }

  for position, edit entry in @entries {
    if entry.standing is :riding(by, _) and by == bus and not kept.has(position) {
      entry.standing = :home
    }
  }
}

pub fn Register.unload(edit self, bus: Bus, now: Minute) {
  claim every shelter: Shelter {
    people_inside(@entries, shelter)
      == people_inside(old @entries, shelter)
        + people_where(old @entries, it => it.standing == :riding(bus, shelter))
  }

  claim every i, was in old @entries {
    @entries[i].standing
      == if was.standing is :riding(by, to) and by == bus {
        :sheltered(bus, to, now)
      } else {
        was.standing
      }
  }

  for edit entry in @entries {
    if entry.standing is :riding(by, shelter) and by == bus {
      entry.standing = :sheltered(bus, shelter, now)
    }
  }
}

// How many of this household's people would need new places, if their bus went to this shelter.
fn Entry.newcomers(self, bus: Bus, shelter: Shelter) -> Size {
  if @standing is :riding(by, to) and by == bus and to != shelter { @household.people } else { 0 }
}

pub fn Register.can_divert(self, bus: Bus, shelter: Shelter) -> Bool {
  // Riders are refused a shelter only if it would then be over its capacity.
  claim result == (people_if_diverted(@entries, bus, shelter) <= shelter.capacity)

  proof adds_newcomers(@entries, bus, shelter)
  @entries.sum(entry => entry.newcomers(bus, shelter)) <= @room(shelter)
}

spec fn people_if_diverted(entries: [Entry], bus: Bus, shelter: Shelter) -> Int {
  people_where(
    entries,
    it => is_bound_for(it.standing, shelter) or (it.standing is :riding(by, _) and by == bus),
  )
}

// Moves the promises of all a bus's riders to another shelter.
pub fn Register.divert(edit self, bus: Bus, shelter: Shelter) {
  proved require @can_divert(bus, shelter)
  claim has_same_inside(old @entries, @entries)
  claim every i, was in old @entries {
    @entries[i].standing
      == if was.standing is :riding(by, _) and by == bus {
        :riding(bus, shelter)
      } else {
        was.standing
      }
  }

  for edit entry in @entries {
    invariant every other: Shelter {
      other == shelter or @entries.sum(it => it.places(other)) <= other.capacity
    }

    invariant @entries.sum(it => it.places(shelter))
        + @entries.sum(it => it.newcomers(bus, shelter))
      <= shelter.capacity

    if entry.newcomers(bus, shelter) > 0 { entry.standing = :riding(bus, shelter) }
  }
}

pub data Tally { at_home: Int = 0, traveling: Int = 0, sheltered: Int = 0 }

pub fn Tally.total(self) -> Int { @at_home + @traveling + @sheltered }

// Counts each resident exactly once.
pub fn tally(entries: [Entry]) -> Tally {
  claim result.at_home + result.traveling + result.sheltered
    == entries.sum(it => Int(it.household.people))
  claim result.traveling
    == entries.sum(it => if it.standing is :riding(_, _) { Int(it.household.people) } else { 0 })
  claim result.sheltered == entries.sum(it => if it.standing is :sheltered(_, _, _) {
    Int(it.household.people)
  } else {
    0
  })

  var counted = Tally {}
  for entry in entries {
    match entry.standing {
      :home | :booked(_, _) => counted.at_home += entry.household.people
      :riding(_, _) => counted.traveling += entry.household.people
      :sheltered(_, _, _) => counted.sheltered += entry.household.people
    }
  }

  counted
}

pub spec fn is_village_tally(counted: Tally, entries: [Entry], village: Village) -> Bool {
  counted.at_home == people_of(entries, village, it => it.standing is :home | :booked(_, _))
    and counted.traveling == people_of(entries, village, it => it.standing is :riding(_, _))
    and counted.sheltered == people_of(entries, village, it => it.standing is :sheltered(_, _, _))
}

pub spec fn people_of(entries: [Entry], village: Village, is_counted: fn(Entry) -> Bool) -> Int {
  people_where(entries, entry => entry.household.village == village and is_counted(entry))
}

pub spec fn people_where(entries: [Entry], is_counted: fn(Entry) -> Bool) -> Int {
  entries.sum(entry => if is_counted(entry) { Int(entry.household.people) } else { 0 })
}

pub fn Register.village_tally(self, village: Village) -> Tally {
  claim is_village_tally(result, @entries, village)

  tally(@entries.filter(entry => entry.household.village == village))
}

// The people of a village who are still at home, but have a bus coming for them.
pub fn Register.people_booked(self, village: Village) -> Int {
  @entries
    .filter(entry => entry.household.village == village and entry.standing is :booked(_, _))
    .sum(entry => Int(entry.household.people))
}

// Those whom a shelter has or expects. The ones at home are waiting for their bus.
pub fn Register.shelter_tally(self, shelter: Shelter) -> Tally {
  claim result.at_home + result.traveling + result.sheltered <= shelter.capacity
  claim result.at_home + result.traveling + result.sheltered
    == people_where(@entries, it => is_bound_for(it.standing, shelter))
  claim result.sheltered == people_inside(@entries, shelter)

  tally(@entries.filter(entry => entry.places(shelter) > 0))
}
