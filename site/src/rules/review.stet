// The review at dawn, which judges each warning against the roads as they really closed.
import ./census
import ./clock { Minute }
import ./district { Bus, Gauge, Village }
import ./drill { Drill }
import ./ground
import ./register { Entry, Register, Tally }
import ./trips
import ./ways_out { WayOut }
import ./weather { Visit }

pub type Verdict =
  // Its way out closed.
  | cleared
  | never_warned
  | warned_late(minutes: Int)
  | warned_in_time
  // Its way out stayed open.
  | not_needed
  | left_alone

pub data Finding {
  key village: Village,
  way_out: WayOut,
  tally: Tally,
  warned: Minute?,
  // The last minute at which a warning would have let the village gather and fill a bus.
  needed_by: Minute,
  verdict: Verdict,
}

pub data Review { findings: List<Finding> }

// There's no review until the night is over.
pub fn review(drill: Drill) -> Review? {
  claim (result is none) == (drill.now < clock.dawn)
  claim if result is some(found) {
    covers(found, drill.register.entries)
      and drill.hindsight() is some(real)
      and found.findings.map(it => it.way_out) == ways_out.rank(real.closings)
  }

  real = try drill.hindsight()
  Review { findings: ways_out.rank(real.closings).map(way => examine(drill, way)) }
}

// Each village has one finding, which counts its people as the register has them.
spec fn covers(found: Review, entries: [Entry]) -> Bool {
  (every village: Village { found.findings.count(it => it.village == village) == 1 })
    and every it in found.findings {
      it.way_out.village == it.village
        and it.way_out.latest <= clock.dawn
        and register.is_village_tally(it.tally, entries, it.village)
    }
}

fn examine(drill: Drill, way_out: WayOut) -> Finding {
  claim result.village == way_out.village and result.way_out == way_out
  claim register.is_village_tally(result.tally, drill.register.entries, way_out.village)
  claim result.warned == drill.warnings.get(way_out.village)
  claim result.verdict == judge(way_out, result.tally, result.warned, result.needed_by)

  village = way_out.village
  first_load = Register(census.households).next_load(village, Bus.one.seats)
  needed_by = way_out.latest - trips.boarding_minutes(first_load) - village.gathering
  tally = drill.register.village_tally(village)
  warned = drill.warnings.get(village)
  Finding {
    village,
    way_out,
    tally,
    warned,
    needed_by,
    verdict: judge(way_out, tally, warned, needed_by),
  }
}

fn judge(way_out: WayOut, tally: Tally, warned: Minute?, needed_by: Minute) -> Verdict {
  // The review never reassures a team that left someone behind a closed road.
  claim if way_out.latest < clock.dawn and (tally.at_home > 0 or tally.traveling > 0) {
    result is :never_warned | :warned_late(_) | :warned_in_time
  }

  claim if result == :warned_in_time { warned is some(minute) and minute <= needed_by }

  // Nor does it blame a team for what it didn't do.
  claim if result is :never_warned | :warned_late(_) | :warned_in_time {
    way_out.latest != clock.dawn and (tally.at_home != 0 or tally.traveling != 0)
  }

  claim if result == :never_warned { warned is none }
  claim if result is :warned_late(minutes) { minutes > 0 and warned == needed_by + minutes }

  if way_out.stays_open() {
    return if warned is none { :left_alone } else { :not_needed }
  }

  if tally.at_home == 0 and tally.traveling == 0 { return :cleared }
  minute = warned else return :never_warned
  if minute > needed_by { :warned_late(minute - needed_by) } else { :warned_in_time }
}

// Whether the roads as they really closed leave the patrol no way to a shelter at dawn.
pub fn is_patrol_cut_off(drill: Drill) -> Bool {
  real = drill.hindsight() else return false
  drill.patrol.way_back(drill.now, real.closings) is none
}

// An unbroken run of the patrol's readings of one gauge.
pub data Watch { gauge: Gauge, first: Minute, last: Minute }

pub fn watches(visits: [Visit]) -> List<Watch> {
  var found = List<Watch>()
  for Visit { gauge, minute } in visits {
    if found.last() is some(watch)
        and (watch.gauge, watch.last + ground.step_minutes) == (gauge, minute) {
      found[found.size - 1].last = minute
    } else {
      found.push(Watch { gauge, first: minute, last: minute })
    }
  }

  found
}

// What had become of someone by dawn.
pub table Outcome | title: Str {
  sheltered       | "Reached shelter"
  on_a_bus        | "Still on a bus"
  cut_off         | "Cut off at home"
  safe_at_home    | "At home, road open"
}

pub fn Review.outcome(self, entry: Entry) -> Outcome {
  match entry.standing {
    :sheltered(_, _, _) => :sheltered
    :riding(_, _) => :on_a_bus
    :home | :booked(_, _) => {
      is_open =
        @findings.any(it => it.village == entry.household.village and it.way_out.stays_open())
      if is_open { :safe_at_home } else { :cut_off }
    }
  }
}

pub fn Finding.people(self, outcome: Outcome) -> Int {
  match outcome {
    :sheltered => @tally.sheltered
    :on_a_bus => @tally.traveling
    :cut_off => if @way_out.stays_open() { 0 } else { @tally.at_home }
    :safe_at_home => if @way_out.stays_open() { @tally.at_home } else { 0 }
  }
}

pub fn Review.people(self, outcome: Outcome) -> Int {
  @findings.sum(finding => finding.people(outcome))
}

// The people of the villages whose ways out closed, and how many of those reached shelter.
pub data Score { endangered: Int, rescued: Int }

pub fn Review.score(self) -> Score {
  claim result.endangered == @findings.sum(endangered_in)
  claim result.rescued == @findings.sum(rescued_in)

  closed = @findings.filter(finding => not finding.way_out.stays_open())
  Score {
    endangered: closed.sum(it => it.tally.total()),
    rescued: closed.sum(it => it.tally.sheltered),
  }
}

spec fn endangered_in(finding: Finding) -> Int {
  if finding.way_out.latest == clock.dawn { return 0 }
  finding.tally.at_home + finding.tally.traveling + finding.tally.sheltered
}

spec fn rescued_in(finding: Finding) -> Int {
  if finding.way_out.latest == clock.dawn { 0 } else { finding.tally.sheltered }
}

spec fn was_endangered(found: Review, entry: Entry) -> Bool {
  any it in found.findings {
    it.village == entry.household.village and it.way_out.latest < clock.dawn
  }
}

// The headline, counted household by household. Nobody is rescued until they're in a shelter.
pub proof fn score_counts_residents(found: Review, entries: [Entry]) {
  require covers(found, entries)
  claim found.score().endangered == register.people_where(entries, it => was_endangered(found, it))
  claim found.score().rescued == register.people_where(
    entries,
    it => was_endangered(found, it) and it.standing is :sheltered(_, _, _),
  )

  sum_by_village(found.findings, entries, endangered_in, it => was_endangered(found, it))
  sum_by_village(
    found.findings,
    entries,
    rescued_in,
    it => was_endangered(found, it) and it.standing is :sheltered(_, _, _),
  )
}

// The totals at dawn are those of the list of households, which gives each of them one outcome.
pub proof fn totals_count_residents(found: Review, entries: [Entry], outcome: Outcome) {
  require covers(found, entries)
  claim found.people(outcome) == register.people_where(entries, it => found.outcome(it) == outcome)

  sum_by_village(
    found.findings,
    entries,
    it => it.people(outcome),
    it => found.outcome(it) == outcome,
  )
}

// If no village has two findings, adding up by village counts no household twice.
proof fn sum_by_village(
  findings: [Finding],
  entries: [Entry],
  share: fn(Finding) -> Int,
  is_counted: fn(Entry) -> Bool,
) {
  require every village: Village { findings.count(it => it.village == village) <= 1 }
  require every it in findings {
    share(it) == register.people_of(entries, it.village, is_counted)
  }

  claim findings.sum(share) == register.people_where(
    entries,
    entry => is_counted(entry) and findings.count(it => it.village == entry.household.village) > 0,
  )

  if findings.size > 0 {
    sum_by_village(findings[..findings.size - 1], entries, share, is_counted)
  }
}
