// The patrol: one jeep, which can be sent to stand at a gauge's post. It keeps a bus's road rules.
import ./clock { Minute, dawn, time_text }
import ./district { Gauge, Place, Road, Shelter }
import ./ground { step_minutes }
import ./journal { Event }
import ./orders { Refusal }
import ./routes { Closings, Route }
import ./travel { Travel }
import ./ways_out
import ./weather { Visit }

pub type Duty = idle | following(Route) | stopped(Road)

pub type Activity = idle | driving | reading(Gauge) | stopped

pub type Trouble =
  | stopped(Road)
  | road_ahead(Road)
  | post_closing(Gauge, latest: Minute, reads: Minute)
  // This is said in place of the others. Being stopped is still news, so it's told apart.
  | no_way(is_stopped: Bool)

pub type Patrol {
  pub readonly travel: Travel = Travel(:school),
  pub readonly duty: Duty = :idle,
  // The gauge of its latest order, unless that was to come back.
  pub readonly sent_to: Gauge? = none,
  pub readonly visits: List<Visit> = [],
  // It has been without a safe way, and the coordinator is yet to be told that it has one.
  was_stranded: Bool = false,
}
  claim every method except [read_gauge] { @visits == old @visits }

// A route begins where the patrol will next be free, and in the first minute that it is.
pub spec fn is_next_for(route: Route, patrol: Patrol, now: Minute) -> Bool {
  route.from == patrol.travel.place and route.departs == travel.first_free(patrol.travel, now)
}

// When the patrol is next free, it'll be just where its route has it for that minute.
pub spec fn is_on_course(patrol: Patrol, now: Minute) -> Bool {
  minute = travel.first_free(patrol.travel, now)
  if patrol.duty is :following(route) {
    routes.sets_out(route, patrol.travel.place, minute)
      or (patrol.travel.place == route.to and route.arrives <= minute)
  }
}

// The route leads safely to the post. The first reading there is before dawn, and the patrol could
// then still leave for a shelter.
pub spec fn is_safe_posting(route: Route, gauge: Gauge, now: Minute, closings: Closings) -> Bool {
  reads = first_round(now, route.arrives)
  route.to == gauge.post
    and routes.beats_closings(route, closings)
    and reads < dawn
    and ways_out.has_escape(gauge.post, reads, closings)
}

// The route is the patrol's from now on, unless it's over before it has begun.
pub spec fn is_put_on(route: Route, patrol: Patrol, now: Minute) -> Bool {
  is_next_for(route, patrol, now)
    and if route.arrives > now { patrol.duty == :following(route) } else { patrol.duty == :idle }
}

pub spec fn is_safely_sent(patrol: Patrol, gauge: Gauge, now: Minute, closings: Closings) -> Bool {
  patrol.sent_to == gauge and any route: Route {
    is_put_on(route, patrol, now) and is_safe_posting(route, gauge, now, closings)
  }
}

pub spec fn is_safely_called_back(patrol: Patrol, now: Minute, closings: Closings) -> Bool {
  patrol.sent_to is none and any route: Route {
    is_put_on(route, patrol, now) and ways_out.is_escape(route, patrol.travel.place, closings)
  }
}

// No road has stopped it, the roads ahead are safe, and it could leave its post after the next
// reading.
pub spec fn is_untroubled(patrol: Patrol, now: Minute, closings: Closings) -> Bool {
  patrol.duty is not :stopped(_)
    and (if patrol.duty is :following(route) {
      every leg in route.legs { leg.enters < now or routes.beats_closing(leg, closings) }
    })
    and if patrol.sent_to is some(gauge) {
      ways_out.has_escape(gauge.post, patrol.next_reading(now), closings)
    }
}

// The first round of reports for a patrol that's at its post from `arrives`. This minute's own
// round is already over.
pub fn first_round(now: Minute, arrives: Minute) -> Minute {
  claim result % 10 == 0 and result > now and result >= arrives
  claim result - 10 <= now or result - 10 < arrives

  max(arrives, now + 1).ceil_div(step_minutes) * step_minutes
}

pub fn Patrol.new() -> Patrol { Patrol {} }

// Where it's standing, if it isn't on a road or driving through.
pub fn Patrol.standing_at(self) -> Place? {
  if @travel.motion == :parked and @duty is not :following(_) { @travel.place } else { none }
}

// The gauge whose post it's standing at, which needn't be the one that it was sent to.
pub fn Patrol.gauge_at_hand(self) -> Gauge? {
  Gauge.all.first_where(gauge => @standing_at() == gauge.post)
}

// The gauge whose post it's standing at, or on its way to.
pub fn Patrol.post_gauge(self) -> Gauge? {
  if @duty is :following(_) { @sent_to } else { @gauge_at_hand() }
}

pub fn Patrol.is_at_shelter(self) -> Bool { Shelter.all.any(it => @standing_at() == it.place) }

pub fn Patrol.activity(self) -> Activity {
  if @duty is :following(_) { return :driving }
  if @gauge_at_hand() is some(gauge) { return :reading(gauge) }
  if @duty == :idle or @is_at_shelter() { :idle } else { :stopped }
}

// When it will next read the gauge that it was sent to, if no road stops it.
pub fn Patrol.next_reading(self, now: Minute) -> Minute {
  first_round(now, if @duty is :following(route) { route.arrives } else { now })
}

// The quickest safe route to a gauge's post, whether or not there's a way back.
pub fn Patrol.way_to(self, gauge: Gauge, now: Minute, closings: Closings) -> Route? {
  routes.between(@travel.place, gauge.post, @travel.next_free(now), closings)
}

// The route that it would be put on, if it were sent to this gauge.
pub fn Patrol.posting(self, gauge: Gauge, now: Minute, closings: Closings) -> Route fails Refusal {
  claim if succeeds {
    is_next_for(result, self, now) and is_safe_posting(result, gauge, now, closings)
  }

  route = @way_to(gauge, now, closings) else fail Refusal.no_way_there
  reads = first_round(now, route.arrives)
  if ways_out.escape(gauge.post, reads, closings) is none { fail Refusal.no_way_back }
  if reads >= dawn { fail Refusal.reads_after_dawn }
  route
}

// The route that it would be put on, if it were called back.
pub fn Patrol.way_back(self, now: Minute, closings: Closings) -> Route? {
  claim if result is some(route) {
    is_next_for(route, self, now) and ways_out.is_escape(route, @travel.place, closings)
  }

  ways_out.escape(@travel.place, @travel.next_free(now), closings)
}

pub fn Patrol.assign(edit self, route: Route, gauge: Gauge?, now: Minute) {
  proved require is_next_for(route, self, now)
  claim is_on_course(self, now) and is_put_on(route, self, now) and @sent_to == gauge
  claim @travel == old @travel

  @sent_to = gauge
  @duty = if route.arrives > now { :following(route) } else { :idle }
}

// Turns onto the road that its route has for this minute.
pub fn Patrol.set_off(edit self, now: Minute, closed: Closings) -> Event? {
  proved require is_on_course(self, now)
  claim is_on_course(self, now) and is_on_course(self, now + 1)
  claim travel.turns_safely(old @travel, @travel, now, closed)

  :following(route) = copy @duty else return none
  if @travel.is_busy(now) { return none }
  leg = try route.legs.first_where(it => it.enters == now)
  if @travel.turn_onto(leg, closed) { return none }
  @duty = :stopped(leg.road)
  :patrol_blocked(leg.road)
}

// Ends whatever is over by this minute. If its road closes under it, it gives up its route.
pub fn Patrol.catch_up(edit self, now: Minute, closed: Closings) -> Event? {
  proved require is_on_course(self, now)
  claim is_on_course(self, now)
  claim travel.heeds_closures(old @travel, @travel, now, closed)
  claim if old @travel.motion is :driving(leg) and not closed.is_open(leg.road, now) {
    @duty == :stopped(leg.road)
  }

  if @travel.catch_up(now, closed) is some(road) {
    @duty = :stopped(road)
    return :patrol_blocked(road)
  }

  if @travel.is_busy(now) { return none }
  if not (@duty is :following(route) and route.arrives <= now) { return none }
  @duty = :idle
  :patrol_arrived(@travel.place)
}

// Takes a reading, if this minute has a round of reports. Only the first of a stay is an event.
pub fn Patrol.read_gauge(edit self, now: Minute) -> Event? {
  claim identical(self, Patrol { ..old self, visits: @visits })

  // It reads a gauge just when it's standing at that gauge's post for a round.
  spec is_reading = now % 10 == 0 and old (@travel.motion == :parked and @duty is not :following(_))
  claim every gauge: Gauge {
    if is_reading and gauge.post == @travel.place {
      @visits == old @visits + [Visit { gauge, minute: now }]
    }
  }

  claim (is_reading and any gauge: Gauge { gauge.post == @travel.place }) or @visits == old @visits

  if now % step_minutes != 0 { return none }
  gauge = try @gauge_at_hand()
  is_first = @visits.last() != Visit { gauge, minute: now - step_minutes }
  @visits.push(Visit { gauge, minute: now })
  if is_first { :patrol_reads(gauge) } else { none }
}

pub fn Patrol.trouble(self, now: Minute, closings: Closings) -> Trouble? {
  claim (result is none) == is_untroubled(self, now, closings)
  claim if result is some(trouble) {
    (trouble is :no_way(_))
      == not ways_out.has_escape(@travel.place, travel.first_free(@travel, now), closings)
  }

  found = try @setback(now, closings)
  if @way_back(now, closings) is none { :no_way(found is :stopped(_)) } else { found }
}

// As with a bus, the road that it's already on isn't judged again.
fn Patrol.setback(self, now: Minute, closings: Closings) -> Trouble? {
  if @duty is :stopped(road) { return :stopped(road) }
  if @duty is :following(route) {
    for leg in route.legs {
      if leg.enters >= now and not closings.is_open(leg.road, leg.leaves) {
        return :road_ahead(leg.road)
      }
    }
  }

  gauge = try @sent_to
  reads = @next_reading(now)
  if ways_out.escape(gauge.post, reads, closings) is not none { return none }
  :post_closing(gauge, ways_out.last_departure(gauge.post, closings).0, reads)
}

// Notices when it gets a safe way after having none. Driving on along a failing road isn't one.
pub fn Patrol.look_for_way(edit self, now: Minute, closings: Closings) -> Event? {
  if @is_at_shelter() {
    @was_stranded = false
  } else if @way_back(now, closings) is none {
    @was_stranded = true
  } else if @was_stranded and @travel.failing_road(closings) is none {
    @was_stranded = false
    return :patrol_has_way
  }

  none
}

pub fn Trouble.text(self) -> Text {
  match self {
    :stopped(road) => "The patrol is stopped by the closure of {road.title}."
    :road_ahead(road) => "The patrol's route is no longer safe on {road.title}."
    :post_closing(gauge, latest, reads) => "The patrol's latest safe departure from {gauge.post.title} is {time_text(latest)}, before its next reading at {time_text(reads)}."
    :no_way(false) => "The patrol has no safe way to a shelter."
    :no_way(true) => "The patrol has no safe way to a shelter, and a closed road has stopped it."
  }
}
