// Puts dates on the network's points, from clock checks and from when events were posted, and
// decides what to set aside when those disagree.
import ./event { Event }
import ./honesty
import ./network { Bound, Nanos, Trails, Truth }
import ./timing { Timing }

// Something that tells the date: the clock check at a position, or the service's own clock.
pub type Witness = check(Size) | service

// The clock check at `check` needs the event at `other` to be later than `witness` allows, by
// `by_nanos`. That witness is either `other` itself, or the service, which it had been posted to.
pub data Disagreement { check: Size, other: Size, witness: Witness, by_nanos: Nanos }

pub data Dating {
  floors: List<Bound?>,
  ceilings: List<Bound?>,
  disagreements: List<Disagreement> = [],
  set_aside: Set<Witness> = Set(),

  // Where the bounds came from that showed the disagreements, if there are any.
  trails: Trails = Trails {},
}

pub spec fn Dating.follows(self, timing: Timing) -> Bool {
  @floors.size == timing.point_count
    and @ceilings.size == timing.point_count
    and every link in timing.links {
      network.carries_floor(link, @floors) and network.carries_ceiling(link, @ceilings)
    }
}

// Whether the links allow these times, and every clock is right that isn't set aside.
pub spec fn is_possible(
  truth: Truth,
  events: [Event],
  timing: Timing,
  set_aside: Set<Witness>,
) -> Bool {
  events.size <= truth.times.size
    and truth.times.size == timing.point_count
    and network.obeys(truth, timing.links)
    and every at: Size {
      if at < events.size {
        (set_aside.has(:check(at)) or honesty.check_is_true(events[at], truth.times[at]))
          and (set_aside.has(:service) or honesty.posting_is_true(events[at], truth.times[at]))
      }
    }
}

// Whether these times obey the links, and are within the bounds.
pub spec fn Dating.bounds(self, truth: Truth, timing: Timing) -> Bool {
  network.obeys(truth, timing.links)
    and network.is_above(truth, @floors)
    and network.is_below(truth, @ceilings)
}

// Whether the bounds rule out no timing that's possible.
pub spec fn Dating.is_sound(self, events: [Event], timing: Timing) -> Bool {
  every truth: Truth {
    if is_possible(truth, events, timing, @set_aside) { @bounds(truth, timing) }
  }
}

pub fn Dating.new(events: [Event], timing: Timing) -> Dating {
  claim result.follows(timing) and result.is_sound(events, timing)

  // Clocks that could all be right are all used, and none is reported.
  claim every truth: Truth {
    if is_possible(truth, events, timing, Set()) {
      result.disagreements.is_empty() and result.set_aside.is_empty()
    }
  }

  all_heard = dating_without(Set(), events, timing)
  disagreements = all_heard.find_disagreements(events)
  first = disagreements.first() else return all_heard
  Dating {
    ..settle(first, all_heard.contradicted(events), events, timing),
    disagreements,
    trails: Trails(all_heard.floors, all_heard.ceilings),
  }
}

fn settle(
  first: Disagreement,
  take contradicted: Set<Witness>,
  events: [Event],
  timing: Timing,
) -> Dating {
  claim result.follows(timing) and result.is_sound(events, timing)

  // A lone witness is outvoted by two or more that agree. It would be in every disagreement.
  if contradicted.size > 2 {
    for suspect in [Witness.check(first.check), first.witness] {
      dating = dating_without(Set.of([suspect]), events, timing)
      if dating.contradicted(events).is_empty() { return dating }
    }
  }

  // Otherwise there's no telling who's wrong, so none of them is used.
  dating_without(contradicted, events, timing)
}

// A bound's source is the position of its clock check. For a posting, it's the event's position
// plus the number of events.
fn dating_without(take set_aside: Set<Witness>, events: [Event], timing: Timing) -> Dating {
  claim result.follows(timing) and result.is_sound(events, timing)
  claim identical(result.set_aside, old set_aside) and result.disagreements.is_empty()

  var floors = List<Bound?>.filled(timing.point_count, none), ceilings = copy floors
  for at, each in events {
    invariant every truth: Truth {
      if is_possible(truth, events, timing, set_aside) {
        network.is_above(truth, floors) and network.is_below(truth, ceilings)
      }
    }

    if each.posted_by is some(posted) and not set_aside.has(:service) {
      ceilings[at] = Bound { time: nanos_of(posted), source: events.size + at }
    }

    if checked_range(each) is some((low, high)) and not set_aside.has(:check(at)) {
      floors[at] = Bound { time: low, source: at }
      if ceilings[at] is some(ceiling) and ceiling.time < high { continue }
      ceilings[at] = Bound { time: high, source: at }
    }
  }

  Dating {
    floors: network.earliest(timing.links, floors),
    ceilings: network.latest(timing.links, ceilings),
    set_aside,
  }
}

fn nanos_of(moment: Moment) -> Nanos { i128(moment.micros()) * 1_000 }

// When a clock check says that it happened.
fn checked_range(checked: Event) -> (Nanos, Nanos)? {
  :clock_check(time, error_ms) = checked.kind else return none
  error = error_ms * 1_000_000
  (nanos_of(time) - error, nanos_of(time) + error)
}

// The witnesses in use whose word doesn't fit the bounds that the others give.
fn Dating.contradicted(self, events: [Event]) -> Set<Witness> {
  var found = Set<Witness>()
  if not @set_aside.has(:service) and @worst_posting(events) is not none { found.add(:service) }
  for at in 0..events.size {
    if not @set_aside.has(:check(at)) and not @disagreements_with(at, events).is_empty() {
      found.add(:check(at))
    }
  }

  found
}

// Whether these times are within the bounds, and every clock is right about them.
spec fn Dating.agrees_with(self, truth: Truth, events: [Event]) -> Bool {
  events.size <= truth.times.size
    and network.is_above(truth, @floors)
    and network.is_below(truth, @ceilings)
    and every at in 0..events.size {
      honesty.check_is_true(events[at], truth.times[at])
        and honesty.posting_is_true(events[at], truth.times[at])
    }
}

// Pairs each contradicted witness with whichever one it misses by the most.
fn Dating.find_disagreements(self, events: [Event]) -> List<Disagreement> {
  claim every truth: Truth {
    if @agrees_with(truth, events) { result.is_empty() }
  }

  var found = Set<Disagreement>()
  for at in 0..events.size { found.extend(@disagreements_with(at, events)) }

  // The checks that contradict the service may all miss other checks by more.
  if not found.any(each => each.witness is :service) and @worst_posting(events) is some(worst) {
    found.add(worst)
  }

  found.keys()
}

// The event that the checks put furthest after its own posting, if they put any after it.
fn Dating.worst_posting(self, events: [Event]) -> Disagreement? {
  claim every truth: Truth {
    if @agrees_with(truth, events) { result is none }
  }

  var worst: Disagreement? = none
  for at, each in events {
    (posted, floor) = (each.posted_by else continue, @floors[at] else continue)
    by_nanos = floor.time - nanos_of(posted)
    if by_nanos > (worst?.by_nanos else 0) {
      worst = Disagreement { check: floor.source, other: at, witness: :service, by_nanos }
    }
  }

  worst
}

fn Dating.disagreements_with(self, at: Size, events: [Event]) -> List<Disagreement> {
  claim every truth: Truth {
    if @agrees_with(truth, events) { result.is_empty() }
  }

  (low, high) = checked_range(events[at]) else return []
  var found = List<Disagreement>()
  if @ceilings[at] is some(ceiling) and low > ceiling.time {
    other = ceiling.source % events.size
    witness: Witness = if ceiling.source < events.size { :check(other) } else { :service }
    found.push(Disagreement { check: at, other, witness, by_nanos: low - ceiling.time })
  }

  if @floors[at] is some(floor) and floor.time > high {
    by_nanos = floor.time - high
    found.push(Disagreement { check: floor.source, other: at, witness: :check(at), by_nanos })
  }

  found
}
