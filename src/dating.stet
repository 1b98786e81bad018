// Puts dates on the network's points, from stated times, clock checks and when events were posted,
// and decides what to set aside when the clocks disagree.
import ./event { ErrorMs, Event, StatedTime }
import ./honesty
import ./network { Bound, Nanos, Trails, Truth }
import ./timing { Timing }

// Something that tells the date: the clock check at a position, or the service's own clock.
pub type Witness = check(Size) | service

// One thing that's said about when the event at `at` happened. A stated time has its position in
// `Dating.stated`. A full cluster has one or two for each event, so these take just eight bytes.
pub data Source { at: u32, kind: SourceKind }
pub type SourceKind = check | posting | stated(u16)

fn Source.check(at: Size) -> Source { Source { at: u32(at), kind: :check } }
fn Source.posting(at: Size) -> Source { Source { at: u32(at), kind: :posting } }

pub fn Source.stated(at: Size, number: Size) -> Source {
  Source { at: u32(at), kind: :stated(u16(number)) }
}

// A stated time has none, since it has no vote.
pub fn Source.witness(self) -> Witness? {
  match @kind {
    :check => Witness.check(@at)
    :posting => Witness.service
    :stated(_) => none
  }
}

// Two times that disagree. By what `late` says, the event of `early` happened `by_nanos` later than
// `early` allows.
pub data Miss { late: Source, early: Source, by_nanos: Nanos }

pub fn Miss.witnesses(self) -> List<Witness> { [@late, @early].filter_map(each => each.witness()) }

pub data Dating {
  floors: List<Bound?>,
  ceilings: List<Bound?>,
  sources: List<Source>,     // A bound's `source` is a position in this.
  stated: List<StatedTime>,  // Those that are used.
  disagreements: List<Miss> = [],
  set_aside: Set<Witness> = Set(),

  // Where the bounds came from that showed the disagreements, if there are any.
  trails: Trails = Trails {},
}

pub spec fn Dating.follows(self, timing: Timing) -> Bool {
  @floors.size == timing.point_count
    and @ceilings.size == timing.point_count
    and every link in timing.links {
      network.carries_floor(link, @floors) and network.carries_ceiling(link, @ceilings)
    }
}

pub spec fn are_true(truth: Truth, stated: [StatedTime]) -> Bool {
  every each in stated {
    each.at < truth.times.size and honesty.statement_is_true(each, truth.times[each.at])
  }
}

// Whether the links allow these times, and every clock is right that isn't set aside.
pub spec fn is_possible(
  truth: Truth,
  events: [Event],
  timing: Timing,
  set_aside: Set<Witness>,
) -> Bool {
  events.size <= truth.times.size
    and truth.times.size == timing.point_count
    and network.obeys(truth, timing.links)
    and every at: Size {
      if at < events.size {
        (set_aside.has(:check(at)) or honesty.check_is_true(events[at], truth.times[at]))
          and (set_aside.has(:service) or honesty.posting_is_true(events[at], truth.times[at]))
      }
    }
}

// Whether these times obey the links, and are within the bounds.
pub spec fn Dating.bounds(self, truth: Truth, timing: Timing) -> Bool {
  network.obeys(truth, timing.links)
    and network.is_above(truth, @floors)
    and network.is_below(truth, @ceilings)
}

// Whether the bounds rule out no timing that's possible.
pub spec fn Dating.is_sound(self, events: [Event], timing: Timing) -> Bool {
  every truth: Truth {
    if is_possible(truth, events, timing, @set_aside) and are_true(truth, @stated) {
      @bounds(truth, timing)
    }
  }
}

// Whether each stated time's event has bounds that are at least as tight as it is.
pub spec fn keep_to(floors: [Bound?], ceilings: [Bound?], stated: [StatedTime]) -> Bool {
  every each in stated {
    (time, error) = (each.time.micros() * 1_000, each.error_ms * 1_000_000)
    each.at < min(floors.size, ceilings.size)
      and floors[each.at] is some(floor)
      and floor.time >= time - error
      and ceilings[each.at] is some(ceiling)
      and ceiling.time <= time + error
  }
}

// The stated times have to agree with each other, and with every clock that isn't `overruled`. They
// then take no part in the vote, since no bound that a clock misses can have come from them.
pub fn Dating.new(
  events: [Event],
  timing: Timing,
  stated: [StatedTime],
  overruled: Set<Witness>,
) -> Dating {
  claim result.follows(timing) and result.is_sound(events, timing)
  claim result.stated == stated and keep_to(result.floors, result.ceilings, stated)

  // Clocks that could all be right are all used, and none is reported.
  claim every truth: Truth {
    if is_possible(truth, events, timing, Set())
        and are_true(truth, stated)
        and overruled.is_empty() {
      result.disagreements.is_empty() and result.set_aside.is_empty()
    }
  }

  all_heard = dating_without(overruled, stated, events, timing)
  disagreements = all_heard.find_disagreements(events)
  first = disagreements.first() else return all_heard
  Dating {
    ..settle(first, all_heard.contradicted(events), overruled, stated, events, timing),
    disagreements,
    trails: Trails(all_heard.floors, all_heard.ceilings),
  }
}

fn settle(
  first: Miss,
  contradicted: Set<Witness>,
  overruled: Set<Witness>,
  stated: [StatedTime],
  events: [Event],
  timing: Timing,
) -> Dating {
  claim result.follows(timing) and result.is_sound(events, timing)
  claim result.stated == stated and keep_to(result.floors, result.ceilings, stated)

  // A lone witness is outvoted by two or more that agree. It would be in every disagreement.
  if contradicted.size > 2 {
    for suspect in first.witnesses() {
      dating = dating_without(overruled.union(Set.of([suspect])), stated, events, timing)
      if dating.contradicted(events).is_empty() { return dating }
    }
  }

  // Otherwise there's no telling who's wrong, so none of them is used.
  dating_without(contradicted.union(overruled), stated, events, timing)
}

pub fn Dating.by_stated_times(stated: [StatedTime], timing: Timing) -> Dating {
  dating_without(Set(), stated, [], timing)
}

fn dating_without(
  take set_aside: Set<Witness>,
  stated: [StatedTime],
  events: [Event],
  timing: Timing,
) -> Dating {
  claim result.follows(timing) and result.is_sound(events, timing)
  claim identical(result.set_aside, old set_aside) and result.disagreements.is_empty()
  claim result.stated == stated and keep_to(result.floors, result.ceilings, stated)

  var floors = List<Bound?>.filled(timing.point_count, none), ceilings = copy floors
  var sources = List<Source>()
  for at, each in events {
    invariant every truth: Truth {
      if is_possible(truth, events, timing, set_aside) {
        network.is_above(truth, floors) and network.is_below(truth, ceilings)
      }
    }

    if each.posted_by is some(posted) and not set_aside.has(:service) {
      source = add_source(edit sources, Source.posting(at))
      ceilings[at] = Bound { time: nanos_of(posted), source }
    }

    if checked_range(each) is some((low, high)) and not set_aside.has(:check(at)) {
      source = add_source(edit sources, Source.check(at))
      floors[at] = Bound { time: low, source }
      if ceilings[at] is some(ceiling) and ceiling.time < high { continue }
      ceilings[at] = Bound { time: high, source }
    }
  }

  narrow(edit floors, edit ceilings, edit sources, stated)
  Dating {
    floors: network.earliest(timing.links, floors),
    ceilings: network.latest(timing.links, ceilings),
    sources,
    stated,
    set_aside,
  }
}

// Returns its position.
fn add_source(edit sources: List<Source>, source: Source) -> Size {
  sources.push(source)
  sources.size - 1
}

fn narrow(
  edit floors: [Bound?],
  edit ceilings: [Bound?],
  edit sources: List<Source>,
  stated: [StatedTime],
) {
  claim floors.size == (old floors).size and ceilings.size == (old ceilings).size
  claim keep_to(floors, ceilings, stated)
  claim every truth: Truth {
    if are_true(truth, stated)
        and network.is_above(truth, old floors)
        and network.is_below(truth, old ceilings) {
      network.is_above(truth, floors) and network.is_below(truth, ceilings)
    }
  }

  for number, each in stated {
    (low, high) = range_around(each.time, each.error_ms)
    source = add_source(edit sources, Source.stated(each.at, number))
    if floors[each.at] is not some(floor) or floor.time < low {
      floors[each.at] = Bound { time: low, source }
    }

    if ceilings[each.at] is not some(ceiling) or ceiling.time > high {
      ceilings[each.at] = Bound { time: high, source }
    }
  }
}

fn nanos_of(moment: Moment) -> Nanos { i128(moment.micros()) * 1_000 }

pub fn range_around(time: Moment, error_ms: ErrorMs) -> (Nanos, Nanos) {
  error = error_ms * 1_000_000
  (nanos_of(time) - error, nanos_of(time) + error)
}

// When a clock check says that it happened.
fn checked_range(checked: Event) -> (Nanos, Nanos)? {
  :clock_check(time, error_ms) = checked.kind else return none
  range_around(time, error_ms)
}

// The witnesses in use whose word doesn't fit the bounds that the others give.
fn Dating.contradicted(self, events: [Event]) -> Set<Witness> {
  var found = Set<Witness>()
  if @worst_posting(events) is not none { found.add(:service) }
  for at in 0..events.size {
    if not @misses_of_check(at, events).is_empty() { found.add(:check(at)) }
  }

  found
}

// Whether these times are within the bounds, and every clock is right about them.
pub spec fn Dating.agrees_with(self, truth: Truth, events: [Event]) -> Bool {
  events.size <= truth.times.size
    and network.is_above(truth, @floors)
    and network.is_below(truth, @ceilings)
    and every at in 0..events.size {
      honesty.check_is_true(events[at], truth.times[at])
        and honesty.posting_is_true(events[at], truth.times[at])
    }
}

// Pairs each contradicted witness with whichever one it misses by the most.
fn Dating.find_disagreements(self, events: [Event]) -> List<Miss> {
  claim every truth: Truth {
    if @agrees_with(truth, events) { result.is_empty() }
  }

  var found = Set<Miss>()
  for at in 0..events.size { found.extend(@misses_of_check(at, events)) }

  // The checks that contradict the service may all miss other checks by more.
  if not found.any(each => each.early.kind is :posting) and @worst_posting(events) is some(worst) {
    found.add(worst)
  }

  found.keys()
}

// The posting that's furthest before its event's floor, if any is before it.
pub fn Dating.worst_posting(self, events: [Event]) -> Miss? {
  claim every truth: Truth {
    if @agrees_with(truth, events) { result is none }
  }

  if @set_aside.has(:service) { return none }
  var worst: Miss? = none
  for at, each in events {
    posted = each.posted_by else continue
    miss = @too_early(Source.posting(at), nanos_of(posted)) else continue
    if miss.by_nanos > (worst?.by_nanos else 0) { worst = miss }
  }

  worst
}

// There are none unless the event is a check that's in use.
pub fn Dating.misses_of_check(self, at: Size, events: [Event]) -> List<Miss> {
  claim every truth: Truth {
    if @agrees_with(truth, events) { result.is_empty() }
  }

  (low, high) = checked_range(events[at]) else return []
  if @set_aside.has(:check(at)) { return [] }
  @misses_of(Source.check(at), low, high)
}

// `source` says that its event happened from `low` to `high`. This pairs it with the source that
// it's most too late for, and then the one that it's most too early for, if there are any.
pub fn Dating.misses_of(self, source: Source, low: Nanos, high: Nanos) -> List<Miss> {
  claim every truth: Truth {
    if @agrees_with(truth, [])
        and truth.times.get(source.at) is some(time)
        and low <= time <= high {
      result.is_empty()
    }
  }

  var found = List<Miss>()
  if @too_late(source, low) is some(miss) { found.push(miss) }
  if @too_early(source, high) is some(miss) { found.push(miss) }
  found
}

fn Dating.too_late(self, late: Source, time: Nanos) -> Miss? {
  ceiling = try @ceilings[late.at]
  if time <= ceiling.time { return none }
  Miss { late, early: @sources[ceiling.source], by_nanos: time - ceiling.time }
}

fn Dating.too_early(self, early: Source, time: Nanos) -> Miss? {
  floor = try @floors[early.at]
  if time >= floor.time { return none }
  Miss { late: @sources[floor.source], early, by_nanos: floor.time - time }
}
