import ./event { Event }
import ./samples { exactly, on }
import ./worlds { garbled_events, honest_world }

fn before(take events: List<Event>, target: Size) -> List<(Size, Reason, Int)> {
  predecessors(Timeline(events), target).map(found => (found.at, found.reason, found.lead_ms))
}

test "uptimes order events on two computers, with no date at all" {
  events: List<Event> = [
    on("a", 1, 1_000, :sent("hi")),
    on("a", 1, 1_300),  // After the message left, but "b" failed 500 ms after it arrived.
    on("a", 1, 1_600),  // This may have been before the failure or after it.
    on("b", 1, 100, :received("a", "hi")),
    on("b", 1, 600, :failure),
  ]
  expect before(events, 4).sorted_by(found => found.0)
    == [(0, :order, 499), (1, :clocks, 198), (3, :order, 499)]
}

test "dates order events that no message connects, unless they might be simultaneous" {
  events: List<Event> = [
    on("a", 1, 5, exactly(100)),
    on("b", 1, 5, exactly(170)),
    on("c", 1, 5, exactly(170)),
  ]
  expect before(events, 2) == [(0, :clocks, 70)]
}

test "whatever is said to have preceded an event did, by at least that long" (seed: Int) {
  world = honest_world(seed, 60)
  target = seed.floor_mod(world.events.size)
  found = predecessors(Timeline(world.events), target)
  for each in found {
    expect world.true_nanos[each.at] + each.lead_ms * 1_000_000 <= world.true_nanos[target]
  }

  for at in 0..target {
    if world.events[at].id.computer == world.events[target].id.computer {
      expect found.any(each => each.at == at and each.reason is :order)
    }
  }
}

test "however wrong the evidence, no two events each precede the other" (seed: Int) {
  timeline = Timeline(garbled_events(seed, 30))
  target = seed.floor_mod(timeline.events.size)
  for each in predecessors(timeline, target) {
    expect not predecessors(timeline, each.at).any(back => back.at == target)
  }
}

type Dates = all | only_checks | no_dates

fn keeping(dates: Dates, take each: Event) -> Event {
  if dates is not :all { each.posted_by = none }
  if dates is :no_dates and each.kind is :clock_check(_, _) { each.kind = :log }
  each
}

test "no event is listed ahead of one that's said to have preceded it" (
  seed: Int,
  is_honest: Bool,
  dates: Dates,
) {
  events = if is_honest { honest_world(seed, 30).events } else { garbled_events(seed, 30) }
  timeline = Timeline(events.map(each => keeping(dates, each)))
  listed = timeline.in_order()
  for position, at in listed {
    expect predecessors(timeline, at).all(found => listed[..position].has(found.at))
  }
}

test "leads never fall, and no event is listed as nearer than one that it led to" (
  seed: Int,
  is_honest: Bool,
  dates: Dates,
) {
  events = if is_honest { honest_world(seed, 30).events } else { garbled_events(seed, 30) }
  timeline = Timeline(events.map(each => keeping(dates, each)))
  for target in 0..events.size {
    listed = predecessors(timeline, target)
    expect listed.map(found => found.lead_ms).is_sorted()
    for position, found in listed {
      is_cause = timeline.causality.causes_of(found.at)
      expect not listed[..position].any(nearer => is_cause[nearer.at])
    }
  }
}

test "dates order two events that are shown in the same millisecond" {
  timeline = Timeline([
    on("a", 1, 5, :clock_check(Moment.epoch() + 700us, 0)),
    on("b", 1, 5, :clock_check(Moment.epoch() + 200us, 0)),
  ])
  expect timeline.spans[0] == timeline.spans[1] and timeline.in_order() == [1, 0]
}
