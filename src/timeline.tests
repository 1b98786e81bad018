import random
import ./model
import ./samples { exactly, ms, on }
import ./worlds { garbled_events, honest_world }

fn Span.has_nanos(self, nanos: Int) -> Bool {
  (@earliest is not some(earliest) or earliest.micros() * 1_000 <= nanos)
    and (@latest is not some(latest) or nanos <= latest.micros() * 1_000)
}

test "a computer with no clock check is dated by a round trip to one that has" {
  timeline = Timeline([
    on("a", 1, 1_000, exactly(50_000)),
    on("a", 1, 2_000, :sent("ping")),
    on("a", 1, 2_030, :received("b", "pong")),
    on("b", 7, 100),
    on("b", 7, 400, :received("a", "ping")),
    on("b", 7, 410, :sent("pong")),
  ])
  expect timeline.spans[3] == Span { earliest: ms(50_698), latest: ms(50_722) }
  expect timeline.in_order() == [0, 3, 1, 4, 5, 2]
}

test "honest events never contradict each other, and happened within their spans" (seed: Int) {
  world = honest_world(seed, 80)
  timeline = Timeline(world.events)
  expect timeline.causality.loops.is_empty() and timeline.timing.clashes.is_empty()
  expect timeline.dating.disagreements.is_empty()
  for at, span in timeline.spans { expect span.has_nanos(world.true_nanos[at]) }
}

test "one wrong clock check that's noticed puts no event outside its span" (
  seed: Int,
  off_ms: i32,
) {
  var world = honest_world(seed, 80)
  at = seed.floor_mod(world.events.size)
  for later in at + 1..world.events.size {
    // If the check takes the place of a send, that's as if the send had been deleted.
    if world.events[later].kind == world.events[at].kind {
      world.events[later].is_orphaned_resend = world.events[at].kind is :sent(_)
    }
  }

  world.events[at].kind = :clock_check(ms(world.true_nanos[at] / 1_000_000 + off_ms), 0)
  timeline = Timeline(world.events)
  if timeline.dating.disagreements.is_empty() { return }
  expect timeline.dating.set_aside.has(:check(at))
  for i, span in timeline.spans { expect span.has_nanos(world.true_nanos[i]) }
}

// This goes by the events themselves, and not by the pairs that the timeline found.
test "however wrong the evidence, spans aren't empty and nothing is listed before its cause" (
  seed: Int,
) {
  timeline = Timeline(garbled_events(seed, 60))
  (events, listed) = (timeline.events, timeline.in_order())
  expect listed.sorted() == List<Size>.filled_by(events.size, at => at)
  for position, at in listed {
    span = timeline.spans[at]
    if span.earliest is some(earliest) and span.latest is some(latest) { expect earliest <= latest }

    id = events[at].id
    expect not listed[position..].any(
      later => events[later].id.computer == id.computer and events[later].id < id
    )
    if events[at].kind is :received(from, message) and not timeline.causality.is_disputed[at] {
      // A resend may come after the receipt.
      first = events.find_where(each => each.id.computer == from and each.kind == :sent(message))
      expect not listed[position..].any(later => first == later)
    }
  }
}

// Few of its events have a date, so that many have one bound or none.
fn sparsely_dated(seed: Int, is_garbled: Bool) -> Timeline {
  var rng = random.stream(seed, 3)
  var events = if is_garbled { garbled_events(seed, 40) } else { honest_world(seed, 40).events }
  for edit each in events {
    if rng.below(4) != 0 { each.posted_by = none }
    if each.kind is :clock_check(time, _) {
      each.kind = if rng.below(4) == 0 { :clock_check(time, rng.below(200_000)) } else { :log }
    }
  }

  Timeline(events)
}

fn Timeline.disputed_receipts(self) -> Set<Text> {
  positions = List<Size>.filled_by(@events.size, at => at).filter(at => @causality.is_disputed[at])
  Set.of(positions.map(at => "receipt {@events[at].id}"))
}

test "with few dates, the guesses are the plain model's" (seed: Int, is_garbled: Bool) {
  timeline = sparsely_dated(seed, is_garbled)
  bounds = timeline.spans.map(span => (span.earliest, span.latest))
  expect timeline.guesses == model.guesses(timeline.events, bounds, timeline.disputed_receipts())
}

test "no guess is outside its bounds, or earlier than a cause's" (seed: Int, is_garbled: Bool) {
  timeline = sparsely_dated(seed, is_garbled)
  for at, span in timeline.spans {
    time = timeline.guesses[at] else continue
    expect (span.earliest else time) <= time <= (span.latest else time)
    for other, is_cause in model.causes(timeline.events, at, timeline.disputed_receipts()) {
      if is_cause and timeline.guesses[other] is some(before) { expect before <= time }
    }
  }
}

test "a bound that's too far off to write is loosened" {
  var events = List.filled_by(700, boot => on("a", boot, 1_000_000_000_000))
  events[300].kind = exactly(0)
  spans = Timeline(events).spans
  expect "{spans[0].latest else ms(0)}" == "0000-01-01T00:00:00.000Z"
  expect "{spans[699].earliest else ms(0)}" == "9999-12-31T23:59:59.999Z"
}

test "a disagreement's chain runs along links from one of its events to the other" (seed: Int) {
  timeline = Timeline(garbled_events(seed, 40))
  for found in timeline.dating.disagreements {
    chain = timeline.dating.trails.chain(found.late.at, found.early.at)
    expect chain.first() == found.late.at and chain.last() == found.early.at
    for i in 1..chain.size {
      expect timeline.timing.links.any(link => link.from == chain[i - 1] and link.to == chain[i])
    }
  }
}

test "a history that fills many of the solver's stretches is as sound" {
  world = honest_world(each(0..10), 1_000)
  timeline = Timeline(world.events)
  expect timeline.contradiction_count() == 0
  for at, span in timeline.spans { expect span.has_nanos(world.true_nanos[at]) }
}
