import ./model { Model }
import ./samples { on }
import ./worlds { garbled_events }

fn timing_of(events: [Event]) -> Timing { Timing(events, Causality(events)) }

// The least and the most nanoseconds from one event to another.
fn apart(events: [Event], from: Size, to: Size) -> (Int?, Int?) {
  timing = timing_of(events)
  var known = List<network.Bound?>.filled(timing.point_count, none)
  known[from] = network.Bound { time: 0, source: 0 }
  (
    network.earliest(timing.links, known)[to].map(floor => Int(floor.time)),
    network.latest(timing.links, known)[to].map(ceiling => Int(ceiling.time)),
  )
}

// "a" waits `waited_ms` for an answer, which takes "b" `worked_ms` to make.
fn round_trip(waited_ms: Int, worked_ms: Int) -> List<Event> {
  [
    on("a", 1, 100, :sent("ping")),
    on("a", 1, 100 + waited_ms, :received("b", "pong")),
    on("b", 1, 500, :received("a", "ping")),
    on("b", 1, 500 + worked_ms, :sent("pong")),
  ]
}

test "drift widens a gap, and ticks widen it once however many events are in between" {
  counter = Counter { drift_ppm: 100, tick_ms: 10 }
  events = List.filled_by(101, i => Event { ..on("a", 1, i * 1_000), counter })
  expect apart(events, 0, 100)
    == (some(99_990_000_000 - 10_001_000), some(100_010_000_000 + 10_001_000))
}

test "a boot starts after the last one's events, however much later" {
  expect apart([on("a", 1, 900), on("a", 4, 30)], 0, 1) == (some(30_000_000), none)
}

test "two computers are tied only by their messages" {
  expect apart([on("a", 1, 5), on("b", 1, 9)], 0, 1) == (none, none)
  expect apart(round_trip(50, 20), 0, 2) == (some(0), some(32_000_000))
}

test "an answer may seem slower than its round trip, but only by the two counters' ticks" {
  expect timing_of(round_trip(10, 12)).clashes.is_empty()
  expect timing_of(round_trip(10, 13)).clashes == [Clash { messages: [0, 1, 2, 3], boots: [0, 1] }]
}

test "the boots in a clash keep their order, and other boots keep their uptimes" {
  events = round_trip(10, 500) + [on("b", 2, 40), on("b", 2, 70)]
  expect apart(events, 0, 1) == (some(0), none) and apart(events, 2, 3) == (some(0), none)
  expect apart(events, 4, 5) == (some(29_000_000), some(31_000_000))
}

fn swept(events: [Event]) -> List<Clash> {
  var work = 0
  sweep_clashes(Layout(events), events, Causality(events), edit work)
}

// By the plain model, whether the messages fit the uptimes of just the boots that `is_trusted`
// picks.
fn fits(events: [Event], is_trusted: fn(Size) -> Bool) -> Bool {
  var left_out = Set<Text>()
  for at, is_disputed in Causality(events).is_disputed {
    if is_disputed { left_out.add("receipt {events[at].id}") }
  }

  for number, boot in Layout(events).boots {
    id = events[boot.first].id
    if not is_trusted(number) { left_out.add("uptimes of {id.computer}:{id.boot}") }
  }

  Model.of(events, left_out) is not none
}

test "a sweep sets uptimes aside only if they can't be true, and leaves none that can't" (
  seed: Int,
) {
  events = garbled_events(seed, 30)
  clashes = swept(events)
  for clash in clashes { expect not fits(events, boot => clash.boots.has(boot)) }
  expect fits(events, boot => not clashes.any(clash => clash.boots.has(boot)))
}

// This many events take several windows, and are too many for the plain model.
test "whenever a sweep takes over, each clash is real, and just its boots are set aside" (
  seed: Int,
) {
  events = garbled_events(seed, 600)
  causality = Causality(events)
  timing = Timing(events, causality, [0, 1_000_000, 2_000_000][seed.floor_mod(3)])
  var layout = Layout(events), work = 0
  layout.distrust(timing.clashes)
  expect timing.links == layout.links(events, causality)
  expect timing.clashes.sum(clash => clash.boots.size) == layout.is_trusted.count(it => not it)
  for clash in timing.clashes {
    layout.is_trusted = List.filled_by(layout.boots.size, boot => clash.boots.has(boot))
    expect whole_search.schedule(timing.point_count, layout.links(events, causality), edit work)
      is :impossible(_)
  }
}
