import ./event { Counter }
import ./samples { on }

fn timing_of(events: [Event]) -> Timing { Timing(events, Causality(events)) }

// The least and the most nanoseconds from one event to another.
fn apart(events: [Event], from: Size, to: Size) -> (Int?, Int?) {
  timing = timing_of(events)
  var known = List<network.Bound?>.filled(timing.point_count, none)
  known[from] = network.Bound { time: 0, source: 0 }
  (
    network.earliest(timing.links, known)[to].map(floor => Int(floor.time)),
    network.latest(timing.links, known)[to].map(ceiling => Int(ceiling.time)),
  )
}

// "a" waits `waited_ms` for an answer, which takes "b" `worked_ms` to make.
fn round_trip(waited_ms: Int, worked_ms: Int) -> List<Event> {
  [
    on("a", 1, 100, :sent("ping")),
    on("a", 1, 100 + waited_ms, :received("b", "pong")),
    on("b", 1, 500, :received("a", "ping")),
    on("b", 1, 500 + worked_ms, :sent("pong")),
  ]
}

test "drift widens a gap, and ticks widen it once however many events are in between" {
  counter = Counter { drift_ppm: 100, tick_ms: 10 }
  events = List.filled_by(101, i => Event { ..on("a", 1, i * 1_000), counter })
  expect apart(events, 0, 100)
    == (some(99_990_000_000 - 10_001_000), some(100_010_000_000 + 10_001_000))
}

test "a boot starts after the last one's events, however much later" {
  expect apart([on("a", 1, 900), on("a", 4, 30)], 0, 1) == (some(30_000_000), none)
}

test "two computers are tied only by their messages" {
  expect apart([on("a", 1, 5), on("b", 1, 9)], 0, 1) == (none, none)
  expect apart(round_trip(50, 20), 0, 2) == (some(0), some(32_000_000))
}

test "an answer may seem slower than its round trip, but only by the two counters' ticks" {
  expect timing_of(round_trip(10, 12)).clashes.is_empty()
  expect timing_of(round_trip(10, 13)).clashes == [Clash { messages: [0, 1, 2, 3], boots: [0, 1] }]
}

test "the boots in a clash keep their order, and other boots keep their uptimes" {
  events = round_trip(10, 500) + [on("b", 2, 40), on("b", 2, 70)]
  expect apart(events, 0, 1) == (some(0), none) and apart(events, 2, 3) == (some(0), none)
  expect apart(events, 4, 5) == (some(29_000_000), some(31_000_000))
}
