import ./causality { Causality }
import ./samples { exactly, ms, on }

fn dating_of(events: [Event]) -> Dating {
  Dating(events, Timing(events, Causality(events)), [], Set())
}

fn Dating.ms_at(self, at: Size) -> (Int?, Int?) { in_ms(@floors[at], @ceilings[at]) }

fn in_ms(floor: Bound?, ceiling: Bound?) -> (Int?, Int?) {
  (
    floor.map(bound => Int(bound.time / 1_000_000)),
    ceiling.map(bound => Int(bound.time / 1_000_000)),
  )
}

fn posted(at_ms: Int, take posted_event: Event) -> Event {
  Event { ..posted_event, posted_by: ms(at_ms) }
}

test "a clock check dates the events before it, on other computers too" {
  dating = dating_of([
    on("a", 1, 100, :sent("hi")),
    on("b", 1, 200, :received("a", "hi")),
    on("b", 1, 700, :clock_check(ms(9_000), 20)),
  ])
  expect dating.ms_at(1) == (some(8_479), some(8_521))
  expect dating.ms_at(0) == (none, some(8_521))
  expect dating.disagreements.is_empty() and dating.set_aside.is_empty()
}

test "an event happened before it and the later events were posted" {
  dating = dating_of([posted(9_000, on("a", 1, 100)), posted(9_000, on("a", 1, 600))])
  expect dating.ms_at(0) == (none, some(8_501)) and dating.ms_at(1) == (none, some(9_000))
}

test "neither of two checks that disagree is used" {
  dating = dating_of([on("a", 1, 100, exactly(5_000)), on("a", 1, 200, exactly(9_000))])
  expect dating.disagreements
    == [Miss { late: Source.check(1), early: Source.check(0), by_nanos: 3_899_000_000 }]
  expect dating.ms_at(0) == (none, none) and dating.ms_at(1) == (none, none)
}

test "a lone check is outvoted, whether it's early or late" {
  dating = dating_of([
    on("a", 1, 100, exactly(5_000)),
    on("a", 1, 200, exactly(each(0, 90_000))),
    on("a", 1, 300, exactly(5_200)),
  ])
  expect dating.disagreements.size == 2 and dating.set_aside == Set.of([Witness.check(1)])
  expect dating.ms_at(1) == (some(5_099), some(5_101))
}

test "two wrong checks aren't outvoted" {
  times = [5_000, 0, 5_200, 90_000, 5_400]
  dating = dating_of(List.filled_by(5, i => on("a", 1, i * 100, exactly(times[i]))))
  expect dating.set_aside.size == 5 and dating.ms_at(2) == (none, none)
}

test "the service's clock is a witness like any other" {
  (first, second) = (on("a", 1, 100, exactly(5_000)), on("a", 1, 200, exactly(5_100)))

  tied = dating_of([posted(1_000, first)])
  expect tied.disagreements
    == [Miss { late: Source.check(0), early: Source.posting(0), by_nanos: 4_000_000_000 }]
  expect tied.ms_at(0) == (none, none)

  outvoted = dating_of([posted(1_000, first), posted(1_000, second)])
  expect outvoted.set_aside == Set.of([Witness.service])
  expect outvoted.ms_at(0) == (some(5_000), some(5_000))

  outvoting = dating_of([posted(6_000, first), posted(6_000, on("a", 1, 200, exactly(90_000)))])
  expect outvoting.set_aside == Set.of([Witness.check(1)])
}
