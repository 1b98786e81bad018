import ./dating { Witness }
import ./samples { exactly, ms, on }
import ./span { Span }
import ./timeline { Timeline }

fn stating(ruling: Str, at: Size, time_ms: Int, error_ms: event.ErrorMs = 0) -> StatedTime {
  StatedTime { ruling, at, time: ms(time_ms), error_ms }
}

test "a lone stated time isn't outvoted, and one that's set aside overrules no clock" {
  timeline = Timeline(
    [on("a", 1, 100), on("a", 1, 200, exactly(7_000))],
    [
      stating("right", 0, 5_000),
      stating("also right", 0, 5_000, 10),
      stating("wrong", 0, 9_000),
      stating("vague", 0, 7_000, 2_000),
    ],
  )
  expect timeline.hearing.upheld.map(each => each.ruling) == ["vague"]
  expect timeline.hearing.disputes.map(each => "{each.first}, {each.second}")
    == ["wrong, right", "wrong, also right"]
  expect timeline.dating.set_aside.is_empty()
  expect timeline.spans[0] == Span { earliest: ms(6_899), latest: ms(6_901) }
}

test "a clock is overruled once, by the stated time that it misses by the most" {
  timeline = Timeline(
    [on("a", 1, 100), on("a", 1, 200), on("a", 1, 300, exactly(0))],
    [stating("near", 0, 5_000, 10), stating("vague", 1, 5_100, 500)],
  )
  (late, early) = (Source { at: 0, kind: :stated(0) }, Source { at: 2, kind: :check })
  expect timeline.hearing.overrulings == [Miss { late, early, by_nanos: 5_189_000_000 }]
}

test "neither a stated time nor an overruled clock has a vote" {
  times = [0, 100, 5_200, 5_350, 5_400]
  events = List.filled_by(5, i => on("a", 1, i * 100, exactly(times[i])))
  stated = [stating("vague", 0, 5_000, 1_000)]

  outvoted = Timeline(events, stated)
  expect outvoted.dating.set_aside == Set.of([Witness.check(0), :check(1), :check(3)])
  expect outvoted.hearing.overrulings.size == 2 and outvoted.dating.disagreements.size == 2

  tied = Timeline(events[..4], stated)
  expect tied.dating.set_aside.size == 4 and tied.contradiction_count() == 3
  expect tied.spans[0] == Span { earliest: ms(4_000), latest: ms(6_000) }
}
