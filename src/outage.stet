// The gaps between each computer's boots, and the times when several computers were in one.
import json { Json }
import ./span { Span }
import ./timeline { Timeline }

// The time from a boot's last event to the start of the next boot that's known. The computer went
// down somewhere in it, but no event says when, so this is how long it was silent.
pub data Outage {
  last: Size,  // The position of that last event. The next boot's first event follows it.
  last_heard: Span,
  came_up: Span,
}

// Lists them by computer, and then by boot.
pub fn all_in(timeline: Timeline) -> List<Outage> {
  var outages = List<Outage>()
  for number, boot in timeline.timing.boots {
    last = timeline.causality.previous[boot.first] else continue
    start = timeline.timing.start_point(number)
    came_up = Span.of_bounds(timeline.dating.floors[start], timeline.dating.ceilings[start])
    outages.push(Outage { last, last_heard: timeline.spans[last], came_up })
  }

  outages
}

// All the time that it might have covered.
pub fn Outage.extent(self) -> Span {
  Span { earliest: @last_heard.earliest, latest: @came_up.latest }
}

pub data Window { from: Moment, to: Moment }

// The time that it covered for certain, if there's any.
pub fn Outage.certain_window(self) -> Window? {
  (from, to) = (try @last_heard.latest, try @came_up.earliest)
  if from < to { Window { from, to } } else { none }
}

// `at_most` is none if there's no limit.
pub data Silence { at_least: Int, at_most: Int? }
pub Silence is Json { writes_null = true }

pub spec fn Silence.allows(self, nanos: Int) -> Bool {
  @at_least * 1_000_000 <= nanos and (@at_most is not some(most) or nanos <= most * 1_000_000)
}

// When a computer really fell silent, and when it really came up, in nanoseconds since 1970.
pub spec data TrueOutage { from: Int, to: Int }

pub spec fn Outage.could_be(self, real: TrueOutage) -> Bool {
  @last_heard.has(real.from) and @came_up.has(real.to) and real.from <= real.to
}

pub fn Outage.silence_ms(self) -> Silence {
  // However it really went, the silence was within these limits.
  claim every real: TrueOutage {
    if @could_be(real) { result.allows(real.to - real.from) }
  }

  at_least = if @certain_window() is some(window) { (window.to - window.from).ms() } else { 0 }
  Silence { at_least, at_most: width_ms(@extent()) }
}

fn width_ms(span: Span) -> Int? {
  ((try span.latest).micros() - (try span.earliest).micros()).ceil_div(1_000)
}

// Adds up one computer's outages, which have to be in order.
pub fn total_silence_ms(outages: [Outage]) -> Silence {
  first = outages.first() else return Silence { at_least: 0, at_most: 0 }
  at_least = outages.sum(outage => outage.silence_ms().at_least)

  // Their extents may overlap, but the outages don't, so they all fit in this.
  whole = Span {
    earliest: first.last_heard.earliest,
    latest: outages[outages.size - 1].came_up.latest,
  }

  whole_ms = width_ms(whole) else return Silence { at_least, at_most: none }
  at_most =
    outages.sum(outage => i128(outage.silence_ms().at_most else panic("it lies within the whole")))
  Silence { at_least, at_most: Int(min(at_most, whole_ms)) }
}

// The times when two or more computers were certainly silent together, as in a power cut. As they
// go quiet and come back one by one, only the stretch that the most of them share is listed.
pub fn shared_windows(outages: [Outage]) -> List<Window> {
  // At a tie an end sorts first, so windows that only touch share nothing.
  var edges = List<(Moment, Bool)>()
  for outage in outages {
    window = outage.certain_window() else continue
    edges.extend([(window.from, true), (window.to, false)])
  }

  edges.sort()
  var shared = List<Window>(), silent = 0, just_started: Moment? = none
  for (time, is_start) in edges {
    if not is_start and silent >= 2 and just_started is some(from) {
      shared.push(Window { from, to: time })
    }

    silent += if is_start { 1 } else { -1 }
    just_started = if is_start { time } else { none }
  }

  shared
}

pub fn Outage.covers(self, window: Window) -> Bool {
  @certain_window() is some(certain) and certain.from <= window.from and window.to <= certain.to
}
