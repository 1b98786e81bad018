// The gaps between each computer's boots, and the times when several computers were in one.
import json { Json }
import ./event { Event }
import ./honesty { Reality }
import ./span { Range, Span }
import ./timeline { could_be, Timeline }

// The time from a boot's last event to the start of the next boot that's known. The computer went
// down somewhere in it, but no event says when, so this is how long it was silent.
pub data Outage {
  last: Size,  // The position of that last event. The next boot's first event follows it.
  last_heard: Span,
  came_up: Span,
}

// Whether the same computer's next event is in another boot.
spec fn ends_boot(events: [Event], at: Int) -> Bool {
  0 <= at < events.size - 1
    and events[at].id.computer == events[at + 1].id.computer
    and events[at].id.boot != events[at + 1].id.boot
}

spec fn Outage.is_true(self, reality: Reality) -> Bool {
  @last + 1 < reality.of.size
    and @could_be(TrueOutage { from: reality.of[@last].happened, to: reality.of[@last + 1].booted })
}

// Lists them by computer, and then by boot.
pub fn all_in(timeline: Timeline) -> List<Outage> {
  // There's an outage wherever a computer's boot number changes, and nowhere else.
  claim every outage in result { ends_boot(timeline.events, outage.last) }
  claim every at in 0..timeline.events.size {
    if ends_boot(timeline.events, at) {
      any outage in result { outage.last == at }
    }
  }

  // If the evidence that's used is true, each began and ended within its bounds.
  claim every reality: Reality {
    if could_be(reality, timeline.events, timeline.dating) {
      every outage in result { outage.is_true(reality) }
    }
  }

  var outages = List<Outage>()
  for number, boot in timeline.timing.boots {
    invariant every earlier in timeline.timing.boots[..number] {
      if ends_boot(timeline.events, earlier.first - 1) {
        any outage in outages { outage.last == earlier.first - 1 }
      }
    }

    last = timeline.causality.previous[boot.first] else continue
    start = timeline.timing.start_point(number)
    came_up = Span.of_bounds(timeline.dating.floors[start], timeline.dating.ceilings[start])
    outages.push(Outage { last, last_heard: timeline.spans[last], came_up })
  }

  outages
}

// Whether the boot that ended has a shutdown anywhere in it.
pub fn Outage.was_shut_down(self, events: [Event]) -> Bool {
  last = events[@last].id
  for each in reverse events[..@last + 1] {
    if each.id.boot != last.boot or each.id.computer != last.computer { break }
    if each.kind is :shutdown { return true }
  }

  false
}

// All the time that it might have covered.
pub fn Outage.extent(self) -> Span {
  claim every real: TrueOutage {
    if @could_be(real) { result.has(real.from) and result.has(real.to) }
  }

  Span { earliest: @last_heard.earliest, latest: @came_up.latest }
}

// Whether some of it was in the range, however it really went.
pub fn Outage.definitely_overlaps(self, range: Range) -> Bool {
  // It began in the range, or else was under way when the range began.
  claim every real: TrueOutage {
    if result and @could_be(real) {
      range.has(real.from)
        or (range.from is some(from) and real.from < from.micros() * 1_000 < real.to)
    }
  }

  began_before_end =
    range.to is not some(to) or (@last_heard.latest is some(latest) and latest < to)
  ended_after_start =
    range.from is not some(from) or (@came_up.earliest is some(earliest) and earliest > from)
  @extent().inside(range) is :definitely or (began_before_end and ended_after_start)
}

pub data Window { from: Moment, to: Moment }

// The time that it covered for certain, if there's any.
pub fn Outage.certain_window(self) -> Window? {
  (from, to) = (try @last_heard.latest, try @came_up.earliest)
  if from < to { Window { from, to } } else { none }
}

// `at_most` is none if there's no limit.
pub data Silence { at_least: Int, at_most: Int? }
pub Silence is Json { writes_null = true }

pub spec fn Silence.allows(self, nanos: Int) -> Bool {
  @at_least * 1_000_000 <= nanos and (@at_most is not some(most) or nanos <= most * 1_000_000)
}

// When a computer really fell silent, and when it really came up, in nanoseconds since 1970.
pub spec data TrueOutage { from: Int, to: Int }

pub spec fn Outage.could_be(self, real: TrueOutage) -> Bool {
  @last_heard.has(real.from) and @came_up.has(real.to) and real.from <= real.to
}

pub fn Outage.silence_ms(self) -> Silence {
  // However it really went, the silence was within these limits.
  claim every real: TrueOutage {
    if @could_be(real) { result.allows(real.to - real.from) }
  }

  at_least = if @certain_window() is some(window) { (window.to - window.from).ms() } else { 0 }
  Silence { at_least, at_most: width_ms(@extent()) }
}

fn width_ms(span: Span) -> Int? {
  ((try span.latest).micros() - (try span.earliest).micros()).ceil_div(1_000)
}

pub spec data TrueOutages { each: List<TrueOutage> }

spec fn could_follow_each_other(outages: [Outage], real: [TrueOutage]) -> Bool {
  real.size == outages.size
    and (every i in 0..real.size { outages[i].could_be(real[i]) })
    and every i in 1..real.size { real[i - 1].to <= real[i].from }
}

// Adds up one computer's outages, which have to be in order.
pub fn total_silence_ms(outages: [Outage]) -> Silence {
  // If they really came one after another, their lengths add up to within these limits.
  claim every real: TrueOutages {
    if could_follow_each_other(outages, real.each) { result.allows(total_length(real.each)) }
  } by {
    if could_follow_each_other(outages, real.each) { total_is_bounded(outages, real.each) }
  }

  first = outages.first() else return Silence { at_least: 0, at_most: 0 }
  at_least = outages.sum(outage => outage.silence_ms().at_least)

  // Their extents may overlap, but the outages don't, so they all fit in this.
  whole = Span {
    earliest: first.last_heard.earliest,
    latest: outages[outages.size - 1].came_up.latest,
  }

  whole_ms = width_ms(whole) else return Silence { at_least, at_most: none }
  at_most =
    outages.sum(outage => i128(outage.silence_ms().at_most else panic("it lies within the whole")))
  Silence { at_least, at_most: Int(min(at_most, whole_ms)) }
}

spec fn total_length(real: [TrueOutage]) -> Int { real.sum(each => each.to - each.from) }

proof fn total_is_bounded(outages: [Outage], real: [TrueOutage]) {
  require could_follow_each_other(outages, real)
  decreases real.size
  claim outages.sum(outage => outage.silence_ms().at_least) * 1_000_000 <= total_length(real)
  claim if every outage in outages { outage.silence_ms().at_most is not none } {
    total_length(real) <= outages.sum(outage => outage.silence_ms().at_most else 0) * 1_000_000
  }

  claim if real.size > 0 { total_length(real) <= real[real.size - 1].to - real[0].from }

  if real.size > 0 {
    total_is_bounded(outages[..real.size - 1], real[..real.size - 1])
  }
}

fn Window.overlaps(self, range: Range) -> Bool {
  (range.from is not some(from) or from < @to) and (range.to is not some(to) or @from < to)
}

// The times when two or more computers were certainly silent together, as in a power cut. As they
// go quiet and come back one by one, only the stretch that the most of them share is listed. An
// outage outside the range takes no part, or it could move that stretch out of the range.
pub fn shared_windows(outages: [Outage], range: Range) -> List<Window> {
  // At a tie an end sorts first, so windows that only touch share nothing.
  var edges = List<(Moment, Bool)>()
  for outage in outages {
    window = outage.certain_window() else continue
    if window.overlaps(range) { edges.extend([(window.from, true), (window.to, false)]) }
  }

  edges.sort()
  var shared = List<Window>(), silent = 0, just_started: Moment? = none
  for (time, is_start) in edges {
    if not is_start and silent >= 2 and just_started is some(from) {
      shared.push(Window { from, to: time })
    }

    silent += if is_start { 1 } else { -1 }
    just_started = if is_start { time } else { none }
  }

  shared
}

pub fn Outage.covers(self, window: Window) -> Bool {
  // A computer is only named in a shared outage if it was silent for all of it.
  claim every real: TrueOutage {
    if result and @could_be(real) {
      real.from <= window.from.micros() * 1_000 and window.to.micros() * 1_000 <= real.to
    }
  }

  @certain_window() is some(certain) and certain.from <= window.from and window.to <= certain.to
}
