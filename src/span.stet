// The stretch of time within which something happened.
import json { Json }
import ./network { Bound }

// Both ends are included, and none means that there's no limit on that side.
pub data Span { earliest: Moment?, latest: Moment? }
pub Span is Json { writes_null = true }

pub fn Span.is_unbounded(self) -> Bool { @earliest is none and @latest is none }

// A true time, in nanoseconds since 1970. It may fall between two Moments, or outside them all.
pub spec data Instant { nanos: Int }

pub spec fn Span.has(self, nanos: Int) -> Bool {
  (@earliest is not some(earliest) or earliest.micros() * 1_000 <= nanos)
    and (@latest is not some(latest) or nanos <= latest.micros() * 1_000)
}

// Whether neither end is later than the same end of `other`.
pub spec fn Span.is_no_later_than(self, other: Span) -> Bool {
  (@earliest is not some(mine) or (other.earliest is some(theirs) and mine <= theirs))
    and (other.latest is not some(theirs) or (@latest is some(mine) and mine <= theirs))
}

pub spec fn Span.is_in_whole_ms(self) -> Bool {
  (@earliest is not some(earliest) or earliest.micros() % 1_000 == 0)
    and (@latest is not some(latest) or latest.micros() % 1_000 == 0)
}

// The years 0 to 9999, which are all that a timestamp's text can hold.
const first_ms = -62_167_219_200_000
const last_ms = 253_402_300_799_999

pub type WritableTime = Moment
  where first_ms <= it.micros().floor_div(1_000) <= last_ms,
    "must be in the years 0000 to 9999 in UTC"

// Whether it's within `error_ms` of `time`, to the millisecond. This asks nothing of an end that's
// outside the years that can be written.
pub spec fn Span.is_within(self, time: Moment, error_ms: Int) -> Bool {
  (low, high) = (time.micros() - error_ms * 1_000, time.micros() + error_ms * 1_000)
  (not can_write(low) or (@earliest is some(earliest) and earliest.micros() > low - 1_000))
    and (not can_write(high) or (@latest is some(latest) and latest.micros() < high + 1_000))
}

spec fn can_write(micros: Int) -> Bool { first_ms * 1_000 <= micros <= last_ms * 1_000 }

// Rounds outward to whole milliseconds. A bound beyond the years that can be written is loosened to
// one that can be, or to none.
pub fn Span.of_bounds(floor: Bound?, ceiling: Bound?) -> Span {
  claim result.is_in_whole_ms()
  claim if result.earliest is some(shown) {
    floor is some(bound) and shown.micros() * 1_000 <= bound.time
  }

  claim if result.latest is some(shown) {
    ceiling is some(bound) and shown.micros() * 1_000 >= bound.time
  }

  Span { earliest: round_down(floor), latest: round_up(ceiling) }
}

fn round_down(floor: Bound?) -> Moment? {
  ms = (try floor).time.floor_div(1_000_000)
  if ms < first_ms { none } else { Moment.from_ms(Int(min(ms, last_ms))) }
}

fn round_up(ceiling: Bound?) -> Moment? {
  ms = ((try ceiling).time + 999_999).floor_div(1_000_000)
  if ms > last_ms { none } else { Moment.from_ms(Int(max(ms, first_ms))) }
}

// From `from` up to but not including `to`, so that ranges which meet don't overlap. None means
// that there's no limit on that side.
pub data Range { from: Moment?, to: Moment? }
  where from is not some(start) or to is not some(end) or start < end

pub spec fn Range.has(self, nanos: Int) -> Bool {
  (@from is not some(from) or from.micros() * 1_000 <= nanos)
    and (@to is not some(to) or nanos < to.micros() * 1_000)
}

// Whether something is inside a range.
pub type Inside = definitely | possibly | no

pub fn Span.inside(self, range: Range) -> Inside {
  claim if result is :definitely {
    every time: Instant {
      if @has(time.nanos) { range.has(time.nanos) }
    }
  }

  claim if result is :no {
    every time: Instant {
      if @has(time.nanos) { not range.has(time.nanos) }
    }
  }

  if range.from is some(from) and @latest is some(latest) and latest < from { return :no }
  if range.to is some(to) and @earliest is some(earliest) and earliest >= to { return :no }
  starts_inside = range.from is not some(from) or (@earliest is some(earliest) and earliest >= from)
  ends_inside = range.to is not some(to) or (@latest is some(latest) and latest < to)
  if starts_inside and ends_inside { :definitely } else { :possibly }
}
