// A slow, plain timeline, written from README.md and NOTES.md. It shares no code with the real one.
// Evidence is named as /contradictions names it, and whatever is in `left_out` isn't used.
import ./event { Event, StatedTime }

// For each two points, the least time from one to the other, in nanoseconds.
type Gaps = List<List<i128?>>

// A clock puts the event at `at` no earlier than `low`, and no later than `high`.
data Word { clock: Text, at: Size, low: i128?, high: i128 }

pub type Model { gaps: Gaps, words: List<Word> }

pub const service = "the service's clock"

// Each event has three points: itself, when its counter reached its uptime, and its boot's start.
pub fn happened(at: Size) -> Size { 3 * at }
fn counted(at: Size) -> Size { 3 * at + 1 }
pub fn booted(at: Size) -> Size { 3 * at + 2 }

fn nanos(time: Moment) -> i128 { i128(time.micros()) * 1_000 }

pub fn first_send(events: [Event], receipt: Size) -> Size? {
  :received(from, message) = events[receipt].kind else return none
  events.find_where(each => each.id.computer == from and each.kind == :sent(message))
}

// Flags the events that a chain of messages and same-computer steps leads from to `effect`.
pub fn causes(events: [Event], effect: Size, left_out: Set<Text>) -> List<Bool> {
  var is_cause = List.filled(events.size, false), waiting: List<Size> = [effect]
  while waiting.pop() is some(at) {
    id = events[at].id
    send = if left_out.has("receipt {id}") { none } else { first_send(events, at) }
    for other, each in events {
      is_direct = send == other or (each.id.computer == id.computer and each.id < id)
      if is_direct and not is_cause[other] {
        is_cause[other] = true
        waiting.push(other)
      }
    }
  }

  is_cause
}

fn at_least(edit gaps: Gaps, from: Size, to: Size, gap: i128) {
  gaps[from][to] = max(gaps[from][to] else gap, gap)
}

// Returns none if the uptimes and the messages can't all be true.
pub fn Model.of(events: [Event], left_out: Set<Text>) -> Model? {
  var gaps = List.filled(3 * events.size, List<i128?>.filled(3 * events.size, none))
  for point in 0..gaps.size { gaps[point][point] = 0 }
  for at, each in events {
    (id, drift) = (each.id, i128(each.counter.drift_ppm))
    var stretches: List<(Size, Int)> = [(booted(at), id.uptime_ms)]
    for before, earlier in events[..at] {
      if earlier.id.computer != id.computer { continue }
      at_least(edit gaps, happened(before), happened(at), 0)
      if earlier.id.boot == id.boot {
        at_least(edit gaps, booted(before), booted(at), 0)
        at_least(edit gaps, booted(at), booted(before), 0)
        stretches.push((counted(before), id.uptime_ms - earlier.id.uptime_ms))
      } else {
        at_least(edit gaps, happened(before), booted(at), 0)
      }
    }

    at_least(edit gaps, counted(at), happened(at), 0)
    for (from, _) in stretches { at_least(edit gaps, from, counted(at), 0) }
    if not left_out.has("uptimes of {id.computer}:{id.boot}") {
      at_least(edit gaps, happened(at), counted(at), -each.counter.tick_ms * (1_000_000 + drift))
      for (from, ms) in stretches {
        at_least(edit gaps, from, counted(at), ms * (1_000_000 - drift))
        at_least(edit gaps, counted(at), from, -ms * (1_000_000 + drift))
      }
    }

    if first_send(events, at) is some(send) and not left_out.has("receipt {id}") {
      at_least(edit gaps, happened(send), happened(at), 0)
    }
  }

  // Floyd and Warshall's method.
  for via in 0..gaps.size {
    for from in 0..gaps.size {
      first = gaps[from][via] else continue
      for to in 0..gaps.size {
        at_least(edit gaps, from, to, first + (gaps[via][to] else continue))
      }

      if gaps[from][from] != 0 { return none }
    }
  }

  Model { gaps, words: words_of(events).filter(word => not left_out.has(word.clock)) }
}

fn words_of(events: [Event]) -> List<Word> {
  var words = List<Word>()
  for at, each in events {
    if each.posted_by is some(posted) {
      words.push(Word { clock: service, at, low: none, high: nanos(posted) })
    }

    if each.kind is :clock_check(time, error_ms) {
      (low, high) = (nanos(time) - error_ms * 1_000_000, nanos(time) + error_ms * 1_000_000)
      words.push(Word { clock: "clock check {each.id}", at, low, high })
    }
  }

  words
}

// Each stated time that isn't left out is one more clock.
pub fn Model.with_stated(self, stated: [StatedTime], left_out: Set<Text>) -> Model {
  words = stated.map(each => Word {
    clock: "ruling {each.ruling}",
    at: each.at,
    low: nanos(each.time) - each.error_ms * 1_000_000,
    high: nanos(each.time) + each.error_ms * 1_000_000,
  })

  Model { gaps: @gaps, words: @words + words.filter(word => not left_out.has(word.clock)) }
}

// By the first clock, the event at `late` came after the second clock allows.
pub data Conflict { clocks: [Text; 2], check: Size, late: Size, by_nanos: i128 }

pub fn Model.conflicts(self) -> List<Conflict> {
  @words.flat_map(one => @words.filter_map(other => {
    by_nanos = (try one.low) + (try @gaps[happened(one.at)][happened(other.at)]) - other.high
    if by_nanos <= 0 { return none }
    Conflict { clocks: [one.clock, other.clock], check: one.at, late: other.at, by_nanos }
  }))
}

fn Model.floor(self, point: Size) -> i128? {
  @words.filter_map(word => (try word.low) + (try @gaps[happened(word.at)][point])).max()
}

fn Model.ceiling(self, point: Size) -> i128? {
  @words.filter_map(word => word.high - (try @gaps[point][happened(word.at)])).min()
}

const year_0 = -62_167_219_200_000
const year_10000 = 253_402_300_800_000

pub fn Model.earliest(self, point: Size) -> Moment? {
  ms = min((try @floor(point)).floor_div(1_000_000), year_10000 - 1)
  if ms < year_0 { none } else { Moment.from_ms(Int(ms)) }
}

pub fn Model.latest(self, point: Size) -> Moment? {
  ms = max(-(-(try @ceiling(point))).floor_div(1_000_000), year_0)
  if ms >= year_10000 { none } else { Moment.from_ms(Int(ms)) }
}

// The least time from one event to another, if there is a least.
pub fn Model.lead(self, from: Size, to: Size) -> i128? {
  var leads = List<i128>()
  if @gaps[happened(from)][happened(to)] is some(gap) { leads.push(gap) }
  if @floor(happened(to)) is some(floor) and @ceiling(happened(from)) is some(ceiling) {
    leads.push(floor - ceiling)
  }

  leads.max()
}

// Each event's best guess, given its earliest and latest time.
pub fn guesses(
  events: [Event],
  bounds: [(Moment?, Moment?)],
  left_out: Set<Text>,
) -> List<Moment?> {
  positions = List<Size>.filled_by(events.size, at => at)
  is_cause = positions.map(effect => causes(events, effect, left_out))
  halfway = bounds.map(((earliest, latest)) => halfway_between(earliest, latest))
  by_latest = positions.map(at => {
    latest = bounds[at].1 else return none
    halfway[at] else {
      effects = positions.filter(other => is_cause[other][at])
      (effects.filter_map(other => halfway[other]) + [latest]).min()
    }
  })

  positions.map(at => by_latest[at] else {
    earliest = bounds[at].0 else return none
    before = positions.filter(other => is_cause[at][other])
    (before.filter_map(other => by_latest[other]) + [earliest]).max()
  })
}

fn halfway_between(earliest: Moment?, latest: Moment?) -> Moment? {
  (low, high) = (try earliest, try latest)
  low + 1ms * ((high.ms() - low.ms()) / 2)
}
