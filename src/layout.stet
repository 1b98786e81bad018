// Lays events out as the points and links of a network. No date comes into it.
//
// Each event has two points: the event itself, and the instant when its computer's counter reached
// the uptime that it reports. Keeping them apart lets an event be up to a tick later than its
// reading, without that error adding up over a long boot. Each boot also has a point for its start.
import ./causality { Causality }
import ./event { Counter, Event, UptimeMs }
import ./honesty { Reality }
import ./network { Link, Truth }

// The positions of a boot's first and last events.
pub data Boot { first: Size, last: Size }

// Messages that don't fit the uptimes of the boots that exchanged them, as when an answer took
// longer to make than its asker waited. `boots` are positions in `Layout.boots`.
pub data Clash { messages: List<Size>, boots: List<Size> }

// An event's own point has the same number as the event. The readings follow, and then the starts.
pub type Layout {
  pub readonly boots: List<Boot>,
  boot_of: List<Size>,  // For each event.

  // The uptimes of these boots are set aside, and only put their events in order.
  pub readonly clashes: List<Clash> = [],
  uses_uptimes: List<Bool>,  // For each boot, whether it's in none of those.
}

// Whether some link puts each event no earlier than its cause, if it has one.
pub spec fn links_causes(links: [Link], causes: [Size?]) -> Bool {
  every at in 0..causes.size { links_cause(links, causes[at], at) }
}

spec fn links_cause(links: [Link], cause: Size?, effect: Int) -> Bool {
  if cause is some(from) {
    any link in links { link.from == from and link.to == effect and link.gap == 0 }
  }
}

// Whether the boots begin at just those events that don't continue one.
pub spec fn are_boots(boots: [Boot], events: [Event]) -> Bool {
  (every boot in boots {
    boot.first < events.size and not honesty.continues_boot(events, boot.first)
  })
    and every at in 0..events.size {
      honesty.continues_boot(events, at) or any boot in boots { boot.first == at }
    }
}

// The true time of each point.
pub spec fn truth_of(reality: Reality, boots: [Boot]) -> Truth {
  claim result.times.size == 2 * reality.of.size + boots.size
  claim every at in 0..reality.of.size {
    result.times[at] == reality.of[at].happened
      and result.times[reality.of.size + at] == reality.of[at].counted
  }

  claim every number, boot in boots {
    if boot.first < reality.of.size {
      result.times[2 * reality.of.size + number] == reality.of[boot.first].booted
    }
  }

  happened = reality.of.map(real => real.happened)
  counted = reality.of.map(real => real.counted)
  booted = boots.map(boot => reality.of.get(boot.first)?.booted else 0)
  Truth { times: happened + counted + booted }
}

// No link rules out a timing in which the computers told the truth.
pub spec fn allows_honest_timings(links: [Link], boots: [Boot], events: [Event]) -> Bool {
  every reality: Reality {
    if honesty.counters_are_true(reality, events) { network.obeys(truth_of(reality, boots), links) }
  }
}

pub spec fn Layout.describes(self, events: [Event]) -> Bool {
  @boot_of.size == events.size
    and are_boots(@boots, events)
    and marks_first_events(@boots, @boot_of, events)
}

spec fn marks_first_events(boots: [Boot], boot_of: [Size], events: [Event]) -> Bool {
  every at, boot in boot_of {
    boot < boots.size
      and boots[boot].first <= at
      and (boots[boot].first == at) != honesty.continues_boot(events, at)
  }
}

pub fn Layout.new(events: [Event]) -> Layout {
  claim result.describes(events)

  var boots = List<Boot>(), boot_of = List<Size>()
  for at, each in events {
    if at > 0
        and events[at - 1].id.boot == each.id.boot
        and events[at - 1].id.computer == each.id.computer {
      boots[boots.size - 1].last = at
    } else {
      boots.push(Boot { first: at, last: at })
    }

    boot_of.push(boots.size - 1)
  }

  Layout { uses_uptimes: List.filled(boots.size, true), boots, boot_of }
}

pub fn Layout.point_count(self) -> Size { 2 * @boot_of.size + @boots.size }
fn Layout.reading_point(self, at: Size) -> Size { @boot_of.size + at }
fn Layout.start_point(self, boot: Size) -> Size { 2 * @boot_of.size + boot }

// Returns none if the point isn't a reading.
fn Layout.boot_of_reading(self, point: Size) -> Size? { @boot_of.get(point - @boot_of.size) }

// The links are listed in the order of cause and effect, which makes the solver fast.
pub fn Layout.links(self, events: [Event], causality: Causality) -> List<Link> {
  proved require @describes(events) and causality.describes(events)
  claim links_causes(result, causality.previous) and links_causes(result, causality.sender)
  claim allows_honest_timings(result, @boots, events)

  var links = List<Link>()
  links.reserve(6 * events.size)
  for done, at in causality.order {
    invariant every each in 0..events.size {
      if causality.rank[each] < done {
        links_cause(links, causality.previous[each], each)
          and links_cause(links, causality.sender[each], each)
      }
    }

    (boot, reading, counter) = (@boot_of[at], @reading_point(at), events[at].counter)
    if causality.previous[at] is some(from) {
      links.push(Link { from, to: at, gap: 0 })
      if @boots[boot].first == at { links.push(Link { from, to: @start_point(boot), gap: 0 }) }
    }

    if causality.sender[at] is some(from) { links.push(Link { from, to: at, gap: 0 }) }

    (earlier, counted_ms) = @reading_before(events, at)
    gap = if @uses_uptimes[boot] { shortest_nanos(counted_ms, counter) } else { 0 }
    links.push(Link { from: earlier, to: reading, gap })
    links.push(Link { from: reading, to: at, gap: 0 })
    if @uses_uptimes[boot] {
      links.push(Link { from: at, to: reading, gap: -longest_nanos(counter.tick_ms, counter) })
      links.push(Link { from: reading, to: earlier, gap: -longest_nanos(counted_ms, counter) })
    }
  }

  links
}

// Returns the point of the boot's previous reading, or of its start, and how far it counted since.
fn Layout.reading_before(self, events: [Event], at: Size) -> (Size, UptimeMs) {
  boot = @boot_of[at]
  if @boots[boot].first == at { return (@start_point(boot), events[at].id.uptime_ms) }
  (@reading_point(at - 1), events[at].id.uptime_ms - events[at - 1].id.uptime_ms)
}

// A part in a million of a millisecond is a nanosecond, so these two are exact.
fn shortest_nanos(counted_ms: UptimeMs, counter: Counter) -> Int {
  counted_ms * (1_000_000 - counter.drift_ppm)
}

fn longest_nanos(counted_ms: UptimeMs, counter: Counter) -> Int {
  counted_ms * (1_000_000 + counter.drift_ppm)
}

// What's left of a link, if its boot's uptimes have been set aside since it was made.
pub fn Layout.gap_now(self, link: Link) -> Int? {
  if link.gap == 0 { return 0 }
  boot = (@boot_of_reading(link.to) else @boot_of_reading(link.from))
    else panic("only an uptime gives a gap")
  if @uses_uptimes[boot] { link.gap } else if link.gap > 0 { 0 } else { none }
}

// Each loop has a gap above 0, which only uptimes that are in use give, so this makes progress.
pub fn Layout.break_loops(edit self, loops: [List<Size>], causality: Causality) {
  @set_aside(loops.map(points => @clash_of(points, causality)))
}

pub fn Layout.set_aside(edit self, take clashes: List<Clash>) {
  for clash in clashes {
    for boot in clash.boots { @uses_uptimes[boot] = false }
  }

  @clashes.append(clashes)
}

fn Layout.clash_of(self, points: [Size], causality: Causality) -> Clash {
  var messages = Set<Size>(), boots = Set<Size>()
  for i, from in points {
    to = points[(i + 1) % points.size]
    if to < @boot_of.size and causality.sender[to] == from { messages.extend([from, to]) }
    if @boot_of_reading(to) is some(boot) and @uses_uptimes[boot] { boots.add(boot) }
  }

  Clash { messages: messages.keys().sorted(), boots: boots.keys().sorted() }
}
