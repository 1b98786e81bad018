// Turns events into a network of links, which says how far apart in time they can be. No date
// comes into it.
//
// Each event has two points: the event itself, and the instant when its computer's counter reached
// the uptime that it reports. Keeping them apart lets an event be up to a tick later than its
// reading, without that error adding up over a long boot. Each boot also has a point for its start.
import ./causality { Causality }
import ./event { Counter, Event, UptimeMs }
import ./network { Link }

// The positions of a boot's first and last events.
pub data Boot { first: Size, last: Size }

// Messages that don't fit the uptimes of the boots that exchanged them, as when an answer took
// longer to make than its asker waited. `boots` are positions in `Timing.boots`.
pub data Clash { messages: List<Size>, boots: List<Size> }

// An event's own point has the same number as the event. The readings follow, and then the starts.
pub type Timing {
  pub readonly boots: List<Boot>,
  pub readonly links: List<Link>,
  pub readonly point_count: Size,

  // The uptimes of these boots are set aside, and only put their events in order.
  pub readonly clashes: List<Clash>,
}

pub fn Timing.start_point(self, boot: Size) -> Size { @point_count - @boots.size + boot }

// Whether some link puts each event no earlier than its cause, if it has one.
pub spec fn links_causes(links: [Link], causes: [Size?]) -> Bool {
  every at in 0..causes.size { links_cause(links, causes[at], at) }
}

spec fn links_cause(links: [Link], cause: Size?, effect: Int) -> Bool {
  if cause is some(from) {
    any link in links { link.from == from and link.to == effect and link.gap == 0 }
  }
}

pub fn Timing.new(events: [Event], causality: Causality) -> Timing {
  claim links_causes(result.links, causality.previous)
  claim links_causes(result.links, causality.sender)

  var layout = Layout(events), clashes = List<Clash>()
  point_count = 2 * events.size + layout.boots.size
  loop {
    links = layout.links(events, causality)
    loops = network.impossible_loops(point_count, links)
    if loops.is_empty() {
      return Timing { boots: layout.boots, links, point_count, clashes }
    }

    // Such a loop has a gap above 0, which only a trusted boot gives, so this makes progress.
    for clash in loops.map(points => layout.clash_of(points, causality)) {
      for boot in clash.boots { layout.is_trusted[boot] = false }
      clashes.push(clash)
    }
  }
}

// `boot_of` has an item for each event, and `is_trusted` has one for each boot.
type Layout { boots: List<Boot>, boot_of: List<Size>, is_trusted: List<Bool> }

fn Layout.new(events: [Event]) -> Layout {
  var boots = List<Boot>(), boot_of = List<Size>()
  for at, each in events {
    if at > 0
        and events[at - 1].id.boot == each.id.boot
        and events[at - 1].id.computer == each.id.computer {
      boots[boots.size - 1].last = at
    } else {
      boots.push(Boot { first: at, last: at })
    }

    boot_of.push(boots.size - 1)
  }

  Layout { is_trusted: List.filled(boots.size, true), boots, boot_of }
}

fn Layout.reading_point(self, at: Size) -> Size { @boot_of.size + at }
fn Layout.start_point(self, boot: Size) -> Size { 2 * @boot_of.size + boot }

// Returns none if the point isn't a reading.
fn Layout.boot_of_reading(self, point: Size) -> Size? { @boot_of.get(point - @boot_of.size) }

// The links are listed in the order of cause and effect, which makes the solver fast.
fn Layout.links(self, events: [Event], causality: Causality) -> List<Link> {
  claim links_causes(result, causality.previous) and links_causes(result, causality.sender)

  var links = List<Link>()
  for at in causality.order {
    (boot, reading, counter) = (@boot_of[at], @reading_point(at), events[at].counter)
    if causality.previous[at] is some(from) {
      links.push(Link { from, to: at, gap: 0 })
      if @boots[boot].first == at { links.push(Link { from, to: @start_point(boot), gap: 0 }) }
    }

    if causality.sender[at] is some(from) { links.push(Link { from, to: at, gap: 0 }) }

    (earlier, counted_ms) = @reading_before(events, at)
    gap = if @is_trusted[boot] { shortest_nanos(counted_ms, counter) } else { 0 }
    links.push(Link { from: earlier, to: reading, gap })
    links.push(Link { from: reading, to: at, gap: 0 })
    if @is_trusted[boot] {
      links.push(Link { from: at, to: reading, gap: -longest_nanos(counter.tick_ms, counter) })
      links.push(Link { from: reading, to: earlier, gap: -longest_nanos(counted_ms, counter) })
    }
  }

  links
}

// Returns the point of the boot's previous reading, or of its start, and how far it counted since.
fn Layout.reading_before(self, events: [Event], at: Size) -> (Size, UptimeMs) {
  boot = @boot_of[at]
  if @boots[boot].first == at { return (@start_point(boot), events[at].id.uptime_ms) }
  (@reading_point(at - 1), events[at].id.uptime_ms - events[at - 1].id.uptime_ms)
}

// A part in a million of a millisecond is a nanosecond, so these two are exact.
fn shortest_nanos(counted_ms: UptimeMs, counter: Counter) -> Int {
  counted_ms * (1_000_000 - counter.drift_ppm)
}

fn longest_nanos(counted_ms: UptimeMs, counter: Counter) -> Int {
  counted_ms * (1_000_000 + counter.drift_ppm)
}

fn Layout.clash_of(self, points: [Size], causality: Causality) -> Clash {
  var messages = Set<Size>(), boots = Set<Size>()
  for i, from in points {
    to = points[(i + 1) % points.size]
    if to < @boot_of.size and causality.sender[to] == from { messages.extend([from, to]) }
    if @boot_of_reading(to) is some(boot) and @is_trusted[boot] { boots.add(boot) }
  }

  Clash { messages: messages.keys().sorted(), boots: boots.keys().sorted() }
}
