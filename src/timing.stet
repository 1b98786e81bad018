// Turns events into a network of links, which says how far apart in time they can be. No date
// comes into it.
//
// Each event has two points: the event itself, and the instant when its computer's counter reached
// the uptime that it reports. Keeping them apart lets an event be up to a tick later than its
// reading, without that error adding up over a long boot. Each boot also has a point for its start.
import ./causality { Causality }
import ./event { Counter, Event, UptimeMs }
import ./honesty { Reality }
import ./loops { Work }
import ./network { Link, Nanos, Truth }
import ./sweep { Sweep }
import ./whole_search

// The positions of a boot's first and last events.
pub data Boot { first: Size, last: Size }

// Messages that don't fit the uptimes of the boots that exchanged them, as when an answer took
// longer to make than its asker waited. `boots` are positions in `Timing.boots`.
pub data Clash { messages: List<Size>, boots: List<Size> }

// An event's own point has the same number as the event. The readings follow, and then the starts.
pub type Timing {
  pub readonly boots: List<Boot>,
  pub readonly links: List<Link>,
  pub readonly point_count: Size,

  // One time for each point that the links allow, counted from no particular date.
  pub readonly schedule: List<Nanos>,

  // The uptimes of these boots are set aside, and only put their events in order.
  pub readonly clashes: List<Clash>,
}
  claim network.allows(@links, @schedule)

pub fn Timing.start_point(self, boot: Size) -> Size { @point_count - @boots.size + boot }

// Whether some link puts each event no earlier than its cause, if it has one.
pub spec fn links_causes(links: [Link], causes: [Size?]) -> Bool {
  every at in 0..causes.size { links_cause(links, causes[at], at) }
}

spec fn links_cause(links: [Link], cause: Size?, effect: Int) -> Bool {
  if cause is some(from) {
    any link in links { link.from == from and link.to == effect and link.gap == 0 }
  }
}

// Whether the boots begin at just those events that don't continue one.
pub spec fn are_boots(boots: [Boot], events: [Event]) -> Bool {
  (every boot in boots {
    boot.first < events.size and not honesty.continues_boot(events, boot.first)
  })
    and every at in 0..events.size {
      honesty.continues_boot(events, at) or any boot in boots { boot.first == at }
    }
}

// The true time of each point.
pub spec fn truth_of(reality: Reality, boots: [Boot]) -> Truth {
  claim result.times.size == 2 * reality.of.size + boots.size
  claim every at in 0..reality.of.size {
    result.times[at] == reality.of[at].happened
      and result.times[reality.of.size + at] == reality.of[at].counted
  }

  claim every number, boot in boots {
    if boot.first < reality.of.size {
      result.times[2 * reality.of.size + number] == reality.of[boot.first].booted
    }
  }

  happened = reality.of.map(real => real.happened)
  counted = reality.of.map(real => real.counted)
  booted = boots.map(boot => reality.of.get(boot.first)?.booted else 0)
  Truth { times: happened + counted + booted }
}

// No link rules out a timing in which the computers told the truth.
pub spec fn allows_honest_timings(links: [Link], boots: [Boot], events: [Event]) -> Bool {
  every reality: Reality {
    if honesty.counters_are_true(reality, events) { network.obeys(truth_of(reality, boots), links) }
  }
}

// About as much as a query has time for. Where clashes overlap, which are found depends on how
// they're looked for, so changing this, or how `whole_search.schedule` searches, changes some
// answers.
const usual_max_work = 1_200_000_000

// Searches the whole network for clashes, again and again until none is left. But a search may find
// just one of hundreds, so if that would cost more than `max_work`, a sweep finds the rest.
pub fn Timing.new(
  events: [Event],
  causality: Causality,
  max_work: Work = usual_max_work,
) -> Timing {
  proved require causality.describes(events)
  claim result.point_count == 2 * events.size + result.boots.size
    and are_boots(result.boots, events)
  claim allows_honest_timings(result.links, result.boots, events)
  claim links_causes(result.links, causality.previous)
  claim links_causes(result.links, causality.sender)

  var layout = Layout(events), clashes = List<Clash>(), work = 0
  var with_sweep: List<Clash>? = none, sweep_work = 0
  point_count = 2 * events.size + layout.boots.size
  loop {
    links = layout.links(events, causality)
    loops = match take whole_search.schedule(point_count, links, edit work) {
      :possible(schedule) => return Timing {
        boots: layout.boots,
        links,
        point_count,
        schedule,
        clashes,
      }
      :impossible(found) => found
    }

    clashes.append(layout.set_aside(loops, causality))

    // A sweep costs about this much itself. It also shows how many clashes there are to find.
    if work < max_work / 8 { continue }
    if with_sweep is none {
      with_sweep = clashes + sweep_clashes(layout, events, causality, edit sweep_work)
    }

    if with_sweep is some(all)
        and sweep_work + hopeful_total(work, clashes.size, all.size) > max_work {
      clashes = all
      layout.is_trusted.fill(true)
      layout.distrust(all)
    }
  }
}

// What finding all the clashes would cost, if the rest came three times as fast as those so far.
fn hopeful_total(work: Work, found: Size, all: Size) -> Work {
  work + work * max(all - found, 0) / (3 * found)
}

// `boot_of` has an item for each event, and `is_trusted` has one for each boot.
type Layout { boots: List<Boot>, boot_of: List<Size>, is_trusted: List<Bool> }

spec fn Layout.describes(self, events: [Event]) -> Bool {
  @boot_of.size == events.size
    and are_boots(@boots, events)
    and marks_first_events(@boots, @boot_of, events)
}

spec fn marks_first_events(boots: [Boot], boot_of: [Size], events: [Event]) -> Bool {
  every at, boot in boot_of {
    boot < boots.size
      and boots[boot].first <= at
      and (boots[boot].first == at) != honesty.continues_boot(events, at)
  }
}

fn Layout.new(events: [Event]) -> Layout {
  claim result.describes(events)

  var boots = List<Boot>(), boot_of = List<Size>()
  for at, each in events {
    if at > 0
        and events[at - 1].id.boot == each.id.boot
        and events[at - 1].id.computer == each.id.computer {
      boots[boots.size - 1].last = at
    } else {
      boots.push(Boot { first: at, last: at })
    }

    boot_of.push(boots.size - 1)
  }

  Layout { is_trusted: List.filled(boots.size, true), boots, boot_of }
}

fn Layout.reading_point(self, at: Size) -> Size { @boot_of.size + at }
fn Layout.start_point(self, boot: Size) -> Size { 2 * @boot_of.size + boot }

// Returns none if the point isn't a reading.
fn Layout.boot_of_reading(self, point: Size) -> Size? { @boot_of.get(point - @boot_of.size) }

// The links are listed in the order of cause and effect, which makes the solver fast.
fn Layout.links(self, events: [Event], causality: Causality) -> List<Link> {
  proved require @describes(events) and causality.describes(events)
  claim links_causes(result, causality.previous) and links_causes(result, causality.sender)
  claim allows_honest_timings(result, @boots, events)

  var links = List<Link>()
  links.reserve(6 * events.size)
  for done, at in causality.order {
    invariant every each in 0..events.size {
      if causality.rank[each] < done {
        links_cause(links, causality.previous[each], each)
          and links_cause(links, causality.sender[each], each)
      }
    }

    (boot, reading, counter) = (@boot_of[at], @reading_point(at), events[at].counter)
    if causality.previous[at] is some(from) {
      links.push(Link { from, to: at, gap: 0 })
      if @boots[boot].first == at { links.push(Link { from, to: @start_point(boot), gap: 0 }) }
    }

    if causality.sender[at] is some(from) { links.push(Link { from, to: at, gap: 0 }) }

    (earlier, counted_ms) = @reading_before(events, at)
    gap = if @is_trusted[boot] { shortest_nanos(counted_ms, counter) } else { 0 }
    links.push(Link { from: earlier, to: reading, gap })
    links.push(Link { from: reading, to: at, gap: 0 })
    if @is_trusted[boot] {
      links.push(Link { from: at, to: reading, gap: -longest_nanos(counter.tick_ms, counter) })
      links.push(Link { from: reading, to: earlier, gap: -longest_nanos(counted_ms, counter) })
    }
  }

  links
}

// Returns the point of the boot's previous reading, or of its start, and how far it counted since.
fn Layout.reading_before(self, events: [Event], at: Size) -> (Size, UptimeMs) {
  boot = @boot_of[at]
  if @boots[boot].first == at { return (@start_point(boot), events[at].id.uptime_ms) }
  (@reading_point(at - 1), events[at].id.uptime_ms - events[at - 1].id.uptime_ms)
}

// A part in a million of a millisecond is a nanosecond, so these two are exact.
fn shortest_nanos(counted_ms: UptimeMs, counter: Counter) -> Int {
  counted_ms * (1_000_000 - counter.drift_ppm)
}

fn longest_nanos(counted_ms: UptimeMs, counter: Counter) -> Int {
  counted_ms * (1_000_000 + counter.drift_ppm)
}

const first_window_size = 1_024
const window_growth = 4

// Finds clashes until none is left. One loop can hide all the others that are searched with it, so
// this looks at a few links at a time, and then at more and more, until it looks at them all.
fn sweep_clashes(
  take layout: Layout,
  events: [Event],
  causality: Causality,
  edit work: Work,
) -> List<Clash> {
  proved require layout.describes(events) and causality.describes(events)

  var search = Sweep(layout.start_point(layout.boots.size))
  var clashes = List<Clash>()
  var size = first_window_size
  loop {
    links = layout.links(events, causality)
    for window in links.chunks(size) {
      search.move_to(window)
      loop {
        search.loosen(link => layout.gap_now(link))
        loops = search.find_loops(edit work)
        if loops.is_empty() { break }
        clashes.append(layout.set_aside(loops, causality))
      }
    }

    if size >= links.size { return clashes }
    size *= window_growth
  }
}

// What's left of a link, if its boot's uptimes have been set aside since it was made.
fn Layout.gap_now(self, link: Link) -> Int? {
  if link.gap == 0 { return 0 }
  boot = (@boot_of_reading(link.to) else @boot_of_reading(link.from))
    else panic("only an uptime gives a gap")
  if @is_trusted[boot] { link.gap } else if link.gap > 0 { 0 } else { none }
}

// Each loop has a gap above 0, which only a trusted boot gives, so this makes progress.
fn Layout.set_aside(edit self, loops: [List<Size>], causality: Causality) -> List<Clash> {
  clashes = loops.map(points => @clash_of(points, causality))
  @distrust(clashes)
  clashes
}

fn Layout.distrust(edit self, clashes: [Clash]) {
  for clash in clashes {
    for boot in clash.boots { @is_trusted[boot] = false }
  }
}

fn Layout.clash_of(self, points: [Size], causality: Causality) -> Clash {
  var messages = Set<Size>(), boots = Set<Size>()
  for i, from in points {
    to = points[(i + 1) % points.size]
    if to < @boot_of.size and causality.sender[to] == from { messages.extend([from, to]) }
    if @boot_of_reading(to) is some(boot) and @is_trusted[boot] { boots.add(boot) }
  }

  Clash { messages: messages.keys().sorted(), boots: boots.keys().sorted() }
}
