// Points in time that are tied together by links such as "b is at least 5 ns after a", and the
// bounds that follow for each point. Nothing here knows about computers or events.
import graph
import ./agenda { Agenda }

// Nanoseconds since 1970. A long chain of links can add up to more than an Int holds.
pub type Nanos = i128

// `to` is at least `gap` nanoseconds after `from`. A negative gap says how much earlier it may be,
// so "b is at most 5 after a" is a link from b to a with a gap of -5.
pub data Link { from: Size, to: Size, gap: Int }

// A limit on a point's time. `source` is the caller's number for the evidence that it comes from,
// which every bound that follows from this one inherits. `via` is the point that it was carried
// from, if it wasn't given.
pub data Bound { time: Nanos, source: Size, via: Size? = none }

// The true time of each point. Unlike an ordinary list's, its numbers have no limit.
pub spec data Truth { times: List<Int> }

// Whether the links allow these times.
pub spec fn obeys(truth: Truth, links: [Link]) -> Bool {
  every link in links {
    link.from < truth.times.size
      and link.to < truth.times.size
      and truth.times[link.to] >= truth.times[link.from] + link.gap
  }
}

// The same, for times that the program can hold.
pub spec fn allows(links: [Link], times: [Nanos]) -> Bool {
  every link in links {
    link.from < times.size
      and link.to < times.size
      and times[link.to] >= times[link.from] + link.gap
  }
}

pub spec fn is_above(truth: Truth, floors: [Bound?]) -> Bool {
  truth.times.size == floors.size and every point in 0..floors.size {
    if floors[point] is some(floor) { floor.time <= truth.times[point] }
  }
}

pub spec fn is_below(truth: Truth, ceilings: [Bound?]) -> Bool {
  truth.times.size == ceilings.size and every point in 0..ceilings.size {
    if ceilings[point] is some(ceiling) { truth.times[point] <= ceiling.time }
  }
}

// Whether the floor at the link's end is as high as the one at its start calls for.
pub spec fn carries_floor(link: Link, floors: [Bound?]) -> Bool {
  link.from < floors.size
    and link.to < floors.size
    and if floors[link.from] is some(start) {
      floors[link.to] is some(end) and end.time >= start.time + link.gap
    }
}

pub spec fn carries_ceiling(link: Link, ceilings: [Bound?]) -> Bool {
  link.from < ceilings.size
    and link.to < ceilings.size
    and if ceilings[link.to] is some(end) {
      ceilings[link.from] is some(start) and start.time <= end.time - link.gap
    }
}

// Returns each point's earliest time, given the floors that are known for some of them.
//
// This is Bellman and Ford's method. It ends only if the links can all hold at once, so remove any
// impossible loops first. It's fast if the links are listed roughly in the order of time.
pub fn earliest(links: [Link], known: [Bound?]) -> List<Bound?> {
  claim result.size == known.size
  claim every link in links { carries_floor(link, result) }
  claim follows_from(result, known, links) and is_no_lower(result, known)

  var floors = copy known
  loop {
    _ = raise_by_stretches(edit floors, links)
    if not raise_forward(edit floors, links) { return floors }
    _ = raise_by_agenda(edit floors, links)
  }
}

spec fn is_no_lower(raised: [Bound?], floors: [Bound?]) -> Bool {
  raised.size == floors.size and every point in 0..floors.size {
    if floors[point] is some(floor) { raised[point] is some(higher) and higher.time >= floor.time }
  }
}

// Whether `raised` rules out no timing that the links and `floors` allow.
pub spec fn follows_from(raised: [Bound?], floors: [Bound?], links: [Link]) -> Bool {
  raised.size == floors.size and every truth: Truth {
    if obeys(truth, links) and is_above(truth, floors) { is_above(truth, raised) }
  }
}

// A bound often has to zigzag, as when it's handed from one computer to another at each reboot. If
// each turn took a pass over all the links, that would be quadratic. So this settles a short
// stretch of them before it moves on to the next, which overlaps it, and goes through them both
// ways. Returns how many visits it made to a link, as the next two do.
pub fn raise_by_stretches(edit floors: [Bound?], links: [Link]) -> Int {
  claim follows_from(floors, old floors, links) and is_no_lower(floors, old floors)

  by_stretches(links, (stretch, is_forward) => {
    if is_forward {
      raise_forward(edit floors, stretch)
    } else {
      raise_backward(edit floors, stretch)
    }
  })
}

// `pass` goes through a stretch one way, and returns whether it raised anything.
pub inline fn by_stretches(links: [Link], pass: fn([Link], Bool) -> Bool) -> Int {
  var visits = 0
  steps = links.size.ceil_div(stretch_size / 2)
  for step in 0..2 * steps {
    start = min(step, 2 * steps - 1 - step) * (stretch_size / 2)
    stretch = links[start..min(start + stretch_size, links.size)]
    for done in 0..2 * max_turns_per_stretch {
      visits += stretch.size
      if not pass(stretch, done % 2 == 0) { break }
    }
  }

  visits
}

const stretch_size = 1_024
const max_turns_per_stretch = 32

// A zigzag whose turns are wider than a stretch would still take a pass for each. So this finishes
// the job, by visiting just the points that change. It's slower than a pass where many do, and it
// gives up if it meets an impossible loop.
pub fn raise_by_agenda(edit floors: [Bound?], links: [Link]) -> Int {
  claim follows_from(floors, old floors, links) and is_no_lower(floors, old floors)

  ends = links.map(link => (Int(link.from), Int(link.to)))
  outgoing = graph.Network.from_edges(floors.size, ends) else panic("each link joins two points")
  var agenda = Agenda(floors.size), visits = 0
  for link in links { agenda.add(link.from) }
  while agenda.next() is some(point) {
    for number in outgoing.out_edges(point) {
      link = links[number]
      visits += 1
      if raise(edit floors, link) and not agenda.note_raise(link.to, point) { return visits }
    }
  }

  visits
}

// Each of these three returns whether it raised a floor.
pub fn raise_forward(edit floors: [Bound?], links: [Link]) -> Bool {
  claim follows_from(floors, old floors, links) and is_no_lower(floors, old floors)
  claim result or every link in links { carries_floor(link, floors) }

  var has_raised = false
  for link in links {
    if raise(edit floors, link) { has_raised = true }
  }

  has_raised
}

pub fn raise_backward(edit floors: [Bound?], links: [Link]) -> Bool {
  claim follows_from(floors, old floors, links) and is_no_lower(floors, old floors)

  var has_raised = false
  for link in reverse links {
    if raise(edit floors, link) { has_raised = true }
  }

  has_raised
}

inline fn raise(edit floors: [Bound?], link: Link) -> Bool {
  (from, to) = (floors[link.from], floors[link.to])
  start = from else return false
  time = start.time + link.gap
  if to is some(end) and end.time >= time { return false }
  floors[link.to] = Bound { time, source: start.source, via: link.from }
  true
}

// Returns each point's latest time. With time running backward, a ceiling is a floor.
pub fn latest(links: [Link], known: [Bound?]) -> List<Bound?> {
  claim result.size == known.size
  claim every link in links { carries_ceiling(link, result) }
  claim every point in 0..known.size {
    if known[point] is some(ceiling) { result[point] is some(lower) and lower.time <= ceiling.time }
  }

  claim every truth: Truth {
    if obeys(truth, links) and is_below(truth, known) { is_below(truth, result) }
  }

  turned = turn_around(links)
  given = mirrored(known)
  floors = earliest(turned, given)
  ceilings = mirrored(floors)
  prove every truth: Truth {
    if obeys(truth, links) and is_below(truth, known) { is_below(truth, ceilings) }
  } by {
    if obeys(truth, links) and is_below(truth, known) {
      holds_backward(truth, 0, links, turned, given, floors)
    }
  }

  ceilings
}

fn turn_around(links: [Link]) -> List<Link> {
  claim is_turned(result, links)

  links.map(link => Link { from: link.to, to: link.from, gap: link.gap })
}

fn mirrored(bounds: [Bound?]) -> List<Bound?> {
  bounds.map(each => each.map(bound => Bound { ..bound, time: -bound.time }))
}

// Floors that were raised along turned links hold for any timing, read backward from `zero`.
proof fn holds_backward(
  truth: Truth,
  zero: Int,
  links: [Link],
  turned: [Link],
  given: [Bound?],
  floors: [Bound?],
) {
  require obeys(truth, links), is_turned(turned, links), follows_from(floors, given, turned)
  require is_above_backward(truth, zero, given)
  claim is_above_backward(truth, zero, floors)

  backward = Truth { times: truth.times.map(time => zero - time) }
  prove every i in 0..truth.times.size { backward.times[i] == zero - truth.times[i] }
  prove obeys(backward, turned)
  prove is_above(backward, given)
  prove is_above(backward, floors)
}

spec fn is_turned(turned: [Link], links: [Link]) -> Bool {
  turned.size == links.size and every i in 0..links.size {
    turned[i].from == links[i].to
      and turned[i].to == links[i].from
      and turned[i].gap == links[i].gap
  }
}

spec fn is_above_backward(truth: Truth, zero: Int, floors: [Bound?]) -> Bool {
  truth.times.size == floors.size and every point in 0..floors.size {
    if floors[point] is some(floor) { floor.time <= zero - truth.times[point] }
  }
}

// For each point, the least time from it to `target` that the links call for, if there's a least.
pub fn leads_over(target: Size, point_count: Size, links: [Link]) -> List<Nanos?> {
  claim result.size == point_count and carries_leads(links, target, result)
  claim every truth: Truth {
    if obeys(truth, links) and truth.times.size == point_count { has_leads(truth, target, result) }
  }

  // Time runs backward here too, from a zero at the target.
  turned = turn_around(links)
  var given = List<Bound?>.filled(point_count, none)
  given[target] = Bound { time: 0, source: target }
  floors = earliest(turned, given)
  leads = floors.map(each => each.map(floor => floor.time))
  prove every truth: Truth {
    if obeys(truth, links) and truth.times.size == point_count { has_leads(truth, target, leads) }
  } by {
    if obeys(truth, links) and truth.times.size == point_count {
      holds_backward(truth, truth.times[target], links, turned, given, floors)
    }
  }

  leads
}

// Whether each point that links lead from to `target` has at least the lead that they call for.
pub spec fn carries_leads(links: [Link], target: Size, leads: [Nanos?]) -> Bool {
  target < leads.size and leads[target] is some(own) and own >= 0 and every link in links {
    link.from < leads.size
      and link.to < leads.size
      and if leads[link.to] is some(end) {
        leads[link.from] is some(start) and start >= end + link.gap
      }
  }
}

pub spec fn has_leads(truth: Truth, target: Int, leads: [Nanos?]) -> Bool {
  truth.times.size == leads.size
    and 0 <= target < truth.times.size
    and every point in 0..leads.size {
      if leads[point] is some(lead) { truth.times[point] + lead <= truth.times[target] }
    }
}

// The point that each floor and each ceiling was carried from. It takes far less memory than they
// do.
pub data Trails { of_floors: List<Size?> = [], of_ceilings: List<Size?> = [] }

pub fn Trails.new(floors: [Bound?], ceilings: [Bound?]) -> Trails {
  Trails {
    of_floors: floors.map(floor => (try floor).via),
    of_ceilings: ceilings.map(ceiling => (try ceiling).via),
  }
}

// The points from one to the other, if `from` gave `to` its floor, or got its ceiling from it.
pub fn Trails.chain(self, from: Size, to: Size) -> List<Size> {
  by_ceilings = trail(@of_ceilings, from)
  if by_ceilings.last() == to { by_ceilings } else { trail(@of_floors, to).reversed() }
}

// The points that a bound came through, from `point` back to the one that it was given for.
fn trail(carried_from: [Size?], point: Size) -> List<Size> {
  var points: List<Size> = [point]
  while carried_from[points[points.size - 1]] is some(via) { points.push(via) }
  points
}
