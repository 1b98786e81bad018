// Points in time that are tied together by links such as "b is at least 5 ns after a", and the
// bounds that follow for each point. Nothing here knows about computers or events.

// Nanoseconds since 1970. A long chain of links can add up to more than an Int holds.
pub type Nanos = i128

// `to` is at least `gap` nanoseconds after `from`. A negative gap says how much earlier it may be,
// so "b is at most 5 after a" is a link from b to a with a gap of -5.
pub data Link { from: Size, to: Size, gap: Int }

// A limit on a point's time. `source` is the caller's number for the evidence that it comes from,
// which every bound that follows from this one inherits. `via` is the point that it was carried
// from, if it wasn't given.
pub data Bound { time: Nanos, source: Size, via: Size? = none }

// Whether `times` could be the true time of each point.
pub spec fn obeys(times: [Int], links: [Link]) -> Bool {
  every link in links {
    link.from < times.size
      and link.to < times.size
      and times[link.to] >= times[link.from] + link.gap
  }
}

pub spec fn is_above(times: [Int], floors: [Bound?]) -> Bool {
  times.size == floors.size and every point in 0..floors.size {
    if floors[point] is some(floor) { floor.time <= times[point] }
  }
}

pub spec fn is_below(times: [Int], ceilings: [Bound?]) -> Bool {
  times.size == ceilings.size and every point in 0..ceilings.size {
    if ceilings[point] is some(ceiling) { times[point] <= ceiling.time }
  }
}

// Whether the floor at the link's end is as high as the one at its start calls for.
pub spec fn carries_floor(link: Link, floors: [Bound?]) -> Bool {
  link.from < floors.size
    and link.to < floors.size
    and if floors[link.from] is some(start) {
      floors[link.to] is some(end) and end.time >= start.time + link.gap
    }
}

pub spec fn carries_ceiling(link: Link, ceilings: [Bound?]) -> Bool {
  link.from < ceilings.size
    and link.to < ceilings.size
    and if ceilings[link.to] is some(end) {
      ceilings[link.from] is some(start) and start.time <= end.time - link.gap
    }
}

// Returns each point's earliest time, given the floors that are known for some of them.
//
// This is Bellman and Ford's method. It ends only if the links can all hold at once, so remove any
// impossible loops first. It takes a few passes if most chains of links run in the list's order.
pub fn earliest(links: [Link], known: [Bound?]) -> List<Bound?> {
  claim result.size == known.size
  claim every link in links { carries_floor(link, result) }

  // It rules out no timing that the evidence allows.
  claim every times: [Int] {
    if obeys(times, links) and is_above(times, known) { is_above(times, result) }
  }

  var floors = copy known
  loop {
    invariant floors.size == known.size
    invariant every times: [Int] {
      if obeys(times, links) and is_above(times, known) { is_above(times, floors) }
    }

    var is_settled = true
    for at, link in links {
      invariant floors.size == known.size
      invariant if is_settled {
        every i in 0..at { carries_floor(links[i], floors) }
      }

      invariant every times: [Int] {
        if obeys(times, links) and is_above(times, known) { is_above(times, floors) }
      }

      (from, to) = (floors[link.from], floors[link.to])
      start = from else continue
      time = start.time + link.gap
      if to is some(end) and end.time >= time { continue }
      floors[link.to] = Bound { time, source: start.source, via: link.from }
      is_settled = false
    }

    if is_settled { return floors }
  }
}

// The mirror image of `earliest`. Ceilings travel against the links, so it reads them last to
// first.
pub fn latest(links: [Link], known: [Bound?]) -> List<Bound?> {
  claim result.size == known.size
  claim every link in links { carries_ceiling(link, result) }

  claim every times: [Int] {
    if obeys(times, links) and is_below(times, known) { is_below(times, result) }
  }

  var ceilings = copy known
  loop {
    invariant ceilings.size == known.size
    invariant every times: [Int] {
      if obeys(times, links) and is_below(times, known) { is_below(times, ceilings) }
    }

    var is_settled = true
    for at, link in reverse links {
      invariant ceilings.size == known.size
      invariant if is_settled {
        every i in at..links.size { carries_ceiling(links[i], ceilings) }
      }

      invariant every times: [Int] {
        if obeys(times, links) and is_below(times, known) { is_below(times, ceilings) }
      }

      (from, to) = (ceilings[link.from], ceilings[link.to])
      end = to else continue
      time = end.time - link.gap
      if from is some(start) and start.time <= time { continue }
      ceilings[link.from] = Bound { time, source: end.source, via: link.to }
      is_settled = false
    }

    if is_settled { return ceilings }
  }
}

// The points that a bound came through, from `point` back to the one that it was given for.
pub fn trail(bounds: [Bound?], point: Size) -> List<Size> {
  var points: List<Size> = [point]
  while bounds[points[points.size - 1]] is some(bound) and bound.via is some(via) {
    points.push(via)
  }

  points
}

// Returns loops of links that would put a point after itself, each as the positions of its links.
// They share no point. It may not return every such loop, but returns none only if there's none.
pub fn impossible_loops(point_count: Size, links: [Link]) -> List<List<Size>> {
  var times = List.filled(point_count, Nanos(0)), raised_by = List<Size?>.filled(point_count, none)
  loop {
    var is_settled = true
    for at, link in links {
      time = times[link.from] + link.gap
      if time <= times[link.to] { continue }
      times[link.to] = time
      raised_by[link.to] = at
      is_settled = false
    }

    if is_settled { return [] }

    // Points can only have raised each other in a circle if the gaps add up to more than 0.
    loops = circles(links, raised_by)
    if not loops.is_empty() { return loops }
  }
}

// Follows `raised_by` back from every point, and returns the circles that this runs into.
fn circles(links: [Link], raised_by: [Size?]) -> List<List<Size>> {
  var reached_from = List<Size?>.filled(raised_by.size, none), found = List<List<Size>>()
  for start in 0..raised_by.size {
    var point: Size = start
    while reached_from[point] is none and raised_by[point] is some(at) {
      reached_from[point] = start
      point = links[at].from
    }

    if reached_from[point] == start { found.push(circle_through(point, links, raised_by)) }
  }

  found
}

fn circle_through(start: Size, links: [Link], raised_by: [Size?]) -> List<Size> {
  var circle = List<Size>(), point = start
  loop {
    at = raised_by[point] else panic("each point of a circle was raised")
    circle.push(at)
    point = links[at].from
    if point == start { return circle }
  }
}
