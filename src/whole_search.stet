// Searches all of a network at once, for times that its links allow, or else for impossible loops.
import ./loops { circles, run_agenda, Work, work_to_find_circles }
import ./network { allows, Bound, by_stretches, Link, Nanos, raise_by_stretches, raise_forward }

// Either a time for each point that the links allow, counted from no particular date, or loops of
// links that would put a point after itself. Each loop is its points in the links' order. They
// share no point, and there may be others.
pub type Schedule = possible(List<Nanos>) | impossible(List<List<Size>>)

// Adds what it cost to `work`.
pub fn schedule(point_count: Size, links: [Link], edit work: Work) -> Schedule {
  claim if result is :possible(times) { allows(links, times) }

  var floors = raised_from_zero(point_count, links, edit work)
  loop {
    work += links.size * work_to_find_circles
    loops = circles(floors)
    if not loops.is_empty() { return :impossible(loops) }
    if not raise_forward(edit floors, links) {
      return :possible(
        floors.map(floor => floor?.time else panic("every point began with a floor"))
      )
    }

    work += run_agenda(edit floors, links)
    work += raise_by_stretches(edit floors, links)
  }
}

// What `raise_by_stretches` makes of floors that are all 0. Searching for loops spends most of its
// time here, and plain Ints are nearly twice as fast, so this uses them unless a time won't fit.
fn raised_from_zero(point_count: Size, links: [Link], edit work: Work) -> List<Bound?> {
  var times = List<Int>.filled(point_count, 0), vias = List<Size>.filled(point_count, 0)
  work += by_stretches(
    links,
    (stretch, is_forward) => raise_ints(edit times, edit vias, stretch, is_forward),
  )
  if times.has(Int.max_value()) {
    var floors = List<Bound?>.filled(point_count, Bound { time: 0, source: 0 })
    work += raise_by_stretches(edit floors, links)
    return floors
  }

  List<Bound?>.filled_by(point_count, point => Bound {
    time: times[point],
    source: 0,
    via: if times[point] > 0 { vias[point] } else { none },
  })
}

fn raise_ints(edit times: [Int], edit vias: [Size], links: [Link], is_forward: Bool) -> Bool {
  var has_raised = false
  if is_forward {
    for link in links {
      if raise_int(edit times, edit vias, link) { has_raised = true }
    }
  } else {
    for link in reverse links {
      if raise_int(edit times, edit vias, link) { has_raised = true }
    }
  }

  has_raised
}

// A time that won't fit stays at the largest Int, where the caller will see it.
inline fn raise_int(edit times: [Int], edit vias: [Size], link: Link) -> Bool {
  time = times[link.from].checked_add(link.gap) else Int.max_value()
  if times[link.to] >= time { return false }
  times[link.to] = time
  vias[link.to] = link.from
  true
}
