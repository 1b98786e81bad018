// What the two searches for impossible loops share, which are whole_search.stet and sweep.stet. A
// loop of links is impossible if its gaps add up to more than 0, since that would put a point after
// itself. Both searches raise floors until some points have raised each other in a circle, which
// can only happen on such a loop.
import ./network { Bound, Link }

// What a search cost, in visits to a link. Unlike the time that it took, that's always the same. It
// decides which search is used, so changing a cost here changes some clusters' answers.
pub type Work = Int

pub const work_to_find_circles = 5  // For each link.

// Setting an agenda up is costly, and it jumps about in memory, so its visits are slow too.
const work_per_agenda_link = 10
const work_per_agenda_visit = 40

pub fn run_agenda(edit floors: [Bound?], links: [Link]) -> Work {
  visits = network.raise_by_agenda(edit floors, links)
  links.size * work_per_agenda_link + visits * work_per_agenda_visit
}

// Follows `via` back from every point, and returns the circles that this runs into.
pub fn circles(floors: [Bound?]) -> List<List<Size>> {
  var reached_from = List<Size?>.filled(floors.size, none), found = List<List<Size>>()
  for start in 0..floors.size {
    var point: Size = start
    while reached_from[point] is none and floors[point]?.via is some(via) {
      reached_from[point] = start
      point = via
    }

    if reached_from[point] == start { found.push(circle_through(point, floors)) }
  }

  found
}

fn circle_through(start: Size, floors: [Bound?]) -> List<Size> {
  var circle = List<Size>(), point = start
  loop {
    point = floors[point]?.via else panic("each point of a circle was raised")
    circle.push(point)
    if point == start { return circle.reversed() }
  }
}
