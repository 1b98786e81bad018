// Looks for impossible loops in one window of links after another. A window's points are numbered
// afresh, so that a search costs no more than the window's size calls for. Each point keeps its
// time from one window to the next, which leaves less to settle.
import ./loops { circles, run_agenda, Work, work_to_find_circles }
import ./network { Bound, Link, Nanos, raise_backward, raise_forward }

pub type Sweep {
  times: List<Nanos>,
  numbers: List<Size?>,  // Each point's number in the window, if it's in it.

  // These three are the window's, and go by those numbers.
  points: List<Size> = [],
  floors: List<Bound?> = [],
  links: List<Link> = [],
}

pub fn Sweep.new(point_count: Size) -> Sweep {
  Sweep { times: List.filled(point_count, 0), numbers: List.filled(point_count, none) }
}

pub fn Sweep.move_to(edit self, window: [Link]) {
  for number, point in @points {
    @times[point] = @floors[number]?.time else panic("every point began with a floor")
    @numbers[point] = none
  }

  @points.clear()
  @floors.clear()
  @links.clear()
  for link in window {
    from = @number(link.from)
    to = @number(link.to)
    @links.push(Link { from, to, gap: link.gap })
  }
}

fn Sweep.number(edit self, point: Size) -> Size {
  if @numbers[point] is some(number) { return number }
  @numbers[point] = @points.size
  @points.push(point)
  @floors.push(Bound { time: @times[point], source: 0 })
  @points.size - 1
}

// Returns some of the window's impossible loops, and none just if its links can all hold.
pub fn Sweep.find_loops(edit self, edit work: Work) -> List<List<Size>> {
  loops_from(edit @floors, @links, edit work).map(found => found.map(number => @points[number]))
}

// Gives each of the window's links a new gap, or removes it if that's none.
pub fn Sweep.loosen(edit self, new_gap: fn(Link) -> Int?) {
  var kept: Size = 0
  for at in 0..@links.size {
    Link { from, to, gap } = @links[at]
    loosened = new_gap(Link { from: @points[from], to: @points[to], gap }) else continue
    @links[kept] = Link { from, to, gap: loosened }
    kept += 1
  }

  @links.truncate(kept)
}

const turns_before_agenda = 8

// Unlike the whole search, this starts from a floor for each point, and stops at the first pass
// that shows a loop. That's far cheaper if it's asked again each time that some have been broken.
fn loops_from(edit floors: [Bound?], links: [Link], edit work: Work) -> List<List<Size>> {
  // The links that raised them may be gone.
  for edit floor in floors {
    if edit floor is some(bound) { bound.via = none }
  }

  loop {
    for _ in 0..turns_before_agenda {
      work += links.size * (2 + work_to_find_circles)
      if not raise_forward(edit floors, links) or not raise_backward(edit floors, links) {
        return []
      }

      loops = circles(floors)
      if not loops.is_empty() { return loops }
    }

    work += run_agenda(edit floors, links)
    loops = circles(floors)
    if not loops.is_empty() { return loops }
  }
}
