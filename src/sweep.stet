// The quick search for clashes. One impossible loop can hide all the others that are searched with
// it, so this looks at a few links at a time, and then at more and more, until it looks at them
// all.
import ./causality { Causality }
import ./event { Event }
import ./layout { Layout }
import ./loops { circles, run_agenda, Work, work_to_find_circles }
import ./network { Bound, Link, Nanos, raise_backward, raise_forward }

const first_window_size = 1_024
const window_growth = 4

// A layout with no clash left, and what finding them cost.
pub data Swept { layout: Layout, work: Work }

pub fn set_aside_clashes(take layout: Layout, events: [Event], causality: Causality) -> Swept {
  proved require layout.describes(events) and causality.describes(events)
  claim result.layout.describes(events)

  var window = Window(layout.point_count()), size = first_window_size, work = 0
  loop {
    links = layout.links(events, causality)
    for chunk in links.chunks(size) {
      window.move_to(chunk)
      loop {
        window.loosen(link => layout.gap_now(link))
        found = window.find_loops(edit work)
        if found.is_empty() { break }
        layout.break_loops(found, causality)
      }
    }

    if size >= links.size { return Swept { layout, work } }
    size *= window_growth
  }
}

// The links that are being searched. Their points are numbered afresh, so that a search costs no
// more than the window's size calls for. Each point keeps its time when the window moves on, which
// leaves less to settle.
type Window {
  times: List<Nanos>,
  numbers: List<Size?>,  // Each point's number in the window, if it's in it.

  // These three are the window's, and go by those numbers.
  points: List<Size> = [],
  floors: List<Bound?> = [],
  links: List<Link> = [],
}

fn Window.new(point_count: Size) -> Window {
  Window { times: List.filled(point_count, 0), numbers: List.filled(point_count, none) }
}

fn Window.move_to(edit self, window: [Link]) {
  for number, point in @points {
    @times[point] = @floors[number]?.time else panic("every point began with a floor")
    @numbers[point] = none
  }

  @points.clear()
  @floors.clear()
  @links.clear()
  for link in window {
    from = @number(link.from)
    to = @number(link.to)
    @links.push(Link { from, to, gap: link.gap })
  }
}

fn Window.number(edit self, point: Size) -> Size {
  if @numbers[point] is some(number) { return number }
  @numbers[point] = @points.size
  @points.push(point)
  @floors.push(Bound { time: @times[point], source: 0 })
  @points.size - 1
}

// Returns some of the window's impossible loops, and none just if its links can all hold.
fn Window.find_loops(edit self, edit work: Work) -> List<List<Size>> {
  loops_from(edit @floors, @links, edit work).map(found => found.map(number => @points[number]))
}

// Gives each of the window's links a new gap, or removes it if that's none.
fn Window.loosen(edit self, new_gap: fn(Link) -> Int?) {
  var kept: Size = 0
  for at in 0..@links.size {
    Link { from, to, gap } = @links[at]
    loosened = new_gap(Link { from: @points[from], to: @points[to], gap }) else continue
    @links[kept] = Link { from, to, gap: loosened }
    kept += 1
  }

  @links.truncate(kept)
}

const turns_before_agenda = 8

// Unlike the whole search, this starts from a floor for each point, and stops at the first pass
// that shows a loop. That's far cheaper if it's asked again each time that some have been broken.
fn loops_from(edit floors: [Bound?], links: [Link], edit work: Work) -> List<List<Size>> {
  // The links that raised them may be gone.
  for edit floor in floors {
    if edit floor is some(bound) { bound.via = none }
  }

  loop {
    for _ in 0..turns_before_agenda {
      work += links.size * (2 + work_to_find_circles)
      if not raise_forward(edit floors, links) or not raise_backward(edit floors, links) {
        return []
      }

      loops = circles(floors)
      if not loops.is_empty() { return loops }
    }

    work += run_agenda(edit floors, links)
    loops = circles(floors)
    if not loops.is_empty() { return loops }
  }
}
