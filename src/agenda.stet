// Decides which point's bound the solver carries along its links next. It's first come, first
// served, with Tarjan's improvement: when a point is raised, every point that took its bound from
// that one is about to be raised too, so it loses its turn until then.

// The points whose bounds are current form a tree, with each under the one that raised it. It's
// kept as a ring, in which each point is followed by all those below it.
data Place { depth: Size, before: Size, after: Size }

pub type Agenda {
  places: List<Place>,  // One for each point, and then the tree's root.
  is_current: List<Bool>,
  queue: Deque<Size>,
  is_queued: List<Bool>,
}

pub fn Agenda.new(point_count: Size) -> Agenda {
  Agenda {
    places: List.filled(point_count + 1, Place {
      depth: 0,
      before: point_count,
      after: point_count,
    }),
    is_current: List.filled(point_count, false),
    queue: Deque(),
    is_queued: List.filled(point_count, false),
  }
}

// Gives a point its first turn, unless it has been given one.
pub fn Agenda.add(edit self, point: Size) {
  if not @is_current[point] { @attach(point, @is_current.size) }
}

pub fn Agenda.next(edit self) -> Size? {
  while @queue.pop_front() is some(point) {
    @is_queued[point] = false
    if @is_current[point] { return point }
  }

  none
}

// Notes that `source` has raised `point`. Returns false if its own bound came from that point,
// since they'd then go on raising each other for ever.
pub fn Agenda.note_raise(edit self, point: Size, source: Size) -> Bool {
  if @is_current[point] { @detach(point) }
  if not @is_current[source] { return false }
  @attach(point, source)
  true
}

fn Agenda.attach(edit self, point: Size, parent: Size) {
  after = @places[parent].after
  @places[point] = Place { depth: @places[parent].depth + 1, before: parent, after }
  @places[parent].after = point
  @places[after].before = point
  @is_current[point] = true
  if not @is_queued[point] { @queue.push_back(point) }
  @is_queued[point] = true
}

// Takes a point and all those below it out of the tree.
fn Agenda.detach(edit self, point: Size) {
  top = @places[point]
  var after = point
  while after == point or @places[after].depth > top.depth {
    @is_current[after] = false
    after = @places[after].after
  }

  @places[top.before].after = after
  @places[after].before = top.before
}
