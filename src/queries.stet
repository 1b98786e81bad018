// The routes that ask about a cluster's timeline.
import error
import json { Json }
import server/http { Request, SignedIn }
import server/verbs { Verbs }
import ./access { Viewer }
import ./event { EventId, Name }
import ./history { EventView, ShownKind }
import ./honesty { Reality }
import ./parameters { Paging, When }
import ./precedence { Reason }
import ./span { Inside, Range }
import ./state { database, State }
import ./timeline { could_be, Timeline }

pub fn add_routes(edit router: http.Router<Text>) {
  router.with(history.limits, group => {
    group.read("GET /clusters/:cluster/events", events_in_range)
    group.read("GET /clusters/:cluster/events/:id/preceding", preceding)
  })
}

// An empty `computer` is `some(none)`.
data Filter is http.Query { computer: Name??, kind: ShownKind? }

// This takes a Viewer so that a stranger can't learn which names a cluster has.
fn Filter.check_computer(self, state: State, viewer: Viewer) {
  given = @computer else return
  if given is some(name) and state.computers.has((viewer.cluster_id(), name)) { return }
  fail parameters.refusal("computer", "isn't one of the cluster's computers")
}

fn Filter.passes(self, timeline: Timeline, at: Size) -> Bool {
  (@computer is not some(name) or name == timeline.events[at].id.computer)
    and (@kind is not some(kind) or kind == history.shown_kind(timeline, at))
}

// The positions of the events that may be inside a range, in the order that they're listed.
data Selection { found: List<Size>, definitely: Int, possibly: Int }

fn select(timeline: Timeline, range: Range, filter: Filter) -> Selection {
  // If the evidence that's used is true, the number of events that really happened in the range is
  // at least the definite count, and at most the two together.
  claim every reality: Reality {
    if could_be(reality, timeline.events, timeline.dating) {
      really = range_list(0, timeline.events.size)
        .count(at => is_really_in(range, filter, timeline, reality, at))
      result.definitely <= really <= result.definitely + result.possibly
    }
  }

  claim result.definitely + result.possibly == result.found.size

  var selection = Selection { found: [], definitely: 0, possibly: 0 }
  in_order = timeline.in_order()
  for done, at in in_order {
    invariant every reality: Reality {
      if could_be(reality, timeline.events, timeline.dating) {
        so_far =
          in_order[..done].count(each => is_really_in(range, filter, timeline, reality, each))
        selection.definitely <= so_far <= selection.definitely + selection.possibly
      }
    }

    if not filter.passes(timeline, at) { continue }
    match timeline.spans[at].inside(range) {
      :definitely => selection.definitely += 1
      :possibly => selection.possibly += 1
      :no => continue
    }

    selection.found.push(at)
  }

  selection
}

spec fn is_really_in(
  range: Range,
  filter: Filter,
  timeline: Timeline,
  reality: Reality,
  at: Int,
) -> Bool {
  0 <= at < min(reality.of.size, timeline.events.size)
    and range.has(reality.of[at].happened)
    and filter.passes(timeline, at)
}

data EventInRange { inside: Inside, event: EventView }

// The counts are of all the pages, and no event is in both.
data EventsInRange {
  definitely_inside: Int,
  possibly_inside: Int,
  events: List<EventInRange>,
  contradictions: Int,
  next: Int?,
}

EventsInRange is Json { writes_null = true }

fn events_in_range(
  caller: SignedIn<Text>,
  request: Request,
  cluster: Str,
  when: When,
  filter: Filter,
  paging: Paging,
) -> EventsInRange {
  parameters.allow_only(request, ["from", "to", "computer", "kind", "limit", "offset"])
  range = when.range()
  database.read(request, state => {
    viewer = access.viewer_for(state, caller, cluster)
    filter.check_computer(state, viewer)
    timeline = history.timeline_for(state, viewer)
    Selection { found, definitely, possibly } = select(timeline, range, filter)
    EventsInRange {
      definitely_inside: definitely,
      possibly_inside: possibly,
      events: paging.items_of(found).map(at => EventInRange {
        inside: timeline.spans[at].inside(range),
        event: history.view(state, viewer, timeline, at),
      }),
      contradictions: timeline.contradiction_count(),
      next: paging.next(found.size),
    }
  })
}

data EarlierEvent { because: Reason, at_least_ms_before: Int, event: EventView }

data Preceding {
  of: EventView,
  total: Int,
  events: List<EarlierEvent>,
  contradictions: Int,
  next: Int?,
}

Preceding is Json { writes_null = true }

fn preceding(
  caller: SignedIn<Text>,
  request: Request,
  cluster: Str,
  id: EventId,
  filter: Filter,
  paging: Paging,
) -> Preceding {
  parameters.allow_only(request, ["computer", "kind", "limit", "offset"])
  database.read(request, state => {
    viewer = access.viewer_for(state, caller, cluster)
    filter.check_computer(state, viewer)
    timeline = history.timeline_for(state, viewer)
    target = error.found(timeline.find(id))
    found =
      precedence.predecessors(timeline, target).filter(each => filter.passes(timeline, each.at))
    Preceding {
      of: history.view(state, viewer, timeline, target),
      total: found.size,
      events: paging.items_of(found).map(each => EarlierEvent {
        because: each.reason,
        at_least_ms_before: each.lead_ms,
        event: history.view(state, viewer, timeline, each.at),
      }),
      contradictions: timeline.contradiction_count(),
      next: paging.next(found.size),
    }
  })
}
