// The routes that ask about a cluster's timeline.
import error
import json { Json }
import server/http { Request, SignedIn }
import server/verbs { Verbs }
import ./access
import ./event { EventId, Name }
import ./history { EventView, ShownKind }
import ./parameters { Paging, When }
import ./precedence { Reason }
import ./span { Inside }
import ./state { database }
import ./timeline { Timeline }

pub fn add_routes(edit router: http.Router<Text>) {
  router.with(history.limits, group => {
    group.read("GET /clusters/:cluster/events", events_in_range)
    group.read("GET /clusters/:cluster/events/:id/preceding", preceding)
  })
}

data Filter is http.Query { computer: Name?, kind: ShownKind? }

fn Filter.passes(self, timeline: Timeline, at: Size) -> Bool {
  (@computer is not some(name) or name == timeline.events[at].id.computer)
    and (@kind is not some(kind) or kind == history.shown_kind(timeline, at))
}

data EventInRange { inside: Inside, event: EventView }

// The counts are of all the pages, and no event is in both.
data EventsInRange {
  definitely_inside: Int,
  possibly_inside: Int,
  events: List<EventInRange>,
  contradictions: Int,
  next: Int?,
}

EventsInRange is Json { writes_null = true }

fn events_in_range(
  caller: SignedIn<Text>,
  request: Request,
  cluster: Str,
  when: When,
  filter: Filter,
  paging: Paging,
) -> EventsInRange {
  range = when.range()
  database.read(request, state => {
    viewer = access.viewer_for(state, caller, cluster)
    timeline = history.timeline_for(state, viewer)
    found = timeline.in_order().filter(at => {
      timeline.spans[at].inside(range) is not :no and filter.passes(timeline, at)
    })

    EventsInRange {
      definitely_inside: found.count(at => timeline.spans[at].inside(range) is :definitely),
      possibly_inside: found.count(at => timeline.spans[at].inside(range) is :possibly),
      events: paging.items_of(found).map(at => EventInRange {
        inside: timeline.spans[at].inside(range),
        event: history.view(state, viewer, timeline, at),
      }),
      contradictions: timeline.contradiction_count(),
      next: paging.next(found.size),
    }
  })
}

data EarlierEvent { because: Reason, at_least_ms_before: Int, event: EventView }

data Preceding {
  of: EventView,
  total: Int,
  events: List<EarlierEvent>,
  contradictions: Int,
  next: Int?,
}

Preceding is Json { writes_null = true }

fn preceding(
  caller: SignedIn<Text>,
  request: Request,
  cluster: Str,
  id: EventId,
  filter: Filter,
  paging: Paging,
) -> Preceding {
  database.read(request, state => {
    viewer = access.viewer_for(state, caller, cluster)
    timeline = history.timeline_for(state, viewer)
    target = error.found(timeline.find(id))
    found =
      precedence.predecessors(timeline, target).filter(each => filter.passes(timeline, each.at))
    Preceding {
      of: history.view(state, viewer, timeline, target),
      total: found.size,
      events: paging.items_of(found).map(each => EarlierEvent {
        because: each.reason,
        at_least_ms_before: each.lead_ms,
        event: history.view(state, viewer, timeline, each.at),
      }),
      contradictions: timeline.contradiction_count(),
      next: paging.next(found.size),
    }
  })
}
