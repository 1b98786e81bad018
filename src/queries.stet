// The routes that ask about a cluster's timeline.
import error
import json { Json }
import server/http { Request, SignedIn }
import server/verbs { Verbs }
import ./access
import ./event { Name }
import ./history { EventView, ShownKind }
import ./span { Inside, Range }
import ./state { database }

pub fn add_routes(edit router: http.Router<Text>) {
  // Each of these works out the whole timeline.
  router.with(http.Options { cpu: 20s, memory: 512 << 20 }, group => {
    group.read("GET /clusters/:cluster/events", events_in_range)
  })
}

type PageSize = Int where 1 <= it <= 1_000
data Paging is http.Query { offset: Size = 0, limit: PageSize = 100 }

fn Paging.items_of<T>(self, all: [T]) -> [T] { all[min(@offset, all.size)..].first_items(@limit) }

// The offset of the next page, if there is one.
fn Paging.next(self, total: Size) -> Int? {
  if @offset + @limit < total { @offset + @limit } else { none }
}

data When is http.Query { from: Moment?, to: Moment? }

fn When.range(self) -> Range {
  if @from is some(from) and @to is some(to) and from >= to {
    fail error.bad_request("from has to be before to")
  }

  Range { from: @from, to: @to }
}

data Filter is http.Query { computer: Name?, kind: ShownKind? }

data EventInRange { inside: Inside, event: EventView }

// The counts are of all the pages, and no event is in both.
data EventsInRange {
  definitely_inside: Int,
  possibly_inside: Int,
  events: List<EventInRange>,
  next: Int?,
}

EventsInRange is Json { writes_null = true }

fn events_in_range(
  caller: SignedIn<Text>,
  request: Request,
  cluster: Str,
  when: When,
  filter: Filter,
  paging: Paging,
) -> EventsInRange {
  range = when.range()
  database.read(request, state => {
    viewer = access.viewer_for(state, caller, cluster)
    timeline = history.timeline_for(state, viewer)
    found = timeline.in_order().filter(at => {
      timeline.spans[at].inside(range) is not :no
        and (filter.computer is not some(name) or name == timeline.events[at].id.computer)
        and (filter.kind is not some(kind) or kind == history.shown_kind(timeline, at))
    })

    EventsInRange {
      definitely_inside: found.count(at => timeline.spans[at].inside(range) is :definitely),
      possibly_inside: found.count(at => timeline.spans[at].inside(range) is :possibly),
      events: paging.items_of(found).map(at => EventInRange {
        inside: timeline.spans[at].inside(range),
        event: history.view(state, viewer, timeline, at),
      }),
      next: paging.next(found.size),
    }
  })
}
