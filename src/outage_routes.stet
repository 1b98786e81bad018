// The routes that summarize outages.
import json { Json }
import server/http { Request, SignedIn }
import server/verbs { Verbs }
import ./access
import ./event { EventId }
import ./history
import ./outage { Outage, Silence }
import ./parameters { Paging, When }
import ./span { Inside, Span }
import ./state { database }
import ./timeline { Timeline }

pub fn add_routes(edit router: http.Router<Text>) {
  router.with(history.limits, group => {
    group.read("GET /clusters/:cluster/outages", list)
    group.read("GET /clusters/:cluster/shared-outages", list_shared)
  })
}

// `unreported_boots` counts the boot numbers in between that have no events.
data OutageView {
  computer: Text,
  last_event: EventId,
  next_event: EventId,
  was_shut_down: Bool,
  unreported_boots: Int,
  last_heard: Span,
  came_up: Span,
  silent_ms: Silence,
}

fn view(timeline: Timeline, outage: Outage) -> OutageView {
  (last, next) = (timeline.events[outage.last].id, timeline.events[outage.last + 1].id)
  OutageView {
    computer: last.computer,
    last_event: last,
    next_event: next,
    was_shut_down: outage.was_shut_down(timeline.events),
    unreported_boots: next.boot - last.boot - 1,
    last_heard: outage.last_heard,
    came_up: outage.came_up,
    silent_ms: outage.silence_ms(),
  }
}

data OutageInRange { inside: Inside, definitely_overlaps: Bool, outage: OutageView }

// `last_heard` is its latest event of all, which shows a computer that hasn't come back.
data ComputerSummary {
  computer: Text,
  definitely_inside: Int,
  possibly_inside: Int,
  definitely_overlapping: Int,
  silent_ms: Silence,
  last_heard: Span,
}

data Outages {
  computers: List<ComputerSummary>,
  outages: List<OutageInRange>,
  contradictions: Int,
  next: Int?,
}

Outages is Json { writes_null = true }

fn list(
  caller: SignedIn<Text>,
  request: Request,
  cluster: Str,
  when: When,
  paging: Paging,
) -> Outages {
  parameters.allow_only(request, ["from", "to", "limit", "offset"])
  range = when.range()
  database.read(request, state => {
    timeline = history.timeline_for(state, access.viewer_for(state, caller, cluster))
    found = outage.all_in(timeline).filter(each => each.extent().inside(range) is not :no)

    var last_events = Map<Text, Size>()
    for boot in timeline.timing.boots {
      last_events[timeline.events[boot.last].id.computer] = boot.last
    }

    computers = last_events.map((computer, last) => {
      own = found.filter(each => timeline.events[each.last].id.computer == computer)
      ComputerSummary {
        computer,
        definitely_inside: own.count(each => each.extent().inside(range) is :definitely),
        possibly_inside: own.count(each => each.extent().inside(range) is :possibly),
        definitely_overlapping: own.count(each => each.definitely_overlaps(range)),
        silent_ms: outage.total_silence_ms(own),
        last_heard: timeline.spans[last],
      }
    })

    in_order = found.sorted_by(each => timeline.sort_key(each.last + 1))
    outages = paging.items_of(in_order).map(each => OutageInRange {
      inside: each.extent().inside(range),
      definitely_overlaps: each.definitely_overlaps(range),
      outage: view(timeline, each),
    })

    Outages {
      computers,
      outages,
      contradictions: timeline.contradiction_count(),
      next: paging.next(in_order.size),
    }
  })
}

data SharedOutage { from: Moment, to: Moment, computers: List<Text> }

data SharedOutages { total: Int, outages: List<SharedOutage>, contradictions: Int, next: Int? }
SharedOutages is Json { writes_null = true }

fn list_shared(
  caller: SignedIn<Text>,
  request: Request,
  cluster: Str,
  when: When,
  paging: Paging,
) -> SharedOutages {
  parameters.allow_only(request, ["from", "to", "limit", "offset"])
  range = when.range()
  database.read(request, state => {
    timeline = history.timeline_for(state, access.viewer_for(state, caller, cluster))
    all = outage.all_in(timeline)
    found = outage.shared_windows(all, range)
    outages = paging.items_of(found).map(window => {
      silent = all.filter(each => each.covers(window))
      SharedOutage {
        from: window.from,
        to: window.to,
        computers: silent.map(each => timeline.events[each.last].id.computer),
      }
    })

    SharedOutages {
      total: found.size,
      outages,
      contradictions: timeline.contradiction_count(),
      next: paging.next(found.size),
    }
  })
}
