// The route that reports evidence which can't all be true.
import json { Json }
import server/http { Request, SignedIn }
import server/verbs { Verbs }
import ./access
import ./dating { Disagreement, Witness }
import ./history { EventView }
import ./parameters { Paging }
import ./state { database }
import ./timeline { Timeline }
import ./timing { Clash }

pub fn add_routes(edit router: http.Router<Text>) {
  router.with(history.limits, group => group.read("GET /clusters/:cluster/contradictions", list))
}

table Kind            | explanation: Str {
  message_loop        | "Each of these messages would have been received before it was sent."
  uptimes_disagree    | "These messages don't fit the uptimes of the boots that exchanged them."
  checks_disagree     | "These two clock checks can't both be right."
  check_after_posting | "By this clock check, an event happened after the service had received it."
}

// `set_aside` names what the timeline leaves out because of it.
data Contradiction { kind: Kind, events: List<Size>, by_ms: Int? = none, set_aside: List<Text> }

// Loops come first, then clashes and then disagreements. Only those on the page that's asked for
// are worked out, since tracing one may take a walk through the whole timeline.
fn nth(timeline: Timeline, position: Size) -> Contradiction {
  (loops, clashes) = (timeline.causality.loops[..], timeline.timing.clashes[..])
  if loops.get(position) is some(events) { return of_loop(timeline, events) }
  if clashes.get(position - loops.size) is some(clash) { return of_clash(timeline, clash) }
  of_clocks(timeline, timeline.dating.disagreements[position - loops.size - clashes.size])
}

fn of_loop(timeline: Timeline, events: [Size]) -> Contradiction {
  disputed = events.filter(at => timeline.causality.is_disputed[at])
  set_aside = disputed.map(at => "receipt {timeline.events[at].id}")
  Contradiction { kind: :message_loop, events, set_aside }
}

fn of_clash(timeline: Timeline, clash: Clash) -> Contradiction {
  ids = clash.boots.map(boot => timeline.events[timeline.timing.boots[boot].first].id)
  set_aside = ids.map(id => "uptimes of {id.computer}:{id.boot}")
  Contradiction { kind: :uptimes_disagree, events: clash.messages, set_aside }
}

fn of_clocks(timeline: Timeline, found: Disagreement) -> Contradiction {
  witnesses: List<Witness> = [:check(found.check), found.witness]
  set_aside = witnesses
    .filter(witness => timeline.dating.set_aside.has(witness))
    .map(witness => match witness {
      :check(at) => "clock check {timeline.events[at].id}"
      :service => "the service's clock"
    })

  Contradiction {
    kind: if found.witness is :service { :check_after_posting } else { :checks_disagree },
    events: timeline.events_involved(found.check, found.other, timeline.dating.trails),
    by_ms: Int((found.by_nanos + 999_999) / 1_000_000),
    set_aside,
  }
}

// One contradiction may involve every event of a cluster. `event_count` says how many it does.
const max_events_shown = 20

data EventPaging is http.Query { event_offset: Size = 0 }

data ContradictionView {
  kind: Kind,
  explanation: Text,
  by_ms: Int?,
  set_aside: List<Text>,
  event_count: Int,
  events: List<EventView>,
}

data Contradictions { total: Int, contradictions: List<ContradictionView>, next: Int? }
Contradictions is Json { writes_null = true }

fn list(
  caller: SignedIn<Text>,
  request: Request,
  cluster: Str,
  paging: Paging,
  event_paging: EventPaging,
) -> Contradictions {
  event_page = Paging { offset: event_paging.event_offset, limit: max_events_shown }
  database.read(request, state => {
    viewer = access.viewer_for(state, caller, cluster)
    timeline = history.timeline_for(state, viewer)
    total = timeline.contradiction_count()
    contradictions = paging.items_of(List<Size>.filled_by(total, at => at)).map(position => {
      found = nth(timeline, position)
      ContradictionView {
        kind: found.kind,
        explanation: found.kind.explanation,
        by_ms: found.by_ms,
        set_aside: found.set_aside,
        event_count: found.events.size,
        events: event_page.items_of(found.events)
          .map(at => history.view(state, viewer, timeline, at)),
      }
    })

    Contradictions { total, contradictions, next: paging.next(total) }
  })
}
