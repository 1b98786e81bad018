// The route that reports evidence which can't all be true.
import json { Json }
import server/http { Request, SignedIn }
import server/verbs { Verbs }
import ./access
import ./dating { Miss, Witness }
import ./hearing { Dispute }
import ./history { EventView }
import ./layout { Clash }
import ./network { Nanos, Trails }
import ./parameters { Paging }
import ./state { database }
import ./timeline { Finding, Timeline }

pub fn add_routes(edit router: http.Router<Text>) {
  router.with(history.limits, group => group.read("GET /clusters/:cluster/contradictions", list))
}

table Kind            | explanation: Str {
  message_loop        | "Each of these messages would have been received before it was sent."
  uptimes_disagree    | "These messages don't fit the uptimes of the boots that exchanged them."
  rulings_disagree    | "These two stated times can't both be right."
  overruled           | "This clock can't be right if the stated time is."
  checks_disagree     | "These two clock checks can't both be right."
  check_after_posting | "By this clock check, an event happened after the service had received it."
}

// `set_aside` names what the timeline leaves out because of it.
data Contradiction { kind: Kind, events: List<Size>, by_ms: Int? = none, set_aside: List<Text> }

// Tracing one may take a walk through the whole timeline, so this is only for those on the page.
fn describe(timeline: Timeline, finding: Finding) -> Contradiction {
  match finding {
    :message_loop(events) => of_loop(timeline, events)
    :clash(clash) => of_clash(timeline, clash)
    :dispute(dispute) => of_dispute(timeline, dispute)
    :overruling(miss) => of_miss(timeline, :overruled, miss, timeline.hearing.overruling_trails)
    :disagreement(miss) => of_clocks(timeline, miss)
  }
}

fn of_loop(timeline: Timeline, events: [Size]) -> Contradiction {
  disputed = events.filter(at => timeline.causality.is_disputed[at])
  set_aside = disputed.map(at => "receipt {timeline.events[at].id}")
  Contradiction { kind: :message_loop, events, set_aside }
}

fn of_clash(timeline: Timeline, clash: Clash) -> Contradiction {
  ids = clash.boots.map(boot => timeline.events[timeline.timing.boots[boot].first].id)
  set_aside = ids.map(id => "uptimes of {id.computer}:{id.boot}")
  Contradiction { kind: :uptimes_disagree, events: clash.messages, set_aside }
}

fn of_dispute(timeline: Timeline, found: Dispute) -> Contradiction {
  Contradiction {
    ..of_miss(timeline, :rulings_disagree, found.miss, timeline.hearing.dispute_trails),
    set_aside: ["ruling {found.first}", "ruling {found.second}"],
  }
}

fn of_clocks(timeline: Timeline, miss: Miss) -> Contradiction {
  kind: Kind = if miss.early.kind is :posting { :check_after_posting } else { :checks_disagree }
  of_miss(timeline, kind, miss, timeline.dating.trails)
}

// `trails` are those of the bounds that showed the miss.
fn of_miss(timeline: Timeline, kind: Kind, miss: Miss, trails: Trails) -> Contradiction {
  unused = miss.witnesses().filter(clock => timeline.dating.set_aside.has(clock))
  Contradiction {
    kind,
    events: timeline.events_involved(miss.late.at, miss.early.at, trails),
    by_ms: ms_rounded_up(miss.by_nanos),
    set_aside: unused.map(clock => name_of(timeline, clock)),
  }
}

fn name_of(timeline: Timeline, clock: Witness) -> Text {
  match clock {
    :check(at) => "clock check {timeline.events[at].id}"
    :service => "the service's clock"
  }
}

fn ms_rounded_up(nanos: Nanos) -> Int { Int((nanos + 999_999) / 1_000_000) }

// One contradiction may involve every event of a cluster. `event_count` says how many it does.
const max_events_shown = 20

data EventPaging is http.Query { event_offset: Size = 0 }

data ContradictionView {
  kind: Kind,
  explanation: Text,
  by_ms: Int?,
  set_aside: List<Text>,
  event_count: Int,
  events: List<EventView>,
}

data Contradictions { total: Int, contradictions: List<ContradictionView>, next: Int? }
Contradictions is Json { writes_null = true }

fn list(
  caller: SignedIn<Text>,
  request: Request,
  cluster: Str,
  paging: Paging,
  event_paging: EventPaging,
) -> Contradictions {
  parameters.allow_only(request, ["limit", "offset", "event_offset"])
  event_page = Paging { offset: event_paging.event_offset, limit: max_events_shown }
  database.read(request, state => {
    viewer = access.viewer_for(state, caller, cluster)
    timeline = history.timeline_for(state, viewer)
    findings = timeline.findings()
    contradictions = paging.items_of(findings).map(finding => {
      found = describe(timeline, finding)
      ContradictionView {
        kind: found.kind,
        explanation: found.kind.explanation,
        by_ms: found.by_ms,
        set_aside: found.set_aside,
        event_count: found.events.size,
        events: event_page.items_of(found.events)
          .map(at => history.view(state, viewer, timeline, at)),
      }
    })

    Contradictions { total: findings.size, contradictions, next: paging.next(findings.size) }
  })
}
