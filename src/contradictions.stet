// The route that reports evidence which can't all be true.
import json { Json }
import server/http { Request, SignedIn }
import server/verbs { Verbs }
import ./access
import ./dating { Disagreement, Witness }
import ./history { EventView }
import ./parameters { Paging }
import ./state { database }
import ./timeline { Timeline }

pub fn add_routes(edit router: http.Router<Text>) {
  router.with(history.limits, group => group.read("GET /clusters/:cluster/contradictions", list))
}

table Kind            | explanation: Str {
  message_loop        | "Each of these messages would have been received before it was sent."
  uptimes_disagree    | "These messages don't fit the uptimes of the boots that exchanged them."
  checks_disagree     | "These two clock checks can't both be right."
  check_after_posting | "By this clock check, an event happened after the service had received it."
}

// `set_aside` names what the timeline leaves out because of it.
data Contradiction { kind: Kind, events: List<Size>, by_ms: Int? = none, set_aside: List<Text> }

fn all_in(timeline: Timeline) -> List<Contradiction> {
  loops = timeline.causality.loops.map(events => {
    disputed = events.filter(at => timeline.causality.is_disputed[at])
    set_aside = disputed.first_items(max_events_shown).map(at => "receipt {timeline.events[at].id}")
    Contradiction { kind: :message_loop, events, set_aside }
  })

  clashes = timeline.timing.clashes.map(clash => {
    ids = clash.boots.map(boot => timeline.events[timeline.timing.boots[boot].first].id)
    set_aside = ids.map(id => "uptimes of {id.computer}:{id.boot}")
    Contradiction { kind: :uptimes_disagree, events: clash.messages, set_aside }
  })

  loops + clashes + timeline.dating.disagreements.map(found => of_clocks(timeline, found))
}

fn of_clocks(timeline: Timeline, found: Disagreement) -> Contradiction {
  witnesses: List<Witness> = [:check(found.check), found.witness]
  set_aside = witnesses
    .filter(witness => timeline.dating.set_aside.has(witness))
    .map(witness => match witness {
      :check(at) => "clock check {timeline.events[at].id}"
      :service => "the service's clock"
    })

  Contradiction {
    kind: if found.witness is :service { :check_after_posting } else { :checks_disagree },
    events: Set.of([found.check, found.other]).keys(),
    by_ms: Int((found.by_nanos + 999_999) / 1_000_000),
    set_aside,
  }
}

// One contradiction may involve every event of a cluster. `event_count` says how many it does.
const max_events_shown = 20

data ContradictionView {
  kind: Kind,
  explanation: Text,
  by_ms: Int?,
  set_aside: List<Text>,
  event_count: Int,
  events: List<EventView>,
}

data Contradictions { total: Int, contradictions: List<ContradictionView>, next: Int? }
Contradictions is Json { writes_null = true }

fn list(caller: SignedIn<Text>, request: Request, cluster: Str, paging: Paging) -> Contradictions {
  database.read(request, state => {
    viewer = access.viewer_for(state, caller, cluster)
    timeline = history.timeline_for(state, viewer)
    found = all_in(timeline)
    contradictions = paging.items_of(found).map(each => ContradictionView {
      kind: each.kind,
      explanation: each.kind.explanation,
      by_ms: each.by_ms,
      set_aside: each.set_aside,
      event_count: each.events.size,
      events: each.events.first_items(max_events_shown)
        .map(at => history.view(state, viewer, timeline, at)),
    })

    Contradictions { total: found.size, contradictions, next: paging.next(found.size) }
  })
}
