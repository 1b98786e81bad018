// The routes by which an owner makes and withdraws rulings, and helpers read them.
import error
import json { Json }
import server/http { Request, Response, SignedIn }
import server/private_rows { Private }
import server/verbs { Verbs }
import ./access { Viewer }
import ./event { BootNumber, ErrorMs, EventId, Name }
import ./history
import ./ruling { Note, Ruling, Verdict }
import ./span { WritableTime }
import ./state { database, event_key, State }

const max_rulings = 1_000

pub fn add_routes(edit router: http.Router<Text>) {
  router.with(history.limits, group => {
    group.write("POST /clusters/:cluster/rulings", add)
    group.read("GET /clusters/:cluster/rulings", list)
  })

  router.write("DELETE /clusters/:cluster/rulings/:id", withdraw)
}

type KindName = distrust_clock | distrust_event | happened_at

data NewRuling is Json {
  kind: KindName,
  computer: Name?,
  boot: BootNumber?,
  event: EventId?,
  time: WritableTime?,
  error_ms: ErrorMs?,
  note: Note?,
}

// Returns none unless it has just the fields that go with its kind.
fn NewRuling.verdict(self) -> Verdict? {
  match (@kind, @computer, @boot, @event, @time, @error_ms) {
    (:distrust_clock, some(computer), boot, none, none, none) =>
      Verdict.distrust_clock(computer, boot)
    (:distrust_event, none, none, some(id), none, none) => Verdict.distrust_event(id)
    (:happened_at, none, none, some(id), some(time), error_ms) =>
      Verdict.happened_at(id, time, error_ms else event.default_error_ms)
    else => none
  }
}

data RulingView is Json {
  id: Text,
  kind: KindName,
  computer: Name? = none,
  boot: BootNumber? = none,
  event: EventId? = none,
  time: Moment? = none,
  error_ms: ErrorMs? = none,
  note: Note?,
  event_count: Int,
  set_aside: Bool,
}

table kind_of(verdict: Verdict) -> KindName {
  :distrust_clock(_, _) => :distrust_clock
  :distrust_event(_)    => :distrust_event
  :happened_at(_, _, _) => :happened_at
}

fn view(id: Str, saved: Ruling, event_count: Int, set_aside: Bool) -> RulingView {
  var shown = RulingView {
    id,
    kind: kind_of(saved.verdict),
    note: saved.note,
    event_count,
    set_aside,
  }

  match saved.verdict {
    :distrust_clock(computer, boot) => {
      shown.computer = computer
      shown.boot = boot
    }
    :distrust_event(named) => shown.event = named
    :happened_at(named, time, error_ms) => {
      shown.event = named
      shown.time = time
      shown.error_ms = error_ms
    }
  }

  shown
}

// How many saved events it applies to.
fn count_events(state: State, viewer: Viewer, verdict: Verdict) -> Int {
  :distrust_clock(computer, boot) = verdict else return 1
  var count = 0
  rows = state.events.all().under((viewer.cluster_id(), computer))
  for row in rows.from((viewer.cluster_id(), computer, boot else 0)) {
    if boot is some(only) and row.key().2 != only { break }
    stored = row.value()
    if viewer.open(stored).report.kind is :clock_check(_, _) { count += 1 }
  }

  count
}

// Fails unless the cluster has what it names, and that can be ruled on.
fn check_subject(state: State, owner: Viewer, verdict: Verdict) {
  match verdict {
    :distrust_clock(computer, _) => _ = owner.computer(state, computer)
    :distrust_event(id) => {
      stored = error.found(state.events.get(event_key(owner.cluster_id(), id)))
      if owner.open(stored).report.kind is not :clock_check(_, _) | :received(_, _) {
        fail error.bad_request("only a clock check or a receipt can be distrusted")
      }
    }
    :happened_at(id, _, _) => _ = error.found(state.events.get(event_key(owner.cluster_id(), id)))
  }
}

fn would_be_set_aside(state: State, viewer: Viewer, new: NewRuling) -> Bool {
  verdict = new.verdict() else return false
  :happened_at(id, _, _) = verdict else return false
  if not state.events.has(event_key(viewer.cluster_id(), id)) { return false }
  var rulings = viewer.rulings(state)
  rulings["new"] = Ruling { verdict, note: none }
  history.rulings_set_aside(state, viewer, rulings).has("new")
}

fn add(caller: SignedIn<Text>, request: Request, cluster: Str, new: NewRuling) -> Response {
  // This is too slow for a change, and a busy server may refuse it, so it comes before the write.
  set_aside = database.read(request, state => {
    would_be_set_aside(state, access.viewer_for(state, caller, cluster), new)
  })

  database.write(request, caller, (state, tx) => {
    owner = access.owner_for(state, tx, cluster)
    verdict = error.check_field("kind", new.verdict(), "doesn't go with the ruling's other fields")
    check_subject(state, owner, verdict)
    (wanted, event_count) =
      (Ruling { verdict, note: new.note }, count_events(state, owner, verdict))
    rulings = owner.rulings(state)
    for id, saved in rulings {
      if saved.is_same_as(wanted) {
        return http.json_of(200, view(id, saved, event_count, set_aside))
      }
    }

    if rulings.size >= max_rulings {
      fail error.conflict("the cluster has too many rulings", code: "over_quota")
    }

    id = tx.new_id()
    state.rulings.insert((cluster, id), Private(cluster, wanted))
    http.json_of(201, view(id, wanted, event_count, set_aside))
  })
}

data RulingList is Json { rulings: List<RulingView> }

fn list(caller: SignedIn<Text>, request: Request, cluster: Str) -> RulingList {
  database.read(request, state => {
    viewer = access.viewer_for(state, caller, cluster)
    all = viewer.rulings(state)
    set_aside = history.rulings_set_aside(state, viewer, all)

    // Many rulings may differ only in their notes, and a count may take a pass over the events.
    var counts = Map<Verdict, Int>(), rulings = List<RulingView>()
    for id, saved in all {
      count =
        counts.get_or_insert_by(saved.verdict, () => count_events(state, viewer, saved.verdict))
      rulings.push(view(id, saved, count, set_aside.has(id)))
    }

    RulingList { rulings }
  })
}

fn withdraw(caller: SignedIn<Text>, request: Request, cluster: Str, id: Str) -> Response {
  database.write(request, caller, (state, tx) => {
    _ = access.owner_for(state, tx, cluster)
    if not state.rulings.has((cluster, id)) { fail error.not_found() }
    state.rulings.remove((cluster, id))
    tx.allow_when_full()
    http.empty(204)
  })
}
