// The route to which computers post their events.
import error
import json { Json }
import server/http { Request, Response, SignedIn }
import server/private_rows { Private }
import server/saved_state { Tx }
import server/verbs { Verbs }
import ./access { Poster }
import ./event { BootNumber, ErrorMs, EventId, Kind, KindName, MessageId, Name, Tie, UptimeMs }
import ./ordering
import ./span { WritableTime }
import ./state { database, event_key, EventText, Report, SavedEvent, State }

pub const max_events_per_cluster = 200_000

pub fn add_routes(edit router: http.Router<Text>) {
  // A computer may lose power just after posting, so a busy server mustn't drop its request.
  options = http.Options { caller_kinds: ["team_key"], max_body: 4 << 20, slow: :finish }
  router.with(options, group => group.write("POST /events", post))
}

data NewEvent is Json {
  boot: BootNumber,
  uptime_ms: UptimeMs,
  kind: KindName = :log,
  text: EventText = "",
  message: MessageId?,
  from: Name?,
  time: WritableTime?,
  error_ms: ErrorMs?,
}

type NewEvents = List<NewEvent> where it.size <= 1_000, "can have at most 1,000 events"
data Batch is Json { events: NewEvents }

// `ids` has an id for each event of the batch, and `added` counts those that were new.
data Saved is Json { added: Int, ids: List<EventId> }

// Returns none unless it has just the fields that go with its kind.
fn NewEvent.full_kind(self) -> Kind? {
  match (@kind, @message, @from, @time, @error_ms) {
    (:log, none, none, none, none) => Kind.log
    (:failure, none, none, none, none) => Kind.failure
    (:shutdown, none, none, none, none) => Kind.shutdown
    (:sent, some(message), none, none, none) => Kind.sent(message)
    (:received, some(message), some(from), none, none) => Kind.received(from, message)
    (:clock_check, none, none, some(time), error_ms) =>
      Kind.clock_check(time, error_ms else event.default_error_ms)
    else => none
  }
}

fn post(caller: SignedIn<Text>, request: Request, batch: Batch) -> Response {
  database.write(request, caller, (state, tx) => {
    poster = access.poster_for(state, tx)
    saved = save(edit state, tx, poster, batch.events)
    if saved.added > 0 and state.events.count_under(poster.cluster_id()) > max_events_per_cluster {
      fail error.conflict(
        "the cluster is full, so its owner has to delete old events",
        code: "over_quota",
      )
    }

    http.json_of(200, saved)
  })
}

// A computer that never heard the reply will post its events again, perhaps in other batches. So an
// event that's already saved is skipped.
fn save(edit state: State, tx: Tx, poster: Poster, events: [NewEvent]) -> Saved {
  var saved = Saved { added: 0, ids: [] }, reports = List<Report>()
  var instants = Map<(BootNumber, UptimeMs), List<Size>>()
  for at, new in events {
    kind = error.check_field(
      "events[{at}].kind",
      new.full_kind(),
      "doesn't go with the event's other fields",
    )
    (boot, uptime_ms) = (new.boot, new.uptime_ms)
    reports.push(Report { kind, text: new.text })
    saved.ids.push(EventId { computer: poster.computer, boot, uptime_ms, tie: 0 })
    instants.get_or_insert((boot, uptime_ms), []).push(at)
  }

  cluster = poster.cluster_id()
  for (boot, uptime_ms), positions in instants {
    batch = positions.map(at => reports[at])
    placed = ordering.place_batch(edit state, poster, boot, uptime_ms, batch, tx.now)
      else fail error.conflict("too many events have the same boot and uptime", code: "over_quota")
    for i, at in positions {
      saved.ids[at].tie = placed[i].tie
      if not placed[i].is_new { continue }
      state.events.insert(
        event_key(cluster, saved.ids[at]),
        Private(cluster, SavedEvent { report: reports[at], posted_at: tx.now, era: state.era }),
      )

      saved.added += 1
    }
  }

  saved
}
