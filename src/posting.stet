// The route to which computers post their events.
import error
import json { Json }
import server/http { Request, Response, SignedIn }
import server/private_rows { Private }
import server/saved_state { Tx }
import server/verbs { Verbs }
import ./access { Poster }
import ./event { BootNumber, ErrorMs, EventId, Kind, KindName, MessageId, Name, Tie, UptimeMs }
import ./state { database, event_key, EventText, Report, SavedEvent, State }

pub const max_events_per_cluster = 200_000

pub fn add_routes(edit router: http.Router<Text>) {
  // A computer may lose power just after posting, so a busy server mustn't drop its request.
  options = http.Options { caller_kinds: ["team_key"], max_body: 4 << 20, slow: :finish }
  router.with(options, group => group.write("POST /events", post))
}

data NewEvent is Json {
  boot: BootNumber,
  uptime_ms: UptimeMs,
  kind: KindName = :log,
  text: EventText = "",
  message: MessageId?,
  from: Name?,
  time: Moment?,
  error_ms: ErrorMs?,
}

type NewEvents = List<NewEvent> where it.size <= 1_000, "can have at most 1,000 events"
data Batch is Json { events: NewEvents }

// `ids` has an id for each event of the batch, and `added` counts those that were new.
data Saved is Json { added: Int, ids: List<EventId> }

// Enough for a check whose time was cut to whole seconds.
const default_error_ms = 1_000

// Returns none unless it has just the fields that go with its kind.
fn NewEvent.full_kind(self) -> Kind? {
  match (@kind, @message, @from, @time, @error_ms) {
    (:log, none, none, none, none) => Kind.log
    (:failure, none, none, none, none) => Kind.failure
    (:shutdown, none, none, none, none) => Kind.shutdown
    (:sent, some(message), none, none, none) => Kind.sent(message)
    (:received, some(message), some(from), none, none) => Kind.received(from, message)
    (:clock_check, none, none, some(time), error_ms) =>
      Kind.clock_check(time, error_ms else default_error_ms)
    else => none
  }
}

fn post(caller: SignedIn<Text>, request: Request, batch: Batch) -> Response {
  database.write(request, caller, (state, tx) => {
    poster = access.poster_for(state, tx)
    saved = save(edit state, tx, poster, batch.events)
    if saved.added > 0 and state.events.count_under(poster.cluster_id()) > max_events_per_cluster {
      fail error.conflict(
        "the cluster is full, so its owner has to delete old events",
        code: "over_quota",
      )
    }

    http.json_of(200, saved)
  })
}

// A computer that never heard the reply will post its events again, perhaps in other batches. So an
// event that's already saved is skipped. Each saved one stands for just one of the batch, which
// keeps both copies of a line that was logged twice in one tick.
fn save(edit state: State, tx: Tx, poster: Poster, events: [NewEvent]) -> Saved {
  var saved = Saved { added: 0, ids: [] }, instants = Map<(BootNumber, UptimeMs), Instant>()
  for at, new in events {
    kind = error.check_field(
      "events[{at}].kind",
      new.full_kind(),
      "doesn't go with the event's other fields",
    )
    report = Report { kind, text: new.text }
    edit instant = instants.get_or_insert_by((new.boot, new.uptime_ms), () => {
      Instant(poster.reports_at(state, new.boot, new.uptime_ms))
    })

    repeated = instant.take_match(report)
    tie = repeated else instant.take_next_tie()
    id = EventId { computer: poster.computer, boot: new.boot, uptime_ms: new.uptime_ms, tie }
    if repeated is none {
      cluster = poster.cluster_id()
      state.events.insert(
        event_key(cluster, id),
        Private(cluster, SavedEvent { report, posted_at: tx.now }),
      )
      saved.added += 1
    }

    saved.ids.push(id)
  }

  saved
}

// One uptime of one boot. `unmatched` is what was saved there before and isn't yet in this batch.
type Instant { unmatched: List<(Tie, Report)>, next_tie: Int }

fn Instant.new(take saved: List<(Tie, Report)>) -> Instant {
  next_tie = if saved.last() is some((tie, _)) { tie + 1 } else { 0 }
  Instant { unmatched: saved, next_tie }
}

fn Instant.take_match(edit self, report: Report) -> Tie? {
  at = try @unmatched.find_where(((_, saved)) => saved == report)
  @unmatched.remove(at).0
}

fn Instant.take_next_tie(edit self) -> Tie {
  tie = Tie.of(@next_tie)
    else fail error.conflict("too many events have the same boot and uptime", code: "over_quota")
  @next_tie += 1
  tie
}
