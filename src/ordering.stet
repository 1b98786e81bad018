// The order of one computer's saved events. They go by boot, then by uptime, and then by place.
//
// An event's tie names it and never changes, so keys can't show that a batch has put a new event
// before a saved one. An event's place is therefore its move's, or else its tie. placing.stet
// chooses the places, and only this module records moves and says what they mean.
import server/private_rows { Private }
import ./access { Poster, Viewer }
import ./event { BootNumber, Counter, Event, EventId, Name, Place, Tie, UptimeMs }
import ./placing { Kept, Spot }
import ./state { EventKey, Move, Report, State }

fn place_of(tie: Tie, move: Move?) -> Place { move?.place else tie }

// Sorts one computer's events in the order that they happened.
pub type Order = (BootNumber, UptimeMs, Place)

pub fn order_of(state: State, viewer: Viewer, key: EventKey) -> Order {
  (_, _, boot, uptime_ms, tie) = key
  (boot, uptime_ms, place_of(tie, state.moves.get(key).map(stored => copy viewer.open(stored))))
}

// All of one computer's moves, which saves a query from asking the store about each event.
pub type Moves { by_event: Map<(BootNumber, UptimeMs, Tie), Move> }

pub fn Moves.new(state: State, viewer: Viewer, computer: Name) -> Moves {
  rows = state.moves.all().under((viewer.cluster_id(), computer)).to_list()
  by_event = Map.of(rows, (((_, _, boot, uptime_ms, tie), stored)) => {
    ((boot, uptime_ms, tie), copy viewer.open(stored))
  })

  Moves { by_event }
}

fn Moves.get(self, id: EventId) -> Move? { @by_event.get((id.boot, id.uptime_ms, id.tie)) }

// Takes the computer's events from the order of their keys to the order that they happened.
pub fn Moves.put_in_order(self, edit events: [Event]) {
  if @by_event.is_empty() { return }
  events.sort_by(each => (each.id.boot, each.id.uptime_ms, place_of(each.id.tie, @get(each.id))))
}

// When an event had happened by, on the service's clock. A moved one may have been taken for a
// later copy of its line, which hadn't happened when the first was posted. But the two have one
// uptime, so they're at most a tick apart.
pub fn Moves.happened_by(self, id: EventId, posted_at: Moment, counter: Counter) -> Moment {
  moved_at = @get(id)?.posted_at else return posted_at
  longest_tick_ms = (counter.tick_ms * (1_000_000 + counter.drift_ppm)).ceil_div(1_000_000)
  min(moved_at, posted_at + Duration.from_ms(longest_tick_ms))
}

pub data Placed { tie: Tie, is_new: Bool }

// Fits a batch's events of one boot and uptime among the saved ones, and records the moves that
// this takes. The caller saves the events that are new. Returns none if there's no room.
pub fn place_batch(
  edit state: State,
  poster: Poster,
  boot: BootNumber,
  uptime_ms: UptimeMs,
  batch: [Report],
  posted_at: Moment,
) -> List<Placed>? {
  kept = kept_at(state, poster, boot, uptime_ms)
  old_places = Map.of(kept, each => (each.tie, each.place))
  cluster = poster.cluster_id()
  var placed = List<Placed>()
  for spot in try placing.spots_for(batch, kept) {
    Spot { tie, place } = spot
    if place != (old_places.get(tie) else place_of(tie, none)) {
      key: EventKey = (cluster, poster.computer, boot, uptime_ms, tie)
      state.moves.put(key, Private(cluster, Move { place, posted_at }))
    }

    placed.push(Placed { tie, is_new: not old_places.has(tie) })
  }

  placed
}

// A computer's saved events with this boot and uptime, in their order.
fn kept_at(state: State, poster: Poster, boot: BootNumber, uptime_ms: UptimeMs) -> List<Kept> {
  var kept = List<Kept>()
  for own in take poster.own_events(state, boot, uptime_ms) {
    kept.push(Kept { tie: own.tie, place: place_of(own.tie, own.move), report: own.report })
  }

  kept.sort_by(each => each.place)
  kept
}
