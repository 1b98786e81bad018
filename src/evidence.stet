// Reads a cluster's rows into the list of events that a timeline is worked out from.
import ./access { Viewer }
import ./event { Event, EventId, Name }
import ./losses { Losses }
import ./ordering { Moves }
import ./state { State }

// They're in order (see `event.is_in_order`).
pub fn read_events(state: State, viewer: Viewer) -> List<Event> {
  var events = List<Event>()
  for (_, computer) in state.computers.all().under(viewer.cluster_id()).keys() {
    add_events_of(computer, state, viewer, edit events)
  }

  events
}

fn add_events_of(computer: Name, state: State, viewer: Viewer, edit events: List<Event>) {
  (counter, allowance) = (viewer.computer(state, computer).counter, clock_allowance(state, viewer))
  (moves, deleted) = (Moves(state, viewer, computer), Losses(state, viewer, computer))
  first = events.size
  for row in state.events.all().under((viewer.cluster_id(), computer)) {
    ((_, _, boot, uptime_ms, tie), stored) = (row.key(), row.value())
    saved = viewer.open(stored)
    id = EventId { computer, boot, uptime_ms, tie }
    posted_by = allowance.map(extra => moves.happened_by(id, saved.posted_at, counter) + extra)
    is_orphaned_resend = deleted.is_orphaned_resend(id)
    events.push(Event {
      id,
      kind: saved.report.kind,
      counter,
      posted_by,
      is_orphaned_resend,
      fingerprint: losses.fingerprint(saved.report),
      lost: deleted.lost_by(saved, state, viewer),
    })
  }

  moves.put_in_order(edit events[first..])
}

// How much later than its saved time a posting may really have been, if the service's clock is
// used. A saved time is cut to whole milliseconds, hence the extra one.
fn clock_allowance(state: State, viewer: Viewer) -> Duration? {
  viewer.cluster(state).server_clock_error_ms.map(ms => Duration.from_ms(ms + 1))
}
