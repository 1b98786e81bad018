// Short ways to write events in tests.
import ./event { BootNumber, Counter, Event, EventId, Kind, Name, UptimeMs }

// An event on a computer whose counter doesn't drift, and counts whole milliseconds.
pub fn on(computer: Name, boot: BootNumber, uptime_ms: UptimeMs, take kind: Kind = :log) -> Event {
  Event {
    id: EventId { computer, boot, uptime_ms, tie: 0 },
    kind,
    counter: Counter { drift_ppm: 0, tick_ms: 1 },
    posted_by: none,
  }
}
