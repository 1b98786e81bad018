// Short ways to write events in tests.
import ./event { BootNumber, Counter, Event, EventId, Kind, Name, UptimeMs }

// An event on a computer whose counter doesn't drift, and counts whole milliseconds.
pub fn on(computer: Name, boot: BootNumber, uptime_ms: UptimeMs, take kind: Kind = :log) -> Event {
  Event {
    id: EventId { computer, boot, uptime_ms, tie: 0 },
    kind,
    counter: Counter { drift_ppm: 0, tick_ms: 1 },
    posted_by: none,
  }
}

// A time early in 1970, which keeps the numbers in tests small.
pub fn ms(since_1970: Int) -> Moment { Moment.from_ms(since_1970) }

// A clock check with no error.
pub fn exactly(since_1970: Int) -> Kind { :clock_check(ms(since_1970), 0) }
