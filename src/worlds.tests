// Makes up a cluster's true history, and the events that its computers would honestly report.
import random
import ./event { Counter, Event, EventId, Kind }

// For each event, when it really happened, when its counter reached its uptime, and when its boot
// started.
pub data World {
  events: List<Event>,
  true_nanos: List<Int>,
  counted_nanos: List<Int>,
  boot_nanos: List<Int>,
}

// The second of March 2027, which is the day after a scene starts. No history lasts 24 hours.
pub const first_ms = 1_803_945_600_000

// `nanos_per_ms` is how long its counter really takes to count a millisecond.
data Computer { name: Text, counter: Counter, nanos_per_ms: Int, boot: Int, started_at: Int }

fn new_computer(name: Str, edit rng: random.Rng, now: Int) -> Computer {
  counter = Counter {
    drift_ppm: [0, 500, 100_000][rng.below(3)],
    tick_ms: [1, 10, 1_000][rng.below(3)],
  }

  drift = counter.drift_ppm * (rng.below(3) - 1)  // The extremes are the likeliest to show a slip.
  Computer { name, counter, nanos_per_ms: 1_000_000 + drift, boot: 0, started_at: now }
}

fn Computer.uptime_ms(self, now: Int) -> Int {
  counted = (now - @started_at) / @nanos_per_ms
  counted - counted % @counter.tick_ms
}

fn Computer.reboot(edit self, edit rng: random.Rng, now: Int) {
  @boot += 1 + rng.below(2)
  @started_at = now
}

fn pause(edit rng: random.Rng) -> Int {
  rng.below([1, 300_000, 20_000_000, 90_000_000_000][rng.below(4)])
}

pub fn honest_world(seed: Int, steps: Int) -> World {
  var rng = random.new(seed), now = first_ms * 1_000_000
  var computers = List<Computer>()
  for name in ["a", "b", "c"] { computers.push(new_computer(name, edit rng, now)) }
  var sent = List<(Text, Text)>(), happened = List<(Event, Int, Computer)>()
  for step in 0..steps {
    now += pause(edit rng)
    if rng.below(20) == 0 {
      // A power cut, from which they come back one by one.
      for edit computer in computers {
        now += pause(edit rng)
        computer.reboot(edit rng, now)
      }
    }

    edit computer = computers[rng.below(3)]
    var kind = Kind.log
    match rng.below(15) {
      0 => {
        computer.reboot(edit rng, now)
        continue
      }
      1 | 9..=10 => {
        error_ms = 1 + rng.below(50)
        off_ms = rng.below(2 * error_ms) - error_ms + 1
        kind = :clock_check(Moment.from_ms(now / 1_000_000 + off_ms), error_ms)
      }
      2..=4 => {
        kind = :sent("{step}")
        sent.push((computer.name, "{step}"))
      }
      5..=8 => if rng.choice(sent.last_items(3)) is some((from, message)) {
        kind = :received(from, message)
      }
      11 => if sent.last_where(((from, _)) => from == computer.name) is some((_, again)) {
        kind = :sent(again)
      }
      12 => kind = if rng.below(2) == 0 { :shutdown } else { :failure }
      else => {}
    }

    id = EventId {
      computer: computer.name,
      boot: computer.boot,
      uptime_ms: computer.uptime_ms(now),
      tie: step,
    }

    posted_by = Moment.from_ms((now + pause(edit rng)) / 1_000_000 + 1)
    is_posting_known = rng.below(4) == 0
    happened.push(
      (
        Event {
          id,
          kind,
          counter: computer.counter,
          posted_by: if is_posting_known { posted_by } else { none },
        },
        now,
        computer,
      )
    )
  }

  happened.sort_by(((reported, _, _)) => reported.id)
  World {
    events: happened.map(((reported, _, _)) => reported),
    true_nanos: happened.map(((_, at, _)) => at),
    counted_nanos: happened.map(((reported, _, on)) => {
      on.started_at + reported.id.uptime_ms * on.nanos_per_ms
    }),
    boot_nanos: happened.map(((_, _, on)) => on.started_at),
  }
}

// The same events, with some of their uptimes, boots and dates scrambled.
pub fn garbled_events(seed: Int, steps: Int) -> List<Event> {
  var rng = random.stream(seed, 1), events = honest_world(seed, steps).events
  for edit each in events {
    match rng.below(12) {
      0 => each.id.uptime_ms = rng.below([100, 1_000_000, 1_000_000_000_001][rng.below(3)])
      1 => each.id.boot = rng.below(3)
      2 => each.kind = :clock_check(Moment.from_ms(rng.below(253_402_300_800_000)), 0)
      else => {}
    }
  }

  events.sorted_by(each => each.id)
}

// Honest uptimes, but any number of wrong clock checks, and perhaps a service whose clock is slow.
// Few errors are used, so that wrong clocks often agree with each other.
pub fn misdated_events(seed: Int, steps: Int) -> List<Event> {
  var rng = random.stream(seed, 2), events = honest_world(seed, steps).events
  (one_in, slow_by) = ([2, 4, 8][rng.below(3)], [0s, 0s, 1s, 1h][rng.below(4)])
  for edit each in events {
    each.posted_by = each.posted_by.map(posted => posted - slow_by)
    if each.kind is :clock_check(time, error_ms) and rng.below(one_in) == 0 {
      each.kind = :clock_check(time + [60ms, -60ms, 1h, -1h, 9_000h][rng.below(5)], error_ms)
    }
  }

  events
}
