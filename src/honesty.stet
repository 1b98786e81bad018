// What it means for the computers and the owner to have told the truth. Only claims use this, and
// they promise nothing if it's false, so it mustn't ask more of a computer than README.md does.
import ./event { Counter, Event, StatedTime }

// True times, in nanoseconds since 1970: when an event happened, when its computer's counter
// reached the uptime that it reports, and when its boot started.
pub spec data TrueTimes { happened: Int, counted: Int, booted: Int }

// What really happened, with an item for each event.
pub spec data Reality { of: List<TrueTimes> }

pub spec fn is_honest(reality: Reality, events: [Event]) -> Bool {
  counters_are_true(reality, events) and every at, each in events {
    happened = reality.of[at].happened
    check_is_true(each, happened) and posting_is_true(each, happened)
  }
}

// Whether the events' order, uptimes and messages are true.
pub spec fn counters_are_true(reality: Reality, events: [Event]) -> Bool {
  reality.of.size == events.size and every at in 0..events.size {
    uptime_is_true(reality, events, at) and message_is_true(reality, events, at)
  }
}

// Whether the event at `at` is in the same boot as the one before it.
pub spec fn continues_boot(events: [Event], at: Int) -> Bool {
  0 < at < events.size
    and events[at - 1].id.computer == events[at].id.computer
    and events[at - 1].id.boot == events[at].id.boot
}

pub spec fn uptime_is_true(reality: Reality, events: [Event], at: Int) -> Bool {
  require 0 <= at < events.size, reality.of.size == events.size

  (id, counter, real) = (events[at].id, events[at].counter, reality.of[at])
  is_read_in_time = 0 <= real.happened - real.counted <= slowest(counter.tick_ms, counter)
  is_read_in_time
    and if continues_boot(events, at) {
      before = reality.of[at - 1]
      counted_ms = id.uptime_ms - events[at - 1].id.uptime_ms
      before.happened <= real.happened
        and can_count(counted_ms, real.counted - before.counted, counter)
    } else {
      is_after_last_boot = at == 0
        or events[at - 1].id.computer != id.computer
        or reality.of[at - 1].happened <= real.booted
      is_after_last_boot and can_count(id.uptime_ms, real.counted - real.booted, counter)
    }
}

// Each millisecond that's counted really takes one, give or take the counter's drift.
spec fn can_count(ms: Int, nanos: Int, counter: Counter) -> Bool {
  ms * 1_000_000 - ms * counter.drift_ppm <= nanos <= slowest(ms, counter)
}

spec fn slowest(ms: Int, counter: Counter) -> Int { ms * 1_000_000 + ms * counter.drift_ppm }

pub spec fn message_is_true(reality: Reality, events: [Event], at: Int) -> Bool {
  require 0 <= at < events.size, reality.of.size == events.size

  every send in 0..events.size {
    if event.is_first_send(events, send, at) {
      reality.of[send].happened <= reality.of[at].happened
    }
  }
}

// Whether it happened when it says it did, if it's a clock check.
pub spec fn check_is_true(each: Event, happened: Int) -> Bool {
  if each.kind is :clock_check(time, error_ms) {
    -error_ms * 1_000_000 <= happened - time.micros() * 1_000 <= error_ms * 1_000_000
  }
}

// Whether it had happened by the time that the service thinks it was posted.
pub spec fn posting_is_true(each: Event, happened: Int) -> Bool {
  if each.posted_by is some(posted) { happened <= posted.micros() * 1_000 }
}

// Whether its event happened when the owner says it did.
pub spec fn statement_is_true(stated: StatedTime, happened: Int) -> Bool {
  off = happened - stated.time.micros() * 1_000
  -stated.error_ms * 1_000_000 <= off <= stated.error_ms * 1_000_000
}

pub spec fn statements_are_true(reality: Reality, stated: [StatedTime]) -> Bool {
  every each in stated {
    each.at < reality.of.size and statement_is_true(each, reality.of[each.at].happened)
  }
}
