// Picks one time to show for each event. It only reads the finished bounds, and nothing is worked
// out from what it picks.
import ./causality { Causality }
import ./span { Span }

// Whether there's a guess just if there's a bound, and it's halfway between two, or else the
// millisecond before.
pub spec fn is_by_rule(guess: Moment?, span: Span) -> Bool {
  time = guess else return span.earliest is none and span.latest is none
  if span.earliest is some(earliest) and span.latest is some(latest) {
    time.micros() % 1_000 == 0
      and 0 <= earliest.micros() + latest.micros() - 2 * time.micros() <= 1_000
  } else {
    span.earliest is not none or span.latest is not none
  }
}

// This asks nothing if the span ends before it starts, since no time is inside that.
pub spec fn is_inside(guess: Moment?, span: Span) -> Bool {
  (span.earliest is some(earliest) and span.latest is some(latest) and earliest > latest)
    or guess is not some(time)
    or span.has(time.micros() * 1_000)
}

pub spec fn are_in_order(first: Moment?, second: Moment?) -> Bool {
  first is not some(one) or second is not some(other) or one <= other
}

// Whether the spans are as a timeline makes them: rounded, and no earlier than their causes'.
spec fn fit(spans: [Span], causality: Causality) -> Bool {
  spans.size == causality.rank.size and every at in 0..spans.size {
    spans[at].is_in_whole_ms()
      and (causality.previous[at] is not some(before) or spans[before].is_no_later_than(spans[at]))
      and (causality.sender[at] is not some(send) or spans[send].is_no_later_than(spans[at]))
  }
}

// A lone bound may be on the wrong side of another event's guess, which would show a receipt before
// its send, or a computer's events out of order. So such a guess moves, just as far as it has to.
// Those that are halfway between two bounds are in order already, as their bounds are.
pub fn best_guesses(spans: [Span], causality: Causality) -> List<Moment?> {
  proved require fit(spans, causality)
  claim result.size == spans.size
  claim every at in 0..spans.size {
    is_by_rule(result[at], spans[at]) and is_inside(result[at], spans[at])
  }

  claim every from in 0..spans.size {
    every to in 0..spans.size {
      if causality.leads_to(from, to) { are_in_order(result[from], result[to]) }
    }
  }

  var times = spans.map(by_own_bounds)
  pull_back_causes(edit times, spans, causality)
  push_on_effects(edit times, spans, causality)
  prove every from in 0..spans.size {
    every to in 0..spans.size {
      if causality.leads_to(from, to) { has_reached(times[to], times[from]) }
    }
  } by {
    chain_keeps_order(from, to, times, causality)
  }

  // An event with no bounds was only given a time to pass it on to its effects.
  List.filled_by(spans.size, at => if spans[at].is_unbounded() { none } else { times[at] })
}

fn by_own_bounds(span: Span) -> Moment? {
  earliest = span.earliest else return span.latest
  latest = span.latest else return earliest
  Moment.from_ms((earliest.ms() + latest.ms()).floor_div(2))
}

// Whether each event that has a bound has a time, which has only moved if that's its only one, and
// then only inward.
spec fn keep_to(times: [Moment?], spans: [Span]) -> Bool {
  times.size == spans.size and every at in 0..spans.size {
    spans[at].is_unbounded()
      or (is_by_rule(times[at], spans[at]) and is_inside(times[at], spans[at]))
  }
}

spec fn has_reached(time: Moment?, limit: Moment?) -> Bool {
  limit is not some(least) or (time is some(own) and least <= own)
}

spec fn follows_causes(at: Size, times: [Moment?], causality: Causality) -> Bool {
  times.size == causality.rank.size
    and at < times.size
    and (causality.previous[at] is not some(before) or has_reached(times[at], times[before]))
    and (causality.sender[at] is not some(send) or has_reached(times[at], times[send]))
}

proof fn chain_keeps_order(from: Int, to: Size, times: [Moment?], causality: Causality) {
  require times.size == causality.rank.size, 0 <= from < times.size, to < times.size
  require every at in 0..times.size { follows_causes(at, times, causality) }
  decreases causality.rank[to]
  claim if causality.leads_to(from, to) { has_reached(times[to], times[from]) }

  if causality.previous[to] is some(before) { chain_keeps_order(from, before, times, causality) }
  if causality.sender[to] is some(send) { chain_keeps_order(from, send, times, causality) }
}

// An effect with no `latest` pulls nothing back, since it can move later itself.
fn pull_back_causes(edit times: [Moment?], spans: [Span], causality: Causality) {
  proved require fit(spans, causality) and keep_to(times, spans)
  claim keep_to(times, spans)
  claim every at in 0..spans.size {
    if spans[at].latest is not none { follows_causes(at, times, causality) }
  }

  for done, at in reverse causality.order {
    invariant keep_to(times, spans)
    invariant every each in 0..spans.size {
      if causality.rank[each] >= done and spans[each].latest is not none {
        follows_causes(each, times, causality)
      }
    }

    if spans[at].latest is none { continue }
    if causality.previous[at] is some(cause) { times[cause] = earlier(times[cause], times[at]) }
    if causality.sender[at] is some(cause) { times[cause] = earlier(times[cause], times[at]) }
  }
}

// By now, an event that has a `latest` is in order with its causes.
fn push_on_effects(edit times: [Moment?], spans: [Span], causality: Causality) {
  proved require fit(spans, causality) and keep_to(times, spans)
  proved require every at in 0..spans.size {
    if spans[at].latest is not none { follows_causes(at, times, causality) }
  }

  claim keep_to(times, spans)
  claim every at in 0..spans.size { follows_causes(at, times, causality) }

  for done, at in causality.order {
    invariant every each in 0..spans.size {
      if causality.rank[each] < done or spans[each].latest is not none {
        follows_causes(each, times, causality)
      }
    }

    if spans[at].latest is not none { continue }
    if causality.previous[at] is some(cause) { times[at] = later(times[at], times[cause]) }
    if causality.sender[at] is some(cause) { times[at] = later(times[at], times[cause]) }
  }
}

fn earlier(a: Moment?, b: Moment?) -> Moment? {
  if a is some(first) and b is some(second) { min(first, second) } else { a else b }
}

fn later(a: Moment?, b: Moment?) -> Moment? {
  if a is some(first) and b is some(second) { max(first, second) } else { a else b }
}
