// Picks one time to show for each event. It only reads the finished bounds, and nothing is worked
// out from what it picks.
import ./causality { Causality }
import ./span { Span }

// A lone bound may be on the wrong side of another event's guess, which would show a receipt before
// its send, or a computer's events out of order. So such a guess moves, just as far as it has to.
// Those that are halfway between two bounds are in order already, as their bounds are.
pub fn best_guesses(spans: [Span], causality: Causality) -> List<Moment?> {
  var times = spans.map(by_own_bounds)
  pull_back_causes(edit times, spans, causality)
  push_on_effects(edit times, causality)

  // An event with no bounds was only given a time to pass it on to its effects.
  List.filled_by(spans.size, at => if spans[at].is_unbounded() { none } else { times[at] })
}

fn by_own_bounds(span: Span) -> Moment? {
  earliest = span.earliest else return span.latest
  latest = span.latest else return earliest
  Moment.from_ms((earliest.ms() + latest.ms()).floor_div(2))
}

// An effect with no `latest` pulls nothing back, since it can move later itself.
fn pull_back_causes(edit times: [Moment?], spans: [Span], causality: Causality) {
  for at in reverse causality.order {
    if spans[at].latest is none { continue }
    if causality.previous[at] is some(cause) { times[cause] = earlier(times[cause], times[at]) }
    if causality.sender[at] is some(cause) { times[cause] = earlier(times[cause], times[at]) }
  }
}

fn push_on_effects(edit times: [Moment?], causality: Causality) {
  for at in causality.order {
    if causality.previous[at] is some(cause) { times[at] = later(times[at], times[cause]) }
    if causality.sender[at] is some(cause) { times[at] = later(times[at], times[cause]) }
  }
}

fn earlier(a: Moment?, b: Moment?) -> Moment? {
  if a is some(first) and b is some(second) { min(first, second) } else { a else b }
}

fn later(a: Moment?, b: Moment?) -> Moment? {
  if a is some(first) and b is some(second) { max(first, second) } else { a else b }
}
