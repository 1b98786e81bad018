// A cluster's timeline as one viewer reads it, and how its events are shown in replies.
import json { Json }
import server/http
import ./access { Viewer }
import ./causality { Causality }
import ./event { Event, EventId }
import ./evidence
import ./guess { are_in_order }
import ./hearing
import ./honesty { Reality }
import ./ruling { Ruling }
import ./span { Span }
import ./state { event_key, State }
import ./timeline { could_be, Timeline }
import ./timing { Timing }

// For the routes that call `timeline_for` or `rulings_set_aside`.
pub const limits = http.Options { cpu: 20s, memory: 512 << 20 }

// Works out the timeline from the saved events and rulings. It isn't kept, since any new one may
// change it all.
pub fn timeline_for(state: State, viewer: Viewer) -> Timeline {
  rulings = viewer.rulings(state)
  events = events_for(state, viewer, rulings)
  stated = ruling.stated_times(rulings, events)
  Timeline(events, stated)
}

// The ids of those that would be set aside, if these were the cluster's rulings.
pub fn rulings_set_aside(state: State, viewer: Viewer, rulings: Map<Text, Ruling>) -> Set<Text> {
  if rulings.count((_, each) => each.verdict is :happened_at(_, _, _)) < 2 { return Set() }
  events = events_for(state, viewer, rulings)
  hearing.disputed(ruling.stated_times(rulings, events), Timing(events, Causality(events)))
}

// The cluster's events in order, without what the owner distrusts.
fn events_for(state: State, viewer: Viewer, rulings: Map<Text, Ruling>) -> List<Event> {
  var events = evidence.read_events(state, viewer)
  ruling.apply_distrust(rulings.map((_, each) => each.verdict), edit events)
  events
}

// A disputed receipt is distrusted, or would have come before its own send.
pub type ShownKind = log | failure | shutdown | sent | received | disputed_receipt | clock_check

// A `T??` is left out unless it goes with the event's kind.
pub data EventView {
  id: EventId,
  computer: Text,
  boot: Int,
  uptime_ms: Int,
  kind: ShownKind,
  earliest: Moment?,
  latest: Moment?,
  best_guess: Moment?,
  text: Text,
  message: Text?? = none,
  from: Text?? = none,
  send: EventId?? = none,
  time: Moment?? = none,
  error_ms: Int?? = none,
  set_aside: Bool?? = none,
  rulings: List<Text>?? = none,  // This is left out if there are none.
}

pub EventView is Json { writes_null = true }

pub fn shown_kind(timeline: Timeline, at: Size) -> ShownKind {
  if timeline.events[at].distrusted is some(posted_as) {
    return if posted_as is :check { :clock_check } else { :disputed_receipt }
  }

  match timeline.events[at].kind {
    :log => :log
    :failure => :failure
    :shutdown => :shutdown
    :sent(_) => :sent
    :received(_, _) => if timeline.causality.is_disputed[at] {
      :disputed_receipt
    } else {
      :received
    }
    :clock_check(_, _) => :clock_check
  }
}

pub fn view(state: State, viewer: Viewer, timeline: Timeline, at: Size) -> EventView {
  claim result.earliest == timeline.spans[at].earliest
    and result.latest == timeline.spans[at].latest
  claim result.id == timeline.events[at].id and result.best_guess == timeline.best_guess(at)

  // If the evidence that's used is true, it happened between the two times that are shown.
  claim every reality: Reality {
    if could_be(reality, timeline.events, timeline.dating) {
      Span { earliest: result.earliest, latest: result.latest }.has(reality.of[at].happened)
    }
  }

  // What's shown as a receipt names the first send of its message, and is shown as no earlier.
  claim every send in 0..timeline.events.size {
    if result.kind is :received and event.is_first_send(timeline.events, send, at) {
      result.send == some(some(timeline.events[send].id))
        and timeline.spans[send].is_no_later_than(timeline.spans[at])
        and are_in_order(timeline.best_guess(send), result.best_guess)
    }
  }

  // No receipt is shown with a send that's later than one that it lost, or once its sender is gone.
  claim if result.send is some(some(send)) and timeline.events[at].lost is some(loss) {
    loss is :send(lost) and (send.boot, send.uptime_ms) <= (lost.boot, lost.uptime_ms)
  }

  id = timeline.events[at].id
  stored = state.events.get(event_key(viewer.cluster_id(), id))
    else panic("the timeline came from this state")
  report = viewer.open(stored).report
  var shown = EventView {
    id,
    computer: id.computer,
    boot: id.boot,
    uptime_ms: id.uptime_ms,
    kind: shown_kind(timeline, at),
    earliest: timeline.spans[at].earliest,
    latest: timeline.spans[at].latest,
    best_guess: timeline.best_guess(at),
    text: report.text,
  }

  rulings = ruling.subjects_of(id, report.kind)
    .flat_map(subject => state.rulings_on(viewer.cluster_id(), subject))
  if not rulings.is_empty() { shown.rulings = some(rulings.sorted()) }

  // The timeline doesn't know what a distrusted event says.
  is_distrusted = timeline.events[at].distrusted is not none
  said = if is_distrusted { report.kind } else { timeline.events[at].kind }
  match said {
    :log | :failure | :shutdown => {}
    :sent(message) => shown.message = some(message)
    :received(from, message) => {
      shown.message = some(message)
      shown.from = some(from)
      shown.send = some(timeline.causality.sender[at].map(send => timeline.events[send].id))
    }
    :clock_check(time, error_ms) => {
      shown.time = some(time)
      shown.error_ms = some(error_ms)
      shown.set_aside = some(is_distrusted or timeline.dating.set_aside.has(:check(at)))
    }
  }

  shown
}
