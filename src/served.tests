// Posts a made-up history to the running server, and reads its replies as a client would. These
// types are written out again here, so that a field that's renamed fails a test.
import json { Json }
import server/scenarios { as_user, checkpoint, move_clock, stored_rows, TestClient }
import ./event { Event, EventId }
import ./scenes { Home, new_home, post_events }
import ./worlds

// `events` is what the server should now know of each.
pub data Served { home: Home, events: List<Event> }

const server_clock_error_ms = 7

// Each computer posts its events in order. The service's clock is as slow as it's allowed to be.
pub fn post_history(history: [Event]) -> Served {
  (home, events) = (new_home("ann"), as_posted(history))
  settings = json.object().put("server_clock_error_ms", server_clock_error_ms).finish()
  expect home.owner.patch(home.path, settings).status() == 200

  var keys = Map<Text, TestClient>()
  for each in events {
    if not keys.has(each.id.computer) { keys[each.id.computer] = add_computer(home, each) }
  }

  by_posting = events.sorted_by(each => posting_ms(each))
  for batch in by_posting.chunks_by(each => (posting_ms(each), each.id.computer)) {
    // The store's clock doesn't go back, so a batch is late if the one before it took too long.
    early_ms = posting_ms(batch[0]) - 1 - server_clock_error_ms - checkpoint().at
    if early_ms > 0 { move_clock(1ms * early_ms) }
    lines = batch.map(each => to_json(each))
    saved = post_events(keys[batch[0].id.computer], lines)
    expect saved.json_at("ids") == json.encode(batch.map(each => each.id))
  }

  Served { home, events: with_arrivals(events) }
}

// A request takes a varying time to arrive, so only the store knows in which millisecond it did.
fn with_arrivals(events: [Event]) -> List<Event> {
  var arrived_ms = Map<Text, Int>()
  for stored in stored_rows().filter(each => each.table == "events") {
    saved = json.parse(stored.value)
    arrived_ms[saved.at("row").at("report").at("text").text()] =
      saved.at("row").at("posted_at").int()
  }

  events.map(each => Event {
    ..each,
    posted_by: Moment.from_ms(arrived_ms["{each.id}"] + 1 + server_clock_error_ms),
  })
}

fn posting_ms(each: Event) -> Int { each.posted_by?.ms() else panic("every event is posted") }

// Numbers the ties, and holds each event back until its computer next posts.
fn as_posted(history: [Event]) -> List<Event> {
  var events = copy history
  for at in reverse 0..events.size {
    if events[at].posted_by is not none { continue }
    events[at].posted_by = if events.get(at + 1) is some(next)
        and next.id.computer == events[at].id.computer {
      next.posted_by
    } else {
      Moment.from_ms(worlds.first_ms) + 24h
    }
  }

  for at in 0..events.size {
    events[at].id.tie = 0
    if at == 0 or events[at - 1].id.computer != events[at].id.computer { continue }
    (previous, id) = (events[at - 1], events[at].id)
    events[at].posted_by = Moment.from_ms(max(posting_ms(previous), posting_ms(events[at])))
    if (previous.id.boot, previous.id.uptime_ms) == (id.boot, id.uptime_ms) {
      events[at].id.tie = previous.id.tie + 1
    }
  }

  events
}

fn add_computer(home: Home, of: Event) -> TestClient {
  body = json.object()
    .put("name", of.id.computer)
    .put("drift_ppm", of.counter.drift_ppm)
    .put("tick_ms", of.counter.tick_ms)
  added = home.owner.post("{home.path}/computers", body.finish())
  as_user(of.id.computer).with_login(added, token_at: "key")
}

// Its text is its id, so that no event is taken for a repeat.
fn to_json(each: Event) -> Text {
  start = json.object()
    .put("boot", each.id.boot)
    .put("uptime_ms", each.id.uptime_ms)
    .put("text", "{each.id}")
  whole = match each.kind {
    :log => start
    :failure => start.put("kind", "failure")
    :shutdown => start.put("kind", "shutdown")
    :sent(message) => start.put("kind", "sent").put("message", message)
    :received(from, message) =>
      start.put("kind", "received").put("from", from).put("message", message)
    :clock_check(time, error_ms) =>
      start.put("kind", "clock_check").put("time", "{time}").put("error_ms", error_ms)
  }

  whole.finish()
}

pub fn Served.position(self, id: EventId) -> Size {
  @events.find_where(each => each.id == id) else panic("no such event was posted")
}

pub fn Served.ask<T: Json + Owned>(self, query: Str) -> T {
  json.decode<T>(@home.get(query).body) catch e { panic("{query}: {e}") }
}

pub data ShownEvent {
  id: EventId,
  kind: Text,
  text: Text,
  earliest: Moment?,
  latest: Moment?,
  best_guess: Moment?,
  send: EventId?,
  set_aside: Bool = false,
  rulings: List<Text>?,
}

pub data EventInRange { inside: Text, event: ShownEvent }

pub data Events is Json {
  definitely_inside: Int,
  possibly_inside: Int,
  events: List<EventInRange>,
  contradictions: Int,
  next: Int?,
}

pub data EarlierEvent { because: Text, at_least_ms_before: Int, event: ShownEvent }
pub data Preceding is Json { of: ShownEvent, total: Int, events: List<EarlierEvent> }

pub data Bounds { earliest: Moment?, latest: Moment? }
pub data Silence { at_least: Int, at_most: Int? }

pub data ShownOutage {
  computer: Text,
  last_event: EventId,
  next_event: EventId,
  was_shut_down: Bool,
  unreported_boots: Int,
  last_heard: Bounds,
  came_up: Bounds,
  silent_ms: Silence,
}

pub data OutageInRange { inside: Text, definitely_overlaps: Bool, outage: ShownOutage }

pub data ComputerSummary {
  computer: Text,
  definitely_inside: Int,
  possibly_inside: Int,
  definitely_overlapping: Int,
  silent_ms: Silence,
  last_heard: Bounds,
}

pub data Outages is Json { computers: List<ComputerSummary>, outages: List<OutageInRange> }

pub data SharedOutage { from: Moment, to: Moment, computers: List<Text> }
pub data SharedOutages is Json { total: Int, outages: List<SharedOutage> }

pub data Contradiction {
  kind: Text,
  by_ms: Int?,
  set_aside: List<Text>,
  event_count: Int,
  events: List<ShownEvent>,
}

pub data Contradictions is Json { total: Int, contradictions: List<Contradiction> }

pub data ShownRuling { id: Text, event_count: Int, set_aside: Bool }
pub data Rulings is Json { rulings: List<ShownRuling> }
