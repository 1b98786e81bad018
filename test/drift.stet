// Checks that uptimes which drift more than they may don't make a full cluster's queries much
// slower. Each is timed beside a cluster that doesn't drift, so the machine's speed doesn't matter.
import exec
import json { Json }
import random
import web
import ./built { check_that, Counts, Saved }

// A query that searches the whole cluster for each clash is over 50 times as slow.
const max_slowdown = 10

// Once a minute, each computer but the last pings the next, which answers at once. They reboot a
// quarter of a boot apart. None is allowed to drift, but every other one's counter gains
// `gain_ppm`.
data Shape { computers: Int = 2, boot_minutes: Int = 96, gain_ppm: Int = 8, events: Int = 200_000 }

fn Shape.event_json(self, computer: Int, minute: Int, ms: Int, from: Int, to: Int) -> Text {
  shifted = minute + computer * @boot_minutes / 4
  up = shifted % @boot_minutes * 60_000 + ms
  start = json.object()
    .put("boot", shifted / @boot_minutes)
    .put("uptime_ms", up + up * (computer % 2) * @gain_ppm / 1_000_000)
    .put("message", "{minute} to {to}")
  if computer == from { return start.put("kind", "sent").finish() }
  start.put("kind", "received").put("from", "c{from}").finish()
}

// Returns the id of a new cluster that has this shape.
fn fill(owner: web.Client, shape: Shape) -> Text {
  var logs = List.filled(shape.computers, List<Text>())
  for ping in 0..shape.events / 4 {
    (minute, asker) = (ping / (shape.computers - 1), ping % (shape.computers - 1))
    (other, ms) = (asker + 1, asker * 20)
    logs[asker].push(shape.event_json(asker, minute, ms, asker, other))
    logs[other].push(shape.event_json(other, minute, ms, asker, other))
    logs[other].push(shape.event_json(other, minute, ms, other, asker))
    logs[asker].push(shape.event_json(asker, minute, ms + 2, other, asker))
  }

  cluster = built.add_cluster(owner)
  for number, log in logs {
    computer = built.add_computer(owner, cluster, number)
    no_drift = web.Request { method: "PATCH", body: :json(`{"drift_ppm":0}`) }
    _ = owner.request("/clusters/{cluster}/computers/c{number}", no_drift)
    for batch in log.chunks(1_000) {
      body: Text = "\{\"events\":[{batch.join(",")}]}"
      _ = computer.post_json<Saved>("/events", body)
    }
  }

  cluster
}

// A request with a body is a POST.
fn time_of(owner: web.Client, path: Url, body: Str? = none) -> Duration {
  var request = web.Request {}
  if body is some(text) { request = web.Request { method: "POST", body: :json(text) } }
  start = Clock.monotonic()
  _ = owner.request(path, request)
  Clock.monotonic() - start
}

// It gets three tries, since other work on the machine may hold one up.
fn is_fast(owner: web.Client, plain: Str, path: Url, body: Str? = none) -> Bool {
  [1, 2, 3].any(
    _ => time_of(owner, path, body) < time_of(owner, "/clusters/{plain}/events") * max_slowdown
  )
}

data Shown { id: Text }
data Contradiction { kind: Text, set_aside: List<Text>, events: List<Shown> }
data Contradictions is Json { contradictions: List<Contradiction> }

fn contradictions(owner: web.Client, cluster: Str) -> List<Contradiction> {
  owner.get_json<Contradictions>("/clusters/{cluster}/contradictions?limit=1000").contradictions
}

fn check_every_query(owner: web.Client, plain: Str) {
  cluster = fill(owner, Shape {})
  counts = owner.get_json<Counts>("/clusters/{cluster}/events")
  check_that(counts.definitely_inside == 200_000, "an event is lost")
  clashes = contradictions(owner, cluster).count(each => each.kind == "uptimes_disagree")
  check_that(counts.contradictions == 521 and clashes == 521, "each two boots should clash")

  queries: List<Url> = [
    "/clusters/{cluster}/events?limit=1000",
    "/clusters/{cluster}/events/c0:520:0:0/preceding?limit=1000",
    "/clusters/{cluster}/outages?limit=1000",
    "/clusters/{cluster}/shared-outages?limit=1000",
    "/clusters/{cluster}/contradictions?limit=1000",
  ]
  for query in queries { check_that(is_fast(owner, plain, query), "a query is slow") }

  // Only the second has to be held against another.
  for id in ["c0:0:0:0", "c0:1:0:0"] {
    body = json.object()
      .put("kind", "happened_at")
      .put("event", id)
      .put("time", "2020-01-01T00:00:00Z")
      .finish()
    check_that(is_fast(owner, plain, "/clusters/{cluster}/rulings", body), "stating a time is slow")
  }
}

// Many other messages would show the same clashes, but these are the ones that its owner has seen.
fn check_smaller_cluster(owner: web.Client) {
  found = contradictions(owner, fill(owner, Shape { events: 50_000 }))
  expected = List.filled_by(130, boot => Contradiction {
    kind: "uptimes_disagree",
    set_aside: ["uptimes of c0:{boot}", "uptimes of c1:{boot}"],
    events: [
      Shown { id: "c0:{boot}:0:0" },
      Shown { id: "c0:{boot}:4200002:0" },
      Shown { id: "c1:{boot}:1440011:0" },
      Shown { id: "c1:{boot}:5640045:1" },
    ],
  })

  check_that(found == expected.reversed(), "a cluster's contradictions have changed")
}

fn check_drawn_shapes(owner: web.Client, plain: Str) {
  var rng = random.new(1)
  for boot_minutes in [2, 3, 20, 96, 144, 200] {
    // Over a boot, this gains from 2 to 5 times what a round trip's ticks allow for.
    gain_ppm = (50 + rng.below(70)) * 1_000_000 / (boot_minutes * 60_000)
    shape = Shape { computers: [2, 3, 4, 100][rng.below(4)], boot_minutes, gain_ppm }
    cluster = fill(owner, shape)
    if not is_fast(owner, plain, "/clusters/{cluster}/events") {
      panic("a query is slow for {shape}")
    }

    _ = owner.request("/clusters/{cluster}", web.Request { method: "DELETE" })
  }
}

fn main() {
  server = built.start()
  owner = built.sign_up()
  check_smaller_cluster(owner)
  plain = fill(owner, Shape { gain_ppm: 0 })
  check_drawn_shapes(owner, plain)
  check_every_query(owner, plain)
  _ = exec.stop(server, :kill, 0s)
}
