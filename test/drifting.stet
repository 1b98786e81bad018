// Fills clusters whose uptimes drift, and times their queries.
import json
import web
import ./built { Saved }

// A query that searches the whole cluster for each clash is over 50 times as slow.
const max_slowdown = 10

// Once a minute, each computer but the last pings the next, which answers at once. They reboot a
// quarter of a boot apart. None is allowed to drift, but every other one's counter gains
// `gain_ppm`.
pub data Shape {
  computers: Int = 2,
  boot_minutes: Int = 96,
  gain_ppm: Int = 8,
  events: Int = 200_000,
}

fn Shape.event_json(self, computer: Int, minute: Int, ms: Int, from: Int, to: Int) -> Text {
  shifted = minute + computer * @boot_minutes / 4
  up = shifted % @boot_minutes * 60_000 + ms
  start = json.object()
    .put("boot", shifted / @boot_minutes)
    .put("uptime_ms", up + up * (computer % 2) * @gain_ppm / 1_000_000)
    .put("message", "{minute} to {to}")
  if computer == from { return start.put("kind", "sent").finish() }
  start.put("kind", "received").put("from", "c{from}").finish()
}

// Returns the id of a new cluster that has this shape.
pub fn fill(owner: web.Client, shape: Shape) -> Text {
  var logs = List.filled(shape.computers, List<Text>())
  for ping in 0..shape.events / 4 {
    (minute, asker) = (ping / (shape.computers - 1), ping % (shape.computers - 1))
    (other, ms) = (asker + 1, asker * 20)
    logs[asker].push(shape.event_json(asker, minute, ms, asker, other))
    logs[other].push(shape.event_json(other, minute, ms, asker, other))
    logs[other].push(shape.event_json(other, minute, ms, other, asker))
    logs[asker].push(shape.event_json(asker, minute, ms + 2, other, asker))
  }

  cluster = built.add_cluster(owner)
  for number, log in logs {
    computer = built.add_computer(owner, cluster, number)
    no_drift = web.Request { method: "PATCH", body: :json(`{"drift_ppm":0}`) }
    _ = owner.request("/clusters/{cluster}/computers/c{number}", no_drift)
    for batch in log.chunks(1_000) {
      body: Text = "\{\"events\":[{batch.join(",")}]}"
      _ = computer.post_json<Saved>("/events", body)
    }
  }

  cluster
}

// A request with a body is a POST.
fn time_of(owner: web.Client, path: Url, body: Str? = none) -> Duration {
  var request = web.Request {}
  if body is some(text) { request = web.Request { method: "POST", body: :json(text) } }
  start = Clock.monotonic()
  _ = owner.request(path, request)
  Clock.monotonic() - start
}

// It gets three tries, since other work on the machine may hold one up.
pub fn is_fast(owner: web.Client, plain: Str, path: Url, body: Str? = none) -> Bool {
  [1, 2, 3].any(
    _ => time_of(owner, path, body) < time_of(owner, "/clusters/{plain}/events") * max_slowdown
  )
}
