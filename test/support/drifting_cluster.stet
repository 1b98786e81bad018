// Fills clusters whose uptimes drift, for test/drift.stet and slow/drift_shapes.stet.
import web
import ./batches
import ./built
import ./stopwatch

// A query that searches the whole cluster for each clash is over 50 times as slow.
const max_slowdown = 10

// Once a minute, each computer but the last pings the next, which answers at once. They reboot a
// quarter of a boot apart. None is allowed to drift, but every other one's counter gains
// `gain_ppm`.
pub data Shape {
  computers: Int = 2,
  boot_minutes: Int = 96,
  gain_ppm: Int = 8,
  events: Int = 200_000,
}

fn Shape.event_json(self, computer: Int, minute: Int, ms: Int, from: Int, to: Int) -> Text {
  shifted = minute + computer * @boot_minutes / 4
  up = shifted % @boot_minutes * 60_000 + ms
  start = batches.event(shifted / @boot_minutes, up + up * (computer % 2) * @gain_ppm / 1_000_000)
  message: Text = "{minute} to {to}"
  if computer == from { return batches.sent(start, message) }
  batches.received(start, from, message)
}

// Returns the id of a new cluster that has this shape.
pub fn fill(owner: web.Client, shape: Shape) -> Text {
  var logs = List.filled(shape.computers, List<Text>())
  for ping in 0..shape.events / 4 {
    (minute, asker) = (ping / (shape.computers - 1), ping % (shape.computers - 1))
    (other, ms) = (asker + 1, asker * 20)
    logs[asker].push(shape.event_json(asker, minute, ms, asker, other))
    logs[other].push(shape.event_json(other, minute, ms, asker, other))
    logs[other].push(shape.event_json(other, minute, ms, other, asker))
    logs[asker].push(shape.event_json(asker, minute, ms + 2, other, asker))
  }

  cluster = built.add_cluster(owner)
  for number, log in logs {
    computer = built.add_computer(owner, cluster, number)
    no_drift = web.Request { method: "PATCH", body: :json(`{"drift_ppm":0}`) }
    _ = owner.request("/clusters/{cluster}/computers/c{number}", no_drift)
    _ = batches.post(computer, log)
  }

  cluster
}

// `plain` is the id of a full cluster that doesn't drift.
pub fn keeps_up_with(
  owner: web.Client,
  plain: Str,
  path: Url,
  request: web.Request = web.Request {},
) -> Bool {
  stopwatch.is_fast(
    () => { _ = owner.request(path, request) },
    () => {
      _ = owner.request("/clusters/{plain}/events", web.Request {})
    },
    max_slowdown,
  )
}
