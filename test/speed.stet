// Checks that the way a full cluster's computers reboot and talk doesn't make its queries much
// slower. Each is timed beside a cluster that never reboots, so the machine's speed doesn't matter.
import exec
import json
import random
import web
import ./built { check_that, Counts, Saved }

const event_count = 198_000

// A query that takes a pass over the events for each reboot is over 20 times as slow.
const max_slowdown = 10

// The computers log an event every second, and reboot in turn. Once in each boot, at its event
// number `hello_at`, each sends the next one a message, which takes `delay` seconds.
// At the second `dated_at`, the first of them checks its clock, and has just heard from one more
// computer, which has been up for years.
data Shape {
  computers: Int,
  events_per_boot: Int,
  hello_at: Int = 0,
  delay: Int = 1,
  dated_at: Int,
}

fn draw_shape(edit rng: random.Rng) -> Shape {
  (computers, events_per_boot) = ([2, 3, 6][rng.below(3)], [30, 150, 300, 600][rng.below(4)])
  Shape {
    computers,
    events_per_boot,
    hello_at: rng.below(3) * (events_per_boot - 1) / 2,
    delay: [1, 20, 500][rng.below(3)],
    dated_at: rng.below(3) * (event_count / computers - 1) / 2,
  }
}

fn Shape.events_each(self) -> Int { event_count / @computers }

// Returns the boot that a computer is in, and how many seconds it's been up.
fn Shape.uptime(self, computer: Int, second: Int) -> (Int, Int) {
  shifted = second + computer * @events_per_boot / @computers
  (shifted / @events_per_boot, shifted % @events_per_boot)
}

fn Shape.event_json(self, computer: Int, second: Int) -> Text {
  (boot, up) = @uptime(computer, second)
  start = json.object().put("boot", boot).put("uptime_ms", up * 1_000)
  (sender, sent) = ((computer + @computers - 1) % @computers, second - @delay)
  whole = if computer == 0 and second == @dated_at {
    start.put("kind", "clock_check").put("time", "2020-01-01T00:00:00Z")
  } else if computer == 0 and second == @dated_at - 1 {
    start.put("kind", "received").put("from", "c{@computers}").put("message", "hello")
  } else if up == @hello_at {
    start.put("kind", "sent").put("message", "{second}")
  } else if sent >= 0 and @uptime(sender, sent).1 == @hello_at {
    start.put("kind", "received").put("from", "c{sender}").put("message", "{sent}")
  } else {
    start
  }

  whole.finish()
}

// Returns the id of a new cluster that has this shape.
fn fill(owner: web.Client, shape: Shape) -> Text {
  cluster = built.add_cluster(owner)
  for number in 0..shape.computers {
    computer = built.add_computer(owner, cluster, number)
    for from in 0..shape.events_each() by 1_000 {
      post(computer, List.filled_by(1_000, i => shape.event_json(number, from + i)))
    }
  }

  post(built.add_computer(owner, cluster, shape.computers), [
    `{"boot":1,"uptime_ms":100000000000,"kind":"sent","message":"hello"}`,
  ])
  cluster
}

fn post(computer: web.Client, events: [Text]) {
  body: Text = "\{\"events\":[{events.join(",")}]}"
  saved = computer.post_json<Saved>("/events", body)
  check_that(saved.added == events.size, "an event wasn't added")
}

fn query_time(owner: web.Client, cluster: Str) -> Duration {
  start = Clock.monotonic()
  counts = owner.get_json<Counts>("/clusters/{cluster}/events")
  check_that(counts.contradictions == 0, "honest events contradict each other")
  Clock.monotonic() - start
}

fn main() {
  server = built.start()
  owner = built.sign_up()
  plain = fill(owner, Shape { computers: 1, events_per_boot: event_count, dated_at: 0 })
  var rng = random.new(1), shapes = List.filled_by(8, _ => draw_shape(edit rng))
  shapes.push(Shape { computers: 2, events_per_boot: 200, dated_at: event_count / 2 - 1 })
  for shape in shapes {
    cluster = fill(owner, shape)

    // It gets three tries, since other work on the machine may hold one up.
    is_fast =
      [1, 2, 3].any(_ => query_time(owner, cluster) < query_time(owner, plain) * max_slowdown)
    if not is_fast { panic("a query is slow for {shape}") }
    _ = owner.request("/clusters/{cluster}", web.Request { method: "DELETE" })
  }

  _ = exec.stop(server, :kill, 0s)
}
