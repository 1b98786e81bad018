// Checks that the way a full cluster's computers reboot and talk doesn't make its queries much
// slower. Each is timed beside a cluster that never reboots, so the machine's speed doesn't matter.
import exec
import random
import web
import ./support/batches
import ./support/built { check_that, Counts }
import ./support/stopwatch

const event_count = 198_000

// A query that takes a pass over the events for each reboot is over 20 times as slow.
const max_slowdown = 10

// The computers log an event every second, and reboot in turn. Once in each boot, at its event
// number `hello_at`, each sends the next one a message, which takes `delay` seconds.
// At the second `dated_at`, the first of them checks its clock, and has just heard from one more
// computer, which has been up for years.
data Shape {
  computers: Int,
  events_per_boot: Int,
  hello_at: Int = 0,
  delay: Int = 1,
  dated_at: Int,
}

fn draw_shape(edit rng: random.Rng) -> Shape {
  (computers, events_per_boot) = ([2, 3, 6][rng.below(3)], [30, 150, 300, 600][rng.below(4)])
  Shape {
    computers,
    events_per_boot,
    hello_at: rng.below(3) * (events_per_boot - 1) / 2,
    delay: [1, 20, 500][rng.below(3)],
    dated_at: rng.below(3) * (event_count / computers - 1) / 2,
  }
}

fn Shape.events_each(self) -> Int { event_count / @computers }

// Returns the boot that a computer is in, and how many seconds it's been up.
fn Shape.uptime(self, computer: Int, second: Int) -> (Int, Int) {
  shifted = second + computer * @events_per_boot / @computers
  (shifted / @events_per_boot, shifted % @events_per_boot)
}

fn Shape.event_json(self, computer: Int, second: Int) -> Text {
  (boot, up) = @uptime(computer, second)
  start = batches.event(boot, up * 1_000)
  (sender, sent) = ((computer + @computers - 1) % @computers, second - @delay)
  if computer == 0 and second == @dated_at {
    batches.checked(start, "2020-01-01T00:00:00Z")
  } else if computer == 0 and second == @dated_at - 1 {
    batches.received(start, @computers, "hello")
  } else if up == @hello_at {
    batches.sent(start, "{second}")
  } else if sent >= 0 and @uptime(sender, sent).1 == @hello_at {
    batches.received(start, sender, "{sent}")
  } else {
    start.finish()
  }
}

// Returns the id of a new cluster that has this shape.
fn fill(owner: web.Client, shape: Shape) -> Text {
  cluster = built.add_cluster(owner)
  for number in 0..shape.computers {
    computer = built.add_computer(owner, cluster, number)
    post_new(computer, List.filled_by(shape.events_each(), i => shape.event_json(number, i)))
  }

  hello = batches.sent(batches.event(1, 100_000_000_000), "hello")
  post_new(built.add_computer(owner, cluster, shape.computers), [hello])
  cluster
}

fn post_new(computer: web.Client, events: [Text]) {
  check_that(batches.post(computer, events) == events.size, "an event wasn't added")
}

fn query(owner: web.Client, cluster: Str) {
  counts = owner.get_json<Counts>("/clusters/{cluster}/events")
  check_that(counts.contradictions == 0, "honest events contradict each other")
}

fn main() {
  server = built.start()
  owner = built.sign_up()
  plain = fill(owner, Shape { computers: 1, events_per_boot: event_count, dated_at: 0 })
  var rng = random.new(1), shapes = List.filled_by(8, _ => draw_shape(edit rng))
  shapes.push(Shape { computers: 2, events_per_boot: 200, dated_at: event_count / 2 - 1 })
  for shape in shapes {
    cluster = fill(owner, shape)
    is_fast =
      stopwatch.is_fast(() => query(owner, cluster), () => query(owner, plain), max_slowdown)
    if not is_fast { panic("a query is slow for {shape}") }
    _ = built.delete(owner, "/clusters/{cluster}")
  }

  _ = exec.stop(server, :kill, 0s)
}
