// Checks that a full cluster holds 1,000 rulings, and that they don't make its queries much slower.
// Each is timed with and without them, so the machine's speed doesn't matter.
import exec
import json { Json }
import web
import ./built { check_that, Counts, Saved }

data Ruling is Json { id: Text, event_count: Int, set_aside: Bool }
data Rulings is Json { rulings: List<Ruling> }

const events_each = 100_000

// A query that takes a pass over the links for each ruling would be far slower than this.
const max_slowdown = 5

// Computer 0 sends a ping every two seconds, and computer 1 answers it at once.
fn uptime_ms(number: Int) -> Int { number / 2 * 2_000 + number % 2 }

fn true_time(number: Int) -> Moment { Moment.from_ms(1_577_836_800_000 + uptime_ms(number)) }

// Every 50th event is a check, and computer 1's say 1970.
fn event_json(computer: Int, number: Int) -> Text {
  start = json.object().put("boot", 1).put("uptime_ms", uptime_ms(number))
  whole = if number % 50 == 0 {
    time = if computer == 0 { true_time(number) } else { Moment.from_ms(uptime_ms(number)) }
    start.put("kind", "clock_check").put("time", "{time}")
  } else if number % 2 == computer {
    start.put("kind", "sent").put("message", "{number / 2}")
  } else {
    start.put("kind", "received").put("from", "c{1 - computer}").put("message", "{number / 2}")
  }

  whole.finish()
}

fn post(key: web.Client, computer: Int, numbers: [Int]) {
  body: Text = "\{\"events\":[{numbers.map(number => event_json(computer, number)).join(",")}]}"
  _ = key.post_json<Saved>("/events", body)
}

fn happened_at(number: Int, time: Moment) -> Text {
  json.object()
    .put("kind", "happened_at")
    .put("event", "c0:1:{uptime_ms(number)}:0")
    .put("time", "{time}")
    .put("note", "x".repeat(500))
    .finish()
}

// The best of three tries, since other work on the machine may hold one up.
fn query_time(owner: web.Client, cluster: Str, contradictions: Int) -> Duration {
  var best = 1h
  for _ in 0..3 {
    start = Clock.monotonic()
    counts = owner.get_json<Counts>("/clusters/{cluster}/events?limit=1000")
    check_that(counts.contradictions == contradictions, "the wrong evidence is reported")
    best = min(best, Clock.monotonic() - start)
  }

  best
}

fn main() {
  server = built.start()
  owner = built.sign_up()
  cluster = built.add_cluster(owner)
  keys = List.filled_by(2, number => built.add_computer(owner, cluster, number))

  // Stating a time takes a pass over the events, so most are stated before the cluster is full.
  numbers = List.filled_by(999, i => i * 100 + 2)
  post(keys[0], 0, numbers)
  for number in numbers {
    _ = owner.post_json<Ruling>(
      "/clusters/{cluster}/rulings",
      happened_at(number, true_time(number)),
    )
  }

  for computer, key in keys {
    for from in 0..events_each by 1_000 {
      post(key, computer, List.filled_by(1_000, i => from + i))
    }
  }

  // Each of computer 1's checks is overruled.
  overruling = query_time(owner, cluster, 2_000)

  // This contradicts all the others, so the clocks are left to a vote that they all lose.
  wrong = happened_at(99_990, Moment.epoch())
  made = owner.post_json<Ruling>("/clusters/{cluster}/rulings", wrong)
  rulings = owner.get_json<Rulings>("/clusters/{cluster}/rulings").rulings
  check_that(made.set_aside and rulings.count(each => each.set_aside) == 1_000, "one was upheld")
  reported = owner.get_json<Counts>("/clusters/{cluster}/events").contradictions
  disagreeing = query_time(owner, cluster, reported)

  for each in rulings {
    _ = owner.request("/clusters/{cluster}/rulings/{each.id}", web.Request { method: "DELETE" })
  }

  plain = query_time(owner, cluster, reported - 999)
  check_that(max(overruling, disagreeing) < plain * max_slowdown, "rulings make a query slow")

  body = `{"kind":"distrust_clock","computer":"c1"}`
  distrust = owner.post_json<Ruling>("/clusters/{cluster}/rulings", body)
  check_that(distrust.event_count == 2_000, "the wrong checks are distrusted")
  check_that(query_time(owner, cluster, 0) < plain * max_slowdown, "distrust makes a query slow")
  _ = exec.stop(server, :kill, 0s)
}
