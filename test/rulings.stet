// Checks that a full cluster holds 1,000 rulings, and that they don't make its queries much slower.
// Each is timed with and without them, so the machine's speed doesn't matter.
import exec
import json { Json }
import web
import ./support/batches
import ./support/built { check_that, Counts }
import ./support/stopwatch

data Ruling is Json { id: Text, event_count: Int, set_aside: Bool }
data Rulings is Json { rulings: List<Ruling> }

const events_each = 100_000

// A query that takes a pass over the links for each ruling would be far slower than this.
const max_slowdown = 5

// Computer 0 sends a ping every two seconds, and computer 1 answers it at once.
fn uptime_ms(number: Int) -> Int { number / 2 * 2_000 + number % 2 }

fn true_time(number: Int) -> Moment { Moment.from_ms(1_577_836_800_000 + uptime_ms(number)) }

// Every 50th event is a check, and computer 1's say 1970.
fn event_json(computer: Int, number: Int) -> Text {
  start = batches.event(1, uptime_ms(number))
  if number % 50 == 0 {
    time = if computer == 0 { true_time(number) } else { Moment.from_ms(uptime_ms(number)) }
    batches.checked(start, "{time}")
  } else if number % 2 == computer {
    batches.sent(start, "{number / 2}")
  } else {
    batches.received(start, 1 - computer, "{number / 2}")
  }
}

fn happened_at(number: Int, time: Moment) -> Text {
  json.object()
    .put("kind", "happened_at")
    .put("event", "c0:1:{uptime_ms(number)}:0")
    .put("time", "{time}")
    .put("note", "x".repeat(500))
    .finish()
}

fn query_time(owner: web.Client, cluster: Str, contradictions: Int) -> Duration {
  stopwatch.best_time(() => {
    counts = owner.get_json<Counts>("/clusters/{cluster}/events?limit=1000")
    check_that(counts.contradictions == contradictions, "the wrong evidence is reported")
  })
}

fn main() {
  server = built.start()
  owner = built.sign_up()
  cluster = built.add_cluster(owner)
  keys = List.filled_by(2, number => built.add_computer(owner, cluster, number))

  // Stating a time takes a pass over the events, so most are stated before the cluster is full.
  numbers = List.filled_by(999, i => i * 100 + 2)
  _ = batches.post(keys[0], numbers.map(number => event_json(0, number)))
  for number in numbers {
    _ = owner.post_json<Ruling>(
      "/clusters/{cluster}/rulings",
      happened_at(number, true_time(number)),
    )
  }

  for computer, key in keys {
    _ = batches.post(key, List.filled_by(events_each, number => event_json(computer, number)))
  }

  // Each of computer 1's checks is overruled.
  overruling = query_time(owner, cluster, 2_000)

  // This contradicts all the others, so the clocks are left to a vote that they all lose.
  wrong = happened_at(99_990, Moment.epoch())
  made = owner.post_json<Ruling>("/clusters/{cluster}/rulings", wrong)
  rulings = owner.get_json<Rulings>("/clusters/{cluster}/rulings").rulings
  check_that(made.set_aside and rulings.count(each => each.set_aside) == 1_000, "one was upheld")
  reported = owner.get_json<Counts>("/clusters/{cluster}/events").contradictions
  disagreeing = query_time(owner, cluster, reported)

  for each in rulings {
    _ = built.delete(owner, "/clusters/{cluster}/rulings/{each.id}")
  }

  plain = query_time(owner, cluster, reported - 999)
  check_that(max(overruling, disagreeing) < plain * max_slowdown, "rulings make a query slow")

  body = `{"kind":"distrust_clock","computer":"c1"}`
  distrust = owner.post_json<Ruling>("/clusters/{cluster}/rulings", body)
  check_that(distrust.event_count == 2_000, "the wrong checks are distrusted")
  check_that(query_time(owner, cluster, 0) < plain * max_slowdown, "distrust makes a query slow")
  _ = exec.stop(server, :kill, 0s)
}
