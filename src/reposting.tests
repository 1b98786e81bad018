// What posting a log again does to the order of the events that have one boot and uptime.
import json
import tasks
import time
import server/scenarios { kill, start, stored_rows, wait }
import ./main
import ./scenes {
  checked, column, distrust_event, Home, home_without_clock, logged, logged_words, new_home,
  post_events, received, sent,
}
import ./served

with scenarios

fn listed(home: Home, field: Str) -> List<Text> {
  column(home.get("/events?limit=1000"), "events", "event.{field}")
}

fn delete(home: Home, id: Str) {
  expect home.owner.delete("{home.path}/events/{id}").status() == 204
}

const failure = logged(9_000, "I/O error", kind: "failure")

test "a failure that was logged twice comes before a later check, once the whole log is posted" {
  scenarios.run(main.main, () => {
    home = home_without_clock("ann")
    (a, check) = (home.add_usual_computer("a"), checked(9_000, "2026-12-01T03:00:00.900Z"))
    _ = home.owner.patch("{home.path}/computers/a", `{"tick_ms":1000}`)
    for line in [failure, failure, check] { _ = post_events(a, [line]) }

    ids: List<Text> = ["a:1:9000:0", "a:1:9000:2", "a:1:9000:1"]
    for added in [1, 0] {
      saved = post_events(a, [failure, failure, check])
      expect saved.int_at("added") == added and saved.json_at("ids") == json.encode(ids)
      kill()
      start([])

      expect listed(home, "id") == ids
      for id in ids[..2] { expect home.bounds_of(id) == "02:59:59.899 to 03:00:00.900" }
      late = home.get("/events?kind=failure&from=2026-12-01T03:00:00.500Z")
      expect late.int_at("definitely_inside") == 0 and late.int_at("possibly_inside") == 2
      for at, id in ids {
        expect column(home.get("/events/{id}/preceding"), "events", "event.id")
          == ids[..at].reversed()
      }
    }
  })
}

test "a ruling stays on its event when another is put before that" {
  scenarios.run(main.main, () => {
    home = home_without_clock("ann")
    (a, check) = (home.add_usual_computer("a"), checked(9_000, "2026-12-01T03:00:00.900Z"))
    for line in [failure, failure, check] { _ = post_events(a, [line]) }
    ruling = home.rule(distrust_event("a:1:9000:1")).text_at("id")
    _ = post_events(a, [failure, failure, check])
    expect listed(home, "kind") == ["failure", "failure", "clock_check"]
    expect home.field_of("a:1:9000:1", "rulings") == json.encode([ruling])
    expect home.field_of("a:1:9000:1", "set_aside") == "true"
    expect not home.get("/events?kind=failure").contains(ruling)
  })
}

test "a question that's posted after its answer comes before it, if its batch has both" {
  was_deleted = each(true, false)
  scenarios.run(main.main, () => {
    home = home_without_clock("ann")
    (a, question, answer) = (home.add_usual_computer("a"), sent(5, "q"), received(5, "b", "r"))
    _ = post_events(home.add_usual_computer("b"), [received(70, "a", "q"), sent(70, "r")])
    if was_deleted { delete(home, post_events(a, [question]).text_at("ids.0")) }
    expect post_events(a, [answer]).text_at("ids.0") == "a:1:5:0"
    expect post_events(a, [question, answer]).json_at("ids") == `["a:1:5:1","a:1:5:0"]`

    expect listed(home, "id") == ["a:1:5:1", "b:1:70:0", "b:1:70:1", "a:1:5:0"]
    receipts = home.get("/events?kind=received")
    expect column(receipts, "events", "event.send") == ["a:1:5:1", "b:1:70:1"]
    expect receipts.int_at("contradictions") == 0
  })
}

test "a saved event is the first line that fits" {
  scenarios.run(main.main, () => {
    home = home_without_clock("ann")
    a = home.add_usual_computer("a")
    for batch in ["A", "B A"] { _ = post_events(a, logged_words(5, batch)) }
    expect listed(home, "text") == ["B", "A"]
    _ = post_events(a, logged_words(5, "A B A"))
    expect listed(home, "text") == ["A", "B", "A"] and listed(home, "id")[2] == "a:1:5:0"
    _ = post_events(a, logged_words(5, "A A B A A"))
    expect listed(home, "id") == ["a:1:5:2", "a:1:5:3", "a:1:5:1", "a:1:5:0", "a:1:5:4"]
  })
}

test "a batch settles no order if it lacks a saved event, or has them in another order" {
  steps: List<(Str, Str)> = each(
    [("A C", "A C"), ("B A", "A C B"), ("A C B A", "A C B A")],
    [("A B", "A B"), ("B A", "A B"), ("C B A", "A B C")],
  )
  scenarios.run(main.main, () => {
    home = home_without_clock("ann")
    a = home.add_usual_computer("a")
    for (batch, expected) in steps {
      _ = post_events(a, logged_words(5, batch))
      expect listed(home, "text").join(" ") == expected
    }
  })
}

test "a deleted event that's posted again alone goes last" {
  scenarios.run(main.main, () => {
    home = home_without_clock("ann")
    a = home.add_usual_computer("a")
    delete(home, post_events(a, logged_words(5, "A B")).text_at("ids.0"))
    _ = post_events(a, logged_words(5, "A"))
    expect listed(home, "text") == ["B", "A"]
  })
}

test "a deleted event comes back where its batch shows, though others have been moved" {
  scenarios.run(main.main, () => {
    home = home_without_clock("ann")
    a = home.add_usual_computer("a")
    delete(home, post_events(a, logged_words(5, "B C D")).text_at("ids.1"))
    for batch in ["A B D", "C D"] { _ = post_events(a, logged_words(5, batch)) }
    expect listed(home, "text") == ["A", "B", "C", "D"]

    expect home.owner.delete(home.path).status() == 204
    wait(1m)
    expect stored_rows("moves").is_empty()
  })
}

test "a full uptime takes a batch's order too, and each of its events has its own id" {
  scenarios.run(main.main, () => {
    home = home_without_clock("ann")
    (a, words) = (home.add_usual_computer("a"), List<Text>.filled_by(1_000, i => "{i}"))
    delete(home, post_events(a, logged_words(5, words.join(" "))).text_at("ids.0"))
    log = words[1..500] + ["new"] + words[500..]
    expect post_events(a, logged_words(5, log.join(" "))).text_at("ids.499") == "a:1:5:0"
    expect json.decode<served.Events>(home.get("/events?limit=1000").body).events
        .map(found => found.event.text)
      == log
    expect post_events(a, logged_words(5, "more")).status() == 409
  })
}

test "an event isn't dated by the posting of a line that it's later put before" {
  scenarios.run(main.main, () => {
    home = new_home("ann")
    a = home.add_usual_computer("a")
    _ = home.owner.patch("{home.path}/computers/a", `{"tick_ms":60000}`)
    _ = post_events(a, logged_words(5, "A"))
    wait(59s)
    happened = Clock.now()
    wait(1h)
    id = post_events(a, logged_words(5, "B A")).text_at("ids.0")
    shown = home.get("/events/{id}/preceding").text_at("of.latest")
    expect time.parse(shown) is some(latest) and happened <= latest < happened + 4s
  })
}

test "a moved event is dated by the batch that moved it, if that came within a tick" {
  scenarios.run(main.main, () => {
    home = new_home("ann")
    a = home.add_usual_computer("a")
    _ = home.owner.patch(home.path, `{"server_clock_error_ms":0}`)
    _ = home.owner.patch("{home.path}/computers/a", `{"tick_ms":60000}`)
    _ = post_events(a, logged_words(5, "A"))
    wait(2s)
    posted = Clock.now()
    _ = post_events(a, logged_words(5, "B A"))
    answered = Clock.now()

    expect listed(home, "id") == ["a:1:5:1", "a:1:5:0"]
    before_restart = home.get("/events")
    for found in json.decode<served.Events>(before_restart.body).events {
      expect found.event.earliest is none
      expect found.event.latest is some(latest) and posted <= latest <= answered + 1ms
    }

    kill()
    start([])
    expect home.get("/events").body == before_restart.body
  })
}

test "a repeated boot number merges two boots unnoticed" {
  scenarios.run(main.main, () => {
    home = home_without_clock("ann")
    a = home.add_usual_computer("a")
    disk = logged(5_000, "disk", kind: "failure")
    _ = post_events(a, [logged(3_000, "first"), disk])
    again = post_events(a, [logged(2_000, "second"), disk])
    expect again.int_at("added") == 1
    expect listed(home, "text") == ["second", "first", "disk"]
    expect home.get("/outages").int_at("outages.size") == 0
    expect home.get("/contradictions").int_at("total") == 0
  })
}

// Each run has a different fault, such as a power cut, and another order of the posts.
test "whatever fails, posts that race to put a log in order leave it in order" {
  scenarios.run(main.main, () => {
    home = new_home("ann")
    a = home.add_usual_computer("a")
    _ = post_events(a, logged_words(5, "C"))
    _ = simulate(
      () => tasks.map_index(2, i => post_events(a, logged_words(5, ["B C", "A B C"][i])))
    )
    expect listed(home, "text").is_sorted() and listed(home, "id").last() == "a:1:5:0"
    _ = post_events(a, logged_words(5, "A B C"))
    expect listed(home, "text") == ["A", "B", "C"]
  })
}

// Tries every log of four lines, and every way to split it.
test "a log that's posted in any batches and then whole is just that log, and its ids last" {
  log = List<Text>.filled_by(4, at => if at == 0 { "A" } else { each("A", "B", "C") })
  gaps = List<Text>.filled_by(3, _ => each(" ", ","))
  batches: Text = "{log[0]}{gaps[0]}{log[1]}{gaps[1]}{log[2]}{gaps[2]}{log[3]}"
  scenarios.run(main.main, () => {
    home = home_without_clock("ann")
    a = home.add_usual_computer("a")
    for batch in batches.split(',') { _ = post_events(a, logged_words(5, batch)) }
    (old_ids, old_texts) = (listed(home, "id"), listed(home, "text"))

    whole = post_events(a, logged_words(5, log.join(" ")))
    ids = listed(home, "id")
    expect listed(home, "text") == log and whole.json_at("ids") == json.encode(ids)
    expect ids.filter(id => old_ids.has(id)) == old_ids
    expect old_ids.filter_map(id => log[try ids.find(id)]) == old_texts
  })
}
