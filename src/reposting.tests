// What posting a log again does to the order of the events that have one boot and uptime.
import json
import random
import tasks
import time
import server/scenarios { kill, power_loss, start, stored_rows, wait }
import ./main
import ./scenes {
  checked, column, distrust_event, Home, home_without_clock, logged, logged_words, new_home,
  post_events, received, sent,
}
import ./served

with scenarios

fn listed(home: Home, field: Str) -> List<Text> {
  column(home.get("/events?limit=1000"), "events", "event.{field}")
}

fn delete(home: Home, id: Str) {
  expect home.owner.delete("{home.path}/events/{id}").status() == 204
}

const failure = logged(9_000, "I/O error", kind: "failure")

test "a failure that was logged twice comes before a later check, once the whole log is posted" {
  scenarios.run(main.main, () => {
    home = home_without_clock("ann")
    (a, check) = (home.add_usual_computer("a"), checked(9_000, "2026-12-01T03:00:00.900Z"))
    _ = home.owner.patch("{home.path}/computers/a", `{"tick_ms":1000}`)
    for line in [failure, failure, check] { _ = post_events(a, [line]) }

    ids: List<Text> = ["a:1:9000:0", "a:1:9000:2", "a:1:9000:1"]
    for added in [1, 0] {
      saved = post_events(a, [failure, failure, check])
      expect saved.int_at("added") == added and saved.json_at("ids") == json.encode(ids)
      kill()
      start([])

      expect listed(home, "id") == ids
      for id in ids[..2] { expect home.bounds_of(id) == "02:59:59.899 to 03:00:00.900" }
      late = home.get("/events?kind=failure&from=2026-12-01T03:00:00.500Z")
      expect late.int_at("definitely_inside") == 0 and late.int_at("possibly_inside") == 2
      for at, id in ids {
        expect column(home.get("/events/{id}/preceding"), "events", "event.id")
          == ids[..at].reversed()
      }
    }
  })
}

test "a ruling stays on its event when another is put before that" {
  scenarios.run(main.main, () => {
    home = home_without_clock("ann")
    (a, check) = (home.add_usual_computer("a"), checked(9_000, "2026-12-01T03:00:00.900Z"))
    for line in [failure, failure, check] { _ = post_events(a, [line]) }
    ruling = home.rule(distrust_event("a:1:9000:1")).text_at("id")
    _ = post_events(a, [failure, failure, check])
    expect listed(home, "kind") == ["failure", "failure", "clock_check"]
    expect home.field_of("a:1:9000:1", "rulings") == json.encode([ruling])
    expect home.field_of("a:1:9000:1", "set_aside") == "true"
    expect not home.get("/events?kind=failure").contains(ruling)
  })
}

test "a question that's posted after its answer comes before it, if its batch has both" {
  was_deleted = each(true, false)
  scenarios.run(main.main, () => {
    home = home_without_clock("ann")
    (a, question, answer) = (home.add_usual_computer("a"), sent(5, "q"), received(5, "b", "r"))
    _ = post_events(home.add_usual_computer("b"), [received(70, "a", "q"), sent(70, "r")])
    if was_deleted { delete(home, post_events(a, [question]).text_at("ids.0")) }
    expect post_events(a, [answer]).text_at("ids.0") == "a:1:5:0"
    expect post_events(a, [question, answer]).json_at("ids") == `["a:1:5:1","a:1:5:0"]`

    expect listed(home, "id") == ["a:1:5:1", "b:1:70:0", "b:1:70:1", "a:1:5:0"]
    receipts = home.get("/events?kind=received")
    expect column(receipts, "events", "event.send") == ["a:1:5:1", "b:1:70:1"]
    expect receipts.int_at("contradictions") == 0
  })
}

test "a saved event is the first line that fits" {
  scenarios.run(main.main, () => {
    home = home_without_clock("ann")
    a = home.add_usual_computer("a")
    for batch in ["A", "B A"] { _ = post_events(a, logged_words(5, batch)) }
    expect listed(home, "text") == ["B", "A"]
    _ = post_events(a, logged_words(5, "A B A"))
    expect listed(home, "text") == ["A", "B", "A"] and listed(home, "id")[2] == "a:1:5:0"
    _ = post_events(a, logged_words(5, "A A B A A"))
    expect listed(home, "id") == ["a:1:5:2", "a:1:5:3", "a:1:5:1", "a:1:5:0", "a:1:5:4"]
  })
}

test "a batch settles no order if it lacks a saved event, or has them in another order" {
  steps: List<(Str, Str)> = each(
    [("A C", "A C"), ("B A", "A C B"), ("A C B A", "A C B A")],
    [("A B", "A B"), ("B A", "A B"), ("C B A", "A B C")],
  )
  scenarios.run(main.main, () => {
    home = home_without_clock("ann")
    a = home.add_usual_computer("a")
    for (batch, expected) in steps {
      _ = post_events(a, logged_words(5, batch))
      expect listed(home, "text").join(" ") == expected
    }
  })
}

test "a deleted event that's posted again comes back in its place" {
  scenarios.run(main.main, () => {
    home = new_home("ann")
    (pi, first, second) = (home.add_computer("pi"), logged(5, "first"), logged(5, "second"))
    _ = post_events(pi, [first, second])
    expect home.owner.delete("{home.path}/events/pi:1:5:0").status() == 204
    _ = post_events(pi, [first, second])
    expect column(home.get("/events"), "events", "event.text") == ["first", "second"]
  })
}

test "a repeat of the end of a batch gets the ids that those events were given" {
  scenarios.run(main.main, () => {
    (pi, a, b) = (new_home("ann").add_computer("pi"), logged(5, "a"), logged(5, "b"))
    _ = post_events(pi, [a, b, a])
    expect post_events(pi, [b, a]).body == `{"added":0,"ids":["pi:1:5:1","pi:1:5:2"]}`
  })
}

test "a deleted event that's posted again alone goes last" {
  scenarios.run(main.main, () => {
    home = home_without_clock("ann")
    a = home.add_usual_computer("a")
    delete(home, post_events(a, logged_words(5, "A B")).text_at("ids.0"))
    _ = post_events(a, logged_words(5, "A"))
    expect listed(home, "text") == ["B", "A"]
  })
}

test "a deleted event comes back where its batch shows, though others have been moved" {
  scenarios.run(main.main, () => {
    home = home_without_clock("ann")
    a = home.add_usual_computer("a")
    delete(home, post_events(a, logged_words(5, "B C D")).text_at("ids.1"))
    for batch in ["A B D", "C D"] { _ = post_events(a, logged_words(5, batch)) }
    expect listed(home, "text") == ["A", "B", "C", "D"]

    expect home.owner.delete(home.path).status() == 204
    wait(1m)
    expect stored_rows("moves").is_empty()
  })
}

test "a full uptime takes a batch's order too, and each of its events has its own id" {
  scenarios.run(main.main, () => {
    home = home_without_clock("ann")
    (a, words) = (home.add_usual_computer("a"), List<Text>.filled_by(1_000, i => "{i}"))
    delete(home, post_events(a, logged_words(5, words.join(" "))).text_at("ids.0"))
    log = words[1..500] + ["new"] + words[500..]
    expect post_events(a, logged_words(5, log.join(" "))).text_at("ids.499") == "a:1:5:0"
    expect json.decode<served.Events>(home.get("/events?limit=1000").body).events
        .map(found => found.event.text)
      == log
    expect post_events(a, logged_words(5, "more")).status() == 409
  })
}

test "an event isn't dated by the posting of a line that it's later put before" {
  scenarios.run(main.main, () => {
    home = new_home("ann")
    a = home.add_usual_computer("a")
    _ = home.owner.patch("{home.path}/computers/a", `{"tick_ms":60000}`)
    _ = post_events(a, logged_words(5, "A"))
    wait(59s)
    happened = Clock.now()
    wait(1h)
    id = post_events(a, logged_words(5, "B A")).text_at("ids.0")
    shown = home.get("/events/{id}/preceding").text_at("of.latest")
    expect time.parse(shown) is some(latest) and happened <= latest < happened + 4s
  })
}

test "a moved event is dated by the batch that moved it, if that came within a tick" {
  scenarios.run(main.main, () => {
    home = new_home("ann")
    a = home.add_usual_computer("a")
    _ = home.owner.patch(home.path, `{"server_clock_error_ms":0}`)
    _ = home.owner.patch("{home.path}/computers/a", `{"tick_ms":60000}`)
    _ = post_events(a, logged_words(5, "A"))
    wait(2s)
    posted = Clock.now()
    _ = post_events(a, logged_words(5, "B A"))
    answered = Clock.now()

    expect listed(home, "id") == ["a:1:5:1", "a:1:5:0"]
    before_restart = home.get("/events")
    for found in json.decode<served.Events>(before_restart.body).events {
      expect found.event.earliest is none
      expect found.event.latest is some(latest) and posted <= latest <= answered + 1ms
    }

    kill()
    start([])
    expect home.get("/events").body == before_restart.body
  })
}

test "a repeated boot number merges two boots unnoticed" {
  scenarios.run(main.main, () => {
    home = home_without_clock("ann")
    a = home.add_usual_computer("a")
    disk = logged(5_000, "disk", kind: "failure")
    _ = post_events(a, [logged(3_000, "first"), disk])
    again = post_events(a, [logged(2_000, "second"), disk])
    expect again.int_at("added") == 1
    expect listed(home, "text") == ["second", "first", "disk"]
    expect home.get("/outages").int_at("outages.size") == 0
    expect home.get("/contradictions").int_at("total") == 0
  })
}

// Each run has a different fault, such as a power cut, and another order of the posts.
test "whatever fails, posts that race to put a log in order leave it in order" {
  scenarios.run(main.main, () => {
    home = new_home("ann")
    a = home.add_usual_computer("a")
    _ = post_events(a, logged_words(5, "C"))
    _ = simulate(
      () => tasks.map_index(2, i => post_events(a, logged_words(5, ["B C", "A B C"][i])))
    )
    expect listed(home, "text").is_sorted() and listed(home, "id").last() == "a:1:5:0"
    _ = post_events(a, logged_words(5, "A B C"))
    expect listed(home, "text") == ["A", "B", "C"]
  })
}

// Tries every log of four lines, and every way to split it.
test "a log that's posted in any batches and then whole is just that log, and its ids last" {
  log = List<Text>.filled_by(4, at => if at == 0 { "A" } else { each("A", "B", "C") })
  gaps = List<Text>.filled_by(3, _ => each(" ", ","))
  batches: Text = "{log[0]}{gaps[0]}{log[1]}{gaps[1]}{log[2]}{gaps[2]}{log[3]}"
  scenarios.run(main.main, () => {
    home = home_without_clock("ann")
    a = home.add_usual_computer("a")
    for batch in batches.split(',') { _ = post_events(a, logged_words(5, batch)) }
    (old_ids, old_texts) = (listed(home, "id"), listed(home, "text"))

    whole = post_events(a, logged_words(5, log.join(" ")))
    ids = listed(home, "id")
    expect listed(home, "text") == log and whole.json_at("ids") == json.encode(ids)
    expect ids.filter(id => old_ids.has(id)) == old_ids
    expect old_ids.filter_map(id => log[try ids.find(id)]) == old_texts
  })
}

test "a log that's posted again is in its own order, whatever was deleted from it" {
  log = List<Text>.filled_by(4, at => if at == 0 { "a" } else { each("a", "b") })
  is_deleted = List.filled_by(4, _ => each(false, true))
  scenarios.run(main.main, () => {
    home = new_home("ann")
    (pi, lines) = (home.add_computer("pi"), log.map(text => logged(5, text)))
    _ = post_events(pi, lines)
    for tie in 0..log.size {
      if is_deleted[tie] { _ = home.owner.delete("{home.path}/events/pi:1:5:{tie}") }
    }

    again = post_events(pi, lines)
    listed = home.get("/events")
    expect column(listed, "events", "event.text") == log
    expect json.encode(column(listed, "events", "event.id")) == again.json_at("ids")
  })
}

// The rest of this file is a slow, plain model of reposting, which shares no code with
// placing.stet.

// With so few values, posts often repeat each other in part.
type Few = Int where 0 <= it < 2
data Line { uptime_ms: Few, word: Few }
type Lines = List<Line> where it.size <= 4
type Step = post(Lines) | delete(uptime_ms: Few, tie: Few) | lose_power
type Steps = List<Step> where it.size <= 10

// `place` orders the events of one uptime, and a deleted one leaves a gap.
data Kept { line: Line, place: Int, tie: Int? = none }

fn Kept.id(self) -> Text {
  "pi:1:{@line.uptime_ms}:{@tie else panic("it's been numbered")}"
}

// The nth copy of a line in a batch stands for the nth that's kept, and is new if there's none.
fn place_last(kept: [Kept], lines: [Line]) -> List<Kept> {
  var all = copy kept, placed = List<Kept>()
  for at, line in lines {
    nth = lines[..at].count(earlier => earlier == line)
    if all.count(each => each.line == line) == nth {
      all.push(Kept { line, place: (all.map(each => each.place).max() else -1) + 1 })
    }

    placed.push(all.filter(each => each.line == line)[nth])
  }

  placed
}

// If that's out of order, they go in the first run of places that adds as many, and replaces none.
fn place(kept: [Kept], lines: [Line]) -> List<Kept> {
  last = place_last(kept, lines)
  if last.map(each => each.place).is_sorted() { return last }
  for first in 0..kept[kept.size - 1].place + 1 {
    run = List.filled_by(lines.size, i => {
      tie = kept.first_where(each => each.place == first + i)?.tie
      Kept { line: lines[i], place: first + i, tie }
    })

    new = run.filter(each => not kept.has(each))
    is_free = new.all(each => each.tie is none)
    if is_free and new.size == last.count(each => not kept.has(each)) { return run }
  }

  last
}

// If the batch has all that's kept, in its order, each new line is squeezed in where the batch has
// it. Returns none for any other batch.
fn settle(kept: [Kept], lines: [Line]) -> List<Kept>? {
  var all = copy kept
  for at, line in lines {
    if all.get(at)?.line == line { continue }
    free = if at == 0 { 0 } else { all[at - 1].place + 1 }
    if all.get(at)?.place == free {
      for edit later in all[at..] { later.place += 1 }
    }

    all.insert(at, Kept { line, place: free })
  }

  if all.size > lines.size { return none }
  usual = place(kept, lines).map(each => each.place)
  if usual.is_sorted() {
    List.filled_by(all.size, i => Kept { ..all[i], place: usual[i] })
  } else {
    all
  }
}

// A new event's tie is the first free one from its place on.
fn number(take placed: List<Kept>, kept: [Kept]) -> List<Kept> {
  for at in 0..placed.size {
    if placed[at].tie is not none { continue }
    var tie = placed[at].place
    while (kept + placed).any(each => each.tie == tie) { tie += 1 }
    placed[at].tie = tie
  }

  placed
}

fn post_to_list(edit kept: List<Kept>, lines: [Line]) -> List<Text> {
  var by_uptime = List.filled_by(2, ms => {
    (own, batch) =
      (kept.filter(it => it.line.uptime_ms == ms), lines.filter(it => it.uptime_ms == ms))
    number(settle(own, batch) else place(own, batch), own)
  })

  placed = lines.map(line => by_uptime[line.uptime_ms].remove(0))
  ids = placed.map(each => each.id())
  kept = (kept.filter(each => not ids.has(each.id())) + placed).sorted_by(each => each.place)
  ids
}

test "the events are those of a plain list, however they're repeated and deleted" (steps: Steps) {
  compare_with_list(steps)
}

// Batches that grow are the likeliest to have all that's saved.
test "so are those of one uptime, as longer and longer batches are posted" (seed: Int) {
  var rng = random.new(seed)
  compare_with_list(List<Step>.filled_by(10, done => {
    if rng.below(3) == 0 { return :delete(0, rng.below(2)) }
    size = 1 + rng.below(min(done + 1, 4))
    :post(List.filled_by(size, _ => Line { uptime_ms: 0, word: rng.below(2) }))
  }))
}

fn compare_with_list(steps: Steps) {
  scenarios.run(main.main, () => {
    home = new_home("ann")
    pi = home.add_computer("pi")
    var kept = List<Kept>()
    for step in steps {
      match step {
        :post(lines) => {
          (texts, had) = (lines.map(each => logged(each.uptime_ms, "{each.word}")), kept.size)
          saved = post_events(pi, texts)
          expect saved.json_at("ids") == json.encode(post_to_list(edit kept, lines))
          expect saved.int_at("added") == kept.size - had
        }
        :delete(uptime_ms, tie) => {
          id = "pi:1:{uptime_ms}:{tie}"
          status = home.owner.delete("{home.path}/events/{id}").status()
          expect status == if kept.any(each => each.id() == id) { 204 } else { 404 }
          kept.retain(each => each.id() != id)
        }
        :lose_power => {
          power_loss()
          start([])
        }
      }

      (listed, in_order) = (home.get("/events"), kept.sorted_by(each => each.line.uptime_ms))
      expect column(listed, "events", "event.id") == in_order.map(each => each.id())
      expect column(listed, "events", "event.text") == in_order.map(each => "{each.line.word}")
    }
  })
}
