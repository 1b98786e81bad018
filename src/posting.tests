import random
import tasks
import time
import server/scenarios { anonymous, as_user, power_loss, start }
import ./main
import ./scenes { checked, column, logged, new_home, post_events, sent }

with scenarios

test "events with the same uptime keep the order they were posted in, and a repeat adds nothing" {
  scenarios.run(main.main, () => {
    pi = new_home("ann").add_computer("pi")
    first = post_events(pi, [logged(5, "z"), logged(5, "a"), logged(5, "a"), logged(2, "early")])
    expect first.json_at("ids") == `["pi:1:5:0","pi:1:5:1","pi:1:5:2","pi:1:2:0"]`

    again = post_events(pi, [logged(5, "a"), logged(5, "a"), logged(5, "new")])
    expect again.json_at("ids") == `["pi:1:5:1","pi:1:5:2","pi:1:5:3"]`
    expect first.int_at("added") == 4 and again.int_at("added") == 1
  })
}

test "a deleted event that's posted again comes back in its place" {
  scenarios.run(main.main, () => {
    home = new_home("ann")
    (pi, first, second) = (home.add_computer("pi"), logged(5, "first"), logged(5, "second"))
    _ = post_events(pi, [first, second])
    expect home.owner.delete("{home.path}/events/pi:1:5:0").status() == 204
    _ = post_events(pi, [first, second])
    expect column(home.get("/events"), "events", "event.text") == ["first", "second"]
  })
}

test "a repeat of the end of a batch gets the ids that those events were given" {
  scenarios.run(main.main, () => {
    (pi, a, b) = (new_home("ann").add_computer("pi"), logged(5, "a"), logged(5, "b"))
    _ = post_events(pi, [a, b, a])
    expect post_events(pi, [b, a]).body == `{"added":0,"ids":["pi:1:5:1","pi:1:5:2"]}`
  })
}

test "a batch with one bad event is refused whole" {
  scenarios.run(main.main, () => {
    pi = new_home("ann").add_computer("pi")
    for bad in [
      `{"boot":-1,"uptime_ms":0}`,
      `{"boot":1,"uptime_ms":1000000000001}`,
      `{"boot":1,"uptime_ms":0,"kind":"sent"}`,
      `{"boot":1,"uptime_ms":0,"kind":"received","message":"m"}`,
      `{"boot":1,"uptime_ms":0,"kind":"clock_check"}`,
      `{"boot":1,"uptime_ms":0,"time":"2027-01-01T00:00:00Z"}`,
    ] {
      refused = post_events(pi, [logged(5, "fine"), bad])
      expect refused.status() == 400 and refused.text_at("field").starts_with("events[1].")
    }

    expect post_events(pi, [logged(5, "fine")]).int_at("added") == 1
  })
}

test "the limits on a text and a message id count bytes" {
  scenarios.run(main.main, () => {
    pi = new_home("ann").add_usual_computer("pi")
    (text, message) = ("é".repeat(1_000), "é".repeat(64))
    expect post_events(pi, [logged(5, text), sent(6, message)]).int_at("added") == 2
    for (bad, field) in [
      (logged(5, "{text}x"), "text"),
      (sent(6, "{message}x"), "message"),
      (sent(6, ""), "message"),
    ] {
      refused = post_events(pi, [bad])
      expect refused.status() == 400 and refused.text_at("field") == "events[0].{field}"
    }
  })
}

test "a clock check outside the years 0000 to 9999 is refused with its batch" {
  scenarios.run(main.main, () => {
    home = new_home("ann")
    pi = home.add_computer("pi")
    for bad in ["9999-12-31T23:59:59-10:00", "0000-01-01T00:00:00+10:00", "9999-12-31T23:59:60Z"] {
      refused = post_events(pi, [logged(5, "fine"), checked(6, bad)])
      expect refused.status() == 400 and refused.text_at("field") == "events[1].time"
      expect home.get("/events").int_at("events.size") == 0
    }

    expect post_events(pi, [logged(5, "fine"), checked(6, "9999-12-31T23:59:59Z")]).int_at("added")
      == 2
  })
}

// Tries the ways to write a time near the start of the year 0000, and near the end of 9999.
test "a check is accepted just if its time can be written in UTC, and then it reads back" {
  (year_0, year_10000) =
    (Moment.from_seconds(-62_167_219_200), Moment.from_seconds(253_402_300_800))
  (minute_text, minute) = each(("0000-01-01T00:00", year_0), ("9999-12-31T23:59", year_10000 - 1m))
  (zone, offset) =
    each(("Z", 0m), ("+00:01", 1m), ("-00:01", -1m), ("+23:59", 1_439m), ("-23:59", -1_439m))
  scenarios.run(main.main, () => {
    home = new_home("ann")
    for i, (second_text, second) in [
      ("00", 0s),
      ("59", 59s),
      ("59.9999999", 1m - 1us),
      ("60", 1m),
    ] {
      meant = minute + second - offset
      posted =
        post_events(home.add_computer("pi{i}"), [checked(5, "{minute_text}:{second_text}{zone}")])

      // Of these times, only the end of a year can have a leap second.
      is_writable = year_0 <= meant < year_10000 and (second < 1m or meant == year_0)
      expect posted.status() == if is_writable { 200 } else { 400 }
      if not is_writable { continue }
      expect time.parse(home.get("/events?computer=pi{i}").text_at("events.0.event.time")) == meant
    }
  })
}

test "a batch, and one uptime, can have 1,000 events" {
  scenarios.run(main.main, () => {
    pi = new_home("ann").add_computer("pi")
    lines = List.filled_by(1_001, i => logged(5, "{i}"))
    expect post_events(pi, lines).status() == 400
    expect post_events(pi, lines[1..]).int_at("added") == 1_000
    expect post_events(pi, [lines[0]]).status() == 409
  })
}

test "only a computer's current key posts, and it does nothing else" {
  scenarios.run(main.main, () => {
    home = new_home("ann")
    old_pi = home.add_computer("pi")
    expect old_pi.get("{home.path}/computers").status() == 401
    expect post_events(home.owner, [logged(5, "a")]).status() == 401
    expect post_events(anonymous(), [logged(5, "a")]).status() == 401

    replaced = home.owner.post("{home.path}/computers/pi/key", "")
    expect post_events(old_pi, [logged(5, "a")]).status() == 401
    new_pi = as_user("pi").with_login(replaced, token_at: "key")
    expect post_events(new_pi, [logged(5, "a")]).text_at("ids.0") == "pi:1:5:0"
  })
}

// Each run has a different fault, such as a power cut or a full disk, and the posts race.
test "whatever fails, an acknowledged event is kept and a retry doesn't double it" {
  scenarios.run(main.main, () => {
    pi = new_home("ann").add_computer("pi")
    replies = simulate(() => tasks.map_index(3, i => post_events(pi, [
      logged(5, "shared"),
      logged(5, "{i}"),
    ])))

    var ids = Set<Text>()
    for i, reply in replies {
      retry = post_events(pi, [logged(5, "shared"), logged(5, "{i}")])
      if reply.end is :status(200) {
        expect retry.int_at("added") == 0 and retry.json_at("ids") == reply.json_at("ids")
      }

      ids.extend([retry.text_at("ids.0"), retry.text_at("ids.1")])
    }

    expect ids.keys().sorted() == ["pi:1:5:0", "pi:1:5:1", "pi:1:5:2", "pi:1:5:3"]
  })
}

// With so few values, posts often repeat each other in part.
type Few = Int where 0 <= it < 2
data Line { uptime_ms: Few, word: Few }
type Lines = List<Line> where it.size <= 4
type Step = post(Lines) | delete(uptime_ms: Few, tie: Few) | lose_power
type Steps = List<Step> where it.size <= 10

// `place` orders the events of one uptime, and a deleted one leaves a gap.
data Kept { line: Line, place: Int, tie: Int? = none }

fn Kept.id(self) -> Text {
  "pi:1:{@line.uptime_ms}:{@tie else panic("it's been numbered")}"
}

// The nth copy of a line in a batch stands for the nth that's kept, and is new if there's none.
fn place_last(kept: [Kept], lines: [Line]) -> List<Kept> {
  var all = copy kept, placed = List<Kept>()
  for at, line in lines {
    nth = lines[..at].count(earlier => earlier == line)
    if all.count(each => each.line == line) == nth {
      all.push(Kept { line, place: (all.map(each => each.place).max() else -1) + 1 })
    }

    placed.push(all.filter(each => each.line == line)[nth])
  }

  placed
}

// If that's out of order, they go in the first run of places that adds as many, and replaces none.
fn place(kept: [Kept], lines: [Line]) -> List<Kept> {
  last = place_last(kept, lines)
  if last.map(each => each.place).is_sorted() { return last }
  for first in 0..kept[kept.size - 1].place + 1 {
    run = List.filled_by(lines.size, i => {
      tie = kept.first_where(each => each.place == first + i)?.tie
      Kept { line: lines[i], place: first + i, tie }
    })

    new = run.filter(each => not kept.has(each))
    is_free = new.all(each => each.tie is none)
    if is_free and new.size == last.count(each => not kept.has(each)) { return run }
  }

  last
}

// If the batch has all that's kept, in its order, each new line is squeezed in where the batch has
// it. Returns none for any other batch.
fn settle(kept: [Kept], lines: [Line]) -> List<Kept>? {
  var all = copy kept
  for at, line in lines {
    if all.get(at)?.line == line { continue }
    free = if at == 0 { 0 } else { all[at - 1].place + 1 }
    if all.get(at)?.place == free {
      for edit later in all[at..] { later.place += 1 }
    }

    all.insert(at, Kept { line, place: free })
  }

  if all.size > lines.size { return none }
  usual = place(kept, lines).map(each => each.place)
  if usual.is_sorted() {
    List.filled_by(all.size, i => Kept { ..all[i], place: usual[i] })
  } else {
    all
  }
}

// A new event's tie is the first free one from its place on.
fn number(take placed: List<Kept>, kept: [Kept]) -> List<Kept> {
  for at in 0..placed.size {
    if placed[at].tie is not none { continue }
    var tie = placed[at].place
    while (kept + placed).any(each => each.tie == tie) { tie += 1 }
    placed[at].tie = tie
  }

  placed
}

fn post_to_list(edit kept: List<Kept>, lines: [Line]) -> List<Text> {
  var by_uptime = List.filled_by(2, ms => {
    (own, batch) =
      (kept.filter(it => it.line.uptime_ms == ms), lines.filter(it => it.uptime_ms == ms))
    number(settle(own, batch) else place(own, batch), own)
  })

  placed = lines.map(line => by_uptime[line.uptime_ms].remove(0))
  ids = placed.map(each => each.id())
  kept = (kept.filter(each => not ids.has(each.id())) + placed).sorted_by(each => each.place)
  ids
}

test "the events are those of a plain list, however they're repeated and deleted" (steps: Steps) {
  compare_with_list(steps)
}

// Batches that grow are the likeliest to have all that's saved.
test "so are those of one uptime, as longer and longer batches are posted" (seed: Int) {
  var rng = random.new(seed)
  compare_with_list(List<Step>.filled_by(10, done => {
    if rng.below(3) == 0 { return :delete(0, rng.below(2)) }
    size = 1 + rng.below(min(done + 1, 4))
    :post(List.filled_by(size, _ => Line { uptime_ms: 0, word: rng.below(2) }))
  }))
}

fn compare_with_list(steps: Steps) {
  scenarios.run(main.main, () => {
    home = new_home("ann")
    pi = home.add_computer("pi")
    var kept = List<Kept>()
    for step in steps {
      match step {
        :post(lines) => {
          (texts, had) = (lines.map(each => logged(each.uptime_ms, "{each.word}")), kept.size)
          saved = post_events(pi, texts)
          expect saved.json_at("ids") == json.encode(post_to_list(edit kept, lines))
          expect saved.int_at("added") == kept.size - had
        }
        :delete(uptime_ms, tie) => {
          id = "pi:1:{uptime_ms}:{tie}"
          status = home.owner.delete("{home.path}/events/{id}").status()
          expect status == if kept.any(each => each.id() == id) { 204 } else { 404 }
          kept.retain(each => each.id() != id)
        }
        :lose_power => {
          power_loss()
          start([])
        }
      }

      (listed, in_order) = (home.get("/events"), kept.sorted_by(each => each.line.uptime_ms))
      expect column(listed, "events", "event.id") == in_order.map(each => each.id())
      expect column(listed, "events", "event.text") == in_order.map(each => "{each.line.word}")
    }
  })
}

test "a log that's posted again is in its own order, whatever was deleted from it" {
  log = List<Text>.filled_by(4, at => if at == 0 { "a" } else { each("a", "b") })
  is_deleted = List.filled_by(4, _ => each(false, true))
  scenarios.run(main.main, () => {
    home = new_home("ann")
    (pi, lines) = (home.add_computer("pi"), log.map(text => logged(5, text)))
    _ = post_events(pi, lines)
    for tie in 0..log.size {
      if is_deleted[tie] { _ = home.owner.delete("{home.path}/events/pi:1:5:{tie}") }
    }

    again = post_events(pi, lines)
    listed = home.get("/events")
    expect column(listed, "events", "event.text") == log
    expect json.encode(column(listed, "events", "event.id")) == again.json_at("ids")
  })
}
