import tasks
import time
import server/scenarios { anonymous, as_user }
import ./main
import ./scenes { checked, logged, new_home, post_events, sent }

with scenarios

test "events with the same uptime keep the order they were posted in, and a repeat adds nothing" {
  scenarios.run(main.main, () => {
    pi = new_home("ann").add_computer("pi")
    first = post_events(pi, [logged(5, "z"), logged(5, "a"), logged(5, "a"), logged(2, "early")])
    expect first.json_at("ids") == `["pi:1:5:0","pi:1:5:1","pi:1:5:2","pi:1:2:0"]`

    again = post_events(pi, [logged(5, "a"), logged(5, "a"), logged(5, "new")])
    expect again.json_at("ids") == `["pi:1:5:1","pi:1:5:2","pi:1:5:3"]`
    expect first.int_at("added") == 4 and again.int_at("added") == 1
  })
}

test "a batch with one bad event is refused whole" {
  scenarios.run(main.main, () => {
    pi = new_home("ann").add_computer("pi")
    for bad in [
      `{"boot":-1,"uptime_ms":0}`,
      `{"boot":1,"uptime_ms":1000000000001}`,
      `{"boot":1,"uptime_ms":0,"kind":"sent"}`,
      `{"boot":1,"uptime_ms":0,"kind":"received","message":"m"}`,
      `{"boot":1,"uptime_ms":0,"kind":"clock_check"}`,
      `{"boot":1,"uptime_ms":0,"time":"2027-01-01T00:00:00Z"}`,
    ] {
      refused = post_events(pi, [logged(5, "fine"), bad])
      expect refused.status() == 400 and refused.text_at("field").starts_with("events[1].")
    }

    expect post_events(pi, [logged(5, "fine")]).int_at("added") == 1
  })
}

test "the limits on a text and a message id count bytes" {
  scenarios.run(main.main, () => {
    pi = new_home("ann").add_usual_computer("pi")
    (text, message) = ("é".repeat(1_000), "é".repeat(64))
    expect post_events(pi, [logged(5, text), sent(6, message)]).int_at("added") == 2
    for (bad, field) in [
      (logged(5, "{text}x"), "text"),
      (sent(6, "{message}x"), "message"),
      (sent(6, ""), "message"),
    ] {
      refused = post_events(pi, [bad])
      expect refused.status() == 400 and refused.text_at("field") == "events[0].{field}"
    }
  })
}

test "a clock check outside the years 0000 to 9999 is refused with its batch" {
  scenarios.run(main.main, () => {
    home = new_home("ann")
    pi = home.add_computer("pi")
    for bad in ["9999-12-31T23:59:59-10:00", "0000-01-01T00:00:00+10:00", "9999-12-31T23:59:60Z"] {
      refused = post_events(pi, [logged(5, "fine"), checked(6, bad)])
      expect refused.status() == 400 and refused.text_at("field") == "events[1].time"
      expect home.get("/events").int_at("events.size") == 0
    }

    expect post_events(pi, [logged(5, "fine"), checked(6, "9999-12-31T23:59:59Z")]).int_at("added")
      == 2
  })
}

// Tries the ways to write a time near the start of the year 0000, and near the end of 9999.
test "a check is accepted just if its time can be written in UTC, and then it reads back" {
  (year_0, year_10000) =
    (Moment.from_seconds(-62_167_219_200), Moment.from_seconds(253_402_300_800))
  (minute_text, minute) = each(("0000-01-01T00:00", year_0), ("9999-12-31T23:59", year_10000 - 1m))
  (zone, offset) =
    each(("Z", 0m), ("+00:01", 1m), ("-00:01", -1m), ("+23:59", 1_439m), ("-23:59", -1_439m))
  scenarios.run(main.main, () => {
    home = new_home("ann")
    for i, (second_text, second) in [
      ("00", 0s),
      ("59", 59s),
      ("59.9999999", 1m - 1us),
      ("60", 1m),
    ] {
      meant = minute + second - offset
      posted =
        post_events(home.add_computer("pi{i}"), [checked(5, "{minute_text}:{second_text}{zone}")])

      // Of these times, only the end of a year can have a leap second.
      is_writable = year_0 <= meant < year_10000 and (second < 1m or meant == year_0)
      expect posted.status() == if is_writable { 200 } else { 400 }
      if not is_writable { continue }
      expect time.parse(home.get("/events?computer=pi{i}").text_at("events.0.event.time")) == meant
    }
  })
}

test "a batch, and one uptime, can have 1,000 events" {
  scenarios.run(main.main, () => {
    pi = new_home("ann").add_computer("pi")
    lines = List.filled_by(1_001, i => logged(5, "{i}"))
    expect post_events(pi, lines).status() == 400
    expect post_events(pi, lines[1..]).int_at("added") == 1_000
    expect post_events(pi, [lines[0]]).status() == 409
  })
}

test "only a computer's current key posts, and it does nothing else" {
  scenarios.run(main.main, () => {
    home = new_home("ann")
    old_pi = home.add_computer("pi")
    expect old_pi.get("{home.path}/computers").status() == 401
    expect post_events(home.owner, [logged(5, "a")]).status() == 401
    expect post_events(anonymous(), [logged(5, "a")]).status() == 401

    replaced = home.owner.post("{home.path}/computers/pi/key", "")
    expect post_events(old_pi, [logged(5, "a")]).status() == 401
    new_pi = as_user("pi").with_login(replaced, token_at: "key")
    expect post_events(new_pi, [logged(5, "a")]).text_at("ids.0") == "pi:1:5:0"
  })
}

// Each run has a different fault, such as a power cut or a full disk, and the posts race.
test "whatever fails, an acknowledged event is kept and a retry doesn't double it" {
  scenarios.run(main.main, () => {
    pi = new_home("ann").add_computer("pi")
    replies = simulate(() => tasks.map_index(3, i => post_events(pi, [
      logged(5, "shared"),
      logged(5, "{i}"),
    ])))

    var ids = Set<Text>()
    for i, reply in replies {
      retry = post_events(pi, [logged(5, "shared"), logged(5, "{i}")])
      if reply.end is :status(200) {
        expect retry.int_at("added") == 0 and retry.json_at("ids") == reply.json_at("ids")
      }

      ids.extend([retry.text_at("ids.0"), retry.text_at("ids.1")])
    }

    expect ids.keys().sorted() == ["pi:1:5:0", "pi:1:5:1", "pi:1:5:2", "pi:1:5:3"]
  })
}
