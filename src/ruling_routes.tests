import json
import tasks
import server/scenarios { kill, start }
import ./main
import ./scenes {
  accept_code, checked, column, distrust_clock, distrust_event, happened_at, home_without_clock,
  logged, post_events, received, sent, sign_up,
}
import ./served { Rulings }

with scenarios

test "rulings are listed oldest first, survive a restart, and never share an id" {
  scenarios.run(main.main, () => {
    home = home_without_clock("ann")
    _ = post_events(home.add_computer("a"), [
      checked(1_000, "2026-12-01T00:00:01Z"),
      received(2_000, "b", "x"),
    ])
    first = home.rule(`{"kind":"distrust_event","event":"a:1:2000:0","note":"an echo"}`)
    second = home.rule(distrust_clock("a", 1))
    (first_id, second_id) = (first.text_at("id"), second.text_at("id"))
    expect first.status() == 201 and second.status() == 201
    expect first.body.replace(first_id, "")
      == `{"id":"","kind":"distrust_event","event":"a:1:2000:0","note":"an echo",`
        + `"event_count":1,"set_aside":false}`
    expect second.body.replace(second_id, "")
      == `{"id":"","kind":"distrust_clock","computer":"a","boot":1,`
        + `"event_count":1,"set_aside":false}`
    expect home.get("/rulings").json_at("rulings") == "[{first.body},{second.body}]"

    expect home.withdraw(second_id).status() == 204
    kill()
    start([])
    again = home.rule(distrust_clock("a", 1))
    expect again.status() == 201 and home.withdraw(second_id).status() == 404
    expect home.get("/rulings").json_at("rulings") == "[{first.body},{again.body}]"
  })
}

test "a ruling is only a repeat if its note is the same too" {
  scenarios.run(main.main, () => {
    home = home_without_clock("ann")
    _ = home.add_computer("a")
    first = home.rule(distrust_clock("a"))
    repeat = home.rule(`{"kind":"distrust_clock","computer":"a","boot":null,"note":""}`)
    expect repeat.status() == 200 and repeat.body == first.body
    expect home.rule(`{"kind":"distrust_clock","computer":"a","note":"no RTC"}`).status() == 201
  })
}

test "a ruling on something unknown gets 404, and other bad input gets 400" {
  scenarios.run(main.main, () => {
    home = home_without_clock("ann")
    _ = post_events(home.add_computer("a"), [sent(1_000, "x"), received(2_000, "b", "x")])
    expect home.rule(distrust_clock("b")).status() == 404
    expect home.rule(distrust_event("a:1:999:0")).status() == 404
    expect home.withdraw("1").status() == 404
    for bad in [
      `{"computer":"a"}`,
      `{"kind":"trust_clock","computer":"a"}`,
      `{"kind":"distrust_clock"}`,
      `{"kind":"distrust_clock","computer":"a","boot":-1}`,
      `{"kind":"distrust_clock","computer":"a","event":"a:1:2000:0"}`,
      `{"kind":"distrust_event","event":"a:1:2000:0","boot":1}`,
      `{"kind":"distrust_event","event":"a:1:2000"}`,
      `{"kind":"distrust_event","event":"a:1:1000:0"}`,
    ] {
      expect home.rule(bad).status() == 400
    }

    with_note = `{"kind":"distrust_clock","computer":"a","note":"?"}`
    expect home.rule(with_note.replace("?", "é".repeat(250) + "x")).status() == 400
    expect home.get("/rulings").body == `{"rulings":[]}`
    expect home.rule(with_note.replace("?", "é".repeat(250))).status() == 201
  })
}

test "a cluster holds 1,000 rulings, which only its owner changes" {
  set_time_limit(120s)
  scenarios.run(main.main, () => {
    (home, helper, stranger) = (home_without_clock("ann"), sign_up("bo"), sign_up("cy"))
    a = home.add_computer("a")
    _ = accept_code(helper, home.invite())
    ids = List.filled_by(1_000, i => {
      made = home.rule(distrust_clock("a", i + 1))
      expect made.status() == 201 and made.int_at("event_count") == 0
      made.text_at("id")
    })

    expect home.rule(distrust_clock("a", 1_001)).status() == 409
    expect home.rule(distrust_clock("a", 1_000)).status() == 200

    path = "{home.path}/rulings"
    expect column(helper.get(path), "rulings", "id") == ids
    expect stranger.get(path).status() == 404 and a.get(path).status() == 401
    for (caller, status) in [(helper, 403), (stranger, 404), (a, 401)] {
      expect caller.post(path, distrust_clock("a", 1)).status() == status
      expect caller.delete("{path}/{ids[0]}").status() == status
    }

    expect home.owner.delete("{home.path}/computers/a").status() == 204
    _ = post_events(home.add_computer("a"), [checked(1_000, "2026-12-01T00:00:01Z")])
    expect home.get("/rulings").int_at("rulings.size") == 0
    expect home.get("/events").json_at("events.0.event.set_aside") == "false"
  })
}

test "a stated time has a clock check's limits and default" {
  scenarios.run(main.main, () => {
    (home, id, time) = (home_without_clock("ann"), "a:1:1000:0", "2026-12-01T03:00:00.0005Z")
    _ = post_events(home.add_computer("a"), [logged(1_000)])
    expect home.rule(happened_at("a:1:999:0", time)).status() == 404
    for bad in [
      happened_at(id, time, -1),
      happened_at(id, time, 86_400_001),
      happened_at(id, "9999-12-31T23:59:59-01:00"),
      happened_at(id, "0000-01-01T00:00:00+01:00"),
      happened_at(id, "yesterday"),
      `{"kind":"happened_at","event":"a:1:1000:0"}`,
      `{"kind":"distrust_clock","computer":"a","error_ms":0}`,
    ] {
      expect home.rule(bad).status() == 400
    }

    for error_ms in [0, 1_000, 86_400_000] {
      expect home.rule(happened_at(id, time, error_ms)).status() == 201
    }

    kill()
    start([])
    expect home.rule(happened_at(id, "2026-12-01T04:00:00.0005+01:00", none)).status() == 200
    expect home.bounds_of(id) == "03:00:00.000 to 03:00:00.001"
  })
}

test "a stated time's bound is null if its error takes it outside the years that can be written" {
  (time, outer) =
    each(("0000-01-01T00:00:00.000Z", "earliest"), ("9999-12-31T23:59:59.999Z", "latest"))
  scenarios.run(main.main, () => {
    home = home_without_clock("ann")
    _ = post_events(home.add_computer("a"), [logged(1_000)])
    _ = home.rule(happened_at("a:1:1000:0", time, 1))
    expect home.field_of("a:1:1000:0", outer) == "null"
    _ = home.rule(happened_at("a:1:1000:0", time, 0))
    expect home.field_of("a:1:1000:0", outer) == json.quote(time)
  })
}

// In these two, each run has a different fault, such as a power cut, and another order of requests.
test "whatever fails, a ruling that's posted twice at once is saved once, and kept" {
  scenarios.run(main.main, () => {
    home = home_without_clock("ann")
    _ = post_events(home.add_computer("a"), [logged(1_000)])
    body = happened_at("a:1:1000:0", "2026-12-01T03:00:00Z")
    replies = simulate(() => tasks.map_index(2, _ => home.rule(body)))

    ids = column(home.get("/rulings"), "rulings", "id")
    expect ids.size <= 1 and replies.count(reply => reply.end is :status(201)) <= 1
    for reply in replies {
      if reply.end is :status(200 | 201) { expect ids == [reply.text_at("id")] }
    }
  })
}

test "whatever fails, a ruling that races the deletion of its event doesn't outlast it" {
  scenarios.run(main.main, () => {
    home = home_without_clock("ann")
    _ = post_events(home.add_computer("a"), [logged(1_000)])
    _ = home.rule(happened_at("a:1:1000:0", "2026-12-01T03:00:00Z"))
    replies = simulate(() => tasks.map_index(2, i => {
      if i == 0 {
        home.rule(happened_at("a:1:1000:0", "2026-12-01T04:00:00Z"))
      } else {
        home.owner.delete("{home.path}/events/a:1:1000:0")
      }
    }))

    rulings = json.decode<Rulings>(home.get("/rulings").body).rulings
    is_kept = home.get("/events").int_at("events.size") == 1
    expect rulings.is_empty() != is_kept
    if replies[1].end is :status(204) { expect not is_kept }
    if replies[0].end is :status(201) and is_kept { expect rulings.size == 2 }
  })
}
