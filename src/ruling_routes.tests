import server/scenarios { kill, start }
import ./main
import ./scenes {
  accept_code, checked, column, distrust_clock, distrust_event, home_without_clock, post_events,
  received, sent, sign_up,
}

with scenarios

test "rulings are listed oldest first, survive a restart, and never share an id" {
  scenarios.run(main.main, () => {
    home = home_without_clock("ann")
    _ = post_events(home.add_computer("a"), [
      checked(1_000, "2026-12-01T00:00:01Z"),
      received(2_000, "b", "x"),
    ])
    first = home.rule(`{"kind":"distrust_event","event":"a:1:2000:0","note":"an echo"}`)
    second = home.rule(distrust_clock("a", 1))
    (first_id, second_id) = (first.text_at("id"), second.text_at("id"))
    expect first.status() == 201 and second.status() == 201
    expect first.body.replace(first_id, "")
      == `{"id":"","kind":"distrust_event","event":"a:1:2000:0","note":"an echo",`
        + `"event_count":1,"set_aside":false}`
    expect second.body.replace(second_id, "")
      == `{"id":"","kind":"distrust_clock","computer":"a","boot":1,`
        + `"event_count":1,"set_aside":false}`
    expect home.get("/rulings").json_at("rulings") == "[{first.body},{second.body}]"

    expect home.withdraw(second_id).status() == 204
    kill()
    start([])
    again = home.rule(distrust_clock("a", 1))
    expect again.status() == 201 and home.withdraw(second_id).status() == 404
    expect home.get("/rulings").json_at("rulings") == "[{first.body},{again.body}]"
  })
}

test "a ruling is only a repeat if its note is the same too" {
  scenarios.run(main.main, () => {
    home = home_without_clock("ann")
    _ = home.add_computer("a")
    first = home.rule(distrust_clock("a"))
    repeat = home.rule(`{"kind":"distrust_clock","computer":"a","boot":null,"note":""}`)
    expect repeat.status() == 200 and repeat.body == first.body
    expect home.rule(`{"kind":"distrust_clock","computer":"a","note":"no RTC"}`).status() == 201
  })
}

test "a ruling on something unknown gets 404, and other bad input gets 400" {
  scenarios.run(main.main, () => {
    home = home_without_clock("ann")
    _ = post_events(home.add_computer("a"), [sent(1_000, "x"), received(2_000, "b", "x")])
    expect home.rule(distrust_clock("b")).status() == 404
    expect home.rule(distrust_event("a:1:999:0")).status() == 404
    expect home.withdraw("1").status() == 404
    for bad in [
      `{"computer":"a"}`,
      `{"kind":"trust_clock","computer":"a"}`,
      `{"kind":"distrust_clock"}`,
      `{"kind":"distrust_clock","computer":"a","boot":-1}`,
      `{"kind":"distrust_clock","computer":"a","event":"a:1:2000:0"}`,
      `{"kind":"distrust_event","event":"a:1:2000:0","boot":1}`,
      `{"kind":"distrust_event","event":"a:1:2000"}`,
      `{"kind":"distrust_event","event":"a:1:1000:0"}`,
    ] {
      expect home.rule(bad).status() == 400
    }

    with_note = `{"kind":"distrust_clock","computer":"a","note":"?"}`
    expect home.rule(with_note.replace("?", "é".repeat(250) + "x")).status() == 400
    expect home.get("/rulings").body == `{"rulings":[]}`
    expect home.rule(with_note.replace("?", "é".repeat(250))).status() == 201
  })
}

test "a cluster holds 1,000 rulings, which only its owner changes" {
  set_time_limit(120s)
  scenarios.run(main.main, () => {
    (home, helper, stranger) = (home_without_clock("ann"), sign_up("bo"), sign_up("cy"))
    a = home.add_computer("a")
    _ = accept_code(helper, home.invite())
    ids = List.filled_by(1_000, i => {
      made = home.rule(distrust_clock("a", i + 1))
      expect made.status() == 201 and made.int_at("event_count") == 0
      made.text_at("id")
    })

    expect home.rule(distrust_clock("a", 1_001)).status() == 409
    expect home.rule(distrust_clock("a", 1_000)).status() == 200

    path = "{home.path}/rulings"
    expect column(helper.get(path), "rulings", "id") == ids
    expect stranger.get(path).status() == 404 and a.get(path).status() == 401
    for (caller, status) in [(helper, 403), (stranger, 404), (a, 401)] {
      expect caller.post(path, distrust_clock("a", 1)).status() == status
      expect caller.delete("{path}/{ids[0]}").status() == status
    }

    expect home.owner.delete("{home.path}/computers/a").status() == 204
    _ = post_events(home.add_computer("a"), [checked(1_000, "2026-12-01T00:00:01Z")])
    expect home.get("/rulings").int_at("rulings.size") == 0
    expect home.get("/events").json_at("events.0.event.set_aside") == "false"
  })
}
