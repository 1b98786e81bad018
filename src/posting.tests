import tasks
import server/scenarios { anonymous, as_user }
import ./main
import ./scenes { new_home, post_events }

with scenarios

fn line(uptime_ms: Int, text: Str) -> Text {
  json.object().put("boot", 1).put("uptime_ms", uptime_ms).put("text", text).finish()
}

test "events with the same uptime keep the order they were posted in, and a repeat adds nothing" {
  scenarios.run(main.main, () => {
    pi = new_home("ann").add_computer("pi")
    first = post_events(pi, [line(5, "z"), line(5, "a"), line(5, "a"), line(2, "early")])
    expect first.json_at("ids") == `["pi:1:5:0","pi:1:5:1","pi:1:5:2","pi:1:2:0"]`

    again = post_events(pi, [line(5, "a"), line(5, "a"), line(5, "new")])
    expect again.json_at("ids") == `["pi:1:5:1","pi:1:5:2","pi:1:5:3"]`
    expect first.int_at("added") == 4 and again.int_at("added") == 1
  })
}

test "a batch with one bad event is refused whole" {
  scenarios.run(main.main, () => {
    pi = new_home("ann").add_computer("pi")
    for bad in [
      `{"boot":-1,"uptime_ms":0}`,
      `{"boot":1,"uptime_ms":1000000000001}`,
      `{"boot":1,"uptime_ms":0,"kind":"sent"}`,
      `{"boot":1,"uptime_ms":0,"kind":"received","message":"m"}`,
      `{"boot":1,"uptime_ms":0,"kind":"clock_check"}`,
      `{"boot":1,"uptime_ms":0,"time":"2027-01-01T00:00:00Z"}`,
    ] {
      refused = post_events(pi, [line(5, "fine"), bad])
      expect refused.status() == 400 and refused.text_at("field").starts_with("events[1].")
    }

    expect post_events(pi, [line(5, "fine")]).int_at("added") == 1
  })
}

test "a batch, and one uptime, can have 1,000 events" {
  scenarios.run(main.main, () => {
    pi = new_home("ann").add_computer("pi")
    lines = List.filled_by(1_001, i => line(5, "{i}"))
    expect post_events(pi, lines.map(text => text[..])).status() == 400
    expect post_events(pi, lines[1..].map(text => text[..])).int_at("added") == 1_000
    expect post_events(pi, [lines[0]]).status() == 409
  })
}

test "only a computer's current key posts, and it does nothing else" {
  scenarios.run(main.main, () => {
    home = new_home("ann")
    old_pi = home.add_computer("pi")
    expect old_pi.get("{home.path}/computers").status() == 401
    expect post_events(home.owner, [line(5, "a")]).status() == 401
    expect post_events(anonymous(), [line(5, "a")]).status() == 401

    replaced = home.owner.post("{home.path}/computers/pi/key", "")
    expect post_events(old_pi, [line(5, "a")]).status() == 401
    new_pi = as_user("pi").with_login(replaced, token_at: "key")
    expect post_events(new_pi, [line(5, "a")]).text_at("ids.0") == "pi:1:5:0"
  })
}

// Each run has a different fault, such as a power cut or a full disk, and the posts race.
test "whatever fails, an acknowledged event is kept and a retry doesn't double it" {
  scenarios.run(main.main, () => {
    pi = new_home("ann").add_computer("pi")
    replies =
      simulate(() => tasks.map_index(3, i => post_events(pi, [line(5, "shared"), line(5, "{i}")])))

    var ids = Set<Text>()
    for i, reply in replies {
      retry = post_events(pi, [line(5, "shared"), line(5, "{i}")])
      if reply.end is :status(200) {
        expect retry.int_at("added") == 0 and retry.json_at("ids") == reply.json_at("ids")
      }

      ids.extend([retry.text_at("ids.0"), retry.text_at("ids.1")])
    }

    expect ids.keys().sorted() == ["pi:1:5:0", "pi:1:5:1", "pi:1:5:2", "pi:1:5:3"]
  })
}
