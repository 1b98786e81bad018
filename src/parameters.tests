import server/scenarios
import ./main
import ./scenes { Home, home_without_clock, logged, post_events, sign_up }

with scenarios

// "a" has two logs, and "b" has no events.
fn with_two_logs(scene: fn(Home)) {
  scenarios.run(main.main, () => {
    home = home_without_clock("ann")
    _ = post_events(home.add_usual_computer("a"), [logged(1_000), logged(2_000)])
    _ = home.add_usual_computer("b")
    scene(home)
  })
}

fn refuses(reply: scenarios.Reply, name: Str) -> Bool {
  reply.status() == 400 and reply.text_at("field") == name
}

test "a mistyped parameter or computer is refused by name, and nothing is deleted" {
  with_two_logs(home => {
    for (query, name) in [
      ("/events?form=2030-01-01T00:00:00Z", "form"),
      ("/events?computer=nope", "computer"),
      ("/events?computer=", "computer"),
      ("/events/a:1:2000:0/preceding?computer=nope", "computer"),
      ("/outages?computer=a", "computer"),
      ("/shared-outages?too=2030-01-01T00:00:00Z", "too"),
      ("/contradictions?event_ofset=20", "event_ofset"),
    ] {
      expect refuses(home.get(query), name)
    }

    path = "{home.path}/computers/a/events"
    expect refuses(home.owner.delete("{path}?before_boot=2&before_uptime=5"), "before_uptime")
    expect refuses(home.owner.delete("{path}?before_bot=2"), "before_bot")
    expect home.get("/events").int_at("events.size") == 2
    expect home.get("/events?computer=b").int_at("events.size") == 0
  })
}

test "a stranger can't tell which computers a cluster has" {
  with_two_logs(home => {
    bo = sign_up("bo")
    for path in ["/events", "/events/a:1:2000:0/preceding"] {
      known = bo.get("{home.path}{path}?computer=a")
      unknown = bo.get("{home.path}{path}?computer=nope")
      expect known.status() == 404 and unknown.status() == 404 and known.body == unknown.body
    }
  })
}
