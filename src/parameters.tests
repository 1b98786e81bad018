import server/scenarios
import ./main
import ./scenes { accept_code, Home, home_without_clock, logged, post_events, sign_up }

with scenarios

// "a" has two logs, and "b" has no events.
fn with_two_logs(scene: fn(Home)) {
  scenarios.run(main.main, () => {
    home = home_without_clock("ann")
    _ = post_events(home.add_usual_computer("a"), [logged(1_000), logged(2_000)])
    _ = home.add_usual_computer("b")
    scene(home)
  })
}

fn refuses(reply: scenarios.Reply, name: Str) -> Bool {
  reply.status() == 400 and reply.text_at("field") == name
}

test "a mistyped parameter or computer is refused by name, and nothing is deleted" {
  with_two_logs(home => {
    for (query, name) in [
      ("/events?form=2030-01-01T00:00:00Z", "form"),
      ("/events?computer=nope", "computer"),
      ("/events?computer=", "computer"),
      ("/events/a:1:2000:0/preceding?computer=nope", "computer"),
      ("/outages?computer=a", "computer"),
      ("/shared-outages?too=2030-01-01T00:00:00Z", "too"),
      ("/contradictions?event_ofset=20", "event_ofset"),
    ] {
      expect refuses(home.get(query), name)
    }

    path = "{home.path}/computers/a/events"
    expect refuses(home.owner.delete("{path}?before_boot=2&before_uptime=5"), "before_uptime")
    expect refuses(home.owner.delete("{path}?before_bot=2"), "before_bot")
    expect home.get("/events").int_at("events.size") == 2
    expect home.get("/events?computer=b").int_at("events.size") == 0
  })
}

test "a stranger can't tell which computers a cluster has" {
  with_two_logs(home => {
    bo = sign_up("bo")
    for path in ["/events", "/events/a:1:2000:0/preceding"] {
      known = bo.get("{home.path}{path}?computer=a")
      unknown = bo.get("{home.path}{path}?computer=nope")
      expect known.status() == 404 and unknown.status() == 404 and known.body == unknown.body
    }
  })
}

test "a mistyped parameter is refused before the caller's role is looked at" {
  scenarios.run(main.main, () => {
    (home, helper, stranger) = (home_without_clock("ann"), sign_up("bo"), sign_up("cy"))
    _ = post_events(home.add_usual_computer("a"), [logged(1_000)])
    _ = accept_code(helper, home.invite())
    real = stranger.get("{home.path}/events?form=x")
    missing = stranger.get("/clusters/nope/events?form=x")
    expect refuses(real, "form") and refuses(missing, "form") and real.body == missing.body

    deletion = "{home.path}/computers/a/events?before_boot=2"
    expect refuses(helper.delete("{deletion}&before_uptime=5"), "before_uptime")
    expect helper.delete(deletion).status() == 403
    expect home.get("/events").int_at("events.size") == 1
  })
}

// Every parameter that some route takes, and a few that none does.
const examples: List<Text> = [
  "from=2026-12-01T00:00:00Z", "to=2026-12-01T00:00:00Z", "computer=a", "kind=log", "limit=5",
  "offset=1", "event_offset=1", "before_boot=2", "before_uptime_ms=5", "cluster=x", "id=x",
  "name=a", "Limit=5", "limits=", "limi",
]

test "each route takes just the parameters that README.md gives it" {
  (start, own) = each(
    ("/events?", "from to computer kind limit offset"),
    ("/events/a:1:2000:0/preceding?", "computer kind limit offset"),
    ("/outages?", "from to limit offset"),
    ("/shared-outages?", "from to limit offset"),
    ("/contradictions?", "limit offset event_offset"),
    ("/computers/a/events?before_boot=2&", "before_uptime_ms"),
  )
  with_two_logs(home => {
    for example in examples.filter(it => not start.contains(it)) {
      (path, name) = ("{home.path}{start}{example}", example.cut('=').0)
      is_deletion = start.starts_with("/computers")
      reply = if is_deletion { home.owner.delete(path) } else { home.owner.get(path) }
      expect if own.words().has(name) { reply.status() == 200 } else { refuses(reply, name) }
    }
  })
}

test "a parameter's name may be escaped, and a query may have empty parts" {
  query = each("?", "?&", "?%6cimit=5&", "?from=&kind=")
  with_two_logs(home => { expect home.get("/events{query}").int_at("events.size") == 2 })
}
