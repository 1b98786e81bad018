import server/scenarios { kill, start }
import ./main
import ./scenes {
  column, home_without_clock, logged, new_home, post_events, power_cut, received, sent,
}

with scenarios

test "each event is dated through the messages, and outlasts a restart" {
  scenarios.run(main.main, () => {
    home = power_cut("ann")
    kill()
    start([])
    expect column(home.get("/events?limit=4"), "events", "event.id")
      == ["nas:1:1000:0", "pi:7:500000:0", "nas:1:2000:0", "nas:1:2010:0"]

    failure = home.get("/events?kind=failure")
    expect failure.text_at("events.0.event.text") == "can't mount the share"
    expect failure.text_at("events.0.event.earliest") == "2027-02-28T03:01:39.908Z"
    expect failure.text_at("events.0.event.latest") == "2027-02-28T03:01:40.002Z"
    expect column(home.get("/events?computer=pi&kind=received"), "events", "event.send")
      == ["nas:1:2010:0", "nas:2:30010:0"]
  })
}

test "a range counts the events that are definitely inside apart from those that possibly are" {
  scenarios.run(main.main, () => {
    home = power_cut("ann")
    path = "/events?from=2027-02-28T03:00:00Z&to=2027-02-28T03:00:30.050Z"
    found = home.get(path)
    expect found.int_at("definitely_inside") == 4 and found.int_at("possibly_inside") == 2
    expect column(found, "events", "inside")[3..] == ["definitely", "possibly", "possibly"]
    expect column(found, "events", "event.id")[4..] == ["pi:8:25100:0", "cam:3:4000:0"]

    (first, last) = (home.get("{path}&limit=4"), home.get("{path}&limit=4&offset=4"))
    expect first.int_at("next") == 4 and last.json_at("next") == "null"
    expect last.int_at("events.size") == 2 and last.int_at("definitely_inside") == 4
    expect home.get("{path}&offset=99").int_at("events.size") == 0
    expect home.get("/events?from=2027-02-28T03:00:00Z&to=2027-02-28T03:00:00Z").status() == 400
  })
}

test "an event with no other evidence happened before it was posted, unless that's turned off" {
  scenarios.run(main.main, () => {
    home = new_home("ann")
    expect home.get("/events").int_at("events.size") == 0
    _ = post_events(home.add_computer("pi"), [`{"boot":1,"uptime_ms":5}`])
    expect home.get("/events").json_at("events.0.event.earliest") == "null"
    expect home.get("/events").text_at("events.0.event.latest").starts_with("2027-03-01T09:00:02")

    _ = home.owner.patch(home.path, `{"server_clock_error_ms":null}`)
    expect home.get("/events").json_at("events.0.event.latest") == "null"
  })
}

test "what preceded a failure comes nearest first, and leaves out what only might have" {
  scenarios.run(main.main, () => {
    home = power_cut("ann")
    found = home.get("/events/pi:8:95000:0/preceding")
    expect found.text_at("of.kind") == "failure" and found.int_at("total") == 11
    expect column(found, "events", "event.id")[..2] == ["nas:2:90000:0", "pi:8:25100:0"]
    expect column(found, "events", "because")[..2] == ["clocks", "order"]
    expect found.int_at("events.0.at_least_ms_before") == 9_908
    expect home.get("/events/pi:8:95000:0/preceding?computer=cam").int_at("total") == 0
    expect home.get("/events/pi:8:95001:0/preceding").status() == 404
    expect home.get("/events/nonsense/preceding").status() == 404
  })
}

test "events with no date are listed in an order that their uptimes allow" {
  scenarios.run(main.main, () => {
    home = new_home("ann")
    _ = home.owner.patch(home.path, `{"server_clock_error_ms":null}`)
    _ = post_events(home.add_computer("nas"), [
      `{"boot":1,"uptime_ms":1000,"kind":"sent","message":"ping"}`,
      `{"boot":1,"uptime_ms":1050,"kind":"received","from":"pi","message":"pong"}`,
      `{"boot":1,"uptime_ms":3600000,"text":"after an hour"}`,
      `{"boot":1,"uptime_ms":3601000,"kind":"failure"}`,
    ])
    _ = post_events(home.add_computer("pi"), [
      `{"boot":1,"uptime_ms":10,"kind":"received","from":"nas","message":"ping"}`,
      `{"boot":1,"uptime_ms":20,"kind":"sent","message":"pong"}`,
      `{"boot":1,"uptime_ms":60000,"text":"after a minute"}`,
    ])

    expect column(home.get("/events?kind=log"), "events", "event.text")
      == ["after a minute", "after an hour"]
    expect column(home.get("/events/nas:1:3601000:0/preceding?kind=log"), "events", "event.text")
      == ["after an hour", "after a minute"]
  })
}

test "a send that may be just before a failure is listed ahead of what came an hour before" {
  scenarios.run(main.main, () => {
    home = home_without_clock("ann")
    _ = post_events(home.add_usual_computer("a"), [sent(1_000, "x")])
    _ = post_events(home.add_usual_computer("z"), [sent(1_000, "y")])
    _ = post_events(home.add_usual_computer("m"), [
      received(1_000, "z", "y"),
      received(3_600_000, "a", "x"),
      logged(3_601_000, kind: "failure"),
    ])

    all = home.get("/events/m:1:3601000:0/preceding")
    ids = column(all, "events", "event.id")
    expect ids == ["m:1:3600000:0", "a:1:1000:0", "m:1:1000:0", "z:1:1000:0"]
    expect column(all, "events", "at_least_ms_before") == ["989", "989", "3598189", "3598189"]
    page = home.get("/events/m:1:3601000:0/preceding?limit=2")
    expect column(page, "events", "event.id") == ids[..2] and page.int_at("next") == 2
  })
}
