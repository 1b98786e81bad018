import server/scenarios
import ./main
import ./scenes { checked, column, home_without_clock, logged, new_home, post_events, power_cut }

with scenarios

test "a power cut shows as an outage of each computer that came back" {
  scenarios.run(main.main, () => {
    home = power_cut("ann")
    found = home.get("/outages")
    expect column(found, "outages", "outage.last_event") == ["nas:1:2010:0", "pi:7:500100:0"]
    expect found.json_at("outages.0.outage.was_shut_down") == "false"
    expect found.json_at("outages.0.outage.came_up")
      == `{"earliest":"2027-02-28T02:59:59.999Z","latest":"2027-02-28T03:00:00.000Z"}`

    expect column(found, "computers", "computer") == ["cam", "nas", "pi"]
    expect found.json_at("computers.0.last_heard.earliest") == "null"
    expect found.json_at("computers.1.silent_ms") == `{"at_least":3598988,"at_most":3598991}`

    partly = home.get("/outages?from=2027-02-28T02:00:00Z&to=2027-02-28T03:00:01Z")
    expect column(partly, "outages", "inside") == ["definitely", "possibly"]
    expect column(partly, "computers", "definitely_inside") == ["0", "1", "0"]
    expect column(partly, "computers", "possibly_inside") == ["0", "0", "1"]
    expect home.get("/outages?from=2027-02-28T04:00:00Z").int_at("outages.size") == 0
  })
}

test "an outage definitely overlaps a range that it reaches into, however it went" {
  scenarios.run(main.main, () => {
    home = home_without_clock("ann")
    _ = post_events(home.add_computer("a"), [
      `{"boot":1,"uptime_ms":3600000,"kind":"clock_check","time":"2026-12-01T01:00:00Z"}`,
      `{"boot":2,"uptime_ms":0,"kind":"clock_check","time":"2026-12-01T07:00:00Z"}`,
    ])
    for (from, to, overlaps) in [
      ("02:00:00", "03:00:00", true),
      ("00:00:00", "01:00:01.000", false),
      ("00:00:00", "01:00:01.001", true),
      ("06:59:58.999", "08:00:00", false),
      ("06:59:58.998", "08:00:00", true),
    ] {
      found = home.get("/outages?from=2026-12-01T{from}Z&to=2026-12-01T{to}Z")
      expect found.text_at("outages.0.inside") == "possibly"
      expect found.json_at("outages.0.definitely_overlaps") == "{overlaps}"
      expect found.int_at("computers.0.definitely_inside") == 0
      expect found.int_at("computers.0.possibly_inside") == 1
      expect found.int_at("computers.0.definitely_overlapping") == if overlaps { 1 } else { 0 }
    }
  })
}

test "an undated outage only definitely overlaps all of time, and is counted on every page" {
  scenarios.run(main.main, () => {
    home = home_without_clock("ann")
    a = home.add_computer("a")
    _ = post_events(a, [`{"boot":1,"uptime_ms":5}`, `{"boot":2,"uptime_ms":5}`])
    expect home.get("/outages").json_at("outages.0.definitely_overlaps") == "true"
    for range in ["from=2026-12-01T00:00:00Z", "to=2026-12-01T08:00:00Z"] {
      found = home.get("/outages?{range}")
      expect found.json_at("outages.0.definitely_overlaps") == "false"
      expect found.int_at("computers.0.definitely_overlapping") == 0
    }

    _ = post_events(a, [`{"boot":3,"uptime_ms":5}`])
    expect home.get("/outages?limit=1").int_at("computers.0.definitely_overlapping") == 2
  })
}

test "computers that were silent together are listed together" {
  scenarios.run(main.main, () => {
    home = power_cut("ann")
    expect home.get("/shared-outages").json_at("outages")
      == `[{"from":"2027-02-28T02:00:01.102Z","to":"2027-02-28T02:59:59.999Z","computers":["nas","pi"]}]`
    expect home.get("/shared-outages?to=2027-02-28T02:00:00Z").int_at("total") == 0
  })
}

test "a shared outage leaves out the computers that had come back, or were still up" {
  scenarios.run(main.main, () => {
    home = new_home("ann")
    for (name, down, up) in [("a", 1, 7), ("b", 2, 3), ("c", 4, 5)] {
      _ = post_events(home.add_computer(name), [
        checked(0, "2027-02-28T0{down}:00:00Z", error_ms: none),
        checked(0, "2027-02-28T0{up}:00:00Z", error_ms: none, boot: 2),
      ])
    }

    found = home.get("/shared-outages")
    expect found.int_at("total") == 2
    expect found.json_at("outages.0.computers") == `["a","b"]`
    expect found.json_at("outages.1.computers") == `["a","c"]`
  })
}

test "a range shows a shared outage, though a third computer only joined it later" {
  scenarios.run(main.main, () => {
    home = new_home("ann")
    for (name, down, up) in [("a", 1, 7), ("b", 1, 7), ("c", 4, 5)] {
      _ = post_events(home.add_computer(name), [
        checked(0, "2027-02-28T0{down}:00:00Z", error_ms: none),
        checked(0, "2027-02-28T0{up}:00:00Z", error_ms: none, boot: 2),
      ])
    }

    found = home.get("/shared-outages?from=2027-02-28T02:00:00Z&to=2027-02-28T03:00:00Z")
    expect found.int_at("total") == 1
    expect found.json_at("outages.0.computers") == `["a","b"]`
  })
}

test "an outage counts the boots that it skips, and says whether it began with a shutdown" {
  scenarios.run(main.main, () => {
    home = new_home("ann")
    _ = post_events(home.add_computer("pi"), [
      `{"boot":1,"uptime_ms":5,"kind":"shutdown"}`,
      `{"boot":2,"uptime_ms":5}`,
      `{"boot":6,"uptime_ms":5}`,
    ])
    found = home.get("/outages")
    expect column(found, "outages", "outage.unreported_boots") == ["0", "3"]
    expect column(found, "outages", "outage.was_shut_down") == ["true", "false"]
  })
}

test "a shutdown counts though a line was logged after it, until it's deleted" {
  scenarios.run(main.main, () => {
    home = home_without_clock("ann")
    _ = post_events(home.add_usual_computer("a"), [
      logged(1_000, kind: "shutdown"),
      logged(1_005),
      `{"boot":2,"uptime_ms":10}`,
      `{"boot":3,"uptime_ms":10}`,
    ])
    found = home.get("/outages")
    expect column(found, "outages", "outage.was_shut_down") == ["true", "false"]
    expect found.text_at("outages.0.outage.last_event") == "a:1:1005:0"

    expect home.owner.delete("{home.path}/events/a:1:1000:0").status() == 204
    expect column(home.get("/outages"), "outages", "outage.was_shut_down") == ["false", "false"]
  })
}
