// What the queries answer once the owner has said when something happened.
import json
import server/scenarios
import ./main
import ./scenes {
  checked, checked_in_1970, column, happened_at, home_without_clock, logged, new_home, post_events,
  received, sent,
}

with scenarios

test "a stated time overrules two checks that had outvoted a right one" {
  scenarios.run(main.main, () => {
    home = home_without_clock("ann")
    (a, b) = (home.add_computer("a"), home.add_computer("b"))
    _ = post_events(a, [checked(1_000, "2026-12-01T00:00:01Z"), sent(3_000, "x")])
    _ = post_events(b, [received(1_000, "a", "x"), checked_in_1970(2_000), checked_in_1970(3_000)])
    expect home.field_of("a:1:1000:0", "set_aside") == "true"

    expect home.rule(happened_at("a:1:3000:0", "2026-12-01T00:00:03Z", 500)).status() == 201
    found = home.get("/contradictions")
    expect column(found, "contradictions", "kind") == ["overruled", "overruled"]
    expect found.json_at("contradictions.0.set_aside") == `["clock check b:1:2000:0"]`
    expect found.json_at("contradictions.1.set_aside") == `["clock check b:1:3000:0"]`
    expect column(found, "contradictions.0.events", "id")
      == ["a:1:3000:0", "b:1:2000:0", "b:1:1000:0"]
    expect home.field_of("a:1:1000:0", "set_aside") == "false"
    expect home.bounds_of("a:1:3000:0") == "00:00:02.999 to 00:00:03.001"
  })
}

test "a check that just fits a stated time narrows it, and one that just misses is overruled" {
  fits = each(true, false)
  scenarios.run(main.main, () => {
    home = home_without_clock("ann")
    a = home.add_computer("a")
    _ = post_events(a, [logged(1_000), logged(61_000, kind: "failure")])
    made = home.rule(happened_at("a:1:61000:0", "2026-12-01T03:00:00Z", none))
    expect made.body.replace(made.text_at("id"), "")
      == `{"id":"","kind":"happened_at","event":"a:1:61000:0","time":"2026-12-01T03:00:00.000Z",`
        + `"error_ms":1000,"event_count":1,"set_aside":false}`
    expect home.bounds_of("a:1:61000:0") == "02:59:59.000 to 03:00:01.000"
    expect home.bounds_of("a:1:1000:0") == "02:58:58.999 to 02:59:01.001"

    _ = post_events(a, [checked(121_000, "2026-12-01T03:01:01.00{if fits { 1 } else { 2 }}Z")])
    found = home.get("/contradictions")
    if fits {
      expect found.int_at("total") == 0
      expect home.bounds_of("a:1:61000:0") == "03:00:01.000 to 03:00:01.000"
    } else {
      expect column(found, "contradictions", "kind") == ["overruled"]
      expect found.int_at("contradictions.0.by_ms") == 1
      expect home.bounds_of("a:1:61000:0") == "02:59:59.000 to 03:00:01.000"
    }
  })
}

test "two stated times that a later receipt puts at odds are set aside, until one is withdrawn" {
  scenarios.run(main.main, () => {
    home = home_without_clock("ann")
    (a, b) = (home.add_computer("a"), home.add_computer("b"))
    _ = post_events(a, [sent(1_000, "x")])
    _ = post_events(b, [logged(2_000)])
    first = home.rule(happened_at("a:1:1000:0", "2026-12-01T02:00:00Z")).text_at("id")
    second = home.rule(happened_at("b:1:2000:0", "2026-12-01T01:00:00Z")).text_at("id")
    expect home.get("/contradictions").int_at("total") == 0

    expect post_events(b, [received(1_000, "a", "x")]).status() == 200
    found = home.get("/contradictions")
    expect column(found, "contradictions", "kind") == ["rulings_disagree"]
    expect found.int_at("contradictions.0.by_ms") == 3_600_999
    expect found.int_at("contradictions.0.event_count") == 3
    expect found.json_at("contradictions.0.set_aside")
      == json.encode([first, second].map(id => "ruling {id}"))
    expect [0, 1].all(i => home.get("/rulings").json_at("rulings.{i}.set_aside") == "true")
    for id in ["a:1:1000:0", "b:1:1000:0", "b:1:2000:0"] {
      expect home.bounds_of(id) == "null to null"
    }

    expect home.withdraw(second).status() == 204
    expect home.get("/contradictions").int_at("total") == 0
    expect home.bounds_of("b:1:2000:0") == "02:00:00.999 to null"

    for status in [201, 200] {
      again = home.rule(happened_at("b:1:2000:0", "2026-12-01T01:00:00Z"))
      expect again.status() == status and again.json_at("set_aside") == "true"
    }
  })
}

test "a stated time overrules the service's clock, and doesn't come back with its event" {
  scenarios.run(main.main, () => {
    home = new_home("ann")
    a = home.add_computer("a")
    _ = post_events(a, [logged(1_000), logged(2_000)])
    _ = home.rule(happened_at("a:1:1000:0", "9000-01-01T00:00:00Z"))
    for field in ["earliest", "latest"] {
      expect home.field_of("a:1:1000:0", field) == `"9000-01-01T00:00:00.000Z"`
    }

    found = home.get("/contradictions")
    expect column(found, "contradictions", "kind") == ["overruled"]
    expect found.json_at("contradictions.0.set_aside") == `["the service's clock"]`

    _ = home.owner.delete("{home.path}/computers/a/events?before_boot=2")
    expect home.get("/rulings").int_at("rulings.size") == 0
    _ = post_events(a, [logged(1_000), logged(2_000)])
    listed = home.get("/events")
    expect not listed.contains("rulings") and listed.int_at("contradictions") == 0
    expect [0, 1].all(i => listed.json_at("events.{i}.event.earliest") == "null")
  })
}
