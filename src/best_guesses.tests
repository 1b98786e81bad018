// The one time that the queries show for each event.
import server/scenarios { kill, start }
import ./main
import ./scenes {
  accept_code, checked, checked_in_1970, column, distrust_event, happened_at, Home,
  home_without_clock, logged, new_home, post_events, received, sent, sign_up,
}

with scenarios

// Every event's guess on 1 December 2026, in the order that they're listed.
fn guesses(home: Home) -> List<Text> {
  listed = home.get("/events")
  List.filled_by(listed.int_at("events.size"), i => {
    copy listed.json_at("events.{i}.event.best_guess").trim_prefix(`"2026-12-01T`).trim_suffix(`Z"`)
  })
}

test "an event's guess is halfway between its bounds, in every query" {
  scenarios.run(main.main, () => {
    home = home_without_clock("ann")
    _ = post_events(home.add_computer("a"), [
      logged(4_000),
      logged(9_000, kind: "failure"),
      checked(60_000, "2026-12-01T03:01:00Z", 50),
    ])
    expect home.bounds_of("a:1:4000:0") == "03:00:03.949 to 03:00:04.051"
    expect guesses(home) == ["03:00:04.000", "03:00:09.000", "03:01:00.000"]

    preceding = home.get("/events/a:1:9000:0/preceding")
    expect preceding.text_at("of.best_guess") == "2026-12-01T03:00:09.000Z"
    expect column(preceding, "events", "event.best_guess") == ["2026-12-01T03:00:04.000Z"]

    narrow = home.get("/events?from=2026-12-01T03:00:03.950Z&to=2026-12-01T03:00:04.050Z")
    expect column(narrow, "events", "event.best_guess") == ["2026-12-01T03:00:04.000Z"]
    expect column(narrow, "events", "inside") == ["possibly"]
    expect narrow.int_at("definitely_inside") == 0 and narrow.int_at("possibly_inside") == 1
  })
}

test "a guess that falls between two milliseconds is the earlier, even before 1970" {
  (first_hour, second_hour) =
    each(("2026-12-01T01", "2026-12-01T02"), ("1969-12-31T22", "1969-12-31T23"))
  scenarios.run(main.main, () => {
    home = home_without_clock("ann")
    _ = post_events(home.add_computer("a"), [
      checked(1_000, "{first_hour}:00:00Z"),
      logged(2_000, boot: 2),
      checked(5_000, "{second_hour}:00:00.001Z", boot: 3),
    ])
    log = home.get("/events?kind=log")
    expect log.text_at("events.0.event.earliest") == "{first_hour}:00:02.000Z"
    expect log.text_at("events.0.event.latest") == "{first_hour}:59:55.001Z"
    expect log.text_at("events.0.event.best_guess") == "{first_hour}:29:58.500Z"
  })
}

test "an event with one bound is guessed at that bound" {
  scenarios.run(main.main, () => {
    home = home_without_clock("ann")
    _ = post_events(home.add_computer("a"), [
      logged(1_000),
      checked(60_000, "2026-12-01T03:01:00Z", 50, boot: 2),
      logged(5_000, boot: 3),
    ])
    expect home.bounds_of("a:1:1000:0") == "null to 03:00:00.050"
    expect home.bounds_of("a:3:5000:0") == "03:01:04.950 to null"
    expect guesses(home) == ["03:00:00.050", "03:01:00.000", "03:01:04.950"]
  })
}

test "a guess comes and goes with a stated time, and a helper sees it after a restart" {
  scenarios.run(main.main, () => {
    (home, bo) = (home_without_clock("ann"), sign_up("bo"))
    _ = accept_code(bo, home.invite())
    _ = post_events(home.add_computer("a"), [logged(1_000), logged(61_000, kind: "failure")])
    expect guesses(home) == ["null", "null"]

    ruling = home.rule(happened_at("a:1:61000:0", "2026-12-01T03:00:00Z", 60_000)).text_at("id")
    expect guesses(home) == ["02:59:00.000", "03:00:00.000"]

    kill()
    start([])
    expect column(bo.get("{home.path}/events"), "events", "event.best_guess")
      == ["2026-12-01T02:59:00.000Z", "2026-12-01T03:00:00.000Z"]

    expect home.withdraw(ruling).status() == 204
    expect guesses(home) == ["null", "null"]
  })
}

test "an outvoted check is guessed by the others, in its contradictions too" {
  scenarios.run(main.main, () => {
    home = home_without_clock("ann")
    _ = post_events(home.add_computer("a"), [
      checked(1_000, "2026-12-01T00:00:01Z"),
      checked(2_000, "2026-12-01T00:00:02Z"),
      checked_in_1970(3_000),
    ])
    expect guesses(home) == ["00:00:01.000", "00:00:02.000", "00:00:03.000"]

    found = home.get("/contradictions")
    expect found.int_at("total") == 2
    for i in 0..2 {
      expect found.text_at("contradictions.{i}.events.1.id") == "a:1:3000:0"
      expect found.text_at("contradictions.{i}.events.1.best_guess") == "2026-12-01T00:00:03.000Z"
    }
  })
}

test "an event that only the service's clock dates is guessed at its latest time" {
  scenarios.run(main.main, () => {
    home = new_home("ann")
    _ = post_events(home.add_computer("a"), [logged(1_000)])
    listed = home.get("/events")
    expect listed.json_at("events.0.event.earliest") == "null"
    expect listed.text_at("events.0.event.best_guess") == listed.text_at("events.0.event.latest")
  })
}

test "a send isn't guessed after its receipt, even if that's filtered out, unless it's distrusted" {
  scenarios.run(main.main, () => {
    home = home_without_clock("ann")
    _ = post_events(home.add_computer("a"), [sent(1_000, "x")])
    _ = post_events(home.add_computer("b"), [received(1_000, "a", "x")])
    _ = home.rule(happened_at("b:1:1000:0", "2026-12-01T03:00:00Z", 1_000))
    expect home.bounds_of("a:1:1000:0") == "null to 03:00:01.000"
    expect guesses(home) == ["03:00:00.000", "03:00:00.000"]
    for query in ["computer=a", "kind=sent", "limit=1", "to=2026-12-01T02:00:00Z"] {
      expect column(home.get("/events?{query}"), "events", "event.best_guess")
        == ["2026-12-01T03:00:00.000Z"]
    }

    _ = home.rule(distrust_event("b:1:1000:0"))
    expect guesses(home) == ["03:00:00.000", "null"]
  })
}

test "the boots on each side of a vague check aren't guessed on its wrong side" {
  scenarios.run(main.main, () => {
    home = home_without_clock("ann")
    _ = post_events(home.add_computer("a"), [
      logged(1_000),
      checked(5_000, "2026-12-01T03:00:00Z", 60_000, boot: 2),
      logged(5_000, boot: 3),
      logged(65_000, boot: 3),
    ])
    expect home.bounds_of("a:1:1000:0") == "null to 03:00:55.000"
    expect home.bounds_of("a:3:5000:0") == "02:59:05.000 to null"
    expect guesses(home) == ["03:00:00.000", "03:00:00.000", "03:00:00.000", "03:00:05.000"]
  })
}
