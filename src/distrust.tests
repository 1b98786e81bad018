// What the queries answer once evidence is distrusted.
import json
import server/scenarios { kill, start }
import ./main
import ./scenes {
  checked, checked_in_1970, column, distrust_clock, distrust_event, Home, home_without_clock,
  post_events, received, sent,
}
import ./served { Events, ShownEvent }

with scenarios

fn ids_where(home: Home, passes: fn(ShownEvent) -> Bool) -> List<Text> {
  listed = json.decode<Events>(home.get("/events").body).events
  listed.filter(found => passes(found.event)).map(found => "{found.event.id}").sorted()
}

test "distrusting a clock that says 1970 restores the others, until that's withdrawn" {
  scenarios.run(main.main, () => {
    home = home_without_clock("ann")
    (a, b) = (home.add_computer("a"), home.add_computer("b"))
    _ = post_events(a, [
      checked(1_000, "2026-12-01T00:00:01Z"),
      checked(2_000, "2026-12-01T00:00:02Z"),
      sent(3_000, "x"),
    ])
    _ = post_events(b, [received(1_000, "a", "x"), checked_in_1970(2_000), checked_in_1970(3_000)])
    expect ids_where(home, shown => shown.set_aside).size == 4

    on_boot = home.rule(distrust_clock("b", 1))
    expect on_boot.status() == 201 and on_boot.int_at("event_count") == 2
    expect home.get("/contradictions").int_at("total") == 0
    expect home.bounds_of("a:1:3000:0") == "00:00:02.999 to 00:00:03.001"
    expect home.bounds_of("b:1:1000:0") == "00:00:02.999 to null"
    expect ids_where(home, shown => shown.set_aside) == ["b:1:2000:0", "b:1:3000:0"]
    expect ids_where(home, shown => shown.rulings is not none) == ["b:1:2000:0", "b:1:3000:0"]
    expect column(home.get("/events?computer=b&kind=clock_check"), "events", "event.time")
      == ["1970-01-01T00:00:02.000Z", "1970-01-01T00:00:03.000Z"]

    _ = post_events(b, [checked_in_1970(4_000)])
    expect home.get("/contradictions").int_at("total") == 0
    again = home.rule(distrust_clock("b", 1))
    expect again.status() == 200 and again.int_at("event_count") == 3
    expect again.text_at("id") == on_boot.text_at("id")

    kill()
    start([])
    _ = post_events(b, [checked_in_1970(1_000).replace(`"boot":1`, `"boot":2`)])
    expect column(home.get("/contradictions"), "contradictions", "kind")
      == ["checks_disagree", "checks_disagree"]

    on_all = home.rule(distrust_clock("b"))
    ids = [on_boot.text_at("id"), on_all.text_at("id")]
    expect on_all.int_at("event_count") == 4 and home.get("/contradictions").int_at("total") == 0
    expect home.field_of("b:1:2000:0", "rulings") == json.encode(ids)

    for id in ids { expect home.withdraw(id).status() == 204 }
    expect ids_where(home, shown => shown.set_aside).size == 6
    expect ids_where(home, shown => (shown.earliest else shown.latest) is not none) == []
    expect not home.get("/events").contains("rulings")
  })
}

test "distrusting one receipt of a loop pairs the others again" {
  scenarios.run(main.main, () => {
    home = home_without_clock("ann")
    (a, b) = (home.add_computer("a"), home.add_computer("b"))
    _ = post_events(a, [sent(1_000, "x"), received(2_000, "b", "y"), sent(3_000, "z")])
    _ = post_events(b, [received(500, "a", "z"), received(1_000, "a", "x"), sent(1_500, "y")])
    expect column(home.get("/contradictions"), "contradictions", "kind") == ["message_loop"]
    expect ids_where(home, shown => shown.kind == "disputed_receipt") == ["a:1:2000:0", "b:1:500:0"]

    expect home.rule(distrust_event("b:1:500:0")).status() == 201
    disputed = home.get("/events?kind=disputed_receipt")
    expect column(disputed, "events", "event.id") == ["b:1:500:0"]
    expect disputed.int_at("contradictions") == 0
    expect ["from", "message", "send"].map(field => home.field_of("b:1:500:0", field))
      == [`"a"`, `"z"`, "null"]
    expect home.field_of("a:1:2000:0", "kind") == `"received"`
    expect home.field_of("a:1:2000:0", "send") == `"b:1:1500:0"`

    expect home.rule(distrust_event("a:1:1000:0")).status() == 400
    expect home.rule(distrust_event("a:1:999:0")).status() == 404
  })
}
