import server/scenarios
import ./main
import ./scenes {
  checked, column, happened_at, Home, home_without_clock, logged, new_home, post_events, power_cut,
  received, sent,
}
import ./served

with scenarios

test "clock checks that disagree are reported, and the other queries say so" {
  scenarios.run(main.main, () => {
    home = new_home("ann")
    _ = post_events(home.add_computer("nas"), [
      `{"boot":1,"uptime_ms":10,"kind":"clock_check","time":"2027-02-28T02:00:00Z","error_ms":0}`,
      `{"boot":1,"uptime_ms":20,"kind":"sent","message":"m"}`,
    ])
    expect home.get("/contradictions").int_at("total") == 0

    _ = post_events(home.add_computer("pi"), [
      `{"boot":1,"uptime_ms":10,"kind":"received","from":"nas","message":"m"}`,
      `{"boot":1,"uptime_ms":20,"kind":"clock_check","time":"2027-02-28T01:00:00Z","error_ms":0}`,
    ])
    found = home.get("/contradictions")
    expect column(found, "contradictions", "kind") == ["checks_disagree"]
    expect found.int_at("contradictions.0.by_ms") == 3_600_018
    expect column(found, "contradictions.0.events", "id")
      == ["nas:1:10:0", "pi:1:20:0", "nas:1:20:0", "pi:1:10:0"]
    expect found.json_at("contradictions.0.set_aside")
      == `["clock check nas:1:10:0","clock check pi:1:20:0"]`
    for path in ["/events", "/events/pi:1:20:0/preceding", "/outages", "/shared-outages"] {
      expect home.get(path).int_at("contradictions") == 1
    }
  })
}

test "a check from the future is reported, and leaves the rest of the timeline alone" {
  scenarios.run(main.main, () => {
    home = power_cut("ann")
    before = home.get("/events?kind=failure").json_at("events")
    _ = post_events(home.add_computer("tv"), [
      `{"boot":1,"uptime_ms":10,"kind":"received","from":"nas","message":"n2"}`,
      `{"boot":1,"uptime_ms":20,"kind":"clock_check","time":"2036-02-07T06:28:16Z"}`,
    ])
    expect column(home.get("/contradictions"), "contradictions", "kind") == ["check_after_posting"]
    expect home.get("/events?kind=failure").json_at("events") == before
  })
}

test "the service's clock is named when it's set aside, though checks contradict each other more" {
  scenarios.run(main.main, () => {
    home = new_home("ann")
    _ = post_events(home.add_computer("pi"), [
      `{"boot":1,"uptime_ms":1000,"kind":"clock_check","time":"2036-02-28T02:00:01Z"}`,
      `{"boot":1,"uptime_ms":2000,"kind":"clock_check","time":"2036-02-28T02:00:02Z"}`,
      `{"boot":1,"uptime_ms":3000,"kind":"clock_check","time":"2027-02-28T02:00:03Z"}`,
      `{"boot":1,"uptime_ms":4000,"kind":"clock_check","time":"2027-02-28T02:00:04Z"}`,
    ])
    expect home.get("/events").json_at("events.0.event.latest") == "null"
    expect home.get("/contradictions").contains("the service's clock")
  })
}

test "a receipt that comes before its own send is reported, and isn't shown as a receipt" {
  scenarios.run(main.main, () => {
    home = new_home("ann")
    _ = post_events(home.add_computer("pi"), [
      `{"boot":1,"uptime_ms":10,"kind":"received","from":"pi","message":"m"}`,
      `{"boot":1,"uptime_ms":20,"kind":"sent","message":"m"}`,
    ])
    found = home.get("/contradictions")
    expect column(found, "contradictions", "kind") == ["message_loop"]
    expect column(found, "contradictions.0.events", "kind") == ["disputed_receipt", "sent"]
    expect home.get("/events?kind=received").int_at("events.size") == 0
  })
}

test "uptimes that don't fit a round trip are reported until the counter's settings allow them" {
  scenarios.run(main.main, () => {
    home = new_home("ann")
    _ = post_events(home.add_computer("nas"), [
      `{"boot":1,"uptime_ms":1000,"kind":"sent","message":"ping"}`,
      `{"boot":1,"uptime_ms":1000,"kind":"received","from":"pi","message":"pong"}`,
    ])
    _ = post_events(home.add_computer("pi"), [
      `{"boot":4,"uptime_ms":10,"kind":"received","from":"nas","message":"ping"}`,
      `{"boot":4,"uptime_ms":400,"kind":"sent","message":"pong"}`,
    ])
    found = home.get("/contradictions")
    expect found.text_at("contradictions.0.kind") == "uptimes_disagree"
    expect found.int_at("contradictions.0.event_count") == 4
    expect found.json_at("contradictions.0.set_aside") == `["uptimes of nas:1","uptimes of pi:4"]`

    _ = home.owner.patch("{home.path}/computers/nas", `{"tick_ms":1000}`)
    expect home.get("/contradictions").int_at("total") == 0
  })
}

test "five kinds of contradiction share one list, in the order that their evidence is set aside" {
  scenarios.run(main.main, () => {
    (home, one_o_clock) = (home_without_clock("ann"), "2026-12-01T01:00:00Z")
    _ = post_events(home.add_usual_computer("a"), [
      checked(1_000, "2026-12-01T02:00:00Z"),
      checked(2_000, one_o_clock),
    ])
    _ = post_events(home.add_usual_computer("b"), [checked(1_000, one_o_clock)])
    _ = home.rule(happened_at("b:1:1000:0", "2026-12-01T01:00:05Z"))
    _ = post_events(home.add_usual_computer("c"), [logged(1_000)])
    _ = home.rule(happened_at("c:1:1000:0", one_o_clock))
    _ = home.rule(happened_at("c:1:1000:0", "2026-12-01T01:00:07Z"))
    _ = post_events(home.add_usual_computer("d"), [sent(1_000, "q"), received(1_000, "e", "r")])
    _ = post_events(home.add_usual_computer("e"), [received(1_000, "d", "q"), sent(2_000, "r")])
    _ = post_events(home.add_usual_computer("f"), [received(1_000, "f", "m"), sent(2_000, "m")])

    pages = [0, 2, 4].map(offset => home.get("/contradictions?limit=2&offset={offset}"))
    expect pages.all(page => page.int_at("total") == 5)
    expect pages.map(page => page.json_at("next")) == ["2", "4", "null"]
    expect pages.map(page => column(page, "contradictions", "kind").join(" "))
      == ["message_loop uptimes_disagree", "rulings_disagree overruled", "checks_disagree"]
    expect column(pages[1], "contradictions", "by_ms") == ["7000", "5000"]
    expect column(pages[1], "contradictions", "event_count") == ["1", "1"]
    expect column(pages[2], "contradictions", "by_ms") == ["3600990"]
  })
}

test "a contradiction's events past the 20th can be fetched" {
  scenarios.run(main.main, () => {
    home = home_without_clock("ann")
    for n in 1..=11 {
      first = if n == 1 {
        checked(1_000, "2026-12-01T01:00:00Z")
      } else {
        received(1_000, "c{n - 1}", "x")
      }

      second = if n == 11 { checked(2_000, "2026-12-01T00:00:00Z") } else { sent(2_000, "x") }
      _ = post_events(home.add_computer("c{n}"), [first, second])
    }

    start = home.get("/contradictions")
    expect start.int_at("total") == 1 and start.int_at("contradictions.0.event_count") == 22
    expect start.int_at("contradictions.0.events.size") == 20
    expect home.get("/contradictions?event_offset=0").body == start.body
    expect column(home.get("/contradictions?event_offset=20"), "contradictions.0.events", "id")
      == ["c10:1:2000:0", "c11:1:1000:0"]

    past = home.get("/contradictions?event_offset=22")
    expect past.json_at("contradictions.0.events") == "[]"
    expect past.int_at("contradictions.0.event_count") == 22
    for bad in ["-1", "x", "1.5", "9223372036854775807"] {
      expect home.get("/contradictions?event_offset={bad}").status() == 400
    }
  })
}

// Each computer passes a message to the next, and the two ends make a contradiction of all their
// events. Returns those events' ids.
fn post_chain(home: Home, prefix: Str, length: Int, kind: Kind) -> List<Text> {
  var ids = List<Text>()
  for n in 1..=length {
    from: Text = "{prefix}{if n == 1 { length } else { n - 1 }}"
    var first = received(1_000, from, "x"), second = sent(2_000, "x")
    if kind is :uptimes_disagree and n == 1 { first = received(2_001, from, "x") }
    if kind is :checks_disagree and n == 1 { first = checked(1_000, "2026-12-01T01:00:00Z") }
    if kind is :checks_disagree and n == length { second = checked(2_000, "2026-12-01T00:00:00Z") }
    saved = post_events(home.add_computer("{prefix}{n}"), [first, second])
    ids.extend([saved.text_at("ids.0"), saved.text_at("ids.1")])
  }

  ids
}

test "each contradiction's pages are all of its events, and nothing else differs between them" {
  kind = each(Kind.message_loop, Kind.uptimes_disagree, Kind.checks_disagree)
  scenarios.run(main.main, () => {
    home = home_without_clock("ann")
    chains = [2, 10, 11, 21].map(length => post_chain(home, "c{length}-", length, kind))
    pages = List.filled_by(44, from => {
      json.decode<served.Contradictions>(home.get("/contradictions?event_offset={from}").body)
    })

    expect pages.all(page => page.total == chains.size)
    for at, found in pages[0].contradictions {
      whole = [0, 20, 40].flat_map(from => pages[from].contradictions[at].events)
      expect chains.any(ids => ids.sorted() == whole.map(shown => "{shown.id}").sorted())
      expect found.event_count == whole.size and found.kind == kind.name
      for from, page in pages {
        events = whole[min(from, whole.size)..min(from + 20, whole.size)]
        expect page.contradictions[at] == served.Contradiction { ..found, events }
      }
    }
  })
}
