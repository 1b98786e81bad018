import runtime
import tasks
import server/private_rows { Private }
import server/scenarios { kill, main_host, start, stored_rows, TestClient, wait }
import ./main
import ./ruling { Ruling }
import ./scenes {
  accept_code, checked, column, distrust_clock, distrust_event, home_without_clock, new_home,
  post_events, power_cut, received, sent, sign_up,
}
import ./state { Computer, Move, Report, SavedEvent }

with scenarios

test "deleting the wrong clock check settles a contradiction" {
  scenarios.run(main.main, () => {
    home = new_home("ann")
    _ = post_events(home.add_computer("pi"), [
      `{"boot":1,"uptime_ms":10,"kind":"clock_check","time":"2027-02-28T02:00:00Z"}`,
      `{"boot":1,"uptime_ms":20,"kind":"clock_check","time":"1970-01-01T00:00:00Z"}`,
    ])
    expect home.get("/events").json_at("events.0.event.earliest") == "null"
    expect home.owner.delete("{home.path}/events/pi:1:20:0").status() == 204
    expect home.owner.delete("{home.path}/events/pi:1:20:0").status() == 404
    expect home.get("/events").int_at("contradictions") == 0
    expect home.get("/events").text_at("events.0.event.earliest") == "2027-02-28T01:59:59.000Z"
  })
}

test "old events are deleted up to a cutoff, and a computer only once it has none" {
  scenarios.run(main.main, () => {
    home = power_cut("ann")
    path = "{home.path}/computers/pi"
    expect home.owner.delete("{path}/events").status() == 400
    expect home.owner.delete("{path}/events?before_boot=8&before_uptime_ms=25100").body
      == `{"deleted":3,"has_more":false}`
    expect column(home.get("/events?computer=pi"), "events", "event.id")
      == ["pi:8:25100:0", "pi:8:95000:0"]
    expect home.owner.delete(path).status() == 409

    _ = home.owner.delete("{path}/events?before_boot=9")
    expect home.owner.delete(path).status() == 204
    expect home.get("/events").int_at("definitely_inside") == 8
  })
}

test "a receipt isn't dated by a resend once the first send is deleted" {
  deletion =
    each("/events/nas:1:1000:0", "/computers/nas/events?before_boot=1&before_uptime_ms=1001")
  scenarios.run(main.main, () => {
    home = new_home("ann")
    (nas, first) =
      (home.add_computer("nas"), `{"boot":1,"uptime_ms":1000,"kind":"sent","message":"m"}`)
    _ = post_events(nas, [
      first,
      `{"boot":1,"uptime_ms":61000,"kind":"sent","message":"m"}`,
      `{"boot":1,"uptime_ms":62000,"kind":"sent","message":"m"}`,
      `{"boot":1,"uptime_ms":63000,"kind":"clock_check","time":"2027-02-28T02:01:03Z"}`,
    ])
    _ = post_events(home.add_computer("pi"), [
      `{"boot":1,"uptime_ms":10,"kind":"received","from":"nas","message":"m"}`,
      `{"boot":1,"uptime_ms":20,"kind":"clock_check","time":"2027-02-28T02:00:02Z"}`,
    ])

    for rest in [deletion, "/events/nas:1:61000:0"] {
      expect home.owner.delete("{home.path}{rest}").status() < 300
      found = home.get("/events?kind=received")
      expect found.json_at("events.0.event.send") == "null" and found.int_at("contradictions") == 0
    }

    _ = post_events(nas, [first])
    expect home.get("/events?kind=received").text_at("events.0.event.send") == "nas:1:1000:0"

    // A send that later gets the same id is only a resend to the receipt that was saved.
    _ = home.owner.delete("{home.path}/computers/nas/events?before_boot=2")
    _ = post_events(nas, [`{"boot":1,"uptime_ms":62000,"kind":"sent","message":"m"}`])
    _ = post_events(home.add_computer("tv"), [received(10, "nas", "m")])
    expect home.get("/events?computer=pi").json_at("events.0.event.send") == "null"
    expect home.get("/events?computer=tv").text_at("events.0.event.send") == "nas:1:62000:0"
  })
}

test "a receipt isn't dated by a resend that's posted after its first send was deleted" {
  deletion = each("/events/a:1:1000:0", "/computers/a/events?before_boot=2")
  scenarios.run(main.main, () => {
    home = home_without_clock("ann")
    a = home.add_computer("a")
    _ = post_events(a, [sent(1_000, "x")])
    _ = post_events(home.add_computer("b"), [received(2_000, "a", "x")])
    _ = home.owner.delete("{home.path}{deletion}")
    _ = post_events(a, [sent(60_000, "x"), checked(70_000, "2026-12-01T00:01:10Z")])
    unpaired = home.get("/events?computer=b")
    expect unpaired.int_at("contradictions") == 0
    for field in ["earliest", "latest", "send"] {
      expect unpaired.json_at("events.0.event.{field}") == "null"
    }

    kill()
    start([])
    _ = post_events(a, [sent(30_000, "x")])
    expect home.get("/events?computer=b").body == unpaired.body

    _ = post_events(a, [sent(1_000, "x")])
    paired = home.get("/events?computer=b")
    expect paired.text_at("events.0.event.send") == "a:1:1000:0"
    expect paired.text_at("events.0.event.earliest") == "2026-12-01T00:00:00.999Z"
  })
}

test "a receipt isn't paired with a send of a later computer that has its sender's name" {
  scenarios.run(main.main, () => {
    home = home_without_clock("ann")
    _ = post_events(home.add_computer("a"), [sent(1_000, "x")])
    b = home.add_computer("b")
    _ = post_events(b, [received(2_000, "a", "x"), checked(3_000, "2026-12-01T00:00:03Z")])
    _ = home.owner.delete("{home.path}/computers/a/events?before_boot=2")
    _ = home.owner.delete("{home.path}/computers/a")
    _ = post_events(home.add_computer("a"), [
      sent(1_000, "x"),
      checked(2_000, "2026-12-02T00:00:02Z"),
    ])

    found = home.get("/events?kind=received")
    expect found.int_at("contradictions") == 0 and found.json_at("events.0.event.send") == "null"
    expect found.text_at("events.0.event.earliest") == "2026-12-01T00:00:01.999Z"
    expect found.text_at("events.0.event.latest") == "2026-12-01T00:00:02.001Z"

    _ = post_events(b, [received(86_405_000, "a", "x")])
    both = home.get("/events?kind=received")
    expect both.json_at("events.0.event.send") == "null"
    expect both.text_at("events.1.event.send") == "a:1:1000:0"
  })
}

test "deleting an event or a computer withdraws the rulings that name it, and no others" {
  scenarios.run(main.main, () => {
    (home, other) = (power_cut("ann"), power_cut("bo"))
    bodies = [
      distrust_event("nas:1:1000:0"),
      distrust_event("nas:2:30000:0"),
      distrust_clock("nas", 1),
      distrust_clock("nas"),
      distrust_event("pi:8:25100:0"),
      distrust_clock("pi"),
    ]
    ids = bodies.map(body => home.rule(body).text_at("id"))
    for body in bodies { _ = other.rule(body) }
    for (path, withdrawn) in [
      ("/events/nas:1:1000:0", 1),
      ("/computers/nas/events?before_boot=3", 2),
      ("/computers/nas", 4),
    ] {
      expect home.owner.delete("{home.path}{path}").status() < 300
      expect column(home.get("/rulings"), "rulings", "id") == ids[withdrawn..]
    }

    expect home.owner.delete(home.path).status() == 204
    wait(1m)
    expect stored_rows("rulings").size == 6 and other.get("/rulings").int_at("rulings.size") == 6
  })
}

// Each run has a different fault, such as a power cut, and another order of the two requests.
test "whatever fails, a resend that races the deletion of the first send dates no receipt" {
  scenarios.run(main.main, () => {
    home = new_home("ann")
    a = home.add_computer("a")
    _ = post_events(a, [sent(1_000, "x")])
    _ = post_events(home.add_computer("b"), [received(2_000, "a", "x")])
    replies = simulate(() => tasks.map_index(2, i => {
      if i == 0 {
        home.owner.delete("{home.path}/events/a:1:1000:0")
      } else {
        post_events(a, [sent(60_000, "x")])
      }
    }))

    _ = post_events(a, [sent(30_000, "x")])
    is_kept = home.get("/events?computer=a").contains("a:1:1000:0")
    if replies[0].end is :status(204) { expect not is_kept }
    expect home.get("/events?computer=b").json_at("events.0.event.send")
      == if is_kept { `"a:1:1000:0"` } else { "null" }
  })
}

test "a cluster ends for everyone when it's deleted, or when its owner leaves" {
  by_leaving = each(false, true)
  scenarios.run(main.main, () => {
    (home, bo) = (new_home("ann"), sign_up("bo"))
    pi = home.add_computer("pi")
    _ = post_events(pi, [`{"boot":1,"uptime_ms":5}`])
    _ = accept_code(bo, home.invite())
    spare = home.invite()

    expect home.owner.delete(if by_leaving { "/me" } else { home.path }).status() == 204
    wait(1m)
    expect bo.get("{home.path}/events").status() == 404 and accept_code(bo, spare).status() == 404
    expect post_events(pi, [`{"boot":1,"uptime_ms":6}`]).status() == 401
  })
}

test "a helper who closes their account leaves the cluster as it was" {
  scenarios.run(main.main, () => {
    (home, bo) = (power_cut("ann"), sign_up("bo"))
    _ = accept_code(bo, home.invite())
    expect bo.delete("/me").status() == 204
    wait(1m)
    expect column(home.get("/members"), "members", "name") == ["ann"]
    expect home.get("/events").int_at("definitely_inside") == 13
  })
}

test "a deleted cluster's events are purged in steps, and no others are" {
  var state = State {}, tx = saved_state.fake_tx("", Moment.epoch())
  saved = SavedEvent { report: Report { kind: :log, text: "" }, posted_at: Moment.epoch() }
  for uptime_ms in 0..=rows_per_purge {
    state.events.put(("c", "pi", 1, uptime_ms, 0), Private("c", saved))
  }

  state.events.put(("c2", "pi", 1, 0, 0), Private("c2", saved))
  state.orphaned_resends.put(("c", "pi", 1, rows_per_purge, 0), ())
  state.deleted_sends.put(("c", "pi", [0; 32]), Private("c", []))
  state.deleted_computers.put(("c", "nas"), Private("c", 1))
  state.purges.put("c", Moment.epoch())
  distrust = Ruling { verdict: :distrust_clock("pi", none), note: none }
  for cluster in ["c", "c2"] {
    state.rulings.put((cluster, "r"), Private(cluster, distrust))
  }

  purge(edit state, edit tx, "c")
  expect state.events.size() == 2 and state.purges.get("c") == Moment.from_ms(1)
  purge(edit state, edit tx, "c")
  expect state.events.count_under("c2") == 1
    and state.events.size() == 1
    and state.orphaned_resends.size() == 0
    and state.deleted_sends.size() == 0
    and state.deleted_computers.size() == 0
    and state.purges.size() == 0
  expect state.rulings.all().keys() == [("c2", "r")]
}

test "a deletion that stops among one uptime's events takes the oldest, whatever their ids" {
  var state = State {}, tx = saved_state.fake_tx("ann", Moment.epoch())
  state.roles.put(("c", "ann"), :owner)
  counter = event.Counter { drift_ppm: 0, tick_ms: 1 }
  state.computers.put(("c", "pi"), Private("c", Computer { counter, key_id: "k" }))
  saved = SavedEvent { report: Report { kind: :sent("m"), text: "" }, posted_at: Moment.epoch() }
  for tie in 0..4 {
    state.events.put(("c", "pi", 1, 5, tie), Private("c", saved))
    state.moves.put(("c", "pi", 1, 5, tie), Private("c", Move {
      place: 3 - tie,
      posted_at: tx.now,
    }))
  }

  expect delete_before(edit state, edit tx, "c", "pi", Cutoff { before_boot: 2 }, 1)
    == Deleted { deleted: 1, has_more: true }
  expect state.events.all().keys().map(key => Int(key.4)) == [0, 1, 2]
  expect state.orphaned_resends.all().keys() == [("c", "pi", 1, 5, 2)]
}

fn post_many(computer: TestClient, count: Int, event: fn(Int) -> Text) {
  for from in 0..count by 1_000 {
    batch = List.filled_by(1_000, i => event(from + i))
    expect post_events(computer, batch).status() == 200
  }
}

// The store may have a little room left in its file, so this goes on until it's refused a post.
fn fill_disk(computer: TestClient) {
  main_host().edit_disk(disk => { disk.free_bytes = 0 })
  var uptime_ms = 1_000_000
  loop {
    batch = List.filled_by(100, i => sent(uptime_ms + i, "filler"))
    status = post_events(computer, batch).status()
    if status == 507 { return }
    expect status == 200
    uptime_ms += batch.size
  }
}

test "old events can be deleted when the disk or the memory is full" {
  is_disk_full = each(true, false)
  scenarios.run(main.main, () => {
    home = new_home("ann")
    (a, b) = (home.add_computer("a"), home.add_computer("b"))
    post_many(a, 4_000, i => sent(i, "{i}"))
    post_many(b, 4_000, i => received(i, "a", "{i}"))
    if is_disk_full { fill_disk(b) } else { runtime.simulate_memory_shortage(true) }
    expect post_events(b, [sent(5_000, "more")]).status() == 507

    var deleted = 0
    while deleted < 200 {
      reply = home.owner.delete("{home.path}/computers/a/events?before_boot=1&before_uptime_ms=200")
      expect reply.status() == 200 and reply.int_at("deleted") > 0
      deleted += reply.int_at("deleted")
      expect reply.json_at("has_more") == "{deleted < 200}"
    }

    expect home.get("/events?computer=a&limit=1").text_at("events.0.event.id") == "a:1:200:0"
  })
}

// The name is as long as it can be, and each send has a resend, so that deleting writes the most.
test "each way to delete makes headway when the disk is full, however many receipts it concerns" {
  set_time_limit(120s)
  (name, gone) = ("a".repeat(63), "z".repeat(63))
  paths: List<Text> = [
    "/events/{name}:1:0:0",
    "/computers/{name}/events?before_boot=1&before_uptime_ms=3000",
    "/computers/b/events?before_boot=2",
    "/computers/{gone}",
    "",
  ]
  path = each(paths)
  scenarios.run(main.main, () => {
    home = new_home("ann")
    (a, b, _) = (home.add_computer(name), home.add_computer("b"), home.add_computer(gone))
    post_many(a, 9_000, i => sent(i, "{i % 3_000}"))
    post_many(b, 9_000, i => match i % 3 {
      0 => received(i, name, "{i / 3}")
      1 => received(i, name, "0")
      else => received(i, gone, "{i}")
    })

    fill_disk(b)

    had = stored_rows("events").size + stored_rows("computers").size
    expect home.owner.delete("{home.path}{path}").status() is 200 | 204
    wait(1m)
    has = stored_rows("events").size + stored_rows("computers").size

    // A cluster's three computers go at once, and its events are left to a job.
    expect has < if path == "" { had - 3 } else { had }
  })
}

test "each way to delete works with a full store, though it withdraws 1,000 rulings" {
  set_time_limit(120s)
  is_disk_full = each(true, false)
  path = each("/events/a:1:1:0", "/computers/a/events?before_boot=2", "/computers/gone", "")
  scenarios.run(main.main, () => {
    home = new_home("ann")
    (a, b, _) = (home.add_computer("a"), home.add_computer("b"), home.add_computer("gone"))
    _ = post_events(a, [received(1, "b", "x"), sent(2, "x")])
    _ = post_events(b, [received(1, "a", "x"), received(2, "gone", "x")])
    body = if path.ends_with("gone") { distrust_clock("gone") } else { distrust_event("a:1:1:0") }
    ids = List.filled_by(
      1_000,
      i => home.rule(body.replace("}", ",\"note\":\"{i}\"}")).text_at("id"),
    )
    if is_disk_full { fill_disk(b) } else { runtime.simulate_memory_shortage(true) }

    expect home.withdraw(ids[0]).status() == 204
    expect home.owner.delete("{home.path}{path}").status() is 200 | 204
    wait(1m)
    expect stored_rows("rulings").is_empty()
  })
}
