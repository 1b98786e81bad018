// These tests run the real server on a simulated network, disk and clock.
import json
import server/access_test { Customer }
import server/request_search
import server/scenarios { anonymous }
import server/two_worlds
import ./scenes {
  accept_code, checked, distrust_clock, distrust_event, happened_at, new_home, post_events,
  received, sent, sign_up,
}

with scenarios

fn with_server(scenario: fn()) { scenarios.run(main, scenario) }

// The next two tests find each route by themselves, starting from what this does.
fn set_up_customer(name: Str) -> Customer {
  home = new_home(name)
  (pi, nas) = (home.add_computer("{name}-pi"), home.add_computer("{name}-nas"))
  for (computer, own_name) in [(pi, "{name}-pi"), (nas, "{name}-nas")] {
    // Each has an outage, and a message that it received before it sent it.
    _ = post_events(computer, [
      received(5, own_name, "m", text: name),
      sent(6, "m"),
      checked(7, "2027-02-01T00:00:00Z", error_ms: 5),
      checked(8, "2027-02-02T00:00:00Z", error_ms: none, boot: 2),
    ])
  }

  distrust = json.object().put("kind", "distrust_clock").put("computer", "{name}-pi").put("boot", 3)
  _ = home.rule(distrust.put("note", name).finish())
  _ = home.rule(distrust_event("{name}-nas:1:5:0"))
  _ = home.rule(happened_at("{name}-nas:1:6:0", "2027-02-01T00:00:01Z"))

  (helper, spare) = (sign_up("{name}-helper"), sign_up("{name}-spare"))
  for member in [helper, spare] { _ = accept_code(member, home.invite()) }
  spare_id = home.get("/members").text_at("members.2.id")
  Customer {
    people: [home.owner, helper, pi],
    refused: [(helper, "POST PUT PATCH DELETE /clusters/:cluster/*")],
    leavers: [(spare, home.owner.new_request("DELETE", "{home.path}/members/{spare_id}", ""))],
  }
}

test "each route keeps clusters apart" {
  set_time_limit(5m)

  // An invitation is meant to work for whoever has its code.
  access_test.run(with_server, set_up_customer, [:shared_input("POST /invitations/accept", "code")])
}

test "no sequence of requests breaks a rule, panics or gets a 500" (seed: request_search.Seed) {
  set_time_limit(10m)
  request_search.run(with_server, seed, set_up_customer)
}

type Secret = events | computer | helper | ruling

// Bo has a cluster too, with the same names in it, and Cy has been removed from Ann's.
test "no reply to an outsider depends on what's in a cluster" {
  set_time_limit(5m)
  secret = each(Secret.all)
  two_worlds.run(with_server, worlds => {
    (ann, bo, cy, di) = (new_home("ann"), new_home("bo"), sign_up("cy"), sign_up("di"))
    (anns_pi, bos_pi) = (ann.add_computer("pi"), bo.add_computer("pi"))
    _ = post_events(bos_pi, [
      `{"boot":1,"uptime_ms":9,"kind":"received","from":"pi","message":"m"}`,
    ])
    _ = accept_code(cy, ann.invite())
    _ = ann.owner.delete("{ann.path}/members/{ann.get("/members").text_at("members.1.id")}")

    _ = worlds.secretly(
      owner: ann.owner,
      outsiders: [bo.owner, bos_pi, cy, anonymous()],
      () => match secret {
        :events => post_events(anns_pi, [
          `{"boot":1,"uptime_ms":5,"kind":"sent","message":"m"}`,
          `{"boot":2,"uptime_ms":5,"kind":"clock_check","time":"2036-01-01T00:00:00Z"}`,
        ])
        :computer => ann.owner.post("{ann.path}/computers", `{"name":"nas"}`)
        :helper => accept_code(di, ann.invite())
        :ruling => ann.rule(distrust_clock("pi"))
      },
    )

    for outsider in [bo.owner, cy] {
      for rest in ["/events/pi:1:5:0", "/computers/nas", "/computers/pi"] {
        _ = outsider.delete("{ann.path}{rest}")
      }

      for body in [distrust_clock("pi"), distrust_clock("nas"), distrust_event("pi:2:5:0")] {
        for home in [ann, bo] { _ = outsider.post("{home.path}/rulings", body) }
      }
    }

    worlds.also_get(["{ann.path}/events/pi:1:5:0/preceding"])
  })
}

test "a member creates a cluster" {
  with_server(() => {
    ann = sign_up("ann")
    created = ann.post("/clusters", `{"name":"attic"}`)
    expect created.status() == 201 and created.int_at("server_clock_error_ms") == 2_000
    expect ann.post("/clusters", `{"name":""}`).status() == 400
    expect anonymous().post("/clusters", `{"name":"attic"}`).status() == 401

    for _ in 1..10 {
      expect ann.post("/clusters", `{"name":"more"}`).status() == 201
    }

    expect ann.post("/clusters", `{"name":"eleventh"}`).status() == 409
  })
}

test "an owner changes one setting at a time, and a stranger can't" {
  with_server(() => {
    (home, bo) = (new_home("ann"), sign_up("bo"))
    expect home.owner.patch(home.path, `{"server_clock_error_ms":null}`).status() == 200
    expect home.owner.patch(home.path, `{"name":"cellar"}`).status() == 200
    expect bo.patch(home.path, `{"name":"mine"}`).status() == 404

    listed = home.owner.get("/clusters")
    expect listed.text_at("clusters.0.name") == "cellar"
    expect listed.json_at("clusters.0.server_clock_error_ms") == "null"
    expect bo.get("/clusters").int_at("clusters.size") == 0
  })
}

test "an owner adds computers, and adjusts their counters" {
  with_server(() => {
    home = new_home("ann")
    path = "{home.path}/computers"
    added = home.owner.post(path, `{"name":"pi"}`)
    expect added.status() == 201 and added.text_at("key").size >= 32
    expect home.owner.post(path, `{"name":"pi"}`).status() == 409
    expect home.owner.post(path, `{"name":"a:b"}`).status() == 400
    expect home.owner.patch("{path}/pi", `{"drift_ppm":50}`).status() == 200
    expect home.owner.patch("{path}/nas", `{"drift_ppm":50}`).status() == 404
    expect home.get("/computers").json_at("computers")
      == `[{"name":"pi","drift_ppm":50,"tick_ms":10}]`
  })
}

test "a cluster that's full of computers can still replace a key" {
  with_server(() => {
    home = new_home("ann")
    for i in 0..100 { _ = home.add_computer("pi{i}") }
    expect home.owner.post("{home.path}/computers", `{"name":"extra"}`).status() == 409
    expect home.owner.post("{home.path}/computers/pi0/key", "").status() == 201
  })
}
