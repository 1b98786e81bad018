import tasks
import server/scenarios { day, wait }
import ./main
import ./scenes { accept_code, column, new_home, power_cut, sign_up }

with scenarios

test "a helper reads everything and changes nothing" {
  scenarios.run(main.main, () => {
    (home, bo) = (power_cut("ann"), sign_up("bo"))
    expect bo.get("{home.path}/events").status() == 404
    expect accept_code(bo, home.invite()).status() == 200

    expect bo.get("/clusters").text_at("clusters.0.role") == "helper"
    for rest in ["/events", "/events/pi:8:95000:0/preceding", "/outages", "/contradictions"] {
      expect bo.get("{home.path}{rest}").body == home.get(rest).body
    }

    expect column(bo.get("{home.path}/members"), "members", "name") == ["ann", "bo"]
    owner_id = home.get("/members").text_at("members.0.id")
    expect bo.delete("{home.path}/members/{owner_id}").status() == 403
    expect bo.post("{home.path}/invitations", "").status() == 403
    expect bo.post("{home.path}/computers/pi/key", "").status() == 403
    expect home.owner.delete("{home.path}/members/{owner_id}").status() == 409
  })
}

test "of two people who use one code at the same time, only one gets in" {
  scenarios.run(main.main, () => {
    home = new_home("ann")
    (people, code) = ([sign_up("bo"), sign_up("cy")], home.invite())
    statuses =
      simulate(only: [], () => tasks.map_index(2, i => accept_code(people[i], code).status()))
    expect statuses.has(200) and statuses.has(404)
  })
}

test "a code ends after a week or when it's withdrawn, and can't demote the owner" {
  scenarios.run(main.main, () => {
    (home, bo) = (new_home("ann"), sign_up("bo"))
    expiring = home.invite()
    expect accept_code(home.owner, expiring).status() == 409
    wait(7 * day)
    expect accept_code(bo, expiring).status() == 404

    withdrawn = home.invite()
    expect home.owner.delete("{home.path}/invitations").status() == 204
    expect accept_code(bo, withdrawn).status() == 404
  })
}

test "a helper who's removed can't come back with a spare code, and one may leave" {
  scenarios.run(main.main, () => {
    (home, bo) = (new_home("ann"), sign_up("bo"))
    _ = accept_code(bo, home.invite())
    (spare, bo_id) = (home.invite(), home.get("/members").text_at("members.1.id"))
    expect home.owner.delete("{home.path}/members/{bo_id}").status() == 204
    expect bo.get("{home.path}/events").status() == 404 and accept_code(bo, spare).status() == 404

    _ = accept_code(bo, home.invite())
    expect bo.delete("{home.path}/members/{bo_id}").status() == 204
    expect bo.get("{home.path}/events").status() == 404
  })
}

test "helpers and open invitations share a quota, and one who leaves withdraws no code" {
  scenarios.run(main.main, () => {
    (home, bo, cy) = (new_home("ann"), sign_up("bo"), sign_up("cy"))
    (codes, path) = (List.filled_by(100, _ => home.invite()), "{home.path}/invitations")
    expect home.owner.post(path, "").status() == 409
    expect accept_code(bo, codes[0]).status() == 200
    expect home.owner.post(path, "").status() == 409

    bo_id = home.get("/members").text_at("members.1.id")
    expect bo.delete("{home.path}/members/{bo_id}").status() == 204
    expect home.owner.post(path, "").status() == 201
    expect accept_code(cy, codes[1]).status() == 200
  })
}
