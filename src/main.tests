// These tests run the real server on a simulated network, disk and clock.
import server/scenarios { TestClient, anonymous, as_user }

with scenarios

fn with_server(scenario: fn()) { scenarios.run(main, scenario) }

fn sign_up(name: Str) -> TestClient {
  as_user(name).with_login(anonymous().post("/join", "name={name}&password={name}+password", :form))
}

test "a member creates a cluster" {
  with_server(() => {
    ann = sign_up("ann")
    created = ann.post("/clusters", `{"name":"attic"}`)
    expect created.status() == 201 and created.int_at("server_clock_error_ms") == 2_000
    expect ann.post("/clusters", `{"name":""}`).status() == 400
    expect anonymous().post("/clusters", `{"name":"attic"}`).status() == 401
  })
}
