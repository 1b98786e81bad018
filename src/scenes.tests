// Steps that the tests of the running server share.
import json
import server/scenarios { TestClient, anonymous, as_user }

pub fn sign_up(name: Str) -> TestClient {
  as_user(name).with_login(anonymous().post("/join", "name={name}&password={name}+password", :form))
}

// A member, and the path of a cluster that they own.
pub data Home { owner: TestClient, path: Text }

pub fn new_home(name: Str) -> Home {
  owner = sign_up(name)
  id = owner.post("/clusters", "\{\"name\":\"{name} attic\"}").text_at("id")
  Home { owner, path: "/clusters/{id}" }
}

pub fn Home.get(self, rest: Str) -> scenarios.Reply { @owner.get("{@path}{rest}") }

// Adds a computer whose counter doesn't drift, and returns a client that has its key.
pub fn Home.add_computer(self, name: Str) -> TestClient {
  body = json.object().put("name", name).put("drift_ppm", 0).put("tick_ms", 1).finish()
  as_user(name).with_login(@owner.post("{@path}/computers", body), token_at: "key")
}

// Posts events, which are written as JSON objects.
pub fn post_events(computer: TestClient, events: [Str]) -> scenarios.Reply {
  computer.post("/events", "\{\"events\":[{events.join(",")}]}")
}
