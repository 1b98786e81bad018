// Steps that the tests of the running server share.
import server/scenarios { TestClient, anonymous, as_user }

pub fn sign_up(name: Str) -> TestClient {
  as_user(name).with_login(anonymous().post("/join", "name={name}&password={name}+password", :form))
}

// A member, and the path of a cluster that they own.
pub data Home { owner: TestClient, path: Text }

pub fn new_home(name: Str) -> Home {
  owner = sign_up(name)
  id = owner.post("/clusters", "\{\"name\":\"{name} attic\"}").text_at("id")
  Home { owner, path: "/clusters/{id}" }
}

pub fn Home.get(self, rest: Str) -> scenarios.Reply { @owner.get("{@path}{rest}") }
