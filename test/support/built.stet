// Steps that the scripts share. Each script is run in an empty folder, with the built server's path
// in PROGRAM and its address in URL.
import exec
import json { Json }
import settings
import web

data Login is Json { name: Text, password: Text }
data Joined is Json { token: Text }
data Cluster is Json { id: Text }
data Computer is Json { key: Text }

pub data Counts is Json { definitely_inside: Int, possibly_inside: Int, contradictions: Int }

// Starts the server, and waits until it says that it's ready.
pub fn start() -> exec.Child {
  program = settings.program("PROGRAM") else panic("PROGRAM isn't set")
  options = exec.Start { output: :pipe, error: :inherit, overrides: exec.any_environment() }
  :started(server) = exec.start(program, options) else panic("the server didn't start")
  if Exec.stream(server, :output)?.next() is none { panic("the server didn't start") }
  server
}

fn client(token: Str?) -> web.Client {
  url = settings.url("URL") else panic("URL isn't set")
  var api = web.Client { site: web.site(url) }
  if token is some(secret) { api.auth = web.bearer_from_secret(copy secret, url) }
  api
}

pub fn sign_up() -> web.Client {
  login = Login { name: "ann", password: "a long password" }
  joined = client(none).post_json<Joined>("/join", json.encode(login))
  client(joined.token)
}

// Returns its id.
pub fn add_cluster(owner: web.Client) -> Text {
  owner.post_json<Cluster>("/clusters", `{"name":"attic"}`).id
}

// Adds a computer with a name such as "c0", and returns a client that has its key.
pub fn add_computer(owner: web.Client, cluster: Str, number: Int) -> web.Client {
  body = json.object().put("name", "c{number}").finish()
  added = owner.post_json<Computer>("/clusters/{cluster}/computers", body)
  client(added.key)
}

// Returns the reply's body.
pub fn delete(owner: web.Client, path: Url) -> List<u8> {
  owner.request(path, web.Request { method: "DELETE" }).body
}

pub fn check_that(is_true: Bool, what: Literal) {
  if not is_true { panic(what) }
}
