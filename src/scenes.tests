// Steps that the tests of the running server share.
import json
import server/scenarios { TestClient, anonymous, as_user }

pub fn sign_up(name: Str) -> TestClient {
  as_user(name).with_login(anonymous().post("/join", "name={name}&password={name}+password", :form))
}

// A member, and the path of a cluster that they own.
pub data Home { owner: TestClient, path: Text }

pub fn new_home(name: Str) -> Home {
  owner = sign_up(name)
  id = owner.post("/clusters", "\{\"name\":\"{name} attic\"}").text_at("id")
  Home { owner, path: "/clusters/{id}" }
}

// Only clock checks date its events.
pub fn home_without_clock(name: Str) -> Home {
  home = new_home(name)
  expect home.owner.patch(home.path, `{"server_clock_error_ms":null}`).status() == 200
  home
}

pub fn Home.get(self, rest: Str) -> scenarios.Reply { @owner.get("{@path}{rest}") }

// Adds a computer whose counter doesn't drift, and returns a client that has its key.
pub fn Home.add_computer(self, name: Str) -> TestClient {
  body = json.object().put("name", name).put("drift_ppm", 0).put("tick_ms", 1).finish()
  as_user(name).with_login(@owner.post("{@path}/computers", body), token_at: "key")
}

// The same, with the default `drift_ppm` and `tick_ms`.
pub fn Home.add_usual_computer(self, name: Str) -> TestClient {
  body = json.object().put("name", name).finish()
  as_user(name).with_login(@owner.post("{@path}/computers", body), token_at: "key")
}

// Posts events, which are written as JSON objects.
pub fn post_events(computer: TestClient, events: [Text]) -> scenarios.Reply {
  computer.post("/events", "\{\"events\":[{events.join(",")}]}")
}

fn start_event(boot: Int, uptime_ms: Int, kind: Str, text: Str?) -> json.Writer {
  start = json.object().put("boot", boot).put("uptime_ms", uptime_ms).put("kind", kind)
  if text is some(given) { start.put("text", given) } else { start }
}

pub fn logged(uptime_ms: Int, text: Str? = none, kind: Str = "log", boot: Int = 1) -> Text {
  start_event(boot, uptime_ms, kind, text).finish()
}

// A log for each word, all at one uptime.
pub fn logged_words(uptime_ms: Int, words: Str) -> List<Text> {
  words.words().map(word => logged(uptime_ms, word))
}

pub fn sent(uptime_ms: Int, message: Str, text: Str? = none, boot: Int = 1) -> Text {
  start_event(boot, uptime_ms, "sent", text).put("message", message).finish()
}

pub fn received(uptime_ms: Int, from: Str, message: Str, text: Str? = none, boot: Int = 1) -> Text {
  start_event(boot, uptime_ms, "received", text).put("from", from).put("message", message).finish()
}

// With no `error_ms`, it gets the service's default.
pub fn checked(uptime_ms: Int, time: Str, error_ms: Int? = 0, boot: Int = 1) -> Text {
  start = start_event(boot, uptime_ms, "clock_check", none).put("time", time)
  if error_ms is some(ms) { start.put("error_ms", ms).finish() } else { start.finish() }
}

pub fn Home.rule(self, body: Str) -> scenarios.Reply { @owner.post("{@path}/rulings", body) }

pub fn Home.withdraw(self, id: Str) -> scenarios.Reply { @owner.delete("{@path}/rulings/{id}") }

pub fn distrust_clock(computer: Str, boot: Int? = none) -> Text {
  start = json.object().put("kind", "distrust_clock").put("computer", computer)
  if boot is some(number) { start.put("boot", number).finish() } else { start.finish() }
}

pub fn distrust_event(id: Str) -> Text {
  json.object().put("kind", "distrust_event").put("event", id).finish()
}

pub fn happened_at(id: Str, time: Str, error_ms: Int? = 0) -> Text {
  start = json.object().put("kind", "happened_at").put("event", id).put("time", time)
  if error_ms is some(ms) { start.put("error_ms", ms).finish() } else { start.finish() }
}

// A check that says the start of 1970 plus its uptime.
pub fn checked_in_1970(uptime_ms: Int) -> Text { checked(uptime_ms, "{Moment.from_ms(uptime_ms)}") }

// One field of an event, as JSON.
pub fn Home.field_of(self, id: Str, field: Str) -> Text {
  @get("/events/{id}/preceding").json_at("of.{field}")
}

// An event's bounds on 1 December 2026, as in "02:00:00.999 to null".
pub fn Home.bounds_of(self, id: Str) -> Text {
  ["earliest", "latest"]
    .map(field => copy @field_of(id, field).trim_prefix(`"2026-12-01T`).trim_suffix(`Z"`))
    .join(" to ")
}

// The night of 28 February 2027. The power fails soon after 02:00, and comes back at 03:00. Only
// "nas" ever checks its clock, and "cam" exchanges no message after the cut.
pub fn power_cut(name: Str) -> Home {
  home = new_home(name)
  _ = post_events(home.add_computer("nas"), [
    `{"boot":1,"uptime_ms":1000,"kind":"clock_check","time":"2027-02-28T02:00:00Z","error_ms":0}`,
    `{"boot":1,"uptime_ms":2000,"kind":"received","from":"pi","message":"p1"}`,
    `{"boot":1,"uptime_ms":2010,"kind":"sent","message":"n1"}`,
    `{"boot":2,"uptime_ms":20000,"text":"checking the disk"}`,
    `{"boot":2,"uptime_ms":30000,"kind":"received","from":"pi","message":"p2"}`,
    `{"boot":2,"uptime_ms":30010,"kind":"sent","message":"n2"}`,
    `{"boot":2,"uptime_ms":90000,"kind":"clock_check","time":"2027-02-28T03:01:30Z","error_ms":0}`,
  ])
  _ = post_events(home.add_computer("pi"), [
    `{"boot":7,"uptime_ms":500000,"kind":"sent","message":"p1"}`,
    `{"boot":7,"uptime_ms":500100,"kind":"received","from":"nas","message":"n1"}`,
    `{"boot":8,"uptime_ms":25000,"kind":"sent","message":"p2"}`,
    `{"boot":8,"uptime_ms":25100,"kind":"received","from":"nas","message":"n2"}`,
    `{"boot":8,"uptime_ms":95000,"kind":"failure","text":"can't mount the share"}`,
  ])
  _ = post_events(home.add_computer("cam"), [`{"boot":3,"uptime_ms":4000,"text":"lens is dark"}`])
  home
}

// One field of each item in a reply's list.
pub fn column(reply: scenarios.Reply, list: Str, field: Str) -> List<Text> {
  List.filled_by(reply.int_at("{list}.size"), i => reply.text_at("{list}.{i}.{field}"))
}

pub fn Home.invite(self) -> Text { @owner.post("{@path}/invitations", "").text_at("code") }

pub fn accept_code(member: TestClient, code: Str) -> scenarios.Reply {
  member.post("/invitations/accept", json.object().put("code", code).finish())
}
