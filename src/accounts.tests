import server/scenarios { anonymous, server_log, start }
import ./main
import ./scenes { sign_up }

with scenarios

// `code` is JSON.
fn join_with(name: Str, code: Str?) -> scenarios.Reply {
  rest: Text = if code is some(value) { ",\"signup_code\":{value}" } else { "" }
  anonymous().post("/join", "\{\"name\":\"{name}\",\"password\":\"{name} password\"{rest}}")
}

fn can_log_in(name: Str) -> Bool {
  anonymous().post("/login", "name={name}&password={name}+password", :form).status() == 200
}

test "while a sign-up code is set, nobody joins without it, or learns which names are taken" {
  scenarios.run(main.main, () => {
    _ = sign_up("ann")
    start(["SIGNUP_CODE=attic-door-42"])
    refused = join_with("bob", none)
    expect refused.status() == 403 and join_with("ann", none).body == refused.body
    for wrong in [
      `"attic-door-4"`,
      `"attic-door-421"`,
      `"attic-door-42 "`,
      `"Attic-door-42"`,
      `"attic-door-42\u0000"`,
      `""`,
      "null",
      "true",
      "42",
      `["attic-door-42"]`,
    ] {
      reply = join_with("bob", wrong)
      expect reply.status() == 403 and reply.body == refused.body
      expect join_with("ann", wrong).body == refused.body
    }

    expect can_log_in("ann") and not can_log_in("bob")
    joined = join_with("bob", `"attic-door-42"`)
    expect joined.text_at("token").size >= 32 and can_log_in("bob")
    expect join_with("ann", `"attic-door-42"`).status() == 409
    form = "name=cy&password=cy+password&signup_code=attic-door-42"
    expect anonymous().post("/join", form, :form).status() == joined.status()

    expect not refused.contains("attic-door") and not joined.contains("attic-door")
    expect not server_log(0).any(line => line.contains("attic-door"))
  })
}

test "invitations and computers' keys need no sign-up code" {
  scenarios.run(main.main, () => {
    (home, bo) = (scenes.new_home("ann"), sign_up("bo"))
    start(["SIGNUP_CODE=attic-door-42"])
    _ = scenes.accept_code(bo, home.invite())
    _ = scenes.post_events(home.add_computer("pi"), [`{"boot":1,"uptime_ms":5}`])
    expect bo.get("{home.path}/events").int_at("events.size") == 1
  })
}

test "with an empty sign-up code, anyone may join, whatever code they send" {
  code = each(none, some(`"stale"`), some("42"))
  scenarios.run(main.main, settings: ["SIGNUP_CODE="], () => {
    _ = join_with("bob", code)
    expect can_log_in("bob")
  })
}
