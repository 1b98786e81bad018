// These tests break each rule in `State.rules` on purpose. The routes never do, so nothing else
// would notice if a rule were weakened or removed.

// Returns whether the rules let `user_id` make this edit, starting from Ann's cluster "c".
fn is_allowed(user_id: Str, make_edit: fn(edit State)) -> Bool {
  before = anns_cluster()
  var after = copy before, tx = saved_state.fake_tx(user_id, Moment.epoch())
  make_edit(edit after)
  saved_state.run_rules(before, after, edit tx)
  tx.broken_rule is none
}

const attic = Cluster { name: "attic", server_clock_error_ms: none }

const pi = Computer { counter: Counter { drift_ppm: 0, tick_ms: 1 }, key_id: "k" }

const distrust = Ruling { verdict: :distrust_clock("pi", 1), note: none }

const moved: EventKey = ("c", "pi", 1, 9, 0)

fn put_event(
  edit state: State,
  computer: Name,
  uptime_ms: UptimeMs,
  text: EventText,
  owner: Str = "c",
) {
  saved = SavedEvent { report: Report { kind: :log, text }, posted_at: Moment.epoch() }
  state.events.put(("c", computer, 1, uptime_ms, 0), Private(owner, saved))
}

fn invitation(code: u8) -> Invitation {
  Invitation { code_hash: [code; 32], expires_at: Moment.epoch() }
}

fn anns_cluster() -> State {
  var state = State {}
  state.clusters.put("c", Private("c", attic))
  state.roles.put(("c", "ann"), :owner)
  state.computers.put(("c", "pi"), Private("c", pi))
  put_event(edit state, "pi", 5, "first")
  put_event(edit state, "pi", 9, "moved")
  state.moves.put(moved, Private("c", Move { place: 1, posted_at: Moment.epoch() }))
  state.roles.put(("c", "helper"), :helper)
  state.invitations.put(("c", "open"), invitation(0))
  state.rulings.put(("c", "old"), Private("c", distrust))
  state
}

test "a row belongs to the cluster in its key" {
  expect is_allowed("ann", state => state.clusters.put("c", Private("c", attic)))
  expect not is_allowed("ann", state => state.clusters.put("c", Private("other", attic)))
  expect not is_allowed("ann", state => state.computers.put(("c", "pi"), Private("other", pi)))
  expect not is_allowed("key:k", state => put_event(edit state, "pi", 6, "", owner: "other"))
}

test "only its owner changes a cluster" {
  renamed = Private("c", Cluster { ..attic, name: "cellar" })
  expect is_allowed("ann", state => state.clusters.put("c", renamed))
  expect not is_allowed("bo", state => state.clusters.put("c", renamed))
  expect not is_allowed("bo", state => state.clusters.remove("c"))
}

test "a member can't just walk into a cluster" {
  expect is_allowed("bo", state => state.roles.put(("new", "bo"), :owner))
  expect not is_allowed("bo", state => state.roles.put(("c", "bo"), each(Role.all)))
}

test "only its owner changes a cluster's computers" {
  nas = Private("c", Computer { ..pi, key_id: "other" })
  expect is_allowed("ann", state => state.computers.put(("c", "nas"), nas))
  expect not is_allowed("bo", state => state.computers.put(("c", "nas"), nas))
}

test "only its computer adds an event, and nobody edits one" {
  expect is_allowed("key:k", state => put_event(edit state, "pi", 6, "second"))
  expect not is_allowed("key:k", state => put_event(edit state, "nas", 6, "second"))
  expect not is_allowed("ann", state => put_event(edit state, "pi", 6, "second"))
  expect not is_allowed(each("ann", "key:k"), state => put_event(edit state, "pi", 5, "edited"))
}

test "a helper joins with an invitation, and is taken out by themselves or the owner" {
  expect is_allowed("bo", state => {
    state.invitations.remove(("c", "open"))
    state.roles.put(("c", "bo"), :helper)
  })

  expect is_allowed(each("ann", "helper"), state => state.roles.remove(("c", "helper")))
  expect not is_allowed("bo", state => state.roles.remove(("c", "helper")))
  expect not is_allowed("helper", state => state.roles.put(("c", "helper"), :owner))
  expect not is_allowed(each("ann", "helper"), state => state.roles.remove(("c", "ann")))
}

test "only a cluster's owner invites" {
  expect is_allowed("ann", state => state.invitations.put(("c", "new"), invitation(1)))
  expect not is_allowed("helper", state => state.invitations.put(("c", "new"), invitation(1)))
  expect not is_allowed("helper", state => state.invitations.remove(("c", "open")))
}

test "an event is kept until its cluster's owner deletes it" {
  expect is_allowed("ann", state => state.events.remove(("c", "pi", 1, 5, 0)))
  expect not is_allowed(
    each("helper", "key:k", ""),
    state => state.events.remove(("c", "pi", 1, 5, 0)),
  )
}

test "only its computer moves an event, and a move is forgotten with its event" {
  key: EventKey = ("c", "pi", 1, 5, 0)
  move = Move { place: 1, posted_at: Moment.epoch() }
  expect is_allowed("key:k", state => state.moves.put(key, Private("c", move)))
  expect not is_allowed("key:k", state => state.moves.put(key, Private("other", move)))
  expect not is_allowed("key:k", state => state.moves.put(("c", "pi", 1, 6, 0), Private("c", move)))
  expect not is_allowed(each("ann", "helper"), state => state.moves.put(key, Private("c", move)))

  expect not is_allowed(each("helper", "key:k"), state => state.moves.remove(moved))
  expect not is_allowed("ann", state => state.events.remove(moved))
  expect is_allowed("ann", state => {
    state.events.remove(moved)
    state.moves.remove(moved)
  })
}

test "only a cluster's owner orphans a resend" {
  key: EventKey = ("c", "pi", 1, 5, 0)
  expect is_allowed("ann", state => state.orphaned_resends.put(key, ()))
  expect not is_allowed(each("helper", "key:k"), state => state.orphaned_resends.put(key, ()))
}

test "only a cluster's owner changes what a receipt has lost" {
  key: MessageKey = ("c", "pi", [0; 32])
  (own, other) = (Private("c", List<Deletion>()), Private("other", List<Deletion>()))
  expect is_allowed("ann", state => state.deleted_sends.put(key, own))
  expect not is_allowed("ann", state => state.deleted_sends.put(key, other))
  expect not is_allowed(each("helper", "key:k"), state => state.deleted_sends.put(key, own))
}

test "only a cluster's owner records that a computer was deleted" {
  key: (Text, Name) = ("c", "nas")
  expect is_allowed("ann", state => state.deleted_computers.put(key, Private("c", 1)))
  expect not is_allowed("ann", state => state.deleted_computers.put(key, Private("other", 1)))
  expect not is_allowed(
    each("helper", "key:k"),
    state => state.deleted_computers.put(key, Private("c", 1)),
  )
}

test "the era never goes back" {
  expect is_allowed("ann", state => state.era += 1)
  expect not is_allowed("ann", state => state.era -= 1)
}

test "only a cluster's owner rules, and nobody edits a ruling" {
  (own, edited) = (Private("c", distrust), Private("c", Ruling { ..distrust, note: "edited" }))
  expect is_allowed("ann", state => state.rulings.put(("c", "new"), own))
  expect is_allowed("ann", state => state.rulings.remove(("c", "old")))
  expect not is_allowed("ann", state => state.rulings.put(("c", "new"), Private("other", distrust)))
  expect not is_allowed("ann", state => state.rulings.put(("c", "old"), edited))

  other = each("helper", "key:k", "")
  expect not is_allowed(other, state => state.rulings.put(("c", "new"), own))
  expect not is_allowed(other, state => state.rulings.remove(("c", "old")))
}

test "a ruling is withdrawn with its event" {
  id = EventId { computer: "pi", boot: 1, uptime_ms: 5, tie: 0 }
  expect not is_allowed("ann", state => {
    state.rulings.put(("c", "new"), Private("c", Ruling {
      ..distrust,
      verdict: :distrust_event(id),
    }))

    state.events.remove(event_key("c", id))
  })
}
