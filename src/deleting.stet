// The routes by which an owner deletes events, computers and clusters.
import error
import json { Json }
import server/api_keys
import server/config
import server/http { Request, Response, SignedIn }
import server/jobs
import server/saved_state { Tx }
import server/verbs { Verbs }
import ./access
import ./event { BootNumber, EventId, Name, UptimeMs }
import ./losses
import ./ordering
import ./parameters
import ./state { database, event_key, instant_of, State }

// Other writers wait for a change, so one doesn't delete more events than this.
const events_per_change = 10_000

// With less than this to spare, a change that large may be stopped, so a smaller one is made.
const memory_for_change = 64 << 20
const events_when_memory_is_short = 1_000

// A full store only takes a few kilobytes in a change that adds a row, as deleting a send may.
const events_per_small_step = 4
const time_for_small_steps = 2s

// Nobody waits for a purge, so it always takes small steps, with this many rows from each table.
const rows_per_purge = 1_000

pub fn add_routes(edit router: http.Router<Text>) {
  // These may go through all of a cluster's events, to find the receipts that they concern.
  router.with(http.Options { cpu: 5s }, group => {
    group.write("DELETE /clusters/:cluster/events/:id", delete_event)
    group.write("DELETE /clusters/:cluster/computers/:name/events", delete_old_events)
    group.write("DELETE /clusters/:cluster/computers/:name", delete_computer)
  })

  router.write("DELETE /clusters/:cluster", delete_cluster)
  router.background(() => jobs.when_due(database, state => state.purges.times(it => it.due), purge))
}

fn delete_event(caller: SignedIn<Text>, request: Request, cluster: Str, id: EventId) -> Response {
  database.write(request, caller, (state, tx) => {
    owner = access.owner_for(state, tx, cluster)
    if not state.events.has(event_key(cluster, id)) { fail error.not_found() }
    losses.remove_events(edit state, owner, [event_key(cluster, id)])
    tx.allow_when_full()
    http.empty(204)
  })
}

data Cutoff is http.Query { before_boot: BootNumber, before_uptime_ms: UptimeMs = 0 }

// If `has_more` is true, the same request has to be sent again.
data Deleted is Json { deleted: Int, has_more: Bool }

fn delete_old_events(
  caller: SignedIn<Text>,
  request: Request,
  cluster: Str,
  name: Name,
  query: http.Later<Cutoff>,
) -> Response {
  // This comes first, so that a mistyped `before_boot` is named, and not just missed.
  parameters.allow_only(request, ["before_boot", "before_uptime_ms"])
  cutoff = query.read()
  has_memory = config.has_memory_for_growth(memory_for_change)
  limit = if has_memory { events_per_change } else { events_when_memory_is_short }
  database.write(request, caller, (state, tx) => {
    http.json_of(200, delete_before(edit state, edit tx, cluster, name, cutoff, limit))
  }) catch error.Error { status: 507, .. } {
    http.json_of(200, delete_in_small_steps(caller, cluster, name, cutoff))
  }
}

fn delete_in_small_steps(
  caller: SignedIn<Text>,
  cluster: Str,
  name: Name,
  cutoff: Cutoff,
) -> Deleted {
  end = Clock.monotonic() + time_for_small_steps
  var total = Deleted { deleted: 0, has_more: true }
  while total.has_more and total.deleted < events_per_change and Clock.monotonic() < end {
    step = database.change(caller, (state, tx) => {
      delete_before(edit state, edit tx, cluster, name, cutoff, events_per_small_step)
    }) catch e {
      // The reply has to count what has gone. The next request will meet the same refusal.
      if total.deleted > 0 and e.had_no_effect() { break }
      fail e
    }

    total = Deleted { deleted: total.deleted + step.deleted, has_more: step.has_more }
  }

  total
}

fn delete_before(
  edit state: State,
  edit tx: Tx,
  cluster: Str,
  name: Name,
  cutoff: Cutoff,
  limit: Size,
) -> Deleted {
  owner = access.owner_for(state, tx, cluster)
  _ = owner.computer(state, name)
  end = (cluster, name, cutoff.before_boot, cutoff.before_uptime_ms)
  var keys = state.events.all().under((cluster, name)).before(end).limit(limit + 1).keys()

  // The limit may fall among one uptime's events, whose oldest needn't have the first keys.
  if copy keys.last() is some(last) {
    keys.append(state.events.all().under(instant_of(last)).after(last).keys())
  }

  keys.sort_by(key => ordering.order_of(state, owner, key))
  doomed = keys.first_items(limit)
  losses.remove_events(edit state, owner, doomed)
  tx.allow_when_full()
  Deleted { deleted: doomed.size, has_more: keys.size > doomed.size }
}

fn delete_computer(caller: SignedIn<Text>, request: Request, cluster: Str, name: Name) -> Response {
  database.write(request, caller, (state, tx) => {
    owner = access.owner_for(state, tx, cluster)
    computer = owner.computer(state, name)
    if state.events.count_under((cluster, name)) > 0 {
      fail error.conflict("delete the computer's events first", code: "has_events")
    }

    api_keys.revoke(edit tx, :team(cluster), computer.key_id)
    state.computers.remove((cluster, name))
    losses.remember_computer(edit state, owner, name)
    for id, saved in owner.rulings(state) {
      if saved.verdict is :distrust_clock(named, _) and named == name {
        state.rulings.remove((cluster, id))
      }
    }

    tx.allow_when_full()
    http.empty(204)
  })
}

fn delete_cluster(caller: SignedIn<Text>, request: Request, cluster: Str) -> Response {
  database.write(request, caller, (state, tx) => {
    _ = access.owner_for(state, tx, cluster)
    close_cluster(edit state, edit tx, cluster)
    http.empty(204)
  })
}

// Ends all access at once, and leaves the events and rulings for `purge`.
fn close_cluster(edit state: State, edit tx: Tx, cluster: Str) {
  // A new table won't compile until it's listed here.
  State {
    clusters: _,
    roles: _,
    invitations: _,
    computers: _,
    events: _,
    moves: _,
    orphaned_resends: _,
    deleted_sends: _,
    deleted_computers: _,
    era: _,
    rulings: _,
    purges: _,
  } = state

  api_keys.revoke_team_keys(edit tx, cluster)
  state.clusters.remove(cluster)
  _ = state.roles.remove_range(:under(cluster))
  _ = state.invitations.remove_range(:under(cluster))
  _ = state.computers.remove_range(:under(cluster))
  state.purges.put(cluster, tx.now)
  tx.allow_when_full()
}

fn purge(edit state: State, edit tx: Tx, cluster: Str) {
  _ = state.rulings.remove_range(:under(cluster))
  _ = state.events.remove_range(:under(cluster), rows_per_purge)
  _ = state.moves.remove_range(:under(cluster), rows_per_purge)
  _ = state.orphaned_resends.remove_range(:under(cluster), rows_per_purge)
  _ = state.deleted_sends.remove_range(:under(cluster), rows_per_purge)
  _ = state.deleted_computers.remove_range(:under(cluster), rows_per_purge)

  // None of those tables has more rows left than there are events.
  if state.events.count_under(cluster) == 0 {
    state.purges.remove(cluster)
  } else {
    _ = state.purges.update(cluster, due => due += 1ms)
  }

  tx.allow_when_full()
}

// The library calls this as a member who has closed their account.
pub fn remove_member(edit state: State, edit tx: Tx, _member: Str) {
  member = copy tx.user_id
  for cluster in state.clusters_of(member) {
    if state.is_owner(member, cluster) {
      close_cluster(edit state, edit tx, cluster)
    } else {
      state.roles.remove((cluster, member))
    }
  }
}
