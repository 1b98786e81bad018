// The routes by which an owner deletes events, computers and clusters.
import error
import json { Json }
import server/api_keys
import server/http { Request, Response, SignedIn }
import server/jobs
import server/saved_state { Tx }
import server/verbs { Verbs }
import ./access
import ./event { BootNumber, EventId, Name, UptimeMs }
import ./losses
import ./state { database, event_key, State }

// Other writers wait for a change, so one doesn't delete more events than this.
const events_per_change = 10_000

pub fn add_routes(edit router: http.Router<Text>) {
  // These may go through all of a cluster's events, to find the receipts that they concern.
  router.with(http.Options { cpu: 5s }, group => {
    group.write("DELETE /clusters/:cluster/events/:id", delete_event)
    group.write("DELETE /clusters/:cluster/computers/:name/events", delete_old_events)
    group.write("DELETE /clusters/:cluster/computers/:name", delete_computer)
  })

  router.write("DELETE /clusters/:cluster", delete_cluster)
  router.background(() => jobs.when_due(database, state => state.purges.times(it => it.due), purge))
}

// This is how an owner settles a contradiction.
fn delete_event(caller: SignedIn<Text>, request: Request, cluster: Str, id: EventId) -> Response {
  database.write(request, caller, (state, tx) => {
    owner = access.owner_for(state, tx, cluster)
    if not state.events.has(event_key(cluster, id)) { fail error.not_found() }
    losses.remove_events(edit state, owner, [event_key(cluster, id)])
    tx.allow_when_full()
    http.empty(204)
  })
}

data Cutoff is http.Query { before_boot: BootNumber, before_uptime_ms: UptimeMs = 0 }

// If `has_more` is true, the same request has to be sent again.
data Deleted is Json { deleted: Int, has_more: Bool }

fn delete_old_events(
  caller: SignedIn<Text>,
  request: Request,
  cluster: Str,
  name: Name,
  cutoff: Cutoff,
) -> Response {
  database.write(request, caller, (state, tx) => {
    owner = access.owner_for(state, tx, cluster)
    _ = owner.computer(state, name)
    end = (cluster, name, cutoff.before_boot, cutoff.before_uptime_ms)
    keys = state.events.all().under((cluster, name)).before(end).limit(events_per_change + 1).keys()
    doomed = keys.first_items(events_per_change)
    losses.remove_events(edit state, owner, doomed)
    tx.allow_when_full()
    http.json_of(200, Deleted { deleted: doomed.size, has_more: keys.size > doomed.size })
  })
}

fn delete_computer(caller: SignedIn<Text>, request: Request, cluster: Str, name: Name) -> Response {
  database.write(request, caller, (state, tx) => {
    owner = access.owner_for(state, tx, cluster)
    computer = owner.computer(state, name)
    if state.events.count_under((cluster, name)) > 0 {
      fail error.conflict("delete the computer's events first", code: "has_events")
    }

    api_keys.revoke(edit tx, :team(cluster), computer.key_id)
    state.computers.remove((cluster, name))
    losses.remember_computer(edit state, owner, name)
    tx.allow_when_full()
    http.empty(204)
  })
}

fn delete_cluster(caller: SignedIn<Text>, request: Request, cluster: Str) -> Response {
  database.write(request, caller, (state, tx) => {
    _ = access.owner_for(state, tx, cluster)
    close_cluster(edit state, edit tx, cluster)
    http.empty(204)
  })
}

// Ends all access at once, and leaves the events for `purge`.
fn close_cluster(edit state: State, edit tx: Tx, cluster: Str) {
  // A new table won't compile until it's listed here.
  State {
    clusters: _,
    roles: _,
    invitations: _,
    computers: _,
    events: _,
    orphaned_resends: _,
    deleted_sends: _,
    deleted_computers: _,
    era: _,
    purges: _,
  } = state

  api_keys.revoke_team_keys(edit tx, cluster)
  state.clusters.remove(cluster)
  _ = state.roles.remove_range(:under(cluster))
  _ = state.invitations.remove_range(:under(cluster))
  _ = state.computers.remove_range(:under(cluster))
  state.purges.put(cluster, tx.now)
  tx.allow_when_full()
}

fn purge(edit state: State, edit tx: Tx, cluster: Str) {
  _ = state.events.remove_range(:under(cluster), events_per_change)
  _ = state.orphaned_resends.remove_range(:under(cluster), events_per_change)
  _ = state.deleted_sends.remove_range(:under(cluster), events_per_change)
  _ = state.deleted_computers.remove_range(:under(cluster), events_per_change)

  // None of those tables has more rows than there are events.
  if state.events.count_under(cluster) == 0 {
    state.purges.remove(cluster)
  } else {
    _ = state.purges.update(cluster, due => due += 1ms)
  }

  tx.allow_when_full()
}

// The library calls this as a member who has closed their account.
pub fn remove_member(edit state: State, edit tx: Tx, _member: Str) {
  member = copy tx.user_id
  for cluster in state.clusters_of(member) {
    if state.is_owner(member, cluster) {
      close_cluster(edit state, edit tx, cluster)
    } else {
      state.roles.remove((cluster, member))
    }
  }
}
