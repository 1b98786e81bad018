// The routes by which an owner invites helpers, who may then read the cluster.
import error
import json { Json }
import sha256
import server/auth
import server/http { Created, Reply, Request, Response, SignedIn }
import server/verbs { Verbs }
import ./access
import ./state { database, Invitation, Role }

const invitation_lifetime = 7 * 24h

// Invitations that are still open count too.
const max_helpers = 100

pub fn add_routes(edit router: http.Router<Text>) {
  router.write("POST /clusters/:cluster/invitations", invite)
  router.write("DELETE /clusters/:cluster/invitations", withdraw_invitations)
  router.write("POST /invitations/accept", accept)
  router.read("GET /clusters/:cluster/members", list_members)
  router.write("DELETE /clusters/:cluster/members/:member", remove_helper)
}

data NewInvitation is Json { expires_at: Moment }

fn invite(caller: SignedIn<Text>, request: Request, cluster: Str) -> Response {
  database.write(request, caller, (state, tx) => {
    _ = access.owner_for(state, tx, cluster)
    for (key, invitation) in state.invitations.all().under(cluster).to_list() {
      if invitation.expires_at <= tx.now { state.invitations.remove(key) }
    }

    helpers = state.roles.count_under(cluster) - 1
    if helpers + state.invitations.count_under(cluster) >= max_helpers {
      fail error.conflict("the cluster has too many helpers and invitations", code: "over_quota")
    }

    (code, expires_at) = (auth.new_token(), tx.now + invitation_lifetime)
    state.invitations.insert((cluster, tx.new_id()), Invitation {
      code_hash: code.hash,
      expires_at,
    })

    Created(NewInvitation { expires_at }).respond().with_token("code", code)
  })
}

fn withdraw_invitations(caller: SignedIn<Text>, request: Request, cluster: Str) -> Response {
  database.write(request, caller, (state, tx) => {
    _ = access.owner_for(state, tx, cluster)
    _ = state.invitations.remove_range(:under(cluster))
    http.empty(204)
  })
}

data Acceptance is Json { code: Text }
data Accepted is Json { cluster: Text }

fn accept(caller: SignedIn<Text>, request: Request, sent: Acceptance) -> Response {
  database.write(request, caller, (state, tx) => {
    (key, invitation) =
      error.found(state.invitations.find(it => it.code_hash, sha256.sha256(sent.code)))
    if invitation.expires_at <= tx.now { fail error.not_found() }
    cluster = key.0
    if state.roles.has((cluster, tx.user_id)) {
      fail error.conflict("you're already in that cluster", code: "already_in")
    }

    state.invitations.remove(key)
    state.roles.insert((cluster, tx.user_id), :helper)
    http.json_of(200, Accepted { cluster })
  })
}

data MemberView is Json { id: Text, name: Text, role: Role }
data MemberList is Json { members: List<MemberView> }

fn list_members(caller: SignedIn<Text>, request: Request, cluster: Str) -> MemberList {
  roles = database.read(request, state => {
    _ = access.viewer_for(state, caller, cluster)
    state.roles.all().under(cluster).to_list()
  })

  // Someone who has just closed their account may still have a role for a moment.
  accounts = database.members()
  MemberList {
    members: roles.filter_map((((_, id), role)) => MemberView {
      id,
      name: (try accounts.get(id)).name,
      role,
    }),
  }
}

fn remove_helper(caller: SignedIn<Text>, request: Request, cluster: Str, member: Str) -> Response {
  database.write(request, caller, (state, tx) => {
    is_leaving = access.check_removal(state, tx, cluster, member) is :leaving
    if error.found(state.role_of(member, cluster)) is :owner {
      fail error.conflict("the owner can only delete the cluster", code: "is_owner")
    }

    state.roles.remove((cluster, member))
    tx.withhold_stored_responses(member)

    // A code isn't tied to a person, so the one who's removed might be holding a spare.
    if not is_leaving { _ = state.invitations.remove_range(:under(cluster)) }
    http.empty(204)
  })
}
