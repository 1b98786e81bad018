// Who may do what. Handlers look inside rows only through these functions, and don't test the
// caller themselves.
import error
import settings { Secret }
import sha256
import server/http
import server/private_rows { Private, Reader }
import server/saved_state { Tx }
import ./event { BootNumber, Name, Tie, UptimeMs }
import ./ruling { Ruling }
import ./state { Cluster, Computer, Move, Report, Role, State }

// Who may make an account.
pub type SignUp = anyone | with_code(Secret)

pub fn SignUp.admit(self, sent: Str?) {
  claim succeeds
    == (self is not :with_code(code) or (sent is some(text) and text.bytes == code.expose().bytes))

  :with_code(code) = self else return
  if sent is some(text) and sha256.constant_time_eq(text, code.expose()) { return }
  fail error.forbidden("signup_code is missing or wrong")
}

// Someone who may read all of one cluster: its owner, or a helper.
pub check Viewer { reader: Reader, pub readonly role: Role }

// Anyone else gets 404, as if the cluster didn't exist.
pub fn viewer_for(state: State, caller: http.SignedIn<Text>, cluster: Str) -> Viewer {
  claim succeeds == (state.role_of(caller.id, cluster) is not none)
  claim if succeeds { result.reader.owner == cluster }
  claim if fails problem { identical(problem, error.not_found()) }

  role = error.found(state.role_of(caller.id, cluster))
  Viewer { reader: private_rows.read_as(cluster), role }
}

// The same for a change, which only the owner may make. A helper gets 403.
pub fn owner_for(state: State, tx: Tx, cluster: Str) -> Viewer {
  claim succeeds == state.is_owner(tx.user_id, cluster)
  claim if succeeds { result.reader.owner == cluster }
  claim if state.role_of(tx.user_id, cluster) is none {
    fails problem and identical(problem, error.not_found())
  }

  role = error.found(state.role_of(tx.user_id, cluster))
  if role is not :owner { fail error.forbidden("only the cluster's owner may do that") }
  Viewer { reader: private_rows.read_as(cluster), role }
}

pub type Removal = leaving | by_owner

// Anyone may take themselves out of a cluster, but only its owner may take out someone else.
pub fn check_removal(state: State, tx: Tx, cluster: Str, member: Str) -> Removal {
  if member == tx.user_id { return :leaving }
  _ = owner_for(state, tx, cluster)
  :by_owner
}

pub fn Viewer.cluster_id(self) -> Str { @reader.owner }

// Opens a row that was found under this viewer's cluster.
pub fn Viewer.open<T>(self, stored: Private<T>) -> read T {
  claim stored.owner == @reader.owner

  stored.read(@reader) else panic("the row is another cluster's")
}

pub fn Viewer.cluster(self, state: State) -> Cluster {
  stored = state.clusters.get(@cluster_id()) else panic("a role ends with its cluster")
  @open(stored)
}

// Fails with 404 if the cluster has no such computer.
pub fn Viewer.computer(self, state: State, name: Name) -> Computer {
  stored = error.found(state.computers.get((@cluster_id(), name)))
  @open(stored)
}

// By id, and oldest first.
pub fn Viewer.rulings(self, state: State) -> Map<Text, Ruling> {
  rows = state.rulings.all().under(@cluster_id()).to_list()
  Map.of(rows, (((_, id), stored)) => (id, copy @open(stored)))
}

// A computer that has signed in with its key. It can only read what it has posted itself.
pub check Poster { reader: Reader, pub readonly computer: Name }

pub fn poster_for(state: State, tx: Tx) -> Poster {
  claim if succeeds {
    state.computer_signed_in_as(tx.user_id) == (result.reader.owner, result.computer)
  }

  (cluster, computer) = state.computer_signed_in_as(tx.user_id) else fail error.forbidden()
  Poster { reader: private_rows.read_as(cluster), computer }
}

pub fn Poster.cluster_id(self) -> Str { @reader.owner }

fn Poster.open<T>(self, stored: Private<T>) -> read T {
  stored.read(@reader) else panic("the row is another cluster's")
}

pub data OwnEvent { tie: Tie, report: Report, move: Move? }

// What's saved of its events with this boot and uptime.
pub fn Poster.own_events(
  self,
  state: State,
  boot: BootNumber,
  uptime_ms: UptimeMs,
) -> List<OwnEvent> {
  state.events.all().under((@cluster_id(), @computer, boot, uptime_ms)).map(row => {
    (key, stored) = (row.key(), row.value())
    (_, _, _, _, tie) = key
    move = state.moves.get(key).map(found => copy @open(found))
    OwnEvent { tie, report: @open(stored).report, move }
  })
}
