// The stored data, and the rules that it follows. Rows are kept in memory, and each change is
// synced to a log on disk before its response is sent.
import server/private_rows { Private }
import server/saved_state { Tx }
import server/store
import ./event { BootNumber, Counter, DeletedSend, EventId, Kind, Name, Place, Tie, UptimeMs }
import ./ruling { Ruling }

pub type Label = Text where 1 <= it.char_count() <= 100

// How far the service's own clock may be behind the true time.
pub type ServerClockErrorMs = Int where 0 <= it <= 86_400_000

// With no `server_clock_error_ms`, the service's clock isn't used as evidence.
pub data Cluster { name: Label, server_clock_error_ms: ServerClockErrorMs? }

pub type Role = owner | helper

data RoleIndexes { member: store.Index<Text> }

RoleIndexes is store.Indexes<(Text, Text), Role> {
  fn add_keys(edit self, key: (Text, Text), _role: Role) { @member.add(key.1) }
}

pub data Invitation { code_hash: [u8; 32], expires_at: Moment }

pub data InvitationIndexes { code_hash: store.Index<[u8; 32]> }

pub InvitationIndexes is store.Indexes<(Text, Text), Invitation> {
  fn add_keys(edit self, _key: (Text, Text), invitation: Invitation) {
    @code_hash.add_unique(invitation.code_hash)
  }
}

// `key_id` names the API key that it posts with.
pub data Computer { counter: Counter, key_id: Text }

data ComputerIndexes { caller_id: store.Index<Text> }

ComputerIndexes is store.Indexes<(Text, Name), Private<Computer>> {
  fn add_keys(edit self, _key: (Text, Name), stored: Private<Computer>) {
    @caller_id.add_unique("key:{stored.read_for_index(@caller_id).key_id}")
  }
}

pub type EventText = Text where it.size <= 2_000

// What a computer said about an event, apart from when it happened.
pub data Report { kind: Kind, text: EventText }

// Tells what was posted before a deletion from what was posted after it. The service's clock can't,
// since it may be set back.
pub type Era = Int

// `posted_at` is by the service's clock.
pub data SavedEvent { report: Report, posted_at: Moment, era: Era = 0 }

// A cluster's id and then the parts of an EventId, so a cluster's rows are in the order of their
// ids.
pub type EventKey = (Text, Name, BootNumber, UptimeMs, Tie)

pub fn event_key(cluster: Str, id: EventId) -> EventKey {
  (cluster, id.computer, id.boot, id.uptime_ms, id.tie)
}

// The part of a key that the events with one boot and uptime share.
pub fn instant_of(key: EventKey) -> (Text, Name, BootNumber, UptimeMs) {
  (key.0, key.1, key.2, key.3)
}

// The place that a batch gave an event, and when that batch was posted.
pub data Move { place: Place, posted_at: Moment }

// A cluster's id, a sender, and the hash of a message's id, since a key isn't private.
pub type MessageKey = (Text, Name, [u8; 32])

// `era` is the one that it began.
pub data Deletion { era: Era, send: DeletedSend }

data RulingIndexes { subject: store.Index<(Text, Text)> }

RulingIndexes is store.Indexes<(Text, Text), Private<Ruling>> {
  fn add_keys(edit self, key: (Text, Text), stored: Private<Ruling>) {
    @subject.add((key.0, stored.read_for_index(@subject).verdict.subject()))
  }
}

pub data PurgeIndexes { due: store.Due }

pub PurgeIndexes is store.Indexes<Text, Moment> {
  fn add_keys(edit self, _cluster: Text, due: Moment) { @due.add(due) }
}

// Every key begins with a cluster's id. A `Private` row belongs to that cluster, and can only be
// read through access.stet.
pub type State {
  pub clusters: store.Table<Text, Private<Cluster>> = store.Table(),

  // By cluster and member.
  pub roles: store.Table<(Text, Text), Role, store.InMemory, RoleIndexes> = store.Table(),

  pub invitations: store.Table<(Text, Text), Invitation, store.InMemory, InvitationIndexes> =
    store.Table(),
  pub computers: store.Table<(Text, Name), Private<Computer>, store.InMemory, ComputerIndexes> =
    store.Table(),
  pub events: store.Table<EventKey, Private<SavedEvent>> = store.Table(),

  // The events whose place isn't their tie, or once wasn't.
  pub moves: store.Table<EventKey, Private<Move>> = store.Table(),

  // The sends that repeat one which has been deleted. A receipt may have come before any of these.
  pub orphaned_resends: store.Table<EventKey, ()> = store.Table(),

  // The deleted sends that saved receipts have lost, in the order of their eras.
  pub deleted_sends: store.Table<MessageKey, Private<List<Deletion>>> = store.Table(),

  // The deleted computers that saved receipts came from, and the era that each deletion began.
  pub deleted_computers: store.Table<(Text, Name), Private<Era>> = store.Table(),

  pub era: Era = 0,

  // By cluster and id, which puts the oldest first.
  pub rulings: store.Table<(Text, Text), Private<Ruling>, store.InMemory, RulingIndexes> =
    store.Table(),

  // The deleted clusters that may still have events, and when to remove the next batch.
  pub purges: store.Table<Text, Moment, store.InMemory, PurgeIndexes> = store.Table(),
}

pub State is store.Tables

pub const database = saved_state.Database<State>.new()

pub fn State.role_of(self, member: Str, cluster: Str) -> Role? { @roles.get((cluster, member)) }

pub fn State.is_owner(self, member: Str, cluster: Str) -> Bool {
  @role_of(member, cluster) is some(:owner)
}

// The clusters that a member owns or helps with.
pub fn State.clusters_of(self, member: Str) -> List<Text> {
  @roles.all_with_key(it => it.member, member).keys().map(((cluster, _)) => cluster)
}

// The cluster and the name of the computer whose key has this caller's id.
pub fn State.computer_signed_in_as(self, caller_id: Str) -> (Text, Name)? {
  (try @computers.find(it => it.caller_id, caller_id)).0
}

// The ids of the rulings that have this `Verdict.subject`, oldest first.
pub fn State.rulings_on(self, cluster: Str, subject: Str) -> List<Text> {
  @rulings.all_with_key(it => it.subject, (cluster, subject)).keys().map(((_, id)) => id)
}

pub fn State.rulings_naming(self, key: EventKey) -> List<Text> {
  (cluster, computer, boot, uptime_ms, tie) = key
  @rulings_on(cluster, "{EventId { computer, boot, uptime_ms, tie }}")
}

pub State is saved_state.Stored {
  keeps_members = true

  // This runs after every change, whichever route or job made it. If a rule is broken, nothing is
  // saved.
  fn rules(before: State, after: State, edit tx: Tx) {
    // A new table won't compile until it's listed here.
    State {
      clusters,
      roles,
      invitations,
      computers,
      events,
      moves,
      orphaned_resends,
      deleted_sends,
      deleted_computers,
      era,
      rulings,
      purges: _,
    } = after

    filed_rightly = clusters.all_changes(before.clusters, (id, _, row) => is_filed_under(id, row))
      and computers.all_changes(before.computers, ((id, _), _, row) => is_filed_under(id, row))
      and events.all_changes(before.events, (key, _, row) => is_filed_under(key.0, row))
      and moves.all_changes(before.moves, (key, _, row) => is_filed_under(key.0, row))
      and rulings.all_changes(before.rulings, (key, _, row) => is_filed_under(key.0, row))
      and deleted_sends.all_changes(
        before.deleted_sends,
        (key, _, row) => is_filed_under(key.0, row),
      )
      and deleted_computers.all_changes(
        before.deleted_computers,
        (key, _, row) => is_filed_under(key.0, row),
      )
    tx.guard_rule("a row belongs to the cluster in its key", filed_rightly)

    only_owner = clusters.all_changes(
      before.clusters,
      (id, was, _) => was is none or before.is_owner(tx.user_id, id),
    )
    tx.guard_rule("only its owner changes a cluster", only_owner)

    only_owners_computers =
      computers.all_changes(before.computers, ((id, _), _, _) => before.is_owner(tx.user_id, id))
    tx.guard_rule("only its owner changes a cluster's computers", only_owners_computers)

    only_own_events = events.all_changes(
      before.events,
      ((cluster, computer, _, _, _), was, row) => {
        row is none
          or (was is none and before.computer_signed_in_as(tx.user_id) == (cluster, computer))
      },
    )
    tx.guard_rule("only its computer adds an event, and nobody edits one", only_own_events)

    only_owner_deletes = events.all_changes(before.events, (key, _, row) => {
      row is not none or before.may_delete(tx, key.0)
    })

    tx.guard_rule("an event is kept until its cluster's owner deletes it", only_owner_deletes)

    only_own_moves = moves.all_changes(before.moves, (key, _, row) => {
      if row is none { return before.may_delete(tx, key.0) }
      events.has(key) and before.computer_signed_in_as(tx.user_id) == (key.0, key.1)
    })

    tx.guard_rule("only its computer moves an event", only_own_moves)

    no_move_is_left =
      events.all_changes(before.events, (key, _, row) => row is not none or not moves.has(key))
    tx.guard_rule("a move is forgotten with its event", no_move_is_left)

    only_owner_orphans = orphaned_resends.all_changes(before.orphaned_resends, (key, _, _) => {
      before.may_delete(tx, key.0)
    })

    tx.guard_rule("only a cluster's owner orphans a resend", only_owner_orphans)

    only_owner_changes_losses = deleted_sends.all_changes(
      before.deleted_sends,
      (key, _, _) => before.may_delete(tx, key.0),
    )
      and deleted_computers.all_changes(
        before.deleted_computers,
        (key, _, _) => before.may_delete(tx, key.0),
      )
    tx.guard_rule(
      "only a cluster's owner changes what a receipt has lost",
      only_owner_changes_losses,
    )
    tx.guard_rule("the era never goes back", era >= before.era)

    only_owner_rules = rulings.all_changes(before.rulings, ((cluster, _), was, row) => {
      if row is none { return before.may_delete(tx, cluster) }
      was is none and before.is_owner(tx.user_id, cluster)
    })

    tx.guard_rule("only a cluster's owner rules, and nobody edits a ruling", only_owner_rules)

    no_ruling_is_left = events.all_changes(before.events, (key, _, row) => {
      row is not none or after.rulings_naming(key).is_empty()
    })

    tx.guard_rule("a ruling is withdrawn with its event", no_ruling_is_left)

    roles_are_earned = roles.all_changes(before.roles, ((cluster, member), was, role) => {
      is_self = member == tx.user_id
      match (was, role) {
        (none, some(:owner)) => is_self and not before.clusters.has(cluster)
        (none, some(:helper)) =>
          is_self and invitations.count_under(cluster) < before.invitations.count_under(cluster)
        (some(:helper), none) => is_self or before.is_owner(tx.user_id, cluster)
        (some(:owner), none) => is_self and not clusters.has(cluster)
        else => false
      }
    })

    tx.guard_rule("a role comes from creating a cluster or using an invitation", roles_are_earned)

    only_owner_invites = invitations.all_changes(
      before.invitations,
      ((cluster, _), _, invitation) => {
        is_joining =
          not before.roles.has((cluster, tx.user_id)) and roles.has((cluster, tx.user_id))
        before.is_owner(tx.user_id, cluster) or (invitation is none and is_joining)
      },
    )
    tx.guard_rule("only a cluster's owner invites", only_owner_invites)
  }
}

// A deleted cluster's rows are purged by a job.
fn State.may_delete(self, tx: Tx, cluster: Str) -> Bool {
  @is_owner(tx.user_id, cluster) or not @clusters.has(cluster)
}

fn is_filed_under<T>(cluster: Str, row: Private<T>?) -> Bool {
  row is not some(stored) or stored.owner == cluster
}
