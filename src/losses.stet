// Deletes events, and remembers the sends and the senders that receipts lose, so that no others
// take their place.
//
// A deletion begins a new era, and concerns the receipts that were posted in earlier ones. So it's
// saved once, however many of those there are, and is forgotten with the last of them.
import sha256
import xxh
import server/private_rows { Private }
import ./access { Viewer }
import ./event { BootNumber, DeletedSend, EventId, Loss, Name, Tie, UptimeMs }
import ./ordering { Order, order_of }
import ./state { Deletion, Era, EventKey, instant_of, MessageKey, Report, SavedEvent, State }

// Its sender, and its id.
type Message = (Name, Text)

fn message_key(cluster: Str, from: Name, id: Str) -> MessageKey {
  (cluster, from, sha256.sha256(id))
}

// Tells a send from its resends at the same uptime. Its tie can't, since that may be another if
// it's posted again.
pub fn fingerprint(report: Report) -> u64? {
  if report.kind is :sent(_) { xxh.xxh64(report.text) } else { none }
}

// The position of the deletion that concerns a receipt of this era, or else the size.
fn first_since(deletions: [Deletion], era: Era) -> Size {
  deletions.partition_point(deletion => deletion.era <= era)
}

// What deletions have done to one computer's events.
pub type Losses { orphaned_resends: Set<(BootNumber, UptimeMs, Tie)>, concern_receipts: Bool }

pub fn Losses.new(state: State, viewer: Viewer, computer: Name) -> Losses {
  cluster = viewer.cluster_id()
  keys = state.orphaned_resends.all().under((cluster, computer)).keys()
  deletions =
    state.deleted_sends.count_under(cluster) + state.deleted_computers.count_under(cluster)
  Losses {
    orphaned_resends: Set.of(keys.map(((_, _, boot, uptime_ms, tie)) => (boot, uptime_ms, tie))),
    concern_receipts: deletions > 0,
  }
}

pub fn Losses.is_orphaned_resend(self, id: EventId) -> Bool {
  @orphaned_resends.has((id.boot, id.uptime_ms, id.tie))
}

// What an event has lost, if it's a receipt.
pub fn Losses.lost_by(self, saved: SavedEvent, state: State, viewer: Viewer) -> Loss? {
  if not @concern_receipts { return none }
  :received(from, id) = saved.report.kind else return none
  if is_sender_gone(state, viewer, from, saved.era) { return Loss.sender }
  stored = try state.deleted_sends.get(message_key(viewer.cluster_id(), from, id))
  deletions = viewer.open(stored)
  Loss.send((try deletions.get(first_since(deletions, saved.era))).send)
}

fn is_sender_gone(state: State, viewer: Viewer, from: Name, receipt_era: Era) -> Bool {
  stored = state.deleted_computers.get((viewer.cluster_id(), from)) else return false
  receipt_era < viewer.open(stored)
}

pub fn remember_computer(edit state: State, owner: Viewer, name: Name) {
  state.era += 1
  state.deleted_computers.put((owner.cluster_id(), name), Private(owner.cluster_id(), state.era))
  forget_computers(edit state, owner, Map.of_pairs([(name, state.era)]))
}

// Forgets those of these deletions that concern no receipt.
fn forget_computers(edit state: State, owner: Viewer, take deleted: Map<Name, Era>) {
  for row in state.events.all().under(owner.cluster_id()) {
    if deleted.is_empty() { break }
    stored = row.value()
    saved = owner.open(stored)
    :received(from, _) = saved.report.kind else continue
    if deleted.get(from) is some(era) and saved.era < era { _ = deleted.swap_remove(from) }
  }

  for name, _ in deleted { state.deleted_computers.remove((owner.cluster_id(), name)) }
}

// Removes a run of one computer's events, given in their order, and the rulings that name them.
pub fn remove_events(edit state: State, owner: Viewer, keys: [EventKey]) {
  (first, last) = (keys.first() else return, keys[keys.size - 1])
  (start, end) = (order_of(state, owner, first), order_of(state, owner, last))
  var sends = Map<Message, DeletedSend>(), changed = Set<Message>(), senders = Map<Name, Era>()
  for key in keys {
    (cluster, computer, boot, uptime_ms, _) = key
    stored = state.events.get(key) else panic("the key came from this state")
    report = owner.open(stored).report
    match report.kind {
      :sent(id) => {
        own = if state.orphaned_resends.has(key) { none } else { fingerprint(report) }
        _ = sends.get_or_insert((computer, id), DeletedSend { boot, uptime_ms, fingerprint: own })
      }
      :received(from, id) => {
        if state.deleted_sends.has(message_key(cluster, from, id)) { changed.add((from, id)) }
        if state.deleted_computers.get((cluster, from)) is some(era) {
          senders[from] = owner.open(era)
        }
      }
      else => {}
    }

    state.events.remove(key)
    state.moves.remove(key)
    state.orphaned_resends.remove(key)
    for id in state.rulings_naming(key) { state.rulings.remove((cluster, id)) }
  }

  orphan_resends(edit state, owner, Set.of(sends.map((message, _) => message.1)), last, end)
  keep_first_sends(state, owner, edit sends, first, start)
  changed.extend(sends.keys())
  save_deletions(edit state, owner, sends, changed)
  forget_computers(edit state, owner, senders)
}

// Marks the next send of each message, or it would pass for the first to a receipt that's posted
// later.
fn orphan_resends(edit state: State, owner: Viewer, ids: Set<Text>, last: EventKey, end: Order) {
  if ids.is_empty() { return }
  var next = Map<Text, (Order, EventKey)>()
  for row in state.events.all().under((last.0, last.1)).from(instant_of(last)) {
    stored = row.value()
    :sent(id) = owner.open(stored).report.kind else continue
    if not ids.has(id) { continue }
    order = order_of(state, owner, row.key())
    if order > end and (next.get(id) is not some((found, _)) or order < found) {
      next[id] = (order, row.key())
    }
  }

  for _, (_, key) in next { state.orphaned_resends.put(key, ()) }
}

// A receipt loses nothing if an earlier send of its message is still saved.
fn keep_first_sends(
  state: State,
  owner: Viewer,
  edit sends: Map<Message, DeletedSend>,
  first: EventKey,
  start: Order,
) {
  (cluster, computer, boot, uptime_ms, _) = first
  rows = state.events.all().under((cluster, computer))
  for row in rows.through((cluster, computer, boot, uptime_ms, event.max_per_uptime - 1)) {
    if sends.is_empty() { break }
    stored = row.value()
    :sent(id) = owner.open(stored).report.kind else continue
    if sends.has((computer, id)) and order_of(state, owner, row.key()) < start {
      _ = sends.swap_remove((computer, id))
    }
  }
}

// Adds `sends` to the deletions of the `changed` messages, and keeps those that concern a receipt.
fn save_deletions(
  edit state: State,
  owner: Viewer,
  sends: Map<Message, DeletedSend>,
  changed: Set<Message>,
) {
  if changed.is_empty() { return }
  cluster = owner.cluster_id()
  var receipt_eras = Map.of(changed.keys(), message => (message, List<Era>()))
  for row in state.events.all().under(cluster) {
    stored = row.value()
    saved = owner.open(stored)
    :received(from, id) = saved.report.kind else continue
    if edit receipt_eras.get((from, id)) is some(eras) { eras.push(saved.era) }
  }

  state.era += 1
  for message, eras in receipt_eras {
    key = message_key(cluster, message.0, message.1)
    was = state.deleted_sends.get(key)
    var deletions = List<Deletion>()
    if was is some(stored) { deletions.extend(owner.open(stored)) }
    if sends.get(message) is some(send) {
      // A receipt that had lost a later send has since been paired with this one.
      deletions.retain(each => (each.send.boot, each.send.uptime_ms) <= (send.boot, send.uptime_ms))
      deletions.push(Deletion { era: state.era, send })
    }

    needed = Set.of(eras.map(era => first_since(deletions, era))).keys().sorted()
    kept = needed.filter_map(at => deletions.get(at))
    if kept.is_empty() {
      state.deleted_sends.remove(key)
    } else if was != Private(cluster, kept) {
      state.deleted_sends.put(key, Private(cluster, kept))
    }
  }
}
