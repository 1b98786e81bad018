// Deletes events, and remembers the sends and the senders that receipts lose, so that no others
// take their place.
//
// A deletion begins a new era, and concerns the receipts that were posted in earlier ones. So it's
// saved once, however many of those there are, and is forgotten with the last of them.
//
// Eras only protect the receipts that are already saved. One that's posted after the deletion is of
// the new era, but may still have come before a saved resend. So that resend is marked as orphaned,
// and then passes for the first send to no receipt. Marks alone wouldn't do either, since a resend
// that's posted after the deletion isn't there to be marked.
import sha256
import xxh
import server/private_rows { Private }
import ./access { Viewer }
import ./event { BootNumber, DeletedSend, EventId, Loss, Name, Tie, UptimeMs }
import ./ordering { Order, order_of }
import ./state { Deletion, Era, EventKey, instant_of, MessageKey, Report, SavedEvent, State }

// Its sender, and its id.
type Message = (Name, Text)

fn message_key(cluster: Str, from: Name, id: Str) -> MessageKey {
  (cluster, from, sha256.sha256(id))
}

// Tells a send from its resends at the same uptime. Its tie can't, since that may be another if
// it's posted again.
pub fn fingerprint(report: Report) -> u64? {
  if report.kind is :sent(_) { xxh.xxh64(report.text) } else { none }
}

// The position of the deletion that concerns a receipt of this era, or else the size.
fn first_since(deletions: [Deletion], era: Era) -> Size {
  deletions.partition_point(deletion => deletion.era <= era)
}

// What deletions have done to one computer's events.
pub type Losses { orphaned_resends: Set<(BootNumber, UptimeMs, Tie)>, concern_receipts: Bool }

pub fn Losses.new(state: State, viewer: Viewer, computer: Name) -> Losses {
  cluster = viewer.cluster_id()
  keys = state.orphaned_resends.all().under((cluster, computer)).keys()
  deletions =
    state.deleted_sends.count_under(cluster) + state.deleted_computers.count_under(cluster)
  Losses {
    orphaned_resends: Set.of(keys.map(((_, _, boot, uptime_ms, tie)) => (boot, uptime_ms, tie))),
    concern_receipts: deletions > 0,
  }
}

pub fn Losses.is_orphaned_resend(self, id: EventId) -> Bool {
  @orphaned_resends.has((id.boot, id.uptime_ms, id.tie))
}

// What an event has lost, if it's a receipt.
pub fn Losses.lost_by(self, saved: SavedEvent, state: State, viewer: Viewer) -> Loss? {
  if not @concern_receipts { return none }
  :received(from, id) = saved.report.kind else return none
  if is_sender_gone(state, viewer, from, saved.era) { return Loss.sender }
  stored = try state.deleted_sends.get(message_key(viewer.cluster_id(), from, id))
  deletions = viewer.open(stored)
  Loss.send((try deletions.get(first_since(deletions, saved.era))).send)
}

fn is_sender_gone(state: State, viewer: Viewer, from: Name, receipt_era: Era) -> Bool {
  stored = state.deleted_computers.get((viewer.cluster_id(), from)) else return false
  receipt_era < viewer.open(stored)
}

pub fn remember_computer(edit state: State, owner: Viewer, name: Name) {
  state.era += 1
  state.deleted_computers.put((owner.cluster_id(), name), Private(owner.cluster_id(), state.era))
  forget_computers(edit state, owner, Map.of_pairs([(name, state.era)]))
}

// Forgets those of these deletions that concern no receipt.
fn forget_computers(edit state: State, owner: Viewer, take deleted: Map<Name, Era>) {
  for row in state.events.all().under(owner.cluster_id()) {
    if deleted.is_empty() { break }
    stored = row.value()
    saved = owner.open(stored)
    :received(from, _) = saved.report.kind else continue
    if deleted.get(from) is some(era) and saved.era < era { _ = deleted.swap_remove(from) }
  }

  for name, _ in deleted { state.deleted_computers.remove((owner.cluster_id(), name)) }
}

// Removes a run of one computer's events, given in their order, and remembers what that loses.
pub fn remove_events(edit state: State, owner: Viewer, keys: [EventKey]) {
  run = Run.of(state, owner, keys) else return
  for key in keys { remove_rows(edit state, key) }
  orphan_resends(edit state, owner, run)
  update_deleted_sends(edit state, owner, lost_sends(state, owner, run), run.receipts)
  forget_computers(edit state, owner, deleted_senders(state, owner, run))
}

// Removes an event and all that's saved about it, which withdraws the rulings that name it.
fn remove_rows(edit state: State, key: EventKey) {
  (cluster, _, _, _, _) = key
  state.events.remove(key)
  state.moves.remove(key)
  state.orphaned_resends.remove(key)
  for id in state.rulings_naming(key) { state.rulings.remove((cluster, id)) }
}

// What has to be known of a run of events once their rows are gone.
data Run {
  computer: Name,
  start: Order,
  end: Order,
  sends: Map<Text, DeletedSend> = Map(),  // Its first send of each message, by the message's id.
  receipts: Set<Message> = Set(),
}

// Returns none if there are no keys.
fn Run.of(state: State, owner: Viewer, keys: [EventKey]) -> Run? {
  (first, last) = (try keys.first(), try keys.last())
  (_, computer, _, _, _) = first
  (start, end) = (order_of(state, owner, first), order_of(state, owner, last))
  var run = Run { computer, start, end }
  for key in keys {
    (_, _, boot, uptime_ms, _) = key
    stored = state.events.get(key) else panic("the key came from this state")
    report = owner.open(stored).report
    match report.kind {
      :sent(id) => {
        own = if state.orphaned_resends.has(key) { none } else { fingerprint(report) }
        _ = run.sends.get_or_insert(id, DeletedSend { boot, uptime_ms, fingerprint: own })
      }
      :received(from, id) => run.receipts.add((from, id))
      else => {}
    }
  }

  run
}

// Marks the next saved send of each message that the run sent.
fn orphan_resends(edit state: State, owner: Viewer, run: Run) {
  if run.sends.is_empty() { return }
  (cluster, (boot, uptime_ms, _)) = (owner.cluster_id(), run.end)
  rows = state.events.all().under((cluster, run.computer))
  var next = Map<Text, (Order, EventKey)>()
  for row in rows.from((cluster, run.computer, boot, uptime_ms)) {
    stored = row.value()
    :sent(id) = owner.open(stored).report.kind else continue
    if not run.sends.has(id) { continue }
    order = order_of(state, owner, row.key())
    if order > run.end and (next.get(id) is not some((found, _)) or order < found) {
      next[id] = (order, row.key())
    }
  }

  for _, (_, key) in next { state.orphaned_resends.put(key, ()) }
}

// The run's sends that were the first of their messages. A receipt loses nothing while an earlier
// send of its message is saved.
fn lost_sends(state: State, owner: Viewer, run: Run) -> Map<Message, DeletedSend> {
  earlier = also_sent_earlier(state, owner, run)
  var lost = Map<Message, DeletedSend>()
  for id, send in run.sends {
    if not earlier.has(id) { lost[(run.computer, id)] = send }
  }

  lost
}

// The ids of the run's messages that have a saved send before it.
fn also_sent_earlier(state: State, owner: Viewer, run: Run) -> Set<Text> {
  (cluster, (boot, uptime_ms, _)) = (owner.cluster_id(), run.start)
  rows = state.events.all().under((cluster, run.computer))
  var ids = Set<Text>()
  for row in rows.through((cluster, run.computer, boot, uptime_ms, event.max_per_uptime - 1)) {
    if ids.size == run.sends.size { break }
    stored = row.value()
    :sent(id) = owner.open(stored).report.kind else continue
    if run.sends.has(id) and order_of(state, owner, row.key()) < run.start { ids.add(id) }
  }

  ids
}

// The deleted computers that the run's receipts name, and the era that each deletion began.
fn deleted_senders(state: State, owner: Viewer, run: Run) -> Map<Name, Era> {
  var senders = Map<Name, Era>()
  for (from, _) in run.receipts {
    stored = state.deleted_computers.get((owner.cluster_id(), from)) else continue
    senders[from] = owner.open(stored)
  }

  senders
}

// Records the deletions of `sends` that concern a receipt, and forgets those that concern none now
// that receipts of the messages in `received` are gone.
fn update_deleted_sends(
  edit state: State,
  owner: Viewer,
  sends: Map<Message, DeletedSend>,
  received: Set<Message>,
) {
  cluster = owner.cluster_id()
  recorded =
    received.keys().filter(((from, id)) => state.deleted_sends.has(message_key(cluster, from, id)))
  changed = recorded + sends.keys()
  if changed.is_empty() { return }

  state.era += 1
  for message, eras in receipt_eras(state, owner, changed) {
    key = message_key(cluster, message.0, message.1)
    was = state.deleted_sends.get(key)
    var deletions = List<Deletion>()
    if was is some(stored) { deletions.extend(owner.open(stored)) }
    if sends.get(message) is some(send) {
      // A receipt that had lost a later send has since been paired with this one.
      deletions.retain(each => (each.send.boot, each.send.uptime_ms) <= (send.boot, send.uptime_ms))
      deletions.push(Deletion { era: state.era, send })
    }

    needed = Set.of(eras.map(era => first_since(deletions, era))).keys().sorted()
    kept = needed.filter_map(at => deletions.get(at))
    if kept.is_empty() {
      state.deleted_sends.remove(key)
    } else if was != Private(cluster, kept) {
      state.deleted_sends.put(key, Private(cluster, kept))
    }
  }
}

// The eras of the saved receipts of each of these messages.
fn receipt_eras(state: State, owner: Viewer, messages: [Message]) -> Map<Message, List<Era>> {
  var found = Map.of(messages, message => (message, List<Era>()))
  for row in state.events.all().under(owner.cluster_id()) {
    stored = row.value()
    saved = owner.open(stored)
    :received(from, id) = saved.report.kind else continue
    if edit found.get((from, id)) is some(eras) { eras.push(saved.era) }
  }

  found
}
