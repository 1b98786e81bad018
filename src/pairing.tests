// Adds and deletes sends, receipts and computers in any order, and holds each receipt's `send`
// against plain lists, which are written from README.md and NOTES.md.
import json
import random
import server/scenarios { power_loss, start, stored_rows, TestClient }
import ./event { EventId }
import ./main
import ./scenes { Home, home_without_clock, post_events, received, sent }
import ./served { Events }

with scenarios

// `is_resend` is true if an earlier send of its message was deleted while it was saved.
data Send { id: EventId, message: Text, text: Text, is_resend: Bool = false }

// `lost` is the send that it had, if that has been deleted.
data Receipt {
  id: EventId,
  from: Text,
  message: Text,
  lost: Send? = none,
  is_sender_gone: Bool = false,
}

// The sends of one boot and uptime are listed in the order that they happened.
data Lists { sends: List<Send> = [], receipts: List<Receipt> = [] }

fn instant(id: EventId) -> (Int, Int) { (id.boot, id.uptime_ms) }

fn Lists.ids(self) -> List<EventId> {
  (@sends.map(each => each.id) + @receipts.map(each => each.id)).sorted_by(id => instant(id))
}

fn Lists.first_saved(self, receipt: Receipt) -> Send? {
  @sends
    .filter(each => each.id.computer == receipt.from and each.message == receipt.message)
    .sorted_by(each => instant(each.id))
    .first()
}

fn Lists.send_of(self, receipt: Receipt) -> EventId? {
  first = try @first_saved(receipt)
  if first.is_resend or receipt.is_sender_gone { return none }
  lost = receipt.lost else return first.id
  is_back = not lost.is_resend and instant(first.id) == instant(lost.id) and first.text == lost.text
  if is_back or instant(first.id) < instant(lost.id) { first.id } else { none }
}

fn Lists.delete(edit self, id: EventId) {
  for at in 0..@receipts.size {
    first = @first_saved(@receipts[at]) else continue
    if first.id == id and (@receipts[at].lost is none or @send_of(@receipts[at]) == id) {
      @receipts[at].lost = first
    }
  }

  if @sends.find_where(each => each.id == id) is some(at) {
    gone = @sends.remove(at)
    for other, edit each in @sends {
      is_later = (instant(each.id), other) >= (instant(id), at)
      if each.id.computer == id.computer and each.message == gone.message and is_later {
        each.is_resend = true
      }
    }
  }

  @receipts.retain(each => each.id != id)
}

// Each of its steps is taken by both the server and the lists.
data Trial { home: Home, computers: Map<Text, TestClient>, lists: Lists = Lists {} }

// A deleted computer isn't replaced until it's needed, so that receipts can name it meanwhile.
fn Trial.add_if_missing(edit self, name: Str) {
  if not @computers.has(name) { @computers[name] = @home.add_computer(name) }
}

// Returns none if the event was a repeat.
fn Trial.post(edit self, name: Str, line: Str) -> EventId? {
  @add_if_missing(name)
  saved = post_events(@computers[name], [line])
  if saved.int_at("added") == 0 { none } else { EventId.read(saved.text_at("ids.0")) }
}

// Posts a new send just before the one at `at`, in a batch with all the others of that uptime.
fn Trial.insert_send(edit self, at: Size, message: Str, text: Str) {
  next = copy @lists.sends[at].id
  @lists.sends.insert(at, Send { id: next, message, text })
  batch = @lists.sends.filter(each => EventId { ..each.id, tie: next.tie } == next)
  lines = batch.map(each => sent(each.id.uptime_ms, each.message, each.text, each.id.boot))
  saved = post_events(@computers[next.computer], lines)
  new = batch.find_where(each => each.id == next) else panic("it's in its batch")
  @lists.sends[at].id = EventId.read(saved.text_at("ids.{new}")) else panic("it isn't an id")
}

fn Trial.delete_before(edit self, name: Str, boot: Int, uptime_ms: Int) {
  @add_if_missing(name)
  query = "before_boot={boot}&before_uptime_ms={uptime_ms}"
  expect @home.owner.delete("{@home.path}/computers/{name}/events?{query}").status() == 200
  for id in @lists.ids() {
    if id.computer == name and instant(id) < (boot, uptime_ms) { @lists.delete(id) }
  }
}

fn Trial.delete_computer(edit self, name: Str) {
  @delete_before(name, 3, 0)
  expect @home.owner.delete("{@home.path}/computers/{name}").status() == 204
  _ = @computers.swap_remove(name)
  for edit each in @lists.receipts {
    if each.from == name { each.is_sender_gone = true }
  }
}

// Mostly the first, so that steps often concern the same message.
fn either(edit rng: random.Rng, usual: Str, other: Str) -> Text {
  if rng.below(4) > 0 { usual } else { other }
}

// Sends are in boots 0 and 1, and receipts in boot 2, so that none is disputed.
fn Trial.step(edit self, edit rng: random.Rng) {
  (sender, message) = (either(edit rng, "a", "b"), either(edit rng, "x", "y"))
  (boot, uptime_ms, text) = (rng.below(2), rng.below(2), either(edit rng, "", "again"))
  match rng.below(22) {
    0..=5 => {
      id = @post(sender, sent(uptime_ms, message, text, boot)) else return
      @lists.sends.push(Send { id, message, text })
    }
    6..=8 => {
      receipt = received(uptime_ms, sender, message, text, boot: 2)
      id = @post(either(edit rng, "b", "a"), receipt) else return
      @lists.receipts.push(Receipt { id, from: sender, message })
    }
    9..=12 => {
      ids = @lists.ids()
      id = rng.choice(ids) else return
      expect @home.owner.delete("{@home.path}/events/{id}").status() == 204
      @lists.delete(id)
    }
    13..=14 => @delete_before(sender, rng.below(3), uptime_ms)
    15 => @delete_computer(sender)
    16..=20 => {
      at = rng.below(@lists.sends.size + 1)
      next = @lists.sends.get(at) else return
      if next.message != message or next.text != text { @insert_send(at, message, text) }
    }
    else => {
      power_loss()
      start([])
    }
  }
}

test "a receipt's send is that of the plain lists, and no row outlasts the events" (seed: Int) {
  scenarios.run(main.main, () => {
    home = home_without_clock("ann")
    var trial = Trial { home, computers: Map() }, rng = random.new(seed)
    for name in ["a", "b"] { trial.add_if_missing(name) }
    rows_at_first = keyed_rows()

    for _ in 0..65 {
      trial.step(edit rng)
      shown = json.decode<Events>(home.get("/events?kind=received").body).events
      expect Map.of(shown, found => (found.event.id, found.event.send))
        == Map.of(trial.lists.receipts, each => (each.id, trial.lists.send_of(each)))
    }

    for name in ["a", "b"] { trial.delete_before(name, 3, 0) }
    expect keyed_rows() == rows_at_first
  })
}

fn keyed_rows() -> List<Text> {
  stored_rows().filter(row => row.key != "").map(row => row.table).sorted()
}
