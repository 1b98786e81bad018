// Which events are known to come before which without any clock: each computer's events are in
// order, and a message is received after it's sent. An event is named by its position in the list.
import graph { Graph }
import ./event { Event }

pub type Causality {
  pub readonly previous: List<Size?>,  // The same computer's event before each one.
  pub readonly sender: List<Size?>,    // The send that each receipt is paired with.
  pub readonly order: List<Size>,      // Every event, each after its causes.
  pub readonly rank: List<Size>,       // Each event's position in `order`.

  // A receipt is disputed if it comes before its own send. It's then paired with nothing.
  pub readonly is_disputed: List<Bool>,

  // The sends and receipts of each group of messages that are disputed together.
  pub readonly loops: List<List<Size>>,
}
  where previous.size == rank.size and sender.size == rank.size and order.size == rank.size,
    every at in 0..rank.size { rank[at] < order.size and order[rank[at]] == at },
    every at in 0..rank.size { is_ranked_before(previous[at], at, rank) },
    every at in 0..rank.size { is_ranked_before(sender[at], at, rank) }

fn is_ranked_before(cause: Size?, effect: Int, rank: [Size]) -> Bool {
  cause is not some(at) or (at < rank.size and rank[at] < rank[effect])
}

// Whether the pairs are just those that the events call for, apart from the disputed receipts.
pub spec fn Causality.describes(self, events: [Event]) -> Bool {
  @rank.size == events.size
    and @is_disputed.size == events.size
    and are_previous(@previous, events)
    and are_senders(@sender, @is_disputed, events)
}

spec fn are_previous(previous: [Size?], events: [Event]) -> Bool {
  previous.size == events.size and every at in 0..events.size {
    has_one = at > 0 and events[at - 1].id.computer == events[at].id.computer
    if previous[at] is some(before) { has_one and before == at - 1 } else { not has_one }
  }
}

spec fn are_senders(sender: [Size?], is_disputed: [Bool], events: [Event]) -> Bool {
  sender.size == events.size and is_disputed.size == events.size and every at in 0..events.size {
    if is_disputed[at] { sender[at] is none } else { is_sender(sender[at], at, events) }
  }
}

spec fn is_sender(sender: Size?, receipt: Int, events: [Event]) -> Bool {
  if sender is some(send) {
    event.is_first_send(events, send, receipt)
  } else {
    every send in 0..events.size { not event.is_first_send(events, send, receipt) }
  }
}

pub fn Causality.new(events: [Event]) -> Causality {
  require event.is_in_order(events)
  claim result.describes(events)

  previous = List<Size?>.filled_by(events.size, at => previous_of(events, at))
  var sender = pair_messages(events), is_disputed = List.filled(events.size, false)

  // A message is on a loop if its two ends can each be reached from the other.
  component = graph_of_causes(previous, sender).strongly_connected_components().labels
  var loops = Map<u32, Set<Size>>()
  for receipt in 0..events.size {
    invariant are_senders(sender, is_disputed, events)

    send = sender[receipt] else continue
    if component[send] != component[receipt] { continue }
    loops.get_or_insert(component[send], Set()).extend([send, receipt])
    sender[receipt] = none
    is_disputed[receipt] = true
  }

  sorted = graph_of_causes(previous, sender).reverse_toposort() catch _ {
    panic("every loop had a message, which is now unpaired")
  }

  var rank = List<Size>.filled(events.size, 0)
  for position, at in sorted { rank[at] = position }
  Causality {
    previous,
    sender,
    order: sorted.map(at => Size(at)),
    rank,
    is_disputed,
    loops: loops.map((_, members) => members.keys().sorted()),
  }
}

fn previous_of(events: [Event], at: Size) -> Size? {
  if at > 0 and events[at - 1].id.computer == events[at].id.computer { at - 1 } else { none }
}

// If a message was sent more than once, any copy may be the one that arrived. So a receipt is only
// known to come after the first, and is paired with nothing if that has been deleted.
fn pair_messages(events: [Event]) -> List<Size?> {
  claim result.size == events.size
  claim every at in 0..events.size { is_sender(result[at], at, events) }

  var first_sends = Map<(Text, Text), Size>()
  for at, each in events {
    invariant every key, send in first_sends {
      send < at
        and events[send].id.computer == key.0
        and events[send].kind is :sent(message)
        and message == key.1
    }

    invariant every send in 0..at {
      if events[send].kind is :sent(message) {
        first_sends.get((events[send].id.computer, message)) is some(first) and first <= send
      }
    }

    if each.kind is :sent(message) {
      _ = first_sends.get_or_insert((each.id.computer, message), at)
    }
  }

  events.map(each => {
    :received(from, message) = each.kind else return none
    send = try first_sends.get((from, message))
    if replaces_deleted(events[send], each) { none } else { send }
  })
}

// Whether a message's first saved send is a resend of a deleted one, or is by a later computer.
fn replaces_deleted(send: Event, receipt: Event) -> Bool {
  if send.is_orphaned_resend { return true }
  loss = receipt.lost else return false
  :send(lost) = loss else return true
  sent_at = (send.id.boot, send.id.uptime_ms)
  lost_at = (lost.boot, lost.uptime_ms)
  if sent_at != lost_at { return sent_at > lost_at }
  lost.fingerprint is none or lost.fingerprint != send.fingerprint
}

fn graph_of_causes(previous: [Size?], sender: [Size?]) -> Graph {
  Graph.filled_by(previous.size, (causes, at) => {
    if previous[at] is some(cause) { causes.add(cause) }
    if sender[at] is some(cause) { causes.add(cause) }
  })
}

// Whether a chain of messages and same-computer steps leads from one event to the other.
pub spec fn Causality.leads_to(self, from: Int, to: Size) -> Bool {
  require to < @rank.size
  decreases @rank[to]

  (@previous[to] is some(before) and (before == from or @leads_to(from, before)))
    or (@sender[to] is some(send) and (send == from or @leads_to(from, send)))
}

pub fn Causality.causes_of(self, effect: Size) -> List<Bool> {
  require effect < @rank.size
  claim result.size == @rank.size
  claim every at in 0..@rank.size { result[at] == @leads_to(at, effect) }

  var is_cause = List.filled(@rank.size, false)
  for done, at in reverse @order {
    // An event's effects come later in the order, so its flag is settled before it's reached.
    invariant @has_causes_from(done, is_cause, effect)
    invariant every each in 0..@rank.size {
      if is_cause[each] { @leads_to(each, effect) }
    }

    if at != effect and not is_cause[at] { continue }
    proof @chain_extends(at, effect)
    if @previous[at] is some(cause) { is_cause[cause] = true }
    if @sender[at] is some(cause) { is_cause[cause] = true }
  }

  prove every at in 0..@rank.size {
    if @leads_to(at, effect) { is_cause[at] }
  } by {
    @chain_is_flagged(at, effect, is_cause, effect)
  }

  is_cause
}

// Whether the direct causes are flagged of `effect` and each flagged event, from this rank on.
spec fn Causality.has_causes_from(self, rank: Int, is_cause: [Bool], effect: Int) -> Bool {
  is_cause.size == @rank.size and every at in 0..@rank.size {
    if @rank[at] >= rank and (at == effect or is_cause[at]) {
      (@previous[at] is not some(before) or is_cause[before])
        and (@sender[at] is not some(send) or is_cause[send])
    }
  }
}

proof fn Causality.chain_extends(self, middle: Size, to: Size) {
  require middle < @rank.size, to < @rank.size, middle == to or @leads_to(middle, to)
  decreases @rank[to]
  claim if @previous[middle] is some(from) { @leads_to(from, to) }
  claim if @sender[middle] is some(from) { @leads_to(from, to) }

  if @previous[to] is some(before) and (before == middle or @leads_to(middle, before)) {
    @chain_extends(middle, before)
  }

  if @sender[to] is some(send) and (send == middle or @leads_to(middle, send)) {
    @chain_extends(middle, send)
  }
}

proof fn Causality.chain_is_flagged(self, from: Int, to: Size, is_cause: [Bool], effect: Int) {
  require @has_causes_from(0, is_cause, effect), to < @rank.size, to == effect or is_cause[to]
  decreases @rank[to]
  claim if @leads_to(from, to) { 0 <= from < is_cause.size and is_cause[from] }

  if @previous[to] is some(before) { @chain_is_flagged(from, before, is_cause, effect) }
  if @sender[to] is some(send) { @chain_is_flagged(from, send, is_cause, effect) }
}
