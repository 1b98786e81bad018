// What a computer reports, and how each event is named.

// A computer's name goes in paths and in its events' ids.
pub type Name = Text where is_name(it), "must be 1 to 63 of a-z, 0-9, - and _"

fn is_name(text: Str) -> Bool {
  1 <= text.size <= 63 and text.bytes.all(byte => byte is 'a'..='z' | '0'..='9' | '-' | '_')
}

pub type BootNumber = Int where 0 <= it <= 1_000_000_000_000_000

// Up to 31 years, so that it fits in an Int as nanoseconds.
pub type UptimeMs = Int where 0 <= it <= 1_000_000_000_000

pub const max_per_uptime = 1_000

// Tells apart the events of one boot that have the same uptime.
pub type Tie = Int where 0 <= it < max_per_uptime

// Puts those events in order (see ordering.stet).
pub type Place = Int where 0 <= it < max_per_uptime

// As text, one is like "pi:3:1500:0".
pub data EventId { computer: Name, boot: BootNumber, uptime_ms: UptimeMs, tie: Tie }
pub EventId is Ordered

// Goes by computer, boot and uptime, since a tie needn't show an event's place.
pub fn EventId.is_before(self, other: EventId) -> Bool {
  if @computer != other.computer { return @computer < other.computer }
  (@boot, @uptime_ms) < (other.boot, other.uptime_ms)
}

pub EventId is Shown {
  fn text(self) -> Text { "{@computer}:{@boot}:{@uptime_ms}:{@tie}" }
}

pub EventId is FromText {
  fn read(text: Str) -> EventId? {
    [computer, boot, uptime_ms, tie] = text.split(':').list() else return none
    EventId {
      computer: try Name.of(computer),
      boot: try BootNumber.of(try boot.to_int()),
      uptime_ms: try UptimeMs.of(try uptime_ms.to_int()),
      tie: try Tie.of(try tie.to_int()),
    }
  }
}

pub type MessageId = Text where 1 <= it.size <= 128
pub type ErrorMs = Int where 0 <= it <= 86_400_000

// Enough for a time that was cut to whole seconds.
pub const default_error_ms = 1_000

pub type Kind =
  | log
  | failure
  | shutdown
  | sent(message: MessageId)
  | received(from: Name, message: MessageId)
  | clock_check(time: Moment, error_ms: ErrorMs)  // The true time was within `error_ms` of `time`.

// How requests and replies name a kind.
pub type KindName = log | failure | shutdown | sent | received | clock_check

pub type DriftPpm = Int where 0 <= it <= 100_000
pub type TickMs = Int where 1 <= it <= 60_000

// How good a computer's uptime counter is. It may gain or lose `drift_ppm` parts in a million, and
// its readings may be behind by up to `tick_ms`.
pub data Counter { drift_ppm: DriftPpm, tick_ms: TickMs }

// Where a message's first saved send was. It has no `fingerprint` if it was itself a resend.
pub data DeletedSend { boot: BootNumber, uptime_ms: UptimeMs, fingerprint: u64? }

// What was deleted while a receipt was saved: its message's first send, or the computer that it
// names.
pub type Loss = send(DeletedSend) | sender

pub type Distrusted = check | receipt

// All that's known about when an event happened. It had been posted by `posted_by`, which is none
// if the service's clock isn't trusted. An orphaned resend repeats a send that has been deleted.
pub data Event {
  id: EventId,
  kind: Kind,
  counter: Counter,
  posted_by: Moment?,
  is_orphaned_resend: Bool = false,
  fingerprint: u64? = none,  // A hash of its text, if it's a send.
  lost: Loss? = none,
  distrusted: Distrusted? = none,  // What it was posted as, if the owner distrusts it.
}

// Turns a check or a receipt into a log, so that nothing can be worked out from what it says.
pub fn Event.distrust(edit self) {
  match @kind {
    :clock_check(_, _) => @distrusted = Distrusted.check
    :received(_, _) => @distrusted = Distrusted.receipt
    :log | :failure | :shutdown | :sent(_) => return
  }

  @kind = :log
  @lost = none
}

// By the ruling with this id, the event at the position `at` happened within `error_ms` of `time`.
pub data StatedTime { ruling: Text, at: Size, time: Moment, error_ms: ErrorMs }

// Events with the same boot and uptime are taken to have happened in the order that they're listed.
pub fn is_in_order(events: [Event]) -> Bool {
  every i in 1..events.size { not events[i].id.is_before(events[i - 1].id) }
}

spec fn is_send_of(events: [Event], send: Int, receipt: Int) -> Bool {
  0 <= send < events.size
    and 0 <= receipt < events.size
    and events[receipt].kind is :received(from, received)
    and events[send].kind is :sent(sent)
    and events[send].id.computer == from
    and sent == received
}

// Whether it's the send that was lost, or an earlier one.
spec fn makes_up_for(send: Event, loss: Loss) -> Bool {
  :send(lost) = loss else return false
  is_the_same = send.id.uptime_ms == lost.uptime_ms
    and lost.fingerprint is some(own)
    and send.fingerprint == own
  send.id.boot < lost.boot
    or (send.id.boot == lost.boot and (send.id.uptime_ms < lost.uptime_ms or is_the_same))
}

// Whether the event at `send` is the first sending of the message that's received at `receipt`.
pub spec fn is_first_send(events: [Event], send: Int, receipt: Int) -> Bool {
  is_send_of(events, send, receipt)
    and not events[send].is_orphaned_resend
    and (events[receipt].lost is not some(lost) or makes_up_for(events[send], lost))
    and every earlier in 0..send { not is_send_of(events, earlier, receipt) }
}
