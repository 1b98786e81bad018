// What an owner has ruled about their cluster's evidence.
import ./event { BootNumber, ErrorMs, Event, EventId, Name, StatedTime }

pub type Verdict =
  | distrust_clock(computer: Name, boot: BootNumber?)
  | distrust_event(event: EventId)
  | happened_at(event: EventId, time: Moment, error_ms: ErrorMs)

pub type Note = Text where it.size <= 500

pub data Ruling { verdict: Verdict, note: Note? }

pub fn Ruling.is_same_as(self, other: Ruling) -> Bool {
  @verdict == other.verdict and (@note else "") == (other.note else "")
}

// What a ruling is about: a computer's clock, one boot's or an event, as in "pi", "pi:3" or
// "pi:3:1500:0".
pub fn Verdict.subject(self) -> Text {
  match self {
    :distrust_clock(computer, none) => computer
    :distrust_clock(computer, some(boot)) => "{computer}:{boot}"
    :distrust_event(id) | :happened_at(id, _, _) => "{id}"
  }
}

// The subjects of the rulings that apply to an event.
pub fn subjects_of(id: EventId, kind: event.Kind) -> List<Text> {
  if kind is not :clock_check(_, _) { return ["{id}"] }
  ["{id}", "{id.computer}:{id.boot}", id.computer]
}

// This is `event.is_in_order` for every pair, which is what a binary search needs. No id is
// repeated.
spec fn are_sorted(events: [Event]) -> Bool {
  every i in 0..events.size {
    every j in i + 1..events.size {
      not events[j].id.is_before(events[i].id) and events[i].id != events[j].id
    }
  }
}

// Whether the event still says something that this distrusts.
spec fn Verdict.objects_to(self, each: Event) -> Bool {
  match self {
    :distrust_clock(computer, boot) => each.kind is :clock_check(_, _)
      and each.id.computer == computer
      and (boot is not some(only) or each.id.boot == only)
    :distrust_event(id) => each.id == id and each.kind is :clock_check(_, _) | :received(_, _)
    :happened_at(_, _, _) => false
  }
}

// Erases what each distrusted event says. `events` has to be in order.
pub fn apply_distrust(verdicts: [Verdict], edit events: [Event]) {
  claim events.size == (old events).size
  claim if are_sorted(old events) {
    every at in 0..events.size {
      is_distrusted = any verdict in verdicts { verdict.objects_to((old events)[at]) }
      is_erased_if(is_distrusted, (old events)[at], events[at])
    }
  }

  // Many rulings may differ only in their notes.
  distinct = Set.of(verdicts).keys()
  for done, verdict in distinct {
    invariant if are_sorted(old events) {
      every at in 0..events.size {
        is_distrusted = any each in distinct[..done] { each.objects_to((old events)[at]) }
        is_erased_if(is_distrusted, (old events)[at], events[at])
      }
    }

    verdict.erase(edit events)
  }
}

// Whether it's now a log in the same place if it's distrusted, and otherwise as it was.
spec fn is_erased_if(is_distrusted: Bool, was: Event, now: Event) -> Bool {
  now
    == if is_distrusted {
      Event { ..was, kind: :log, lost: none, distrusted: now.distrusted }
    } else {
      was
    }
}

fn Verdict.erase(self, edit events: [Event]) {
  claim events.size == (old events).size
  claim if are_sorted(old events) {
    every at in 0..events.size {
      is_erased_if(@objects_to((old events)[at]), (old events)[at], events[at])
    }
  }

  match self {
    :distrust_clock(computer, boot) => {
      first = position(EventId { computer, boot: boot else 0, uptime_ms: 0, tie: 0 }, events)
      for at in first..events.size {
        edit each = events[at]
        if each.id.computer != computer or (boot is some(only) and each.id.boot != only) { break }
        if each.kind is :clock_check(_, _) { each.distrust() }
      }
    }
    :distrust_event(id) => events[position_of_saved(id, events)].distrust()
    :happened_at(_, _, _) => {}
  }
}

// Lists them in the order of their events, as clock checks are. `rulings` is by id.
pub fn stated_times(rulings: Map<Text, Ruling>, events: [Event]) -> List<StatedTime> {
  var stated = List<StatedTime>()
  for id, each in rulings {
    :happened_at(named, time, error_ms) = each.verdict else continue
    stated.push(StatedTime { ruling: id, at: position_of_saved(named, events), time, error_ms })
  }

  stated.sorted_by(each => each.at)
}

// Where the events with this id's computer, boot and uptime begin, or would.
fn position(id: EventId, events: [Event]) -> Size {
  events.partition_point(each => each.id.is_before(id))
}

fn position_of_saved(id: EventId, events: [Event]) -> Size {
  for at in position(id, events)..events.size {
    if events[at].id == id { return at }
  }

  panic("a ruling is withdrawn with its event")
}
