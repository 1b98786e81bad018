// What an owner has ruled about their cluster's evidence.
import ./event { BootNumber, ErrorMs, Event, EventId, Name, StatedTime }

pub type Verdict =
  | distrust_clock(computer: Name, boot: BootNumber?)
  | distrust_event(event: EventId)
  | happened_at(event: EventId, time: Moment, error_ms: ErrorMs)

pub type Note = Text where it.size <= 500

pub data Ruling { verdict: Verdict, note: Note? }

pub fn Ruling.is_same_as(self, other: Ruling) -> Bool {
  @verdict == other.verdict and (@note else "") == (other.note else "")
}

// What a ruling is about: a computer's clock, one boot's or an event, as in "pi", "pi:3" or
// "pi:3:1500:0".
pub fn Verdict.subject(self) -> Text {
  match self {
    :distrust_clock(computer, none) => computer
    :distrust_clock(computer, some(boot)) => "{computer}:{boot}"
    :distrust_event(id) | :happened_at(id, _, _) => "{id}"
  }
}

// The subjects of the rulings that apply to an event.
pub fn subjects_of(id: EventId, kind: event.Kind) -> List<Text> {
  if kind is not :clock_check(_, _) { return ["{id}"] }
  ["{id}", "{id.computer}:{id.boot}", id.computer]
}

// Erases what each distrusted event says. `events` has to be in the order of their ids.
pub fn apply_distrust(verdicts: [Verdict], edit events: [Event]) {
  // Many rulings may differ only in their notes.
  for verdict in Set.of(verdicts) {
    match verdict {
      :distrust_clock(computer, boot) => {
        first = position(EventId { computer, boot: boot else 0, uptime_ms: 0, tie: 0 }, events)
        for edit each in events[first..] {
          if each.id.computer != computer or (boot is some(only) and each.id.boot != only) { break }
          if each.kind is :clock_check(_, _) { each.distrust() }
        }
      }
      :distrust_event(id) => events[position_of_saved(id, events)].distrust()
      :happened_at(_, _, _) => {}
    }
  }
}

// Lists them in the order of their events, as clock checks are. `rulings` is by id.
pub fn stated_times(rulings: Map<Text, Ruling>, events: [Event]) -> List<StatedTime> {
  var stated = List<StatedTime>()
  for id, each in rulings {
    :happened_at(named, time, error_ms) = each.verdict else continue
    stated.push(StatedTime { ruling: id, at: position_of_saved(named, events), time, error_ms })
  }

  stated.sorted_by(each => each.at)
}

// Where an event with this id is, or would be.
fn position(id: EventId, events: [Event]) -> Size { events.partition_point(each => each.id < id) }

fn position_of_saved(id: EventId, events: [Event]) -> Size {
  at = position(id, events)
  if at == events.size or events[at].id != id { panic("a ruling is withdrawn with its event") }
  at
}
