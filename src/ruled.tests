// Makes up rulings on a history that has been posted, and works out plainly what each applies to.
import sim
import ./event { Event, StatedTime }
import ./scenes { distrust_clock, distrust_event, happened_at }
import ./served { Served }

// `events` are the positions of those that it applies to. It distrusts them unless it's `stated`.
pub data Made { id: Text, events: List<Size>, stated: StatedTime? = none }

// Stated times are near `true_nanos`, or off by the same few errors as wrong checks are. They're
// listed oldest first.
pub fn make_rulings(served: Served, true_nanos: [Int], count: Size) -> List<Made> {
  var made = List<Made>()
  for _ in 0..count { made.push_unique(make_ruling(served, true_nanos)) }
  made
}

fn make_ruling(served: Served, true_nanos: [Int]) -> Made {
  (at, choice) = (Sim.below(served.events.size), Sim.below(8))
  Event { id, kind, .. } = served.events[at]
  if choice == 0 {
    boot = if Sim.below(2) == 0 { some(id.boot) } else { none }
    events = List<Size>.filled_by(served.events.size, position => position).filter(position => {
      other = served.events[position]
      other.kind is :clock_check(_, _)
        and other.id.computer == id.computer
        and (boot is none or boot == other.id.boot)
    })

    return Made { id: served.home.rule(distrust_clock(id.computer, boot)).text_at("id"), events }
  }

  if choice < 5 and kind is :clock_check(_, _) | :received(_, _) {
    return Made { id: served.home.rule(distrust_event("{id}")).text_at("id"), events: [at] }
  }

  off = if Sim.below(4) == 0 { [60ms, -60ms, 1h, -1h, 9_000h][Sim.below(5)] } else { 0s }
  time = Moment.epoch() + 1us * (true_nanos[at] / 1_000) + off
  error_ms = [0, 1, 1_000, 86_400_000][Sim.below(4)]
  ruling = served.home.rule(happened_at("{id}", "{time}", error_ms)).text_at("id")
  Made { id: ruling, events: [at], stated: StatedTime { ruling, at, time, error_ms } }
}

// Names it as /contradictions would.
pub fn distrusted_evidence(made: [Made], events: [Event]) -> Set<Text> {
  positions = made.filter(each => each.stated is none).flat_map(each => each.events)
  Set.of(positions.map(at => {
    "{if events[at].kind is :received(_, _) { "receipt" } else { "clock check" }} {events[at].id}"
  }))
}
