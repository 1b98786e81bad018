// Posts evidence that may be wrong in many places, and holds the server's answers against a model.
import sim
import server/scenarios
import ./main
import ./model { booted, happened, Model }
import ./served { Contradiction, Contradictions, Events, Outages, post_history, Preceding, Served }
import ./worlds { garbled_events, misdated_events }

with scenarios

type Fault = clocks | anything

fn with_history(seed: Int, fault: Fault, scene: fn(Served, [Contradiction])) {
  events = if fault is :clocks { misdated_events(seed, 30) } else { garbled_events(seed, 30) }
  scenarios.run(main.main, () => {
    served = post_history(events)
    reported = served.ask<Contradictions>("/contradictions")
    expect reported.total == reported.contradictions.size
    scene(served, reported.contradictions)
  })
}

fn named_in(contradictions: [Contradiction]) -> Set<Text> {
  Set.of(contradictions.flat_map(each => each.set_aside))
}

fn is_about_clocks(found: Contradiction) -> Bool { found.kind.starts_with("check") }

fn model_without(served: Served, left_out: Set<Text>) -> Model {
  Model.of(served.events, left_out) else panic("what's left of the uptimes is impossible")
}

test "the answers follow exactly from all the evidence that isn't named as set aside" (
  seed: Int,
  fault: Fault,
) {
  with_history(seed, fault, (served, reported) => {
    left_out = named_in(reported)
    plain = model_without(served, left_out)
    expect plain.conflicts() == []

    listed = served.ask<Events>("/events")
    expect listed.events.size == served.events.size and listed.contradictions == reported.size
    expect listed.events
      .map(
        it => (
          it.event.latest?.ms() else Int.max_value(),
          it.event.earliest?.ms() else Int.min_value(),
        )
      )
      .is_sorted()
    for found in listed.events {
      (shown, at) = (found.event, served.position(found.event.id))
      expect (shown.earliest, shown.latest)
        == (plain.earliest(happened(at)), plain.latest(happened(at)))
      expect shown.set_aside == left_out.has("clock check {shown.id}")
      is_disputed = left_out.has("receipt {shown.id}")
      send = if is_disputed { none } else { model.first_send(served.events, at) }
      expect (shown.kind == "disputed_receipt") == is_disputed
      expect shown.send == send.map(position => served.events[position].id)
    }

    for found in served.ask<Outages>("/outages").outages {
      (shown, start) = (found.outage.came_up, booted(served.position(found.outage.next_event)))
      expect (shown.earliest, shown.latest) == (plain.earliest(start), plain.latest(start))
    }

    target = Sim.below(served.events.size)
    is_cause = model.causes(served.events, target, left_out)
    expected = listed.events.reversed().filter_map(found => {
      at = served.position(found.event.id)
      lead = try plain.lead(at, target)
      if not is_cause[at] and lead <= 0 { return none }
      (found.event.id, if is_cause[at] { "order" } else { "clocks" }, Int(lead / 1_000_000))
    })

    preceding = served.ask<Preceding>("/events/{served.events[target].id}/preceding")
    expect preceding.total == expected.size
    expect preceding.events.map(it => (it.event.id, it.because[..], it.at_least_ms_before))
      == expected
  })
}

test "a lone wrong clock is named as set aside, or else all that disagree are, and no other" (
  seed: Int,
  fault: Fault,
) {
  with_history(seed, fault, (served, reported) => {
    conflicts = model_without(served, named_in(reported.filter(each => not is_about_clocks(each))))
      .conflicts()
    disagreeing = Set.of(conflicts.flat_map(conflict => copy conflict.clocks[..]))
    lone = disagreeing.keys().filter(clock => conflicts.all(conflict => conflict.clocks.has(clock)))
    expected = if lone.size == 1 { Set.of(lone) } else { disagreeing }
    expect named_in(reported.filter(is_about_clocks)) == expected

    // Each report is of a real conflict, and shows its two events first.
    var involved = Set<Text>()
    for found in reported.filter(is_about_clocks) {
      ends = found.events.first_items(2).map(shown => served.position(shown.id))
      conflict = conflicts.first_where(each => {
        each.check == ends[0]
          and ends.last() == each.late
          and (each.clocks[1] == model.service) == (found.kind == "check_after_posting")
          and found.by_ms == Int((each.by_nanos + 999_999) / 1_000_000)
      }) else panic("those clocks don't disagree by that much")

      expect found.set_aside == conflict.clocks.filter(clock => expected.has(clock))
      involved.extend(conflict.clocks)
    }

    expect involved == disagreeing
  })
}

test "a receipt is disputed only if it leads to its send, and uptimes only if they can't be true" (
  seed: Int,
) {
  with_history(seed, :anything, (served, reported) => {
    events = served.events
    loops = reported.filter(each => each.kind == "message_loop")
    var on_loops = Set<Text>()
    for at, each in events {
      send = model.first_send(events, at) else continue
      if model.causes(events, send, Set())[at] { on_loops.add("receipt {each.id}") }
    }

    expect named_in(loops) == on_loops

    every_boot = Set.of(events.map(each => "uptimes of {each.id.computer}:{each.id.boot}"))
    for clash in reported.filter(each => each.kind == "uptimes_disagree") {
      others = every_boot.difference(Set.of(clash.set_aside))
      expect Model.of(events, others.union(on_loops)) is none
      expect clash.events.any(shown => shown.kind == "sent")
      for shown in clash.events {
        expect shown.kind == "sent"
          or clash.events.any(send => send.id == shown.send)
          or clash.event_count > clash.events.size
      }
    }
  })
}
