// Posts evidence that may be wrong in many places, and holds the server's answers against a model.
import sim
import server/scenarios
import ./main
import ./model { booted, Conflict, happened, Model }
import ./ruled { Made }
import ./served {
  Contradiction, Contradictions, Events, Outages, post_history, Preceding, Rulings, Served,
}
import ./worlds { garbled_events, honest_world, misdated_events }

with scenarios

type Fault = clocks | anything

fn with_history(seed: Int, fault: Fault, scene: fn(Served, [Contradiction])) {
  events = if fault is :clocks { misdated_events(seed, 30) } else { garbled_events(seed, 30) }
  scenarios.run(main.main, () => {
    served = post_history(events)
    reported = served.ask<Contradictions>("/contradictions")
    expect reported.total == reported.contradictions.size
    scene(served, reported.contradictions)
  })
}

fn named_in(contradictions: [Contradiction]) -> Set<Text> {
  Set.of(contradictions.flat_map(each => each.set_aside))
}

fn is_about_clocks(found: Contradiction) -> Bool { found.kind.starts_with("check") }

fn model_without(served: Served, left_out: Set<Text>) -> Model {
  Model.of(served.events, left_out) else panic("what's left of the uptimes is impossible")
}

test "the answers follow exactly from all the evidence that isn't named as set aside" (
  seed: Int,
  fault: Fault,
) {
  with_history(seed, fault, (served, reported) => {
    left_out = named_in(reported)
    plain = model_without(served, left_out)
    check_answers(served, reported, plain, left_out)
  })
}

fn check_answers(served: Served, reported: [Contradiction], plain: Model, left_out: Set<Text>) {
  expect plain.conflicts() == []

  listed = served.ask<Events>("/events")
  expect listed.events.size == served.events.size and listed.contradictions == reported.size
  expect listed.events
    .map(
      it => (
        it.event.latest?.ms() else Int.max_value(),
        it.event.earliest?.ms() else Int.min_value(),
      )
    )
    .is_sorted()
  bounds = List.filled_by(
    served.events.size,
    at => (plain.earliest(happened(at)), plain.latest(happened(at))),
  )
  guesses = model.guesses(served.events, bounds, left_out)
  for found in listed.events {
    (shown, at) = (found.event, served.position(found.event.id))
    expect (shown.earliest, shown.latest) == bounds[at] and shown.best_guess == guesses[at]
    expect shown.set_aside == left_out.has("clock check {shown.id}")
    is_disputed = left_out.has("receipt {shown.id}")
    send = if is_disputed { none } else { model.first_send(served.events, at) }
    expect (shown.kind == "disputed_receipt") == is_disputed
    expect shown.send == send.map(position => served.events[position].id)
  }

  for found in served.ask<Outages>("/outages").outages {
    (shown, start) = (found.outage.came_up, booted(served.position(found.outage.next_event)))
    expect (shown.earliest, shown.latest) == (plain.earliest(start), plain.latest(start))
  }

  target = Sim.below(served.events.size)
  is_cause = model.causes(served.events, target, left_out)
  expected = listed.events.reversed().filter_map(found => {
    at = served.position(found.event.id)
    lead = try plain.lead(at, target)
    if not is_cause[at] and lead <= 0 { return none }
    (found.event.id, if is_cause[at] { "order" } else { "clocks" }, Int(lead / 1_000_000))
  })

  preceding = served.ask<Preceding>("/events/{served.events[target].id}/preceding")
  expect preceding.total == expected.size
  expect preceding.events.map(it => (it.event.id, it.because[..], it.at_least_ms_before))
    == expected.sorted_by(((_, _, lead_ms)) => lead_ms)

  elsewhere =
    [preceding.of] + preceding.events.map(it => it.event) + reported.flat_map(it => it.events)
  for shown in elsewhere {
    expect shown.best_guess == guesses[served.position(shown.id)]
  }
}

test "a lone wrong clock is named as set aside, or else all that disagree are, and no other" (
  seed: Int,
  fault: Fault,
) {
  with_history(seed, fault, (served, reported) => {
    conflicts = model_without(served, named_in(reported.filter(each => not is_about_clocks(each))))
      .conflicts()
    check_vote(served, reported.filter(is_about_clocks), conflicts)
  })
}

fn clocks_in(conflicts: [Conflict]) -> Set<Text> {
  Set.of(conflicts.flat_map(conflict => copy conflict.clocks[..]))
}

// Whether it's a report of this conflict, and shows its two events first.
fn reports(served: Served, found: Contradiction, conflict: Conflict) -> Bool {
  ends = found.events.first_items(2).map(shown => served.position(shown.id))
  conflict.check == ends[0]
    and ends.last() == conflict.late
    and found.by_ms == Int((conflict.by_nanos + 999_999) / 1_000_000)
}

fn check_vote(served: Served, reported: [Contradiction], conflicts: [Conflict]) {
  disagreeing = clocks_in(conflicts)
  lone = disagreeing.keys().filter(clock => conflicts.all(conflict => conflict.clocks.has(clock)))
  expected = if lone.size == 1 { Set.of(lone) } else { disagreeing }
  expect named_in(reported) == expected

  var involved = Set<Text>()
  for found in reported {
    conflict = conflicts.first_where(each => {
      reports(served, found, each)
        and (each.clocks[1] == model.service) == (found.kind == "check_after_posting")
    }) else panic("those clocks don't disagree by that much")

    expect found.set_aside == conflict.clocks.filter(clock => expected.has(clock))
    involved.extend(conflict.clocks)
  }

  expect involved == disagreeing
}

test "a receipt is disputed only if it leads to its send, and uptimes only if they can't be true" (
  seed: Int,
) {
  with_history(seed, :anything, (served, reported) => {
    events = served.events
    loops = reported.filter(each => each.kind == "message_loop")
    var on_loops = Set<Text>()
    for at, each in events {
      send = model.first_send(events, at) else continue
      if model.causes(events, send, Set())[at] { on_loops.add("receipt {each.id}") }
    }

    expect named_in(loops) == on_loops

    every_boot = Set.of(events.map(each => "uptimes of {each.id.computer}:{each.id.boot}"))
    for clash in reported.filter(each => each.kind == "uptimes_disagree") {
      others = every_boot.difference(Set.of(clash.set_aside))
      expect Model.of(events, others.union(on_loops)) is none
      expect clash.events.any(shown => shown.kind == "sent")
      for shown in clash.events {
        expect shown.kind == "sent"
          or clash.events.any(send => send.id == shown.send)
          or clash.event_count > clash.events.size
      }
    }
  })
}

fn with_rulings(seed: Int, fault: Fault, scene: fn(Served, [Made], [Contradiction])) {
  with_history(seed, fault, (served, _) => {
    made = ruled.make_rulings(served, honest_world(seed, 30).true_nanos, 1 + Sim.below(9))
    scene(served, made, served.ask<Contradictions>("/contradictions").contradictions)
  })
}

test "with rulings, the answers follow exactly from what's neither distrusted nor set aside" (
  seed: Int,
  fault: Fault,
) {
  with_rulings(seed, fault, (served, made, reported) => {
    distrusted = ruled.distrusted_evidence(made, served.events)
    expect not named_in(reported).has_any(distrusted)
    (stated, left_out) =
      (made.filter_map(each => each.stated), distrusted.union(named_in(reported)))
    plain = model_without(served, left_out).with_stated(stated, left_out)
    check_answers(served, reported, plain, left_out)

    expect served.ask<Rulings>("/rulings").rulings.map(it => (it.id, it.event_count, it.set_aside))
      == made.map(it => (it.id, it.events.size, left_out.has("ruling {it.id}")))
    for found in served.ask<Events>("/events").events {
      (shown, at) = (found.event, served.position(found.event.id))
      ids = made.filter(each => each.events.has(at)).map(each => each.id)
      expect shown.rulings == if ids.is_empty() { none } else { some(ids) }
      for each in stated.filter(it => it.at == at and not left_out.has("ruling {it.ruling}")) {
        slack = 1ms * (each.error_ms + 1)
        expect shown.earliest is some(earliest)
          and shown.latest is some(latest)
          and each.time - slack < earliest <= latest < each.time + slack
      }
    }
  })
}

fn ruling_count(conflict: Conflict) -> Int { conflict.clocks.count(it => it.starts_with("ruling")) }

test "stated times are held against each other, then overrule clocks, and then the rest vote" (
  seed: Int,
  fault: Fault,
) {
  with_rulings(seed, fault, (served, made, reported) => {
    stated = made.filter_map(each => each.stated)
    distrusted = ruled.distrusted_evidence(made, served.events)
    undated =
      reported.filter(each => each.kind == "message_loop" or each.kind == "uptimes_disagree")
    plain = model_without(served, distrusted.union(named_in(undated)))
    var conflicts = plain.with_stated(stated, Set()).conflicts()

    disputes = reported.filter(each => each.kind == "rulings_disagree")
    expect named_in(disputes) == clocks_in(conflicts.filter(each => ruling_count(each) == 2))
    for found in disputes {
      expect conflicts.any(each => reports(served, found, each) and found.set_aside == each.clocks)
    }

    conflicts.retain(each => not each.clocks.any(clock => named_in(disputes).has(clock)))
    against_stated = conflicts.filter(each => ruling_count(each) == 1)
    overruled = clocks_in(against_stated).keys().filter(clock => not clock.starts_with("ruling"))
    overrulings = reported.filter(each => each.kind == "overruled")
    expect overrulings.size == overruled.size
    for clock in overruled {
      found = overrulings.first_where(each => each.set_aside == [clock]) else panic("it was kept")
      own = against_stated.filter(each => each.clocks.has(clock))
      worst = own.map(each => each.by_nanos).max()
      expect own.any(each => worst == each.by_nanos and reports(served, found, each))
    }

    conflicts.retain(each => not each.clocks.any(clock => overruled.has(clock)))
    check_vote(served, reported.filter(is_about_clocks), conflicts)
  })
}

fn all_answers(served: Served) -> List<Text> {
  last = served.events[served.events.size - 1].id
  paths: List<Text> = [
    "/events",
    "/events/{last}/preceding",
    "/outages",
    "/shared-outages",
    "/contradictions",
    "/rulings",
  ]
  paths.map(path => served.home.get(path).body)
}

test "withdrawing rulings leaves every answer as it was before they were made" (
  seed: Int,
  fault: Fault,
) {
  with_history(seed, fault, (served, _) => {
    true_nanos = honest_world(seed, 30).true_nanos
    kept = ruled.make_rulings(served, true_nanos, Sim.below(4))
    before = all_answers(served)
    for made in ruled.make_rulings(served, true_nanos, 5) {
      if not kept.has(made) { expect served.home.withdraw(made.id).status() == 204 }
    }

    expect all_answers(served) == before
  })
}
