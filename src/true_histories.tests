// Posts made-up true histories to the server, and holds each of its answers against what happened.
import sim
import server/scenarios
import ./main
import ./served {
  Bounds, EventInRange, Events, Outages, post_history, Preceding, Served, SharedOutage,
  SharedOutages, Silence,
}
import ./worlds { honest_world, World }

with scenarios

fn nanos(time: Moment) -> Int { time.micros() * 1_000 }

fn is_between(earliest: Moment?, time: Int, latest: Moment?) -> Bool {
  (earliest is not some(low) or nanos(low) <= time)
    and (latest is not some(high) or time <= nanos(high))
}

fn is_within(bounds: Bounds, time: Int) -> Bool { is_between(bounds.earliest, time, bounds.latest) }

fn allows(silence: Silence, length: Int) -> Bool {
  silence.at_least * 1_000_000 <= length
    and (silence.at_most is not some(most) or length <= most * 1_000_000)
}

data Range { from: Moment, to: Moment }

// Its ends are within a millisecond of two events, where a slip is likeliest to show.
fn some_range(world: World) -> Range {
  ends = List.filled_by(2, _ => world.true_nanos[Sim.below(world.events.size)] / 1_000_000).sorted()
  Range { from: Moment.from_ms(ends[0]), to: Moment.from_ms(ends[1] + 1) }
}

fn Range.query(self) -> Text { "from={@from}&to={@to}" }
fn Range.has(self, time: Int) -> Bool { nanos(@from) <= time < nanos(@to) }

fn with_history(seed: Int, scene: fn(World, Served)) {
  world = honest_world(seed, 60)
  scenarios.run(main.main, () => scene(world, post_history(world.events)))
}

test "each event happened within the bounds and the ranges that it's shown in" (seed: Int) {
  with_history(seed, (world, served) => {
    all = served.ask<Events>("/events")
    expect all.events.size == world.events.size and all.contradictions == 0
    for found in all.events {
      (shown, at) = (found.event, served.position(found.event.id))
      expect shown.text == "{shown.id}"
      expect is_between(shown.earliest, world.true_nanos[at], shown.latest)
    }

    range = some_range(world)
    some_of = served.ask<Events>("/events?{range.query()}")
    expect some_of.definitely_inside == some_of.events.count(found => found.inside == "definitely")
    expect some_of.possibly_inside == some_of.events.count(found => found.inside == "possibly")
    for at, each in served.events {
      inside = some_of.events.first_where(found => found.event.id == each.id)?.inside else "no"
      expect inside != if range.has(world.true_nanos[at]) { "no" } else { "definitely" }
    }

    target = Sim.below(world.events.size)
    for found in served.ask<Preceding>("/events/{served.events[target].id}/preceding").events {
      happened = world.true_nanos[served.position(found.event.id)]
      expect happened + found.at_least_ms_before * 1_000_000 <= world.true_nanos[target]
    }
  })
}

test "a filter keeps just its events, and the pages together are the whole list" (seed: Int) {
  with_history(seed, (world, served) => {
    query = "/events?{some_range(world).query()}"
    all = served.ask<Events>(query).events
    like = all[Sim.below(all.size)].event
    expected =
      all.filter(it => it.event.id.computer == like.id.computer and it.event.kind == like.kind)

    var paged = List<EventInRange>(), offset: Int? = 0
    while offset is some(from) {
      page = served.ask<Events>(
        "{query}&computer={like.id.computer}&kind={like.kind}&limit=2&offset={from}"
      )
      expect page.definitely_inside == expected.count(it => it.inside == "definitely")
      expect page.possibly_inside == expected.count(it => it.inside == "possibly")
      expect 1 <= page.events.size <= 2
      paged.extend(page.events)
      offset = page.next
    }

    expect paged == expected
  })
}

test "whatever the owner deletes, the other events stay within their bounds" (seed: Int) {
  with_history(seed, (world, served) => {
    cutoff = served.events[Sim.below(world.events.size)].id
    query = "before_boot={cutoff.boot}&before_uptime_ms={cutoff.uptime_ms}"
    _ = served.home.owner.delete("{served.home.path}/computers/{cutoff.computer}/events?{query}")
    var kept = served.events.map(each => each.id).filter(id => {
      id.computer != cutoff.computer or (id.boot, id.uptime_ms) >= (cutoff.boot, cutoff.uptime_ms)
    })

    for _ in 0..kept.size / 3 {
      id = kept.remove(Sim.below(kept.size))
      expect served.home.owner.delete("{served.home.path}/events/{id}").status() == 204
    }

    left = served.ask<Events>("/events")
    expect left.events.map(found => found.event.id).sorted() == kept and left.contradictions == 0
    for found in left.events {
      happened = world.true_nanos[served.position(found.event.id)]
      expect is_between(found.event.earliest, happened, found.event.latest)
    }
  })
}

// `last` is the position of the boot's last event.
data TrueOutage { computer: Text, last: Size, from: Int, to: Int }

fn true_outages(world: World) -> List<TrueOutage> {
  var outages = List<TrueOutage>()
  for last in 0..world.events.size - 1 {
    (id, next) = (world.events[last].id, world.events[last + 1].id)
    if id.computer != next.computer or id.boot == next.boot { continue }
    (from, to) = (world.true_nanos[last], world.boot_nanos[last + 1])
    outages.push(TrueOutage { computer: id.computer, last, from, to })
  }

  outages
}

test "each outage is listed, and began, ended and lasted within its bounds" (seed: Int) {
  with_history(seed, (world, served) => {
    shown = served.ask<Outages>("/outages").outages.map(found => found.outage)
    expect shown.size == true_outages(world).size
    for truth in true_outages(world) {
      (last, next) = (served.events[truth.last], served.events[truth.last + 1])
      outage = shown.first_where(each => each.last_event == last.id) else panic("it isn't listed")
      expect outage.computer == truth.computer and outage.next_event == next.id
      boot =
        served.events.filter(it => it.id.computer == truth.computer and it.id.boot == last.id.boot)
      expect outage.was_shut_down == boot.any(each => each.kind is :shutdown)
      expect last.id.boot + outage.unreported_boots + 1 == next.id.boot
      expect is_within(outage.last_heard, truth.from) and is_within(outage.came_up, truth.to)
      expect allows(outage.silent_ms, truth.to - truth.from)
    }
  })
}

test "a computer's counts and total are true of its outages in a range" (seed: Int) {
  with_history(seed, (world, served) => {
    range = some_range(world)
    reply = served.ask<Outages>("/outages?{range.query()}")
    expect reply.computers.map(each => each.computer)
      == Set.of(world.events.map(each => "{each.id.computer}")).keys()
    for summary in reply.computers {
      var definitely = 0, possibly = 0, overlapping = 0, silent = 0, at_least = 0
      for truth in true_outages(world).filter(each => each.computer == summary.computer) {
        id = served.events[truth.last].id
        found = reply.outages.first_where(each => each.outage.last_event == id) else {
          expect truth.to < nanos(range.from) or truth.from >= nanos(range.to)
          continue
        }

        if found.inside == "definitely" {
          expect range.has(truth.from) and range.has(truth.to)
          definitely += 1
        } else {
          possibly += 1
        }

        if found.definitely_overlaps {
          expect truth.from < nanos(range.to) and nanos(range.from) <= truth.to
          overlapping += 1
        }

        silent += truth.to - truth.from
        at_least += found.outage.silent_ms.at_least
      }

      expect summary.definitely_inside == definitely and summary.possibly_inside == possibly
      expect summary.definitely_overlapping == overlapping and overlapping >= definitely
      expect allows(summary.silent_ms, silent) and summary.silent_ms.at_least == at_least
      last = world.events.find_last_where(each => each.id.computer == summary.computer)
      expect is_within(summary.last_heard, world.true_nanos[last else panic("it has events")])
    }
  })
}

data CertainSilence { computer: Text, from: Moment, to: Moment }

fn certain_silences(outages: Outages) -> List<CertainSilence> {
  outages.outages.filter_map(found => {
    (from, to) = (try found.outage.last_heard.latest, try found.outage.came_up.earliest)
    if from < to { CertainSilence { computer: found.outage.computer, from, to } } else { none }
  })
}

// Goes by /outages. It tries every stretch from one's certain start to one's certain end, and keeps
// those that two or more cover, and within which no other starts or ends.
fn expected_shared(outages: Outages) -> List<SharedOutage> {
  certain = certain_silences(outages)
  var shared = List<SharedOutage>()
  for from in certain.map(each => each.from) {
    for to in certain.map(each => each.to) {
      touching = certain.filter(each => each.from < to and from < each.to)
      is_covered = touching.all(each => each.from <= from and to <= each.to)
      if from < to and is_covered and touching.size >= 2 {
        computers = touching.map(each => each.computer).sorted()
        shared.push_unique(SharedOutage { from, to, computers })
      }
    }
  }

  shared.sorted_by(each => each.from)
}

test "the computers of a shared outage were silent throughout, and none is missed" (seed: Int) {
  with_history(seed, (world, served) => {
    shared = served.ask<SharedOutages>("/shared-outages")
    for each in shared.outages {
      for computer in each.computers {
        expect true_outages(world).any(truth => {
          truth.computer == computer
            and truth.from <= nanos(each.from)
            and nanos(each.to) <= truth.to
        })
      }
    }

    expected = expected_shared(served.ask<Outages>("/outages"))
    expect shared.outages == expected and shared.total == expected.size
  })
}

// Asks about the first and the last millisecond that each two computers certainly share.
test "two computers that were certainly silent together in a range are listed for it" (seed: Int) {
  with_history(seed, (_, served) => {
    certain = certain_silences(served.ask<Outages>("/outages"))
    for i, one in certain {
      for other in certain[..i] {
        (from, to) = (max(one.from, other.from), min(one.to, other.to))
        if from >= to { continue }
        for start in [from, to - 1ms] {
          shared = served.ask<SharedOutages>("/shared-outages?from={start}&to={start + 1ms}")
          expect shared.outages.all(each => each.from <= start < each.to)
          expect shared.outages.any(
            each => each.computers.has(one.computer) and each.computers.has(other.computer)
          )
        }
      }
    }
  })
}
