// Sets aside uptimes that clash until none is left, and decides which of two searches finds them.
//
// Where clashes overlap, several choices are right, and each search makes its own. Owners have seen
// the whole search's, so it goes first. But each of its rounds may find just one clash of hundreds,
// so the sweep takes over if it doesn't look set to finish in time. Any change to either search, or
// to the numbers here, changes some clusters' answers.
import ./causality { Causality }
import ./event { Event }
import ./layout { allows_honest_timings, Layout, links_causes }
import ./loops { Work }
import ./network { Link, Nanos }
import ./sweep
import ./whole_search

// About as much as a query has time for.
const usual_max_work = 1_200_000_000

// That would pay for about this many sweeps. One isn't tried until the whole search has cost as
// much as it would.
const sweeps_per_budget = 8

// A round may find one clash or many, so the pace so far is only a rough guide to the rest. This
// margin gives the whole search the benefit of the doubt: it's only given up if it would be over
// budget even at this many times that pace. A smaller one would change more answers, and a larger
// one would let more queries run long.
const hoped_speedup = 3

// A layout with no clash left, its links, and a time for each point that they allow.
pub data Resolved { layout: Layout, links: List<Link>, schedule: List<Nanos> }

pub spec fn Resolved.describes(self, events: [Event], causality: Causality) -> Bool {
  @layout.describes(events)
    and network.allows(@links, @schedule)
    and allows_honest_timings(@links, @layout.boots, events)
    and links_causes(@links, causality.previous)
    and links_causes(@links, causality.sender)
}

pub fn resolve(events: [Event], causality: Causality, max_work: Work = usual_max_work) -> Resolved {
  proved require causality.describes(events)
  claim result.describes(events, causality)

  var layout = Layout(events), work = 0
  loop {
    if search_round(edit layout, events, causality, edit work) is some(done) { return done }
    if work >= max_work / sweeps_per_budget { break }
  }

  // Even if its own clashes aren't used, the sweep shows how many there are to find.
  swept = sweep.set_aside_clashes(layout, events, causality)
  while swept.work + hopeful_total(work, layout.clashes.size, swept.layout.clashes.size)
      <= max_work {
    if search_round(edit layout, events, causality, edit work) is some(done) { return done }
  }

  layout = swept.layout
  search_round(edit layout, events, causality, edit work) else panic("a sweep leaves no clash")
}

// Runs the whole search once. If that finds clashes, it sets them aside and returns none.
fn search_round(
  edit layout: Layout,
  events: [Event],
  causality: Causality,
  edit work: Work,
) -> Resolved? {
  proved require layout.describes(events) and causality.describes(events)
  claim layout.describes(events)
  claim if result is some(done) { done.describes(events, causality) }

  links = layout.links(events, causality)
  match take whole_search.schedule(layout.point_count(), links, edit work) {
    :possible(schedule) => return Resolved { layout, links, schedule }
    :impossible(found) => layout.break_loops(found, causality)
  }

  none
}

// What the whole search may hope to cost in all, if it has spent `work` on `found` of `all`
// clashes.
fn hopeful_total(work: Work, found: Size, all: Size) -> Work {
  work + work * max(all - found, 0) / (hoped_speedup * found)
}
