// What definitely happened before a given event.
import ./causality { Causality }
import ./honesty { Reality }
import ./layout { links_causes }
import ./network { Bound, Link, Nanos, Truth }
import ./timeline { could_be, Timeline }

// `order` means that a chain of messages and same-computer steps leads from it to the event, which
// holds whatever any clock says. `clocks` means that uptimes and dates leave no other way.
pub type Reason = order | clocks

// The event at `at` came at least `lead_ms` earlier.
pub data Predecessor { at: Size, reason: Reason, lead_ms: Int }

// Only order can put one of two simultaneous events first.
spec fn Predecessor.is_true(self, reality: Reality, target: Size) -> Bool {
  @at < reality.of.size and target < reality.of.size and @lead_ms >= 0 and {
    lead = reality.of[target].happened - reality.of[@at].happened
    lead >= @lead_ms * 1_000_000 and (lead > 0 or @reason is :order)
  }
}

// Lists them from the nearest to the furthest. Those with the same lead are in the reverse of the
// timeline's order, so none is listed as nearer than one that it led to.
pub fn predecessors(timeline: Timeline, target: Size) -> List<Predecessor> {
  require target < timeline.events.size

  // If the evidence that's used is true, each came at least as much earlier as it says.
  claim every reality: Reality {
    if could_be(reality, timeline.events, timeline.dating) {
      every found in result { found.is_true(reality, target) }
    }
  }

  // Whatever the evidence, it lists every event from which a chain leads to the target, and those
  // are the only ones that it puts down to their order.
  claim every at in 0..timeline.events.size {
    timeline.causality.leads_to(at, target)
      == any found in result { found.at == at and found.reason is :order }
  }

  // Down the list, the leads never fall.
  claim every i in 1..result.size { result[i - 1].lead_ms <= result[i].lead_ms }

  is_cause = timeline.causality.causes_of(target)
  leads =
    leads_over(target, timeline.timing.links, timeline.dating.floors, timeline.dating.ceilings)
  prove every at in 0..timeline.events.size {
    if is_cause[at] { leads[at] is some(lead) and lead >= 0 }
  } by {
    causes_lead(at, target, target, timeline.causality, timeline.timing.links, leads)
  }

  latest_first = timeline.in_order().reversed().filter_map(at => {
    lead = try leads[at]
    if not is_cause[at] and lead <= 0 { return none }
    Predecessor {
      at,
      reason: if is_cause[at] { :order } else { :clocks },
      lead_ms: Int(lead / 1_000_000),
    }
  })

  prove every at in 0..timeline.events.size {
    if is_cause[at] {
      any found in latest_first { found.at == at and found.reason is :order }
    }
  }

  latest_first.sorted_by(found => found.lead_ms)
}

// Whatever comes before an event with a lead of 0 or more has such a lead too.
proof fn causes_lead(
  from: Int,
  to: Size,
  target: Size,
  causality: Causality,
  links: [Link],
  leads: [Nanos?],
) {
  require links_causes(links, causality.previous), links_causes(links, causality.sender)
  require network.carries_leads(links, target, leads)
  require to < causality.rank.size, to < leads.size, leads[to] is some(own) and own >= 0
  decreases causality.rank[to]
  claim if causality.leads_to(from, to) {
    0 <= from < leads.size and leads[from] is some(lead) and lead >= 0
  }

  if causality.previous[to] is some(before) {
    causes_lead(from, before, target, causality, links, leads)
  }

  if causality.sender[to] is some(send) { causes_lead(from, send, target, causality, links, leads) }
}

// For each point, the least time from it to `target`, if there is a least. Comparing spans isn't
// enough: two events may be uncertain by an hour, and yet be known to be a second apart.
fn leads_over(target: Size, links: [Link], floors: [Bound?], ceilings: [Bound?]) -> List<Nanos?> {
  claim result.size == ceilings.size
  claim if every link in links { network.carries_ceiling(link, ceilings) } {
    network.carries_leads(links, target, result)
  }

  claim every truth: Truth {
    if network.obeys(truth, links)
        and network.is_above(truth, floors)
        and network.is_below(truth, ceilings) {
      network.has_leads(truth, target, result)
    }
  }

  by_links = network.leads_over(target, ceilings.size, links)
  floor = floors[target]
  List.filled_by(ceilings.size, point => larger(by_links[point], gap(ceilings[point], floor)))
}

fn gap(ceiling: Bound?, floor: Bound?) -> Nanos? { (try floor).time - (try ceiling).time }

fn larger(a: Nanos?, b: Nanos?) -> Nanos? {
  if a is some(first) and b is some(second) { max(first, second) } else { a else b }
}
