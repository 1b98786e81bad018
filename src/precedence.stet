// What definitely happened before a given event.
import ./network { Bound, Link, Nanos, Truth }
import ./timeline { Timeline }

// `order` means that a chain of messages and same-computer steps leads from it to the event, which
// holds whatever any clock says. `clocks` means that uptimes and dates leave no other way.
pub type Reason = order | clocks

// The event at `at` came at least `lead_ms` earlier.
pub data Predecessor { at: Size, reason: Reason, lead_ms: Int }

// Lists them from the nearest to the furthest.
pub fn predecessors(timeline: Timeline, target: Size) -> List<Predecessor> {
  is_cause = timeline.causality.causes_of(target)
  leads =
    leads_over(target, timeline.timing.links, timeline.dating.floors, timeline.dating.ceilings)
  timeline.in_order().reversed().filter_map(at => {
    lead = try leads[at]
    if not is_cause[at] and lead <= 0 { return none }
    Predecessor {
      at,
      reason: if is_cause[at] { :order } else { :clocks },
      lead_ms: Int(lead / 1_000_000),
    }
  })
}

// For each point, the least time from it to `target`, if there is a least. Comparing spans isn't
// enough: two events may be uncertain by an hour, and yet be known to be a second apart.
fn leads_over(target: Size, links: [Link], floors: [Bound?], ceilings: [Bound?]) -> List<Nanos?> {
  claim every truth: Truth {
    if network.obeys(truth, links)
        and network.is_above(truth, floors)
        and network.is_below(truth, ceilings) {
      network.has_leads(truth, target, result)
    }
  }

  by_links = network.leads_over(target, ceilings.size, links)
  floor = floors[target]
  List.filled_by(ceilings.size, point => larger(by_links[point], gap(ceilings[point], floor)))
}

fn gap(ceiling: Bound?, floor: Bound?) -> Nanos? { (try floor).time - (try ceiling).time }

fn larger(a: Nanos?, b: Nanos?) -> Nanos? {
  if a is some(first) and b is some(second) { max(first, second) } else { a else b }
}
