// Holds the times that the owner has stated against each other, and then each clock against those
// that are left. The vote between clocks comes afterwards.
import ./dating { are_true, Dating, is_possible, Miss, Source }
import ./event { Event, StatedTime }
import ./network { Trails, Truth }
import ./timing { Timing }

// The ids of two rulings that can't both be true, with the late one of `miss` first.
pub data Dispute { first: Text, second: Text, miss: Miss }

pub data Hearing {
  upheld: List<StatedTime> = [],
  disputes: List<Dispute> = [],
  dispute_trails: Trails = Trails {},

  // Each is between a clock and the stated time that it misses by the most.
  overrulings: List<Miss> = [],
  overruling_trails: Trails = Trails {},
}

pub spec fn Hearing.reports(self, ruling: Text) -> Bool { are_about(@disputes, ruling) }

spec fn are_about(disputes: [Dispute], ruling: Text) -> Bool {
  any dispute in disputes { dispute.first == ruling or dispute.second == ruling }
}

pub fn Hearing.new(stated: [StatedTime], events: [Event], timing: Timing) -> Hearing {
  claim every each in stated { result.upheld.has(each) or result.reports(each.ruling) }

  // Stated times and clocks that could all be right are all used, and none is reported.
  claim every truth: Truth {
    if is_possible(truth, events, timing, Set()) and are_true(truth, stated) {
      result.upheld == stated and result.disputes.is_empty() and result.overrulings.is_empty()
    }
  }

  if stated.is_empty() { return Hearing {} }
  var bounds = Dating.by_stated_times(stated, timing)
  (disputes, dispute_trails) = (find_disputes(bounds), Trails(bounds.floors, bounds.ceilings))
  if not disputes.is_empty() {
    named = rulings_in(disputes)
    bounds = Dating.by_stated_times(stated.filter(each => not named.has(each.ruling)), timing)
  }

  Hearing {
    upheld: bounds.stated,
    disputes,
    dispute_trails,
    overrulings: find_overrulings(bounds, events),
    overruling_trails: Trails(bounds.floors, bounds.ceilings),
  }
}

// The rulings that a hearing would set aside.
pub fn disputed(stated: [StatedTime], timing: Timing) -> Set<Text> {
  rulings_in(find_disputes(Dating.by_stated_times(stated, timing)))
}

fn rulings_in(disputes: [Dispute]) -> Set<Text> {
  claim every ruling: Text {
    if result.has(ruling) { are_about(disputes, ruling) }
  }

  var named = Set<Text>()
  for dispute in disputes {
    named.add(dispute.first)
    named.add(dispute.second)
  }

  named
}

// Pairs each stated time with the one that it's most too late for, and most too early for.
fn find_disputes(bounds: Dating) -> List<Dispute> {
  claim every truth: Truth {
    if bounds.agrees_with(truth, []) and are_true(truth, bounds.stated) { result.is_empty() }
  }

  var found = Set<Dispute>()
  for number, each in bounds.stated {
    (low, high) = dating.range_around(each.time, each.error_ms)
    for miss in bounds.misses_of(Source.stated(each.at, number), low, high) {
      (first, second) = (ruling_of(miss.late, bounds), ruling_of(miss.early, bounds))
      found.add(Dispute { first, second, miss })
    }
  }

  found.keys()
}

fn ruling_of(source: Source, bounds: Dating) -> Str {
  :stated(number) = source.kind else panic("only stated times gave these bounds")
  bounds.stated[number].ruling
}

// The stated times agree with each other by now, so no check is both too late and too early.
fn find_overrulings(bounds: Dating, events: [Event]) -> List<Miss> {
  claim every truth: Truth {
    if bounds.agrees_with(truth, events) { result.is_empty() }
  }

  var found = List<Miss>()
  for at in 0..events.size { found.append(bounds.misses_of_check(at, events)) }
  if bounds.worst_posting(events) is some(miss) { found.push(miss) }
  found
}
