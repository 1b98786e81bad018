// Holds the times that the owner has stated against each other, and then each clock against those
// that are left. The vote between clocks comes afterwards.
import ./dating { are_true, Dating, is_possible, Witness }
import ./event { Event, StatedTime }
import ./network { Nanos, Trails, Truth }
import ./timing { Timing }

// What's said of the event at `from` puts the one at `to` later than what's said of that allows.
pub data Miss { from: Size, to: Size, by_nanos: Nanos }

// The ids of two rulings that can't both be true, in the order of their events in `miss`.
pub data Dispute { first: Text, second: Text, miss: Miss }

// A clock, and how it misses the stated time that it misses by the most.
pub data Overruling { clock: Witness, miss: Miss }

pub data Hearing {
  upheld: List<StatedTime> = [],
  disputes: List<Dispute> = [],
  dispute_trails: Trails = Trails {},
  overrulings: List<Overruling> = [],
  overruling_trails: Trails = Trails {},
}

pub spec fn Hearing.reports(self, ruling: Text) -> Bool { are_about(@disputes, ruling) }

spec fn are_about(disputes: [Dispute], ruling: Text) -> Bool {
  any dispute in disputes { dispute.first == ruling or dispute.second == ruling }
}

pub fn Hearing.new(stated: [StatedTime], events: [Event], timing: Timing) -> Hearing {
  claim every each in stated { result.upheld.has(each) or result.reports(each.ruling) }

  // Stated times and clocks that could all be right are all used, and none is reported.
  claim every truth: Truth {
    if is_possible(truth, events, timing, Set()) and are_true(truth, stated) {
      result.upheld == stated and result.disputes.is_empty() and result.overrulings.is_empty()
    }
  }

  if stated.is_empty() { return Hearing {} }
  var bounds = Dating.by_stated_times(stated, timing)
  (disputes, dispute_trails) = (find_disputes(bounds), Trails(bounds.floors, bounds.ceilings))
  if not disputes.is_empty() {
    named = rulings_in(disputes)
    bounds = Dating.by_stated_times(stated.filter(each => not named.has(each.ruling)), timing)
  }

  Hearing {
    upheld: bounds.stated,
    disputes,
    dispute_trails,
    overrulings: find_overrulings(bounds, events),
    overruling_trails: Trails(bounds.floors, bounds.ceilings),
  }
}

// The rulings that a hearing would set aside.
pub fn disputed(stated: [StatedTime], timing: Timing) -> Set<Text> {
  rulings_in(find_disputes(Dating.by_stated_times(stated, timing)))
}

fn rulings_in(disputes: [Dispute]) -> Set<Text> {
  claim every ruling: Text {
    if result.has(ruling) { are_about(disputes, ruling) }
  }

  var named = Set<Text>()
  for dispute in disputes {
    named.add(dispute.first)
    named.add(dispute.second)
  }

  named
}

// Pairs each stated time with the one that it's most too late for, and most too early for.
fn find_disputes(bounds: Dating) -> List<Dispute> {
  claim every truth: Truth {
    if bounds.agrees_with(truth, []) and are_true(truth, bounds.stated) { result.is_empty() }
  }

  var found = Set<Dispute>()
  for each in bounds.stated {
    (low, high) = dating.range_around(each.time, each.error_ms)
    if too_late(bounds, each.at, low) is some((other, miss)) {
      found.add(Dispute { first: each.ruling, second: bounds.stated[other].ruling, miss })
    }

    if too_early(bounds, each.at, high) is some((other, miss)) {
      found.add(Dispute { first: bounds.stated[other].ruling, second: each.ruling, miss })
    }
  }

  found.keys()
}

// The stated times agree with each other by now, so no check is both too late and too early.
fn find_overrulings(bounds: Dating, events: [Event]) -> List<Overruling> {
  claim every truth: Truth {
    if bounds.agrees_with(truth, events) { result.is_empty() }
  }

  var found = List<Overruling>(), worst_posting: Miss? = none
  for at, each in events {
    if each.posted_by is some(posted)
        and too_early(bounds, at, dating.nanos_of(posted)) is some((_, miss))
        and miss.by_nanos > (worst_posting?.by_nanos else 0) {
      worst_posting = miss
    }

    (low, high) = dating.checked_range(each) else continue
    if (too_late(bounds, at, low) else too_early(bounds, at, high)) is some((_, miss)) {
      found.push(Overruling { clock: :check(at), miss })
    }
  }

  if worst_posting is some(miss) { found.push(Overruling { clock: :service, miss }) }
  found
}

// If the event at `at` can't be as late as `time`, returns the position of the stated time that
// this misses by the most, and how.
fn too_late(bounds: Dating, at: Size, time: Nanos) -> (Size, Miss)? {
  ceiling = try bounds.ceilings[at]
  if time <= ceiling.time { return none }
  to = bounds.stated[ceiling.source].at
  (ceiling.source, Miss { from: at, to, by_nanos: time - ceiling.time })
}

fn too_early(bounds: Dating, at: Size, time: Nanos) -> (Size, Miss)? {
  floor = try bounds.floors[at]
  if time >= floor.time { return none }
  from = bounds.stated[floor.source].at
  (floor.source, Miss { from, to: at, by_nanos: floor.time - time })
}
