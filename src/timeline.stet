// Gives every event of a cluster its earliest and latest time, and lists the events in order.
import ./causality { Causality }
import ./dating { Dating, is_possible, Miss }
import ./event { Event, EventId, StatedTime }
import ./guess
import ./hearing { Dispute, Hearing }
import ./honesty { Reality }
import ./layout { are_boots, Clash, links_causes, truth_of }
import ./network { Nanos, Trails }
import ./span { Span }
import ./timing { Timing }

// An event is named by its position in `events`.
pub type Timeline {
  pub readonly events: List<Event>,
  pub readonly causality: Causality,
  pub readonly timing: Timing,
  pub readonly hearing: Hearing,
  pub readonly dating: Dating,
  pub readonly spans: List<Span>,
  guesses: List<Moment?>,
}
  claim @spans.size == @events.size and @causality.describes(@events)

  // A message is never shown as received before it was sent.
  claim every receipt in 0..@events.size {
    every send in 0..@events.size {
      if event.is_first_send(@events, send, receipt) and not @causality.is_disputed[receipt] {
        @spans[send].is_no_later_than(@spans[receipt])
      }
    }
  }

  // A computer's events keep their order.
  claim every at in 1..@events.size {
    if @events[at - 1].id.computer == @events[at].id.computer {
      @spans[at - 1].is_no_later_than(@spans[at])
    }
  }

  // An event's guess is halfway between its bounds if it has both, and is never outside them.
  claim @guesses.size == @events.size and every at in 0..@events.size {
    guess.is_by_rule(@guesses[at], @spans[at]) and guess.is_inside(@guesses[at], @spans[at])
  }

  // The guesses keep messages and each computer's events in order too.
  claim every from in 0..@events.size {
    every to in 0..@events.size {
      if @causality.leads_to(from, to) { guess.are_in_order(@guesses[from], @guesses[to]) }
    }
  }

  // If the evidence that's used is true, each event happened within its span.
  claim every reality: Reality {
    if could_be(reality, @events, @dating) {
      every at in 0..@events.size { @spans[at].has(reality.of[at].happened) }
    }
  }

  // The same goes for the links and the bounds of every point, from which other answers are made.
  claim every reality: Reality {
    if could_be(reality, @events, @dating) {
      @dating.bounds(truth_of(reality, @timing.boots), @timing)
    }
  }

  claim @timing.point_count == 2 * @events.size + @timing.boots.size and @dating.follows(@timing)
  claim are_boots(@timing.boots, @events)
  claim links_causes(@timing.links, @causality.previous)
    and links_causes(@timing.links, @causality.sender)

// Whether the uptimes and messages are true, and so is each clock and stated time that's used.
pub spec fn could_be(reality: Reality, events: [Event], dating: Dating) -> Bool {
  honesty.counters_are_true(reality, events)
    and honesty.statements_are_true(reality, dating.stated)
    and every at: Size {
      if at < events.size {
        happened = reality.of[at].happened
        (dating.set_aside.has(:check(at)) or honesty.check_is_true(events[at], happened))
          and (dating.set_aside.has(:service) or honesty.posting_is_true(events[at], happened))
      }
    }
}

// `events` has to be in order (see `event.is_in_order`).
pub fn Timeline.new(take events: List<Event>, stated: [StatedTime] = []) -> Timeline {
  claim result.events == old events

  // If the computers, the service and the owner told the truth, no time is reported or set aside.
  claim every reality: Reality {
    if honesty.is_honest(reality, old events) and honesty.statements_are_true(reality, stated) {
      result.dating.disagreements.is_empty()
        and result.dating.set_aside.is_empty()
        and result.hearing.disputes.is_empty()
        and result.hearing.overrulings.is_empty()
    }
  }

  // An event's bounds lie within the time that's stated for it, unless that ruling is reported.
  claim every each in stated {
    if each.at < result.events.size and not result.hearing.reports(each.ruling) {
      result.spans[each.at].is_within(each.time, each.error_ms)
    }
  }

  // allow(slow-guard): one pass over the events is little beside the rest.
  causality = Causality(events)
  timing = Timing(events, causality)
  hearing = Hearing(stated, events, timing)
  overruled = Set.of(hearing.overrulings.flat_map(miss => miss.witnesses()))
  dating = Dating(events, timing, hearing.upheld, overruled)
  spans = List.filled_by(
    causality.rank.size,
    at => Span.of_bounds(dating.floors[at], dating.ceilings[at]),
  )
  prove every reality: Reality {
    if could_be(reality, events, dating) {
      is_possible(truth_of(reality, timing.boots), events, timing, dating.set_aside)
    }
  }

  guesses = guess.best_guesses(spans, causality)
  Timeline { events, causality, timing, hearing, dating, spans, guesses }
}

// A guess isn't evidence, so package.stet keeps this to the code that shows an event.
pub fn Timeline.best_guess(self, at: Size) -> Moment? { @guesses[at] }

pub fn Timeline.find(self, id: EventId) -> Size? { @events.find_where(each => each.id == id) }

// Evidence that can't all be true, as the step that found it recorded it.
pub type Finding =
  | message_loop([Size])
  | clash(read Clash)
  | dispute(read Dispute)
  | overruling(read Miss)
  | disagreement(read Miss)

// They're in the order that their evidence is set aside.
pub fn Timeline.findings(self) -> List<Finding> {
  var all = List<Finding>()
  for events in @causality.loops { all.push(:message_loop(events)) }
  for clash in @timing.clashes { all.push(:clash(clash)) }
  for dispute in @hearing.disputes { all.push(:dispute(dispute)) }
  for miss in @hearing.overrulings { all.push(:overruling(miss)) }
  for miss in @dating.disagreements { all.push(:disagreement(miss)) }
  all
}

pub fn Timeline.contradiction_count(self) -> Int { @findings().size }

// The two events that disagree, and then the sends and receipts that connect them.
pub fn Timeline.events_involved(self, first: Size, second: Size, trails: Trails) -> List<Size> {
  var involved = Set.of([first, second])
  chain = trails.chain(first, second)
  for i in 1..chain.size {
    (from, to) = (chain[i - 1], chain[i])
    if to < @events.size and @causality.sender[to] == from { involved.extend([from, to]) }
  }

  involved.keys()
}

// Lists every event by its latest time, and then by its earliest. Where spans overlap, that's one
// of several orders that they could have happened in.
pub fn Timeline.in_order(self) -> List<Size> {
  claim is_permutation(result, range_list(0, @events.size))

  // No event is listed before the send that it received, or its computer's previous event.
  claim every i in 0..result.size {
    every j in i + 1..result.size { not @must_precede(result[j], result[i]) }
  }

  prove every first in 0..@events.size {
    every second in 0..@events.size {
      if @must_precede(first, second) { @sort_key(first) < @sort_key(second) }
    }
  }

  List<Size>.filled_by(@spans.size, at => at).sorted_by(at => @sort_key(at))
}

spec fn Timeline.must_precede(self, first: Int, second: Int) -> Bool {
  0 <= first < @events.size
    and 0 <= second < @events.size
    and ((event.is_first_send(@events, first, second) and not @causality.is_disputed[second])
      or (second == first + 1 and @events[first].id.computer == @events[second].id.computer))
}

// Two events may have the same span, because it's rounded or they have no date, and still be known
// to be in one order. So the key goes on to what the clocks say, then the uptimes, then the causes.
pub fn Timeline.sort_key(self, at: Size) -> (Int, Int, Nanos, Nanos, Int) {
  (
    @spans[at].latest?.micros() else Int.max_value(),
    @spans[at].earliest?.micros() else Int.min_value(),
    @dating.ceilings[at]?.time else Nanos.max_value(),
    @timing.schedule[at],
    @causality.rank[at],
  )
}
