import ./chains { check_loops, links_of, Point, point_count, Small }
import ./model { Model }
import ./worlds { garbled_events }

test "impossible loops are found from any floors, again and again as links are removed" (
  drawn: List<(Point, Point, Small)>,
  given: [Small; 5],
) {
  var floors = List<Bound?>.filled_by(point_count, i => Bound { time: given[i], source: 0 })
  var work = 0
  for removed in 0..drawn.size {
    links = links_of(drawn[removed..])
    check_loops(links, loops_from(edit floors, links, edit work))
  }
}

// By the plain model, whether the messages fit the uptimes of just the boots that `is_used`
// picks.
fn fits(events: [Event], is_used: fn(Size) -> Bool) -> Bool {
  var left_out = Set<Text>()
  for at, is_disputed in Causality(events).is_disputed {
    if is_disputed { left_out.add("receipt {events[at].id}") }
  }

  for number, boot in Layout(events).boots {
    id = events[boot.first].id
    if not is_used(number) { left_out.add("uptimes of {id.computer}:{id.boot}") }
  }

  Model.of(events, left_out) is not none
}

test "a sweep sets uptimes aside only if they can't be true, and leaves none that can't" (
  seed: Int,
) {
  events = garbled_events(seed, 30)
  clashes = set_aside_clashes(Layout(events), events, Causality(events)).layout.clashes
  for clash in clashes { expect not fits(events, boot => clash.boots.has(boot)) }
  expect fits(events, boot => not clashes.any(clash => clash.boots.has(boot)))
}
