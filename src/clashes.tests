import ./layout { Clash }
import ./worlds { garbled_events }

fn links_without(is_set_aside: fn(Size) -> Bool, events: [Event]) -> List<Link> {
  var layout = Layout(events)
  boots = List<Size>.filled_by(layout.boots.size, boot => boot).filter(boot => is_set_aside(boot))
  layout.set_aside([Clash { messages: [], boots }])
  layout.links(events, Causality(events))
}

// This many events take several windows, and are too many for the plain model.
test "whenever a sweep takes over, each clash is real, and just its boots are set aside" (
  seed: Int,
) {
  events = garbled_events(seed, 600)
  max_work = [0, 1_000_000, 2_000_000][seed.floor_mod(3)]
  Resolved { layout, links, .. } = resolve(events, Causality(events), max_work)
  named = layout.clashes.flat_map(clash => clash.boots)
  expect links == links_without(boot => named.has(boot), events)
  expect Set.of(named).size == named.size

  var work = 0
  for clash in layout.clashes {
    alone = links_without(boot => not clash.boots.has(boot), events)
    expect whole_search.schedule(layout.point_count(), alone, edit work) is :impossible(_)
  }
}
