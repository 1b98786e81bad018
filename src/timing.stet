// How far apart in time a cluster's events can be, once the uptimes that clash are set aside.
import ./causality { Causality }
import ./clashes
import ./event { Event }
import ./layout { allows_honest_timings, are_boots, Boot, Clash, links_causes }
import ./network { Link, Nanos }

// layout.stet says what the points are.
pub type Timing {
  pub readonly boots: List<Boot>,
  pub readonly clashes: List<Clash>,
  pub readonly links: List<Link>,
  pub readonly point_count: Size,

  // One time for each point that the links allow, counted from no particular date.
  pub readonly schedule: List<Nanos>,
}
  claim network.allows(@links, @schedule)

pub fn Timing.start_point(self, boot: Size) -> Size { @point_count - @boots.size + boot }

pub fn Timing.new(events: [Event], causality: Causality) -> Timing {
  proved require causality.describes(events)
  claim result.point_count == 2 * events.size + result.boots.size
    and are_boots(result.boots, events)
  claim allows_honest_timings(result.links, result.boots, events)
  claim links_causes(result.links, causality.previous)
  claim links_causes(result.links, causality.sender)

  clashes.Resolved { layout, links, schedule } = clashes.resolve(events, causality)
  Timing {
    boots: layout.boots,
    clashes: layout.clashes,
    links,
    point_count: layout.point_count(),
    schedule,
  }
}
