import ./chains { check_loops, links_of, Point, point_count, Small }

test "impossible loops are found from any floors, again and again as links are removed" (
  drawn: List<(Point, Point, Small)>,
  given: [Small; 5],
) {
  var floors = List<Bound?>.filled_by(point_count, i => Bound { time: given[i], source: 0 })
  var work = 0
  for removed in 0..drawn.size {
    links = links_of(drawn[removed..])
    check_loops(links, loops_from(edit floors, links, edit work))
  }
}
