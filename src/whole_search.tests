import ./chains { check_loops, links_of, Point, point_count, Small }

test "impossible loops are found exactly when there are some" (drawn: List<(Point, Point, Small)>) {
  links = links_of(drawn)
  var work = 0
  check_loops(
    links,
    if schedule(point_count, links, edit work) is :impossible(found) { copy found } else { [] },
  )
}

test "plain Ints raise the same floors from the same points, even if they overflow" (
  drawn: List<(Point, Point, Small)>,
  is_huge: Bool,
) {
  scale = if is_huge { 1_000_000_000_000_000_000 } else { 1 }
  links = links_of(drawn).map(link => Link { ..link, gap: link.gap * scale })
  var floors = List<Bound?>.filled(point_count, Bound { time: 0, source: 0 })
  var work = raise_by_stretches(edit floors, links)
  expect raised_from_zero(point_count, links, edit work) == floors
}
