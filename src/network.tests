import ./chains { is_possible, links_of, longest_chains, Point, point_count, Small }

test "a bound is carried along the links, with its source" {
  // The second point is 7 to 9 after the first, and the third is after the second.
  links = links_of([(0, 1, 7), (1, 0, -9), (1, 2, 0)])
  known: List<Bound?> = [none, Bound { time: 100, source: 4 }, none]
  expect earliest(links, known).map(floor => floor?.time) == [some(91), some(100), some(100)]
  expect latest(links, known).map(ceiling => ceiling?.time) == [some(93), some(100), none]
  expect earliest(links, known).all(floor => floor?.source == 4)
  trails = Trails(earliest(links, known), latest(links, known))
  expect trail(trails.of_floors, 2) == [2, 1] and trail(trails.of_ceilings, 1) == [1]
}

test "the bounds are the tightest that follow" (
  drawn: List<(Point, Point, Small)>,
  given: [Small?; 5],
) {
  var links = List<Link>()
  for link in links_of(drawn) {
    if is_possible(links + [link]) { links.push(link) }
  }

  known = List<Bound?>.filled_by(point_count, i => given[i].map(time => Bound { time, source: i }))
  (floors, ceilings, longest) =
    (earliest(links, known), latest(links, known), longest_chains(links))
  for point in 0..point_count {
    others = List.filled_by(point_count, other => other)
    highest = others.filter_map(other => (try given[other]) + (try longest[other][point])).max()
    lowest = others.filter_map(other => (try given[other]) - (try longest[point][other])).min()
    expect floors[point].map(floor => Int(floor.time)) == highest
    expect ceilings[point].map(ceiling => Int(ceiling.time)) == lowest
  }
}

test "the agenda alone settles links that can all hold, and ends on those that can't" (
  drawn: List<(Point, Point, Small)>,
  given: [Small?; 5],
) {
  known = List<Bound?>.filled_by(point_count, i => given[i].map(time => Bound { time, source: i }))
  var links = List<Link>()
  for link in links_of(drawn) {
    var floors = copy known
    _ = raise_by_agenda(edit floors, links + [link])
    if not is_possible(links + [link]) { continue }
    links.push(link)
    expect floors.map(floor => floor?.time) == earliest(links, known).map(floor => floor?.time)
  }
}
