const point_count = 5

type Point = Int where 0 <= it < point_count
type Small = Int where -9 <= it <= 9

fn links_of(drawn: [(Point, Point, Small)]) -> List<Link> {
  drawn.map(((from, to, gap)) => Link { from, to, gap })
}

// The model: the largest total gap along any chain of links from each point to each other one.
fn longest_chains(links: [Link]) -> List<List<Int?>> {
  var longest = List.filled(point_count, List<Int?>.filled(point_count, none))
  for point in 0..point_count { longest[point][point] = 0 }
  for link in links {
    longest[link.from][link.to] = max(longest[link.from][link.to] else link.gap, link.gap)
  }

  for via in 0..point_count {
    for from in 0..point_count {
      for to in 0..point_count {
        total = (longest[from][via] else continue) + (longest[via][to] else continue)
        longest[from][to] = max(longest[from][to] else total, total)
      }
    }
  }

  longest
}

fn is_possible(links: [Link]) -> Bool {
  longest = longest_chains(links)
  every point in 0..point_count { longest[point][point] == 0 }
}

test "a bound is carried along the links, with its source" {
  // The second point is 7 to 9 after the first, and the third is after the second.
  links = links_of([(0, 1, 7), (1, 0, -9), (1, 2, 0)])
  known: List<Bound?> = [none, Bound { time: 100, source: 4 }, none]
  expect earliest(links, known).map(floor => floor?.time) == [some(91), some(100), some(100)]
  expect latest(links, known).map(ceiling => ceiling?.time) == [some(93), some(100), none]
  expect earliest(links, known).all(floor => floor?.source == 4)
  trails = Trails(earliest(links, known), latest(links, known))
  expect trail(trails.of_floors, 2) == [2, 1] and trail(trails.of_ceilings, 1) == [1]
}

test "the bounds are the tightest that follow" (
  drawn: List<(Point, Point, Small)>,
  given: [Small?; 5],
) {
  var links = List<Link>()
  for link in links_of(drawn) {
    if is_possible(links + [link]) { links.push(link) }
  }

  known = List<Bound?>.filled_by(point_count, i => given[i].map(time => Bound { time, source: i }))
  (floors, ceilings, longest) =
    (earliest(links, known), latest(links, known), longest_chains(links))
  for point in 0..point_count {
    others = List.filled_by(point_count, other => other)
    highest = others.filter_map(other => (try given[other]) + (try longest[other][point])).max()
    lowest = others.filter_map(other => (try given[other]) - (try longest[point][other])).min()
    expect floors[point].map(floor => Int(floor.time)) == highest
    expect ceilings[point].map(ceiling => Int(ceiling.time)) == lowest
  }
}

test "impossible loops are found exactly when there are some" (drawn: List<(Point, Point, Small)>) {
  links = links_of(drawn)
  var work = 0
  check_loops(
    links,
    if schedule(point_count, links, edit work) is :impossible(found) { copy found } else { [] },
  )
}

test "they're found from any floors, again and again as links are removed" (
  drawn: List<(Point, Point, Small)>,
  given: [Small; 5],
) {
  var floors = List<Bound?>.filled_by(point_count, i => Bound { time: given[i], source: 0 })
  var work = 0
  for removed in 0..drawn.size {
    links = links_of(drawn[removed..])
    check_loops(links, find_loops(edit floors, links, edit work))
  }
}

test "plain Ints raise the same floors from the same points, even if they overflow" (
  drawn: List<(Point, Point, Small)>,
  is_huge: Bool,
) {
  scale = if is_huge { 1_000_000_000_000_000_000 } else { 1 }
  links = links_of(drawn).map(link => Link { ..link, gap: link.gap * scale })
  var floors = List<Bound?>.filled(point_count, Bound { time: 0, source: 0 })
  var work = raise_by_stretches(edit floors, links)
  expect raised_from_zero(point_count, links, edit work) == floors
}

fn check_loops(links: [Link], loops: [List<Size>]) {
  expect loops.is_empty() == is_possible(links)
  for found in loops {
    var total = 0
    for i, from in found {
      joining = links.filter(link => link.from == from and link.to == found[(i + 1) % found.size])
      total += joining.map(link => link.gap).max() else panic("no link joins these points")
    }

    expect total > 0
  }
}

test "the agenda alone settles links that can all hold, and ends on those that can't" (
  drawn: List<(Point, Point, Small)>,
  given: [Small?; 5],
) {
  known = List<Bound?>.filled_by(point_count, i => given[i].map(time => Bound { time, source: i }))
  var links = List<Link>()
  for link in links_of(drawn) {
    var floors = copy known
    _ = raise_by_agenda(edit floors, links + [link])
    if not is_possible(links + [link]) { continue }
    links.push(link)
    expect floors.map(floor => floor?.time) == earliest(links, known).map(floor => floor?.time)
  }
}
