type Small = Int where 0 <= it <= 4

fn moment(ms: Small?) -> Moment? { ms.map(n => Moment.from_ms(n)) }

fn all_ends() -> List<Small?> { [none, 0, 1, 2, 3, 4] }

test "a span is possibly inside exactly when some of it is and some isn't" {
  (earliest, latest, from, to) =
    (each(all_ends()), each(all_ends()), each(all_ends()), each(all_ends()))
  if (earliest else -1) > (latest else 5) or (from else -1) >= (to else 6) { return }

  var inside = 0, outside = 0
  for time in (earliest else -1)..=(latest else 5) {
    if (from else -1) <= time < (to else 6) { inside += 1 } else { outside += 1 }
  }

  expected: Inside = if inside == 0 { :no } else if outside == 0 { :definitely } else { :possibly }
  span = Span { earliest: moment(earliest), latest: moment(latest) }
  expect span.inside(Range { from: moment(from), to: moment(to) }) == expected
}
