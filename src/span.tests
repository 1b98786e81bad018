type Small = Int where 0 <= it <= 4

fn moment(ms: Small?) -> Moment? { ms.map(n => Moment.from_ms(n)) }

fn all_ends() -> List<Small?> { [none, 0, 1, 2, 3, 4] }

test "a span is possibly inside exactly when some of it is and some isn't" {
  (earliest, latest, from, to) =
    (each(all_ends()), each(all_ends()), each(all_ends()), each(all_ends()))
  if (earliest else -1) > (latest else 5) or (from else -1) >= (to else 6) { return }

  var inside = 0, outside = 0
  for time in (earliest else -1)..=(latest else 5) {
    if (from else -1) <= time < (to else 6) { inside += 1 } else { outside += 1 }
  }

  expected: Inside = if inside == 0 { :no } else if outside == 0 { :definitely } else { :possibly }
  span = Span { earliest: moment(earliest), latest: moment(latest) }
  expect span.inside(Range { from: moment(from), to: moment(to) }) == expected
}

test "a bound that's beyond the years that can be written, on its own side, is dropped" {
  (first, last) = (i128(first_ms) * 1_000_000, i128(last_ms) * 1_000_000)
  widest = Span.of_bounds(Bound { time: first, source: 0 }, Bound { time: last, source: 0 })
  expect json.encode(widest)
    == `{"earliest":"0000-01-01T00:00:00.000Z","latest":"9999-12-31T23:59:59.999Z"}`
  expect Span.of_bounds(Bound { time: first - 1, source: 0 }, Bound { time: last + 1, source: 0 })
    == Span { earliest: none, latest: none }
}
