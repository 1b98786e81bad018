import ./samples { exactly, ms, on }

fn between(earliest: Int, latest: Int) -> Span {
  Span { earliest: ms(earliest), latest: ms(latest) }
}

fn silent(from: Int, to: Int) -> Outage {
  Outage { last: 0, last_heard: between(from, from), came_up: between(to, to) }
}

test "an outage runs from a boot's last event to the next boot's start" {
  outages = all_in(Timeline([
    on("a", 1, 100, exactly(1_000)),
    on("a", 1, 300),
    on("a", 3, 500, exactly(9_000)),
    on("a", 4, 50),
    on("b", 5, 10),
  ]))
  expect outages.map(outage => outage.last) == [1, 2]
  expect outages[0].came_up == between(8_499, 8_500)
  expect outages[0].silence_ms() == Silence { at_least: 7_298, at_most: 7_301 }
  expect outages[1].silence_ms() == Silence { at_least: 0, at_most: none }
  expect total_silence_ms(outages) == Silence { at_least: 7_298, at_most: none }
}

test "outages with loose bounds don't add up to more time than there was" {
  vague = Outage { last: 0, last_heard: between(0, 100), came_up: between(0, 100) }
  expect total_silence_ms([vague, vague]) == Silence { at_least: 0, at_most: 100 }
  expect total_silence_ms([silent(0, 10), silent(50, 70)]) == Silence { at_least: 30, at_most: 30 }
  expect total_silence_ms([]) == Silence { at_least: 0, at_most: 0 }
}

test "a power cut is listed once, for the time that all its computers share" {
  (cut, ever) = ([silent(10, 90), silent(20, 70), silent(30, 80)], Range { from: none, to: none })
  expect shared_windows(cut, ever) == [Window { from: ms(30), to: ms(70) }]
  expect shared_windows([silent(0, 10), silent(10, 20)], ever).is_empty()
  expect shared_windows([silent(0, 99), silent(10, 20), silent(30, 40)], ever).size == 2
}

test "an outage that only touches a range takes no part in it" {
  outages = [silent(0, 99), silent(5, 90), silent(10, 20), silent(30, 40)]
  expect shared_windows(outages, Range { from: ms(20), to: ms(30) })
    == [Window { from: ms(5), to: ms(90) }]
}

test "an outage that's definitely inside a range overlaps it, even if it may end as that starts" {
  vague = Outage { last: 0, last_heard: between(10, 19), came_up: between(10, 19) }
  expect vague.definitely_overlaps(Range { from: ms(10), to: ms(20) })
  expect not vague.definitely_overlaps(Range { from: ms(11), to: ms(20) })
  expect not vague.definitely_overlaps(Range { from: ms(10), to: ms(19) })
}

test "an outage can definitely overlap a range, though no one time was certainly in it" {
  vague = Outage { last: 0, last_heard: between(0, 60), came_up: between(40, 100) }
  expect vague.certain_window() is none
  expect vague.definitely_overlaps(Range { from: ms(39), to: ms(61) })
}
