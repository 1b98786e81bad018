import ./samples { exactly, on }

fn distrusted_by(verdict: Verdict) -> List<Size> {
  var events: List<Event> = [
    on("a", 0, 0, exactly(0)),
    on("a", 1, 0, exactly(0)),
    on("a", 1, 1, :received("a-", "x")),
    on("a", 1, 2, exactly(0)),
    on("a", 3, 0, exactly(0)),
    on("a-", 1, 0, exactly(0)),
  ]
  apply_distrust([verdict, verdict], edit events)
  expect events.all(each => (each.kind is :log) == (each.distrusted is not none))
  List<Size>.filled_by(events.size, at => at).filter(at => events[at].distrusted is not none)
}

test "distrusting a clock erases the checks of just that computer or boot" {
  expect distrusted_by(:distrust_clock("a", none)) == [0, 1, 3, 4]
  expect distrusted_by(:distrust_clock("a", 0)) == [0]
  expect distrusted_by(:distrust_clock("a", 1)) == [1, 3]
  expect distrusted_by(:distrust_clock("a", each(2, 4))) == []
  expect distrusted_by(:distrust_clock("b", none)) == []
}

test "distrusting an event erases just that check or receipt" {
  expect distrusted_by(:distrust_event(on("a", 1, 0).id)) == [1]
  expect distrusted_by(:distrust_event(on("a", 1, 1).id)) == [2]
}
