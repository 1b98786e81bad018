import ./samples { on }

test "a receipt is paired with the first send of its message by the computer that it names" {
  causality = Causality([
    on("a", 1, 10, :received("c", "hi")),
    on("a", 1, 20, :received("c", "never sent")),
    on("b", 1, 10, :sent("hi")),
    on("c", 1, 10, :sent("hi")),
    on("c", 2, 5, :sent("hi")),
  ])
  expect causality.sender == [some(3), none, none, none, none]
  expect causality.previous == [none, some(0), none, none, some(3)]
  expect causality.causes_of(1) == [true, false, false, true, false]
  expect causality.loops.is_empty()
}

test "messages that each arrive before the other is sent are disputed, and no others are" {
  causality = Causality([
    on("a", 1, 10, :received("b", "pong")),
    on("a", 1, 15),
    on("a", 1, 20, :sent("ping")),
    on("b", 1, 10, :received("a", "ping")),
    on("b", 1, 20, :sent("pong")),
    on("c", 1, 10, :received("a", "ping")),
  ])
  expect causality.loops == [[0, 2, 3, 4]]
  expect causality.is_disputed == [true, false, false, true, false, false]
  expect causality.sender == [none, none, none, none, none, some(2)]
}

test "a computer may send to itself, but can't receive the message in an earlier boot" {
  expect Causality([on("a", 1, 1, :sent("m")), on("a", 2, 1, :received("a", "m"))]).loops == []
  expect Causality([on("a", 1, 1, :received("a", "m")), on("a", 2, 1, :sent("m"))]).loops
    == [[0, 1]]
}

expect Causality([]).order.is_empty()
