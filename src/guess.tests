import ./event { Event }
import ./samples { ms, on }

// An earliest and a latest time, in milliseconds since 1970.
type Ends = (Int?, Int?)

fn guesses_for(events: [Event], bounds: [Ends]) -> List<Int?> {
  spans = bounds.map(((low, high)) => Span { earliest: low.map(ms), latest: high.map(ms) })
  best_guesses(spans, Causality(events)).map(guess => guess?.ms())
}

fn on_one_computer(bounds: [Ends]) -> List<Int?> {
  guesses_for(List.filled_by(bounds.size, boot => on("a", boot, 0)), bounds)
}

fn of_message(send: Ends, receipt: Ends) -> List<Int?> {
  guesses_for([on("a", 1, 0, :sent("x")), on("b", 1, 0, :received("a", "x"))], [send, receipt])
}

test "a guess is halfway between two bounds, or the millisecond before, even before 1970" {
  expect on_one_computer([(-8, -5), (-1, 0), (3, 3), (4, 7), (4, 8)]) == [-7, -1, 3, 5, 6]
}

test "a guess is an event's only bound, and there's none without a bound" {
  expect on_one_computer([(none, 4), (none, none), (5, none)]) == [4, none, 5]
  expect on_one_computer([]) == []
}

test "a guess leaves its only bound rather than show a receipt before its send" {
  expect of_message((none, 10), (0, 10)) == [5, 5]
  expect of_message((0, 10), (0, none)) == [5, 5]
  expect of_message((none, 10), (0, none)) == [10, 10]
}

test "just the guesses that would put a computer's events out of order leave their bounds" {
  expect on_one_computer([(none, 4), (none, 6), (none, 8), (0, 10), (2, none), (7, none)])
    == [4, 5, 5, 5, 5, 7]
}

test "guesses keep their order across an event that has none" {
  expect on_one_computer([(none, 10), (none, none), (0, none)]) == [10, none, 10]
}

test "a guess doesn't move for a clash that's settled by a move that another has to make" {
  events: List<Event> = [
    on("a", 1, 0, :sent("x")),
    on("a", 2, 0),
    on("b", 1, 0, :received("a", "x")),
  ]
  expect guesses_for(events, [(none, 10), (0, 10), (7, none)]) == [5, 5, 7]
}
