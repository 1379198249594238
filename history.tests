fn rating_through(pairs: [(Amount, Amount)], places: Places) -> Rating {
  Rating.new(pairs.map(((stage, flow)) => Point { stage, flow }), places)
}

fn rating_a() -> Rating { rating_through([(0.2, 0), (1, 2), (2, 12), (3, 30)], 2) }

fn on_a(start: Size, end: Size?, shifts: [(Size, Str)] = []) -> Period {
  Period {
    start,
    end,
    rating: rating_a(),
    shifts: shifts.map(((position, text)) => Shift { position, reading: Reading.parse(text) }),
  }
}

test "a history's periods may touch, have gaps between them or be none at all" {
  expect History.new([on_a(0, 5), on_a(5, 9)]) succeeds
  expect History.new([on_a(2, 3), on_a(7, none, [(0, "1"), (8, "missing")])]) succeeds
  expect History.new([]) succeeds
}

test "a history is refused if its periods or their shifts are out of order" {
  expect History.new([on_a(0, 5), on_a(5, 5)]) fails :ends_too_soon(1)
  expect History.new([on_a(0, 5), on_a(4, 9)]) fails :starts_too_soon(1)
  expect History.new([on_a(0, none), on_a(5, 9)]) fails :starts_too_soon(1)
  expect History.new([on_a(5, 9), on_a(0, 5)]) fails :starts_too_soon(1)
  expect History.new([on_a(0, 5), on_a(5, 9, [(6, "0"), (6, "0")])]) fails :shifts_not_rising(1)
  expect History.new([on_a(0, 5, [(1, "0"), (8, "0"), (7, "0")])]) fails :shifts_not_rising(0)
}

fn complaint(periods: [Period]) -> Text {
  _ = History.new(periods) catch fault { return "{fault}" }
  "accepted"
}

test "a refusal names the first period at fault, and its first fault" {
  twice: List<(Size, Str)> = [(6, "0"), (6, "0")]
  expect complaint([on_a(0, 5), on_a(4, 3, twice)]) == "period 1 doesn't end after it starts"
  expect complaint([on_a(0, 5), on_a(4, 9, twice)])
    == "period 1 starts before the previous one has ended"
  expect complaint([on_a(0, 5, twice), on_a(4, 3)])
    == "period 0 has shifts whose positions don't rise"
}
