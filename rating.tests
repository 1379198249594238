import ./helpers { rating_of }

fn creek() -> Rating { rating_of([(0.5, 0.2), (1, 2), (2, 12), (3, 30)]) }

fn flow(stage: Str, policy: Policy = Policy {}) -> Text {
  "{creek().flow(Reading.parse(stage), policy)}"
}

test flow {
  "0.50"                 => "0.20"
  "1"                    => "2.00"
  "1.25 ice provisional" => "4.50 ice provisional"
  "3.000"                => "30.00"
  "0.501"                => "0.20"
  "<=0.501"              => "<=0.21"
  ">=0.502"              => ">=0.20"
  "missing:frozen ice"   => "missing:frozen ice"
}

test "a stage outside the table gives only what's known" {
  expect flow("0.49") == "<=0.20" and flow("<=0.49") == "<=0.20"
  expect flow("3.01") == ">=30.00" and flow(">=3.01") == ">=30.00"
  expect flow(">=0.49 ice") == "missing:outside_rating ice"
  expect flow("<=3.01") == "missing:outside_rating"
}

test "below the point of no flow, there's none, though a limit is still a limit" {
  weir = rating_of([(0.1, 0), (1, 5)])
  expect "{weir.flow(Reading.parse("-0.3"), Policy {})}" == "0.00"
  expect "{weir.flow(Reading.parse("<=0.05"), Policy {})}" == "<=0.00"
  expect "{weir.flow(Reading.parse("missing:dry"), Policy {})}" == "missing:dry"
}

test "a policy can extend the last line, and the flow says so" {
  bold = Policy { extrapolates: true }
  expect flow("3.00", bold) == "30.00"
  expect flow("3.50", bold) == "39.00 extrapolated"
  expect flow(">=3.50 suspect", bold) == ">=39.00 suspect extrapolated"
  expect flow("999999000", bold) == "missing:too_large extrapolated"
  expect flow("0.49", bold) == "<=0.20"
}

test "one agency estimates flow under ice, and another withholds it" {
  ice = Warnings.of([:ice])
  expect flow("2 ice", Policy { estimated_when: ice }) == "12.00 estimated ice"
  expect flow("2 ice", Policy { rejects: ice }) == "missing:rejected ice"
}

test "a table that could make a limit false is refused" {
  expect rating_of([]) fails :too_few_points
  expect rating_of([(1, 1)]) fails :too_few_points
  expect rating_of([(1, 1), (2, 2), (2, 3)]) fails :stage_not_rising(2)
  expect rating_of([(2, 1), (1, 2)]) fails :stage_not_rising(1)
  expect rating_of([(1, 2), (2, 1)]) fails :flow_falling(1)
  expect rating_of([(1, -1), (2, 1)]) fails :out_of_range(0)
  expect rating_of([(1, 1), (1_000_000_000, 1)]) fails :out_of_range(1)
  expect rating_of([(1, 1), (2, 1)]) succeeds
}

fn complaint(pairs: [(Amount, Amount)]) -> Text {
  _ = rating_of(pairs) catch fault { return "{fault}" }
  "accepted"
}

test "a refusal names the first point at fault, and its first fault" {
  expect complaint([(1, 1)]) == "a rating needs at least two points"
  expect complaint([(1, 2), (1, -1)])
    == "point 1 has a negative flow, or a value too large for a reading"
  expect complaint([(1, 2), (1, 1)]) == "point 1 has a stage no higher than the one before"
  expect complaint([(1, 2), (2, 1), (2, 3)]) == "point 1 has less flow than the one before"
}
