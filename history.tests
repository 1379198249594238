import ./helpers { rating_of, series_of }

fn rating_a() -> Rating { rating_of([(0.2, 0), (1, 2), (2, 12), (3, 30)]) }

fn rating_b() -> Rating { rating_of([(0.5, 1), (2.5, 21)], 1) }

fn on_a(start: Size, end: Size?, shifts: [(Size, Str)] = []) -> Period {
  Period {
    start,
    end,
    rating: rating_a(),
    shifts: shifts.map(((position, text)) => Shift { position, reading: Reading.parse(text) }),
  }
}

test "a history's periods may touch, have gaps between them or be none at all" {
  expect History.new([on_a(0, 5), on_a(5, 9)]) succeeds
  expect History.new([on_a(2, 3), on_a(7, none, [(0, "1"), (8, "missing")])]) succeeds
  expect History.new([]) succeeds
}

test "a history is refused if its periods or their shifts are out of order" {
  expect History.new([on_a(0, 5), on_a(5, 5)]) fails :ends_too_soon(1)
  expect History.new([on_a(0, 5), on_a(4, 9)]) fails :starts_too_soon(1)
  expect History.new([on_a(0, none), on_a(5, 9)]) fails :starts_too_soon(1)
  expect History.new([on_a(5, 9), on_a(0, 5)]) fails :starts_too_soon(1)
  expect History.new([on_a(0, 5), on_a(5, 9, [(6, "0"), (6, "0")])]) fails :shifts_not_rising(1)
  expect History.new([on_a(0, 5, [(1, "0"), (8, "0"), (7, "0")])]) fails :shifts_not_rising(0)
}

fn complaint(periods: [Period]) -> Text {
  _ = History.new(periods) catch fault { return "{fault}" }
  "accepted"
}

test "a refusal names the first period at fault, and its first fault" {
  twice: List<(Size, Str)> = [(6, "0"), (6, "0")]
  expect complaint([on_a(0, 5), on_a(4, 3, twice)]) == "period 1 doesn't end after it starts"
  expect complaint([on_a(0, 5), on_a(4, 9, twice)])
    == "period 1 starts before the previous one has ended"
  expect complaint([on_a(0, 5, twice), on_a(4, 3)])
    == "period 0 has shifts whose positions don't rise"
}

// It starts at 0, and has no end.
fn one_period(
  shifts: [(Size, Str)],
  rating: Rating = rating_a(),
  cutoff: Amount? = none,
) -> History {
  History.new([Period { ..on_a(0, none, shifts), rating, cutoff }])
}

fn flows_by(history: History, stages: Str, first: Size, policy: Policy) -> List<Reading> {
  var series = series_of(stages)
  one_by_one = List.filled_by(series.size, i => history.flow(series[i], first + i, policy))
  history.convert_each(edit series, first, policy)
  expect series == one_by_one
  series
}

fn converted(history: History, stages: Str, first: Size = 0, policy: Policy = Policy {}) -> Text {
  flows_by(history, stages, first, policy).map(reading => "{reading}").join(", ")
}

fn steady(stage: Str, count: Size) -> Text { [stage].repeat(count).join(", ") }

test "each period has its own rating and warnings, and a gap between them has neither" {
  provisional = Warnings.of([:provisional])
  history =
    History.new([on_a(0, 2), Period { start: 3, rating: rating_b(), warnings: provisional }])
  expect converted(history, "1.50, 1.50, 1.50, 1.50, missing:frozen ice")
    == "7.00, 7.00, missing:outside_rating, 11.0 provisional, missing:frozen ice provisional"
  expect converted(history, "missing:equipment", 2) == "missing:equipment"

  lenient = Policy { coverage: Coverage { usable: 3, out_of: 4 } }
  day = summarize(flows_by(history, steady("1.50", 4), 0, lenient), 4, lenient)
  expect "{day.mean}" == "missing:indeterminate provisional incomplete"

  strict = Policy { rejects: provisional }
  expect converted(history, "1.50", 3, strict) == "missing:rejected provisional"
  expect converted(history, "1.50 provisional", 2, strict) == "missing:rejected provisional"
}

test "a period has its start, and not its end" {
  history = History.new([on_a(0, 5), Period { start: 5, end: 9, rating: rating_b() }])
  expect converted(history, "1.50, 1.50", 4) == "7.00, 11.0"
  expect converted(history, "1.50, 1.50", 8) == "11.0, missing:outside_rating"
  expect converted(History.new([]), "1.50 ice") == "missing:outside_rating ice"
}

test "there's no shift before the first, a straight line between two, and the last holds" {
  shifts: List<(Size, Str)> = [(2, "0.10"), (6, "-0.10 estimated")]
  expect converted(one_period(shifts), steady("1.50", 8))
    == "7.00, 7.00, 8.00, 7.50 estimated, 7.00 estimated, 6.50 estimated, "
      + "6.00 estimated, 6.00 estimated"
  for history in [one_period(shifts), History.new([on_a(3, 5, shifts)])] {
    expect converted(history, "1.50, 1.50", 3) == "7.50 estimated, 7.00 estimated"
  }
}

fn steep(last_shift: Str, ties: Ties) -> Text {
  history = one_period([(0, "0"), (4, last_shift)], rating_of([(1234, 0), (1235, 10_000)], 0))
  converted(history, steady("1234.56", 5), 0, Policy { ties })
}

test steep {
  "0.0010", :to_even         => "5600, 5602, 5605, 5608, 5610"
  "0.0010", :away_from_zero  => "5600, 5603, 5605, 5608, 5610"
  "<=0.0010", :to_even       => "5600, <=5603, <=5605, <=5608, <=5610"
  ">=0.0010", :to_even       => "5600, >=5602, >=5605, >=5607, >=5610"
  "-0.0010", :to_even        => "5600, 5598, 5595, 5592, 5590"
  "-0.0010", :away_from_zero => "5600, 5597, 5595, 5592, 5590"
  "<=-0.0010", :to_even      => "5600, <=5598, <=5595, <=5593, <=5590"
}

test "a shift between two exact ones follows the policy's ties, even if the stage is a limit" {
  history = one_period([(0, "0"), (4, "0.0010")], rating_of([(1, 0), (2, 10_000)], 0))
  sign = each("<=", ">=")
  expect converted(history, "{sign}1.50", 1) == "{sign}5002"
  expect converted(history, "{sign}1.50", 1, Policy { ties: :away_from_zero }) == "{sign}5003"
}

test "limits in both directions leave no flow" {
  history = one_period([(0, "0"), (2, "<=-0.20 ice"), (4, ">=0.10")])
  winter = Policy { estimated_when: Warnings.of([:ice]) }
  expect converted(history, ">=1.50, >=1.50, 1.50, 1.50, 1.50", 0, winter)
    == ">=7.00, missing:indeterminate ice, <=5.00 estimated ice, missing:indeterminate ice, >=8.00"
}

test "a missing shift leaves no flow between its neighbors" {
  history = one_period([(0, "0"), (2, "missing:equipment suspect"), (4, "0.10")])
  stages = "1.50, 1.50, missing:dry, 1.50, 1.50"
  expect converted(history, stages)
    == "7.00, missing:indeterminate suspect, missing:dry suspect, "
      + "missing:indeterminate suspect, 8.00"
  expect converted(history, stages, 0, Policy { rejects: Warnings.of([:suspect]) })
    == "7.00, missing:rejected suspect, missing:dry suspect, missing:rejected suspect, 8.00"
}

test "a missing shift that's the last leaves no flow until the next period" {
  history = History.new([on_a(0, 4, [(0, "0.10"), (2, "missing:equipment")]), on_a(4, none)])
  expect converted(history, steady("1.50", 5))
    == "8.00, missing:indeterminate, missing:indeterminate, missing:indeterminate, 7.00"
}

test "a logger's code among the shifts dries up the river, unless it's named first" {
  expect converted(one_period([(0, "0"), (4, "-9999")]), "1.50, 1.50") == "7.00, 0.00"

  var visits = parse_lines("0\n-9999\n")
  make_codes_missing(edit visits, [-9999])
  expect converted(one_period([(0, "{visits[0]}"), (4, "{visits[1]}")]), "1.50, 1.50")
    == "7.00, missing:indeterminate"
}

test "a policy that rejects its own estimates only does so at the next step" {
  policy = Policy { estimated_when: Warnings.of([:ice]), rejects: Warnings.of([:estimated]) }
  sum = Reading.parse("1.40 ice").plus(Reading.parse("0.10"), policy)
  expect "{sum}" == "1.50 estimated ice"
  expect "{rating_a().flow(Reading.parse("1.50 ice"), policy)}" == "7.00 estimated ice"
  expect "{rating_a().flow(sum, policy)}" == "missing:rejected estimated ice"
  expect converted(one_period([]), "1.50 ice, {sum}", 0, policy)
    == "7.00 estimated ice, missing:rejected estimated ice"
}

test "a shift can take a stage past either end of the rating" {
  raised = one_period([(0, "0.10")])
  expect converted(raised, "2.90, 2.95, <=2.95") == "30.00, >=30.00, missing:outside_rating"
  expect converted(raised, "2.95", 0, Policy { extrapolates: true }) == "30.90 extrapolated"
  expect converted(one_period([(0, "-0.10")]), "0.25") == "0.00"
  expect converted(one_period([(0, "-0.10")], rating_b()), "0.55") == "<=1.0"
}

test "the largest shifts and stages can be used at the farthest positions" {
  last = each(1_000_000_000_000, Size.largest())
  history = one_period([(0, "-999999000"), (last, "999999000")])
  expect converted(history, "-999999000") == "0.00"
  expect converted(history, "1.50", last / 2) == "7.00"
  expect converted(history, "999999000", last) == ">=30.00"
  expect converted(history, "999999000", last, Policy { extrapolates: true })
    == "missing:too_large extrapolated"
}

test "a shift applies up to the cutoff, whatever the stage's places" {
  stages = "1.50, 2.00, 2.0001, 2.05, 2.90"
  expect converted(one_period([(0, "-0.10")], cutoff: 2), stages)
    == "6.00, 11.00, 12.00, 12.90, 28.20"
  expect converted(one_period([(0, "-0.10")]), stages) == "6.00, 11.00, 11.00, 11.50, 26.40"
}

test "a stage is compared with the cutoff before its shift is added" {
  expect converted(one_period([(0, "0.10")], cutoff: 2), "1.95, 2, 2.20, 2.95")
    == "12.90, 13.80, 15.60, 29.10"
}

test "rounding can move a stage across the cutoff" {
  in_meters =
    [2, 4].map(places => "{Reading.parse("6.57").scaled(3048, 10_000, places, Policy {})}")
  expect in_meters == ["2.00", "2.0025"]
  expect converted(one_period([(0, "0.10")], cutoff: 2), in_meters.join(", ")) == "13.80, 12.04"
}

test "a flood has its period's warnings, and doesn't interrupt the line between two shifts" {
  period = on_a(0, none, [(0, "0.10"), (4, "-0.10 estimated")])
  history = History.new([Period { ..period, warnings: Warnings.of([:provisional]), cutoff: 2 }])
  expect converted(history, "1.50, 2.50, 2.50 ice, 1.50, 1.50")
    == "8.00 provisional, 21.00 provisional, 21.00 ice provisional, "
      + "6.50 estimated provisional, 6.00 estimated provisional"
  expect converted(history, "2.50 ice, 1.50", 2)
    == "21.00 ice provisional, 6.50 estimated provisional"
}

test "a shift that's missing, rejected or a limit makes no difference to a flood" {
  history = one_period([(0, "missing:equipment suspect")], cutoff: 2)
  stages = "1.50, 2.50, missing:dry, 2.50 suspect"
  expect converted(history, stages)
    == "missing:indeterminate suspect, 21.00, missing:dry suspect, 21.00 suspect"
  expect converted(history, stages, 0, Policy { rejects: Warnings.of([:suspect]) })
    == "missing:rejected suspect, 21.00, missing:dry suspect, missing:rejected suspect"
  expect converted(one_period([(0, each("<=0.10", ">=0.10"))], cutoff: 2), "2.50, >=2.50")
    == "21.00, >=21.00"
}

test "limits and stages above the rating get their flows on each side of a cutoff" {
  history = one_period([(0, "0.10")], cutoff: 2)
  expect converted(history, "<=0.50, >=2.50, 3.05") == "<=1.00, >=21.00, >=30.00"
  expect converted(history, "3.05", 0, Policy { extrapolates: true }) == "30.90 extrapolated"
}

fn with_first_cutoff(cutoff: Amount) -> Text {
  history = History.new([
    Period { ..on_a(0, 2, [(0, "0.10")]), cutoff },
    Period { ..on_a(2, none, [(0, "0.10")]), rating: rating_b() },
  ])
  converted(history, "0.50, 1.50, 0.50, 1.50")
}

test "each period has its own cutoff, which needn't lie within its rating" {
  expect with_first_cutoff(1) == "1.00, 7.00, 2.0, 12.0"
  expect with_first_cutoff(-1) == "0.75, 7.00, 2.0, 12.0"
  expect with_first_cutoff(50) == "1.00, 8.00, 2.0, 12.0"
  expect with_first_cutoff(Amount.units(Int.min_value())) == with_first_cutoff(-1)
  expect with_first_cutoff(Amount.units(Int.max_value())) == with_first_cutoff(50)
}

fn near_cutoff(stage: Str, shift: Str) -> Text {
  converted(one_period([(0, shift)], cutoff: 2), stage)
}

test near_cutoff {
  "<=2.05", "0.10 ice"    => "<=13.80 ice"
  "<=2.05", "<=0.10"      => "<=13.80"
  "<=2.05", "1.10"        => "missing:outside_rating"
  "<=2.50", ">=-0.10"     => "missing:indeterminate"
  "<=2.50", "missing ice" => "missing:indeterminate ice"
  "<=3.05", "missing ice" => "missing:indeterminate ice"
  ">=1.95", "0.10 ice"    => ">=12.00 ice"
  ">=2", ">=0.10"         => ">=12.00"
  // The flows of these stages' numbers are true on both sides.
  "<=2.10", "0.10 ice"    => "<=13.80 ice"
  "<=2.05", "-0.10 ice"   => "<=12.90 ice"
  "<=2.0999", "0.10 ice"  => "<=13.80 ice"
  "<=2", "-0.10"          => "<=11.00"
  ">=1.85", "0.10"        => ">=11.50"
  ">=1.95", "-0.10"       => ">=10.50"
  ">=1.95", "<=0.10"      => "missing:indeterminate"
}

test "a rejected shift refuses an upper limit, whether or not it would loosen its flow" {
  strict = Policy { rejects: Warnings.of([:suspect]) }
  expect converted(one_period([(0, "0.10 suspect")], cutoff: 2), "<=2.05, <=2.50", 0, strict)
    == "missing:rejected suspect, missing:rejected suspect"
}

test "an upper limit above the cutoff has its shift's warnings, and is rejected for them" {
  (history, stages) =
    (one_period([(0, "-0.10 suspect")], cutoff: 2), "<=2.05, <=2.90, 2.05, >=2.05")
  expect converted(history, stages, 0, Policy { rejects: Warnings.of([:suspect]) })
    == "missing:rejected suspect, missing:rejected suspect, 12.90, >=12.90"
  expect converted(history, stages) == "<=12.90 suspect, <=28.20 suspect, 12.90, >=12.90"
}

test "an upper limit above the cutoff is an estimate if its shift makes it one" {
  (history, winter) =
    (one_period([(0, "0.10 ice")], cutoff: 2), Policy { estimated_when: Warnings.of([:ice]) })
  expect converted(history, "<=2.05, <=2.10, <=2.50, >=1.95, <=3.05", 0, winter)
    == "<=13.80 estimated ice, <=13.80 estimated ice, <=21.00 estimated ice, "
      + ">=12.00 estimated ice, missing:outside_rating ice"
  expect converted(history, "<=3.05", 0, Policy { ..winter, extrapolates: true })
    == "<=30.90 estimated ice extrapolated"
}

test "an upper limit above the cutoff is missing for the same reasons as at low water" {
  history = one_period([(0, each("missing:equipment ice", ">=0.10 ice"))], cutoff: 2)
  stages = "<=2.90, <=3.05, 3.05"
  expect converted(history, stages)
    == "missing:indeterminate ice, missing:indeterminate ice, >=30.00"
  expect converted(history, stages, 0, Policy { rejects: Warnings.of([:ice]) })
    == "missing:rejected ice, missing:rejected ice, >=30.00"
}

test "an upper limit above the cutoff has the warnings of just the shifts at its position" {
  expect converted(
    one_period([(1, "0.10 ice"), (3, "-0.10 suspect")], cutoff: 2),
    steady("<=2.50", 4),
  ) == "<=21.00, <=21.00 ice, <=21.00 ice suspect, <=21.00 suspect"
}

test "a limit that reaches across a cutoff below the rating gets no flow above zero" {
  expect converted(one_period([(0, "0.30")], rating_b(), cutoff: 0.4), ">=0.30")
    == "missing:outside_rating"
  coarse = rating_of([(0.5, 0.1), (2.5, 1)], 0)
  expect converted(one_period([(0, "0.30")], coarse, cutoff: 0.4), ">=0.30") == ">=0"
}

test "a limit's flow is the farthest that any stage within it gets" {
  whole_slopes = rating_of([(0.2, 0), (1, 4), (2, 14), (3, 30)])
  history = one_period([(0, each("-0.30", "0", "0.01", "0.30"))], whole_slopes, cutoff: 1.5)
  numbers = List.filled_by(201, i => 5000 + 100 * i) + [15_001]
  flow_of = numbers.map(n => (n, history.flow(Reading.exact(n, 4), 0, Policy {}).units()))
  for limit in numbers[..201] {
    expect history.flow(Reading.at_most(limit, 4), 0, Policy {}).units()
      == flow_of.filter_map(((n, flow)) => if n <= limit { flow } else { none }).max()
    expect history.flow(Reading.at_least(limit, 4), 0, Policy {}).units()
      == flow_of.filter_map(((n, flow)) => if n >= limit { flow } else { none }).min()
  }
}
