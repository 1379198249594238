const plain = Policy {}

fn plus(a: Str, b: Str, policy: Policy = plain) -> Text {
  "{Reading.parse(a).plus(Reading.parse(b), policy)}"
}

fn minus(a: Str, b: Str) -> Text { "{Reading.parse(a).minus(Reading.parse(b), plain)}" }

test plus {
  "100", "1.234"                    => "101.234"
  "0.1 ice", "0.2 estimated"        => "0.3 estimated ice"
  "1.00", "<=0.05"                  => "<=1.05"
  ">=9", ">=-2"                     => ">=7"
  "<=1 ice", ">=1"                  => "missing:indeterminate ice"
  "5 suspect", "missing:frozen ice" => "missing:frozen ice suspect"
  "missing:dry", "missing:frozen"   => "missing:dry"
}

test minus {
  "1.00", "<=0.05"             => ">=0.95"
  "<=3", ">=1 ice"             => "<=2 ice"
  "<=0.05", "<=0.05"           => "missing:indeterminate"
  "missing:dry", "missing:dry" => "missing:dry"
  "2.5", "2.5"                 => "0.0"
}

fn negated(a: Str) -> Text { "{Reading.parse(a).negated()}" }

test negated {
  "<=2.50 ice"          => ">=-2.50 ice"
  ">=-3"                => "<=3"
  "0.00"                => "0.00"
  "missing:dry suspect" => "missing:dry suspect"
}

test "a sum that needs more than six digits gives up places, and a limit stays true" {
  expect plus("9999.99", "0.02") == "10000.0"
  expect plus("<=9999.99", "0.02") == "<=10000.1"
  expect plus(">=9999.99", "0.09") == ">=10000.0"
  expect plus(">=-9999.99", "-0.02") == ">=-10000.1"
  expect plus("999999", "999999") == "2000000"
  expect plus("999999000", "499") == "999999000"
  expect plus("999999000 ice", "501") == "missing:too_large ice"
}

test "the policy settles ties" {
  expect plus("-10000.0", "-0.05") == "-10000.0"
  expect plus("-10000.0", "-0.05", Policy { ..plain, ties: :away_from_zero }) == "-10000.1"
}

test "a rejected reading gives no value, but its warnings go on" {
  strict = Policy { ..plain, rejects: Warnings.of([:suspect]) }
  expect plus("1 ice", "2 suspect", strict) == "missing:rejected ice suspect"
  expect plus("1 ice", "2", strict) == "3 ice"
}

test "the policy can mark results as estimated" {
  winter = Policy { ..plain, estimated_when: Warnings.of([:ice]) }
  expect plus("1 ice", "2", winter) == "3 estimated ice"
  expect plus("1 suspect", "2", winter) == "3 suspect"
}

fn scaled(a: Str, numerator: Int, denominator: Int, places: Places) -> Text {
  "{Reading.parse(a).scaled(numerator, denominator, places, plain)}"
}

fn times(a: Str, b: Str) -> Text { "{Reading.parse(a).times(Reading.parse(b), 2, plain)}" }

fn divided_by(a: Str, b: Str) -> Text {
  "{Reading.parse(a).divided_by(Reading.parse(b), 2, plain)}"
}

test scaled {
  "10.00 ice", 3048, 10_000, 3                     => "3.048 ice"
  "250.0", 86_400, 1, 0                            => "21600000"
  "1.25", 1, 1, 1                                  => "1.2"
  "<=0.01", 1, 1, 0                                => "<=1"
  ">=0.99", 1, 1, 0                                => ">=0"
  "<=2", -1, 3, 2                                  => ">=-0.67"
  "<=2", 0, 1, 0                                   => "<=0"
  "missing:dry", 0, 1, 0                           => "missing:dry"
  "-999999000", Int.min_value(), 1, 0              => "missing:too_large"
  "999999000", Int.max_value(), Int.max_value(), 4 => "999999000"
}

test times {
  "12.5 estimated", "0.333 ice" => "4.16 estimated ice"
  "12.5", "<=0.333"             => "<=4.17"
  "<=3", "-2"                   => ">=-6.00"
  ">=2", ">=3"                  => ">=6.00"
  "<=-2", "<=-3"                => ">=6.00"
  ">=2", "<=-3"                 => "<=-6.00"
  "<=2", "<=3"                  => "missing:indeterminate"
  "0", ">=3"                    => ">=0.00"
  "0", "missing:equipment"      => "missing:equipment"
}

test divided_by {
  "1 ice", "3 suspect" => "0.33 ice suspect"
  "<=1", "3"           => "<=0.34"
  "<=1", "-3"          => ">=-0.34"
  "1", ">=3"           => "<=0.34"
  "-1", ">=3"          => ">=-0.34"
  "1", "<=-3"          => ">=-0.34"
  ">=0", ">=3"         => ">=0.00"
  ">=1", ">=3"         => ">=0.00"
  "<=-1 ice", ">=3"    => "<=0.00 ice"
  ">=1", "<=-3"        => "<=0.00"
  "1", "<=3"           => "missing:indeterminate"
  "1", ">=0"           => "missing:indeterminate"
  "1", ">=-1"          => "missing:indeterminate"
  "1 ice", "0.00"      => "missing:zero_divisor ice"
  "1", "missing:dry"   => "missing:dry"
}

// What the sum, difference, product and quotient all are, if neither input is usable.
fn refused(first: Str, second: Str) -> Text {
  (a, b) = (Reading.parse(first), Reading.parse(second))
  policy = Policy { rejects: Warnings.of([:suspect]) }
  sum = a.plus(b, policy)
  expect a.minus(b, policy) == sum
  expect a.times(b, 2, policy) == sum and a.divided_by(b, 2, policy) == sum
  var series = List.filled(lanes + 1, a)
  add_to_each(edit series, b, policy)
  expect series.all(reading => reading == sum)
  "{sum}"
}

test refused {
  "missing:equipment ice", "missing:too_large"    => "missing:too_large ice"
  "missing:too_large", "missing:equipment ice"    => "missing:too_large ice"
  "missing:outside_rating", "missing:too_large"   => "missing:outside_rating"
  "missing:dry", "missing:frozen"                 => "missing:dry"
  "1 suspect", "missing:frozen"                   => "missing:rejected suspect"
  "1 suspect", "missing:indeterminate"            => "missing:indeterminate suspect"
  "missing:dry", "missing:outside_rating suspect" => "missing:outside_rating suspect"
}
