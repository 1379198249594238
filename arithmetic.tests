const plain = Policy {}

fn plus(a: Str, b: Str, policy: Policy = plain) -> Text {
  "{Reading.parse(a).plus(Reading.parse(b), policy)}"
}

fn minus(a: Str, b: Str) -> Text { "{Reading.parse(a).minus(Reading.parse(b), plain)}" }

test plus {
  "100", "1.234"                    => "101.234"
  "0.1 ice", "0.2 estimated"        => "0.3 estimated ice"
  "1.00", "<=0.05"                  => "<=1.05"
  ">=9", ">=-2"                     => ">=7"
  "<=1 ice", ">=1"                  => "missing:indeterminate ice"
  "5 suspect", "missing:frozen ice" => "missing:frozen ice suspect"
  "missing:dry", "missing:frozen"   => "missing:dry"
}

test minus {
  "1.00", "<=0.05"             => ">=0.95"
  "<=3", ">=1 ice"             => "<=2 ice"
  "<=0.05", "<=0.05"           => "missing:indeterminate"
  "missing:dry", "missing:dry" => "missing:dry"
  "2.5", "2.5"                 => "0.0"
}

test "a sum that needs more than six digits gives up places, and a limit stays true" {
  expect plus("9999.99", "0.02") == "10000.0"
  expect plus("<=9999.99", "0.02") == "<=10000.1"
  expect plus(">=9999.99", "0.09") == ">=10000.0"
  expect plus(">=-9999.99", "-0.02") == ">=-10000.1"
  expect plus("999999", "999999") == "2000000"
  expect plus("999999000", "499") == "999999000"
  expect plus("999999000 ice", "501") == "missing:too_large ice"
}

test "the policy settles ties" {
  expect plus("-10000.0", "-0.05") == "-10000.0"
  expect plus("-10000.0", "-0.05", Policy { ..plain, ties: :away_from_zero }) == "-10000.1"
}

test "a rejected reading gives no value, but its warnings go on" {
  strict = Policy { ..plain, rejects: Warnings.of([:suspect]) }
  expect plus("1 ice", "2 suspect", strict) == "missing:rejected ice suspect"
  expect plus("1 ice", "2", strict) == "3 ice"
}

test "the policy can mark results as estimated" {
  winter = Policy { ..plain, estimated_when: Warnings.of([:ice]) }
  expect plus("1 ice", "2", winter) == "3 estimated ice"
  expect plus("1 suspect", "2", winter) == "3 suspect"
}
