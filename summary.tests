import ./helpers { series_of }

const three_of_four = Policy { coverage: Coverage { usable: 3, out_of: 4 } }

fn results(summary: Summary) -> Text {
  "{summary.mean}, {summary.minimum}, {summary.maximum}, {summary.total}"
}

// The mean, minimum, maximum and total of a day in which four readings were due.
fn day(text: Str, policy: Policy = three_of_four) -> Text {
  results(summarize(series_of(text), 4, policy))
}

fn mean(text: Str, policy: Policy = three_of_four) -> Text {
  "{summarize(series_of(text), 4, policy).mean}"
}

test "a whole day" {
  expect day("1.0, 2.0, 3.0, 4.2") == "2.6, 1.0, 4.2, 10.2"
  expect day("1, -2.5, 3.25 ice, 4") == "1.44 ice, -2.50 ice, 4.00 ice, 5.75 ice"
}

test "a gap isn't averaged in as zero, and leaves no total" {
  expect day(each("4, 4, missing:equipment, 4", "4, 4, 4"))
    == "4 incomplete, 4 incomplete, 4 incomplete, missing:too_few incomplete"
}

test "a dry reading is a gap, and only a zero counts as no flow" {
  expect mean("missing:dry, 4.00, 4.00, 4.00") == "4.00 incomplete"
  expect mean("0, 4.00, 4.00, 4.00") == "3.00"
}

test "a mean has its readings' places, so a trickle needs more of them first" {
  expect mean("0, 0, 0, 1") == "0"
  var finer = series_of("0, 0, 0, 1")
  scale_each(edit finer, 1, 1, 2, three_of_four)
  expect "{summarize(finer, 4, three_of_four).mean}" == "0.25"
}

test "too few usable readings give no average" {
  expect mean("4, missing, missing:frozen ice, 4") == "missing:too_few ice incomplete"
  expect mean("4, 4") == "missing:too_few incomplete"
  expect mean("4, 4, 4", Policy {}) == "missing:too_few incomplete"
  nothing = summarize([], each(0, 4), three_of_four)
  expect nothing.mean.value() == :missing(:too_few) and nothing.total.value() == :missing(:too_few)
}

test "a reading that's left out still passes on its warnings" {
  strict = Policy { ..three_of_four, rejects: Warnings.of([:suspect]) }
  expect mean("4, 4, 90 suspect, 4", strict) == "4 suspect incomplete"
  expect mean("4, 4, 90 suspect, 4 suspect", strict) == "missing:too_few suspect incomplete"
  expect mean("4, 4, missing:frozen ice, 4") == "4 ice incomplete"
}

test "one limit makes the mean and the total limits" {
  expect day("<=0.05, 0.10, 0.10, 0.20") == "<=0.12, <=0.05, 0.20, <=0.45"
  expect day("1, 2, 3, >=9") == ">=3, 1, >=9, >=15"
  expect day("<=1, 2, 3, >=9") == "missing:indeterminate, <=1, >=9, missing:indeterminate"
}

test "an extreme is only exact if no limit could be beyond it" {
  expect day("<=5, 2, 3, 4") == "<=4, <=2, <=5, <=14"
  expect day("<=4, 2, 3, 4") == "<=4, <=2, 4, <=13"
  expect day(">=1, 2, 3, 4") == ">=2, >=1, >=4, >=10"
  expect day("<=1, <=2, <=2, <=2") == "<=2, <=1, <=2, <=7"
}

test "a total that's too large doesn't spoil the mean" {
  expect day("999999000, 999999000, 999999000, 999999000")
    == "999999000, 999999000, 999999000, missing:too_large"
}

test "days are summarized in turn, and the last may be cut short" {
  days = summarize_days(series_of("1, 1, 1, 1, 2 ice, 2, 2, missing, 3"), 4, three_of_four)
  expect days.map(summary => "{summary.mean}")
    == ["1", "2 ice incomplete", "missing:too_few incomplete"]
  expect days.map(summary => summary.usable) == [4, 3, 1]
  expect summarize_days([], 4, three_of_four).is_empty()
}

fn all_four(result: Str) -> Text { [result].repeat(4).join(", ") }

test "a flood day doesn't drop out of the next summary, or the one after" {
  flood = "<=1, 50, 90, >=99"
  expect day(flood) == "missing:indeterminate, <=1, >=99, missing:indeterminate"
  days = "2, 2, 2, {mean(flood)}"
  for means in [days, "2, 2, 2, {mean(days)}"] {
    expect day(means) == all_four("missing:indeterminate incomplete")
    expect summarize(series_of(means), 4, three_of_four).usable == 3
  }
}

test "a volume that's too large leaves no number, and so no estimate" {
  policy = Policy { ..three_of_four, estimated_when: each(no_warnings, Warnings.of([:ice])) }
  var volumes = series_of("2, 2, 2, >=12000 ice")
  scale_each(edit volumes, 86_400, 1, 0, policy)
  expected = "172800, 172800, 172800, missing:too_large ice"
  expect volumes == series_of(expected)
  expect day(expected, policy) == all_four("missing:indeterminate ice incomplete")
}

test "a reading that can't be stated counts even when too few are usable" {
  sparse = "5, missing:equipment, missing:equipment"
  expect day("{sparse}, missing:outside_rating") == all_four("missing:indeterminate incomplete")
  expect summarize(series_of("{sparse}, missing:outside_rating"), 4, three_of_four).usable == 1
  expect day("{sparse}, missing:zero_divisor") == all_four("missing:too_few incomplete")
}

test "a rejected reading is a plain gap, whatever its kind or reason" {
  strict = Policy { ..three_of_four, rejects: Warnings.of([:suspect]) }
  expect day("2, 2, 2, {each("missing:too_large", ">=99")} suspect", strict)
    == "2 suspect incomplete, ".repeat(3) + "missing:too_few suspect incomplete"
}

test "a flood's mean drops out of a summary that rejects a warning that it only passed on" {
  strict = Policy { ..three_of_four, rejects: Warnings.of([:ice]) }
  flood = mean("2 ice, 900, 900, 900", strict)
  expect flood == "900 ice incomplete"
  means = series_of("{flood}, 2, 2, 2")
  expect "{summarize(means, 4, strict).maximum}" == "2 ice incomplete"
  expect "{summarize(means, 4, three_of_four).maximum}" == "900 ice incomplete"
}

test "arithmetic can make a flood a plain gap, which only full coverage rules out" {
  flood = Reading.parse("900")
  sum = flood.plus(Reading.missing(:equipment), Policy {})
  quotient = flood.divided_by(Reading.parse("0"), 0, Policy {})
  expect "{sum}, {quotient}" == "missing:equipment, missing:zero_divisor"
  flows = series_of("{each(sum, quotient)}, 2, 2, 2")
  expect "{summarize(flows, 4, three_of_four).maximum}" == "2 incomplete"
  expect "{summarize(flows, 4, Policy {}).maximum}" == "missing:too_few incomplete"
}

test "a reading that can't be stated only affects its own day" {
  var flows = List.filled(288, Reading.exact(125, 2))
  flows[99] = Reading.missing(:outside_rating)
  days = summarize_days(flows, 96, three_of_four)
  whole = "1.25, 1.25, 1.25, 120.00"
  expect days.map(summary => results(summary))
    == [whole, all_four("missing:indeterminate incomplete"), whole]
  expect days.map(summary => summary.usable) == [96, 95, 96]
}
