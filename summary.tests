const three_of_four = Policy { coverage: Coverage { usable: 3, out_of: 4 } }

fn series(text: Str) -> List<Reading> { text.split(',').map(cell => Reading.parse(cell)) }

// The mean, minimum, maximum and total of a day in which four readings were due.
fn day(text: Str, policy: Policy = three_of_four) -> Text {
  summary = summarize(series(text), 4, policy)
  "{summary.mean}, {summary.minimum}, {summary.maximum}, {summary.total}"
}

fn mean(text: Str, policy: Policy = three_of_four) -> Text {
  "{summarize(series(text), 4, policy).mean}"
}

test "a whole day" {
  expect day("1.0, 2.0, 3.0, 4.2") == "2.6, 1.0, 4.2, 10.2"
  expect day("1, -2.5, 3.25 ice, 4") == "1.44 ice, -2.50 ice, 4.00 ice, 5.75 ice"
}

test "a gap isn't averaged in as zero, and leaves no total" {
  expect day(each("4, 4, missing:equipment, 4", "4, 4, 4"))
    == "4 incomplete, 4 incomplete, 4 incomplete, missing:too_few incomplete"
}

test "too few usable readings give no average" {
  expect mean("4, missing, missing:frozen ice, 4") == "missing:too_few ice incomplete"
  expect mean("4, 4") == "missing:too_few incomplete"
  expect mean("4, 4, 4", Policy {}) == "missing:too_few incomplete"
  nothing = summarize([], each(0, 4), three_of_four)
  expect nothing.mean.value() == :missing(:too_few) and nothing.total.value() == :missing(:too_few)
}

test "a reading that's left out still passes on its warnings" {
  strict = Policy { ..three_of_four, rejects: Warnings.of([:suspect]) }
  expect mean("4, 4, 90 suspect, 4", strict) == "4 suspect incomplete"
  expect mean("4, 4, 90 suspect, 4 suspect", strict) == "missing:too_few suspect incomplete"
  expect mean("4, 4, missing:frozen ice, 4") == "4 ice incomplete"
}

test "one limit makes the mean and the total limits" {
  expect day("<=0.05, 0.10, 0.10, 0.20") == "<=0.12, <=0.05, 0.20, <=0.45"
  expect day("1, 2, 3, >=9") == ">=3, 1, >=9, >=15"
  expect day("<=1, 2, 3, >=9") == "missing:indeterminate, <=1, >=9, missing:indeterminate"
}

test "an extreme is only exact if no limit could be beyond it" {
  expect day("<=5, 2, 3, 4") == "<=4, <=2, <=5, <=14"
  expect day("<=4, 2, 3, 4") == "<=4, <=2, 4, <=13"
  expect day(">=1, 2, 3, 4") == ">=2, >=1, >=4, >=10"
  expect day("<=1, <=2, <=2, <=2") == "<=2, <=1, <=2, <=7"
}

test "a total that's too large doesn't spoil the mean" {
  expect day("999999000, 999999000, 999999000, 999999000")
    == "999999000, 999999000, 999999000, missing:too_large"
}

test "days are summarized in turn, and the last may be cut short" {
  days = summarize_days(series("1, 1, 1, 1, 2 ice, 2, 2, missing, 3"), 4, three_of_four)
  expect days.map(summary => "{summary.mean}")
    == ["1", "2 ice incomplete", "missing:too_few incomplete"]
  expect days.map(summary => summary.usable) == [4, 3, 1]
  expect summarize_days([], 4, three_of_four).is_empty()
}
