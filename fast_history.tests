import random
import ./helpers { rating_of }
import ./samples

fn one_by_one(history: History, stages: [Reading], first: Size, policy: Policy) -> List<Reading> {
  List.filled_by(stages.size, i => history.flow(stages[i], first + i, policy))
}

test "a record gets the same flows whole, in pieces and one reading at a time" (seed: Int) {
  var rng = random.new(seed)
  first = [0, 7, 1_000_000_000_000][rng.below(3)]
  stages = samples.any_series(edit rng, rng.below(4 * batch_size))
  (history, policy) = (samples.any_history(edit rng, stages, first), samples.any_policy(edit rng))
  var whole = copy stages, pieces = copy stages, at: Size = 0
  history.convert_each(edit whole, first, policy)
  while at < stages.size {
    end = at + 1 + rng.below(stages.size - at)
    history.convert_each(edit pieces[at..end], first + at, policy)
    at = end
  }

  expect whole == one_by_one(history, stages, first, policy)
  expect pieces == whole
}

test "limits around a cutoff get the same flows whole and one at a time" (seed: Int) {
  var rng = random.new(seed)
  exact = samples.any_series(edit rng, rng.below(4 * batch_size))
  (history, policy) = (samples.any_history(edit rng, exact, 0), samples.any_policy(edit rng))
  stages = samples.as_limits(edit rng, exact)
  var whole = copy stages
  history.convert_each(edit whole, 0, policy)
  expect whole == one_by_one(history, stages, 0, policy)
}

fn expect_plain_flows(
  points: [Point],
  places: Places,
  stages: [Reading],
  last_shift: Reading,
  policy: Policy,
) {
  shifts: List<Shift> = [
    Shift { position: 0, reading: Reading.exact(-50, 4) },
    Shift { position: 400, reading: last_shift },
  ]
  history = History.new([Period { start: 0, rating: Rating.new(points, places), shifts }])
  var series = copy stages
  history.convert_each(edit series, 0, policy)
  expect series == one_by_one(history, stages, 0, policy)
}

test "ties and limits are rounded alike, on both sides of where a flow gives up a place" {
  points = [Point { stage: 0, flow: 999.5 }, Point { stage: 2, flow: 1000.5 }]
  last_shift = Reading.parse(each("0.005", "<=0.005", ">=0.005"))
  expect_plain_flows(points, 3, List.filled(402, Reading.exact(1, 0)), last_shift, Policy {
    ties: each(Ties.all),
  })
}

test "flows that are too large for a band, or for a reading, are left to the plain code" {
  points = [Point { stage: 0, flow: 0 }, Point { stage: each(3, 30_000), flow: 999_000_000 }]
  stages = List.filled_by(400, i => Reading.exact(i * i, i % 5))
  expect_plain_flows(points, 2, stages, Reading.exact(1, 1), Policy { extrapolates: true })
}

test "a band is found among points that are crowded into one cell" {
  crowded = List.filled_by(40, i => Point { stage: Amount.units(9 * i), flow: Amount.units(i * i) })
  stages = List.filled_by(400, i => Reading.exact(i, 4))
  expect_plain_flows(
    crowded + [Point { stage: 900, flow: 9 }],
    4,
    stages,
    Reading.exact(0, 0),
    Policy {},
  )
}

test "usable stages take the fast path, in the rating and on both sides of it" {
  rating = rating_of([(1, 0), (2, 20_000)])
  policy = Policy { extrapolates: each(false, true) }
  ramp = Ramp { start: 0, from: Reading.exact(-12, 2), end: 2920, to: Reading.exact(7, 2) }
  stages = List.filled_by(batch_size, i => if i % 2 == 0 {
    Reading.exact(3 * i, 2)
  } else {
    Reading.at_least(30 * i, 3)
  })

  (drift, index) = (ramp.drift(batch_size), rating.band_index(batch_size, policy))
  sides = Period { start: 0, rating, cutoff: each(none, 1.5) }.sides(ramp)
  expect not quick_flows(stages, ramp.halves_at(0), drift, sides, index, policy).has(blank.word)
}

test "stages on both sides of a cutoff take the fast path, even if the shift isn't usable" {
  rating = rating_of([(1, 0), (2, 20)])
  policy = Policy { rejects: Warnings.of([:suspect]) }
  ramp = Ramp.level(0, endless, Reading.parse(each("missing", "0.10 suspect")))
  stages = List.filled_by(batch_size, i => Reading.exact(3 * i, 2))
  (line, sides) = (ramp.line(), Period { start: 0, rating, cutoff: 1.5 }.sides(ramp))
  (drift, index) = (line.drift(batch_size), rating.band_index(batch_size, policy))
  expect not quick_flows(stages, line.halves_at(0), drift, sides, index, policy).has(blank.word)
}
