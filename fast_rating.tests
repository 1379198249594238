import random
import ./helpers { rating_of }
import ./samples

const wary = Policy { rejects: Warnings.of([:suspect]) }

fn flows(stages: [Reading]) -> List<Text> {
  rating = rating_of([(0, 0), (100, 200)], 1)
  rating.flows(stages, wary).map(flow => "{flow}")
}

test "stages with the same digits don't share a flow" {
  stages = ["5", "5 ice", "<=5", "0.5", "5 suspect", "missing", "5", "5"]
  expect flows(stages.map(cell => Reading.parse(cell))) == [
    "10.0",
    "10.0 ice",
    "<=10.0",
    "1.0",
    "missing:rejected suspect",
    "missing:unrecorded",
    "10.0",
    "10.0",
  ]
  expect flows([]).is_empty()
}

test "a series with more stages than are remembered" {
  rating = rating_of([(0, 0), (100, 200)], 3)
  stages = List.filled_by(max_remembered + 100, i => Reading.exact(i, 3))
  expect rating.flows(stages, wary) == List.filled_by(stages.size, i => Reading.exact(2 * i, 3))
}

test "a series that's long enough for tables agrees with the plain version" (seed: Int) {
  var rng = random.new(seed)
  stages = samples.any_series(edit rng, sample_size * readings_per_item + rng.below(40))
  (rating, policy) = (samples.any_rating(edit rng, stages), samples.any_policy(edit rng))
  expected = stages.map(stage => rating.flow(stage, policy))
  expect rating.flows(stages, policy) == expected
  var series = copy stages
  rating.convert_each(edit series, policy)
  expect series == expected
}

test "a gauge that gains a place gets a table for each part of its record" {
  rating = rating_of([(0, 0), (100, 200)], 3)
  stages =
    List.filled_by(3 * chunk_size, i => Reading.exact(i % 301, if i < 20_000 { 2 } else { 3 }))
  expect rating.tables_for(stages, wary).map(table => table.places) == [2, 3]
  expect rating.flows(stages, wary)
    == List.filled_by(stages.size, i => Reading.exact(i % 301 * if i < 20_000 { 20 } else { 2 }, 3))
}
