const wary = Policy { rejects: Warnings.of([:suspect]) }

fn flows(stages: [Reading]) -> List<Text> {
  rating = Rating.new([Point { stage: 0, flow: 0 }, Point { stage: 100, flow: 200 }], 1)
  rating.flows(stages, wary).map(flow => "{flow}")
}

test "stages with the same digits don't share a flow" {
  stages = ["5", "5 ice", "<=5", "0.5", "5 suspect", "missing", "5", "5"]
  expect flows(stages.map(cell => Reading.parse(cell))) == [
    "10.0",
    "10.0 ice",
    "<=10.0",
    "1.0",
    "missing:rejected suspect",
    "missing:unrecorded",
    "10.0",
    "10.0",
  ]
  expect flows([]).is_empty()
}

test "a series with more stages than are remembered" {
  rating = Rating.new([Point { stage: 0, flow: 0 }, Point { stage: 100, flow: 200 }], 3)
  stages = List.filled_by(max_remembered + 100, i => Reading.exact(i, 3))
  expect rating.flows(stages, wary) == List.filled_by(stages.size, i => Reading.exact(2 * i, 3))
}
