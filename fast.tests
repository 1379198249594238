const wary = Policy {
  rejects: Warnings.of([:suspect]),
  coverage: Coverage { usable: 1, out_of: 2 },
}

fn clean_run(size: Size) -> List<Reading> { List.filled_by(size, i => Reading.exact(i - 40, 2)) }

// The plain path gives the same answers, so no other test would notice if the fast one never ran.
test "ordinary blocks take the fast path" {
  block = clean_run(block_size)
  expect scan(block, wary) is not none
  expect scan(block.map(reading => reading.marked(:provisional)), wary) is not none
}

test "one odd reading is noticed, wherever it is in a block" {
  odd = Reading.parse(
    each("missing", "<=0.05", ">=0.05", "0.5", "0.050", "0.05 ice", "9.05 suspect")
  )
  for at in 0..2 * block_size + 3 {
    var run = clean_run(2 * block_size + 3)
    run[at] = odd
    expect tally_by_blocks(run, wary) == tally_one_by_one(run, wary)
  }
}

test "a block of one reading, repeated" (reading: Reading) {
  run = List.filled(block_size, reading)
  expect tally_by_blocks(run, wary) == tally_one_by_one(run, wary)
}

test "the largest numbers add up" {
  run = List.filled(3 * block_size, Reading.exact(each(max_number, -max_number), each(-3, 4)))
  expect tally_by_blocks(run, wary) == tally_one_by_one(run, wary)
}

fn flows(stages: [Reading]) -> List<Text> {
  rating = Rating.new([Point { stage: 0, flow: 0 }, Point { stage: 100, flow: 200 }], 1)
  rating.flows(stages, wary).map(flow => "{flow}")
}

test "stages with the same digits don't share a flow" {
  stages = ["5", "5 ice", "<=5", "0.5", "5 suspect", "missing", "5", "5"]
  expect flows(stages.map(cell => Reading.parse(cell))) == [
    "10.0",
    "10.0 ice",
    "<=10.0",
    "1.0",
    "missing:rejected suspect",
    "missing:unrecorded",
    "10.0",
    "10.0",
  ]
  expect flows([]).is_empty()
}

test "a series with more stages than are remembered" {
  rating = Rating.new([Point { stage: 0, flow: 0 }, Point { stage: 100, flow: 200 }], 3)
  stages = List.filled_by(max_remembered + 100, i => Reading.exact(i, 3))
  expect rating.flows(stages, wary) == List.filled_by(stages.size, i => Reading.exact(2 * i, 3))
}
