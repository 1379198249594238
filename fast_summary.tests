import random
import ./samples

const wary = Policy {
  rejects: Warnings.of([:suspect]),
  coverage: Coverage { usable: 1, out_of: 2 },
}

fn clean_run(size: Size) -> List<Reading> { List.filled_by(size, i => Reading.exact(i - 40, 2)) }

// The plain path gives the same answers, so no other test would notice if the fast one never ran.
test "ordinary days take the fast path, even with gaps" {
  var block = clean_run(96)
  expect quick_summary(block, 96, wary) is not none
  expect quick_summary(block.map(reading => reading.marked(:provisional)), 96, wary) is not none
  (block[0], block[50]) = (Reading.missing(:equipment), Reading.parse("<=1 suspect"))
  (block[1], block[2]) =
    (Reading.missing(:zero_divisor), Reading.parse("missing:too_large suspect"))
  expect quick_summary(block, 96, wary) is not none
}

test "one odd reading is noticed, wherever it is in a block" {
  odd = Reading.parse(
    each(
      "missing",
      "missing:too_large",
      "<=0.05",
      ">=0.05",
      "0.5",
      "0.050",
      "0.05 ice",
      "9.05 suspect",
    )
  )
  for at in 0..67 {
    var run = clean_run(67)
    run[at] = odd
    expect tally_by_blocks(run, wary) == tally_one_by_one(run, wary)
  }
}

test "a block of one reading, repeated" (reading: Reading) {
  run = List.filled(32, reading)
  expect tally_by_blocks(run, wary) == tally_one_by_one(run, wary)
}

test "the largest numbers add up" {
  run = List.filled(3 * block_size, Reading.exact(each(max_number, -max_number), each(-3, 4)))
  expect tally_by_blocks(run, wary) == tally_one_by_one(run, wary)
}

test "a period of several blocks agrees with the plain version" (seed: Int) {
  var rng = random.new(seed)
  (run, policy) = (samples.any_series(edit rng, block_size + 70), samples.any_policy(edit rng))
  expect tally_by_blocks(run, policy) == tally_one_by_one(run, policy)
}

test "days that are shared among cores stay in order" {
  per_day = each(96, chunk_size + 1)
  run = clean_run(2 * chunk_size + 200)
  expect summarize_days(run, per_day, wary)
    == run.chunks(per_day).map(day => tally_one_by_one(day, wary).summary(per_day, wary))
}
