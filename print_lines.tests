import random
import ./samples

test "each reading gets a line" {
  text =
    "1.25\n<=0.05 ice\nmissing:dry\n23e2\n-0.50 estimated ice provisional\n".repeat(each(0, 1, 9))
  expect to_lines(parse_lines(text)) == text
}

test "a run ends where the sign or the count of digits changes" {
  (places, edge): (Places, Int) =
    (each(0..5), each(1, -1) * each(0, 10, 100, 1000, 10_000, 100_000, 999_990))
  rising = List.filled_by(19, i => Reading.exact(edge - 9 + i, places))
  series = (rising + rising.reversed()).repeat(2)
  expect to_lines(series) == plain_to_lines(series)
}

test "a run ends where the warnings change" {
  series =
    List.filled_by(200, i => Reading.exact(125, 2).with_warnings(Warnings { bits: u8(i / 3 % 64) }))
  expect to_lines(series) == plain_to_lines(series)
}

test "a series prints as the plain version does, and reads back" (seed: Int) {
  var rng = random.new(seed)
  series = samples.any_series(edit rng, rng.below(100))
  expect to_lines(series) == plain_to_lines(series)
  expect parse_lines(to_lines(series)) == series
}

test "the chunks of a long series stay in order" {
  series = List.filled_by(2 * chunk_size + 1, i => Reading.exact(i - 500, 2))
  expect parse_lines(to_lines(series)) == series
}

test "a printed series is refused if it's cut inside a line, and not between two" (seed: Int) {
  var rng = random.new(seed)
  series = samples.any_series(edit rng, 6)
  text = to_lines(series)
  for size in 0..=text.size {
    cut = text[..size]
    whole_lines = cut.count("\n")
    if size == 0 or cut.ends_with("\n") {
      expect parse_lines(cut) == series[..whole_lines]
    } else {
      expect parse_lines(cut) fails refusal
        and refusal == UnreadableLine { line_number: whole_lines + 1, problem: :no_line_feed }
    }
  }
}
