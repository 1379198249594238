// Takes a long series through every call that shares its work among cores, and compares the
// answers with those of one reading at a time. any_cores.sh runs it on several counts of cores.
import cores
import readings {
  Amount, Coverage, History, Period, Point, Policy, Rating, Reading, Shift, Warning, Warnings,
}

// It's enough for `encode` to be shared, and leaves the last chunk and the last day cut short.
const size = 600_011

const codes: List<Amount> = [-0.01, 2.5]

// Its places change from one stretch to the next, and it has gaps, limits and warnings throughout.
fn stage(i: Size) -> Reading {
  (number, places) = (i * 7 % 3001 - 20, 2 + i / 50_000 % 2)
  reading = match i % 211 {
    0 | 1 => Reading.missing(:equipment)
    2 => Reading.at_most(number, places)
    150 => Reading.at_least(number, places)
    else => Reading.exact(number, places)
  }

  if i % 13 == 0 { reading.marked(Warning.all[i % 6]) } else { reading }
}

fn check(call: Str, agrees: Bool) {
  if not agrees { panic("{call} gave another answer on {cores.count()} cores") }
}

fn main() {
  policy = Policy {
    rejects: Warnings.of([:suspect]),
    estimated_when: Warnings.of([:ice]),
    coverage: Coverage { usable: 3, out_of: 4 },
  }

  stages = List.filled_by(size, i => stage(i))
  stored = stages.flat_map(reading => copy reading.bits().le_bytes()[..])
  check("encode", readings.encode(stages) == stored)
  check("decode", readings.decode(stored) == stages)

  text = stages.map(reading => "{reading}\n").join("")
  check("to_lines", readings.to_lines(stages) == text)
  check("parse_lines", readings.parse_lines(text) == stages)
  check("a refusal", first_unreadable("{text}1.2:\n{text}ice\n") == size + 1)
  check("a text that's cut off", first_unreadable(text[..text.size - 1]) == size)

  var cleaned = copy stages
  readings.make_codes_missing(edit cleaned, codes)
  check("make_codes_missing", cleaned == stages.map(reading => without_codes(reading)))

  offset = Reading.exact(-137, 2).marked(:provisional)
  var sums = copy stages, meters = copy stages
  readings.add_to_each(edit sums, offset, policy)
  check("add_to_each", sums == stages.map(reading => reading.plus(offset, policy)))
  readings.scale_each(edit meters, 3048, 10_000, 3, policy)
  check("scale_each", meters == stages.map(reading => reading.scaled(3048, 10_000, 3, policy)))

  rating = Rating.new([Point { stage: 0.1, flow: 0.5 }, Point { stage: 25, flow: 4321 }], 2)
  flows = stages.map(reading => rating.flow(reading, policy))
  check("flows", rating.flows(stages, policy) == flows)
  var converted = copy stages
  rating.convert_each(edit converted, policy)
  check("convert_each", converted == flows)

  check_history(stages, rating, none, policy)
  check_history(stages, rating, 2.5, policy)

  for per_day in [96, 40_000] {
    days = stages.chunks(per_day).map(day => readings.summarize(day, per_day, policy))
    check("summarize_days", readings.summarize_days(stages, per_day, policy) == days)
  }

  Console.print("The answers agree on {cores.count()} cores.")
}

fn check_history(stages: [Reading], rating: Rating, cutoff: Amount?, policy: Policy) {
  shifts = List.filled_by(200, i => Shift { position: 3001 * i, reading: stage(i) })
  history = History.new([
    Period { start: 10, end: 250_000, rating, shifts, cutoff },
    Period { start: 290_000, rating, warnings: Warnings.of([:provisional]), shifts, cutoff },
  ])
  var shifted = copy stages
  history.convert_each(edit shifted, 7, policy)
  check("a history", shifted == List.filled_by(size, i => history.flow(stages[i], 7 + i, policy)))
}

fn without_codes(reading: Reading) -> Reading {
  var alone = [reading]
  readings.make_codes_missing(edit alone, codes)
  alone[0]
}

fn first_unreadable(text: Str) -> Size? {
  _ = readings.parse_lines(text) catch problem { return problem.line_number }
  none
}
