// Inputs for the tests that compare the package with its plain code, or with the model.
import random
import ./readings {
  Amount, Coverage, History, Period, Places, Point, Policy, Rating, Reading, Reason, Shift, Ties,
  Warning, Warnings,
}

pub fn any_policy(edit rng: random.Rng) -> Policy {
  estimated_odds = [3, 6][rng.below(2)]
  Policy {
    rejects: Warnings.of(Warning.all.filter(_ => rng.below(6) == 0)),
    estimated_when: Warnings.of(Warning.all.filter(_ => rng.below(estimated_odds) == 0)),
    ties: Ties.all[rng.below(2)],
    extrapolates: rng.below(2) == 0,
    coverage: Coverage { usable: 1 + rng.below(10), out_of: 10 },
  }
}

pub fn any_places(edit rng: random.Rng) -> Places { rng.below(8) - 3 }

// Mostly alike, with some that are odd. The numbers are around zero or at an end of their range.
pub fn any_series(edit rng: random.Rng, size: Size) -> List<Reading> {
  places = any_places(edit rng)
  spread = [2, 30, 500, 20_000, 999_999][rng.below(5)]
  center = [0, 0, min(spread, 999_999 - spread), 999_999 - spread, spread - 999_999][rng.below(5)]

  // At the longest odds, a whole day or block usually has no odd reading.
  odds = [1, 2, 4, 20, 30, 200, 300, 20_000][rng.below(8)]
  is_provisional = rng.below(4) == 0
  List.filled_by(size, _ => {
    number = center - spread + rng.below(2 * spread + 1)
    var reading = match if rng.below(odds) == 0 { rng.below(6) } else { 5 } {
      0 | 1 => Reading.missing(Reason.all[rng.below(Reason.all.size)])
      2 => Reading.at_most(number, places)
      3 => Reading.at_least(number, places)
      4 => Reading.exact(number, any_places(edit rng))
      else => Reading.exact(number, places)
    }

    while rng.below(odds + 1) == 0 { reading = reading.marked(Warning.all[rng.below(6)]) }
    if is_provisional { reading.marked(:provisional) } else { reading }
  })
}

// Turns each exact reading into a limit with the same number.
pub fn as_limits(edit rng: random.Rng, series: [Reading]) -> List<Reading> {
  series.map(reading => {
    sign = if reading.kind() == :exact { ["<=", ">="][rng.below(2)] } else { "" }
    Reading.parse("{sign}{reading}")
  })
}

// A numerator and a denominator, which often give ties or come very near them.
pub fn any_ratio(edit rng: random.Rng) -> (Int, Int) {
  large = 1 + rng.below(1 << rng.below(61))
  (numerator, denominator) = match rng.below(5) {
    0 => (3048, 10_000)
    1 => (rng.below(12), 1 + rng.below(12))
    2 => (large + rng.below(3) - 1, 2 * large)
    3 => (rng.below(2 * large), large)
    else => (rng.below(1 << rng.below(63)), large)
  }

  (if rng.below(4) == 0 { -numerator } else { numerator }, denominator)
}

// Changes, adds or drops one character.
pub fn misspelled(edit rng: random.Rng, text: Str) -> Text {
  pieces = ["", "0", "7", "9", ".", "-", "+", "e", " ", "\t", "\r", "/", ":", "<", "\0", "é", "°"]
  at = rng.below(text.size + 1)
  "{text[..at]}{pieces[rng.below(pieces.size)]}{text[min(at + rng.below(2), text.size)..]}"
}

// Its points are around those of the stages, so that some stages are outside it.
pub fn any_rating(edit rng: random.Rng, stages: [Reading]) -> Rating {
  heights =
    stages.filter_map(stage => if stage.value() is :exact(amount) { amount.units } else { none })
  var chosen = (heights.first_items(2 + rng.below(20)) + [0, 1]).sorted(), flow = rng.below(2)
  chosen.dedup()
  max_rise = 10.pow(rng.below(12))
  points = chosen.map(height => {
    flow += rng.below(max_rise) * rng.below(4)
    Point { stage: Amount.units(height), flow: Amount.units(flow) }
  })

  Rating.new(points, any_places(edit rng))
}

// Its periods and shifts are around the positions of these stages, which start at `first`.
pub fn any_history(edit rng: random.Rng, stages: [Reading], first: Size) -> History {
  count = rng.below(5)
  var next = max(first - rng.below(4), 0)
  History.new(List.filled_by(count, i => {
    start = next + rng.below(2) * rng.below(4)
    next = start + 1 + rng.below(1 + 2 * stages.size / count)
    Period {
      start,
      end: if i == count - 1 and rng.below(2) == 0 { none } else { next },
      rating: any_rating(edit rng, stages),
      warnings: Warnings.of(Warning.all.filter(_ => rng.below(12) == 0)),
      shifts: any_shifts(edit rng, start, next),
      cutoff: any_cutoff(edit rng, stages),
    }
  }))
}

// Most are at one of the stages or just beside it, and a few are far beyond any reading.
fn any_cutoff(edit rng: random.Rng, stages: [Reading]) -> Amount? {
  if rng.below(3) == 0 { return none }
  match (try rng.choice(stages)).value() {
    :exact(amount) | :at_most(amount) | :at_least(amount) =>
      Amount.units(amount.units + rng.below(3) - 1)
    :missing(_) => Amount.units([Int.min_value(), Int.max_value()][rng.below(2)])
  }
}

// Some are outside the period, and now and then one is very far off. Half of the time they're tiny,
// which gives ties and keeps the stages within their rating.
fn any_shifts(edit rng: random.Rng, start: Size, end: Size) -> List<Shift> {
  var position = max(start + rng.below(9) - 5, 0) - 1
  are_tiny = rng.below(2) == 0
  any_series(edit rng, rng.below(6)).map(reading => {
    position += 1 + rng.below([2, 8, end - start, end - start, 1 << rng.below(50)][rng.below(5)])
    tiny = reading.scaled(1, 10.pow(4 - (reading.places() else 4) + rng.below(5)), 4, Policy {})
    Shift { position, reading: if are_tiny { tiny } else { reading } }
  })
}
