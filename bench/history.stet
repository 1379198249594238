// Times fifty years at 96 a day, by one rating and by twenty periods with a shift each month,
// with and without a cutoff.
import random
import readings { Amount, History, Period, Point, Policy, Rating, Reading, Shift, Warnings }
import extra/timing
import ./network

const size = 50 * 365 * network.per_day
const per_period = size / 20
const per_month = size / 600

fn history_on(rating: Rating, cutoff: Amount?, are_missing: Bool = false) -> History {
  var rng = random.new(1)
  History.new(List.filled_by(20, i => Period {
    start: i * per_period,
    end: (i + 1) * per_period,
    rating,
    shifts: List.filled_by(30, month => Shift {
      position: i * per_period + month * per_month,
      reading: if are_missing {
        Reading.missing(:equipment)
      } else {
        Reading.exact(rng.below(25) - 12, 2)
      },
    }),
    cutoff,
  }))
}

// A gauge of bench/archive.stet, in meters.
fn river() -> (List<Reading>, Rating) {
  gauge = network.gauge(0, 50)
  :stored(bytes) = gauge.record else panic("the first gauge's record is stored")
  var stages = readings.decode(bytes)
  readings.scale_each(edit stages, 3048, 10_000, 3, Policy {})
  (stages, Rating.new(gauge.points, 2))
}

fn compare(name: Str, stages: List<Reading>, rating: Rating, cutoff: Amount = 1.5) {
  policy = Policy { estimated_when: Warnings.of([:ice]) }
  histories = [
    ("a history", history_on(rating, none)),
    ("with cutoffs", history_on(rating, cutoff)),
    ("and missing shifts", history_on(rating, cutoff, are_missing: true)),
  ]
  inputs = timing.inputs_with_size([stages], "reading", series => series.size)
  report = timing.run(timing.Options { rounds: 20 }, (edit bench) => {
    bench.time_with_setup(
      "one rating",
      inputs,
      series => copy series,
      (take series) => {
        rating.convert_each(edit series, policy)
        series.last()
      },
    )
    for (label, history) in histories {
      bench.time_with_setup(
        label,
        inputs,
        series => copy series,
        (take series) => {
          history.convert_each(edit series, 0, policy)
          series.last()
        },
      )
    }
  })

  Console.print("{name}, on {rating.points.size} points\n{report.text()}")
}

fn main() {
  var rng = random.new(1)
  (stages, rating) = river()
  compare("a river", stages, rating)
  compare(
    "stages that jump about",
    List.filled_by(size, _ => Reading.exact(rng.below(800), 2)),
    rating,
  )
  compare("nothing but limits", List.filled_by(size, i => Reading.at_most(i / 96 % 800, 2)), rating)
  compare(
    "limits that reach across the cutoff",
    List.filled_by(size, i => if i / 96 % 2 == 0 {
      Reading.at_least(150, 2)
    } else {
      Reading.at_most(151, 2)
    }),
    rating,
  )
  compare("flows that give up places", stages, Rating.new(rating.points, 4))

  pairs: List<(Amount, Amount)> = [(0.2, 0), (1, 2), (2, 12), (3, 30)]
  creek = Rating.new(pairs.map(((stage, flow)) => Point { stage, flow }), 2)
  compare("a clean creek", List.filled_by(size, i => Reading.exact(50 + i / 9 % 200, 2)), creek)
  compare(
    "a creek that's often dry",
    List.filled_by(size, i => Reading.exact(i / 96 % 40, 2)),
    creek,
    cutoff: 0.3,
  )
}
