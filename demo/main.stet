// Six winter days at a gauge that reports its stage every six hours, and the daily flows that two
// agencies would publish from them.
import readings { Coverage, Point, Policy, Rating, Reading, Warnings }

const per_day = 4

const logbook = [
  ["1.20", "1.22", "1.25", "1.21"],
  ["1.30", "1.42 ice", "1.55 ice", "1.38"],
  ["1.18", "missing:equipment", "1.10", "1.05"],
  ["missing:frozen ice", "missing:frozen ice", "0.90", "0.85"],
  ["0.45", "0.31", "<0.30", "<0.30"],
  ["2.10", "2.85", "3.40", "2.95 provisional"],
]

fn print_daily_flows(title: Str, stages: [Reading], rating: Rating, policy: Policy) {
  Console.print(title)
  flows = rating.flows(stages, policy)
  for index, day in readings.summarize_days(flows, per_day, policy) {
    Console.print("  day {index + 1}: {day.mean}")
  }
}

fn main() {
  var stages = List<Reading>()
  for day in logbook {
    for entry in day { stages.push(Reading.parse(entry)) }
  }

  // Meters, and cubic meters a second.
  points = [
    Point { stage: 0.2, flow: 0 },
    Point { stage: 1, flow: 2 },
    Point { stage: 2, flow: 12 },
    Point { stage: 3, flow: 30 },
  ]

  rating = Rating.new(points, 2)
  ice = Warnings.of([:ice])
  lenient = Policy {
    estimated_when: ice,
    extrapolates: true,
    coverage: Coverage { usable: 3, out_of: 4 },
  }

  print_daily_flows("An agency that estimates what it can:", stages, rating, lenient)
  print_daily_flows("An agency that wants every reading, free of ice:", stages, rating, Policy {
    rejects: ice,
  })

  Console.print("{stages.size} readings are stored in {readings.encode(stages).size} bytes.")
}
