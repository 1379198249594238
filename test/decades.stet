// Takes fifty years of readings, one a minute, through storage, conversion and daily summaries.
import readings {
  Amount, Coverage, History, Period, Point, Policy, Rating, Reading, Shift, Value, Warnings,
}

const per_day = 1440
const days = 50 * 365

// Each day has a steady stage of its own. January is icy, and every tenth day loses its morning.
fn stage(day: Int, minute: Int) -> Reading {
  if day % 10 == 9 and minute < 720 { return Reading.missing(:equipment) }
  steady = Reading.exact(day % 1000, 2)
  if day % 365 < 31 { steady.marked(:ice) } else { steady }
}

fn expected_mean(day: Int) -> Text {
  marks = if day % 365 < 31 { " estimated ice" } else { "" }
  if day % 10 == 9 { "missing:too_few{marks} incomplete" } else { "{day % 1000}.0{marks}" }
}

const first_position = 1_000_000_000_000
const per_period = days * per_day / 20
const per_visit = 40_000

// The shift climbs by 0.0001 a reading until one visit, and falls back to zero by the next.
fn shift_units(i: Int) -> Int { per_visit - (i % (2 * per_visit) - per_visit).abs() }

// Period n's flow is 100 times the height, plus n.
fn check_history(stages: [Reading], cutoff: Amount?, policy: Policy) {
  shifts = List.filled_by(stages.size / per_visit + 2, visit => Shift {
    position: first_position + visit * per_visit,
    reading: Reading.exact(shift_units(visit * per_visit), 4),
  })

  history = History.new(List.filled_by(20, n => Period {
    start: first_position + n * per_period,
    end: first_position + (n + 1) * per_period,
    rating: Rating.new(
      [
        Point { stage: 0, flow: Amount.units(10_000 * n) },
        Point { stage: 20, flow: Amount.units(10_000 * (2000 + n)) },
      ],
      2,
    ),
    shifts,
    cutoff,
  }))

  var flows = copy stages
  history.convert_each(edit flows, first_position, policy)
  for i, flow in flows {
    expected: Value = match stages[i].value() {
      :exact(height) if cutoff is some(highest) and height > highest =>
        :exact(Amount.units(100 * height.units + 10_000 * (i / per_period)))
      :exact(height) =>
        :exact(Amount.units(100 * (height.units + shift_units(i)) + 10_000 * (i / per_period)))
      else => :missing(:equipment)
    }

    if flow.value() != expected { panic("reading {i} has the shifted flow {flow}") }
  }
}

fn main() {
  stages = List.filled_by(days * per_day, i => stage(i / per_day, i % per_day))
  stored = readings.encode(stages)
  if stored.size != 4 * days * per_day { panic("{stored.size} bytes were stored") }
  loaded = readings.decode(stored)
  if loaded != stages { panic("the stored readings came back changed") }

  policy = Policy {
    estimated_when: Warnings.of([:ice]),
    coverage: Coverage { usable: 3, out_of: 4 },
  }

  rating = Rating.new([Point { stage: 0, flow: 0 }, Point { stage: 10, flow: 1000 }], 1)
  flows = rating.flows(loaded, policy)
  summaries = readings.summarize_days(flows, per_day, policy)
  if summaries.size != days { panic("{summaries.size} days were summarized") }
  for day, summary in summaries {
    if "{summary.mean}" != expected_mean(day) { panic("day {day} has the mean {summary.mean}") }
  }

  check_history(loaded, none, policy)
  check_history(loaded, 4.5, policy)
  whole = readings.summarize(flows, flows.size, policy)
  if whole.usable != days * per_day * 19 / 20 { panic("{whole.usable} readings were usable") }
  Console.print("{flows.size} readings have the mean {whole.mean}")
}
