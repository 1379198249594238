// Takes fifty years of readings, one a minute, through storage, conversion and daily summaries.
import readings { Coverage, Point, Policy, Rating, Reading, Warnings }

const per_day = 1440
const days = 50 * 365

// Each day has a steady stage of its own. January is icy, and every tenth day loses its morning.
fn stage(day: Int, minute: Int) -> Reading {
  if day % 10 == 9 and minute < 720 { return Reading.missing(:equipment) }
  steady = Reading.exact(day % 1000, 2)
  if day % 365 < 31 { steady.marked(:ice) } else { steady }
}

fn expected_mean(day: Int) -> Text {
  marks = if day % 365 < 31 { " estimated ice" } else { "" }
  if day % 10 == 9 { "missing:too_few{marks} incomplete" } else { "{day % 1000}.0{marks}" }
}

fn main() {
  stages = List.filled_by(days * per_day, i => stage(i / per_day, i % per_day))
  stored = readings.encode(stages)
  if stored.size != 4 * days * per_day { panic("{stored.size} bytes were stored") }
  loaded = readings.decode(stored)
  if loaded != stages { panic("the stored readings came back changed") }

  policy = Policy {
    estimated_when: Warnings.of([:ice]),
    coverage: Coverage { usable: 3, out_of: 4 },
  }

  rating = Rating.new([Point { stage: 0, flow: 0 }, Point { stage: 10, flow: 1000 }], 1)
  flows = rating.flows(loaded, policy)
  summaries = readings.summarize_days(flows, per_day, policy)
  if summaries.size != days { panic("{summaries.size} days were summarized") }
  for day, summary in summaries {
    if "{summary.mean}" != expected_mean(day) { panic("day {day} has the mean {summary.mean}") }
  }

  whole = readings.summarize(flows, flows.size, policy)
  if whole.usable != days * per_day * 19 / 20 { panic("{whole.usable} readings were usable") }
  Console.print("{flows.size} readings have the mean {whole.mean}")
}
