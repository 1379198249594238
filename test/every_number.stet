// Takes every number that a reading can have, at each choice of places, through the built fast
// paths.
import readings { Point, Policy, Rating, Reading, max_number }

fn main() {
  policy = Policy {}
  (offset, meters_per_foot) = (Reading.exact(-137, 2), Reading.exact(3048, 4))
  rating = Rating.new([Point { stage: -7, flow: 0.1 }, Point { stage: 90, flow: 123_456 }], 2)
  for places in readings.min_places..=readings.max_places {
    all = List.filled_by(2 * max_number + 1, i => Reading.exact(i - max_number, places))
    text = readings.to_lines(all)
    if readings.parse_lines(text) != all { panic("lines with {places} places came back changed") }
    for i, line in text.lines() {
      if line != "{all[i]}" or Reading.parse(line) != all[i] { panic("{line} isn't {all[i]}") }
    }

    var sums = copy all, meters = copy all
    readings.add_to_each(edit sums, offset, policy)
    readings.scale_each(edit meters, 3048, 10_000, places, policy)
    for i, feet in all {
      if sums[i] != feet.plus(offset, policy) { panic("{feet} was corrected to {sums[i]}") }

      // `times` has no fast path.
      expected = feet.times(meters_per_foot, places, policy)
      if meters[i] != expected or feet.scaled(3048, 10_000, places, policy) != expected {
        panic("{feet} feet weren't scaled to {expected} meters")
      }
    }

    stages = all[max_number - 20_000..max_number + 20_000].repeat(20)
    if rating.flows(stages, policy) != stages.map(stage => rating.flow(stage, policy)) {
      panic("stages with {places} places got the wrong flows")
    }
  }

  Console.print("The fast paths agree on every number.")
}
