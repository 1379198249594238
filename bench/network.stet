// Makes up the archive of a network of gauges. A gauge's number decides everything about it.
import random
import readings { Amount, Places, Point, Reading }

pub const per_day = 96
const per_year = 365 * per_day

// A gauge's stages in feet, as they were stored, or as text with a reading on each line.
pub type Record = stored(List<u8>) | text(Text)

// The offset is in feet, and the points are in meters and cubic meters a second.
pub data Gauge { record: Record, offset: Reading, points: List<Point> }

pub fn gauge(number: Size, years: Size) -> Gauge {
  var rng = random.new(number)
  stages = any_stages(edit rng, years)
  record: Record = if number % 10 == 9 {
    var text: Text = ""
    for stage in stages { text.add("{stage}\n") }
    :text(text)
  } else {
    :stored(readings.encode(stages))
  }

  Gauge { record, offset: Reading.exact(rng.below(301) - 100, 2), points: any_points(edit rng) }
}

// A river that's high in spring, rises in storms and then falls back slowly.
fn any_stages(edit rng: random.Rng, years: Size) -> List<Reading> {
  places: Places = 2 + rng.below(2)
  per_foot = 10.pow(places)
  (lowest, highest) = (per_foot, 28 * per_foot)  // The instrument's range.
  icy_days = 20 + rng.below(70)
  var rain = 0.0, flood = 0.0, outage = 0
  List.filled_by(years * per_year, i => {
    if rng.below(1200) == 0 { rain += 0.1 + 22.0 * rng.float().powi(5) }
    flood = flood * 0.997 + rain * 0.03
    rain = if rain < 0.0001 { 0.0 } else { rain * 0.97 }
    season = F64(((i + 250 * per_day) % per_year - per_year / 2).abs()) / F64(per_year)
    feet = 0.97 + 6.0 * season + flood + 0.02 * rng.float()
    number = (feet * F64(per_foot)).to_int_clamped(lowest, highest)
    outage = if rng.below(60_000) == 0 { rng.below(600) } else { max(outage - 1, 0) }
    var stage = if outage > 0 {
      Reading.missing(:equipment)
    } else if rng.below(200) == 0 {
      Reading.missing(:unrecorded)
    } else if number == lowest {
      Reading.at_most(number, places)
    } else if number == highest {
      Reading.at_least(number, places)
    } else {
      Reading.exact(number, places)
    }

    if i % per_year < icy_days * per_day { stage = stage.marked(:ice) }
    if i / per_year == years - 1 { stage = stage.marked(:provisional) }
    stage
  })
}

fn any_points(edit rng: random.Rng) -> List<Point> {
  count = 20 + rng.below(981)
  width = 2.0 + 60.0 * rng.float()
  List.filled_by(count, i => {
    depth = 80_000 * i / (count - 1)
    flow = width * (F64(depth) / 10_000.0).pow(1.8)
    Point {
      stage: Amount.units(1000 + depth),
      flow: Amount.units((10_000.0 * flow).to_int() else panic("a flow is finite")),
    }
  })
}
