// Conversion from water height (stage) to flow, by a table that's read along straight lines.

part of readings

pub data Point { stage: Amount, flow: Amount }

// Flow never falls as the stage rises, which is why a limit on one is a limit on the other.
pub type Rating { pub readonly points: List<Point>, pub readonly places: Places }
  claim @points.size >= 2
  claim every point in @points { point.is_in_range() }
  claim every j in 0..@points.size {
    every i in 0..j {
      @points[i].stage < @points[j].stage and @points[i].flow <= @points[j].flow
    }
  }

// Each case but the first has the index of the point that's at fault.
pub type BadRating =
  | too_few_points
  | out_of_range(Size)
  | stage_not_rising(Size)
  | flow_falling(Size)

pub BadRating is Shown {
  fn text(self) -> Text {
    match self {
      :too_few_points => "a rating needs at least two points"
      :out_of_range(i) => "point {i} has a negative flow, or a value too large for a reading"
      :stage_not_rising(i) => "point {i} has a stage no higher than the one before"
      :flow_falling(i) => "point {i} has less flow than the one before"
    }
  }
}

// The points go from lowest to highest, and `places` is how many decimal places the flows get.
pub fn Rating.new(points: [Point], places: Places) -> Rating fails BadRating {
  claim succeeds
    == (points.size >= 2
      and (every point in points { point.is_in_range() })
      and every i in 1..points.size {
        points[i - 1].stage < points[i].stage and points[i - 1].flow <= points[i].flow
      })

  claim if succeeds { result.points == points and result.places == places }

  if points.size < 2 { fail :too_few_points }
  for i, point in points {
    if not point.is_in_range() { fail :out_of_range(i) }
    if i > 0 and point.stage <= points[i - 1].stage { fail :stage_not_rising(i) }
    if i > 0 and point.flow < points[i - 1].flow { fail :flow_falling(i) }
  }

  Rating { points: copy points, places }
}

fn Point.is_in_range(self) -> Bool {
  -max_units <= @stage.units <= max_units and 0 <= @flow.units <= max_units
}

// Below the table, the flow is at most the first point's, or is zero if that point's is. Above it,
// the flow is at least the last point's, unless the policy extrapolates.
pub fn Rating.flow(self, stage: Reading, policy: Policy) -> Reading {
  if policy.refusal(stage) is some(reason) { return pack_missing(reason, stage.warnings()) }
  @flow_at(stage.kind(), stage.units(), stage.warnings(), policy)
}

// A stage in ten-thousandths. With a shift added, it may be more than a reading can hold.
type Height = Int where -max_height <= it <= max_height
const max_height = 2 * max_units

inline fn Rating.flow_at(
  self,
  height_kind: Kind,
  height: Height,
  carried: Warnings,
  policy: Policy,
) -> Reading {
  (table_kind, flow) = @table_at(height, policy)
  warnings = @warnings_at(height, carried, policy)

  // The two doubts add up as they do in a sum, so if they point opposite ways nothing is known.
  kind = kind_of_sum(height_kind, table_kind) else return pack_missing(:outside_rating, warnings)
  policy.finish(kind, flow, @places, warnings)
}

// What the table says of the flow at an exact height.
inline fn Rating.table_at(self, height: Height, policy: Policy) -> (Kind, Fraction) {
  (bottom, top) = (@points[0], @points[@points.size - 1])
  if height < bottom.stage.units {
    (if bottom.flow == 0 { :exact } else { :at_most }, Fraction { numerator: bottom.flow.units })
  } else if height > top.stage.units and not policy.extrapolates {
    (:at_least, Fraction { numerator: top.flow.units })
  } else {
    line = @line_for(height)
    (:exact, along_line(@points[line], @points[line + 1], height))
  }
}

inline fn Rating.warnings_at(self, height: Height, carried: Warnings, policy: Policy) -> Warnings {
  is_extrapolated = height > @points[@points.size - 1].stage.units and policy.extrapolates
  if is_extrapolated { carried.including(:extrapolated) } else { carried }
}

// Line n joins points n and n + 1. A height above the table gets the last line.
fn Rating.line_for(self, height: Height) -> Size {
  claim result + 1 < @points.size
  claim result == 0 or @points[result].stage.units < height
  claim result + 2 == @points.size or height <= @points[result + 1].stage.units

  @points[1..@points.size - 1].partition_point(point => point.stage.units < height)
}

fn along_line(low: Point, high: Point, height: Height) -> Fraction {
  proved require low.is_in_range(), high.is_in_range(), low.stage < high.stage

  run = high.stage.units - low.stage.units
  rise = high.flow.units - low.flow.units
  Fraction {
    numerator: i128(low.flow.units) * run + i128(height - low.stage.units) * rise,
    denominator: run,
  }
}
