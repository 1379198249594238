// A rating's flow is true, even when its stage is only a limit. The lemmas are in
// proofs/rating_proof.stet. None of this is compiled.

part of readings

// Wherever the water truly stands, the answer is true of the table's flow at that height.
pub proof fn flows_are_true(
  rating: Rating,
  stage: Reading,
  true_stage: Int,
  line: Int,
  policy: Policy,
) {
  require stage.could_be(true_stage), rating.covers(line, true_stage)

  spec flow = rating.flow(stage, policy)
  spec (numerator, run) = (rating.flow_times_run(line, true_stage), rating.run(line))
  claim flow.is_true_of(numerator, run)

  if policy.can_use(stage) {
    holds_on_a_line(rating, stage.kind(), stage.units(), stage.warnings(), true_stage, line, policy)
  }
}

// Below the table, all that's known of the true flow is that it's between none and the first
// point's. The answer is true of any such flow, even if the stage is a limit that's in the table.
pub proof fn low_flows_are_true(
  rating: Rating,
  stage: Reading,
  true_stage: Int,
  true_flow: Int,
  policy: Policy,
) {
  spec bottom = rating.points[0]

  require stage.could_be(true_stage), true_stage < bottom.stage.units
  require 0 <= true_flow <= bottom.flow.units

  spec flow = rating.flow(stage, policy)
  claim flow.is_true_of(true_flow, 1)

  if policy.can_use(stage) {
    holds_below_the_table(
      rating,
      stage.kind(),
      stage.units(),
      stage.warnings(),
      true_stage,
      true_flow,
      policy,
    )
  }
}

// Above the table, a flow that isn't extrapolated is true however the real rating goes on.
pub proof fn high_flows_are_true(
  rating: Rating,
  stage: Reading,
  true_stage: Int,
  true_flow: Int,
  policy: Policy,
) {
  spec top = rating.points[rating.points.size - 1]

  require stage.could_be(true_stage), true_stage > top.stage.units
  require true_flow >= top.flow.units, not policy.extrapolates

  spec flow = rating.flow(stage, policy)
  claim flow.is_true_of(true_flow, 1)

  if policy.can_use(stage) {
    holds_above_the_table(
      rating,
      stage.kind(),
      stage.units(),
      stage.warnings(),
      true_stage,
      true_flow,
      policy,
    )
  }
}

// An exact stage outside the table gets the nearest point's flow, as a limit unless there's no
// flow.
pub proof fn outside_stages_get_limits(rating: Rating, stage: Reading, policy: Policy) {
  require stage.kind() == :exact, policy.can_use(stage)

  spec (bottom, top) = (rating.points[0], rating.points[rating.points.size - 1])
  spec flow = rating.flow(stage, policy)
  claim if stage.units() < bottom.stage.units {
    flow.answers(
      if bottom.flow == 0 { :exact } else { :at_most },
      bottom.flow.units,
      1,
      rating.places,
    )
  }

  claim if stage.units() > top.stage.units and not policy.extrapolates {
    flow.answers(:at_least, top.flow.units, 1, rating.places)
  }
}

// A usable stage within the table gets a flow of its own kind, and not just one that's true.
pub proof fn stages_get_flows(rating: Rating, stage: Reading, line: Int, policy: Policy) {
  require policy.can_use(stage), rating.covers(line, stage.units())
  require policy.extrapolates or stage.units() <= rating.points[line + 1].stage.units

  spec (flow, height) = (rating.flow(stage, policy), stage.units())
  spec (numerator, run) = (rating.flow_times_run(line, height), rating.run(line))
  claim flow.answers(stage.kind(), numerator, run, rating.places)

  heights_get_flows(rating, stage.kind(), height, stage.warnings(), line, policy)
}

// The rest of this file defines the terms that those promises use.

// The flow at a height on a line of the table is `flow_times_run / run`.
pub spec fn Rating.run(self, line: Int) -> Int {
  require 0 <= line < @points.size - 1

  @points[line + 1].stage.units - @points[line].stage.units
}

pub spec fn Rating.flow_times_run(self, line: Int, height: Int) -> Int {
  require 0 <= line < @points.size - 1

  (low, high) = (@points[line], @points[line + 1])
  low.flow.units * @run(line) + (height - low.stage.units) * (high.flow.units - low.flow.units)
}

// Whether a line gives the flow at this height, if the last one goes on for ever.
pub spec fn Rating.covers(self, line: Int, height: Int) -> Bool {
  0 <= line < @points.size - 1
    and @points[line].stage.units <= height
    and (line + 2 == @points.size or height <= @points[line + 1].stage.units)
}
