// Conversion of a whole series from stage to flow.

part of readings

// Enough for 16 m of stage in millimeters, in 128 KB.
const max_remembered = 1 << 14

type Conversion { stage: Reading, flow: Reading }

// Converts a series. A river keeps returning to the same stages, so each answer is remembered in a
// slot that the stage's number picks, and most readings need no search and no division.
pub fn Rating.flows(self, stages: [Reading], policy: Policy) -> List<Reading> {
  claim result == stages.map(stage => @flow(stage, policy))

  var slots = 1
  while slots < min(stages.size, max_remembered) { slots *= 2 }
  var remembered = List.filled(slots, Conversion { stage: blank, flow: @flow(blank, policy) })
  var flows = List.filled(stages.size, blank)
  for i, stage in stages {
    invariant every known in remembered { known.flow == @flow(known.stage, policy) }
    invariant every j in 0..i { flows[j] == @flow(stages[j], policy) }

    edit slot = remembered[Int(stage.word >> payload_shift) & (slots - 1)]

    // The whole word is compared, so a stage never gets the flow of one with other marks.
    if slot.stage != stage { slot = Conversion { stage, flow: @flow(stage, policy) } }
    flows[i] = slot.flow
  }

  flows
}
