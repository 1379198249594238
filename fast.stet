// The fast paths, for long runs of readings.

part of readings

// A reading that isn't clean only slows the block that it's in.
const block_size = 32

// A block is clean if its readings are all exact and usable, and have the same places. Warnings
// that the policy accepts don't matter, so a provisional year is as quick as an approved one.
type CleanBlock { warnings: Warnings, places: Places, low: Number, high: Number, sum: BlockSum }
type BlockSum = Int where -block_size * max_number <= it <= block_size * max_number

simd fn tally_by_blocks(readings: [Reading], policy: Policy) -> Tally {
  claim result.is_within(readings.size)

  var tally = Tally {}, at: Size = 0
  while at < readings.size {
    invariant at <= readings.size and tally.is_within(at)

    block = readings[at..min(at + block_size, readings.size)]
    if block.size == block_size and scan(block, policy) is some(clean) {
      tally.add_clean(clean)
    } else {
      for i, reading in block {
        invariant tally.is_within(at + i)

        tally.add(reading, policy)
      }
    }

    at += block.size
  }

  tally
}

// Goes over the words once, without unpacking any. Returns none if the block isn't clean.
inline fn scan(block: [Reading], policy: Policy) -> CleanBlock? {
  require block.size == block_size

  var in_any: u32 = 0, in_all = u32.max_value()
  var least = u32.max_value(), greatest: u32 = 0, payloads: u32 = 0
  for i in 0..block_size {
    word = block[i].word
    in_any |= word
    in_all &= word
    least = min(least, word)
    greatest = max(greatest, word)
    payloads += word >> payload_shift
  }

  first = block[0]
  if first.kind() != :exact or (in_any ^ in_all) & shape_mask != 0 { return none }
  warnings = Warnings { bits: u8(in_any & warnings_mask) }
  if warnings.has_any(policy.rejects) { return none }

  // The number is in a word's highest bits, so the least word has the least number.
  CleanBlock {
    warnings,
    places: first.known_places(),
    low: Number.of(Int(least >> payload_shift) - number_bias) else panic("each word has a number"),
    high: Number.of(Int(greatest >> payload_shift) - number_bias)
      else panic("each word has a number"),
    sum: BlockSum.of(Int(payloads) - block_size * number_bias) else panic("each word has a number"),
  }
}

fn Tally.add_clean(edit self, block: CleanBlock) {
  proved require @has_room_for(block_size)

  unit = step(block.places)
  @warnings = @warnings.union(block.warnings)
  @usable += block_size
  @sum += block.sum * unit
  @places = max(@places, block.places)
  @exact = widened(@exact, Span { low: block.low * unit, high: block.high * unit })
}

// Enough for 16 m of stage in millimeters, in 128 KB.
const max_remembered = 1 << 14

type Conversion { stage: Reading, flow: Reading }

// Converts a series. A river keeps returning to the same stages, so each answer is remembered in a
// slot that the stage's number picks, and most readings need no search and no division.
pub fn Rating.flows(self, stages: [Reading], policy: Policy) -> List<Reading> {
  claim result == stages.map(stage => @flow(stage, policy))

  var slots = 1
  while slots < min(stages.size, max_remembered) { slots *= 2 }
  var remembered = List.filled(slots, Conversion { stage: blank, flow: @flow(blank, policy) })
  var flows = List.filled(stages.size, blank)
  for i, stage in stages {
    invariant every known in remembered { known.flow == @flow(known.stage, policy) }
    invariant every j in 0..i { flows[j] == @flow(stages[j], policy) }

    edit slot = remembered[Int(stage.word >> payload_shift) & (slots - 1)]

    // The whole word is compared, so a stage never gets the flow of one with other marks.
    if slot.stage != stage { slot = Conversion { stage, flow: @flow(stage, policy) } }
    flows[i] = slot.flow
  }

  flows
}
