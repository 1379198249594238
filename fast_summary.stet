// The fast path for summaries, which goes over blocks of words in vector code and unpacks none.
//
// A reading's shape is its kind and places. Readings of one shape can be compared and added as they
// are, and a block seldom has more than one shape, whatever its gaps and warnings.

part of readings

// This many payloads add up in 32 bits.
const block_size = 1 << payload_shift

type Shape = u32 where it < 32

// `shapes` has a bit for each shape that a usable reading has.
type Survey { warnings: Warnings, shapes: u32 }

// The usable readings of one shape in a block.
type Group {
  kind: Kind,
  places: Places,
  low: Number,
  high: Number,
  count: GroupSize,
  sum: GroupSum,
} where kind != :missing and -max_number * count <= sum <= max_number * count

type GroupSize = Int where 1 <= it <= block_size
type GroupSum = Int where -block_size * max_number <= it <= block_size * max_number

const shapes_with_values: u32 = 0xeeee_eeee
const exact_shapes: u32 = 0x2222_2222

inline fn summarize_by_blocks(readings: [Reading], due: Size, policy: Policy) -> Summary {
  if readings.size <= block_size and quick_summary(readings, due, policy) is some(summary) {
    return summary
  }

  tally_by_blocks(readings, policy).summary(due, policy)
}

// Returns none unless there are enough usable readings, and they're all exact with the same places.
inline fn quick_summary(block: [Reading], due: Size, policy: Policy) -> Summary? {
  require block.size <= block_size

  found = survey(block, policy)
  if found.shapes & exact_shapes == 0 or not found.shapes.is_power_of_two() { return none }
  group = group_of(block, u32(found.shapes.trailing_zeros()), policy)
  if not policy.is_enough(group.count, due) { return none }
  is_complete = group.count == due
  warnings = if is_complete { found.warnings } else { found.warnings.including(:incomplete) }
  (places, carried) = (group.places, policy.carry(warnings))
  Summary {
    mean: policy.quick_finish(group.sum, group.count, places, warnings),
    minimum: pack(:exact, group.low, places, carried),
    maximum: pack(:exact, group.high, places, carried),
    total: if is_complete {
      policy.quick_finish(group.sum, 1, places, warnings)
    } else {
      pack_missing(:too_few, warnings)
    },
    usable: group.count,
  }
}

// Does what `finish` does for an exact `sum / count`, where the sum is a number at these places.
inline fn Policy.quick_finish(
  self,
  sum: GroupSum,
  count: GroupSize,
  places: Places,
  warnings: Warnings,
) -> Reading {
  (down, rest) = (u32(sum.abs()) / u32(count), u32(sum.abs()) % u32(count))
  tie_breaker: u32 = if @ties == :to_even { down & 1 } else { 1 }
  nearest = Int(down) + Int(2 * rest + tie_breaker > count)
  if nearest > max_number {
    return @finish(
      :exact,
      Fraction { numerator: sum * step(places), denominator: count },
      places,
      warnings,
    )
  }

  pack(:exact, if sum < 0 { -nearest } else { nearest }, places, @carry(warnings))
}

simd fn tally_by_blocks(readings: [Reading], policy: Policy) -> Tally {
  claim result.is_within(readings.size)

  var tally = Tally {}, at: Size = 0
  while at < readings.size {
    block = readings[at..min(at + block_size, readings.size)]
    found = survey(block, policy)
    tally.warnings = tally.warnings.union(found.warnings)
    var shapes = found.shapes, counted: Size = 0
    while shapes != 0 {
      invariant counted <= block.size and tally.is_within(at + counted)

      group = group_of(block, u32(shapes.trailing_zeros()), policy)
      counted += group.count
      if counted > block.size { panic("no reading is in two groups") }
      tally.add_group(group)
      shapes &= shapes - 1
    }

    at += block.size
  }

  tally
}

inline fn survey(block: [Reading], policy: Policy) -> Survey {
  rejects = u32(policy.rejects.bits)
  var in_any: u32 = 0, shapes: u32 = 0
  for reading in block {
    word = reading.word
    in_any |= word
    shapes |= if word & rejects == 0 { u32(1) << ((word >> kind_shift) & 31) } else { 0 }
  }

  Survey {
    warnings: Warnings { bits: u8(in_any & warnings_mask) },
    shapes: shapes & shapes_with_values,
  }
}

// The shape has to be one that the block's survey found.
inline fn group_of(block: [Reading], shape: Shape, policy: Policy) -> Group {
  require block.size <= block_size

  (tested_bits, wanted) = (shape_mask | u32(policy.rejects.bits), shape << kind_shift)
  var least = u32.max_value(), greatest: u32 = 0, payloads: u32 = 0, count: u32 = 0
  for i, reading in block {
    // This is why the sums fit in 32 bits, and need no guards.
    invariant count <= i and payloads <= i * (2 * number_bias - 1)

    belongs = reading.word & tested_bits == wanted
    payload = if belongs { reading.word >> payload_shift } else { 0 }

    // The number is in a word's highest bits, so the least word has the least number.
    least = min(least, if belongs { reading.word } else { u32.max_value() })
    greatest = max(greatest, payload)
    payloads += payload
    count += u32(belongs)
  }

  Group.of(least, greatest, payloads, count) else panic("a usable reading has this shape")
}

inline fn Group.of(least_word: u32, greatest_payload: u32, payloads: u32, count: u32) -> Group? {
  least = try Reading.from_bits(least_word)
  sum = Int(payloads) - Int(count) * number_bias
  if least.kind() == :missing or sum.abs() > max_number * Int(count) { return none }
  Group {
    kind: least.kind(),
    places: least.known_places(),
    low: least.number(),
    high: try Number.of(Int(greatest_payload) - number_bias),
    count: try GroupSize.of(Int(count)),
    sum: try GroupSum.of(sum),
  }
}

fn Tally.add_group(edit self, group: Group) {
  proved require @has_room_for(group.count)

  unit = step(group.places)
  @usable += group.count
  @sum += group.sum * unit
  @places = max(@places, group.places)
  span = Span { low: group.low * unit, high: group.high * unit }
  match group.kind {
    :exact => @exact = widened(@exact, span)
    :at_most => @at_most = widened(@at_most, span)
    :at_least => @at_least = widened(@at_least, span)
    :missing => never
  }
}
