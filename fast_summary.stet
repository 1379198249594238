// The fast path for summaries, which goes over blocks of words in vector code and unpacks none.
//
// A reading's shape is its kind and places. Readings of one shape can be compared and added as they
// are, and a block seldom has more than one shape, whatever its gaps and warnings.

part of readings

// This many payloads add up in 32 bits.
const block_size = 1 << payload_shift

type Shape = u32 where it < 32

// `shapes` has a bit for each shape that a usable reading has.
type Survey { warnings: Warnings, has_unstated: Bool, shapes: u32 }

// The usable readings of one shape in a block.
type Group {
  kind: Kind,
  places: Places,
  low: Number,
  high: Number,
  count: GroupSize,
  sum: GroupSum,
} where kind != :missing and -max_number * count <= sum <= max_number * count

type GroupSize = Int where 1 <= it <= block_size
type GroupSum = Int where -block_size * max_number <= it <= block_size * max_number

const shapes_with_values: u32 = 0xeeee_eeee
const exact_shapes: u32 = 0x2222_2222

inline fn summarize_by_blocks(readings: [Reading], due: Size, policy: Policy) -> Summary {
  claim result == tally_one_by_one(readings, policy).summary(due, policy)

  if readings.size <= block_size and quick_summary(readings, due, policy) is some(summary) {
    return summary
  }

  tally = tally_by_blocks(readings, policy)
  proof is_the_plain_tally(tally, readings, policy)
  tally.summary(due, policy)
}

// Returns none unless there are enough usable readings, and they're all exact with the same places.
// Any others have to be plain gaps.
inline fn quick_summary(block: [Reading], due: Size, policy: Policy) -> Summary? {
  require block.size <= block_size
  claim if result is some(summary) {
    summary == tally_one_by_one(block, policy).summary(due, policy)
  }

  found = survey(block, policy)
  if found.has_unstated { return none }
  if found.shapes & exact_shapes == 0 or not found.shapes.is_power_of_two() { return none }
  shape = u32(found.shapes.trailing_zeros())
  proof lowest_bit_is_cleared(found.shapes)
  group = group_of(block, shape, policy)
  if not policy.is_enough(group.count, due) { return none }
  prove shape & 3 == 1 by bits
  prove found.shapes & (found.shapes - 1) == 0

  proof one_group_is_the_tally(group, shape, block, policy)
  group.summary(found.warnings, due, policy)
}

inline fn Group.summary(self, found: Warnings, due: Size, policy: Policy) -> Summary {
  proved require @kind == :exact, policy.is_enough(@count, due)
  claim result == Tally { ..@tally(), warnings: found }.summary(due, policy)

  is_complete = @count == due
  warnings = if is_complete { found } else { found.including(:incomplete) }
  (places, carried) = (@places, policy.carry(warnings))
  proof needs_no_rounding(@low, places, warnings, policy)
  proof needs_no_rounding(@high, places, warnings, policy)
  Summary {
    mean: policy.quick_finish(@sum, @count, places, warnings),
    minimum: pack(:exact, @low, places, carried),
    maximum: pack(:exact, @high, places, carried),
    total: if is_complete {
      policy.quick_finish(@sum, 1, places, warnings)
    } else {
      pack_missing(:too_few, warnings)
    },
    usable: @count,
  }
}

// Does what `finish` does for an exact `sum / count`, where the sum is a number at these places.
inline fn Policy.quick_finish(
  self,
  sum: GroupSum,
  count: GroupSize,
  places: Places,
  warnings: Warnings,
) -> Reading {
  spec value = Fraction { numerator: sum * step(places), denominator: count }
  claim result == @finish(:exact, value, places, warnings)

  (down, rest) = (u32(sum.abs()) / u32(count), u32(sum.abs()) % u32(count))
  tie_breaker: u32 = if @ties == :to_even { down & 1 } else { 1 }
  nearest = Int(down) + Int(2 * rest + tie_breaker > count)
  if nearest > max_number {
    return @finish(
      :exact,
      Fraction { numerator: sum * step(places), denominator: count },
      places,
      warnings,
    )
  }

  number = if sum < 0 { -nearest } else { nearest }
  proof is_what_rounded_gives(number, sum, count, places, self)
  pack(:exact, number, places, @carry(warnings))
}

simd fn tally_by_blocks(readings: [Reading], policy: Policy) -> Tally {
  claim never panics
  claim terminates
  claim result.describes(readings, policy) and result.is_within(readings.size)

  var tally = Tally {}, at: Size = 0
  while at < readings.size {
    invariant at <= readings.size and tally.is_within(at)

    // The plain loop has the same invariant.
    invariant tally.describes(readings[..at], policy)

    block = readings[at..min(at + block_size, readings.size)]
    later = tally_of_block(block, policy)
    proof tallies_join(tally, later, readings[..at + block.size], at, policy)
    tally = tally.joined(later)
    at += block.size
  }

  tally
}

inline fn tally_of_block(block: [Reading], policy: Policy) -> Tally {
  require block.size <= block_size
  claim never panics
  claim terminates
  claim result.describes(block, policy) and result.is_within(block.size)

  found = survey(block, policy)
  var tally = Tally { warnings: found.warnings, has_unstated: found.has_unstated }
  var left = found.shapes
  while left != 0 {
    invariant tally.warnings == found.warnings and tally.is_within(block.size)
    invariant tally.has_unstated == found.has_unstated

    // Each pass moves one shape from those that are left into the tally.
    invariant tally.has_all_but(left, block, policy)
    decreases left

    shape = u32(left.trailing_zeros())
    group = group_of(block, shape, policy)
    proof groups_add_up(tally, group, shape, left, left & (left - 1), block, policy)
    tally = tally.joined(group.tally())
    left &= left - 1
  }

  proof nothing_is_left(tally, block, policy)
  tally
}

inline fn survey(block: [Reading], policy: Policy) -> Survey {
  claim result.warnings == all_warnings(block)
  claim result.has_unstated == any_unstated(block, policy)
  claim are_shapes_of(result.shapes, block, policy)

  rejects = u32(policy.rejects.bits)
  var in_any: u32 = 0, shapes: u32 = 0, least_rank = u32.max_value()
  for i, reading in block {
    invariant in_any & warnings_mask == all_warnings(block[..i]).bits
    invariant every j in 0..i { least_rank <= rank_of(block[j].word) }

    word = reading.word

    // If the reading is rejected, the rotation makes this far more than 31.
    shape = (word & (shape_mask | rejects)).rotate_right(kind_shift)
    bit = if shape < 32 { u32(1) << shape } else { 0 }
    proof shape_is_noted(shapes, bit, reading, policy)
    in_any |= word
    shapes |= bit
    least_rank = min(least_rank, rank_of(word))
  }

  // Few blocks have so low a rank, and only they get a second pass. `any` wouldn't be vectorized.
  has_unstated =
    least_rank < unstated_ranks and block.count(reading => policy.quick_is_unstated(reading)) > 0
  Survey {
    warnings: Warnings { bits: u8(in_any & warnings_mask) },
    has_unstated,
    shapes: shapes & shapes_with_values,
  }
}

// Reorders the words so that those of `too_large`, `indeterminate` and `outside_rating` come first.
// This depends on their stored codes, 9, 8 and 11, which an exclusive or with 9 makes 0, 1 and 2.
// The claim on `quick_is_unstated` fails if those stop being the reasons that count.
inline fn rank_of(word: u32) -> u32 { word ^ (u32(Int(Reason.too_large)) << payload_shift) }

// Just those three reasons rank below this, whatever their warnings.
const unstated_ranks: u32 = 3 << payload_shift

inline fn Policy.quick_is_unstated(self, reading: Reading) -> Bool {
  claim result == @is_unstated(reading)

  (rank_of(reading.word) < unstated_ranks) & (reading.word & u32(@rejects.bits) == 0)
}

inline fn group_of(block: [Reading], shape: Shape, policy: Policy) -> Group {
  require block.size <= block_size
  proved require any reading in block { is_member(reading, shape, policy) }
  claim never panics
  claim result.describes(block, shape, policy)

  (tested_bits, wanted) = (shape_mask | u32(policy.rejects.bits), shape << kind_shift)
  prove shape & 3 != 0
  var least = u32.max_value(), greatest: u32 = 0, payloads: u32 = 0, count: u32 = 0
  for i, reading in block {
    // This is why the sums fit in 32 bits, and need no guards.
    invariant count <= i and payloads <= i * (2 * number_bias - 1)
    invariant min_payload * count <= payloads <= max_payload * count
    invariant count == member_count(block[..i], shape, policy)
    invariant payloads - count * number_bias == member_sum(block[..i], shape, policy)
    invariant every j in 0..i {
      if is_member(block[j], shape, policy) {
        least <= block[j].word and block[j].word >> payload_shift <= greatest
      }
    }

    invariant if count == 0 { least == u32.max_value() and greatest == 0 }
    invariant count == 0 or any j in 0..i {
      is_member(block[j], shape, policy) and block[j].word == least
    }

    invariant count == 0 or any j in 0..i {
      is_member(block[j], shape, policy) and block[j].word >> payload_shift == greatest
    }

    belongs = reading.word & tested_bits == wanted
    prove belongs == is_member(reading, shape, policy)
    payload = if belongs { reading.word >> payload_shift } else { 0 }

    // The number is in a word's highest bits, so the least word has the least number.
    least = min(least, if belongs { reading.word } else { u32.max_value() })
    greatest = max(greatest, payload)
    payloads += payload
    count += u32(belongs)
  }

  Group.of(least, greatest, payloads, count) else panic("a usable reading has this shape")
}

inline fn Group.of(least_word: u32, greatest_payload: u32, payloads: u32, count: u32) -> Group? {
  least = try Reading.from_bits(least_word)
  sum = Int(payloads) - Int(count) * number_bias
  if least.kind() == :missing or sum.abs() > max_number * Int(count) { return none }
  Group {
    kind: least.kind(),
    places: least.known_places(),
    low: least.number(),
    high: try Number.of(Int(greatest_payload) - number_bias),
    count: try GroupSize.of(Int(count)),
    sum: try GroupSum.of(sum),
  }
}

inline fn Group.tally(self) -> Tally {
  claim result.is_within(@count)

  unit = step(@places)
  span = Span { low: @low * unit, high: @high * unit }
  Tally {
    usable: @count,
    sum: @sum * unit,
    places: @places,
    exact: if @kind == :exact { span } else { none },
    at_most: if @kind == :at_most { span } else { none },
    at_least: if @kind == :at_least { span } else { none },
  }
}

inline fn Tally.joined(self, other: Tally) -> Tally {
  proved require other.is_within(other.usable), @has_room_for(other.usable)
  claim never panics
  claim result.is_within(@usable + other.usable)

  Tally {
    warnings: @warnings.union(other.warnings),
    has_unstated: @has_unstated or other.has_unstated,
    usable: @usable + other.usable,
    sum: @sum + other.sum,
    places: max(@places, other.places),
    exact: if other.exact is some(span) { widened(@exact, span) } else { @exact },
    at_most: if other.at_most is some(span) { widened(@at_most, span) } else { @at_most },
    at_least: if other.at_least is some(span) { widened(@at_least, span) } else { @at_least },
  }
}
