// Shortcuts for adding and scaling one reading, which are small enough to go into a caller's loop.
// They work on the words without unpacking them, and leave anything unusual to the plain versions.

part of readings

const powers_of_ten: [Step; 8] = [1, 10, 100, 1000, 10_000, 100_000, 1_000_000, 10_000_000]

// Returns none unless both readings are exact and usable, and the sum needs no rounding.
inline fn Reading.quick_plus(self, other: Reading, policy: Policy) -> Reading? {
  claim if result is some(sum) {
    @kind() == :exact
      and other.kind() == :exact
      and sum.kind() == :exact
      and policy.can_use(self)
      and policy.can_use(other)
      and sum.warnings() == policy.carry(@warnings().union(other.warnings()))
      and sum.known_places() == max(@known_places(), other.known_places())
  }

  claim if result is some(sum) { sum.units() == @units() + other.units() }

  tested_bits = shape_mask | u32(policy.rejects.bits)
  ours = @word & tested_bits
  theirs = (other.word & tested_bits) | (u32(not policy.is_clean(other.word)) << 16)

  // If the two differ in anything but places, the rotation makes their difference far more than 7.
  more_places = (ours -% theirs).rotate_right(places_shift)
  if more_places <= 7 {
    prove are_clean(@word, other.word, more_places, policy) by bits
    prove step(other.known_places()) == step(@known_places()) * powers_of_ten[more_places]
    return Reading { word: try sum_word(@word, other.word, powers_of_ten[more_places], policy) }
  }

  fewer_places = (theirs -% ours).rotate_right(places_shift)
  if fewer_places <= 7 {
    prove are_clean(other.word, @word, fewer_places, policy) by bits
    prove step(@known_places()) == step(other.known_places()) * powers_of_ten[fewer_places]
    return Reading { word: try sum_word(other.word, @word, powers_of_ten[fewer_places], policy) }
  }

  none
}

spec fn are_clean(finer: u32, coarser: u32, more_places: u32, policy: Policy) -> Bool {
  (finer >> kind_shift) & 3 == 1
    and (coarser >> kind_shift) & 3 == 1
    and u8(finer & warnings_mask) & policy.rejects.bits == 0
    and u8(coarser & warnings_mask) & policy.rejects.bits == 0
    and (finer >> places_shift) & 7 == ((coarser >> places_shift) & 7) + more_places
}

// The coarser word's last place is worth `factor` times the finer one's.
inline fn sum_word(finer: u32, coarser: u32, factor: Step, policy: Policy) -> u32? {
  claim if result is some(word) {
    number_in(word) == number_in(finer) + number_in(coarser) * factor
  }

  claim if result is some(word) {
    word & shape_mask == finer & shape_mask
      and word & warnings_mask == policy.carry_in((finer | coarser) & warnings_mask)
  }

  sum = Int(finer) + number_in(coarser) * (1 << payload_shift) * factor
  if not (min_payload << payload_shift <= sum < (max_payload + 1) << payload_shift) { return none }
  policy.carry_in(u32(sum) | (coarser & warnings_mask))
}

// What `step` gives, by a word's three bits for places.
const float_steps: [F64; 8] = [1e7, 1e6, 1e5, 1e4, 1e3, 1e2, 1e1, 1.0]

// Returns none unless the reading is exact and usable, and the result fits at these places. It's
// worked out in floats, so it's also none if it's so near a tie that their error could matter.
inline fn Reading.quick_scaled(
  self,
  numerator: Int,
  denominator: Int,
  places: Places,
  policy: Policy,
) -> Reading? {
  ratio = F64(numerator) / (F64(denominator) * float_steps[places - min_places])
  if not policy.is_clean(@word) { return none }
  units = F64(number_in(@word)) * float_steps[(@word >> places_shift) & 7]
  payload = nearest_payload(units * ratio)
  if not (min_payload <= payload <= max_payload) { return none }
  tag = (u32(places - min_places) << places_shift) | (@word & (kind_mask | warnings_mask))
  Reading { word: policy.carry_in((u32(payload) << payload_shift) | tag) }
}

// From 2^21 to 2^22, an F64's low bits are a fixed-point number with this many after the point.
const fraction_bits = 31
const fixed_point_start = F64(1 << 21)

// The six roundings on the way to a scaled number move it by less than 2 in its last bit.
const fixed_point_doubt: u64 = 8

// Rounds a number and adds the bias. Returns a payload that's out of range if the number is, or if
// it's too near a tie to be sure of.
inline fn nearest_payload(number: F64) -> u64 {
  plus_half = number + (fixed_point_start + F64(number_bias) + 0.5)
  fixed = plus_half.bits() -% fixed_point_start.bits() +% fixed_point_doubt
  is_near_tie = fixed & ((1 << fraction_bits) - 2 * fixed_point_doubt) == 0
  if is_near_tie { 0 } else { fixed >> fraction_bits }
}
