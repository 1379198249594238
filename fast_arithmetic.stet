// A shortcut for adding one reading, which is small enough to go into a caller's loop. It works on
// the words without unpacking them, and leaves anything unusual to the plain version.

part of readings

// Returns none unless both readings are exact and usable, and the sum needs no rounding.
inline fn Reading.quick_plus(self, other: Reading, policy: Policy) -> Reading? {
  claim if result is some(sum) {
    @kind() == :exact
      and other.kind() == :exact
      and sum.kind() == :exact
      and policy.can_use(self)
      and policy.can_use(other)
      and sum.warnings() == policy.carry(@warnings().union(other.warnings()))
      and sum.known_places() == max(@known_places(), other.known_places())
  }

  claim if result is some(sum) { sum.units() == @units() + other.units() }

  tested_bits = shape_mask | u32(policy.rejects.bits)
  ours = @word & tested_bits

  // Only `other` is tested for being exact and usable, and `self` has to match it. If it isn't, it
  // gets bit 16, which `ours` never has. So two limits, or two rejected readings, never match.
  theirs = (other.word & tested_bits) | (u32(not policy.is_clean(other.word)) << 16)

  // If the two differ in anything but places, the rotation makes their difference far more than 7.
  more_places = (ours -% theirs).rotate_right(places_shift)
  if more_places <= 7 {
    prove are_clean(@word, other.word, more_places, policy) by bits
    prove step(other.known_places()) == step(@known_places()) * powers_of_ten[more_places]
    return Reading { word: try sum_word(@word, other.word, powers_of_ten[more_places], policy) }
  }

  fewer_places = (theirs -% ours).rotate_right(places_shift)
  if fewer_places <= 7 {
    prove are_clean(other.word, @word, fewer_places, policy) by bits
    prove step(@known_places()) == step(other.known_places()) * powers_of_ten[fewer_places]
    return Reading { word: try sum_word(other.word, @word, powers_of_ten[fewer_places], policy) }
  }

  none
}

spec fn are_clean(finer: u32, coarser: u32, more_places: u32, policy: Policy) -> Bool {
  (finer >> kind_shift) & 3 == 1
    and (coarser >> kind_shift) & 3 == 1
    and u8(finer & warnings_mask) & policy.rejects.bits == 0
    and u8(coarser & warnings_mask) & policy.rejects.bits == 0
    and (finer >> places_shift) & 7 == ((coarser >> places_shift) & 7) + more_places
}

// The coarser word's last place is worth `factor` times the finer one's.
inline fn sum_word(finer: u32, coarser: u32, factor: Step, policy: Policy) -> u32? {
  claim if result is some(word) {
    number_in(word) == number_in(finer) + number_in(coarser) * factor
  }

  claim if result is some(word) {
    word & shape_mask == finer & shape_mask
      and word & warnings_mask == policy.carry_in((finer | coarser) & warnings_mask)
  }

  sum = Int(finer) + number_in(coarser) * (1 << payload_shift) * factor
  if not (min_payload << payload_shift <= sum < (max_payload + 1) << payload_shift) { return none }
  policy.carry_in(u32(sum) | (coarser & warnings_mask))
}
