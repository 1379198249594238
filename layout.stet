// What a run of readings share when they're printed, so that it's worked out once for them all.

part of readings

// How the readings with the same places, warnings, sign and count of digits are printed.
type Layout {
  // They go from this word up to one whose number is `span` more.
  least_word: u32,
  span: u32,
  // Seven zeros with a point among them, and perhaps a minus sign in place of one.
  template: u64,
  before_point: u64,
  // How many bits of the template are zeros that aren't printed.
  padding: Int where 0 <= it < 64,
  size: Int where 1 <= it <= 8,
}

// Returns none unless the reading is exact, and its places aren't negative.
inline fn Layout.of(reading: Reading) -> Layout? {
  claim if result is some(layout) { layout.is_for(reading) }

  if reading.word & kind_mask != exact_kind { return none }
  (number, places) = (reading.number(), reading.known_places())
  if places < 0 { return none }
  zeros = min(digits_of(number).trailing_zeros() / 8, 6 - places)
  Layout.new(number < 0, zeros, places, reading.warnings())
}

// `zeros` is how many of seven digits aren't printed.
inline fn Layout.new(is_negative: Bool, zeros: Int, places: Places, warnings: Warnings) -> Layout? {
  require places >= 0, 0 <= zeros <= 6 - places

  smallest = if zeros == 6 - places { Int(is_negative) } else { powers_of_ten[6 - zeros] }
  largest = powers_of_ten[7 - zeros] - 1
  least = Number.of(if is_negative { -largest } else { smallest }) else return none
  skipped = max(zeros - Int(is_negative), 0)
  point = u64(1) << (8 * (7 - places))
  minus = if is_negative { u64('0' ^ '-') << (8 * skipped) } else { 0 }
  Layout {
    least_word: pack(:exact, least, places, warnings).word,
    span: try u32.of(largest - smallest),
    template: ('0' * each_byte) ^ (u64('0' ^ '.') * point) ^ minus,
    before_point: point - 1,
    padding: 8 * skipped,
    size: 7 + Int(places > 0) - skipped,
  }
}

// If anything but the number differs, the rotation makes the difference more than any span.
inline fn Layout.suits(self, reading: Reading) -> Bool {
  (reading.word -% @least_word).rotate_right(payload_shift) <= @span
}

inline fn Layout.spell(self, digits: u64) -> Spelling {
  spread = (digits & @before_point) | ((digits & ~@before_point) <<% 8)
  Spelling { characters: (spread | @template) >> @padding, size: @size }
}
