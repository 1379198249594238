// A shortcut for printing ordinary readings. It makes a number's characters all at once, as the
// bytes of a u64 whose lowest byte is the first.

part of readings

// The values of the three digits of each number below 1,000.
const digit_triples: List<u32> =
  List.filled_by(1000, n => u32((n / 100) | ((n / 10 % 10) << 8) | ((n % 10) << 16)))

// What follows the value, for each set of warnings.
const warning_texts: List<Text> = List.filled_by(
  64,
  bits => Warnings { bits: u8(bits) }.list().map(warning => " {warning.name}").join(""),
)

type Spelling { characters: u64, size: Int where 0 <= it <= 8 }

// Spells a reading's value. Returns none unless it's exact, and its places aren't negative.
inline fn Reading.quick_spelling(self) -> Spelling? {
  claim if result is some(spelling) { spelling.spells(value_text(self)) }

  if @kind() != :exact { return none }
  (number, places) = (@number(), @known_places())
  if places < 0 { return none }
  digits = digits_of(number)
  spelling = Spelling.of(digits, number < 0, places)
  proof is_the_plain_spelling(spelling, number, places)
  spelling
}

// The values of a number's digits, with zeros in front to make seven.
inline fn digits_of(number: Number) -> u64 {
  claim are_digits_of(result, number.abs())

  magnitude = u32(number.abs())
  (high, low) = (digit_triples[magnitude / 1000], digit_triples[magnitude % 1000])
  proof triples_join(high, low, magnitude / 1000, magnitude % 1000)
  (u64(high) << 8) | (u64(low) << 32)
}

inline fn Spelling.of(seven_digits: u64, is_negative: Bool, places: Places) -> Spelling {
  require places >= 0
  proved require is_six_digits(seven_digits)
  claim result.shows(seven_digits, is_negative, unprinted(seven_digits, places), places) by {
    cases places
  }

  (values, whole) = (seven_digits >> 8, 6 - places)
  leading_zeros = min(values.trailing_zeros() / 8, whole - 1)
  prove unprinted(seven_digits, places) == leading_zeros + 1
  digits = values | ('0' * each_byte)
  point = u64(1) << (8 * whole)
  padded = (digits & (point - 1)) | ('.' * point) | ((digits & ~(point - 1)) <<% 8)
  characters = padded >> (8 * leading_zeros)
  size = 6 + Int(places > 0) - leading_zeros
  if is_negative {
    return Spelling { characters: (characters <<% 8) | '-', size: size + 1 }
  }

  Spelling { characters, size }
}

// Writes all eight bytes, of which the first `size` matter.
inline fn Spelling.write_to(self, edit out: [Ascii]) {
  require out.size == 8
  claim every k in 0..8 { out[k] == byte_of(@characters, k) & 0x7f }

  for k in 0..8 { out[k] = u8.wrap(@characters >> (8 * k)) & 0x7f }
}

inline fn Reading.quick_text(self) -> Text? {
  claim if result is some(text) { text == text_of(self) }

  spelling = try @quick_spelling()
  var characters = [Ascii(0); 8]
  spelling.write_to(edit characters)
  var text: Text = characters[..].as_str()
  text.truncate(spelling.size)
  prove text == value_text(self)
  proof warnings_are_listed(@warnings())
  if not @warnings().is_empty() { text.add(warning_texts[@warnings().bits]) }
  text
}
