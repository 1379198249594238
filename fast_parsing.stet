// A shortcut for reading ordinary text, such as `12.34` or `-0.5 ice`. It takes a number's
// characters all at once, as the bytes of a u64 whose lowest byte is the first.

part of readings

// Returns none for anything but an exact number in its usual form, and warnings after single
// spaces.
inline fn quick_parse(text: Str) -> Reading? {
  claim if result is some(reading) { reads_as(text.bytes.word_list(), reading) }

  is_negative = text.starts_with("-")
  characters = text.bytes[Int(is_negative)..].load_le64_padded()
  numeral = try Numeral.at_start_of(characters)
  reading =
    Reading.exact(if is_negative { -numeral.number } else { numeral.number }, numeral.places)
  end = Int(is_negative) + numeral.size
  prove byte_of(characters, numeral.size - 1) != 0
  prove end <= text.size
  if end == text.size {
    proof numerals_are_read(text.bytes, is_negative, characters, numeral, no_warnings)
    return reading
  }

  warnings = try quick_warnings(try text.slice(end, text.size))
  proof numerals_are_read(text.bytes, is_negative, characters, numeral, warnings)
  reading.with_warnings(warnings)
}

fn quick_warnings(text: Str) -> Warnings? {
  claim if result is not none {
    text.bytes.first() == ' ' and result == warnings_named(text.bytes.word_list())
  }

  names = try text.strip_prefix(" ")
  proof space_is_skipped(' ', names.bytes)
  proof names_are_parts(names.bytes)
  if Warning.from_name(names) is some(only) {
    proof parts_one(names.bytes, ' ')
    return no_warnings.including(only)
  }

  var warnings = no_warnings
  spec all = names.bytes.parts(' ')
  spec var done = 0
  for name in names.split(' ') {
    invariant 0 <= done <= all.size and _rest.remaining() == all[done..]
    invariant warnings_named(all[..done]) == warnings

    warnings = warnings.including(try Warning.from_name(name))
    spec done += 1
  }

  warnings
}

// Up to six digits, perhaps with a point. `whole` is how many digits come before the point.
type Numeral { number: Number, places: Places, whole: NumeralSize, size: NumeralSize }
type NumeralSize = Int where 0 <= it <= 7

inline fn Numeral.at_start_of(characters: u64) -> Numeral? {
  claim if result is some(numeral) { numeral.starts(characters) }

  values = characters ^ ('0' * each_byte)
  others = (values | (values +% 0x76 * each_byte)) & (0x80 * each_byte)  // Those over 9.
  whole = others.trailing_zeros() / 8
  if not (1 <= whole <= 6) { return none }
  if u8.wrap(characters >> (8 * whole)) != '.' {
    prove has_numeral(characters, whole, whole) by bits
    return Numeral {
      number: try number_from(values <<% (64 - 8 * whole)),
      places: 0,
      whole,
      size: whole,
    }
  }

  size = (others & (others -% 1)).trailing_zeros() / 8
  places = size - whole - 1
  if size > 7 or not (0 <= places <= max_places) { return none }
  before_point = (u64(1) << (8 * whole)) - 1
  digits = ((values & before_point) <<% 8) | (values & (~before_point <<% 8))
  prove has_numeral(characters, whole, size) by bits
  Numeral { number: try number_from(digits <<% (64 - 8 * size)), places, whole, size }
}

// Joins eight digits into pairs, those into fours, and those into one number.
inline fn number_from(digits: u64) -> Number? {
  claim if every k in 0..8 { byte_of(digits, k) <= 9 } {
    result == Number.of(value_of_bytes(digits))
  }

  pairs = ((digits *% (1 + (10 << 8))) >> 8) & 0x00ff_00ff_00ff_00ff
  fours = ((pairs *% (1 + (100 << 16))) >> 16) & 0x0000_ffff_0000_ffff
  Number.of(Int((fours *% (1 + (10_000 << 32))) >> 32))
}
