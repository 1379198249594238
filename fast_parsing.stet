// A shortcut for reading ordinary text, such as `12.34` or `-0.5 ice`. It takes a number's
// characters all at once, as the bytes of a u64 whose lowest byte is the first.

part of readings

const each_byte: u64 = 0x0101_0101_0101_0101

// Returns none for anything but an exact number in its usual form, and warnings after single
// spaces.
inline fn quick_parse(text: Str) -> Reading? {
  is_negative = text.starts_with("-")
  numeral = try Numeral.at_start_of(text.bytes[Int(is_negative)..].load_le64_padded())
  reading =
    Reading.exact(if is_negative { -numeral.number } else { numeral.number }, numeral.places)
  end = Int(is_negative) + numeral.size
  if end == text.size { return reading }
  reading.with_warnings(try quick_warnings(try text.slice(end, text.size)))
}

fn quick_warnings(text: Str) -> Warnings? {
  names = try text.strip_prefix(" ")
  if Warning.from_name(names) is some(only) { return no_warnings.including(only) }
  var warnings = no_warnings
  for name in names.split(' ') { warnings = warnings.including(try Warning.from_name(name)) }
  warnings
}

// Up to six digits, perhaps with a point. `whole` is how many digits come before the point.
type Numeral { number: Number, places: Places, whole: NumeralSize, size: NumeralSize }
type NumeralSize = Int where 0 <= it <= 7

inline fn Numeral.at_start_of(characters: u64) -> Numeral? {
  values = characters ^ ('0' * each_byte)
  others = (values | (values +% 0x76 * each_byte)) & (0x80 * each_byte)  // Those over 9.
  whole = others.trailing_zeros() / 8
  if not (1 <= whole <= 6) { return none }
  if u8.wrap(characters >> (8 * whole)) != '.' {
    return Numeral {
      number: try number_from(values <<% (64 - 8 * whole)),
      places: 0,
      whole,
      size: whole,
    }
  }

  size = (others & (others -% 1)).trailing_zeros() / 8
  places = size - whole - 1
  if size > 7 or not (0 <= places <= max_places) { return none }
  before_point = (u64(1) << (8 * whole)) - 1
  digits = ((values & before_point) <<% 8) | (values & (~before_point <<% 8))
  Numeral { number: try number_from(digits <<% (64 - 8 * size)), places, whole, size }
}

// Joins eight digits into pairs, those into fours, and those into one number.
inline fn number_from(digits: u64) -> Number? {
  pairs = ((digits *% (1 + (10 << 8))) >> 8) & 0x00ff_00ff_00ff_00ff
  fours = ((pairs *% (1 + (100 << 16))) >> 16) & 0x0000_ffff_0000_ffff
  Number.of(Int((fours *% (1 + (10_000 << 32))) >> 32))
}
