// What a run of lines share when they're read, so that only the first has to be taken apart.

part of readings

const max_form_size = 24

// Most lines differ from the one before only in their digits, so they needn't be taken apart. A
// form holds such a line in three u64s, with zeros for its digits, which are all in the first.
type LineForm {
  size: Int where 1 <= it <= max_form_size,
  pattern: [u64; 3],
  // The bits in which a line has to match the pattern.
  fixed: [u64; 3],
  // A 6 for each digit, which takes any value over 9 into the fixed bits.
  sixes: u64,
  // The digits that have to move up a byte, to close the gap that the point leaves.
  before_point: u64,
  // How many bits follow the last digit.
  after_number: Int where 0 <= it < 64,
  sign: Int where -1 <= it <= 1,
  // The reading's places, kind and warnings.
  tag: u32 where it < 1 << payload_shift and it & kind_mask != 0,
}

// The text starts with a line of this size, counting its line feed, that was parsed as `reading`.
inline fn LineForm.of(text: [u8], size: Int, reading: Reading) -> LineForm? {
  claim if result is some(form) { form.is_for(text, size, reading) }

  if not (1 <= size <= max_form_size <= text.size) or reading.kind() != :exact { return none }
  start = Int(text[0] == '-')
  numeral = try Numeral.at_start_of(text.load_le64(start))
  end = start + numeral.size
  if end == 0 or not text[end].is_space() { return none }
  LineForm.new(text, size, start, numeral, reading)
}

inline fn LineForm.new(
  text: [u8],
  size: Int,
  start: Int,
  numeral: Numeral,
  reading: Reading,
) -> LineForm {
  require 1 <= size <= max_form_size <= text.size, reading.kind() == :exact
  require 0 <= start <= 1, start + numeral.size >= 1

  end = start + numeral.size
  whole = first_bytes(start + numeral.whole) & ~first_bytes(start)
  digits = whole | (first_bytes(end) & ~first_bytes(start + numeral.whole + 1))
  values = digits & (0x0f * each_byte)
  LineForm {
    size,
    pattern: [text.load_le64(0) & ~values, text.load_le64(8), text.load_le64(16)],
    fixed: [first_bytes(size) & ~values, first_bytes(size - 8), first_bytes(size - 16)],
    sixes: digits & (6 * each_byte),
    before_point: if numeral.whole < numeral.size { whole } else { 0 },
    after_number: 64 - 8 * end,
    sign: 1 - 2 * start,
    tag: reading.word & (shape_mask | warnings_mask),
  }
}

// A mask for the first bytes of a u64.
inline fn first_bytes(count: Int) -> u64 {
  if count <= 0 { 0 } else if count >= 8 { u64.max_value() } else { (u64(1) << (8 * count)) - 1 }
}

// Returns none unless the text starts with a line of this form.
inline fn LineForm.read(self, text: [u8]) -> Reading? {
  require text.size >= max_form_size

  values = text.load_le64(0) ^ @pattern[0]
  if (values | (values +% @sixes)) & @fixed[0] != 0 { return none }
  if @size > 8
      and ((text.load_le64(8) ^ @pattern[1]) & @fixed[1])
          | ((text.load_le64(16) ^ @pattern[2]) & @fixed[2])
        != 0 {
    return none
  }

  moved = values & @before_point
  number = try number_from(((values ^ moved) | (moved <<% 8)) <<% @after_number)
  signed: Number = @sign * number
  Reading { word: (u32(signed + number_bias) << payload_shift) | @tag }
}
