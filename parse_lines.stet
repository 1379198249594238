// Reading a whole series from text, on all cores.

part of readings

// The first line is number 1.
pub data UnreadableLine { line_number: Size, problem: Unreadable }

pub UnreadableLine is Shown {
  fn text(self) -> Text { "line {@line_number}: {@problem}" }
}

// Gives what `Reading.parse` does for each of `text.lines()`, so a blank line is a missing reading.
pub fn parse_lines(text: Str) -> List<Reading> fails UnreadableLine {
  tested claim same as plain_parse_lines

  parse_in_pieces(text, 1 << 18) else plain_parse_lines(text)
}

fn plain_parse_lines(text: Str) -> List<Reading> fails UnreadableLine {
  var readings = List<Reading>()
  for i, line in text.lines() {
    readings.push(plain_parse(line) catch problem {
      fail UnreadableLine { line_number: i + 1, problem }
    })
  }

  readings
}

// Returns none if any line can't be read.
fn parse_in_pieces(text: Str, piece_size: Size) -> List<Reading>? {
  var pieces = List<[u8]>(), rest = text.trim_prefix("\u{feff}").bytes
  while not rest.is_empty() {
    start = min(piece_size, rest.size)
    end = min(start + rest[start..].find_or_end('\n') + 1, rest.size)
    pieces.push(rest[..end])
    rest = rest[end..]
  }

  bounds = bounds_of(parallel.map(pieces, piece => count_lines(piece)))
  var readings = List.filled(bounds[pieces.size], blank)
  were_read =
    parallel.map_parts(edit readings, bounds, (k, edit part) => parse_piece(pieces[k], edit part))
  if were_read.has(false) { none } else { readings }
}

// Where parts of these sizes start when they're laid end to end, and then where the last ends.
fn bounds_of(sizes: [Size]) -> List<Int> {
  claim result.size == sizes.size + 1
  claim every k in 1..result.size { 0 <= result[k - 1] <= result[k] <= result[sizes.size] }
  claim result[sizes.size] >= 0
  claim result[0] == 0 and every k, size in sizes { result[k + 1] == result[k] + size }

  var bounds: List<Int> = [0], end: Size = 0
  for size in sizes {
    invariant bounds.size >= 1 and bounds[bounds.size - 1] == end

    end = Size.of(end + size) else panic("the parts fit in memory")
    bounds.push(end)
  }

  bounds
}

simd fn count_lines(piece: [u8]) -> Size {
  if piece.is_empty() { return 0 }
  piece[..piece.size - 1].count(byte => byte == '\n') + 1
}

// Returns whether all the lines could be read.
simd fn parse_piece(piece: [u8], edit readings: [Reading]) -> Bool {
  var rest = piece, done: Size = 0
  while done < readings.size {
    size = rest.find_or_end('\n')
    line = rest[..size].ascii() else return false
    reading = Reading.parse(line.as_str()) catch _ { return false }
    readings[done] = reading
    done += 1
    found = LineForm.of(rest, size + 1, reading)
    rest = rest[min(size + 1, rest.size)..]
    form = found else continue
    while done < readings.size and rest.size >= max_form_size {
      readings[done] = form.read(rest) else break
      done += 1
      rest = rest[form.size..]
    }
  }

  true
}

const max_form_size = 24

// Most lines differ from the one before only in their digits, so they needn't be taken apart. A
// form holds such a line in three u64s, with zeros for its digits, which are all in the first.
type LineForm {
  size: Int where 1 <= it <= max_form_size,
  pattern: [u64; 3],
  // The bits in which a line has to match the pattern.
  fixed: [u64; 3],
  // A 6 for each digit, which takes any value over 9 into the fixed bits.
  sixes: u64,
  // The digits that have to move up a byte, to close the gap that the point leaves.
  before_point: u64,
  // How many bits follow the last digit.
  after_number: Int where 0 <= it < 64,
  sign: Int where -1 <= it <= 1,
  // The reading's places, kind and warnings.
  tag: u32 where it < 1 << payload_shift and it & kind_mask != 0,
}

// The text starts with a line of this size, counting its line feed, that was parsed as `reading`.
inline fn LineForm.of(text: [u8], size: Int, reading: Reading) -> LineForm? {
  if not (1 <= size <= max_form_size <= text.size) or reading.kind() != :exact { return none }
  start = Int(text[0] == '-')
  numeral = try Numeral.at_start_of(text.load_le64(start))
  end = start + numeral.size
  if end == 0 or not text[end].is_space() { return none }
  whole = first_bytes(start + numeral.whole) & ~first_bytes(start)
  digits = whole | (first_bytes(end) & ~first_bytes(start + numeral.whole + 1))
  values = digits & (0x0f * each_byte)
  LineForm {
    size,
    pattern: [text.load_le64(0) & ~values, text.load_le64(8), text.load_le64(16)],
    fixed: [first_bytes(size) & ~values, first_bytes(size - 8), first_bytes(size - 16)],
    sixes: digits & (6 * each_byte),
    before_point: if numeral.whole < numeral.size { whole } else { 0 },
    after_number: 64 - 8 * end,
    sign: 1 - 2 * start,
    tag: reading.word & (shape_mask | warnings_mask),
  }
}

// A mask for the first bytes of a u64.
inline fn first_bytes(count: Int) -> u64 {
  if count <= 0 { 0 } else if count >= 8 { u64.max_value() } else { (u64(1) << (8 * count)) - 1 }
}

// Returns none unless the text starts with a line of this form.
inline fn LineForm.read(self, text: [u8]) -> Reading? {
  require text.size >= max_form_size

  values = text.load_le64(0) ^ @pattern[0]
  if (values | (values +% @sixes)) & @fixed[0] != 0 { return none }
  if @size > 8
      and ((text.load_le64(8) ^ @pattern[1]) & @fixed[1])
          | ((text.load_le64(16) ^ @pattern[2]) & @fixed[2])
        != 0 {
    return none
  }

  moved = values & @before_point
  number = try number_from(((values ^ moved) | (moved <<% 8)) <<% @after_number)
  signed: Number = @sign * number
  Reading { word: (u32(signed + number_bias) << payload_shift) | @tag }
}
