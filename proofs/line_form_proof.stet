// Why a line that has another's form is read as the plain version reads it. None of this is
// compiled.

part of readings

spec fn LineForm.is_for(self, model: [u8], size: Int, reading: Reading) -> Bool {
  opaque
  if not (1 <= size <= max_form_size <= model.size <= Size.max_items()) { return false }
  start = Int(model[0] == '-')
  numeral = Numeral.at_start_of(model.load_le64(start)) else return false
  reading.kind() == :exact
    and model[start + numeral.size].is_space()
    and self == LineForm.new(model, size, start, numeral, reading)
}

// Whether the text's first line has this size, counting its line feed, and is this reading.
spec fn starts_with_line(text: [u8], size: Int, reading: Reading) -> Bool {
  text.find_or_end('\n') == size - 1 and reads_as(text[..size - 1].word_list(), reading)
}

proof fn forms_are_read(
  form: LineForm,
  model: [u8],
  size: Int,
  first: Reading,
  text: [u8],
  reading: Reading,
) {
  require form.is_for(model, size, first), starts_with_line(model, size, first)
  require max_form_size <= text.size <= Size.max_items(), form.read(text) == reading

  claim starts_with_line(text, form.size, reading)

  is_negative = model[0] == '-'
  start = Int(is_negative)
  known = Numeral.at_start_of(model.load_le64(start)) else never
  end = start + known.size
  prove form == LineForm.new(model, size, start, known, first) and model[end].is_space()
  numeral_is_loaded(model, start, known.whole, known.size)

  // The two lines only differ in their digits.
  only_digits_differ(form, model, size, start, known, first, text, reading)
  numeral_is_loaded(text, start, known.whole, known.size)
  prove text.find_or_end('\n') == size - 1
  (model_line, line) = (model[..size - 1], text[..size - 1])

  // After their numbers, the two lines are the same.
  prove line[end..] == model_line[end..]

  // So they have the same places and warnings.
  numerals_are_values(model_line, is_negative, model.load_le64(start), known)
  prove model_line.word_list()[1..] == model_line[end..].word_list()
  warnings = warnings_named(model_line[end..].word_list()) else never
  prove first == known.reading(is_negative).with_warnings(warnings)
  numeral = Numeral { ..known, number: reading.number().abs() }
  numerals_are_read(line, is_negative, text.load_le64(start), numeral, warnings)
  only_gains_warnings(first, known.reading(is_negative), warnings)
  differs_in_warnings(numeral.reading(is_negative), reading)
}

proof fn only_gains_warnings(marked: Reading, bare: Reading, warnings: Warnings) {
  require bare.kind() == :exact, marked == bare.with_warnings(warnings)

  claim marked.places() == bare.places() and marked.warnings() == warnings
}

proof fn numeral_is_loaded(text: [u8], start: Int, whole: Int, size: Int) {
  require max_form_size <= text.size <= Size.max_items(), 0 <= start <= 1
  require has_numeral(text.load_le64(start), whole, size)

  claim every k in 0..8 { text[start + k] == byte_of(text.load_le64(start), k) }
  claim every i in start..start + size { text[i] != '\n' }
}

proof fn only_digits_differ(
  form: LineForm,
  model: [u8],
  size: Int,
  start: Int,
  known: Numeral,
  first: Reading,
  text: [u8],
  reading: Reading,
) {
  require 1 <= size <= max_form_size <= model.size <= Size.max_items(), first.kind() == :exact
  require 0 <= start <= 1,
    start + known.size < size,
    has_numeral(model.load_le64(start), known.whole, known.size)
  require form == LineForm.new(model, size, start, known, first)
  require max_form_size <= text.size <= Size.max_items(), form.read(text) == reading

  spec characters = text.load_le64(start)
  claim start == 0 or text[0] == model[0]
  claim every i in start + known.size..size { text[i] == model[i] }
  claim has_numeral(characters, known.whole, known.size)
  claim reading.kind() == :exact
    and reading.known_places() == first.known_places()
    and reading.warnings() == first.warnings()
    and reading.number()
      == (1 - 2 * start) * value_of_bytes(aligned(characters, known.whole, known.size))

  (ours, theirs) = (text.load_le64(0), model.load_le64(0))
  first_words_match(
    min(size, 8),
    ours,
    theirs,
    characters,
    model.load_le64(start),
    start,
    known.whole,
    known.size,
  )
  values = ours ^ form.pattern[0]
  moved = values & form.before_point
  number = number_from(((values ^ moved) | (moved <<% 8)) <<% form.after_number) else never
  prove number == value_of_bytes(aligned(characters, known.whole, known.size))
  keeps_its_tag(reading, first, form.sign * number)
  loaded_word_has_bytes(text, 0)
  loaded_word_has_bytes(model, 0)

  prove start == 0 or byte_of(ours, 0) == byte_of(theirs, 0)
  later_words_match(text, model, 8, size)
  later_words_match(text, model, 16, size)
}

proof fn keeps_its_tag(reading: Reading, first: Reading, number: Number) {
  require first.kind() == :exact
  require reading.word
    == (u32(number + number_bias) << payload_shift) | (first.word & (shape_mask | warnings_mask))

  claim reading.kind() == :exact
    and reading.known_places() == first.known_places()
    and reading.warnings() == first.warnings()
    and reading.number() == number
}

spec fn is_moved_on(later: u64, word: u64, start: Int) -> Bool {
  if start == 0 { later == word } else { later & first_bytes(7) == word >> 8 }
}

proof fn first_words_match(
  count: Int,
  ours: u64,
  theirs: u64,
  our_numeral: u64,
  their_numeral: u64,
  start: Int,
  whole: NumeralSize,
  size: NumeralSize,
) {
  require 0 <= start <= 1, start + size <= count <= 8, has_numeral(their_numeral, whole, size)
  require is_moved_on(our_numeral, ours, start), is_moved_on(their_numeral, theirs, start)

  spec whole_digits = first_bytes(start + whole) & ~first_bytes(start)
  spec digits = whole_digits | (first_bytes(start + size) & ~first_bytes(start + whole + 1))
  spec values = ours ^ (theirs & ~(digits & (0x0f * each_byte)))

  require (values | (values +% (digits & (6 * each_byte))))
      & (first_bytes(count) & ~(digits & (0x0f * each_byte)))
    == 0

  spec moved = values & if whole < size { whole_digits } else { 0 }
  claim has_numeral(our_numeral, whole, size)
  claim every k in 0..8 {
    start <= k < start + size or k >= count or byte_of(ours, k) == byte_of(theirs, k)
  }

  claim ((values ^ moved) | (moved <<% 8)) <<% (64 - 8 * (start + size))
    == aligned(our_numeral, whole, size)

  is_digit_mask(digits, start, whole, size)
  bytes_move_on(our_numeral, ours, start)
  bytes_move_on(their_numeral, theirs, start)
  sixes_catch_others(values, count, start, whole, size)

  prove every k in 0..count {
    if is_digit_at(k, start, whole, size) {
      byte_of(ours, k) == '0' + byte_of(values, k)
    } else {
      byte_of(ours, k) == byte_of(theirs, k)
    }
  } by {
    bytes_match(
      byte_of(ours, k),
      byte_of(theirs, k),
      byte_of(values, k),
      is_digit_at(k, start, whole, size),
    )
  }

  prove has_numeral(our_numeral, whole, size)

  gap_is_closed(values, start, whole, size)
  digits_are_aligned(our_numeral, whole, size)
  closed_up = ((values ^ moved) | (moved <<% 8)) <<% (64 - 8 * (start + size))
  same_bytes_are_equal(closed_up, aligned(our_numeral, whole, size))
}

spec fn is_digit_at(at: Int, start: Int, whole: Int, size: Int) -> Bool {
  start <= at < start + size and at != start + whole
}

spec fn digit_mask(start: Int, whole: NumeralSize, size: NumeralSize) -> u64 {
  require 0 <= start <= 1

  (first_bytes(start + whole) & ~first_bytes(start))
    | (first_bytes(start + size) & ~first_bytes(start + whole + 1))
}

proof fn is_digit_mask(digits: u64, start: Int, whole: NumeralSize, size: NumeralSize) {
  require 0 <= start <= 1, whole <= size, digits == digit_mask(start, whole, size)

  claim every k in 0..8 {
    byte_of(digits, k) == if is_digit_at(k, start, whole, size) { 0xff } else { 0 }
  }
}

proof fn bytes_move_on(later: u64, word: u64, start: Int) {
  require 0 <= start <= 1, is_moved_on(later, word, start)

  claim every k in 0..7 { byte_of(later, k) == byte_of(word, k + start) }
}

proof fn sixes_catch_others(
  values: u64,
  count: Int,
  start: Int,
  whole: NumeralSize,
  size: NumeralSize,
) {
  require 0 <= start <= 1, whole <= size, start + size <= count <= 8

  spec digits = digit_mask(start, whole, size)

  require (values | (values +% (digits & (6 * each_byte))))
      & (first_bytes(count) & ~(digits & (0x0f * each_byte)))
    == 0

  claim every k in 0..8 {
    k >= count or byte_of(values, k) <= if is_digit_at(k, start, whole, size) { 9 } else { 0 }
  } by bits
}

proof fn bytes_match(ours: u8, theirs: u8, value: u8, is_digit: Bool) {
  require if is_digit { '0' <= theirs <= '9' and value <= 9 } else { value == 0 }
  require value == ours ^ if is_digit { theirs & 0xf0 } else { theirs }

  claim if is_digit { ours == '0' + value } else { ours == theirs }
}

proof fn gap_is_closed(values: u64, start: Int, whole: NumeralSize, size: NumeralSize) {
  require 0 <= start <= 1, 1 <= whole <= size
  require every k in 0..8 {
    k >= start + size or is_digit_at(k, start, whole, size) or byte_of(values, k) == 0
  }

  spec moved = values
    & if whole < size { first_bytes(start + whole) & ~first_bytes(start) } else { 0 }
  spec closed_up = ((values ^ moved) | (moved <<% 8)) <<% (64 - 8 * (start + size))
  spec zeros = 8 - size + Int(size > whole)
  claim every k in 0..8 {
    byte_of(closed_up, k)
      == if k < zeros { 0 } else { byte_of(values, k - zeros + Int(k - zeros >= whole) + start) }
  }

  joined = (values ^ moved) | (moved <<% 8)
  if whole < size { digits_move_up(values, start, start + whole) }
  bytes_move_up(joined, 8 - start - size)
}

proof fn digits_move_up(values: u64, start: Int, point: Int) {
  require 0 <= start < point < 8, byte_of(values, point) == 0

  spec moved = values & (first_bytes(point) & ~first_bytes(start))
  claim every k in 0..8 {
    byte_of((values ^ moved) | (moved <<% 8), k)
      == if k == start {
        0
      } else {
        byte_of(values, if start < k <= point { k - 1 } else { k })
      }
  }

  cases start, point
}

proof fn bytes_move_up(word: u64, count: Int) {
  require 0 <= count < 8

  claim every k in 0..8 {
    byte_of(word <<% (8 * count), k) == if k < count { 0 } else { byte_of(word, k - count) }
  }
}

proof fn same_bytes_are_equal(a: u64, b: u64) {
  require every k in 0..8 { byte_of(a, k) == byte_of(b, k) }

  claim a == b
}

proof fn later_words_match(text: [u8], model: [u8], at: Int, size: Int) {
  require max_form_size <= text.size <= Size.max_items(),
    max_form_size <= model.size <= Size.max_items()
  require 0 <= at <= 16, 0 <= size <= max_form_size
  require size <= 8 and at >= 8
    or (text.load_le64(at) ^ model.load_le64(at)) & first_bytes(size - at) == 0

  claim every i in at..min(size, at + 8) { text[i] == model[i] }

  (ours, theirs) = (text.load_le64(at), model.load_le64(at))
  if size > at { first_bytes_match(ours, theirs, min(size - at, 8)) }
}

proof fn first_bytes_match(ours: u64, theirs: u64, count: Int) {
  require 0 <= count <= 8, (ours ^ theirs) & first_bytes(count) == 0

  claim every k in 0..8 { k >= count or byte_of(ours, k) == byte_of(theirs, k) }
}
