// Why a printed reading or series reads back, whole or cut. None of this is compiled.

part of readings

spec fn Written.spells(self, number: Number, places: Places) -> Bool {
  @whole.size >= 1
    and is_digits(@whole)
    and is_digits(@fraction)
    and (@has_point or @fraction.size == 0)
    and 0 <= @exponent <= 9
    and (number == 0 or @is_negative == (number < 0))
    and stands_for(
      value_of_digits(@whole + @fraction, 10),
      @fraction.size - @exponent,
      number.abs(),
      places,
    )
}

// Digits keep the places that they're written with, but zeros after the sixth digit are dropped.
spec fn stands_for(value: Int, written_places: Int, number: Int, places: Places) -> Bool {
  (value == number and written_places == places)
    or (written_places == 0
      and places < 0
      and number >= 100_000
      and value == number * ten_to(-places))
}

spec fn is_digits(text: [u8]) -> Bool {
  every byte in text { '0' <= byte <= '9' }
}

proof fn doubts_are_read(reading: Reading, words: [[u8]]) {
  require reads_as(words, reading)

  claim has_written_doubts(reading, words)
}

proof fn zeros_multiply(digits: [u8], count: Int) {
  require 0 <= count <= digits.size, every i in count..digits.size { digits[i] == '0' }
  decreases digits.size

  claim value_of_digits(digits, 10)
    == value_of_digits(digits[..count], 10) * ten_to(digits.size - count)

  if count < digits.size { zeros_multiply(digits[..digits.size - 1], count) }
}

proof fn digits_join(first: [u8], later: [u8]) {
  decreases later.size

  claim value_of_digits(first + later, 10)
    == value_of_digits(first, 10) * ten_to(later.size) + value_of_digits(later, 10)

  if later.size > 0 { digits_join(first, later[..later.size - 1]) }
}

proof fn decimal_is_digits(number: Int, width: Int) {
  require 0 <= number < ten_to(width), width >= 1
  decreases width

  claim is_digits(decimal(number)) and 1 <= decimal(number).size <= width
  claim value_of_digits(decimal(number), 10) == number

  if number >= 10 { decimal_is_digits(number / 10, width - 1) }
}

proof fn padding_is_digits(number: Int, width: Int) {
  require 0 <= number < ten_to(width), width >= 1

  spec padded = zero_padded(number, width)
  claim is_digits(padded) and padded.size == width and value_of_digits(padded, 10) == number

  decimal_is_digits(number, width)
  zeros = repeated_byte('0', width - decimal(number).size)
  zeros_multiply(zeros, 0)
  digits_join(zeros, decimal(number))
}

proof fn numbers_are_spelled(number: Number, places: Places) {
  spec written = Written.of(number, places)
  claim written.spells(number, places) and written.bytes().size <= 20

  magnitude = number.abs()
  if places > 0 {
    decimal_is_digits(magnitude / ten_to(places), 6)
    padding_is_digits(magnitude % ten_to(places), places)
    digits_join(written.whole, written.fraction)
  } else {
    decimal_is_digits(magnitude, 6)
  }
}

proof fn numbers_are_read(
  text: Str,
  word: Str,
  written: Written,
  kind: Kind,
  number: Number,
  places: Places,
) {
  require kind != :missing, text.bytes == written.bytes(), written.spells(number, places)
  require text.size <= 100

  claim parse_number(text, kind, word) returns reading
    and reading == pack(kind, number, places, no_warnings)

  (mantissa, exponent) = text.cut_in(exponent_marks)
  prove mantissa == written.mantissa()
  prove parsed_int(exponent else "0") == written.exponent
  prove '0' <= written.unsigned()[0] <= '9'
  prove mantissa.starts_with("-") == written.is_negative
  (whole, fraction) = written.unsigned().cut('.')
  prove whole == written.whole and (fraction else []) == written.fraction
  prove is_digits(written.whole + written.fraction)
}

proof fn values_read_back(word: Str, reading: Reading) {
  require word.bytes == value_text(reading)

  claim parse_value(word) returns value and value.with_warnings(reading.warnings()) == reading

  if reading.kind() == :missing {
    prove Reading.missing(reading.reason()).with_warnings(reading.warnings()) == reading
    return
  }

  (number, places) = (reading.number(), reading.known_places())
  written = Written.of(number, places)
  numbers_are_spelled(number, places)
  prove written.bytes()[0] is '-' | '0'..='9'
  numbers_are_read(
    if reading.kind() == :exact { word } else { word[2..] },
    word,
    written,
    reading.kind(),
    number,
    places,
  )
  differs_in_warnings(pack(reading.kind(), number, places, no_warnings), reading)
}

spec fn is_word(text: [u8]) -> Bool {
  text.size >= 1 and every byte in text { ' ' < byte < 128 }
}

proof fn first_word(word: [u8], rest: [u8]) {
  require is_word(word), rest.size == 0 or rest[0].is_space()

  claim (word + rest).word_list() == [word] + rest.word_list()
}

proof fn values_are_words(reading: Reading) {
  claim is_word(value_text(reading)) and value_text(reading).size <= 22

  if reading.kind() != :missing {
    numbers_are_spelled(reading.number(), reading.known_places())
  }
}

proof fn names_are_words(warnings: [Warning]) {
  decreases warnings.size

  spec text = names_text(warnings)
  claim text.word_list() == warnings.map(warning => warning.name.bytes)
  claim text.size == 0 or text[0] == ' '
  claim text.size <= 13 * warnings.size and every byte in text { ' ' <= byte < 128 }

  if warnings.size == 0 { return }
  (name, rest) = (warnings[0].name.bytes, names_text(warnings[1..]))
  names_are_words(warnings[1..])
  prove text == [' '] + (name + rest)
}

proof fn space_is_skipped(space: u8, rest: [u8]) {
  require space.is_space()

  claim ([space] + rest).word_list() == rest.word_list()
}

proof fn names_read_back(warnings: [Warning]) {
  decreases warnings.size

  claim warnings_named(warnings.map(warning => warning.name.bytes)) is some(set)
    and every warning: Warning { set.has(warning) == warnings.has(warning) }

  if warnings.size > 0 { names_read_back(warnings[..warnings.size - 1]) }
}

proof fn text_reads_back(text: Str, reading: Reading) {
  require text.bytes == text_of(reading)

  claim plain_parse(text) returns found and found == reading

  warnings = listed(reading.warnings())
  values_are_words(reading)
  names_are_words(warnings)
  first_word(value_text(reading), names_text(warnings))
  names_read_back(warnings)
  words = text.words().list()
  prove words[1..] == warnings.map(warning => warning.name.bytes)
  prove warnings_named(words[1..]) == reading.warnings()
  values_read_back(words[0], reading)
}

proof fn lines_read_back(text: Str, readings: [Reading]) {
  require text.bytes == lines_text(readings), readings.size <= Size.max_items()

  claim plain_parse_lines(text) returns found and found == readings

  lines_are_texts(readings)
  lines = text.lines()
  prove lines == readings.map(reading => text_of(reading))
  prove every i, reading in readings { reads_as(lines[i].bytes.word_list(), reading) } by {
    text_reads_back(lines[i], reading)
  }
}

proof fn first_lines_read_back(cut: Str, found: [Reading], series: [Reading]) {
  spec whole = lines_text(series)

  require cut.size <= Size.max_items(), whole.starts_with(cut.bytes)
  require not is_cut_off(cut), are_read(cut.lines(), found)

  claim found.size <= series.size and found == series[..found.size]

  lines_are_texts(series)
  lines_join(whole, cut.size)
  lines = cut.lines()
  prove lines.size <= series.size
  prove every i, line in lines { line.bytes == text_of(series[i]) }
  prove every i, reading in found { reading == series[i] } by {
    text_reads_back(lines[i], series[i])
  }
}

proof fn lines_are_texts(readings: [Reading]) {
  decreases readings.size

  spec text = lines_text(readings)
  claim text.line_list() == readings.map(reading => text_of(reading))
  claim text.size == 0 or text[0] < 128 and text[text.size - 1] == '\n'

  if readings.size == 0 { return }
  (first, rest) = (text_of(readings[0]), lines_text(readings[1..]))
  values_are_words(readings[0])
  names_are_words(listed(readings[0].warnings()))
  prove every byte in first { ' ' <= byte < 128 }
  prove readings == readings[..1] + readings[1..]
  flat_map_join(readings[..1], readings[1..], reading => line_text(reading))
  prove lines_text(readings[..1]) == line_text(readings[0])
  prove line_text(readings[0]) == first + ['\n']
  prove text == first + ['\n'] + rest
  prove text.find_or_end('\n') == first.size
  lines_are_texts(readings[1..])
}

proof fn lines_join(text: [u8], at: Int) {
  require 0 <= at <= text.size, at == 0 or at == text.size or text[at - 1] == '\n'
  decreases at

  claim text.line_list() == text[..at].line_list() + text[at..].line_list()

  if 0 < at < text.size {
    end = text.find_or_end('\n')
    lines_join(text[end + 1..], at - end - 1)
  }
}
