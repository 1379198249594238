// What a reading's text is, and the proof that it reads back. None of this is compiled.

part of readings

spec fn text_of(reading: Reading) -> [u8] {
  value_text(reading) + names_text(listed(reading.warnings()))
}

spec fn value_text(reading: Reading) -> [u8] {
  if reading.kind() == :missing { return "missing:".bytes + reading.reason().name.bytes }
  number = Written.of(reading.number(), reading.known_places()).bytes()
  match reading.kind() {
    :at_most => "<=".bytes + number
    :at_least => ">=".bytes + number
    else => number
  }
}

spec fn listed(warnings: Warnings) -> [Warning] {
  Warning.all.filter(warning => warnings.has(warning))
}

spec fn names_text(warnings: [Warning]) -> [u8] {
  warnings.flat_map(warning => [' '] + warning.name.bytes)
}

// The parts of a number as it's written. An exponent of 0 isn't written.
spec data Written {
  is_negative: Bool,
  whole: List<u8>,
  has_point: Bool = false,
  fraction: List<u8> = [],
  exponent: Int = 0,
}

spec fn Written.of(number: Number, places: Places) -> Written {
  (is_negative, magnitude) = (number < 0, number.abs())
  if places > 0 {
    Written {
      is_negative,
      whole: decimal(magnitude / ten_to(places)),
      has_point: true,
      fraction: zero_padded(magnitude % ten_to(places), places),
    }
  } else if places == 0 or magnitude >= 100_000 {
    Written { is_negative, whole: decimal(magnitude * ten_to(-places)) }
  } else {
    Written { is_negative, whole: decimal(magnitude), exponent: -places }
  }
}

spec fn Written.unsigned(self) -> [u8] {
  if @has_point { @whole + ['.'] + @fraction } else { @whole }
}

spec fn Written.mantissa(self) -> [u8] {
  if @is_negative { ['-'] + @unsigned() } else { @unsigned() }
}

spec fn Written.bytes(self) -> [u8] {
  if 1 <= @exponent <= 9 { @mantissa() + ['e', u8('0' + @exponent)] } else { @mantissa() }
}

spec fn Written.spells(self, number: Number, places: Places) -> Bool {
  @whole.size >= 1
    and is_digits(@whole)
    and is_digits(@fraction)
    and (@has_point or @fraction.size == 0)
    and 0 <= @exponent <= 9
    and (number == 0 or @is_negative == (number < 0))
    and stands_for(
      value_of_digits(@whole + @fraction, 10),
      @fraction.size - @exponent,
      number.abs(),
      places,
    )
}

// Digits keep the places that they're written with, but zeros after the sixth digit are dropped.
spec fn stands_for(value: Int, written_places: Int, number: Int, places: Places) -> Bool {
  (value == number and written_places == places)
    or (written_places == 0
      and places < 0
      and number >= 100_000
      and value == number * ten_to(-places))
}

spec fn is_digits(text: [u8]) -> Bool {
  every byte in text { '0' <= byte <= '9' }
}

spec fn ten_to(power: Int) -> Int {
  claim result >= 1
  claim if 0 <= power <= 7 { result == powers_of_ten[power] }
  claim if power == 8 { result == 100_000_000 }
  claim if power > 8 { result >= 1_000_000_000 }

  if power <= 0 { 1 } else { 10 * ten_to(power - 1) }
}

// What `plain_parse` does, for a text that's only known by its words.
spec fn reads_as(words: [[u8]], reading: Reading) -> Bool {
  opaque
  first = words.first() else return reading == blank
  is_utf8(first)
    and first.size <= Size.max_items()
    and parse_value(first) returns value
    and warnings_named(words[1..]) is some(warnings)
    and reading == value.with_warnings(warnings)
}

// Whether a reading has the kind and the warnings that its words show, however they're spelled.
spec fn has_written_doubts(reading: Reading, words: [[u8]]) -> Bool {
  first = words.first() else return reading.kind() == :missing and reading.warnings() == no_warnings
  reading.kind() == written_kind(first) and reading.warnings() == warnings_named(words[1..])
}

spec fn written_kind(word: [u8]) -> Kind {
  match word.first() {
    some('<') => :at_most
    some('>') => :at_least
    some('0'..='9' | '.' | '-' | '+') => :exact
    else => :missing
  }
}

proof fn doubts_are_read(reading: Reading, words: [[u8]]) {
  require reads_as(words, reading)

  claim has_written_doubts(reading, words)
}

// Returns none if any word isn't a warning's name.
spec fn warnings_named(words: [[u8]]) -> Warnings? {
  claim if result is not none {
    every word in words { warning_named(word) is not none }
  }

  last = words.last() else return no_warnings
  (try warnings_named(words[..words.size - 1])).including(try warning_named(last))
}

spec fn warning_named(word: [u8]) -> Warning? {
  claim every warning: Warning { (result == warning) == (word == warning.name.bytes) }

  Warning.all[try Warning.all.find_where(warning => word == warning.name.bytes)]
}

proof fn zeros_multiply(digits: [u8], count: Int) {
  require 0 <= count <= digits.size, every i in count..digits.size { digits[i] == '0' }
  decreases digits.size

  claim value_of_digits(digits, 10)
    == value_of_digits(digits[..count], 10) * ten_to(digits.size - count)

  if count < digits.size { zeros_multiply(digits[..digits.size - 1], count) }
}

proof fn digits_join(first: [u8], later: [u8]) {
  decreases later.size

  claim value_of_digits(first + later, 10)
    == value_of_digits(first, 10) * ten_to(later.size) + value_of_digits(later, 10)

  if later.size > 0 { digits_join(first, later[..later.size - 1]) }
}

proof fn decimal_is_digits(number: Int, width: Int) {
  require 0 <= number < ten_to(width), width >= 1
  decreases width

  claim is_digits(decimal(number)) and 1 <= decimal(number).size <= width
  claim value_of_digits(decimal(number), 10) == number

  if number >= 10 { decimal_is_digits(number / 10, width - 1) }
}

proof fn padding_is_digits(number: Int, width: Int) {
  require 0 <= number < ten_to(width), width >= 1

  spec padded = zero_padded(number, width)
  claim is_digits(padded) and padded.size == width and value_of_digits(padded, 10) == number

  decimal_is_digits(number, width)
  zeros = repeated_byte('0', width - decimal(number).size)
  zeros_multiply(zeros, 0)
  digits_join(zeros, decimal(number))
}

proof fn numbers_are_spelled(number: Number, places: Places) {
  spec written = Written.of(number, places)
  claim written.spells(number, places) and written.bytes().size <= 20

  magnitude = number.abs()
  if places > 0 {
    decimal_is_digits(magnitude / ten_to(places), 6)
    padding_is_digits(magnitude % ten_to(places), places)
    digits_join(written.whole, written.fraction)
  } else {
    decimal_is_digits(magnitude, 6)
  }
}

proof fn numbers_are_read(
  text: Str,
  word: Str,
  written: Written,
  kind: Kind,
  number: Number,
  places: Places,
) {
  require kind != :missing, text.bytes == written.bytes(), written.spells(number, places)
  require text.size <= 100

  claim parse_number(text, kind, word) returns reading
    and reading == pack(kind, number, places, no_warnings)

  (mantissa, exponent) = text.cut_in(exponent_marks)
  prove mantissa == written.mantissa()
  prove parsed_int(exponent else "0") == written.exponent
  prove '0' <= written.unsigned()[0] <= '9'
  prove mantissa.starts_with("-") == written.is_negative
  (whole, fraction) = written.unsigned().cut('.')
  prove whole == written.whole and (fraction else []) == written.fraction
  prove is_digits(written.whole + written.fraction)
}

proof fn values_read_back(word: Str, reading: Reading) {
  require word.bytes == value_text(reading)

  claim parse_value(word) returns value and value.with_warnings(reading.warnings()) == reading

  if reading.kind() == :missing {
    prove Reading.missing(reading.reason()).with_warnings(reading.warnings()) == reading
    return
  }

  (number, places) = (reading.number(), reading.known_places())
  written = Written.of(number, places)
  numbers_are_spelled(number, places)
  prove written.bytes()[0] is '-' | '0'..='9'
  numbers_are_read(
    if reading.kind() == :exact { word } else { word[2..] },
    word,
    written,
    reading.kind(),
    number,
    places,
  )
  differs_in_warnings(pack(reading.kind(), number, places, no_warnings), reading)
}

spec fn is_word(text: [u8]) -> Bool {
  text.size >= 1 and every byte in text { ' ' < byte < 128 }
}

proof fn first_word(word: [u8], rest: [u8]) {
  require is_word(word), rest.size == 0 or rest[0].is_space()

  claim (word + rest).word_list() == [word] + rest.word_list()
}

proof fn values_are_words(reading: Reading) {
  claim is_word(value_text(reading)) and value_text(reading).size <= 22

  if reading.kind() != :missing {
    numbers_are_spelled(reading.number(), reading.known_places())
  }
}

proof fn names_are_words(warnings: [Warning]) {
  decreases warnings.size

  spec text = names_text(warnings)
  claim text.word_list() == warnings.map(warning => warning.name.bytes)
  claim text.size == 0 or text[0] == ' '
  claim text.size <= 13 * warnings.size and every byte in text { ' ' <= byte < 128 }

  if warnings.size == 0 { return }
  (name, rest) = (warnings[0].name.bytes, names_text(warnings[1..]))
  names_are_words(warnings[1..])
  prove text == [' '] + (name + rest)
}

proof fn space_is_skipped(space: u8, rest: [u8]) {
  require space.is_space()

  claim ([space] + rest).word_list() == rest.word_list()
}

proof fn names_read_back(warnings: [Warning]) {
  decreases warnings.size

  claim warnings_named(warnings.map(warning => warning.name.bytes)) is some(set)
    and every warning: Warning { set.has(warning) == warnings.has(warning) }

  if warnings.size > 0 { names_read_back(warnings[..warnings.size - 1]) }
}

proof fn text_reads_back(text: Str, reading: Reading) {
  require text.bytes == text_of(reading)

  claim plain_parse(text) returns found and found == reading

  warnings = listed(reading.warnings())
  values_are_words(reading)
  names_are_words(warnings)
  first_word(value_text(reading), names_text(warnings))
  names_read_back(warnings)
  words = text.words().list()
  prove words[1..] == warnings.map(warning => warning.name.bytes)
  prove warnings_named(words[1..]) == reading.warnings()
  values_read_back(words[0], reading)
}

// Wherever a printed series is cut, it's refused, or gives just its first readings.
pub proof fn cut_lines_are_never_misread(series: [Reading], cut: Str) {
  require series.size <= Size.max_items(), cut.size <= Size.max_items()

  claim if to_lines(series).starts_with(cut) and parse_lines(cut) returns found {
    found.size <= series.size and found == series[..found.size]
  }

  if to_lines(series).starts_with(cut) and plain_parse_lines(cut) returns found {
    first_lines_read_back(cut, found, series)
  }
}
