// What a reading's text is, and what a cut can do to a series of them. The calls that print and
// parse have claims in these terms too. The lemmas are in proofs/text_proof.stet. None of this is
// compiled.

part of readings

// Wherever a printed series is cut, it's refused, or gives just its first readings.
pub proof fn cut_lines_are_never_misread(series: [Reading], cut: Str) {
  require series.size <= Size.max_items(), cut.size <= Size.max_items()

  claim if to_lines(series).starts_with(cut) and parse_lines(cut) returns found {
    found.size <= series.size and found == series[..found.size]
  }

  if to_lines(series).starts_with(cut) and plain_parse_lines(cut) returns found {
    first_lines_read_back(cut, found, series)
  }
}

// The rest of this file defines the terms that the claims about text use.

spec fn lines_text(readings: [Reading]) -> [u8] { readings.flat_map(reading => line_text(reading)) }

spec fn line_text(reading: Reading) -> [u8] {
  opaque
  text_of(reading) + ['\n']
}

spec fn text_of(reading: Reading) -> [u8] {
  value_text(reading) + names_text(listed(reading.warnings()))
}

spec fn value_text(reading: Reading) -> [u8] {
  if reading.kind() == :missing { return "missing:".bytes + reading.reason().name.bytes }
  number = Written.of(reading.number(), reading.known_places()).bytes()
  match reading.kind() {
    :at_most => "<=".bytes + number
    :at_least => ">=".bytes + number
    else => number
  }
}

spec fn listed(warnings: Warnings) -> [Warning] {
  Warning.all.filter(warning => warnings.has(warning))
}

spec fn names_text(warnings: [Warning]) -> [u8] {
  warnings.flat_map(warning => [' '] + warning.name.bytes)
}

// The parts of a number as it's written. An exponent of 0 isn't written.
spec data Written {
  is_negative: Bool,
  whole: List<u8>,
  has_point: Bool = false,
  fraction: List<u8> = [],
  exponent: Int = 0,
}

spec fn Written.of(number: Number, places: Places) -> Written {
  (is_negative, magnitude) = (number < 0, number.abs())
  if places > 0 {
    Written {
      is_negative,
      whole: decimal(magnitude / ten_to(places)),
      has_point: true,
      fraction: zero_padded(magnitude % ten_to(places), places),
    }
  } else if places == 0 or magnitude >= 100_000 {
    Written { is_negative, whole: decimal(magnitude * ten_to(-places)) }
  } else {
    Written { is_negative, whole: decimal(magnitude), exponent: -places }
  }
}

spec fn Written.unsigned(self) -> [u8] {
  if @has_point { @whole + ['.'] + @fraction } else { @whole }
}

spec fn Written.mantissa(self) -> [u8] {
  if @is_negative { ['-'] + @unsigned() } else { @unsigned() }
}

spec fn Written.bytes(self) -> [u8] {
  if 1 <= @exponent <= 9 { @mantissa() + ['e', u8('0' + @exponent)] } else { @mantissa() }
}

spec fn ten_to(power: Int) -> Int {
  claim result >= 1
  claim if 0 <= power <= 7 { result == powers_of_ten[power] }
  claim if power == 8 { result == 100_000_000 }
  claim if power > 8 { result >= 1_000_000_000 }

  if power <= 0 { 1 } else { 10 * ten_to(power - 1) }
}

spec fn are_read(lines: [[u8]], readings: [Reading]) -> Bool {
  readings.size == lines.size
    and every i, reading in readings { reads_as(lines[i].word_list(), reading) }
}

// What `plain_parse` does, for a text that's only known by its words.
spec fn reads_as(words: [[u8]], reading: Reading) -> Bool {
  opaque
  first = words.first() else return reading == blank
  is_utf8(first)
    and first.size <= Size.max_items()
    and parse_value(first) returns value
    and warnings_named(words[1..]) is some(warnings)
    and reading == value.with_warnings(warnings)
}

// Whether a reading has the kind and the warnings that its words show, however they're spelled.
spec fn has_written_doubts(reading: Reading, words: [[u8]]) -> Bool {
  first = words.first() else return reading.kind() == :missing and reading.warnings() == no_warnings
  reading.kind() == written_kind(first) and reading.warnings() == warnings_named(words[1..])
}

spec fn written_kind(word: [u8]) -> Kind {
  match word.first() {
    some('<') => :at_most
    some('>') => :at_least
    some('0'..='9' | '.' | '-' | '+') => :exact
    else => :missing
  }
}

// Returns none if any word isn't a warning's name.
spec fn warnings_named(words: [[u8]]) -> Warnings? {
  claim if result is not none {
    every word in words { warning_named(word) is not none }
  }

  last = words.last() else return no_warnings
  (try warnings_named(words[..words.size - 1])).including(try warning_named(last))
}

spec fn warning_named(word: [u8]) -> Warning? {
  claim every warning: Warning { (result == warning) == (word == warning.name.bytes) }

  Warning.all[try Warning.all.find_where(warning => word == warning.name.bytes)]
}
