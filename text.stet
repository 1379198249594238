// Readings as text, which is also how they appear in JSON and CSV.
//
//   1.25    <=0.05 ice    >=9.50 estimated provisional    missing:frozen ice

part of readings

// Each case but the last has the word that couldn't be read.
pub type Unreadable =
  | not_a_number(Text)
  | does_not_fit(Text)
  | unknown_reason(Text)
  | unknown_warning(Text)
  // Only `parse_lines` gives this.
  | no_line_feed

pub Unreadable is Shown {
  fn text(self) -> Text {
    // An excerpt has up to 40 characters of 4 bytes and 3 dots, and the longest wording adds 62.
    // That's 225 bytes, rounded up.
    claim result.size <= 230

    match self {
      :not_a_number(word) => "\"{excerpt(word)}\" isn't a number"
      :does_not_fit(word) =>
        "{excerpt(word)} needs more than 6 digits or 4 places, or is a billion or more"
      :unknown_reason(word) => "\"{excerpt(word)}\" isn't a reason for a reading to be missing"
      :unknown_warning(word) => "\"{excerpt(word)}\" isn't a warning"
      :no_line_feed => "the line has no line feed, and may be cut off"
    }
  }
}

const excerpt_chars = 40

// A file with the wrong separators can be all one word.
fn excerpt(word: Str) -> Text {
  start = word.first_chars(excerpt_chars)
  if start.size < word.size { "{start}..." } else { start }
}

pub Reading is Shown, FromText {
  misfit = "must be a reading, such as 1.25, <=0.05 ice or missing:frozen"

  fn text(self) -> Text {
    claim same as Reading.plain_text
    claim result == text_of(self)
    claim Reading.parse(result) == self by { text_reads_back(result, self) }

    @quick_text() else @plain_text()
  }

  fn read(text: Str) -> Reading? {
    claim if Reading.parse(text) returns reading { result == reading } else { result is none }

    Reading.parse(text) catch _ { return none }
  }
}

fn Reading.plain_text(self) -> Text {
  claim never panics
  claim result == text_of(self)

  var text: Text = match @kind() {
    :missing => "missing:{@reason().name}"
    :exact => number_text(@number(), @known_places())
    :at_most => "<={number_text(@number(), @known_places())}"
    :at_least => ">={number_text(@number(), @known_places())}"
  }

  warnings = @warnings().list()
  for done, warning in warnings {
    invariant text == value_text(self) + names_text(warnings[..done])

    text.add(" {warning.name}")
  }

  text
}

fn number_text(number: Number, places: Places) -> Text {
  claim never panics
  claim result == Written.of(number, places).bytes()

  if places > 0 {
    sign = if number < 0 { "-" } else { "" }
    one = step(0) / step(places)
    "{sign}{number.abs() / one}.{(number.abs() % one).zero_pad(places)}"
  } else if places == 0 or number.abs() * 10 > max_number {
    "{number * step(places) / step(0)}"
  } else {
    // Written out, its zeros would be read back as digits that were measured.
    "{number}e{-places}"
  }
}

// Reads what a Reading prints. It also takes `<` and `>` for limits, and takes blank text or a bare
// `missing` as `missing:unrecorded`. It never rounds: a number that doesn't fit is refused.
pub inline fn Reading.parse(text: Str) -> Reading fails Unreadable {
  claim same as plain_parse
  claim if succeeds { reads_as(text.bytes.word_list(), result) }
  claim if succeeds { has_written_doubts(result, text.bytes.word_list()) } by {
    doubts_are_read(result, text.bytes.word_list())
  }

  quick_parse(text) else plain_parse(text)
}

fn plain_parse(text: Str) -> Reading fails Unreadable {
  claim never panics
  claim every reading: Reading {
    (succeeds and result == reading) == reads_as(text.bytes.word_list(), reading)
  }

  parse_words(text.words().list())
}

fn parse_words(words: [Str]) -> Reading fails Unreadable {
  claim if words.size > 0 {
    succeeds == (parse_value(words[0]) succeeds and warnings_named(words[1..]) is not none)
  }

  claim if words.size > 0 and succeeds and warnings_named(words[1..]) is some(warnings) {
    result == parse_value(words[0]).with_warnings(warnings)
  }

  first = words.first() else return Reading.missing(:unrecorded)
  value = parse_value(first)
  var warnings = no_warnings
  for done, word in words[1..] {
    invariant warnings_named(words[1..][..done]) == warnings

    warning = Warning.from_name(word) else fail Unreadable.unknown_warning(word)
    warnings = warnings.including(warning)
  }

  value.with_warnings(warnings)
}

fn parse_value(word: Str) -> Reading {
  claim never panics
  claim terminates
  claim if succeeds { result.kind() == written_kind(word.bytes) }

  if word == "missing" { return Reading.missing(:unrecorded) }
  if word.strip_prefix("missing:") is some(name) {
    return Reading.missing(Reason.from_name(name) else fail Unreadable.unknown_reason(name))
  }

  if word.strip_prefix("<") is some(rest) {
    return parse_number(rest.trim_prefix("="), :at_most, word)
  }

  if word.strip_prefix(">") is some(rest) {
    return parse_number(rest.trim_prefix("="), :at_least, word)
  }

  parse_number(word, :exact, word)
}

// A refusal names the whole `word`, which may have a `<` or a `>` before its number.
fn parse_number(text: Str, kind: Kind, word: Str) -> Reading {
  require kind != :missing

  (mantissa, exponent_text) = text.cut_in(exponent_marks)
  exponent = (exponent_text else "0").to_int() else fail Unreadable.not_a_number(word)
  (whole, fraction) = (mantissa.strip_prefix("-") else mantissa.trim_prefix("+")).cut('.')
  digits = "{whole}{fraction else ""}"
  if digits.is_empty() or not digits.bytes.all(byte => byte.is_digit()) {
    fail Unreadable.not_a_number(word)
  }

  (number, places) =
    fit_digits(digits, (fraction else "").size, exponent) else fail Unreadable.does_not_fit(word)
  pack(kind, if mantissa.starts_with("-") { -number } else { number }, places, no_warnings)
}

const exponent_marks = ascii_set("eE")

// Keeps the places that were written if it can, and otherwise adds or drops zeros at the end.
fn fit_digits(digits: Str, after_point: Size, exponent: Int) -> (Number, Places)? {
  claim never panics
  claim every number: Number {
    every places: Places {
      if is_digits(digits)
          and stands_for(value_of_digits(digits, 10), after_point - exponent, number, places) {
        result == (number, places)
      }
    }
  }

  written_places = i128(after_point) - exponent
  most_places: Places = Int(written_places.clamp(min_places, max_places))
  significant = digits.bytes.trim_end_chars("0")
  proof zeros_multiply(digits, significant.size)
  if significant.is_empty() { return (0, most_places) }
  leading = try significant.parse_digits_max(10, max_number)
  fewest_places = written_places - (digits.size - significant.size)
  for places in reverse min_places..=most_places {
    zeros = places - fewest_places
    if 0 <= zeros < 6 and Number.of(leading * powers_of_ten[Int(zeros)]) is some(number) {
      return (number, places)
    }
  }

  none
}

// The fast paths for text hold eight characters in a u64. A byte times this is in all eight.
const each_byte: u64 = 0x0101_0101_0101_0101
