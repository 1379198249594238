// Why the shortcut for parsing reads what the plain version does. None of this is compiled.

part of readings

spec fn Numeral.starts(self, characters: u64) -> Bool {
  has_numeral(characters, @whole, @size)
    and @places == max(@size - @whole - 1, 0)
    and @number == value_of_bytes(aligned(characters, @whole, @size))
}

// Whether the first `size` characters are digits, apart from a point after the `whole` ones.
spec fn has_numeral(characters: u64, whole: Int, size: Int) -> Bool {
  1 <= whole <= size <= 7 and every k in 0..8 {
    k >= size
      or if k == whole {
        byte_of(characters, k) == '.'
      } else {
        '0' <= byte_of(characters, k) <= '9'
      }
  }
}

// The values of a numeral's digits, with zeros in front to make eight.
spec fn aligned(characters: u64, whole: Int, size: Int) -> u64 {
  require 1 <= whole <= size <= 7
  claim if has_numeral(characters, whole, size) {
    every k in 0..8 { byte_of(result, k) <= 9 }
  } by {
    cases whole, size
  }

  (values, before_point) = (characters ^ ('0' * each_byte), first_bytes(whole))
  closed_up = ((values & before_point) <<% 8) | (values & (~before_point <<% 8))
  (if size == whole { values } else { closed_up }) <<% (64 - 8 * size)
}

spec fn value_of_bytes(digits: u64) -> Int {
  10_000_000 * Int(byte_of(digits, 0))
    + 1_000_000 * Int(byte_of(digits, 1))
    + 100_000 * Int(byte_of(digits, 2))
    + 10_000 * Int(byte_of(digits, 3))
    + 1000 * Int(byte_of(digits, 4))
    + 100 * Int(byte_of(digits, 5))
    + 10 * Int(byte_of(digits, 6))
    + Int(byte_of(digits, 7))
}

proof fn digits_are_aligned(characters: u64, whole: NumeralSize, size: NumeralSize) {
  require has_numeral(characters, whole, size)

  spec zeros = 8 - size + Int(size > whole)
  claim every k in 0..8 {
    '0' + byte_of(aligned(characters, whole, size), k)
      == if k < zeros { '0' } else { byte_of(characters, k - zeros + Int(k - zeros >= whole)) }
  }

  cases whole, size
}

proof fn bytes_have_value(text: [u8], digits: u64) {
  require text.size == 8, is_digits(text), every k in 0..8 { text[k] == '0' + byte_of(digits, k) }

  claim value_of_digits(text, 10) == value_of_bytes(digits)
}

// Whether a text starts with this sign and numeral, as a word of its own.
spec fn Numeral.is_first_word(self, text: [u8], is_negative: Bool, characters: u64) -> Bool {
  end = Int(is_negative) + @size
  @starts(characters)
    and end <= text.size
    and (not is_negative or text[0] == '-')
    and (every k in 0..@size { text[Int(is_negative) + k] == byte_of(characters, k) })
    and (end == text.size or text[end].is_space())
}

spec fn Numeral.reading(self, is_negative: Bool) -> Reading {
  Reading.exact(if is_negative { -@number } else { @number }, @places)
}

proof fn numerals_are_values(text: [u8], is_negative: Bool, characters: u64, numeral: Numeral) {
  require numeral.is_first_word(text, is_negative, characters)

  spec end = Int(is_negative) + numeral.size
  claim is_word(text[..end])
    and is_utf8(text[..end])
    and parse_value(text[..end]) returns value
    and value == numeral.reading(is_negative)
  claim text.word_list() == [text[..end]] + text[end..].word_list()

  (start, point) = (Int(is_negative), Int(is_negative) + numeral.whole)
  prove every i in start..end {
    if i == point { text[i] == '.' } else { '0' <= text[i] <= '9' }
  }

  written = Written {
    is_negative,
    whole: text[start..point],
    has_point: point < end,
    fraction: text[min(point + 1, end)..end],
  }

  digits = written.whole + written.fraction
  zeros = repeated_byte('0', 8 - digits.size)
  digits_are_aligned(characters, numeral.whole, numeral.size)
  bytes_have_value(zeros + digits, aligned(characters, numeral.whole, numeral.size))
  zeros_multiply(zeros, 0)
  digits_join(zeros, digits)
  exact_values_are_read(
    text[..end],
    written,
    if is_negative { -numeral.number } else { numeral.number },
    numeral.places,
  )
}

proof fn exact_values_are_read(word: Str, written: Written, number: Number, places: Places) {
  require word.bytes == written.bytes(), written.spells(number, places), word.size <= 100

  claim parse_value(word) returns value and value == Reading.exact(number, places)

  prove word.size > 0 and word[0] is '-' | '0'..='9'

  numbers_are_read(word, word, written, :exact, number, places)
}

proof fn numerals_are_read(
  text: [u8],
  is_negative: Bool,
  characters: u64,
  numeral: Numeral,
  warnings: Warnings,
) {
  require numeral.is_first_word(text, is_negative, characters)
  require warnings_named(text[Int(is_negative) + numeral.size..].word_list()) == warnings

  claim reads_as(text.word_list(), numeral.reading(is_negative).with_warnings(warnings))

  numerals_are_values(text, is_negative, characters, numeral)
}

proof fn names_are_parts(names: [u8]) {
  claim if warnings_named(names.parts(' ')) is not none { names.word_list() == names.parts(' ') }

  if warnings_named(names.parts(' ')) is not none { words_are_parts(names) }
}

proof fn words_are_parts(text: [u8]) {
  require every part in text.parts(' ') { is_word(part) }
  decreases text.size

  claim text.word_list() == text.parts(' ')

  end = text.find_or_end(' ')
  if end < text.size {
    rest = text[end + 1..]
    words_are_parts(rest)
  }
}
