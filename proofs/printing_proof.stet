// Why the shortcuts for printing write a reading's text. None of this is compiled.

part of readings

// Whether these are the characters that `write_to` writes.
spec fn Spelling.spells(self, text: [u8]) -> Bool {
  @size == text.size and every k in 0..@size { byte_of(@characters, k) & 0x7f == text[k] }
}

// The same in terms of bits: it has the sign, and then the digits after some zeros, with a point.
spec fn Spelling.shows(self, digits: u64, is_negative: Bool, zeros: Int, places: Int) -> Bool {
  @size == Int(is_negative) + 7 - zeros + Int(places > 0) and every k in 0..8 {
    k >= @size
      or byte_of(@characters, k) & 0x7f
        == if is_negative and k == 0 {
          '-'
        } else {
          character(digits, places, k - Int(is_negative) + zeros)
        }
  }
}

spec fn character(digits: u64, places: Int, at: Int) -> u8 {
  if at == 7 - places or not (1 <= at < 8) { return '.' }
  '0' | byte_of(digits, if at < 7 - places { at } else { at - 1 })
}

spec fn unprinted(digits: u64, places: Int) -> Int { min(digits.trailing_zeros() / 8, 6 - places) }

spec fn is_six_digits(digits: u64) -> Bool { digits & ~0x000f_0f0f_0f0f_0f00 == 0 }

spec fn are_digits_of(digits: u64, magnitude: Int) -> Bool {
  is_six_digits(digits)
    and (every k in 0..7 { byte_of(digits, k) <= 9 })
    and magnitude
      == 100_000 * Int(byte_of(digits, 1))
        + 10_000 * Int(byte_of(digits, 2))
        + 1000 * Int(byte_of(digits, 3))
        + 100 * Int(byte_of(digits, 4))
        + 10 * Int(byte_of(digits, 5))
        + Int(byte_of(digits, 6))
}

proof fn triples_join(high: u32, low: u32, thousands: Int, rest: Int) {
  require 0 <= thousands < 1000, 0 <= rest < 1000
  require high == digit_triples[thousands], low == digit_triples[rest]

  spec digits = (u64(high) << 8) | (u64(low) << 32)
  claim are_digits_of(digits, 1000 * thousands + rest)
}

proof fn only_zeros_are_unprinted(digits: u64, places: Places) {
  require is_six_digits(digits), places >= 0

  spec zeros = unprinted(digits, places)
  claim 1 <= zeros <= 6 - places
  claim every k in 0..7 { k >= zeros or byte_of(digits, k) == 0 }
  claim zeros == 6 - places or byte_of(digits, zeros) != 0
}

proof fn is_the_plain_spelling(spelling: Spelling, number: Number, places: Places) {
  spec digits = digits_of(number)

  require places >= 0, spelling.shows(digits, number < 0, unprinted(digits, places), places)

  claim spelling.spells(Written.of(number, places).bytes())

  only_zeros_are_unprinted(digits, places)
  text = range_list(0, 7).map(k => '0' | byte_of(digits, k))
  digits_have_value(text, digits, number.abs())
  is_cut_from(text, unprinted(digits, places), number, places)
  unsigned = Written.of(number, places).unsigned()
  prove every k, byte in unsigned {
    byte == character(digits, places, k + unprinted(digits, places))
  }
}

proof fn digits_have_value(text: [u8], digits: u64, magnitude: Int) {
  require are_digits_of(digits, magnitude), text.size == 7
  require every k in 0..7 { text[k] == '0' | byte_of(digits, k) }

  claim every k in 0..7 { text[k] == '0' + byte_of(digits, k) }
  claim is_digits(text) and value_of_digits(text, 10) == magnitude

  prove byte_of(digits, 0) == 0
}

// A number is written as any digits that have its value, without the zeros at their start.
proof fn is_cut_from(digits: [u8], zeros: Int, number: Number, places: Places) {
  spec point = digits.size - places

  require places >= 0, 0 <= zeros < point, is_digits(digits)
  require value_of_digits(digits, 10) == number.abs(), every k in 0..zeros { digits[k] == '0' }
  require zeros == point - 1 or digits[zeros] != '0'

  spec written = Written.of(number, places)
  claim written.whole == digits[zeros..point] and written.fraction == digits[point..]

  (whole, fraction) = (digits[zeros..point], digits[point..])
  zeros_multiply(digits[..zeros], 0)
  digits_join(digits[..zeros], whole + fraction)
  digits_join(whole, fraction)
  one_decimal(whole)
  digits_are_bounded(fraction)
  prove value_of_digits(whole, 10) == number.abs() / ten_to(places)
  if places > 0 {
    padding_is_digits(number.abs() % ten_to(places), places)
    digits_are_unique(fraction, written.fraction)
  }
}

proof fn digits_are_bounded(digits: [u8]) {
  require is_digits(digits)

  claim value_of_digits(digits, 10) < ten_to(digits.size)
}

proof fn digits_are_unique(a: [u8], b: [u8]) {
  require is_digits(a),
    is_digits(b),
    a.size == b.size,
    value_of_digits(a, 10) == value_of_digits(b, 10)
  decreases a.size

  claim a == b

  if a.size > 0 { digits_are_unique(a[..a.size - 1], b[..b.size - 1]) }
}

proof fn warnings_are_listed(warnings: Warnings) {
  claim warning_texts[warnings.bits] == names_text(listed(warnings))
  claim if warnings.is_empty() { listed(warnings).size == 0 }
}
