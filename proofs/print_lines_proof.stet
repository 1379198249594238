// Why a series that's printed in runs and chunks has each reading's line. None of this is compiled.

part of readings

proof fn chunks_print_alike(chunks: [[Reading]]) {
  claim chunks.map(chunk => lines_text(chunk)).flat_map(text => text)
    == lines_text(chunks.flat_map(chunk => chunk))
}

proof fn parts_are_between<T: Exact>(parts: [[T]], bounds: [Int]) {
  require bounds.size == parts.size + 1, bounds[0] == 0
  require every k, part in parts { bounds[k + 1] == bounds[k] + part.size }
  decreases parts.size

  spec whole = parts.flat_map(part => part)
  claim whole.size == bounds[parts.size]
  claim every k, part in parts {
    0 <= bounds[k] <= bounds[k + 1] <= whole.size
      and identical(whole[bounds[k]..bounds[k + 1]], part)
  }

  if parts.size > 0 {
    parts_are_between(parts[..parts.size - 1], bounds[..parts.size])
  }
}

proof fn runs_are_measured(readings: [Reading], count: Int, line_size: Int) {
  require 0 <= count <= readings.size,
    every i in 0..count { line_text(readings[i]).size == line_size }
  decreases count

  claim lines_text(readings).size == count * line_size + lines_text(readings[count..]).size

  if count > 0 { runs_are_measured(readings[1..], count - 1, line_size) }
}

spec fn Spelling.bytes(self) -> [u8] {
  range_list(0, @size).map(k => byte_of(@characters, k) & 0x7f)
}

spec fn Layout.is_for(self, reading: Reading) -> Bool {
  opaque
  if reading.kind() != :exact or reading.known_places() < 0 { return false }
  (number, places) = (reading.number(), reading.known_places())
  Layout.new(number < 0, unprinted(digits_of(number), places), places, reading.warnings()) == self
}

proof fn is_laid_out(reading: Reading, layout: Layout, first: Reading) {
  require layout.is_for(first), reading == first or layout.suits(reading)

  spec ending = endings[first.warnings().bits]
  claim reading.kind() == :exact
    and line_text(reading)
      == layout.spell(digits_of(reading.number())).bytes() + ending.characters[..ending.size]

  prove first.kind() == :exact and first.known_places() >= 0
  (is_negative, places, warnings) = (first.number() < 0, first.known_places(), first.warnings())
  zeros = unprinted(digits_of(first.number()), places)
  if reading != first {
    suits_its_like(reading, layout, is_negative, zeros, places, warnings)
  }

  layouts_show_digits(layout, digits_of(reading.number()), is_negative, zeros, places, warnings)
  is_the_plain_spelling(layout.spell(digits_of(reading.number())), reading.number(), places)
  prove layout.spell(digits_of(reading.number())).bytes() == value_text(reading)
  endings_are_listed(warnings)
}

proof fn suits_its_like(
  reading: Reading,
  layout: Layout,
  is_negative: Bool,
  zeros: Int,
  places: Places,
  warnings: Warnings,
) {
  require places >= 0, 1 <= zeros <= 6 - places
  require Layout.new(is_negative, zeros, places, warnings) == layout, layout.suits(reading)

  claim reading.kind() == :exact
    and reading.known_places() == places
    and reading.warnings() == warnings
    and (reading.number() < 0) == is_negative
    and unprinted(digits_of(reading.number()), places) == zeros

  differs_in_number(reading.word, layout.least_word, layout.span)
  prove reading.kind() == :exact
  size_gives_zeros(digits_of(reading.number()), reading.number().abs(), zeros, places)
}

proof fn differs_in_number(word: u32, least: u32, span: u32) {
  require (least >> payload_shift) + span <= max_payload
  require (word -% least).rotate_right(payload_shift) <= span

  claim word & (shape_mask | warnings_mask) == least & (shape_mask | warnings_mask)
  claim number_in(least) <= number_in(word) <= number_in(least) + span
}

proof fn size_gives_zeros(digits: u64, magnitude: Int, zeros: Int, places: Places) {
  require places >= 0, 1 <= zeros <= 6 - places, are_digits_of(digits, magnitude)
  require magnitude < powers_of_ten[7 - zeros],
    zeros == 6 - places or magnitude >= powers_of_ten[6 - zeros]

  claim unprinted(digits, places) == zeros

  only_zeros_are_unprinted(digits, places)
}

proof fn layouts_show_digits(
  layout: Layout,
  digits: u64,
  is_negative: Bool,
  zeros: Int,
  places: Places,
  warnings: Warnings,
) {
  require places >= 0, 1 <= zeros <= 6 - places
  require Layout.new(is_negative, zeros, places, warnings) == layout
  require is_six_digits(digits), unprinted(digits, places) == zeros

  claim layout.spell(digits).shows(digits, is_negative, zeros, places)

  skipped = zeros - Int(is_negative)
  before_point = first_bytes(7 - places)
  spread = (digits & before_point) | ((digits & ~before_point) <<% 8)
  unsigned = ('0' * each_byte) ^ (u64('0' ^ '.') << (8 * (7 - places)))
  minus = if is_negative { u64('0' ^ '-') << (8 * skipped) } else { 0 }
  prove layout.padding == 8 * skipped and layout.size == 7 + Int(places > 0) - skipped
  prove layout.before_point == before_point and layout.template == unsigned ^ minus
  prove every k in 1..8 {
    byte_of(spread | unsigned, k) & 0x7f == character(digits, places, k)
  }

  only_zeros_are_unprinted(digits, places)
  prove every k in 0..7 { k >= 7 - places or byte_of(spread, k) == byte_of(digits, k) }

  if is_negative { sign_takes_a_zero(spread, unsigned, skipped) }
  bytes_move_down(spread | layout.template, skipped)
  prove layout.spell(digits).characters == (spread | layout.template) >> (8 * skipped)
}

proof fn sign_takes_a_zero(spread: u64, unsigned: u64, at: Int) {
  require 0 <= at < 8, byte_of(spread, at) == 0, byte_of(unsigned, at) == '0'

  spec signed = spread | (unsigned ^ (u64('0' ^ '-') << (8 * at)))
  claim every k in 0..8 {
    byte_of(signed, k) == if k == at { '-' } else { byte_of(spread | unsigned, k) }
  }
}

proof fn bytes_move_down(word: u64, count: Int) {
  require 0 <= count < 8

  claim every k in 0..8 {
    k + count >= 8 or byte_of(word >> (8 * count), k) == byte_of(word, k + count)
  }
}

proof fn endings_are_listed(warnings: Warnings) {
  spec ending = endings[warnings.bits]
  claim ending.characters[..ending.size] == names_text(listed(warnings)) + ['\n']

  warnings_are_listed(warnings)
  prove ending.characters[..ending.size] == warning_texts[warnings.bits].bytes + ['\n']
}
