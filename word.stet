// The tagged word.
//
//   bits 0-5    warnings, one bit each
//   bits 6-7    kind: 0 missing, 1 exact, 2 at most, 3 at least
//   bits 8-10   decimal places plus 3, or 0 if it's missing
//   bits 11-31  the number plus 2^20, or the reason's code if it's missing
//
// A word of all zeros is a missing reading, and one of all ones is invalid, so neither blank nor
// erased storage can pass for a measurement.

part of readings

pub const max_number = 999_999
pub const min_places = -3
pub const max_places = 4

const kind_shift = 6
const places_shift = 8
const payload_shift = 11
const warnings_mask: u32 = 0x3f
const kind_mask: u32 = 0xc0
const exact_kind: u32 = 0x40
const shape_mask: u32 = 0x7c0  // The kind and the places.
const number_bias = 1 << 20
const min_payload = number_bias - max_number
const max_payload = number_bias + max_number

// A word's highest 21 bits.
type Payload = u32 where it < 2 * number_bias

// A reading's digits, without the decimal point: 1.25 is the number 125 with 2 places.
pub type Number = Int where -max_number <= it <= max_number

// Negative places stand for tens, hundreds and thousands: 2,300,000 can be 2300 with -3 places.
pub type Places = Int where min_places <= it <= max_places

// Holds the value of any reading exactly.
pub type Amount = Decimal(4)

// A value in ten-thousandths, in which readings with different places can be compared and added.
type Units = Int where -max_units <= it <= max_units
const max_units = max_number * 10_000_000

// A limit includes its own value: "at most 0.05" may be 0.05.
pub type Kind = missing | exact | at_most | at_least

// Why a reading is missing. A case's position is its stored code, so add new ones at the end.
// `rank_of` depends on the codes of `indeterminate`, `too_large` and `outside_rating` too.
pub type Reason =
  | unrecorded
  | equipment
  | maintenance
  | frozen
  | dry
  | discontinued
  // The package gives the rest to results that it can't work out.
  | rejected
  | too_few
  | indeterminate
  | too_large
  | zero_divisor
  | outside_rating

// What's known of the true value. There's no way to a reading's amount that skips its kind.
pub type Value = missing(Reason) | exact(Amount) | at_most(Amount) | at_least(Amount)

// `==` compares whole words, so 1.5 and 1.50 differ. Compare `value()`s to ignore the places.
pub type Reading { word: u32 }
  claim is_valid_word(@word)

pub Reading is Equal

// A list of these is all zeros, which is the quickest kind to make.
const blank = Reading.missing(:unrecorded)

const rejected = Reading.missing(:rejected)
const indeterminate = Reading.missing(:indeterminate)

fn is_valid_word(word: u32) -> Bool {
  payload = word >> payload_shift
  if (word >> kind_shift) & 3 == 0 {
    (word >> places_shift) & 7 == 0 and payload < Reason.all.size
  } else {
    min_payload <= payload <= max_payload
  }
}

pub fn Reading.exact(number: Number, places: Places) -> Reading {
  pack(:exact, number, places, no_warnings)
}

// A reading from below the instrument's range.
pub fn Reading.at_most(number: Number, places: Places) -> Reading {
  pack(:at_most, number, places, no_warnings)
}

// A reading from above the instrument's range.
pub fn Reading.at_least(number: Number, places: Places) -> Reading {
  pack(:at_least, number, places, no_warnings)
}

pub fn Reading.missing(reason: Reason) -> Reading { pack_missing(reason, no_warnings) }

fn pack(kind: Kind, number: Number, places: Places, warnings: Warnings) -> Reading {
  require kind != :missing
  claim result.kind() == kind and result.warnings() == warnings
  claim result.number() == number and result.places() == places

  payload = u32(number + number_bias) << payload_shift
  shape = (u32(places - min_places) << places_shift) | (u32(Int(kind)) << kind_shift)
  Reading { word: payload | shape | u32(warnings.bits) }
}

fn pack_missing(reason: Reason, warnings: Warnings) -> Reading {
  claim result.value() == :missing(reason) and result.warnings() == warnings

  Reading { word: (u32(Int(reason)) << payload_shift) | u32(warnings.bits) }
}

inline fn kind_bits(kind: Kind) -> u32 { u32(Int(kind)) << kind_shift }

// The bits under `shape_mask` of an exact reading with these places.
inline fn exact_shape(places: Places) -> u32 {
  (u32(places - min_places) << places_shift) | exact_kind
}

// Returns none if no reading has these bits.
pub fn Reading.from_bits(bits: u32) -> Reading? {
  claim every reading: Reading { (result == reading) == (reading.bits() == bits) }

  if is_valid_word(bits) { Reading { word: bits } } else { none }
}

pub fn Reading.bits(self) -> u32 { @word }

pub fn Reading.kind(self) -> Kind {
  match (@word >> kind_shift) & 3 {
    0 => :missing
    1 => :exact
    2 => :at_most
    else => :at_least
  }
}

pub fn Reading.value(self) -> Value {
  match @kind() {
    :missing => :missing(@reason())
    :exact => :exact(Amount.units(@units()))
    :at_most => :at_most(Amount.units(@units()))
    :at_least => :at_least(Amount.units(@units()))
  }
}

// Returns none for a missing reading.
pub fn Reading.places(self) -> Places? {
  if @kind() == :missing { none } else { @known_places() }
}

pub fn Reading.warnings(self) -> Warnings { Warnings { bits: u8(@word & warnings_mask) } }

pub fn Reading.marked(self, warning: Warning) -> Reading {
  claim result.warnings() == @warnings().including(warning)
  claim result.value() == @value() and result.places() == @places()

  @with_warnings(@warnings().including(warning))
}

// Takes a warning off, as when a provisional reading is approved. Nothing else ever removes one.
pub fn Reading.unmarked(self, warning: Warning) -> Reading {
  claim result.warnings() == @warnings().excluding(warning)
  claim result.value() == @value() and result.places() == @places()

  @with_warnings(@warnings().excluding(warning))
}

fn Reading.with_warnings(self, warnings: Warnings) -> Reading {
  Reading { word: (@word & ~warnings_mask) | u32(warnings.bits) }
}

fn Reading.reason(self) -> Reason {
  proved require @kind() == :missing

  Reason.all[Int(@word >> payload_shift)]
}

// Every caller has to prove that there's a number, so no code can read one from a missing reading.
fn Reading.number(self) -> Number {
  proved require @kind() != :missing

  number_in(@word)
}

// This means nothing for a missing reading's word.
inline fn number_in(word: u32) -> Int { Int(word >> payload_shift) - number_bias }

fn Reading.known_places(self) -> Places {
  proved require @kind() != :missing

  Int((@word >> places_shift) & 7) + min_places
}

fn Reading.units(self) -> Units {
  proved require @kind() != :missing

  @number() * step(@known_places())
}

// What 1 in the last place is worth, in ten-thousandths.
table step(places: Places) -> Step {
  4  => 1
  3  => 10
  2  => 100
  1  => 1000
  0  => 10_000
  -1 => 100_000
  -2 => 1_000_000
  -3 => 10_000_000
}

claim every places: Places { step(places) == 10.pow(max_places - places) }

type Step = Int where 1 <= it <= 10_000_000

// What `step` gives, by a word's three bits for places.
const steps: [u32; 8] = [10_000_000, 1_000_000, 100_000, 10_000, 1000, 100, 10, 1]

const powers_of_ten: [Step; 8] = [1, 10, 100, 1000, 10_000, 100_000, 1_000_000, 10_000_000]
