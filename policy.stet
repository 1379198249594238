// An agency's choices, and the one way in which a result that's been worked out becomes a Reading.
//
// A policy can refuse readings and add warnings. It can't drop a warning, give a missing reading a
// value or make a limit exact.

part of readings

pub data Policy {
  // Readings with any of these warnings aren't used, though their warnings are still passed on.
  rejects: Warnings = no_warnings,
  // A result that has a value and any of these warnings is marked as estimated too.
  estimated_when: Warnings = no_warnings,
  // How an exact result is rounded when it's halfway. A limit is always rounded so as to stay true.
  ties: Ties = :to_even,
  // Whether a stage above the top of a rating gets a flow, marked as extrapolated, or only a limit.
  extrapolates: Bool = false,
  // How many of a period's readings have to be usable for it to get a mean. By default, all of
  // them.
  coverage: Coverage = Coverage { usable: 1, out_of: 1 },
}

pub type Ties = to_even | away_from_zero

// A share, such as 20 out of 24 or 80 out of 100. It can't be zero.
pub data Coverage { usable: Int, out_of: Int } where 1 <= usable <= out_of

fn Policy.is_enough(self, usable: Size, due: Size) -> Bool {
  usable > 0 and i128(usable) * @coverage.out_of >= i128(due) * @coverage.usable
}

pub fn Policy.can_use(self, reading: Reading) -> Bool {
  reading.kind() != :missing and not reading.warnings().has_any(@rejects)
}

// Whether a reading was measured but can't be stated, so that a summary can't leave it out. One
// that's rejected is a plain gap.
fn Policy.is_unstated(self, reading: Reading) -> Bool {
  reading.has_unstated_reason() and not reading.warnings().has_any(@rejects)
}

fn Reading.has_unstated_reason(self) -> Bool {
  @kind() == :missing and @reason() is :indeterminate | :too_large | :outside_rating
}

// Why a result can't be worked out from this reading, or none if it can.
fn Policy.refusal(self, reading: Reading) -> Reason? {
  if @can_use(reading) { return none }
  if reading.kind() == :missing { reading.reason() } else { :rejected }
}

// The same for two inputs. The first one's reason wins, unless that would pass off a reading that
// was measured as a plain gap.
fn Policy.refusal_of_pair(self, first: Reading, second: Reading) -> Reason? {
  reason = @refusal(first) else return @refusal(second)
  if second.has_unstated_reason() and not first.has_unstated_reason() {
    second.reason()
  } else {
    reason
  }
}

// The warnings of a result whose inputs had these.
fn Policy.carry(self, warnings: Warnings) -> Warnings {
  claim result.has_all(warnings)
  claim result == warnings or result == warnings.including(:estimated)

  if warnings.has_any(@estimated_when) { warnings.including(:estimated) } else { warnings }
}

// Whether a word is that of an exact reading that can be used.
inline fn Policy.is_clean(self, word: u32) -> Bool {
  (word -% exact_kind) & (kind_mask | u32(@rejects.bits)) == 0
}

// Does what `carry` does, to the warnings in a word.
inline fn Policy.carry_in(self, word: u32) -> u32 {
  if word & u32(@estimated_when.bits) != 0 { word | u32(Warning.estimated.bit) } else { word }
}

// A value in ten-thousandths that hasn't been rounded yet.
type Fraction { numerator: i128, denominator: Int = 1 } where denominator >= 1

// Rounds a value once, to `places`, or to fewer if it would otherwise need more than six digits.
fn Policy.finish(self, kind: Kind, value: Fraction, places: Places, warnings: Warnings) -> Reading {
  require kind != :missing
  claim result.is_marked_for(warnings, self)
  claim result.is_true_of(value.numerator, value.denominator)
  claim result.answers(kind, value.numerator, value.denominator, places)
  claim if @rounded(kind, value, places) is some(number) {
    result == pack(kind, number, places, @carry(warnings))
  }

  (number, kept) = @fitted(kind, value, places) else return pack_missing(:too_large, warnings)
  prove if kept < places { @rounded(kind, value, kept + 1) is none }
  pack(kind, number, kept, @carry(warnings))
}

// It isn't given the warnings, so it's plain that they can't change a number.
inline fn Policy.fitted(self, kind: Kind, value: Fraction, places: Places) -> (Number, Places)? {
  claim if result is some((number, kept)) {
    @rounded(kind, value, kept) == number
      and kept <= places
      and every finer in kept + 1..=places { @rounded(kind, value, finer) is none }
  } else {
    every fewer in min_places..=places { @rounded(kind, value, fewer) is none }
  }

  for fewer in reverse min_places..=places {
    if @rounded(kind, value, fewer) is some(number) { return (number, fewer) }
  }

  none
}

// Returns none if the value needs more than six digits at these places.
fn Policy.rounded(self, kind: Kind, value: Fraction, places: Places) -> Number? {
  claim if has_six_digits(value.numerator, value.denominator, places) { result is not none }

  divisor = i128(value.denominator) * step(places)
  Number.of(value.numerator.div_round(divisor, @rounding(kind)) else never)
}

inline fn Policy.rounding(self, kind: Kind) -> Round {
  match kind {
    :at_most => :ceiling
    :at_least => :floor
    else => if @ties == :to_even { :half_even } else { :half_up }
  }
}
