// The terms that promises of every sort use. None of this is compiled.

part of readings

// Whether an input could stand for this many ten-thousandths. An exact one is taken at its word.
pub spec fn Reading.could_be(self, units: Int) -> Bool {
  match @value() {
    :missing(_) => true
    :exact(amount) => units == amount.units
    :at_most(amount) => units <= amount.units
    :at_least(amount) => units >= amount.units
  }
}

// Whether a reading tells the truth about `numerator / denominator` ten-thousandths: a limit holds,
// and an exact reading is right to its last place. A missing one says nothing, so it can't be
// wrong.
pub spec fn Reading.is_true_of(self, numerator: Int, denominator: Int) -> Bool {
  match @kind() {
    :missing => true
    :at_most => numerator <= @units() * denominator
    :at_least => numerator >= @units() * denominator
    :exact => {
      half_steps = 2 * (numerator - @units() * denominator)
      -step(@known_places()) * denominator <= half_steps <= step(@known_places()) * denominator
    }
  }
}

// Whether a reading says all that it can of `numerator / denominator` ten-thousandths, which a true
// one needn't. It's less than a step away, and only gives up places, or is too large, if it has to.
pub spec fn Reading.answers(
  self,
  kind: Kind,
  numerator: Int,
  denominator: Int,
  places: Places,
) -> Bool {
  if @kind() == :missing {
    return @reason() == :too_large and not has_six_digits(numerator, denominator, min_places)
  }

  (kept, error) = (@known_places(), numerator - @units() * denominator)
  @kind() == kind
    and -step(kept) * denominator < error < step(kept) * denominator
    and (kept == places or kept < places and not has_six_digits(numerator, denominator, kept + 1))
}

spec fn has_six_digits(numerator: Int, denominator: Int, places: Places) -> Bool {
  -999_999 * (denominator * step(places)) <= numerator <= 999_999 * (denominator * step(places))
}

// Whether a result has just the warnings that it should, if its inputs had these between them.
pub spec fn Reading.is_marked_for(self, inputs: Warnings, policy: Policy) -> Bool {
  is_estimate = @kind() != :missing and inputs.has_any(policy.estimated_when)
  @warnings() == if is_estimate { inputs.including(:estimated) } else { inputs }
}

// Whether a number is a quotient, rounded as a result of this kind should be.
spec fn Policy.is_rounded(self, number: Int, kind: Kind, dividend: Int, divisor: Int) -> Bool {
  match kind {
    :at_most => is_floor(-number, -dividend, divisor)
    :at_least => is_floor(number, dividend, divisor)
    else => @rounds_to(number, dividend, divisor)
  }
}

// Whether a number is the nearest to a quotient, or else the one that the policy picks in a tie.
spec fn Policy.rounds_to(self, number: Int, dividend: Int, divisor: Int) -> Bool {
  error = 2 * (number * divisor - dividend)
  is_picked = if @ties == :to_even { number % 2 == 0 } else { (error > 0) == (dividend > 0) }
  is_nearest(number, dividend, divisor) or (error.abs() == divisor and is_picked)
}

spec fn is_nearest(number: Int, dividend: Int, divisor: Int) -> Bool {
  -divisor < 2 * (dividend - number * divisor) < divisor
}

spec fn is_floor(number: Int, dividend: Int, divisor: Int) -> Bool {
  number * divisor <= dividend < (number + 1) * divisor
}
