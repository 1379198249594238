// A shortcut for scaling, which multiplies by a fixed-point ratio in place of dividing.
//
// It has no floats, since no proof can tie those to integers. It has no i128s or guards either,
// since they'd keep a caller's loop from being vectorized.

part of readings

// Returns none unless the reading is exact and usable, and the result fits at these places. It's
// also none if it's too near a tie to be sure of.
inline fn Reading.quick_scaled(
  self,
  numerator: Int,
  denominator: Int,
  places: Places,
  policy: Policy,
) -> Reading? {
  require denominator >= 1
  claim if result is some(product) {
    product.is_scaled(self, numerator, denominator, places, policy)
  }

  // This comes first so that a caller's loop works it out only once.
  ratio = Ratio.of(numerator, denominator, steps[places - min_places])
  if not policy.is_clean(@word) { return none }
  prove @kind() == :exact and policy.can_use(self)
  prove steps[places - min_places] == step(places)
  payload = ratio.times(@word >> payload_shift, steps[(@word >> places_shift) & 7])
  if not (min_payload <= payload <= max_payload) { return none }
  prove is_nearest(payload - number_bias, @units() * numerator, denominator * step(places))
  tag = (u32(places - min_places) << places_shift) | (@word & (kind_mask | warnings_mask))
  product = Reading { word: policy.carry_in((u32(payload) << payload_shift) | tag) }
  prove product.kind() == :exact and product.known_places() == places
  product
}

const fraction_bits = 42
const fixed_one = 1 << fraction_bits

// `magnitude` is rounded down, and numbers below `limit` can be multiplied by it in 63 bits.
type Ratio { is_negative: Bool, magnitude: u64, limit: u64, exact: ProofOnly<ExactRatio> }
  claim @limit * (@magnitude + 1) <= 1 << 63
  claim @is_negative == (@exact.dividend < 0) and @exact.divisor >= 1
  claim @limit == 0 or is_floor(@magnitude, @exact.dividend.abs() * fixed_one, @exact.divisor)

spec data ExactRatio { dividend: Int, divisor: Int }

// Divides `numerator` by `denominator * unit`. If they're too large, the limit is 0.
inline fn Ratio.of(numerator: Int, denominator: Int, unit: u32) -> Ratio {
  require denominator >= 1, unit >= 1
  claim result.exact.dividend == numerator and result.exact.divisor == denominator * unit

  // It's long division, in two digits of 21 bits.
  dividend = u64(numerator.clamp(-fixed_one, fixed_one).abs())
  divisor = u64(denominator.clamp(1, fixed_one))
  (high, rest) = ((dividend << 21) / divisor, (dividend << 21) % divisor)
  quotient = (min(high, fixed_one) << 21) + (rest << 21) / divisor
  magnitude = quotient / u64(max(unit, 1))
  fits = (dividend < fixed_one) & (divisor < fixed_one) & (high < fixed_one)
  prove if fits { is_floor(quotient, dividend * fixed_one, divisor) }
  prove if fits { is_floor(magnitude, dividend * fixed_one, divisor * unit) }
  Ratio {
    is_negative: numerator < 0,
    magnitude,
    limit: (u64(fits) << 63) / (magnitude + 1),
    exact: proof_only(ExactRatio { dividend: numerator, divisor: denominator * unit }),
  }
}

// Multiplies a payload's number, in which 1 is worth `unit`, and returns the nearest payload. That
// may be out of range, and is 0 if it's in doubt.
inline fn Ratio.times(self, payload: Payload, unit: u32) -> i32 {
  spec dividend = (payload - number_bias) * unit * @exact.dividend
  claim result == 0 or is_nearest(result - number_bias, dividend, @exact.divisor)

  number = i32(payload) - number_bias
  units = u64(u32(number.abs())) * u64(unit)

  // The exact product is between these two, so if they round alike, it does too.
  plus_half = units *% @magnitude +% fixed_one / 2
  low = i32((plus_half -% 1) >> fraction_bits)
  high = i32((plus_half +% units) >> fraction_bits)
  is_sure = (low == high) & (units < @limit)
  prove if is_sure {
    is_nearest(low, units * @exact.dividend.abs(), @exact.divisor)
  } by {
    rounds_alike(low, units, @magnitude, @exact.dividend.abs(), @exact.divisor)
  }

  signed = if (number < 0) == @is_negative { low } else { -low }
  if is_sure { signed + number_bias } else { 0 }
}
