// Rounding for vector code, in two steps. The first is the same for every kind, and finds a value's
// quarters: four times the value if it's a whole number of halves, and otherwise the nearest odd
// number to that. They're all that any way of rounding needs to know of it.

part of readings

type Quarters = Int where -(1 << 59) <= it <= 1 << 59
type Dividend = Int where 0 <= it <= 1 << 60
type Divisor = Int where 1 <= it <= 1 << 40

// These round to more than a reading can hold.
const too_many_quarters = 4 * (max_number + 1)

// Only floats can be divided in vectors. That gives a guess, and if it's wrong, as it may be for a
// dividend of over 52 bits, this returns `too_many_quarters`.
inline fn quarters_of(dividend: Dividend, divisor: Divisor) -> u32 {
  claim result == too_many_quarters or are_quarters(result, dividend, divisor)

  halves = (F64(2 * dividend) / F64(divisor)).to_int_clamped(0, too_many_quarters / 2)
  rest = 2 * dividend - halves * divisor
  if (0 <= rest) & (rest < divisor) { u32(2 * halves + Int(rest != 0)) } else { too_many_quarters }
}

// Twice a fraction, rounded down, and the rest that the division left over.
type Halves { count: HalfCount, rest: Size }
type HalfCount = Int where -(1 << 56) <= it <= 1 << 56

// The two fractions have the same denominator, so this needs no division.
inline fn quarters_of_sum(a: Halves, b: Halves, denominator: Int) -> Quarters {
  rest = a.rest + b.rest
  2 * (a.count + b.count) + Int(rest > 0) + Int(rest >= denominator) + Int(rest > denominator)
}

// Rounds as `Policy.rounding` says. The kind is given by its bits in a word.
inline fn round_quarters(quarters: Quarters, kind: u32, ties: Ties) -> Int {
  tie_goes_up = if ties == :to_even { (quarters >> 2) & 1 } else { Int(quarters > 0) }
  limit_nudge = if kind == kind_bits(:at_most) { 3 } else { 0 }
  (quarters + if kind == exact_kind { 1 + tie_goes_up } else { limit_nudge }) >> 2
}

// Does what `kind_of_sum` does, to kinds' bits, and gives 0 for none.
inline fn kind_bits_of_sum(a: u32, b: u32) -> u32 {
  if a == exact_kind { b } else if (b == exact_kind) | (a == b) { a } else { 0 }
}
