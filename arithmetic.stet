// Arithmetic on readings. No call fails: a result that can't be worked out is a missing reading
// that says why, and that still has its inputs' warnings.

part of readings

// The sum has the places of whichever reading has more.
pub inline fn Reading.plus(self, other: Reading, policy: Policy) -> Reading {
  claim same as Reading.plain_plus

  sum = @quick_plus(other, policy) else return @plain_plus(other, policy)
  proof is_the_plain_sum(self, other, sum, policy)
  sum
}

fn Reading.plain_plus(self, other: Reading, policy: Policy) -> Reading {
  warnings = @warnings().union(other.warnings())
  if policy.refusal_of_pair(self, other) is some(reason) { return pack_missing(reason, warnings) }

  kind = kind_of_sum(@kind(), other.kind()) else return pack_missing(:indeterminate, warnings)
  sum = Fraction { numerator: @units() + other.units() }
  policy.finish(kind, sum, max(@known_places(), other.known_places()), warnings)
}

pub inline fn Reading.minus(self, other: Reading, policy: Policy) -> Reading {
  @plus(other.negated(), policy)
}

// "At most 2" becomes "at least -2".
pub fn Reading.negated(self) -> Reading {
  if @kind() == :missing { return self }
  pack(opposite(@kind()), -@number(), @known_places(), @warnings())
}

// Multiplies by an exact ratio, as from feet to meters with 3048 and 10_000. A ratio of 1 to 1 just
// rounds.
pub inline fn Reading.scaled(
  self,
  numerator: Int,
  denominator: Int,
  places: Places,
  policy: Policy,
) -> Reading {
  require denominator >= 1
  claim result == @plain_scaled(numerator, denominator, places, policy)

  product = @quick_scaled(numerator, denominator, places, policy)
    else return @plain_scaled(numerator, denominator, places, policy)
  proof is_the_plain_product(product, self, numerator, denominator, places, policy)
  product
}

// `simd` keeps this from being inlined into a caller's loop, which would be a third slower.
simd fn Reading.plain_scaled(
  self,
  numerator: Int,
  denominator: Int,
  places: Places,
  policy: Policy,
) -> Reading {
  require denominator >= 1
  claim every truth: Int {
    if @could_be(truth) { result.is_true_of(truth * numerator, denominator) }
  }

  if policy.refusal(self) is some(reason) { return pack_missing(reason, @warnings()) }
  product = Fraction { numerator: i128(@units()) * numerator, denominator }
  policy.finish(kind_when_scaled(@kind(), numerator), product, places, @warnings())
}

pub fn Reading.times(self, other: Reading, places: Places, policy: Policy) -> Reading {
  warnings = @warnings().union(other.warnings())
  if policy.refusal_of_pair(self, other) is some(reason) { return pack_missing(reason, warnings) }

  kind = kind_of_product(@kind(), @units(), other.kind(), other.units())
    else return pack_missing(:indeterminate, warnings)
  product = Fraction { numerator: i128(@units()) * other.units(), denominator: step(0) }
  policy.finish(kind, product, places, warnings)
}

pub fn Reading.divided_by(self, other: Reading, places: Places, policy: Policy) -> Reading {
  warnings = @warnings().union(other.warnings())
  if policy.refusal_of_pair(self, other) is some(reason) { return pack_missing(reason, warnings) }

  if other.kind() == :exact and other.units() == 0 { return pack_missing(:zero_divisor, warnings) }
  (dividend, divisor) = if other.units() < 0 {
    (@negated(), other.negated())
  } else {
    (self, other)
  }

  if divisor.kind() == :at_most or divisor.units() == 0 {
    return pack_missing(:indeterminate, warnings)  // The true divisor may be zero.
  }

  (kind, units) = shrunk(dividend.kind(), dividend.units(), divisor.kind())
  quotient = Fraction { numerator: i128(units) * step(0), denominator: divisor.units() }
  policy.finish(kind, quotient, places, warnings)
}

// Returns none where the sum could be anything at all.
table kind_of_sum(a: Kind, b: Kind) -> Kind? {
  :exact              | :exact              => :exact
  :exact or :at_most  | :exact or :at_most  => :at_most
  :exact or :at_least | :exact or :at_least => :at_least
  _                   | _                   => none
}

// Even a factor of 0 leaves a limit as a limit.
fn kind_when_scaled(kind: Kind, factor: Int) -> Kind {
  if factor < 0 { opposite(kind) } else { kind }
}

fn kind_of_product(a: Kind, a_units: Int, b: Kind, b_units: Int) -> Kind? {
  if a == :exact { return kind_when_scaled(b, a_units) }
  if b == :exact { return kind_when_scaled(a, b_units) }

  // Two limits only limit their product if neither true value can be on the other side of zero.
  if not points_away_from_zero(a, a_units) or not points_away_from_zero(b, b_units) { return none }
  if a == b { :at_least } else { :at_most }
}

fn points_away_from_zero(limit: Kind, units: Int) -> Bool {
  if limit == :at_least { units >= 0 } else { units <= 0 }
}

// The divisor is exactly or at least some number above zero. The larger it truly is, the nearer to
// zero the quotient is, as if the dividend had shrunk. This gives what's known of it then.
fn shrunk(dividend: Kind, units: Units, divisor: Kind) -> (Kind, Units) {
  if divisor == :exact { return (dividend, units) }
  match dividend {
    :at_most => (:at_most, max(units, 0))
    :at_least => (:at_least, min(units, 0))
    else => (if units >= 0 { :at_most } else { :at_least }, units)
  }
}

table opposite(kind: Kind) -> Kind {
  :missing  => :missing
  :exact    => :exact
  :at_most  => :at_least
  :at_least => :at_most
}
