// Arithmetic on readings. No call fails: a result that can't be worked out is a missing reading
// that says why, and that still has its inputs' warnings.

part of readings

// The sum has the places of whichever reading has more.
pub fn Reading.plus(self, other: Reading, policy: Policy) -> Reading {
  warnings = @warnings().union(other.warnings())
  if (policy.refusal(self) else policy.refusal(other)) is some(reason) {
    return pack_missing(reason, warnings)
  }

  kind = kind_of_sum(@kind(), other.kind()) else return pack_missing(:indeterminate, warnings)
  sum = Fraction { numerator: @units() + other.units() }
  policy.finish(kind, sum, max(@known_places(), other.known_places()), warnings)
}

pub fn Reading.minus(self, other: Reading, policy: Policy) -> Reading {
  @plus(other.negated(), policy)
}

// "At most 2" becomes "at least -2".
pub fn Reading.negated(self) -> Reading {
  if @kind() == :missing { return self }
  pack(opposite(@kind()), -@number(), @known_places(), @warnings())
}

// Returns none where the sum could be anything at all.
table kind_of_sum(a: Kind, b: Kind) -> Kind? {
  :exact              | :exact              => :exact
  :exact or :at_most  | :exact or :at_most  => :at_most
  :exact or :at_least | :exact or :at_least => :at_least
  _                   | _                   => none
}

table opposite(kind: Kind) -> Kind {
  :missing  => :missing
  :exact    => :exact
  :at_most  => :at_least
  :at_least => :at_most
}
