// The doubts that can be attached to a reading of any kind, and sets of them.

part of readings

// The bits are part of the stored format, so they can't be renumbered.
pub table Warning | bit: u8 {
  estimated       | 1   // Somebody worked it out, and no instrument measured it.
  ice             | 2   // Ice affected the gauge or the channel.
  provisional     | 4   // It hasn't been reviewed yet.
  suspect         | 8   // It's doubted for another reason, such as debris, backwater or drift.
  extrapolated    | 16  // It comes from above the top of a rating.
  incomplete      | 32  // It sums up a period in which some readings weren't usable.
}

// A set of warnings.
pub type Warnings { bits: u8 } where bits < 64

pub Warnings is Equal

pub const no_warnings: Warnings = Warnings { bits: 0 }

pub fn Warnings.of(warnings: [Warning]) -> Warnings {
  claim every warning: Warning { result.has(warning) == warnings.has(warning) }

  var set = no_warnings
  for warning in warnings { set = set.including(warning) }
  set
}

pub fn Warnings.is_empty(self) -> Bool { @bits == 0 }

pub fn Warnings.has(self, warning: Warning) -> Bool { (@bits & warning.bit) != 0 }

pub fn Warnings.has_all(self, others: Warnings) -> Bool {
  claim result == Warning.all.all(warning => @has(warning) or not others.has(warning))

  (@bits & others.bits) == others.bits
}

pub fn Warnings.has_any(self, others: Warnings) -> Bool {
  claim result == Warning.all.any(warning => @has(warning) and others.has(warning))

  (@bits & others.bits) != 0
}

pub fn Warnings.union(self, others: Warnings) -> Warnings {
  claim every warning: Warning {
    result.has(warning) == (@has(warning) or others.has(warning))
  }

  Warnings { bits: @bits | others.bits }
}

pub fn Warnings.including(self, warning: Warning) -> Warnings {
  claim every other: Warning { result.has(other) == (@has(other) or other == warning) }

  Warnings { bits: @bits | warning.bit }
}

pub fn Warnings.excluding(self, warning: Warning) -> Warnings {
  claim every other: Warning { result.has(other) == (@has(other) and other != warning) }

  Warnings { bits: @bits & ~warning.bit }
}

pub fn Warnings.list(self) -> List<Warning> { Warning.all.filter(warning => @has(warning)) }
