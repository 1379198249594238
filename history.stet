// A gauge's ratings and shifts over time. A position counts readings from the start of its record.

part of readings

// A correction that's added to the stage before the rating is read.
pub data Shift { position: Size, reading: Reading }

// The time for which a rating served. Its start is in it, and its end isn't.
pub data Period {
  start: Size,
  // Only the last period can go on for ever.
  end: Size? = none,
  rating: Rating,
  // Every flow in the period gets these.
  warnings: Warnings = no_warnings,
  // They may lie outside the period, and still only apply within it.
  shifts: List<Shift> = [],
}

pub type History { pub readonly periods: List<Period> }
  claim every period in @periods {
    period.ends_after(period.start) and period.has_rising_shifts()
  }
  claim every j in 0..@periods.size {
    every i in 0..j { not @periods[i].ends_after(@periods[j].start) }
  }

// Each case has the index of the period that's at fault.
pub type BadHistory = ends_too_soon(Size) | starts_too_soon(Size) | shifts_not_rising(Size)

pub BadHistory is Shown {
  fn text(self) -> Text {
    match self {
      :ends_too_soon(i) => "period {i} doesn't end after it starts"
      :starts_too_soon(i) => "period {i} starts before the previous one has ended"
      :shifts_not_rising(i) => "period {i} has shifts whose positions don't rise"
    }
  }
}

// The periods go from earliest to latest, and there may be gaps between them.
pub fn History.new(periods: [Period]) -> History fails BadHistory {
  for i, period in periods {
    if not period.ends_after(period.start) { fail :ends_too_soon(i) }
    if i > 0 and periods[i - 1].ends_after(period.start) { fail :starts_too_soon(i) }
    if not period.has_rising_shifts() { fail :shifts_not_rising(i) }
  }

  History { periods: copy periods }
}

fn Period.ends_after(self, position: Size) -> Bool {
  end = @end else return true
  position < end
}

fn Period.has_rising_shifts(self) -> Bool {
  for i in 1..@shifts.size {
    if @shifts[i].position <= @shifts[i - 1].position { return false }
  }

  true
}
