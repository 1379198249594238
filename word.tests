test "the layout, worked by hand" {
  expect Reading.exact(125, 2).marked(:ice).bits() == 0b100000000000001111101_101_01_000010
  expect Reading.at_most(-1, -3).bits() == 0b011111111111111111111_000_10_000000
  expect Reading.at_least(0, 4).marked(:incomplete).bits() == 0b100000000000000000000_111_11_100000
  expect Reading.missing(:frozen).marked(:ice).bits() == 0b11_000_00_000010
}

test "the stored codes of reasons and warnings never change" {
  expect Reason.all.map(reason => reason.name).join(" ")
    == "unrecorded equipment maintenance "
      + "frozen dry discontinued rejected too_few indeterminate too_large zero_divisor outside_rating"

  in_order = [Warning.estimated, :ice, :provisional, :suspect, :extrapolated, :incomplete]
  for bit, warning in in_order {
    expect Reading.missing(:unrecorded).marked(warning).bits() == 1 << bit
  }
}

test "a value comes with its kind" {
  expect Reading.exact(125, 2).value() == :exact(1.25)
  expect Reading.at_most(5, 4).value() == :at_most(0.0005)
  expect Reading.at_least(-999_999, -3).value() == :at_least(-999_999_000)
  expect Reading.missing(:dry).value() == :missing(:dry)
  expect Reading.missing(:dry).places() is none
}

test "a reading gives back what it was made of" (number: Number, places: Places) {
  reading = Reading.exact(number, places)
  expect reading.value() == :exact(Amount.units(number * 10.pow(4 - places)))
  expect reading.places() == places and reading.warnings().is_empty()
  expect Reading.from_bits(reading.bits()) == reading
}

test "blank or erased storage isn't a measurement" {
  expect Reading.from_bits(0) == Reading.missing(:unrecorded)
  expect Reading.from_bits(0xffff_ffff) is none
}

test "a word that no reading has is refused" {
  one = u32(1) << 11
  expect Reading.from_bits(Reading.exact(999_999, 0).bits() + one) is none
  expect Reading.from_bits(Reading.exact(-999_999, 0).bits() - one) is none
  expect Reading.from_bits(Reading.missing(:outside_rating).bits() + one) is none
  expect Reading.from_bits(Reading.missing(:dry).bits() | 0x100) is none
}

test "taking one warning off leaves the others" {
  icy = Reading.exact(7, 0).marked(:ice)
  expect icy.marked(:provisional).unmarked(:provisional) == icy
}
