// Why a tally by blocks and shapes is that of the readings one by one. None of this is compiled.

part of readings

spec fn shape_of(reading: Reading) -> Int { Int((reading.word >> kind_shift) & 31) }

spec fn is_member(reading: Reading, shape: Int, policy: Policy) -> Bool {
  is_usable(reading, policy) and shape_of(reading) == shape
}

spec fn member_count(block: [Reading], shape: Int, policy: Policy) -> Int {
  block.count(reading => is_member(reading, shape, policy))
}

spec fn member_sum(block: [Reading], shape: Int, policy: Policy) -> Int {
  block.sum(reading => if is_member(reading, shape, policy) { number_in(reading.word) } else { 0 })
}

spec fn are_shapes_of(shapes: u32, block: [Reading], policy: Policy) -> Bool {
  every shape in 0..32 {
    has_bit32(shapes, shape) == any reading in block { is_member(reading, shape, policy) }
  }
}

proof fn shape_is_noted(shapes: u32, bit: u32, reading: Reading, policy: Policy) {
  spec is_rejected = reading.word & u32(policy.rejects.bits) != 0

  require bit == if is_rejected { 0 } else { u32(1) << ((reading.word >> kind_shift) & 31) }

  claim every shape in 0..32 {
    has_bit32((shapes | bit) & shapes_with_values, shape)
      == (has_bit32(shapes & shapes_with_values, shape) or is_member(reading, shape, policy))
  }

  prove is_usable(reading, policy) == (not is_rejected and shape_of(reading) & 3 != 0)
}

proof fn lowest_bit_is_cleared(shapes: u32) {
  require shapes != 0

  spec lowest = shapes.trailing_zeros()
  claim has_bit32(shapes, lowest)
  claim every shape in 0..32 {
    has_bit32(shapes & (shapes - 1), shape) == (has_bit32(shapes, shape) and shape != lowest)
  }
}

spec fn Group.describes(self, block: [Reading], shape: Int, policy: Policy) -> Bool {
  @count == member_count(block, shape, policy)
    and @sum == member_sum(block, shape, policy)
    and (every reading in block {
      if is_member(reading, shape, policy) {
        reading.kind() == @kind
          and reading.known_places() == @places
          and @low <= reading.number() <= @high
      }
    })
    and (any reading in block {
      is_member(reading, shape, policy) and reading.number() == @low
    })
    and any reading in block {
      is_member(reading, shape, policy) and reading.number() == @high
    }
}

spec fn is_done(reading: Reading, left: u32, policy: Policy) -> Bool {
  is_usable(reading, policy) and not has_bit32(left, shape_of(reading))
}

// Whether it's the tally of the usable readings, apart from those whose shapes are left.
spec fn Tally.has_all_but(self, left: u32, block: [Reading], policy: Policy) -> Bool {
  @usable == block.count(reading => is_done(reading, left, policy))
    and @sum == sum_where(block, reading => is_done(reading, left, policy))
    and @bounds(block, reading => is_done(reading, left, policy))
}

proof fn groups_add_up(
  tally: Tally,
  group: Group,
  shape: Shape,
  before: u32,
  after: u32,
  block: [Reading],
  policy: Policy,
) {
  require block.size <= block_size, tally.is_within(block.size)
  require tally.has_all_but(before, block, policy), group.describes(block, shape, policy)
  require has_bit32(before, shape)
  require every other in 0..32 {
    has_bit32(after, other) == (has_bit32(before, other) and other != shape)
  }

  claim tally.usable + group.count <= block.size
  claim tally.joined(group.tally()).has_all_but(after, block, policy)

  prove every reading in block {
    is_done(reading, after, policy)
        == (is_done(reading, before, policy) or is_member(reading, shape, policy))
      and not (is_done(reading, before, policy) and is_member(reading, shape, policy))
  }

  parts_add_up(
    block,
    reading => is_done(reading, before, policy),
    reading => is_member(reading, shape, policy),
    reading => is_done(reading, after, policy),
  )
  group_has_bounds(group, shape, block, policy)
  members_share_a_step(block, shape, group.places, policy)
  prove tally.joined(group.tally()).bounds(block, reading => is_done(reading, after, policy))
}

proof fn parts_add_up(
  block: [Reading],
  first: fn(Reading) -> Bool,
  second: fn(Reading) -> Bool,
  either: fn(Reading) -> Bool,
) {
  require every reading in block {
    Int(either(reading)) == Int(first(reading)) + Int(second(reading))
  }

  claim block.count(either) == block.count(first) + block.count(second)
  claim sum_where(block, either) == sum_where(block, first) + sum_where(block, second)
}

spec fn sum_where(block: [Reading], counts: fn(Reading) -> Bool) -> Int {
  block.sum(reading => if counts(reading) { units_or_zero(reading) } else { 0 })
}

proof fn group_has_bounds(group: Group, shape: Shape, block: [Reading], policy: Policy) {
  require group.describes(block, shape, policy)

  claim group.tally().bounds(block, reading => is_member(reading, shape, policy))

  unit = step(group.places)
  prove every reading in block {
    if is_member(reading, shape, policy) {
      units_or_zero(reading) == reading.number() * unit
        and group.low * unit <= units_or_zero(reading) <= group.high * unit
    }
  }
}

proof fn members_share_a_step(block: [Reading], shape: Shape, places: Places, policy: Policy) {
  require every reading in block {
    if is_member(reading, shape, policy) { reading.known_places() == places }
  }

  claim member_sum(block, shape, policy) * step(places)
    == sum_where(block, reading => is_member(reading, shape, policy))
}

proof fn nothing_is_left(tally: Tally, block: [Reading], policy: Policy) {
  require tally.has_all_but(0, block, policy), tally.warnings == all_warnings(block)
  require tally.has_unstated == any_unstated(block, policy)

  claim tally.describes(block, policy)

  prove every reading in block { is_done(reading, 0, policy) == is_usable(reading, policy) }
}

proof fn tallies_join(first: Tally, later: Tally, readings: [Reading], at: Size, policy: Policy) {
  require at <= readings.size <= Size.max_items()
  require first.describes(readings[..at], policy), first.is_within(at)
  require later.describes(readings[at..], policy), later.is_within(readings.size - at)

  claim first.joined(later).describes(readings, policy)

  warnings_join(readings, at)
  prove every i in at..readings.size { readings[i] == readings[at..][i - at] }
}

proof fn warnings_join(readings: [Reading], at: Size) {
  require at <= readings.size
  decreases readings.size

  claim all_warnings(readings) == all_warnings(readings[..at]).union(all_warnings(readings[at..]))

  if at < readings.size { warnings_join(readings[..readings.size - 1], at) }
}

proof fn is_the_plain_tally(tally: Tally, readings: [Reading], policy: Policy) {
  require tally.describes(readings, policy)

  claim tally == tally_one_by_one(readings, policy)
}

proof fn one_group_is_the_tally(group: Group, shape: Shape, block: [Reading], policy: Policy) {
  require group.describes(block, shape, policy), not any_unstated(block, policy)
  require every reading in block {
    is_usable(reading, policy) == is_member(reading, shape, policy)
  }

  spec tally = Tally { ..group.tally(), warnings: all_warnings(block) }
  claim tally == tally_one_by_one(block, policy)

  group_has_bounds(group, shape, block, policy)
  members_share_a_step(block, shape, group.places, policy)
  is_the_plain_tally(tally, block, policy)
}
