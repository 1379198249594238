// Why a history's fast path gives the plain version's flows. None of this is compiled.

part of readings

spec fn are_quarters(quarters: Int, dividend: Int, divisor: Int) -> Bool {
  error = 4 * dividend - quarters * divisor
  if quarters % 2 == 0 { error == 0 } else { -divisor < error < divisor }
}

spec fn Halves.are_of(self, dividend: Int, divisor: Int) -> Bool {
  @count * divisor + @rest == 2 * dividend and @rest < divisor
}

proof fn quotients_are_bounded(quotient: Int, dividend: Int, divisor: Int, bound: Int) {
  require divisor >= 1, is_floor(quotient, dividend, divisor)
  require -bound * divisor <= dividend <= bound * divisor

  claim -bound <= quotient <= bound
}

proof fn quarters_are_enough(
  quarters: Quarters,
  kind: Kind,
  dividend: Int,
  divisor: Int,
  policy: Policy,
) {
  require kind != :missing, divisor >= 1, are_quarters(quarters, dividend, divisor)

  spec number = round_quarters(quarters, kind_bits(kind), policy.ties)
  claim policy.is_rounded(number, kind, dividend, divisor)

  prove policy.is_rounded(number, kind, quarters, 4)
}

proof fn rounds_one_way(a: Int, b: Int, kind: Kind, dividend: Int, divisor: Int, policy: Policy) {
  require divisor >= 1
  require policy.is_rounded(a, kind, dividend, divisor),
    policy.is_rounded(b, kind, dividend, divisor)

  claim a == b
}

// Whether this is what a band should say of a height. It only gives up places if it has to.
spec fn Rating.gives(
  self,
  height: Height,
  zero: u32,
  dividend: Int,
  divisor: Int,
  policy: Policy,
) -> Bool {
  (kind, flow) = @table_at(height, policy)
  places = Int((zero >> places_shift) & 7) + min_places
  zero == pack(kind, 0, places, @warnings_at(height, no_warnings, policy)).word
    and dividend == flow.numerator
    and divisor == flow.denominator * step(places)
    and (places == @places or places < @places and dividend >= 100_000 * divisor)
}

spec fn Rating.has_band(self, band: Band, policy: Policy) -> Bool {
  every height in band.low..=band.high {
    @gives(
      height,
      band.zero.word,
      band.base + (height - band.low) * band.rise,
      band.divisor,
      policy,
    )
  }
}

proof fn lines_are_straight(rating: Rating, low: Height, height: Height, policy: Policy) {
  spec line = rating.straight_from(low, policy)

  require low <= height <= line.0

  spec (from, to) = (rating.table_at(low, policy), rating.table_at(height, policy))
  claim to.0 == from.0 and to.1.denominator == from.1.denominator
  claim to.1.numerator == from.1.numerator + (height - low) * line.1
  claim rating.warnings_at(height, no_warnings, policy)
    == rating.warnings_at(low, no_warnings, policy)

  prove rating.line_for(height) == rating.line_for(low)
}

spec fn Drift.follows(self, ramp: Ramp) -> Bool {
  require ramp.kind() != :missing

  @kind == ramp.kind() and @run == ramp.run() and every k in 0..@counts.size {
    @after(k).are_of(k * (ramp.to.units() - ramp.from.units()), @run)
  }
}

proof fn drifts_give_shifts(
  ramp: Ramp,
  first: Size,
  start: Halves,
  drift: Drift,
  k: Size,
  policy: Policy,
) {
  require ramp.kind() != :missing, ramp.start <= first, first + k < ramp.end, k < drift.counts.size
  require start.are_of(ramp.units_times_run(first), ramp.run()), drift.follows(ramp)

  spec (quick, plain) = (drift.shift_at(start, k, policy.ties), ramp.units_at(first + k, policy))
  claim quick == plain

  dividend = ramp.units_times_run(first + k)
  quarters_are_enough(
    quarters_of_sum(start, drift.after(k), drift.run),
    drift.kind,
    dividend,
    drift.run,
    policy,
  )
  rounds_one_way(quick, plain, drift.kind, dividend, drift.run, policy)
}

// What `quick_flows` does for one stage, once it has the shift.
spec fn lane_flow(
  stage: u32,
  shift: Quarters,
  sides: Sides,
  index: BandIndex,
  policy: Policy,
) -> u32 {
  marks = sides.marks(sides.shifts_count(stage, lane_units(stage)))
  if not marks.are_usable(policy) { return refused_word(stage, marks, policy) }

  quick_flow(stage, marks, sides.height(lane_units(stage), shift), index, policy)
}

// Whether lane k has what `shift_each` should give this stage.
spec fn Shifted.has_lane(
  self,
  k: Int,
  stage: u32,
  shift: Int,
  sides: Sides,
  index: BandIndex,
) -> Bool {
  require 0 <= k < batch_size

  (@shifts_count[k] != 0) == sides.shifts_count(stage, lane_units(stage))
    and @heights[k] == sides.height(lane_units(stage), shift)
    and @cells[k] == index.cell_of(@heights[k])
}

spec fn Sides.height(self, units: Int, shift: Int) -> Int {
  units + if @adds_shift(units) { shift } else { 0 }
}

spec fn lane_units(word: u32) -> Int { number_in(word) * steps[Int((word >> places_shift) & 7)] }

spec fn is_blank_or(word: u32, flow: Reading) -> Bool { word == blank.word or word == flow.word }

proof fn sides_follow_standing(period: Period, stage: Reading, ramp: Ramp) {
  spec (sides, standing) = (period.sides(ramp), period.standing_of(stage))
  spec units = lane_units(stage.word)
  claim sides.shifts_count(stage.word, units) == standing.shifts_count
  claim if stage.kind() != :missing {
    units == stage.units() and sides.adds_shift(units) == standing.adds_shift
  }
}

proof fn lane_flows_are_plain(
  period: Period,
  stage: Reading,
  ramp: Ramp,
  position: Size,
  index: BandIndex,
  policy: Policy,
) {
  require ramp.start <= position < ramp.end
  require every band in index.bands { period.rating.has_band(band, policy) }

  spec sides = period.sides(ramp)
  spec word = lane_flow(stage.word, ramp.line().units_at(position, policy), sides, index, policy)

  require word != blank.word

  spec standing = period.standing_of(stage)
  claim word == period.flow_of_number(stage, standing, ramp, position, policy).word

  sides_follow_standing(period, stage, ramp)
  counted = if standing.shifts_count { ramp } else { no_shift }
  added = period.warnings_along(counted)
  marks = Marks.new(counted.kind(), added)
  prove marks == sides.marks(standing.shifts_count)
  if marks.are_usable(policy) {
    prove stage.word & kind_mask != 0 and stage.word & u32(policy.rejects.bits) == 0
    prove not stage.warnings().union(added).has_any(policy.rejects)
    height = sides.height(stage.units(), counted.units_at(position, policy))
    quick_flows_are_plain(period.rating, stage, counted.kind(), added, height, index, policy)
  } else {
    refusals_are_plain(period, stage, standing, ramp, position, policy)
  }
}

proof fn refusals_are_plain(
  period: Period,
  stage: Reading,
  standing: Standing,
  ramp: Ramp,
  position: Size,
  policy: Policy,
) {
  spec counted = if standing.shifts_count { ramp } else { no_shift }
  spec marks = Marks.new(counted.kind(), period.warnings_along(counted))

  require ramp.start <= position < ramp.end, not marks.are_usable(policy)

  spec flow = period.flow_of_number(stage, standing, ramp, position, policy)
  claim refused_word(stage.word, marks, policy) == flow.word

  warnings = stage.warnings().union(period.warnings_along(counted))
  prove u32(warnings.bits) == (stage.word & warnings_mask) | marks.warnings
  prove counted.kind() == :missing or warnings.has_any(policy.rejects)
  reason: Reason = if stage.kind() == :missing {
    stage.reason()
  } else if warnings.has_any(policy.rejects) {
    :rejected
  } else {
    :indeterminate
  }

  prove flow == pack_missing(reason, warnings)
  if stage.kind() == :missing { gaps_gain_warnings(stage, warnings) }
}

proof fn gaps_gain_warnings(gap: Reading, warnings: Warnings) {
  require gap.kind() == :missing, warnings.has_all(gap.warnings())

  claim pack_missing(gap.reason(), warnings).word == gap.word | u32(warnings.bits)
}

proof fn quick_flows_are_plain(
  rating: Rating,
  stage: Reading,
  shift: Kind,
  added: Warnings,
  height: Height,
  index: BandIndex,
  policy: Policy,
) {
  spec word = quick_flow(stage.word, Marks.new(shift, added), height, index, policy)

  require every band in index.bands { rating.has_band(band, policy) }
  require word != blank.word

  claim kind_of_sum(stage.kind(), shift) is some(kind)
    and word == rating.flow_at(kind, height, stage.warnings().union(added), policy).word

  found = index.look_up(height, index.cell_of(height))
  quarters = quarters_of(found.1, found.2)
  bands_give_flows(rating, stage, shift, added, height, found.0, found.1, found.2, quarters, policy)
}

proof fn bands_give_flows(
  rating: Rating,
  stage: Reading,
  shift: Kind,
  added: Warnings,
  height: Height,
  zero: u32,
  dividend: Dividend,
  divisor: Divisor,
  quarters: u32,
  policy: Policy,
) {
  spec word = flow_word(stage.word, Marks.new(shift, added), zero, quarters, policy)

  require word != blank.word
  require rating.gives(height, zero, dividend, divisor, policy)
  require quarters == too_many_quarters or are_quarters(quarters, dividend, divisor)

  spec carried = stage.warnings().union(added)
  claim kind_of_sum(stage.kind(), shift) is some(sum)
    and word == rating.flow_at(sum, height, carried, policy).word

  height_kind = kind_of_sum(stage.kind(), shift) else :missing
  (table_kind, flow) = rating.table_at(height, policy)
  places: Places = Int((zero >> places_shift) & 7) + min_places
  own = rating.warnings_at(height, no_warnings, policy)
  words_are_packed(stage, shift, table_kind, places, own, quarters, added, policy)
  kind = kind_of_sum(height_kind, table_kind) else never
  number = round_quarters(quarters, kind_bits(kind), policy.ties)
  quarters_are_enough(quarters, kind, dividend, divisor, policy)
  prove carried.union(own) == rating.warnings_at(height, carried, policy)
  finishes_at(number, places, kind, flow, rating.places, carried.union(own), policy)
}

// What `flow_word` does, in terms of readings and not of bits.
proof fn words_are_packed(
  stage: Reading,
  shift: Kind,
  table_kind: Kind,
  places: Places,
  own: Warnings,
  quarters: u32,
  added: Warnings,
  policy: Policy,
) {
  require table_kind != :missing

  spec zero = pack(table_kind, 0, places, own).word
  spec word = flow_word(stage.word, Marks.new(shift, added), zero, quarters, policy)

  require word != blank.word

  spec height_kind = kind_of_sum(stage.kind(), shift) else :missing
  spec kind = kind_of_sum(height_kind, table_kind) else :missing
  spec number = round_quarters(quarters, kind_bits(kind), policy.ties)
  spec warnings = stage.warnings().union(added).union(own)
  claim kind != :missing
    and 0 <= number <= max_number
    and word == pack(kind, number, places, policy.carry(warnings)).word

  prove stage.word & kind_mask == kind_bits(stage.kind())
  prove zero & kind_mask == kind_bits(table_kind)
  parts_are_packed(stage, table_kind, kind, number, places, own, added, policy)
}

proof fn parts_are_packed(
  stage: Reading,
  table_kind: Kind,
  kind: Kind,
  number: Number,
  places: Places,
  own: Warnings,
  added: Warnings,
  policy: Policy,
) {
  require table_kind != :missing, kind != :missing, number >= 0

  spec bare = (pack(table_kind, 0, places, own).word & ~kind_mask) | (u32(number) <<% payload_shift)
  spec word = bare | kind_bits(kind) | ((stage.word & warnings_mask) | u32(added.bits))
  claim policy.carry_in(word)
    == pack(kind, number, places, policy.carry(stage.warnings().union(added).union(own))).word
}

proof fn finishes_at(
  number: Number,
  kept: Places,
  kind: Kind,
  value: Fraction,
  places: Places,
  warnings: Warnings,
  policy: Policy,
) {
  spec divisor = value.denominator * step(kept)

  require kind != :missing, policy.is_rounded(number, kind, value.numerator, divisor)
  require kept == places or kept < places and value.numerator >= 100_000 * divisor

  claim policy.finish(kind, value, places, warnings)
    == pack(kind, number, kept, policy.carry(warnings))

  plain = value.numerator.div_round(divisor, policy.rounding(kind)) else never
  rounds_one_way(number, plain, kind, value.numerator, divisor, policy)
  prove policy.rounded(kind, value, kept) == number
  prove every finer in kept + 1..=places { policy.rounded(kind, value, finer) is none } by {
    needs_seven_digits(kind, value, kept, finer, policy)
  }
}

proof fn needs_seven_digits(
  kind: Kind,
  value: Fraction,
  kept: Places,
  finer: Places,
  policy: Policy,
) {
  require kept < finer, value.numerator >= 100_000 * (value.denominator * step(kept))

  claim policy.rounded(kind, value, finer) is none
}
