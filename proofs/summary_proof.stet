// The lemmas behind promises/summaries.stet. None of this is compiled.

part of readings

// Whether one of the readings might stand for this value.
spec fn Tally.allows(self, truth: Int) -> Bool {
  (@exact is some(span) and span.low <= truth <= span.high)
    or (@at_most is some(below) and truth <= below.high)
    or (@at_least is some(above) and truth >= above.low)
}

proof fn minimum_is_true(tally: Tally, truth: Int, due: Size, policy: Policy) {
  require tally.allows(truth)
  require if tally.exact is some(span) { truth <= span.low }
  require if tally.at_most is some(span) { truth <= span.low }

  claim tally.summary(due, policy).minimum.is_true_of(truth, 1)
}

proof fn maximum_is_true(tally: Tally, truth: Int, due: Size, policy: Policy) {
  require tally.allows(truth)
  require if tally.exact is some(span) { truth >= span.high }
  require if tally.at_least is some(span) { truth >= span.high }

  claim tally.summary(due, policy).maximum.is_true_of(truth, 1)
}

proof fn limits_bound_the_sum(readings: [Reading], truths: [Int], count: Int, policy: Policy) {
  require 0 <= count <= readings.size, could_all_be(readings, truths)
  decreases count

  spec (sum, stated) =
    (true_sum(readings, truths, count, policy), usable_sum(readings[..count], policy))
  claim has_usable(readings, :at_least, policy) or sum <= stated
  claim has_usable(readings, :at_most, policy) or sum >= stated

  if count > 0 { limits_bound_the_sum(readings, truths, count - 1, policy) }
}
