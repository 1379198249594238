// Why the shortcuts for arithmetic give the plain versions' answers. None of this is compiled.

part of readings

// An exact value that isn't a tie has only one nearest reading, however it's found.
proof fn is_what_finish_gives(found: Reading, value: Fraction, warnings: Warnings, policy: Policy) {
  require found.kind() == :exact, found.warnings() == policy.carry(warnings)
  require is_nearest(
    found.number(),
    value.numerator,
    value.denominator * step(found.known_places()),
  )

  claim found == policy.finish(:exact, value, found.known_places(), warnings)

  prove policy.rounded(:exact, value, found.known_places()) == found.number()
}

proof fn is_the_plain_sum(a: Reading, b: Reading, sum: Reading, policy: Policy) {
  require a.kind() == :exact, b.kind() == :exact, sum.kind() == :exact
  require policy.can_use(a), policy.can_use(b), sum.units() == a.units() + b.units()
  require sum.warnings() == policy.carry(a.warnings().union(b.warnings()))
  require sum.known_places() == max(a.known_places(), b.known_places())

  claim sum == a.plain_plus(b, policy)

  value = Fraction { numerator: a.units() + b.units() }
  is_what_finish_gives(sum, value, a.warnings().union(b.warnings()), policy)
}

proof fn rounds_alike(number: Int, units: Int, ratio: Int, dividend: Int, divisor: Int) {
  require units >= 0, divisor >= 1, is_floor(ratio, dividend * fixed_one, divisor)
  require number * fixed_one < units * ratio + fixed_one / 2
  require units * ratio + units + fixed_one / 2 < (number + 1) * fixed_one

  claim is_nearest(number, units * dividend, divisor)
}

spec fn Reading.is_scaled(
  self,
  input: Reading,
  numerator: Int,
  denominator: Int,
  places: Places,
  policy: Policy,
) -> Bool {
  input.kind() == :exact
    and policy.can_use(input)
    and @kind() == :exact
    and @known_places() == places
    and @warnings() == policy.carry(input.warnings())
    and is_nearest(@number(), input.units() * numerator, denominator * step(places))
}

proof fn is_the_plain_product(
  product: Reading,
  input: Reading,
  numerator: Int,
  denominator: Int,
  places: Places,
  policy: Policy,
) {
  require denominator >= 1, product.is_scaled(input, numerator, denominator, places, policy)

  claim product == input.plain_scaled(numerator, denominator, places, policy)

  value = Fraction { numerator: input.units() * numerator, denominator }
  is_what_finish_gives(product, value, input.warnings(), policy)
}

proof fn needs_no_rounding(number: Number, places: Places, warnings: Warnings, policy: Policy) {
  spec found = pack(:exact, number, places, policy.carry(warnings))
  spec value = Fraction { numerator: number * step(places) }
  claim found == policy.finish(:exact, value, places, warnings)

  is_what_finish_gives(found, value, warnings, policy)
}

proof fn is_what_rounded_gives(
  number: Number,
  sum: GroupSum,
  count: GroupSize,
  places: Places,
  policy: Policy,
) {
  require policy.rounds_to(number, sum, count)

  spec value = Fraction { numerator: sum * step(places), denominator: count }
  claim policy.rounded(:exact, value, places) == number

  ties_follow_the_policy(number, value, places, policy)
}

proof fn ties_follow_the_policy(number: Number, value: Fraction, places: Places, policy: Policy) {
  require policy.rounds_to(number, value.numerator, value.denominator * step(places))

  claim policy.rounded(:exact, value, places) == number
}
