// Why a lane gives the plain version's answer, whatever its marks. None of this is compiled.

part of readings

// What `lane_result` does, in terms of readings and not of bits.
proof fn lanes_keep_marks(
  input: Reading,
  found: Reading,
  wanted: Reading,
  places: Places,
  added: Warnings,
  policy: Policy,
) {
  spec warnings = input.warnings().union(added)

  require if policy.refusal(input) is some(reason) { wanted == pack_missing(reason, warnings) }
  require if is_usual(input, places, policy) and found.kind() != :missing {
    wanted == found.with_warnings(policy.carry(found.warnings().union(warnings)))
  }

  claim is_shortcut(input, found, wanted, places, added, policy)

  rejects = u32(policy.rejects.bits)
  prove is_usual(input, places, policy)
    == (input.word & (shape_mask | rejects) == exact_shape(places))
  prove u32(warnings.bits) == (input.word & warnings_mask) | u32(added.bits)
  if input.kind() == :missing {
    prove wanted.word == input.word | u32(warnings.bits)
  } else if is_usual(input, places, policy) and found.kind() != :missing {
    prove wanted.word == policy.carry_in(found.word | u32(warnings.bits))
  }
}

spec fn is_usual(input: Reading, places: Places, policy: Policy) -> Bool {
  input.kind() == :exact and input.known_places() == places and policy.can_use(input)
}

proof fn tables_are_shortcuts(rating: Rating, table: FlowTable, stage: Reading, policy: Policy) {
  require rating.agrees_with(table, policy)

  spec found = table.lookup().flow(stage.word >> payload_shift)
  claim is_shortcut(stage, found, rating.flow(stage, policy), table.places, no_warnings, policy)

  if is_usual(stage, table.places, policy) and found.kind() != :missing {
    bare = Reading.exact(stage.number(), table.places)
    warnings_leave_flows_alone(rating, bare, stage, policy)
  }

  lanes_keep_marks(stage, found, rating.flow(stage, policy), table.places, no_warnings, policy)
}

proof fn warnings_leave_flows_alone(rating: Rating, bare: Reading, stage: Reading, policy: Policy) {
  require bare.kind() == :exact, stage.kind() == :exact, bare.units() == stage.units()
  require bare.warnings() == no_warnings, policy.can_use(stage)

  spec flow = rating.flow(bare, policy)
  claim if flow.kind() != :missing {
    rating.flow(stage, policy)
      == flow.with_warnings(policy.carry(flow.warnings().union(stage.warnings())))
  }

  if flow.kind() == :missing { return }
  marked = rating.flow(stage, policy)
  prove marked.kind() == flow.kind()
  prove marked.number() == flow.number() and marked.known_places() == flow.known_places()
  is_extrapolated =
    policy.extrapolates and stage.units() > rating.points[rating.points.size - 1].stage.units
  own = if is_extrapolated { no_warnings.including(:extrapolated) } else { no_warnings }
  both = if is_extrapolated { stage.warnings().including(:extrapolated) } else { stage.warnings() }
  prove flow.warnings() == policy.carry(own)
  prove marked.warnings() == policy.carry(both)
  prove policy.carry(both) == policy.carry(policy.carry(own).union(stage.warnings()))
  differs_in_warnings(flow, marked)
}

proof fn differs_in_warnings(a: Reading, b: Reading) {
  require a.kind() != :missing, b.kind() == a.kind()
  require b.number() == a.number(), b.known_places() == a.known_places()

  claim b == a.with_warnings(b.warnings())
}

proof fn sums_are_shortcuts(
  input: Reading,
  other: Reading,
  usual: Places,
  places: Places,
  factor: Factor,
  other_factor: Factor,
  addend: i32,
  policy: Policy,
) {
  require other.kind() == :exact, policy.can_use(other), places == max(usual, other.known_places())
  require factor == powers_of_ten[places - usual]
  require other_factor == powers_of_ten[places - other.known_places()]
  require addend == other.number() * other_factor + number_bias

  spec found =
    exact_or_blank((i32(input.word >> payload_shift) - number_bias) * factor + addend, places)
  claim is_shortcut(input, found, input.plus(other, policy), usual, other.warnings(), policy)

  if is_usual(input, usual, policy) and found.kind() != :missing {
    warnings = input.warnings().union(other.warnings())
    sum = found.with_warnings(policy.carry(warnings))
    prove sum.kind() == :exact and sum.known_places() == places
    prove sum.number() == input.number() * factor + other.number() * other_factor
    prove step(usual) == step(places) * factor
    prove step(other.known_places()) == step(places) * other_factor
    is_the_plain_sum(input, other, sum, policy)
  }

  lanes_keep_marks(input, found, input.plain_plus(other, policy), usual, other.warnings(), policy)
}

proof fn products_are_shortcuts(
  input: Reading,
  payload: i32,
  usual: Places,
  numerator: Int,
  denominator: Int,
  places: Places,
  policy: Policy,
) {
  require denominator >= 1
  require payload == 0
    or is_nearest(
      payload - number_bias,
      number_in(input.word) * step(usual) * numerator,
      denominator * step(places),
    )

  spec (found, wanted) =
    (exact_or_blank(payload, places), input.plain_scaled(numerator, denominator, places, policy))
  claim is_shortcut(input, found, wanted, usual, no_warnings, policy)

  if is_usual(input, usual, policy) and found.kind() != :missing {
    prove found.warnings().union(input.warnings()) == input.warnings()
    product = found.with_warnings(policy.carry(input.warnings()))
    prove product.number() == payload - number_bias
    is_the_plain_product(product, input, numerator, denominator, places, policy)
  }

  lanes_keep_marks(input, found, wanted, usual, no_warnings, policy)
}
