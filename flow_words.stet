// How a history's fast path puts a flow's word together, from its number and its inputs' marks.

part of readings

// The kind of a shift, and the warnings that it and its period add, as their bits in a word.
type Marks { kind: u32, warnings: u32 }

inline fn Marks.new(kind: Kind, warnings: Warnings) -> Marks {
  Marks { kind: kind_bits(kind), warnings: warnings.bits }
}

inline fn Marks.are_usable(self, policy: Policy) -> Bool {
  (@kind != 0) & (@warnings & u32(policy.rejects.bits) == 0)
}

inline fn flow_or_refusal(
  stage: u32,
  added: Marks,
  zero: u32,
  quarters: u32,
  policy: Policy,
) -> u32 {
  if not added.are_usable(policy) { return refused_word(stage, added, policy) }
  flow_word(stage, added, zero, quarters, policy)
}

// Puts a flow together from its band's `zero`, its number's quarters and its inputs' marks. The
// added marks have to be usable. It's blank if the stage isn't, or if the band gives no number.
inline fn flow_word(stage: u32, added: Marks, zero: u32, quarters: u32, policy: Policy) -> u32 {
  kind = kind_bits_of_sum(kind_bits_of_sum(stage & kind_mask, added.kind), zero & kind_mask)
  number = u32(round_quarters(quarters, kind, policy.ties))
  warnings = (stage & warnings_mask) | added.warnings
  word = (zero & ~kind_mask) | (number <<% payload_shift) | kind | warnings
  is_found = (kind != 0) & (number <= max_number) & (stage & u32(policy.rejects.bits) == 0)
  if is_found { policy.carry_in(word) } else { blank.word }
}

// The flow of a stage whose shift or period isn't usable.
inline fn refused_word(stage: u32, added: Marks, policy: Policy) -> u32 {
  warnings = (stage & warnings_mask) | added.warnings
  reason = if warnings & u32(policy.rejects.bits) != 0 { rejected.word } else { indeterminate.word }
  (if stage & kind_mask == 0 { stage } else { reason }) | warnings
}
