// The rules of NOTES.md, stated from a user's side. Nothing imports this file, which is only here
// to be proved.
import ./readings { Policy, Reading, decode, encode }

pub fn what_was_stored_comes_back(series: [Reading]) -> List<Reading> {
  claim succeeds and result == series

  decode(encode(series))
}

// What every operation on two readings owes its user.
spec fn keeps_doubts(a: Reading, b: Reading, outcome: Reading, policy: Policy) -> Bool {
  keeps_doubts_of(a, outcome, policy) and keeps_doubts_of(b, outcome, policy)
}

spec fn keeps_doubts_of(input: Reading, outcome: Reading, policy: Policy) -> Bool {
  outcome.warnings().has_all(input.warnings())
    and (if input.value() is :missing(_) { outcome.value() is :missing(_) })
    and (if input.warnings().has_any(policy.rejects) { outcome.value() is :missing(_) })
    and (if outcome.value() is :exact(_) { input.value() is :exact(_) })
}

pub proof fn sums_keep_doubts(a: Reading, b: Reading, policy: Policy) {
  claim keeps_doubts(a, b, a.plus(b, policy), policy)
  claim keeps_doubts(a, b, a.minus(b, policy), policy)
}

pub proof fn sums_are_true(a: Reading, b: Reading, true_a: Int, true_b: Int, policy: Policy) {
  require a.could_be(true_a), b.could_be(true_b)

  claim a.plus(b, policy).is_true_of(true_a + true_b, 1)
  claim a.minus(b, policy).is_true_of(true_a - true_b, 1)
}
