// The loop that edits a series in vector code, for sums, products and flows alike.

part of readings

const lanes = 32

// Replaces each reading with its `plain(reading)`, but calls that only for the odd ones. `quick`
// gives the result for an exact payload that has these places and no warnings, or any missing
// reading if it can't. Every result gets the `added` warnings. If `plain` is slow, its results can
// be remembered in some `slots`.
inline fn edit_in_lanes(
  edit series: [Reading],
  places: Places,
  added: Warnings,
  policy: Policy,
  quick: pure fn(Payload) -> Reading,
  plain: pure fn(Reading) -> Reading,
  slots: Size = 0,
) {
  proved require every input: Reading {
    is_shortcut(input, quick(input.word >> payload_shift), plain(input), places, added, policy)
  }

  claim every i in 0..series.size { is_result(series[i], (old series)[i], plain) }

  var at: Size = 0, remembered = empty_slots(slots, plain)
  while at + lanes <= series.size {
    invariant every i in 0..at { is_result(series[i], (old series)[i], plain) }
    invariant every i in at..series.size { series[i] == (old series)[i] }
    invariant every slot in remembered { slot.output == plain(slot.input) }

    edit_block(edit series[at..at + lanes], places, added, policy, quick, plain, edit remembered)
    at += lanes
  }

  // With this loop in a helper, `add_to_chunk` gets no version for AVX-512, and takes twice as
  // long.
  edit rest = series[at..]
  for done, edit reading in rest {
    invariant every slot in remembered { slot.output == plain(slot.input) }
    invariant every i in 0..done { is_result(rest[i], (old series)[at + i], plain) }
    invariant every i in done..rest.size { rest[i] == (old series)[at + i] }

    reading = recall(reading, edit remembered, plain)
  }
}

inline fn edit_block(
  edit block: [Reading],
  places: Places,
  added: Warnings,
  policy: Policy,
  quick: pure fn(Payload) -> Reading,
  plain: pure fn(Reading) -> Reading,
  edit remembered: [Slot],
) {
  require block.size == lanes
  proved require every input in block {
    is_shortcut(input, quick(input.word >> payload_shift), plain(input), places, added, policy)
  }

  proved require every slot in remembered { slot.output == plain(slot.input) }
  claim every slot in remembered { slot.output == plain(slot.input) }
  claim every k, input in old block { is_result(block[k], input, plain) }

  var odd_ones = edit_lanes(edit block, places, added, policy, quick)
  while odd_ones != 0 {
    invariant odd_ones < 1 << lanes
    invariant every slot in remembered { slot.output == plain(slot.input) }
    invariant every k, input in old block {
      if has_bit(odd_ones, k) { block[k] == input } else { is_result(block[k], input, plain) }
    }

    edit reading = block[masks.first_set_bit(odd_ones)]
    reading = recall(reading, edit remembered, plain)
    odd_ones = masks.clear_first_set_bit(odd_ones)
  }
}

type Slot { input: Reading, output: Reading }

inline fn empty_slots(count: Size, plain: pure fn(Reading) -> Reading) -> List<Slot> {
  claim every slot in result { slot.output == plain(slot.input) }

  if count == 0 {
    []
  } else {
    List.filled(count, Slot { input: blank, output: plain(blank) })
  }
}

// Returns `plain(input)`, which is remembered in a slot that the input's number picks.
inline fn recall(
  input: Reading,
  edit remembered: [Slot],
  plain: pure fn(Reading) -> Reading,
) -> Reading {
  proved require every slot in remembered { slot.output == plain(slot.input) }
  claim every slot in remembered { slot.output == plain(slot.input) }
  claim result == plain(input)

  if remembered.is_empty() { return plain(input) }
  edit slot = remembered[Int(input.word >> payload_shift) & (remembered.size - 1)]

  // The whole word is compared, so a reading never gets the result of one with other marks.
  if slot.input != input { slot = Slot { input, output: plain(input) } }
  slot.output
}

// It's opaque, or the prover gets lost inside `plain`.
spec fn is_result(output: Reading, input: Reading, plain: fn(Reading) -> Reading) -> Bool {
  opaque
  output == plain(input)
}

// Whether a lane that's given this input, and finds this for it, is either right or left alone.
spec fn is_shortcut(
  input: Reading,
  found: Reading,
  wanted: Reading,
  places: Places,
  added: Warnings,
  policy: Policy,
) -> Bool {
  (word, is_odd) = lane_result(input.word, found.word, places, added, policy)
  word == if is_odd { input.word } else { wanted.word }
}

// Replaces each reading with its `lane_result`, and returns a bit for each odd one.
inline fn edit_lanes(
  edit block: [Reading],
  places: Places,
  added: Warnings,
  policy: Policy,
  quick: pure fn(Payload) -> Reading,
) -> u64 {
  require block.size == lanes
  claim result < 1 << lanes
  claim every k, input in old block {
    (block[k].word, has_bit(result, k))
      == lane_result(input.word, quick(input.word >> payload_shift).word, places, added, policy)
  }

  // The compiler only keeps these in vectors if they're words, and each step has its own loop.
  var words = [u32(0); lanes], found = [u32(0); lanes]
  var results = [u32(0); lanes], oddness = [u32(0); lanes]
  for k in 0..lanes { words[k] = block[k].word }

  for k in 0..lanes {
    invariant every word in found { is_valid_word(word) }
    invariant every j in 0..k { found[j] == quick(block[j].word >> payload_shift).word }

    found[k] = quick(words[k] >> payload_shift).word
  }

  for k in 0..lanes {
    (word, is_odd) = lane_result(words[k], found[k], places, added, policy)
    (results[k], oddness[k]) = (word, if is_odd { u32.max_value() } else { 0 })
  }

  for k in 0..lanes { block[k] = Reading { word: results[k] } }
  masks.bitmask_x32(k => oddness[k] != 0)
}

// Gives the word that was found its warnings, unless the input is missing or rejected. An odd input
// comes back as it was, with true.
inline fn lane_result(
  input: u32,
  found: u32,
  places: Places,
  added: Warnings,
  policy: Policy,
) -> (u32, Bool) {
  proved require is_valid_word(input), is_valid_word(found)
  claim is_valid_word(result.0)

  rejects = u32(policy.rejects.bits)
  is_found = (input & (shape_mask | rejects) == exact_shape(places)) & (found & kind_mask != 0)
  is_missing = input & kind_mask == 0
  is_odd = not (is_found | is_missing | (input & rejects != 0))
  warnings = (input & warnings_mask) | u32(added.bits)
  refused = (if is_missing { input } else { rejected.word }) | warnings
  carried = policy.carry_in(found | warnings)
  (if is_found { carried } else if is_odd { input } else { refused }, is_odd)
}

inline fn exact_or_blank(payload: i32, places: Places) -> Reading {
  claim result
    == if min_payload <= payload <= max_payload {
      Reading.exact(payload - number_bias, places)
    } else {
      blank
    }

  word = (u32.wrap(payload) <<% payload_shift) | exact_shape(places)
  Reading { word: if min_payload <= payload <= max_payload { word } else { blank.word } }
}

// A wrong guess only costs time. Returns none if all the readings are missing.
fn usual_places(readings: [Reading]) -> Places? {
  (try readings.first_where(reading => reading.kind() != :missing)).places()
}
