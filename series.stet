// Arithmetic on a whole series at once. It's done in place, in vector code and on all cores.

part of readings

// Replaces each reading with its `plus(other, policy)`, as to correct a gauge's datum.
pub fn add_to_each(edit series: [Reading], other: Reading, policy: Policy) {
  tested claim series == (old series).map(reading => reading.plain_plus(other, policy))

  series.parallel_chunks(chunk_size, (_, edit chunk) => add_to_chunk(edit chunk, other, policy))
}

// Six digits times this, plus six digits times this, fit in 32 bits.
type Factor = i32 where 1 <= it <= 1000

simd fn add_to_chunk(edit chunk: [Reading], other: Reading, policy: Policy) {
  if other.kind() == :exact and policy.can_use(other) and usual_places(chunk) is some(usual) {
    places = max(usual, other.known_places())
    if Factor.of(powers_of_ten[places - usual]) is some(factor)
        and Factor.of(powers_of_ten[places - other.known_places()]) is some(other_factor) {
      addend = i32(other.number()) * other_factor + number_bias
      edit_in_lanes(
        edit chunk,
        usual,
        other.warnings(),
        policy,
        payload => exact_or_blank((i32(payload) - number_bias) * factor + addend, places),
        reading => reading.plus(other, policy),
      )
      return
    }
  }

  for edit reading in chunk { reading = reading.plus(other, policy) }
}

// Replaces each reading with its `scaled(numerator, denominator, places, policy)`.
pub fn scale_each(
  edit series: [Reading],
  numerator: Int,
  denominator: Int,
  places: Places,
  policy: Policy,
) {
  require denominator >= 1
  tested claim series
    == (old series).map(reading => reading.plain_scaled(numerator, denominator, places, policy))

  series.parallel_chunks(chunk_size, (_, edit chunk) => {
    scale_chunk(edit chunk, numerator, denominator, places, policy)
  })
}

simd fn scale_chunk(
  edit chunk: [Reading],
  numerator: Int,
  denominator: Int,
  places: Places,
  policy: Policy,
) {
  require denominator >= 1

  usual = usual_places(chunk) else return
  (ratio, unit) = (Ratio.of(numerator, denominator, u32(step(places))), u32(step(usual)))
  edit_in_lanes(
    edit chunk,
    usual,
    no_warnings,
    policy,
    payload => exact_or_blank(ratio.times(payload, unit), places),
    reading => reading.scaled(numerator, denominator, places, policy),
  )
}

inline fn exact_or_blank(payload: i32, places: Places) -> Reading {
  word = (u32.wrap(payload) <<% payload_shift) | exact_shape(places)
  Reading { word: if min_payload <= payload <= max_payload { word } else { blank.word } }
}

inline fn exact_shape(places: Places) -> u32 {
  (u32(places - min_places) << places_shift) | exact_kind
}

// A wrong guess only costs time. Returns none if all the readings are missing.
fn usual_places(readings: [Reading]) -> Places? {
  (try readings.first_where(reading => reading.kind() != :missing)).places()
}

const lanes = 32

type Payload = u32 where it < 2 * number_bias

// Replaces each reading with its `plain(reading)`, but calls that only for the odd ones. `quick`
// gives the result for an exact payload that has these places and no warnings, or any missing
// reading if it can't. Every result gets the `added` warnings.
inline fn edit_in_lanes(
  edit series: [Reading],
  places: Places,
  added: Warnings,
  policy: Policy,
  quick: fn(Payload) -> Reading,
  plain: fn(Reading) -> Reading,
) {
  var at: Size = 0
  while at + lanes <= series.size {
    // The compiler only keeps these in vectors if they're words, and each step has its own loop.
    // The invariants carry what the type Reading would have said of them.
    edit block = series[at..at + lanes]
    var words = [u32(0); lanes], found = [u32(0); lanes]
    var results = [u32(0); lanes], oddness = [u32(0); lanes]
    for k in 0..lanes {
      invariant every word in words { is_valid_word(word) }

      words[k] = block[k].word
    }

    for k in 0..lanes {
      invariant every word in found { is_valid_word(word) }

      found[k] = quick(words[k] >> payload_shift).word
    }

    for k in 0..lanes {
      invariant every word in results { is_valid_word(word) }

      (word, is_odd) = lane_result(words[k], found[k], places, added, policy)
      (results[k], oddness[k]) = (word, if is_odd { u32.max_value() } else { 0 })
    }

    for k in 0..lanes { block[k] = Reading { word: results[k] } }
    var odd_ones = masks.bitmask_x32(k => oddness[k] != 0)
    while odd_ones != 0 {
      edit reading = block[odd_ones.trailing_zeros()]
      reading = plain(reading)
      odd_ones &= odd_ones - 1
    }

    at += lanes
  }

  for edit reading in series[at..] { reading = plain(reading) }
}

// Gives the word that was found its warnings, unless the input is missing or rejected. An odd input
// comes back as it was, with true.
inline fn lane_result(
  input: u32,
  found: u32,
  places: Places,
  added: Warnings,
  policy: Policy,
) -> (u32, Bool) {
  proved require is_valid_word(input), is_valid_word(found)
  claim is_valid_word(result.0)

  rejects = u32(policy.rejects.bits)
  is_found = (input & (shape_mask | rejects) == exact_shape(places)) & (found & kind_mask != 0)
  is_missing = input & kind_mask == 0
  is_odd = not (is_found | is_missing | (input & rejects != 0))
  warnings = (input & warnings_mask) | u32(added.bits)
  refused = (if is_missing { input } else { rejected.word }) | warnings
  carried = policy.carry_in(found | warnings)
  (if is_found { carried } else if is_odd { input } else { refused }, is_odd)
}

const rejected = Reading.missing(:rejected)
