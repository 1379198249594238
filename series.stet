// Changes to a whole series at once. They're made in place on all cores, mostly in vector code.

part of readings

// Replaces a logger's codes for no data, such as -9999, with `missing:unrecorded`, and keeps their
// warnings. A code matches an exact reading of that value, whatever its places, and never a limit.
// Call this before any offset or scaling, which would turn a code into another number.
pub fn make_codes_missing(edit series: [Reading], codes: [Amount]) {
  claim every i, before in old series {
    if before.value() is :exact(amount) and codes.has(amount) {
      series[i].value() == :missing(:unrecorded) and series[i].warnings() == before.warnings()
    } else {
      series[i].bits() == before.bits()
    }
  }

  series.parallel_chunks(chunk_size, (_, edit chunk) => {
    for edit reading in chunk { reading = reading.missing_if_code(codes) }
  })
}

fn Reading.missing_if_code(self, codes: [Amount]) -> Reading {
  is_code = @value() is :exact(amount) and codes.has(amount)
  if is_code { pack_missing(:unrecorded, @warnings()) } else { self }
}

// Replaces each reading with its `plus(other, policy)`, as to correct a gauge's datum.
pub fn add_to_each(edit series: [Reading], other: Reading, policy: Policy) {
  claim series == (old series).map(reading => reading.plain_plus(other, policy))

  series.parallel_chunks(chunk_size, (_, edit chunk) => add_to_chunk(edit chunk, other, policy))
}

// Six digits times this, plus six digits times this, fit in 32 bits.
type Factor = i32 where 1 <= it <= 1000

simd fn add_to_chunk(edit chunk: [Reading], other: Reading, policy: Policy) {
  claim every i in 0..chunk.size { chunk[i] == (old chunk)[i].plain_plus(other, policy) }

  if other.kind() == :exact and policy.can_use(other) and usual_places(chunk) is some(usual) {
    places = max(usual, other.known_places())
    if Factor.of(powers_of_ten[places - usual]) is some(factor)
        and Factor.of(powers_of_ten[places - other.known_places()]) is some(other_factor) {
      addend = i32(other.number()) * other_factor + number_bias
      prove every input: Reading {
        found =
          exact_or_blank((i32(input.word >> payload_shift) - number_bias) * factor + addend, places)
        is_shortcut(input, found, input.plus(other, policy), usual, other.warnings(), policy)
      } by {
        sums_are_shortcuts(input, other, usual, places, factor, other_factor, addend, policy)
      }

      edit_in_lanes(
        edit chunk,
        usual,
        other.warnings(),
        policy,
        payload => exact_or_blank((i32(payload) - number_bias) * factor + addend, places),
        reading => reading.plus(other, policy),
      )
      return
    }
  }

  for edit reading in chunk { reading = reading.plus(other, policy) }
}

// Replaces each reading with its `scaled(numerator, denominator, places, policy)`.
pub fn scale_each(
  edit series: [Reading],
  numerator: Int,
  denominator: Int,
  places: Places,
  policy: Policy,
) {
  require denominator >= 1
  claim series
    == (old series).map(reading => reading.plain_scaled(numerator, denominator, places, policy))

  series.parallel_chunks(chunk_size, (_, edit chunk) => {
    scale_chunk(edit chunk, numerator, denominator, places, policy)
  })
}

simd fn scale_chunk(
  edit chunk: [Reading],
  numerator: Int,
  denominator: Int,
  places: Places,
  policy: Policy,
) {
  require denominator >= 1
  claim every i in 0..chunk.size {
    chunk[i] == (old chunk)[i].plain_scaled(numerator, denominator, places, policy)
  }

  usual = usual_places(chunk) else return
  (ratio, unit) = (Ratio.of(numerator, denominator, u32(step(places))), u32(step(usual)))
  prove every input: Reading {
    found = exact_or_blank(ratio.times(input.word >> payload_shift, unit), places)
    is_shortcut(
      input,
      found,
      input.scaled(numerator, denominator, places, policy),
      usual,
      no_warnings,
      policy,
    )
  } by {
    products_are_shortcuts(
      input,
      ratio.times(input.word >> payload_shift, unit),
      usual,
      numerator,
      denominator,
      places,
      policy,
    )
  }

  edit_in_lanes(
    edit chunk,
    usual,
    no_warnings,
    policy,
    payload => exact_or_blank(ratio.times(payload, unit), places),
    reading => reading.scaled(numerator, denominator, places, policy),
  )
}
