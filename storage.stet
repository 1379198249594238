// Readings as bytes: each word in turn, little-endian, with no header.
//
// Reading n is at byte 4n, so stored series can be joined, appended to or read in part. There's no
// checksum, and a flipped bit can give another valid reading.

part of readings

// Each case has the offset of the word's first byte.
pub type Damaged = truncated(Size) | invalid_word(Size)

pub Damaged is Shown {
  fn text(self) -> Text {
    match self {
      :truncated(offset) => "the reading at byte {offset} is incomplete"
      :invalid_word(offset) => "the word at byte {offset} isn't a reading"
    }
  }
}

// For fewer readings, the other cores save less time than it takes to clear the bytes first.
const min_shared_encoding = 8 * chunk_size

pub fn encode(readings: [Reading]) -> List<u8> {
  claim result.size == 4 * readings.size
  claim every i, reading in readings { result.load_le32(4 * i) == reading.bits() }

  if readings.size < min_shared_encoding {
    var bytes = List<u8>()
    bytes.put_le32s(readings, reading => reading.word)
    return bytes
  }

  var bytes = List.filled(4 * readings.size, u8(0))
  bytes.parallel_chunks(4 * chunk_size, (start, edit chunk) => {
    store_words(readings[start / 4..], edit chunk)
  })

  bytes
}

simd fn store_words(readings: [Reading], edit bytes: [u8]) {
  require bytes.size / 4 <= readings.size

  for i in 0..bytes.size / 4 { bytes.store_le32(4 * i, readings[i].word) }
}

pub fn decode(bytes: [u8]) -> List<Reading> fails Damaged {
  claim succeeds
    == (bytes.size % 4 == 0
      and every i in 0..bytes.size / 4 { is_valid_word(bytes.load_le32(4 * i)) })
  claim if succeeds {
    4 * result.size == bytes.size
      and every i, reading in result { reading.bits() == bytes.load_le32(4 * i) }
  }

  count = bytes.size / 4
  if bytes.size % 4 != 0 { fail :truncated(4 * count) }
  var readings = List.filled(count, blank)
  var is_whole = List.filled(count.ceil_div(chunk_size), false)
  parallel.each_index(is_whole.size, k => {
    invariant every i in 0..min(k * chunk_size, count) {
      if is_whole[i / chunk_size] { readings[i].word == bytes.load_le32(4 * i) }
    }

    is_whole[k] = load_words(bytes[4 * k * chunk_size..], edit readings.chunk_up_to(k, chunk_size))
  })

  if is_whole.has(false) {
    for i in 0..count {
      readings[i] = Reading.from_bits(bytes.load_le32(4 * i)) else fail :invalid_word(4 * i)
    }
  }

  readings
}

// Returns whether all the words were valid. It doesn't stop at one that isn't, so that it can be
// vectorized.
simd fn load_words(bytes: [u8], edit readings: [Reading]) -> Bool {
  require 4 * readings.size <= bytes.size
  claim if result {
    every i, reading in readings { reading.word == bytes.load_le32(4 * i) }
  }

  var lost_bits: u32 = 0
  for i in 0..readings.size {
    word = bytes.load_le32(4 * i)
    kept = if is_valid_word(word) { word } else { blank.word }
    readings[i] = Reading { word: kept }
    lost_bits |= word ^ kept
  }

  lost_bits == 0
}
