// Readings as bytes: each word in turn, little-endian, with no header.
//
// Reading n is at byte 4n, so stored series can be joined, appended to or read in part. There's no
// checksum, and a flipped bit can give another valid reading.

part of readings

// Each case has the offset of the word's first byte.
pub type Damaged = truncated(Size) | invalid_word(Size)

pub Damaged is Shown {
  fn text(self) -> Text {
    match self {
      :truncated(offset) => "the reading at byte {offset} is incomplete"
      :invalid_word(offset) => "the word at byte {offset} isn't a reading"
    }
  }
}

// For fewer readings, the other cores save less time than it takes to clear the bytes first.
const min_shared_encoding = 8 * chunk_size

pub fn encode(readings: [Reading]) -> List<u8> {
  tested claim result.size == 4 * readings.size
  tested claim every i, reading in readings { result.load_le32(4 * i) == reading.bits() }

  if readings.size < min_shared_encoding {
    var bytes = List<u8>()
    bytes.put_le32s(readings, reading => reading.word)
    return bytes
  }

  var bytes = List.filled(4 * readings.size, u8(0))
  bytes.parallel_chunks(4 * chunk_size, (start, edit chunk) => {
    store_words(readings[start / 4..], edit chunk)
  })

  bytes
}

simd fn store_words(readings: [Reading], edit bytes: [u8]) {
  require bytes.size / 4 <= readings.size

  for i in 0..bytes.size / 4 { bytes.store_le32(4 * i, readings[i].word) }
}

pub fn decode(bytes: [u8]) -> List<Reading> fails Damaged {
  tested claim succeeds
    == (bytes.size % 4 == 0
      and every i in 0..bytes.size / 4 { is_valid_word(bytes.load_le32(4 * i)) })
  tested claim if succeeds {
    4 * result.size == bytes.size
      and every i, reading in result { reading.bits() == bytes.load_le32(4 * i) }
  }

  count = bytes.size / 4
  if bytes.size % 4 != 0 { fail :truncated(4 * count) }
  var readings = List.filled(count, blank)
  readings.parallel_chunks(chunk_size, (start, edit chunk) => {
    if not load_words(bytes[4 * start..], edit chunk) {
      for i in start..start + chunk.size {
        if not is_valid_word(bytes.load_le32(4 * i)) { fail Damaged.invalid_word(4 * i) }
      }
    }
  })

  readings
}

// Returns whether all the words were valid. It doesn't stop at one that isn't, so that it can be
// vectorized.
simd fn load_words(bytes: [u8], edit readings: [Reading]) -> Bool {
  require 4 * readings.size <= bytes.size

  simd512.enable()
  var lost_bits: u32 = 0
  for i in 0..readings.size {
    word = bytes.load_le32(4 * i)
    kept = if is_valid_word(word) { word } else { blank.word }
    readings[i] = Reading { word: kept }
    lost_bits |= word ^ kept
  }

  lost_bits == 0
}
