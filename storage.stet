// Readings as bytes: each word in turn, little-endian, with no header.
//
// Reading n is at byte 4n, so stored series can be joined, appended to or read in part. There's no
// checksum, and a flipped bit can give another valid reading.

part of readings

// Each case has the offset of the word's first byte.
pub type Damaged = truncated(Size) | invalid_word(Size)

pub Damaged is Shown {
  fn text(self) -> Text {
    match self {
      :truncated(offset) => "the reading at byte {offset} is incomplete"
      :invalid_word(offset) => "the word at byte {offset} isn't a reading"
    }
  }
}

pub fn encode(readings: [Reading]) -> List<u8> {
  claim result.size == 4 * readings.size
  claim every i, reading in readings { result.load_le32(4 * i) == reading.bits() }

  var bytes = List.filled(4 * readings.size, u8(0))
  for i, reading in readings { bytes.store_le32(4 * i, reading.word) }

  bytes
}

pub fn decode(bytes: [u8]) -> List<Reading> fails Damaged {
  claim succeeds
    == (bytes.size % 4 == 0
      and every i in 0..bytes.size / 4 { is_valid_word(bytes.load_le32(4 * i)) })
  claim if succeeds {
    4 * result.size == bytes.size
      and every i, reading in result { reading.bits() == bytes.load_le32(4 * i) }
  }

  count = bytes.size / 4
  if bytes.size % 4 != 0 { fail :truncated(4 * count) }
  var readings = List.filled(count, Reading.missing(:unrecorded))
  for i in 0..count {
    readings[i] = Reading.from_bits(bytes.load_le32(4 * i)) else fail :invalid_word(4 * i)
  }

  readings
}
