test "the bytes, worked by hand" {
  stored = encode([Reading.exact(125, 2).marked(:ice), Reading.missing(:frozen)])
  expect stored == [0x42, 0xed, 0x03, 0x80, 0x00, 0x18, 0x00, 0x00]
  expect encode([]).is_empty() and decode([]).is_empty()
}

test "stored series can be joined" (earlier: List<Reading>, later: List<Reading>) {
  expect decode(encode(earlier) + encode(later)) == earlier + later
}

test "a hole in a file reads as missing" {
  expect decode([0; 8]) == List.filled(2, Reading.missing(:unrecorded))
}

test "damage is refused, with its place" {
  stored = encode([Reading.exact(1, 0), Reading.exact(2, 0)])
  expect decode(stored[..7]) fails :truncated(4)
  expect decode(stored + [0xff, 0xff, 0xff, 0xff] + stored) fails :invalid_word(8)
}

test "a series of several chunks comes back, and its first damage is the one reported" {
  series = List.filled_by(min_shared_encoding + 5, i => Reading.exact(i, 2))
  var stored = encode(series)
  expect decode(stored) == series
  for i in [series.size - 1, chunk_size + 9, chunk_size, chunk_size - 1] {
    stored.store_le32(4 * i, 0x100)
    expect decode(stored) fails :invalid_word(offset) and offset == 4 * i
  }
}

test "bytes in the wrong order can pass for another reading" {
  expect decode([0x40, 0xc5, 0x03, 0x80]) == [Reading.parse("1.20")]
  expect decode([0x80, 0x03, 0xc5, 0x40]) == [Reading.parse("<=-517984")]
}

test "a refusal gives the byte, and reports a cut before an invalid word" {
  expect decode([0x40, 0xc5, 0x03, 0x80, 0xff, 0xff, 0xff, 0xff]) fails invalid
    and "{invalid}" == "the word at byte 4 isn't a reading"
  expect decode([0xff, 0xff, 0xff, 0xff, 0x40, 0xc5, 0x03]) fails cut
    and "{cut}" == "the reading at byte 4 is incomplete"
}
