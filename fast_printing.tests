import random
import ./samples

test "every length of number takes the shortcut, and agrees with the plain version" {
  places: Places = each(0..5)
  for size in 0..7 {
    for number in [10.pow(size) - 1, 10.pow(size) / 10, 908_172 / 10.pow(size)] {
      for reading in [Reading.exact(number, places), Reading.exact(-number, places)] {
        expect reading.quick_text() == reading.plain_text()
      }
    }
  }
}

test "so does every set of warnings" {
  reading = Reading.exact(125, 2).with_warnings(Warnings { bits: u8(each(0..64)) })
  expect reading.quick_text() == reading.plain_text()
}

test "printing agrees with the plain version" (seed: Int) {
  var rng = random.new(seed)
  for reading in samples.any_series(edit rng, 50) { expect "{reading}" == reading.plain_text() }
}
