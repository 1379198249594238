// Why a text that's read in pieces gives each line's reading. None of this is compiled.

part of readings

proof fn next_line_is_read(lines: [[u8]], done: Size, rest: [u8], size: Int, reading: Reading) {
  require done < lines.size,
    rest.line_list() == lines[done..],
    starts_with_line(rest, size, reading)

  claim reads_as(lines[done].word_list(), reading)
  claim rest[min(size, rest.size)..].line_list() == lines[done + 1..]

  // The fast path leaves a carriage return on its line, where it makes no difference.
  if size >= 2 and rest[size - 2] == '\r' { last_space_is_ignored(rest[..size - 1]) }
}

proof fn last_space_is_ignored(text: [u8]) {
  require text.size >= 1, text[text.size - 1].is_space()
  decreases text.size

  spec shorter = text[..text.size - 1]
  claim text.word_list() == shorter.word_list()

  start = shorter.word_start(0)
  if start < shorter.size { last_space_is_ignored(text[shorter.word_end(start + 1)..]) }
}

proof fn byte_order_mark_is_skipped(text: Str) {
  claim text.lines() == text.trim_prefix("\u{feff}").bytes.line_list()

  if text.starts_with("\u{feff}") { prove text.trim_prefix("\u{feff}").bytes == text.bytes[3..] }
}

proof fn parts_are_read(lines: [[u8]], readings: [Reading], bounds: [Int], count: Int) {
  require 0 <= count < bounds.size, bounds[0] == 0, readings.size == lines.size
  require every k in 0..count {
    0 <= bounds[k] <= bounds[k + 1] <= lines.size
      and are_read(lines[bounds[k]..bounds[k + 1]], readings[bounds[k]..bounds[k + 1]])
  }

  decreases count

  claim bounds[count] <= lines.size
    and every i in 0..bounds[count] { reads_as(lines[i].word_list(), readings[i]) }

  if count > 0 { parts_are_read(lines, readings, bounds, count - 1) }
}
