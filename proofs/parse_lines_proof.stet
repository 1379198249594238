// Why a text that's read in pieces gives each line's reading. None of this is compiled.

part of readings

spec fn are_read(lines: [[u8]], readings: [Reading]) -> Bool {
  readings.size == lines.size
    and every i, reading in readings { reads_as(lines[i].word_list(), reading) }
}

proof fn next_line_is_read(lines: [[u8]], done: Size, rest: [u8], size: Int, reading: Reading) {
  require done < lines.size,
    rest.line_list() == lines[done..],
    starts_with_line(rest, size, reading)

  claim reads_as(lines[done].word_list(), reading)
  claim rest[min(size, rest.size)..].line_list() == lines[done + 1..]

  // The fast path leaves a carriage return on its line, where it makes no difference.
  if size >= 2 and rest[size - 2] == '\r' { last_space_is_ignored(rest[..size - 1]) }
}

proof fn last_space_is_ignored(text: [u8]) {
  require text.size >= 1, text[text.size - 1].is_space()
  decreases text.size

  spec shorter = text[..text.size - 1]
  claim text.word_list() == shorter.word_list()

  start = shorter.word_start(0)
  if start < shorter.size { last_space_is_ignored(text[shorter.word_end(start + 1)..]) }
}

proof fn lines_join(text: [u8], at: Int) {
  require 0 <= at <= text.size, at == 0 or at == text.size or text[at - 1] == '\n'
  decreases at

  claim text.line_list() == text[..at].line_list() + text[at..].line_list()

  if 0 < at < text.size {
    end = text.find_or_end('\n')
    lines_join(text[end + 1..], at - end - 1)
  }
}

proof fn byte_order_mark_is_skipped(text: Str) {
  claim text.lines() == text.trim_prefix("\u{feff}").bytes.line_list()

  if text.starts_with("\u{feff}") { prove text.trim_prefix("\u{feff}").bytes == text.bytes[3..] }
}

proof fn parts_are_read(lines: [[u8]], readings: [Reading], bounds: [Int], count: Int) {
  require 0 <= count < bounds.size, bounds[0] == 0, readings.size == lines.size
  require every k in 0..count {
    0 <= bounds[k] <= bounds[k + 1] <= lines.size
      and are_read(lines[bounds[k]..bounds[k + 1]], readings[bounds[k]..bounds[k + 1]])
  }

  decreases count

  claim bounds[count] <= lines.size
    and every i in 0..bounds[count] { reads_as(lines[i].word_list(), readings[i]) }

  if count > 0 { parts_are_read(lines, readings, bounds, count - 1) }
}

proof fn lines_read_back(text: Str, readings: [Reading]) {
  require text.bytes == lines_text(readings), readings.size <= Size.max_items()

  claim plain_parse_lines(text) returns found and found == readings

  lines_are_texts(readings)
  lines = text.lines()
  prove lines == readings.map(reading => text_of(reading))
  prove every i, reading in readings { reads_as(lines[i].bytes.word_list(), reading) } by {
    text_reads_back(lines[i], reading)
  }
}

proof fn first_lines_read_back(cut: Str, found: [Reading], series: [Reading]) {
  spec whole = lines_text(series)

  require cut.size <= Size.max_items(), whole.starts_with(cut.bytes)
  require not is_cut_off(cut), are_read(cut.lines(), found)

  claim found.size <= series.size and found == series[..found.size]

  lines_are_texts(series)
  lines_join(whole, cut.size)
  lines = cut.lines()
  prove lines.size <= series.size
  prove every i, line in lines { line.bytes == text_of(series[i]) }
  prove every i, reading in found { reading == series[i] } by {
    text_reads_back(lines[i], series[i])
  }
}

proof fn lines_are_texts(readings: [Reading]) {
  decreases readings.size

  spec text = lines_text(readings)
  claim text.line_list() == readings.map(reading => text_of(reading))
  claim text.size == 0 or text[0] < 128 and text[text.size - 1] == '\n'

  if readings.size == 0 { return }
  (first, rest) = (text_of(readings[0]), lines_text(readings[1..]))
  values_are_words(readings[0])
  names_are_words(listed(readings[0].warnings()))
  prove every byte in first { ' ' <= byte < 128 }
  prove readings == readings[..1] + readings[1..]
  flat_map_join(readings[..1], readings[1..], reading => line_text(reading))
  prove lines_text(readings[..1]) == line_text(readings[0])
  prove line_text(readings[0]) == first + ['\n']
  prove text == first + ['\n'] + rest
  prove text.find_or_end('\n') == first.size
  lines_are_texts(readings[1..])
}
