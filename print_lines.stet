// Printing a whole series, on all cores.

part of readings

// Prints each reading on a line of its own, in the form that `parse_lines` reads.
pub fn to_lines(readings: [Reading]) -> Text {
  claim result == lines_text(readings) and result == plain_to_lines(readings)
  claim plain_parse_lines(result) == readings by { lines_read_back(result, readings) }

  // The chunks are measured first, so that each can be written straight into its place.
  chunks = readings.chunks(chunk_size).list()
  spec texts = chunks.map(chunk => lines_text(chunk))
  bounds = bounds_of(parallel.map(chunks, chunk => size_of_lines(chunk)))
  proof chunks_print_alike(chunks)
  proof parts_are_between(texts, bounds)
  var text = List.filled(bounds[chunks.size], Ascii(0))
  parallel.parts(edit text, bounds, (k, edit part) => {
    invariant every i in 0..bounds[k] { text[i] == lines_text(readings)[i] }

    write_lines(chunks[k], edit part)
  })

  Text.of(text)
}

fn plain_to_lines(readings: [Reading]) -> Text {
  claim result == lines_text(readings)

  var text: Text = ""
  for done, reading in readings {
    invariant text == lines_text(readings[..done])

    text.add("{reading.plain_text()}\n")
  }

  text
}

// The last reading that had no layout, and its line. Such readings are mostly gaps, and repeat.
type OddLine { reading: Reading? = none, line: Text = "" }
  claim if @reading is some(reading) { @line == line_text(reading) }

fn OddLine.change_to(edit self, reading: Reading) {
  claim @line == line_text(reading)

  if @reading != reading { self = OddLine { reading, line: "{reading}\n" } }
}

// How many readings at the start suit a layout, where the first is known to.
inline fn Layout.run_size(self, readings: [Reading]) -> Size {
  require not readings.is_empty()
  claim 1 <= result <= readings.size and every i in 1..result { @suits(readings[i]) }

  1 + (readings[1..].find_where(reading => not @suits(reading)) else (readings.size - 1))
}

simd fn size_of_lines(readings: [Reading]) -> Size {
  claim result == lines_text(readings).size

  var total: Size = 0, rest = readings, odd = OddLine {}
  while rest.first() is some(first) {
    invariant total + lines_text(rest).size == lines_text(readings).size

    (count, line_size) = if Layout.of(first) is some(layout) {
      run = layout.run_size(rest)
      size = layout.size + endings[first.warnings().bits].size
      prove every i in 0..run { line_text(rest[i]).size == size } by {
        is_laid_out(rest[i], layout, first)
      }

      (run, size)
    } else {
      odd.change_to(first)
      (1, odd.line.size)
    }

    proof runs_are_measured(rest, count, line_size)
    total = Size.of(total + count * line_size) else panic("the lines fit in memory")
    rest = rest[count..]
  }

  total
}

// A line's warnings and its line feed. It's padded, since a fixed number of bytes is quick to copy.
type Ending { characters: [Ascii; 64], size: Int where 1 <= it <= 64 }

const endings: List<Ending> = warning_texts.map(text => Ending.of(text))

fn Ending.of(warnings: Str) -> Ending {
  claim result.characters[..result.size] == warnings.bytes + ['\n']

  var characters = [Ascii('\n'); 64]
  if warnings.size >= 64 { panic("all the warnings fit in an ending") }
  characters[..warnings.size].copy_from(as_ascii(warnings))
  Ending { characters, size: warnings.size + 1 }
}

// Writing a line touches up to this many bytes, and the next line is written over those it didn't
// need.
const max_touched = 8 + 64

simd fn write_lines(readings: [Reading], edit out: [Ascii]) {
  claim lines_text(readings).size <= out.size
    and out[..lines_text(readings).size] == lines_text(readings)

  var at: Size = 0, done: Size = 0, odd = OddLine {}
  while done < readings.size {
    invariant done <= readings.size and at <= out.size and out[..at] == lines_text(readings[..done])

    first = readings[done]
    if at + max_touched <= out.size and Layout.of(first) is some(layout) {
      ending = endings[first.warnings().bits]
      loop {
        invariant done < readings.size and at + max_touched <= out.size
        invariant out[..at] == lines_text(readings[..done])
        invariant readings[done] == first or layout.suits(readings[done])

        proof is_laid_out(readings[done], layout, first)
        number =
          Number.of(number_in(readings[done].word)) else panic("a layout's readings are exact")
        write_line(layout.spell(digits_of(number)), ending, edit out[at..at + max_touched])
        prove out[at..at + layout.size + ending.size] == line_text(readings[done])
        at += layout.size + ending.size
        done += 1
        if done == readings.size
            or at + max_touched > out.size
            or not layout.suits(readings[done]) {
          break
        }
      }
    } else {
      odd.change_to(first)
      line = as_ascii(odd.line)
      if at + line.size > out.size { panic("the lines were measured") }
      out[at..at + line.size].copy_from(line)
      at += line.size
      done += 1
    }
  }
}

inline fn write_line(value: Spelling, ending: Ending, edit line: [Ascii]) {
  require line.size == max_touched
  claim line[..value.size + ending.size] == value.bytes() + ending.characters[..ending.size]

  value.write_to(edit line[..8])
  if ending.size <= 16 {
    line[value.size..value.size + 16].copy_from(ending.characters[..16])
  } else {
    line[value.size..value.size + 64].copy_from(ending.characters)
  }
}

fn as_ascii(text: Str) -> [Ascii] { text.bytes.ascii() else panic("a reading prints as ASCII") }
