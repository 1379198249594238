// Printing a whole series, on all cores.

part of readings

// Prints each reading on a line of its own, in the form that `parse_lines` reads.
pub fn to_lines(readings: [Reading]) -> Text {
  tested claim same as plain_to_lines

  // The chunks are measured first, so that each can be written straight into its place.
  chunks = readings.chunks(chunk_size).list()
  bounds = bounds_of(parallel.map(chunks, chunk => size_of_lines(chunk)))
  var text = List.filled(bounds[chunks.size], Ascii(0))
  parallel.parts(edit text, bounds, (k, edit part) => write_lines(chunks[k], edit part))
  Text.of(text)
}

fn plain_to_lines(readings: [Reading]) -> Text {
  var text: Text = ""
  for reading in readings { text.add("{reading.plain_text()}\n") }
  text
}

// The last reading that had no layout, and its line. Such readings are mostly gaps, and repeat.
type OddLine { reading: Reading? = none, line: Text = "" }

fn OddLine.change_to(edit self, reading: Reading) {
  if @reading != reading { self = OddLine { reading, line: "{reading}\n" } }
}

// How many readings at the start suit a layout, where the first is known to.
inline fn Layout.run_size(self, readings: [Reading]) -> Size {
  require not readings.is_empty()

  1 + (readings[1..].find_where(reading => not @suits(reading)) else (readings.size - 1))
}

simd fn size_of_lines(readings: [Reading]) -> Size {
  var total: Size = 0, rest = readings, odd = OddLine {}
  while rest.first() is some(first) {
    (count, line_size) = if Layout.of(first) is some(layout) {
      (layout.run_size(rest), layout.size + endings[first.warnings().bits].size)
    } else {
      odd.change_to(first)
      (1, odd.line.size)
    }

    total = Size.of(total + count * line_size) else panic("the lines fit in memory")
    rest = rest[count..]
  }

  total
}

// A line's warnings and its line feed. It's padded, since a fixed number of bytes is quick to copy.
type Ending { characters: [Ascii; 64], size: Int where 1 <= it <= 64 }

const endings: List<Ending> = warning_texts.map(text => Ending.of(text))

fn Ending.of(warnings: Str) -> Ending {
  var characters = [Ascii('\n'); 64]
  if warnings.size >= 64 { panic("all the warnings fit in an ending") }
  characters[..warnings.size].copy_from(as_ascii(warnings))
  Ending { characters, size: warnings.size + 1 }
}

// Writing a line touches up to this many bytes, and the next line is written over those it didn't
// need.
const max_touched = 8 + 64

simd fn write_lines(readings: [Reading], edit out: [Ascii]) {
  var at: Size = 0, done: Size = 0, odd = OddLine {}
  while done < readings.size {
    first = readings[done]
    if at + max_touched <= out.size and Layout.of(first) is some(layout) {
      ending = endings[first.warnings().bits]
      loop {
        number =
          Number.of(number_in(readings[done].word)) else panic("a layout's readings are exact")
        edit line = out[at..at + max_touched]
        layout.spell(number).write_to(edit line[..8])
        if ending.size <= 16 {
          line[layout.size..layout.size + 16].copy_from(ending.characters[..16])
        } else {
          line[layout.size..layout.size + 64].copy_from(ending.characters)
        }

        at += layout.size + ending.size
        done += 1
        if done == readings.size
            or at + max_touched > out.size
            or not layout.suits(readings[done]) {
          break
        }
      }
    } else {
      odd.change_to(first)
      line = as_ascii(odd.line)
      if at + line.size > out.size { panic("the lines were measured") }
      out[at..at + line.size].copy_from(line)
      at += line.size
      done += 1
    }
  }
}

fn as_ascii(text: Str) -> [Ascii] { text.bytes.ascii() else panic("a reading prints as ASCII") }
