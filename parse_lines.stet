// Reading a whole series from text, on all cores.

part of readings

// The first line is number 1.
pub data UnreadableLine { line_number: Size, problem: Unreadable }

pub UnreadableLine is Shown {
  fn text(self) -> Text {
    // The problem has up to 230 bytes, the line's number 17 and the wording 7. That's 254, rounded
    // up.
    claim result.size <= 260

    "line {@line_number}: {@problem}"
  }
}

// Gives what `Reading.parse` does for each of `text.lines()`, so a blank line is a missing reading.
// The last line needs its line feed too, or a cut could turn `12.34 ice` into `12.3`.
pub fn parse_lines(text: Str) -> List<Reading> fails UnreadableLine {
  claim if plain_parse_lines(text) returns readings { succeeds and result == readings }
  claim if plain_parse_lines(text) fails expected { fails problem and problem == expected }
  claim if succeeds { text.lines().is_empty() or text.ends_with("\n") }

  parse_in_pieces(text, 1 << 18) else plain_parse_lines(text)
}

fn plain_parse_lines(text: Str) -> List<Reading> fails UnreadableLine {
  claim every expected: List<Reading> {
    (succeeds and result == expected) == (not is_cut_off(text) and are_read(text.lines(), expected))
  }

  var readings = List<Reading>()
  lines = text.lines()
  for i, line in lines {
    if i + 1 == lines.size and is_cut_off(text) {
      fail UnreadableLine { line_number: i + 1, problem: :no_line_feed }
    }

    readings.push(plain_parse(line) catch problem {
      fail UnreadableLine { line_number: i + 1, problem }
    })
  }

  readings
}

fn is_cut_off(text: Str) -> Bool {
  not text.ends_with("\n") and not text.trim_prefix("\u{feff}").is_empty()
}

// Returns none if any line can't be read.
fn parse_in_pieces(text: Str, piece_size: Size) -> List<Reading>? {
  claim if result is some(readings) { not is_cut_off(text) and are_read(text.lines(), readings) }

  if is_cut_off(text) { return none }
  spec lines = text.trim_prefix("\u{feff}").bytes.line_list()
  proof byte_order_mark_is_skipped(text)
  pieces = pieces_of(text.trim_prefix("\u{feff}").bytes, piece_size)
  bounds = bounds_of(parallel.map(pieces, piece => count_lines(piece)))
  proof parts_are_between(pieces.map(piece => piece.line_list()), bounds)
  proof flat_map_same(
    pieces.map(piece => piece.line_list()),
    part => part,
    pieces,
    piece => piece.line_list(),
  )
  var readings = List.filled(bounds[pieces.size], blank)
  were_read =
    parallel.map_parts(edit readings, bounds, (k, edit part) => parse_piece(pieces[k], edit part))
  if were_read.has(false) { return none }
  prove every k in 0..pieces.size {
    every i in bounds[k]..bounds[k + 1] {
      if were_read[k] {
        reads_as(pieces[k].line_list()[i - bounds[k]].word_list(), readings[i])
      }
    }
  }

  prove every k, piece in pieces {
    are_read(piece.line_list(), readings[bounds[k]..bounds[k + 1]])
  }

  proof parts_are_read(lines, readings, bounds, pieces.size)
  readings
}

// Cuts a text into pieces of whole lines.
fn pieces_of(text: [u8], piece_size: Size) -> List<[u8]> {
  claim result.flat_map(piece => piece.line_list()) == text.line_list()

  var pieces = List<[u8]>(), rest = text
  while not rest.is_empty() {
    invariant pieces.flat_map(piece => piece.line_list()) + rest.line_list() == text.line_list()

    start = min(piece_size, rest.size)
    end = min(start + rest[start..].find_or_end('\n') + 1, rest.size)
    proof lines_join(rest, end)
    pieces.push(rest[..end])
    rest = rest[end..]
  }

  pieces
}

simd fn count_lines(piece: [u8]) -> Size {
  claim result == piece.line_list().size

  if piece.is_empty() { return 0 }
  piece[..piece.size - 1].count(byte => byte == '\n') + 1
}

// Returns whether all the lines could be read.
simd fn parse_piece(piece: [u8], edit readings: [Reading]) -> Bool {
  spec lines = piece.line_list()
  proved require readings.size == lines.size
  claim if result { are_read(lines, readings) }

  var rest = piece, done: Size = 0
  while done < readings.size {
    // The rest always starts at the next line.
    invariant done <= readings.size and rest.line_list() == lines[done..]
    invariant every i in 0..done { reads_as(lines[i].word_list(), readings[i]) }

    size = rest.find_or_end('\n')
    line = rest[..size].ascii() else return false
    reading = Reading.parse(line.as_str()) catch _ { return false }
    proof next_line_is_read(lines, done, rest, size + 1, reading)
    readings[done] = reading
    done += 1
    spec model = rest
    found = LineForm.of(rest, size + 1, reading)
    rest = rest[min(size + 1, rest.size)..]
    form = found else continue
    while done < readings.size and rest.size >= max_form_size {
      invariant done <= readings.size and rest.line_list() == lines[done..]

      readings[done] = form.read(rest) else break
      proof forms_are_read(form, model, size + 1, reading, rest, readings[done])
      proof next_line_is_read(lines, done, rest, form.size, readings[done])
      done += 1
      rest = rest[form.size..]
    }
  }

  true
}
