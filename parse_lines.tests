import random
import ./samples

fn lines_of(text: Str) -> Text { parse_lines(text).map(reading => "{reading}").join(", ") }

test lines_of {
  ""                        => ""
  "\u{feff}"                => ""
  "\n"                      => "missing:unrecorded"
  "1.5\n\n<2 ice\n"         => "1.5, missing:unrecorded, <=2 ice"
  "1.5\n12.34 ice\n"        => "1.5, 12.34 ice"
  "\u{feff}1.5\r\n-2.5\r\n" => "1.5, -2.5"
}

test "the first line that can't be read is reported" {
  text = "1.25\n".repeat(20) + "1.2:\n" + "1.25 icy\n".repeat(9)
  expect parse_lines(text) fails problem and "{problem}" == "line 21: \"1.2:\" isn't a number"
}

fn expect_same_lines(text: Str, piece_size: Size) {
  plain = plain_parse_lines(text) catch _ {
    expect parse_in_pieces(text, piece_size) is none
    return
  }

  expect parse_in_pieces(text, piece_size) == plain
}

const usual_lines = [
  "7\n",
  "5.\n",
  "12.34\r\n",
  "-99.9999\n",
  "1.5 ice\n",
  "-12.345 ice provisional\n",
]

test "a line like the one before is read by its form" {
  line = each(usual_lines)
  (text, reading) = (line.repeat(30), Reading.parse(line))
  expect LineForm.of(text, line.size, reading) is some(form) and form.read(text) == reading
}

test "one changed character is noticed, wherever it is in a line" {
  line = each(usual_lines)
  for at in 0..line.size {
    for other in ["", "0", "9", "/", ":", "?", ".", "-", " ", "\n", "e", "e1", "°"] {
      changed = "{line[..at]}{other}{line[at + 1..]}"
      expect_same_lines(line.repeat(2) + changed.repeat(2) + line.repeat(12), 1000)
    }
  }
}

test "a series agrees with the plain version, however it's cut up" (seed: Int) {
  var rng = random.new(seed), text: Text = ""
  (ending, odds) = (["\n", "\r\n"][rng.below(2)], [40, 1000][rng.below(2)])
  for reading in samples.any_series(edit rng, 60) {
    text.add(
      if rng.below(odds) == 0 { samples.misspelled(edit rng, "{reading}") } else { "{reading}" }
    )
    text.add(ending)
  }

  for lost in 0..3 { expect_same_lines(text[..text.size - lost], rng.below(400)) }
}

fn refusal_of_lines(text: Str) -> Text? {
  _ = parse_lines(text) catch problem { return "{problem}" }
  none
}

const cut_off = "the line has no line feed, and may be cut off"

test refusal_of_lines {
  "1.5\n12.3"          => "line 2: {cut_off}"
  "1.5\n12.34 ic"      => "line 2: {cut_off}"
  "1.5\r\n12.34 ice\r" => "line 2: {cut_off}"
  "1.5\n\n "           => "line 3: {cut_off}"
  "1.5\n\u{feff}"      => "line 2: {cut_off}"
  "\u{feff}1.5"        => "line 1: {cut_off}"
  "\u{feff}\u{feff}"   => "line 1: {cut_off}"
  "\r"                 => "line 1: {cut_off}"
  "x\n12.3"            => `line 1: "x" isn't a number`
  "1.5\n12.34 ice\n"   => none
}

test "a refusal shows 40 characters of a long line, and still holds all of it" {
  forty = "1.20,".repeat(8)
  expect refusal_of_lines("{forty}\n") == "line 1: \"{forty}\" isn't a number"
  line = "1.20,".repeat(each(9, 1_752_000))
  expect refusal_of_lines("{line}\n") == "line 1: \"{forty}...\" isn't a number"
  expect parse_lines("{line}\n") fails refusal and refusal.problem == :not_a_number(line)
}
